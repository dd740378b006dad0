// The bear's shapes, seen from above. One drawing gives both what the player sees and what presses
// on the ice, so the two can't disagree.
import ./grid { Point }
import ./heading { Heading }

pub type Pose = upright | belly | spread | afloat | climbing

pub fn Pose.is_wet(self) -> Bool { self is :afloat | :climbing }

// A `contact` touches the ice, and a `submerged` part is in the water. The rest are held clear.
pub type Part = contact | submerged | fur | ear | nose

// One cell of the bear's drawing. `at` is measured from the bear's center.
pub data BodyCell { at: Point, part: Part } where at.x.abs() <= radius and at.y.abs() <= radius

const radius = 5

// Each pose faces east on the left, and north-east on the right. The other headings are these two,
// turned. A running bear's paws aren't drawn here, since they stay where they were planted.
const upright_drawing = """
  ...........  ...........
  ...........  ......eoon.
  ...........  .......ooo.
  ..oo....e..  .....ooooo.
  .ooooooooo.  ....oooo.e.
  oooooooooon  ..oooooo...
  .ooooooooo.  ..ooooo....
  ..oo....e..  ..oooo.....
  ...........  ..oooo.....
  ...........  ...........
  ...........  ...........
  """

const belly_drawing = """
  ...........  ...........
  ...........  ......eoon.
  ...........  .......ooo.
  ..oooo..e..  ....oo##oo.
  oo#####ooo.  ...o####.e.
  .o#####ooon  ..oo###o...
  oo#####ooo.  ..o####o...
  ..oooo..e..  .oo##oo....
  ...........  ...ooo.....
  ...........  ...o.......
  ...........  ...........
  """

const spread_drawing = """
  ...........  ....#......
  .#.....#...  ....#.eoon.
  .##...##...  ....#..ooo.
  ..#oo.#.e..  ....#o##oo.
  .o#####ooo.  ...o####.e.
  .oo####ooon  #######o...
  .o#####ooo.  ..o########
  ..#oo.#.e..  ..oo##o....
  .##...##...  ...oo#.....
  .#.....#...  .....#.....
  ...........  .....#.....
  """

const afloat_drawing = """
  ...........  ...........
  ...........  ......eoon.
  ...........  .......ooo.
  ........e..  ......~~oo.
  ..~~~~~ooo.  ....~~~~.e.
  ..~~~~~ooon  ....~~~....
  ..~~~~~ooo.  ...~~~~....
  ........e..  ...~~......
  ...........  ...........
  ...........  ...........
  ...........  ...........
  """

// A bear that's climbing out lies on the same cells as a sprawl, with its trunk still wet.
const climbing_drawing = """
  ...........  ....#......
  .#.....#...  ....#.eoon.
  .##...##...  ....#..ooo.
  ..#oo.#.e..  ....#o~~oo.
  .o~~~~~ooo.  ...o~~~~.e.
  .oo~~~~ooon  ####~~~o...
  .o~~~~~ooo.  ..o~~~~####
  ..#oo.#.e..  ..oo~#o....
  .##...##...  ...oo#.....
  .#.....#...  .....#.....
  ...........  .....#.....
  """

table part_drawn_as(letter: u8) -> Part? {
  '#'  => :contact
  '~'  => :submerged
  'o'  => :fur
  'e'  => :ear
  'n'  => :nose
  else => none
}

fn read_body(drawing: Str, heading: Heading) -> List<BodyCell> {
  var cells = List<BodyCell>()
  for y, line in drawing.lines() {
    row = line.words().get(Int(heading) % 2) else panic("a drawing has two halves")
    for x, letter in row.bytes {
      part = part_drawn_as(letter) else continue
      var at = Point { x: x - radius, y: y - radius }
      for _ in 0..(Int(heading) + 1) / 2 { at = Point { x: -at.y, y: at.x } }
      cells.push(BodyCell { at, part })
    }
  }

  cells
}

// By pose, and then by heading.
const shapes: List<List<List<BodyCell>>> = [
  upright_drawing,
  belly_drawing,
  spread_drawing,
  afloat_drawing,
  climbing_drawing,
].map(drawing => Heading.all.map(heading => read_body(drawing, heading)))

pub fn Pose.body(self, heading: Heading) -> [BodyCell] { shapes[Int(self)][Int(heading)] }

// The cells that the bear lies on in this pose, if its center is at `center`.
pub fn Pose.underside(self, heading: Heading, center: Point) -> List<Point> {
  claim every point in result { grid.are_within(point, center, 5) }

  @body(heading)
    .filter(cell => cell.part is :contact | :submerged)
    .map(cell => center.plus(cell.at))
}

// A swimmer's trunk, measured from its center: what's submerged, and the fur that's no farther
// forward than that. A pose that's out of the water has none.
pub fn Pose.wet_trunk(self, heading: Heading) -> List<Point> {
  cells = @body(heading)
  front = cells.filter(cell => cell.part is :submerged).map(cell => cell.ahead(heading)).max()
    else return []
  cells
    .filter(cell => cell.part is :submerged | :fur and cell.ahead(heading) <= front)
    .map(cell => cell.at)
}

fn BodyCell.ahead(self, heading: Heading) -> Int { @at.x * heading.step.x + @at.y * heading.step.y }

test "a pose spreads the load as widely whichever way the bear faces" {
  heading = each(Heading.all)
  center = Point { x: 0, y: 0 }
  expect Pose.belly.underside(heading, center).size == 15
  expect Pose.afloat.underside(heading, center).size == 15
  expect Pose.spread.underside(heading, center).size == 30
  expect Pose.climbing.underside(heading, center) == Pose.spread.underside(heading, center)
}

test "the nose points along the heading" {
  heading = each(Heading.all)
  nose = each(Pose.all).body(heading).first_where(cell => cell.part is :nose) else panic("no nose")
  expect Point { x: nose.at.x.sign(), y: nose.at.y.sign() } == heading.step
}
