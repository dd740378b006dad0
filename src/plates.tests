import ./grid { Point }
import ./ice { Sheet }

table drawn_cell(letter: u8) -> Cell {
  'S'  => :shore
  'P'  => :pack
  '#'  => ice.new_ice(100)
  else => :sea
}

table letter_of(cell: Cell) -> u8 {
  :shore       => 'S'
  :pack        => 'P'
  :ice(_)      => '#'
  :gap or :sea => '.'
}

// Draws these rows at the map's west edge, and returns the same area after one drift.
fn drifted(rows: [Str]) -> List<Text> {
  var sheet = Sheet.new(point => drawn_cell(rows.get(point.y)?.get(point.x) else '.'))
  _ = sheet.drift()
  List.filled_by(rows.size, y => {
    List.filled_by(rows[y].size, x => letter_of(sheet.at(Point { x, y }))).utf8_lossy()
  })
}

test "ice stays while it hangs on the shore or the pack, however winding the way" {
  rows: List<Text> = [
    "S.###.#.P",
    "S.#.#.#.P",
    "S##.#.##P",
    "S..##...P",
    "S.......P",
  ]
  expect drifted(rows) == rows
}

test "a plate that's cut off on both sides drifts in one piece" {
  expect drifted(["S#.##.#P", "S#..#.#P", "S#....#P"]) == ["S#....#P", "S#.##.#P", "S#..#.#P"]
}

test "a corner doesn't hold a plate" {
  expect drifted(["S#..", "S.#.", "S..."]) == ["S#..", "S...", "S.#."]
}

test "a plate slides under fast ice, and doesn't join it" {
  expect drifted(["S.#.", "S.#.", "S...", "S###"]) == ["S...", "S.#.", "S...", "S###"]
}

test "a cell that would only come to lie beside fast ice or land is lost too" {
  expect drifted(["S..##", "S##..", "S...."]) == ["S....", "S##.#", "S...."]
  expect drifted(["##..", "..PP", "...."]) == ["....", "#.PP", "...."]
}

test "a plate drifts off the map, and doesn't come back at the top" {
  var sheet = Sheet.new(point => if point.y == height - 1 { ice.new_ice(100) } else { :sea })
  expect sheet.drift().count(was_loose => was_loose) == grid.width
  expect sheet.cells.all(cell => cell is :sea)
}

test "a plate keeps its cracks, and comes loose when the last ice that holds it breaks" {
  var sheet =
    Sheet.new(point => drawn_cell(if point.y == 0 { "S###".get(point.x) else '.' } else { '.' }))
  sheet.press([ice.Load { at: Point { x: 3, y: 0 }, grams: 220_000 }])
  cracked = sheet.at(Point { x: 3, y: 0 })
  expect not sheet.drift().has(true)

  sheet.press([ice.Load { at: Point { x: 1, y: 0 }, grams: 9_000_000 }])
  expect sheet.drift().count(was_loose => was_loose) == 2
  expect sheet.at(Point { x: 3, y: 1 }) == cracked
}
