// These tests play over a connection that's slow or stalled. Time is simulated.
import system { FakeDisk }
import unix { SignalKind }
import extra/tui { Frame }
import ./app
import ./journey { Journey }
import ./connection { Sitting, Trouble, no_trouble, play }
import ./saved

with Fs, Disk, FileInfo, FileControl = FakeDisk.new()

const new_journey = "--journey trip --seed 7"

fn kept() -> Journey { saved.decode(Fs.files["trip"]) else panic("it's damaged") }

// The clock as a picture shows it: exactly in a journey, and otherwise in whole seconds.
fn clock_in(frame: Frame) -> Duration {
  text = frame.text()
  if text.cut_text("total ").1 is some(rest) {
    return 10ms * (rest.cut(' ').0.replace(".", "").to_int() else panic("there's no total"))
  }

  70s - 1s * (text.cut_text(" s left").0.cut_last(' ').1?.to_int() else panic("there's no clock"))
}

type Tenths = Int where 0 <= it <= 40
type Bytes = Size where it <= 40_000

test "whatever the connection does, the clock is within 1 s of the last picture that was taken whole" (
  start: Tenths,
  length: Tenths,
  room: Bytes,
  rate: Bytes,
  quit_after: Tenths,
  is_journey: Bool,
) {
  run_as_written()
  set_time_limit(120s)
  trouble = Trouble { start: 100ms * start, end: 100ms * (start + length), room, rate }
  arguments = if is_journey { new_journey } else { "--seed 7" }
  sitting = play(arguments, trouble, [(0s, "z"), (trouble.start + 100ms * quit_after, "q")])

  var clocks = sitting.pictures.map(picture => clock_in(picture.frame))
  if is_journey { clocks.push(kept().total().time()) }
  for at in 1..clocks.size { expect clocks[at] - clocks[at - 1] <= 1s }
}

const stall = Trouble { start: 1s, end: 9s, room: 20_000 }

test "keys that are typed in a stall count in order, at the moment where it stopped" {
  run_as_written()
  (keys, lives, phase) = each<(Str, Int, app.Phase)>(
    ("p", 3, :paused),
    ("\x1b", 3, :paused),
    ("rp", 3, :paused),
    ("pr", 2, :ready),
    ("ppp", 3, :paused),
    ("q", 3, :playing),
  )

  var typed: List<(Duration, Str)> = [(0s, "z")]
  for at in 0..keys.size { typed.push((3s + 1s * at, keys[at..at + 1])) }
  expect play(new_journey, stall, typed + [(12s, "q")]).exit_code == 0
  expect kept().phase() == phase and kept().logbook.lives() == lives
  expect kept().total().swims == 0 and 1s <= kept().total().time() <= 3s
}

// Each picture of the ice, up to the one in which the bear falls in.
fn frames_to_the_fall(sitting: Sitting) -> List<List<List<tui.Run>>> {
  fall = sitting.pictures.find_where(picture => picture.frame.text().contains("swims 1"))
  sitting.pictures[..=fall else panic("it didn't fall in")].map(picture => picture.frame.runs())
}

test "play goes on by itself after a stall or a slow spell, and no tick is missed or changed" {
  run_as_written()
  trouble = each(stall, Trouble { ..stall, start: 0s, rate: 2000 })
  slowed = play("--seed 7", trouble, [(0s, "z"), (16s, "q")])
  back = slowed.pictures.first_where(picture => picture.time >= 9s) else panic("it's still stuck")
  expect clock_in(back.frame) <= 3s
  expect frames_to_the_fall(slowed)
    == frames_to_the_fall(play("--seed 7", no_trouble, [(0s, "z"), (7s, "q")]))
}

test "a terminal that keeps up gets real time, even if each picture takes it a while" {
  run_as_written()
  trouble = each(no_trouble, Trouble { start: 0s, end: 5s, room: 20_000, rate: 200_000 })
  _ = play(new_journey, trouble, [(0s, "z"), (4025ms, "q")])
  expect kept().total().time() == 4s
}

type Screen = in_play | in_a_pause | at_a_finish

// What else may reach the game between the stall and the signal.
type Upset = nothing | pause | quit | ctrl_c | ctrl_z | resume | resize

table keys_of(upset: Upset) -> Str {
  :pause  => "p"
  :quit   => "q"
  :ctrl_c => "\x03"
  :ctrl_z => "\x1a"
  else    => ""
}

test "a signal keeps the journey, on any screen, wherever the connection has stuck for good" (
  screen: Screen,
  upset: Upset,
  room: Bytes,
  is_hangup: Bool,
) {
  run_as_written()
  set_time_limit(120s)
  var before = Journey.new(7)
  if screen is :at_a_finish { journey.win(edit before) }
  Fs.files["trip"] = saved.encode(before)

  // Each screen gets a change that isn't saved yet. At a finish, that's a look along the trail.
  var keys: List<(Duration, Str)> = [(0s, "za")]
  if screen is :in_a_pause { keys.push((400ms, "p")) }
  if keys_of(upset) != "" { keys.push((520ms, keys_of(upset))) }
  var signals: List<(Duration, SignalKind)> = [(1s, if is_hangup { :hup } else { :term })]
  if upset is :resume | :resize {
    signals.push((520ms, if upset is :resume { :cont } else { :winch }))
  }

  // A game that outlasts the signal by 5 s fails the test.
  sitting = play("--journey trip", Trouble { start: 500ms, end: 1h, room }, keys, signals)
  left = sitting.file_when_blocked else Fs.files["trip"]
  shown = clock_in((sitting.pictures.last() else panic("nothing was drawn")).frame)
  expect saved.decode(left) == kept() and kept() != before
  expect shown <= kept().total().time() <= shown + 1s
}
