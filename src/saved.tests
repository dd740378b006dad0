import ./app { Action, Phase }
import ./crossing { Crossing }
import ./journey
import ./logbook

fn reopened(journey: Journey) -> Journey {
  var back = decode(encode(journey)) else panic("it doesn't read back")
  back.come_back()
  back
}

// A runner who goes straight ahead on leg 1 of this journey comes to be in turmoil.
pub const stormy_journey = 29

pub fn in_turmoil() -> Journey {
  var journey = Journey.new(stormy_journey)
  _ = journey.act(:run_or_slide)
  while not crossing.is_in_turmoil((journey.app else panic("it goes on")).crossing) {
    expect not journey.tick()
  }

  journey
}

test "a try that's left in turmoil comes back paused, and goes on tick for tick as it would have" {
  var stayed = in_turmoil(), back = reopened(stayed)
  expect back.phase() == :paused and back.app?.crossing == stayed.app?.crossing
  _ = back.act(:pause)
  while stayed.phase() == :playing {
    expect back.act(:switch_to(:run)) == stayed.act(:switch_to(:run))
    expect back.tick() == stayed.tick() and back == stayed
  }
}

const actions: List<Action> = [
  :run_or_slide,
  :switch_to(:sprawl),
  :steer(:north),
  :steer(:east),
  :steer(:west),
  :pause,
  :mark,
  :go_back,
  :retry,
  :next_ice,
  :go_on,
]

type Steps = List<(u8, u8, Bool)> where it.size <= 12

test "leaving and coming back, at any moments, changes nothing" (steps: Steps) {
  set_time_limit(120s)
  var stayed = Journey.new(1), left = Journey.new(1)
  for (key, ticks, leaves) in steps {
    action = actions[key % actions.size]
    expect left.act(action) == stayed.act(action)
    for _ in 0..ticks % 64 { expect left.tick() == stayed.tick() }
    if leaves {
      left = reopened(left)
      if stayed.phase() == :playing { _ = left.act(:pause) }
    }

    expect left == stayed
  }
}

test "a missed deadline comes back at its finish, and is counted once" {
  var left = Journey.new(7)
  journey.miss_the_deadline(edit left)
  _ = left.act(:steer(:west))
  var back = reopened(reopened(left))
  expect back == left and back.phase() == :finished and back.app?.viewed == 1379
  expect back.act(:go_on) and back.logbook.lives() == 2 and back.total().time() == 70s
}

fn at_a_summary() -> Journey { journey.after(logbook.won_with_a_loss(7)) }

test "a summary comes back with its best" { expect reopened(at_a_summary()) == at_a_summary() }

// A journey as it was saved before there were marks.
data OldApp {
  seed: u32,
  crossing: Crossing,
  phase: Phase,
  best: Duration? = none,
  viewed: Size = 0,
}

data OldJourney { logbook: logbook.Logbook, app: OldApp? }

OldJourney is bytes.Bytes

pub fn as_saved_before_marks(now: Journey) -> List<u8> {
  app = now.app else panic("it goes on")
  state = bytes.encode(OldJourney {
    logbook: now.logbook,
    app: OldApp { seed: app.seed, crossing: app.crossing, phase: app.phase },
  })

  concat([title, crc.crc32(0, state).be_bytes(), state])
}

test "a journey that was saved before there were marks still opens" {
  now = in_turmoil()
  expect decode(as_saved_before_marks(now)) == now
}

expect decode("hello") is none and decode("") is none

test "a save that's cut off, added to or changed at any byte is refused" {
  whole = encode(each(at_a_summary(), Journey.new(7)))
  expect decode(whole) is not none and decode(concat([whole, "\n"])) is none

  // Between its ends, a long save is tried at a sample of its bytes.
  for at in 0..whole.size {
    if 200 < at < whole.size - 200 and at % 1009 != 0 { continue }
    var changed = copy whole
    changed[at] ^= 1
    expect decode(whole[..at]) is none and decode(changed) is none
  }
}

test "whatever has the right checksum is refused, or can be played" (at: u16, byte: u8) {
  var state = bytes.encode(at_a_summary())
  state[at % state.size] = byte
  var found = decode(concat([title, crc.crc32(0, state).be_bytes(), state])) else return
  expect found.total().tries <= 7 and found.act(:retry) and found.leg() == 1
}
