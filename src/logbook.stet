// A journey's tries so far. Its leg, its lives and its totals are all read from them.
import bytes { Bytes }
import ./crossing { tick_length }
import ./ice { Sheet }
import ./terrain { Seed }
import ./wind { deadline }

pub const legs = 5
const first_lives = 3

pub type Leg = Int where 1 <= it <= legs

// How thick the ice is on each leg, as a percentage.
pub const percents: [Size; legs] = [105, 100, 95, 90, 85]

// A try lasts no longer than the deadline, and has at most one swim in a tick.
pub type Count = Int where 0 <= it <= deadline

// A try that isn't won has missed the deadline, or was given up.
pub data Try { leg: Leg, is_won: Bool, ticks: Count, swims: Count }

pub data Tally { tries: Size, ticks: Size, swims: Size }

pub fn Tally.time(self) -> Duration { tick_length * @ticks }

// A journey that was won, and how long it took.
pub data Best { number: Seed, ticks: Size }

pub fn Best.time(self) -> Duration { tick_length * @ticks }

pub type Fate = won | lost

pub type Logbook {
  pub readonly number: Seed,
  pub readonly tries: List<Try> = [],
  // The quickest of this journey and those before it.
  pub readonly best: Best? = none,
}
  claim @tries.count(each => each.is_won) <= legs
  claim @tries.count(each => not each.is_won) <= first_lives
  claim @tries.size < legs + first_lives

pub Logbook is Bytes

pub fn Logbook.new(number: Seed, best: Best? = none) -> Logbook { Logbook { number, best } }

pub fn Logbook.wins(self) -> Size { @tries.count(each => each.is_won) }

pub fn Logbook.lives(self) -> Int {
  claim result == 3 - @tries.count(each => not each.is_won)
  claim 0 <= result <= 3

  first_lives - @tries.count(each => not each.is_won)
}

// Returns none while the journey goes on.
pub fn Logbook.fate(self) -> Fate? {
  claim (result == :won) == (@wins() == 5) and (result == :lost) == (@lives() == 0)

  if @wins() == legs { :won } else if @lives() == 0 { :lost } else { none }
}

// The leg that the next try is on.
pub fn Logbook.next_leg(self) -> Leg {
  require @fate() is none

  @wins() + 1
}

pub fn Logbook.seed_of(self, leg: Leg) -> Seed { @number +% u32(leg - 1) }

pub fn Logbook.ice_of(self, leg: Leg) -> Sheet {
  terrain.generate(@seed_of(leg), percents[leg - 1])
}

fn tally_of(tries: [Try]) -> Tally {
  Tally {
    tries: tries.size,
    ticks: tries.sum(each => each.ticks),
    swims: tries.sum(each => each.swims),
  }
}

pub fn Logbook.total(self) -> Tally {
  claim result.tries == @tries.size
  claim result.ticks == @tries.sum(each => each.ticks)
  claim result.swims == @tries.sum(each => each.swims)

  tally_of(@tries)
}

pub fn Logbook.total_on(self, leg: Leg) -> Tally {
  tally_of(@tries.filter(each => each.leg == leg))
}

// Enters a try that has ended.
pub fn Logbook.add(edit self, is_won: Bool, ticks: Count, swims: Count) {
  proved require @fate() is none
  claim @tries == old @tries + [Try { leg: (old self).next_leg(), is_won, ticks, swims }]
  claim @number == old @number

  // Only a journey that's won can take the best, and a tie leaves it with the earlier one.
  claim @best
    == if @fate() == :won and not (old @best is some(earlier) and earlier.ticks <= @total().ticks) {
      Best { number: @number, ticks: @total().ticks }
    } else {
      old @best
    }

  @tries.push(Try { leg: @next_leg(), is_won, ticks, swims })
  if @fate() != :won { return }
  total = @total().ticks
  if @best is some(best) and best.ticks <= total { return }
  @best = Best { number: @number, ticks: total }
}
