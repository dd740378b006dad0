// Five wins and a missed deadline, in 270.75 s if the last leg takes 1,000 ticks.
pub fn won_with_a_loss(number: Seed, best: Best? = none, last_leg: Count = 1000) -> Logbook {
  var logbook = Logbook.new(number, best)
  logbook.add(true, 600, 0)
  logbook.add(true, 710, 1)
  logbook.add(true, 800, 0)
  logbook.add(false, 1400, 3)
  logbook.add(true, 905, 2)
  logbook.add(true, last_leg, 1)
  logbook
}

test "a lost try counts in full, on its leg and in all" {
  logbook = won_with_a_loss(7)
  expect logbook.fate() == :won and logbook.lives() == 2
  leg = logbook.total_on(4)
  expect (leg.tries, leg.time(), leg.swims) == (2, 115.25s, 5)
  total = logbook.total()
  expect (total.tries, total.time(), total.swims) == (6, 270.75s, 7)
  expect logbook.best is some(best) and best.number == 7 and best.time() == 270.75s
}

test "a quicker win takes the best, and a tie or a slower one doesn't" {
  (last_leg, number, time) =
    each<(Count, Seed, Duration)>((1001, 7, 270.75s), (1000, 7, 270.75s), (999, 12, 270.7s))
  logbook = won_with_a_loss(12, won_with_a_loss(7).best, last_leg)
  expect logbook.best is some(best) and best.number == number and best.time() == time
}

test "a lost journey is never the best, however short" {
  best = each(none, won_with_a_loss(7).best)
  var logbook = Logbook.new(12, best)
  for _ in 0..3 { logbook.add(false, 40, 0) }
  expect logbook.fate() == :lost and logbook.total().time() == 6s and logbook.best == best
}

test "any tries are counted as a player would count them" (tries: List<(Bool, Count, Count)>) {
  var logbook = Logbook.new(1), leg = 1, lives = 3
  var by_leg = [Tally { tries: 0, ticks: 0, swims: 0 }; 5]
  for (is_won, ticks, swims) in tries {
    expect logbook.fate() is none and logbook.next_leg() == leg
    logbook.add(is_won, ticks, swims)
    edit tally = by_leg[leg - 1]
    tally = Tally { tries: tally.tries + 1, ticks: tally.ticks + ticks, swims: tally.swims + swims }
    if is_won { leg += 1 } else { lives -= 1 }
    expect logbook.lives() == lives
    if leg == 6 or lives == 0 {
      expect logbook.fate() == if lives == 0 { Fate.lost } else { Fate.won }
      break
    }
  }

  for at, tally in by_leg { expect logbook.total_on(at + 1) == tally }
}

test "each leg is the next ice, scaled, and the last seed is followed by the first" {
  (number, leg, seed, percent) = each<(Seed, Leg, Seed, Size)>(
    (7, 1, 7, 105),
    (7, 2, 8, 100),
    (7, 3, 9, 95),
    (7, 4, 10, 90),
    (7, 5, 11, 85),
    (4294967295, 2, 0, 100),
  )

  expect Logbook.new(number).ice_of(leg).cells == terrain.generate(seed, percent).cells
}
