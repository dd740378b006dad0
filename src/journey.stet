// A journey of five crossings: the try in hand, and what each key does between tries.
import bytes { Bytes }
import ./app { Action, App, Phase }
import ./crossing { Crossing }
import ./logbook { Leg, Logbook, Tally, legs }
import ./terrain { Seed }

// A try is entered in the logbook as it ends, while its finish is still on the screen.
pub type Journey {
  pub readonly logbook: Logbook,
  // This is none at the summary.
  pub readonly app: App?,
}
  claim if @app is none { @logbook.fate() is not none }
  claim if @app is some(app) and app.phase is not :finished { @logbook.fate() is none }
  claim if @app is some(app) and app.phase is :finished { not @logbook.tries.is_empty() }

pub Journey is Bytes { is_saved = true }

pub fn Journey.new(number: Seed) -> Journey { going_on_from(Logbook.new(number)) }

// The next try, waiting on fresh ice, or the summary if there's none.
fn going_on_from(take logbook: Logbook) -> Journey {
  claim result.logbook == old logbook
  claim result.phase() == if (old logbook).fate() is none { Phase.ready } else { none }

  if logbook.fate() is not none { return Journey { logbook, app: none } }
  leg = logbook.next_leg()
  app = App.on(logbook.seed_of(leg), logbook.ice_of(leg))
  Journey { logbook, app }
}

// Returns none at the summary.
pub fn Journey.phase(self) -> Phase? { @app?.phase }

// The leg of the try that's on the screen, or at the summary of the last one.
pub fn Journey.leg(self) -> Leg {
  if @phase() is some(:ready | :playing | :paused) { return @logbook.next_leg() }
  (@logbook.tries.last() else panic("a try has ended")).leg
}

// The totals so far, with the try that's in progress.
pub fn Journey.total(self) -> Tally {
  claim if @phase() is not some(:playing | :paused) { result == @logbook.total() }

  ended = @logbook.total()
  app = @app else return ended
  if app.phase is :ready | :finished { return ended }
  Tally {
    tries: ended.tries + 1,
    ticks: ended.ticks + app.crossing.trail.size,
    swims: ended.swims + app.crossing.swims().size,
  }
}

// Whether the logbook has gained one try, with this crossing's own outcome, time and swims.
spec fn has_entered(before: Logbook, crossing: Crossing, after: Logbook) -> Bool {
  after.tries.last() is some(last)
    and after.tries == before.tries + [last]
    and last.is_won == (crossing.outcome == :arrived)
    and last.ticks == crossing.trail.size
    and last.swims == crossing.swims().size
}

fn enter(edit logbook: Logbook, crossing: Crossing) {
  proved require logbook.fate() is none
  claim has_entered(old logbook, crossing, logbook)

  logbook.add(crossing.outcome == :arrived, crossing.trail.size, crossing.swims().size)
}

// Returns true if the journey has moved on, to another try or to its summary.
pub fn Journey.act(edit self, action: Action) -> Bool {
  // Giving up enters the try, and costs one life. No other key does either, before the summary.
  claim if old @app is some(before) {
    if action is :retry and before.phase is :paused {
      has_entered(old @logbook, before.crossing, @logbook)
        and @logbook.lives() == (old @logbook).lives() - 1
    } else {
      @logbook == old @logbook
    }
  }

  // No key adds or takes away any time or swims, and none loses the best.
  claim if old @app is not none {
    @total().ticks == (old self).total().ticks and @total().swims == (old self).total().swims
  }

  claim @logbook.best == old @logbook.best
  claim if not result { @logbook == old @logbook }
  claim if action is :mark | :go_back { identical(self, old self) }

  edit app = @app else return @begin_another(action)
  match action {
    :retry if app.phase is :paused => enter(edit @logbook, app.crossing)
    :go_on if app.phase is :finished => {}
    :retry | :next_ice | :go_on => return false

    // Going back would take time and swims out of the totals, and spare a life.
    :mark | :go_back => return false
    :steer(_) | :switch_to(_) | :run_or_slide | :pause => {
      app.act(action)
      return false
    }
  }

  self = going_on_from(@logbook)
  true
}

fn Journey.begin_another(edit self, action: Action) -> Bool {
  number = match action {
    :retry => @logbook.number
    :next_ice => @logbook.number +% legs
    else => return false
  }

  self = going_on_from(Logbook.new(number, @logbook.best))
  true
}

// Returns true if this tick has ended a try.
pub fn Journey.tick(edit self) -> Bool {
  claim if (old self).phase() != :playing { identical(self, old self) }

  // A try is entered once, in the tick that ends it, and costs one life if it missed the deadline.
  claim result == ((old self).phase() == :playing and @phase() == :finished)
  claim if result {
    @app is some(app)
      and has_entered(old @logbook, app.crossing, @logbook)
      and @logbook.lives()
        == (old @logbook).lives() - if app.crossing.outcome == :too_late { 1 } else { 0 }
  } else {
    @logbook == old @logbook
  }

  // No tick of play, and no fall, is left out of the totals or counted twice.
  claim if old @app is some(before) and before.phase is :playing {
    @app is some(app)
      and @total().ticks == (old self).total().ticks + 1
      and @total().swims - (old self).total().swims
        == app.crossing.swims().size - before.crossing.swims().size
  }

  edit app = @app else return false
  if app.phase is not :playing { return false }
  app.tick()
  if app.phase is not :finished { return false }
  enter(edit @logbook, app.crossing)
  true
}

// A journey that was left in play comes back paused.
pub fn Journey.come_back(edit self) {
  claim @logbook == old @logbook
  claim if old @app is some(before) and before.phase is :playing {
    @app is some(app) and app.phase is :paused and identical(app.crossing, before.crossing)
  } else {
    identical(self, old self)
  }

  if @phase() == :playing { _ = @act(:pause) }
}
