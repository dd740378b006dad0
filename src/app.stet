// A sitting at the game: which ice is being crossed, and what the player can do.
import bytes { Bytes }
import ./bear { Gait }
import ./crossing { Crossing }
import ./heading { Heading }
import ./ice { Sheet }
import ./terrain { Seed }

// Only a journey has anywhere to `go_on` to.
pub type Action =
  | steer(Heading)
  | switch_to(Gait)
  | run_or_slide
  | pause
  | mark
  | go_back
  | retry
  | next_ice
  | go_on

// The clock runs only while the game is `playing`.
pub type Phase = ready | playing | paused | finished

const footprints_per_look = 20

pub type App {
  pub readonly seed: Seed,
  pub readonly crossing: Crossing,
  pub readonly phase: Phase = :ready,
  // The quickest arrival on this ice, apart from practice.
  pub readonly best: Duration? = none,
  // The footprint that the player is looking at, after the finish.
  pub readonly viewed: Size = 0,
  // The crossing as it was at the moment that the player marked.
  pub readonly mark: Crossing? = none,
  // Whether this crossing has gone back to a mark.
  pub readonly is_practice: Bool = false,
}
  claim (@phase is :finished) == (@crossing.outcome is not none)
  claim if @phase is :ready { @crossing.trail.is_empty() }
  claim if @phase is :finished { @viewed < @crossing.trail.size }
  claim if @mark is some(marked) { marked.outcome is none and @phase is not :ready }

pub App is Bytes

pub fn App.new(seed: Seed) -> App { App.on(seed, terrain.generate(seed)) }

pub fn App.on(seed: Seed, take sheet: Sheet) -> App {
  App { seed, crossing: Crossing.new(sheet, terrain.start) }
}

pub fn App.act(edit self, action: Action) {
  // No key changes the ice or the clock, except by starting afresh or going back to the mark.
  claim if action is :retry | :next_ice {
    @phase is :ready
  } else if action is :go_back and old @mark is some(marked) {
    identical(@crossing, marked) and @phase is :paused
  } else {
    @crossing.sheet == old @crossing.sheet and @crossing.trail == old @crossing.trail
  }

  // Marking keeps the crossing as it is now, in play or in a pause, and changes nothing else.
  claim if action is :mark {
    if old @phase is :playing | :paused {
      identical(self, App { ..old self, mark: old @crossing })
    } else {
      identical(self, old self)
    }
  }

  claim if action is :go_back {
    if old @mark is none { identical(self, old self) } else { @is_practice }
  }

  // Only fresh ice clears the mark or ends the practice, and only new ice loses the best.
  claim if action is :retry | :next_ice {
    @mark is none and not @is_practice
  } else {
    (action is :mark or identical(@mark, old @mark))
      and (action is :go_back or @is_practice == old @is_practice)
  }

  claim action is :next_ice or @best == old @best

  match action {
    :steer(goal) => match @phase {
      :ready | :paused => {}
      :playing => @crossing.steer(goal)
      :finished => @look_along_trail(goal.step.x)
    }
    :switch_to(gait) => @switch_to(gait)
    :run_or_slide => @switch_to(if @crossing.bear.stance is :running(_) { :slide } else { :run })
    :pause => match @phase {
      :playing => @phase = :paused
      :paused => @phase = :playing
      :ready | :finished => {}
    }
    :mark => if @phase is :playing | :paused { @mark = @crossing }
    :go_back => @go_back()
    :retry => self = App { ..App.new(@seed), best: @best }
    :next_ice => self = App.new(@seed +% 1)
    :go_on => {}
  }
}

fn App.switch_to(edit self, gait: Gait) {
  if @phase is :ready { @phase = :playing }
  if @phase is :playing { @crossing.switch_to(gait) }
}

fn App.go_back(edit self) {
  @crossing = @mark else return
  @phase = :paused
  @is_practice = true
}

pub fn App.tick(edit self) {
  claim if old @phase is :playing {
    @crossing.trail.size == old @crossing.trail.size + 1
  } else {
    identical(self, old self)
  }

  claim identical(@mark, old @mark) and @is_practice == old @is_practice

  // The best changes only at an arrival that isn't practice, and then only for a quicker time.
  claim @best
    == if old @phase is :playing and @crossing.outcome == :arrived and not @is_practice {
      if old @best is some(earlier) and earlier <= @crossing.time() {
        earlier
      } else {
        @crossing.time()
      }
    } else {
      old @best
    }

  if @phase is not :playing { return }
  @crossing.tick()
  outcome = @crossing.outcome else return
  @phase = :finished
  @viewed = @crossing.trail.size - 1
  if outcome is :arrived and not @is_practice {
    @best = min(@crossing.time(), @best else @crossing.time())
  }
}

fn App.look_along_trail(edit self, direction: Int) {
  @viewed = (@viewed + direction * footprints_per_look).clamp(0, @crossing.trail.size - 1)
}

spec fn are_in_step(a: App, b: App) -> Bool {
  a.seed == b.seed and a.phase == b.phase and identical(a.crossing, b.crossing)
}

// No mark, best or practice has any bearing on what a key or a tick does to a crossing, unless the
// key goes back. So a mark changes nothing, and nor does anything that's been forgotten.
pub fn stay_in_step(take a: App, take b: App, key: Action?) -> ProofOnly<Bool> {
  claim if are_in_step(old a, old b) and key != :go_back { result }

  if key is some(action) {
    a.act(action)
    b.act(action)
  } else {
    a.tick()
    b.tick()
  }

  proof_only(are_in_step(a, b))
}
