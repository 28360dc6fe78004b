// A plan is a solution in the form that the search works with: a list of steps, each of which runs
// from one moment when timers may be turned to the next.
import ./answers { Action }
import ./rules { State, measures, played, turns_written }
import ./sand { Lengths, Sand, Timer, max_timers }
import ./times { Seconds }

// Turn over any of the timers, or none, and wait until one runs out.
pub data Step { turned: [Bool; max_timers], starts_timing: Bool }

pub const all_steps: List<Step> = List.filled_by(16, bits => Step {
  turned: [bits % 2 == 1, bits / 2 % 2 == 1, bits / 4 % 2 == 1],
  starts_timing: bits >= 8,
})

pub fn Step.turns(self) -> Int {
  claim 0 <= result <= max_timers

  @turned.count(is_turned => is_turned)
}

pub fn Step.moves(self) -> Int {
  // However many timers are turned, it's one move, and waiting is free.
  claim result == if @turned[0] or @turned[1] or @turned[2] { 1 } else { 0 }

  if @turns() > 0 { 1 } else { 0 }
}

// All that matters to the rest of a plan. `timed` is 0 until the timing starts.
pub data Position { sand: Sand, timed: Seconds }

pub fn Position.start(lengths: Lengths) -> Position {
  claim result.timed == 0 and every glass in result.sand.glasses { glass.top == 0 }
  claim every timer, length in lengths { result.sand.glasses[timer].bottom == length.seconds }

  Position { sand: Sand.at_rest(lengths), timed: 0 }
}

// Returns none if the step leaves no timer running, starts the timing again, or takes it past the
// longest time that a puzzle can ask for.
pub fn Position.after(self, step: Step) -> Position? {
  spec tops = [
    top_once_turned(@sand, step, 0),
    top_once_turned(@sand, step, 1),
    top_once_turned(@sand, step, 2),
  ]
  spec span = sooner(tops[0], sooner(tops[1], tops[2]))
  spec total = if step.starts_timing or @timed > 0 { @timed + span } else { 0 }
  claim (result is none)
    == (span == 0 or (step.starts_timing and @timed > 0) or total > times.max_seconds)
  claim if result is some(next) { next.timed == total }
  claim if result is some(next) {
    every timer, glass in next.sand.glasses {
      glass.top == max(tops[timer] - span, 0)
        and glass.top + glass.bottom == @sand.glasses[timer].top + @sand.glasses[timer].bottom
    }
  }

  if step.starts_timing and @timed > 0 { return none }

  var current = @sand
  for timer in 0..max_timers {
    if step.turned[timer] { current.turn(timer) }
  }

  waited = try current.wait()
  is_timing = step.starts_timing or @timed > 0
  Position { sand: current, timed: if is_timing { try Seconds.of(@timed + waited) } else { 0 } }
}

spec fn top_once_turned(before: Sand, step: Step, timer: Timer) -> Int {
  if step.turned[timer] { before.glasses[timer].bottom } else { before.glasses[timer].top }
}

// Returns the sooner of two times until a timer runs out, where 0 means that it isn't running.
spec fn sooner(a: Int, b: Int) -> Int {
  if a == 0 or b == 0 { a + b } else { min(a, b) }
}

pub spec fn end_of(lengths: Lengths, plan: [Step]) -> Position? {
  last = plan.last() else return Position.start(lengths)
  before = try end_of(lengths, plan[..plan.size - 1])
  before.after(last)
}

pub spec fn turns_in(plan: [Step]) -> Int { plan.sum(step => step.turns()) }
pub spec fn moves_in(plan: [Step]) -> Int { plan.sum(step => step.moves()) }

// Says whether a plan solves the puzzle of measuring `seconds`.
pub spec fn solves(plan: [Step], lengths: Lengths, move_limit: Int, seconds: Int) -> Bool {
  end_of(lengths, plan) is some(end)
    and end.timed == seconds
    and seconds > 0
    and moves_in(plan) <= move_limit
}

// Says whether an answer ends where a plan does, just after a wait, in the same turns and moves.
spec fn is_retold(lengths: Lengths, plan: [Step], answer: [Action]) -> Bool {
  position = end_of(lengths, plan) else return true
  played(lengths, answer) is some(state)
    and state.sand == position.sand
    and (position.timed == 0 or state.timed() == position.timed)
    and state.turns == turns_in(plan)
    and state.moves.size == moves_in(plan)
    and not state.moves.has(state.clock)
}

// Puts a plan in the words that a pupil would use.
pub fn write_out(lengths: Lengths, plan: [Step]) -> List<Action> {
  // A plan that solves a puzzle becomes a valid answer to it, with just as many turns.
  claim if end_of(lengths, plan) is some(end) and end.timed > 0 {
    measures(result, lengths, moves_in(plan), end.timed) and turns_written(result) == turns_in(plan)
  } by {
    rules.counts_every_turn(lengths, result)
  }

  var actions = List<Action>(), current = Sand.at_rest(lengths)
  for done, step in plan {
    invariant is_retold(lengths, plan[..done], actions)
    invariant if end_of(lengths, plan[..done]) is some(position) { current == position.sand }

    turned = step.timers()
    add_turns(edit actions, step.starts_timing, turned)
    ran_out = run_step(edit current, turned)
    add_wait(edit actions, ran_out)

    prove plan[..done + 1] == plan[..done] + [step]
    prove if end_of(lengths, plan[..done]) is some(position)
        and position.after(step) is some(next) {
      next.sand == current
    }
  }

  actions + [:stop]
}

// Returns the timers that this step turns.
fn Step.timers(self) -> List<Timer> {
  claim result.size == @turns()
  claim every timer in 0..max_timers {
    result.count_of(timer) == if @turned[timer] { 1 } else { 0 }
  }

  var timers = List<Timer>()
  for timer in 0..max_timers {
    if @turned[timer] { timers.push(timer) }
  }

  timers
}

// Turns these timers and waits, and returns the one that runs out first.
fn run_step(edit current: Sand, turned: [Timer]) -> Timer {
  spec now = rules.flipped(old current, turned)
  claim 0 < now.glasses[result].top == rules.until_next(now)
  claim current == rules.drained(now, rules.until_next(now))

  for done, timer in turned {
    invariant current == rules.flipped(old current, turned[..done])

    current.turn(timer)
  }

  before = current
  waited = current.wait() else panic("every step of a plan leaves a timer running")
  before.glasses.find_where(glass => glass.top == waited)
    else panic("a wait ends when a timer runs out")
}

fn add_turns(edit actions: List<Action>, starts_timing: Bool, turned: [Timer]) {
  claim every lengths: Lengths {
    if played(lengths, old actions) is some(state) {
      played(lengths, actions)
        == State {
          ..state,
          timing_from: if starts_timing { state.clock } else { state.timing_from },
        }.after_turning(turned)
    }
  }

  if starts_timing { actions.push(:start) }
  if not turned.is_empty() { actions.push(:turn(copy turned)) }
}

// Of two waits in a row, only the second needs saying.
fn add_wait(edit actions: List<Action>, timer: Timer) {
  claim every lengths: Lengths {
    if played(lengths, old actions) is some(state) and state.sand.glasses[timer].top > 0 {
      played(lengths, actions) == state.after(:wait_for(timer))
    }
  }

  if actions.last() is some(:wait_for(_)) { actions.pop() }
  actions.push(:wait_for(timer))
}
