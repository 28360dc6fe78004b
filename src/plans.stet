// A plan is a solution in the form that the search works with: a list of steps, each of which runs
// from one moment when timers may be turned to the next.
import ./answers { Action }
import ./sand { Lengths, Sand, Timer, max_timers }
import ./times { Seconds }

// Turn over any of the timers, or none, and wait until one runs out.
pub data Step { turned: [Bool; max_timers], starts_timing: Bool }

pub const all_steps: List<Step> = List.filled_by(16, bits => Step {
  turned: [bits % 2 == 1, bits / 2 % 2 == 1, bits / 4 % 2 == 1],
  starts_timing: bits >= 8,
})

pub fn Step.turns(self) -> Int { @turned.count(is_turned => is_turned) }

pub fn Step.moves(self) -> Int {
  if @turns() > 0 { 1 } else { 0 }
}

// All that matters to the rest of a plan. `timed` is 0 until the timing starts.
pub data Position { sand: Sand, timed: Seconds }

pub fn Position.start(lengths: Lengths) -> Position {
  Position { sand: Sand.at_rest(lengths), timed: 0 }
}

// Returns none if the step leaves no timer running, starts the timing again, or takes it past the
// longest time that a puzzle can ask for.
pub fn Position.after(self, step: Step) -> Position? {
  if step.starts_timing and @timed > 0 { return none }

  var next = @sand
  waited = try take_step(edit next, step)
  is_timing = step.starts_timing or @timed > 0
  Position { sand: next, timed: if is_timing { try Seconds.of(@timed + waited) } else { 0 } }
}

// Returns how long the step took, or none if it leaves no timer running.
pub fn take_step(edit current: Sand, step: Step) -> Seconds? {
  for timer in 0..max_timers {
    if step.turned[timer] { current.turn(timer) }
  }

  current.wait()
}

// Puts a plan in the words that a pupil would use.
pub fn write_out(lengths: Lengths, plan: [Step]) -> List<Action> {
  var actions = List<Action>(), current = Sand.at_rest(lengths)
  for step in plan {
    if step.starts_timing { actions.push(:start) }

    var turned = List<Timer>()
    for timer in 0..max_timers {
      if step.turned[timer] {
        turned.push(timer)
        current.turn(timer)
      }
    }

    if not turned.is_empty() { actions.push(:turn(turned)) }

    before = current
    waited = current.wait() else panic("every step of a plan leaves a timer running")
    ran_out = before.glasses.find_where(glass => glass.top == waited)
      else panic("a wait ends when a timer runs out")

    // Of two waits in a row, only the second needs saying.
    if actions.last() is some(:wait_for(_)) { actions.pop() }
    actions.push(:wait_for(ran_out))
  }

  actions + [:stop]
}
