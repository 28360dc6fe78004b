// The proof that searching plans is enough: whatever a written answer measures, some plan measures
// it too, in no more turns or moves. None of this runs.
import ./answers { Action }
import ./plans { Position, Step, end_of, moves_in, solves, turns_in }
import ./rules { State, drained, measures, played, runs_out_in, turns_written, until_next }
import ./sand { Lengths, Sand, max_timers }
import ./times

// An answer so far, as a plan up to its last wait, and the timers left turned over since then.
spec data Draft { plan: List<Step>, turned: [Bool; max_timers] }

pub spec fn plan_for(lengths: Lengths, answer: [Action]) -> [Step] {
  draft_of(lengths, answer, is_timed: true).plan
}

pub proof fn plan_is_as_good(answer: [Action], lengths: Lengths, move_limit: Int, seconds: Int) {
  require measures(answer, lengths, move_limit, seconds) and seconds <= times.max_seconds
  claim solves(plan_for(lengths, answer), lengths, move_limit, seconds)
  claim turns_in(plan_for(lengths, answer)) <= turns_written(answer)

  if played(lengths, answer) is some(end) { draft_keeps_up(lengths, answer, end, is_timed: true) }
  rules.counts_every_turn(lengths, answer)
}

// `is_timed` is false for the part of an answer that comes before its "start".
spec fn draft_of(lengths: Lengths, answer: [Action], is_timed: Bool) -> Draft {
  last = answer.last() else return Draft { plan: [], turned: [false; max_timers] }
  front = answer[..answer.size - 1]
  draft = draft_of(lengths, front, is_timed and last is not :start)
  before = played(lengths, front) else return draft
  after = before.after(last) else return draft

  if last is :turn(timers) {
    turned = [
      draft.turned[0] != (timers.count_of(0) % 2 == 1),
      draft.turned[1] != (timers.count_of(1) % 2 == 1),
      draft.turned[2] != (timers.count_of(2) % 2 == 1),
    ]
    return Draft { plan: draft.plan, turned }
  }

  if after.clock == before.clock { return draft }

  step = Step { turned: draft.turned, starts_timing: is_timed and before.timed() == 0 }
  plan = with_wait(draft.plan, step, before.sand, after.clock - before.clock)
  Draft { plan, turned: [false; max_timers] }
}

// Adds a step that leaves the sand as `now`, and then a step of just waiting for each other timer
// that runs out before the wait is over.
spec fn with_wait(plan: [Step], step: Step, now: Sand, seconds: Int) -> [Step] {
  claim turns_in(result) == turns_in(plan) + step.turns()
  claim moves_in(result) == moves_in(plan) + step.moves()
  decreases seconds

  next = until_next(now)
  if not (0 < next < seconds) { return plan + [step] }

  just_wait = Step { turned: [false; max_timers], starts_timing: false }
  with_wait(plan + [step], just_wait, drained(now, next), seconds - next)
}

spec fn once_turned(before: Sand, turned: [Bool; max_timers]) -> Sand {
  Sand {
    glasses: [
      rules.flipped_glass(before.glasses[0], if turned[0] { 1 } else { 0 }),
      rules.flipped_glass(before.glasses[1], if turned[1] { 1 } else { 0 }),
      rules.flipped_glass(before.glasses[2], if turned[2] { 1 } else { 0 }),
    ],
  }
}

// A plan's step is some turns and a plain wait.
proof fn step_follows_rules(before: Position, step: Step) {
  spec now = once_turned(before.sand, step.turned)
  claim if before.after(step) is some(after) { after.sand == drained(now, until_next(now)) }
}

proof fn wait_keeps_up(lengths: Lengths, plan: [Step], step: Step, before: Position, seconds: Int) {
  spec now = once_turned(before.sand, step.turned)
  spec timed = if step.starts_timing or before.timed > 0 { before.timed + seconds } else { 0 }

  require end_of(lengths, plan) == before and runs_out_in(now, seconds)
  require not (step.starts_timing and before.timed > 0) and timed <= times.max_seconds

  claim end_of(lengths, with_wait(plan, step, now, seconds)) is some(end)
    and end.sand == drained(now, seconds)
    and end.timed == timed

  decreases seconds

  spec next = until_next(now)
  step_follows_rules(before, step)
  prove end_of(lengths, plan + [step]) == before.after(step)
  if next < seconds and before.after(step) is some(after) {
    just_wait = Step { turned: [false; max_timers], starts_timing: false }
    prove once_turned(after.sand, just_wait.turned) == drained(now, next)
    wait_keeps_up(lengths, plan + [step], just_wait, after, seconds - next)
  }
}

// Says whether a draft has got to where the answer has, at no greater cost.
spec fn Draft.matches(self, lengths: Lengths, state: State, timed: Int) -> Bool {
  pending = Step { turned: @turned, starts_timing: false }
  is_in_move = state.moves.has(state.clock)
  end_of(lengths, @plan) is some(end)
    and once_turned(end.sand, @turned) == state.sand
    and end.timed == timed
    and turns_in(@plan) + pending.turns() <= state.turns
    and moves_in(@plan) + (if is_in_move { 1 } else { 0 }) <= state.moves.size
    and (is_in_move or pending.turns() == 0)
}

proof fn draft_keeps_up(lengths: Lengths, answer: [Action], state: State, is_timed: Bool) {
  spec timed = if is_timed { state.timed() } else { 0 }

  require played(lengths, answer) == state and timed <= times.max_seconds

  claim draft_of(lengths, answer, is_timed).matches(lengths, state, timed)

  decreases answer.size

  if answer.last() is some(last) and played(lengths, answer[..answer.size - 1]) is some(before) {
    spec front = answer[..answer.size - 1]
    spec was_timed = is_timed and last is not :start
    spec draft = draft_of(lengths, front, was_timed)
    draft_keeps_up(lengths, front, before, was_timed)

    if last is :turn(timers) {
      prove timers.count_of(0) + timers.count_of(1) + timers.count_of(2) == timers.size
    } else if state.clock != before.clock and end_of(lengths, draft.plan) is some(position) {
      step = Step { turned: draft.turned, starts_timing: is_timed and before.timed() == 0 }
      wait_keeps_up(lengths, draft.plan, step, position, state.clock - before.clock)
    }
  }
}
