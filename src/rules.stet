// The club's rules for a written answer, which the replay, the search and the keys are each proved
// against. None of this runs, and it calls none of the code that it judges.
import ./answers { Action }
import ./marking { Puzzle }
import ./sand { Glass, Lengths, Sand, Timer }

// How things stand partway through an answer.
pub spec data State {
  sand: Sand,
  clock: Int,
  timing_from: Int,  // the clock at "start", or 0 if that hasn't been said
  turns: Int,
  moves: List<Int>,  // each time on the clock at which anything was turned, once
}

pub spec fn State.timed(self) -> Int { @clock - @timing_from }

pub spec fn opening(lengths: Lengths) -> State {
  glasses = [unused(lengths, 0), unused(lengths, 1), unused(lengths, 2)]
  State { sand: Sand { glasses }, clock: 0, timing_from: 0, turns: 0, moves: [] }
}

spec fn unused(lengths: Lengths, timer: Timer) -> Glass {
  Glass { top: 0, bottom: if timer < lengths.size { lengths[timer].seconds } else { 0 } }
}

// Returns the sand once each of these timers has been turned over, as often as it's named.
pub spec fn flipped(before: Sand, timers: [Timer]) -> Sand {
  Sand {
    glasses: [
      flipped_glass(before.glasses[0], timers.count_of(0)),
      flipped_glass(before.glasses[1], timers.count_of(1)),
      flipped_glass(before.glasses[2], timers.count_of(2)),
    ],
  }
}

pub spec fn flipped_glass(glass: Glass, turns: Int) -> Glass {
  if turns % 2 == 0 { glass } else { Glass { top: glass.bottom, bottom: glass.top } }
}

// Returns the sand after it has been left to fall for this long.
pub spec fn drained(before: Sand, seconds: Int) -> Sand {
  Sand {
    glasses: [
      drained_glass(before.glasses[0], seconds),
      drained_glass(before.glasses[1], seconds),
      drained_glass(before.glasses[2], seconds),
    ],
  }
}

spec fn drained_glass(glass: Glass, seconds: Int) -> Glass {
  fallen = min(glass.top, max(seconds, 0))
  Glass { top: glass.top - fallen, bottom: glass.bottom + fallen }
}

// Says whether a timer that's running now will run out in exactly this long.
pub spec fn runs_out_in(now: Sand, seconds: Int) -> Bool {
  seconds > 0 and any glass in now.glasses { glass.top == seconds }
}

// Returns how long it is until the next timer runs out, or 0 if none is running.
pub spec fn until_next(now: Sand) -> Int {
  claim result == 0 or runs_out_in(now, result)
  claim every glass in now.glasses { glass.top == 0 or 0 < result <= glass.top }

  first_of(now.glasses[0].top, first_of(now.glasses[1].top, now.glasses[2].top))
}

spec fn first_of(a: Int, b: Int) -> Int {
  if a == 0 or 0 < b < a { b } else { a }
}

// Returns none if the rules don't allow the action.
pub spec fn State.after(self, action: Action) -> State? {
  match action {
    :turn(timers) => @after_turning(timers)
    :wait => @after_waiting(until_next(@sand))
    :wait_for(timer) => {
      top = @sand.glasses[timer].top
      if top == 0 { self } else { @after_waiting(top) }
    }
    :wait_time(time) => @after_waiting(time.seconds)
    :start => State { ..self, timing_from: @clock }
    :stop => self  // It can only come last, as `answers.parse` claims.
  }
}

pub spec fn State.after_turning(self, timers: [Timer]) -> State {
  State {
    ..self,
    sand: flipped(@sand, timers),
    turns: @turns + timers.size,
    moves: if timers.size == 0 or @moves.has(@clock) { @moves } else { @moves + [@clock] },
  }
}

// This is the only way for time to pass, and it has to end as a timer runs out.
pub spec fn State.after_waiting(self, seconds: Int) -> State? {
  if not runs_out_in(@sand, seconds) { return none }
  State { ..self, sand: drained(@sand, seconds), clock: @clock + seconds }
}

// Returns how things stand at the end of an answer, or none if a step of it isn't allowed.
pub spec fn played(lengths: Lengths, answer: [Action]) -> State? {
  claim if result is some(end) { 0 <= end.timing_from <= end.clock }
  claim if result is some(end) {
    every moment in end.moves { moment <= end.clock }
  }

  last = answer.last() else return opening(lengths)
  before = try played(lengths, answer[..answer.size - 1])
  before.after(last)
}

// Says whether an answer measures exactly this long, by the rules and within the move limit.
pub spec fn measures(answer: [Action], lengths: Lengths, move_limit: Int, seconds: Int) -> Bool {
  played(lengths, answer) is some(end)
    and end.timed() == seconds
    and seconds > 0
    and end.moves.size <= move_limit
}

pub spec fn is_valid(answer: [Action], puzzle: Puzzle) -> Bool {
  measures(answer, puzzle.lengths, puzzle.move_limit, puzzle.target.seconds)
}

// Returns the number of turns that an answer asks for.
pub spec fn turns_written(answer: [Action]) -> Int {
  answer.sum(action => if action is :turn(timers) { timers.size } else { 0 })
}

// Says whether no valid answer has fewer turns than this.
pub spec fn needs_turns(puzzle: Puzzle, turns: Int) -> Bool {
  every answer: List<Action> {
    if is_valid(answer, puzzle) { turns_written(answer) >= turns }
  }
}

pub proof fn counts_every_turn(lengths: Lengths, answer: [Action]) {
  claim if played(lengths, answer) is some(end) { end.turns == turns_written(answer) }
}

pub proof fn keeps_its_sand(lengths: Lengths, answer: [Action]) {
  claim if played(lengths, answer) is some(end) {
    every timer, glass in end.sand.glasses {
      glass.top + glass.bottom == unused(lengths, timer).bottom
    }
  }
}

// No later step makes up for one that isn't allowed.
pub proof fn stays_foul(lengths: Lengths, answer: [Action], count: Size) {
  require count <= answer.size and played(lengths, answer[..count]) is none
  claim played(lengths, answer) is none
  decreases answer.size

  if count < answer.size { stays_foul(lengths, answer[..answer.size - 1], count) }
}
