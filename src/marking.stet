// Replays an answer and marks it. This knows nothing of the key, so it can't favor it.
import ./answers { Action }
import ./rules { State, drained, is_valid, played, runs_out_in }
import ./sand { Lengths, Sand, Timer }
import ./times { Time }

pub type MoveLimit = Int where it >= 1, "must be at least 1"

pub data Puzzle { lengths: Lengths, move_limit: MoveLimit, target: Time }

// A wait whose end can't be told from the timers.
pub type Foul = nothing_running | nothing_runs_out

pub type Verdict = correct | foul(Foul) | wrong_time | too_many_moves

// How things stand between two steps of an answer. Time only passes by `wait`, so this is always
// the start or a moment when a timer runs out.
pub data Scene {
  sand: Sand,
  clock: Int = 0,            // seconds since the start
  timing_from: Int? = none,  // the clock when the answer said "start"
  turns: Int = 0,
  moves: Int = 0,
  has_just_turned: Bool = false,  // whether this moment has been counted as a move
}

pub data Replay {
  start: Scene,
  scenes: List<Scene>,  // one after each action, up to any foul
  verdict: Verdict,
}

// Says whether a scene has the sand, the clock and the counts that the rules give.
spec fn Scene.shows(self, state: State) -> Bool {
  @sand == state.sand
    and @clock == state.clock
    and @turns == state.turns
    and @moves == state.moves.size
    and @has_just_turned == state.moves.has(state.clock)
}

// Says whether a scene is how things stand after the first `count` steps of an answer.
spec fn Scene.is_after(self, count: Int, answer: [Action], lengths: Lengths) -> Bool {
  0 <= count <= answer.size
    and played(lengths, answer[..count]) is some(state)
    and @shows(state)
    and if answer.has(:start) and not answer[..count].has(:start) {
      @timing_from is none
    } else {
      @timing_from is some(from) and from == state.timing_from
    }
}

pub fn mark(puzzle: Puzzle, actions: [Action]) -> Replay {
  // Every valid answer is marked correct, and no other.
  claim (result.verdict is :correct) == is_valid(actions, puzzle)
  claim terminates

  // Each step is shown as the rules have it, up to the first that they don't allow.
  claim result.start.is_after(0, actions, puzzle.lengths)
  claim every index, scene in result.scenes { scene.is_after(index + 1, actions, puzzle.lengths) }
  claim (result.verdict is :foul(_)) == (result.scenes.size < actions.size)
  claim if result.scenes.size < actions.size {
    played(puzzle.lengths, actions[..result.scenes.size + 1]) is none
  }

  // An answer is correct exactly if it's replayed to its end, and has then measured the target
  // within the move limit.
  claim (result.verdict is :correct)
    == (result.scenes.size == actions.size
      and result.end().timed() == puzzle.target.seconds
      and result.end().moves <= puzzle.move_limit)

  var scene = Scene { sand: Sand.at_rest(puzzle.lengths) }
  if not actions.has(:start) { scene.timing_from = 0 }

  start = scene
  var scenes = List<Scene>()
  for done, action in actions {
    invariant scenes.size == done and scene == (scenes.last() else start)
    invariant scene.is_after(done, actions, puzzle.lengths)

    prove actions[..done + 1] == actions[..done] + [action]
    scene.act(action) catch foul {
      proof rules.stays_foul(puzzle.lengths, actions, done + 1)
      return Replay { start, scenes, verdict: :foul(foul) }
    }

    scenes.push(scene)
  }

  Replay { start, scenes, verdict: judge(puzzle, scene) }
}

// What a pupil must never see in a replay, whatever rules.stet may say.
pub proof fn shows_nothing_impossible(puzzle: Puzzle, actions: [Action], index: Size) {
  spec replay = mark(puzzle, actions)

  require index < replay.scenes.size

  spec before = if index == 0 { replay.start } else { replay.scenes[index - 1] }
  spec after = replay.scenes[index]

  // No sand is made or lost.
  claim every timer, length in puzzle.lengths {
    after.sand.glasses[timer].top + after.sand.glasses[timer].bottom == length.seconds
  }

  // Time passes only in a wait, and only up to a moment when a timer runs out.
  claim after.clock == before.clock
    or (actions[index] is :wait | :wait_for(_) | :wait_time(_)
      and any glass in before.sand.glasses { 0 < glass.top == after.clock - before.clock })

  // Unless this step says to turn it, each timer runs on at one second's sand a second.
  claim every timer, glass in before.sand.glasses {
    (actions[index] is :turn(timers) and timers.has(timer))
      or after.sand.glasses[timer].top == max(glass.top - (after.clock - before.clock), 0)
  }

  rules.keeps_its_sand(puzzle.lengths, actions[..index + 1])
}

fn judge(puzzle: Puzzle, end: Scene) -> Verdict {
  if end.timed() != puzzle.target.seconds { return :wrong_time }
  if end.moves > puzzle.move_limit { :too_many_moves } else { :correct }
}

pub fn Replay.end(self) -> Scene { @scenes.last() else @start }

// Returns the seconds that have been measured, or none if the timing hasn't started.
pub fn Scene.timed(self) -> Int? { @timing_from.map(from => @clock - from) }

fn Scene.act(edit self, action: Action) {
  claim terminates

  match action {
    :turn(timers) => @turn_each(timers)
    :wait => @wait()
    :wait_for(timer) => @wait_for(timer)
    :wait_time(time) => @wait_exactly(time)
    :start => @timing_from = @clock
    :stop => {}
  }
}

fn Scene.turn_each(edit self, timers: [Timer]) {
  claim @is_turned(old self, timers)

  for done, timer in timers {
    invariant @is_turned(old self, timers[..done])

    @turn(timer)
  }
}

spec fn Scene.is_turned(self, before: Scene, timers: [Timer]) -> Bool {
  @sand == rules.flipped(before.sand, timers)
    and @clock == before.clock
    and @timing_from == before.timing_from
    and @turns == before.turns + timers.size
    and @moves
      == before.moves + (if timers.size > 0 and not before.has_just_turned { 1 } else { 0 })
    and @has_just_turned == (timers.size > 0 or before.has_just_turned)
}

fn Scene.turn(edit self, timer: Timer) {
  @sand.turn(timer)
  @turns += 1
  if not @has_just_turned { @moves += 1 }
  @has_just_turned = true
}

// Says whether this is the scene `before`, with nothing done but to let that much time pass.
spec fn Scene.is_later(self, before: Scene, seconds: Int) -> Bool {
  seconds >= 0
    and @sand == drained(before.sand, seconds)
    and @clock == before.clock + seconds
    and @timing_from == before.timing_from
    and @turns == before.turns
    and @moves == before.moves
    and @has_just_turned == (seconds == 0 and before.has_just_turned)
}

fn Scene.wait(edit self) {
  spec seconds = rules.until_next(old @sand)
  claim fails == (seconds == 0)
  claim if succeeds { @is_later(old self, seconds) }

  @clock += @sand.wait() else fail Foul.nothing_running
  @has_just_turned = false
}

fn Scene.wait_for(edit self, timer: Timer) {
  spec seconds = (old @sand).glasses[timer].top
  claim succeeds and @is_later(old self, seconds)
  claim terminates

  while @sand.glasses[timer].top > 0 {
    invariant @is_later(old self, seconds - @sand.glasses[timer].top)
    decreases @sand.glasses[timer].top

    @wait()
  }
}

fn Scene.wait_exactly(edit self, time: Time) {
  claim succeeds == runs_out_in(old @sand, time.seconds)
  claim if succeeds { @is_later(old self, time.seconds) }
  claim terminates

  timer =
    @sand.glasses.find_where(glass => glass.top == time.seconds) else fail Foul.nothing_runs_out
  @wait_for(timer)
}
