// Replays an answer and marks it. This knows nothing of the key, so it can't favor it.
import ./answers { Action }
import ./sand { Lengths, Sand, Timer }
import ./times { Time }

pub type MoveLimit = Int where it >= 1, "must be at least 1"

pub data Puzzle { lengths: Lengths, move_limit: MoveLimit, target: Time }

// A wait whose end can't be told from the timers.
pub type Foul = nothing_running | nothing_runs_out

pub type Verdict = correct | foul(Foul) | wrong_time | too_many_moves

// How things stand between two steps of an answer. Time only passes by `wait`, so this is always
// the start or a moment when a timer runs out.
pub data Scene {
  sand: Sand,
  clock: Int = 0,            // seconds since the start
  timing_from: Int? = none,  // the clock when the answer said "start"
  turns: Int = 0,
  moves: Int = 0,
  has_just_turned: Bool = false,  // whether this moment has been counted as a move
}

pub data Replay {
  start: Scene,
  scenes: List<Scene>,  // one after each action, up to any foul
  verdict: Verdict,
}

pub fn mark(puzzle: Puzzle, actions: [Action]) -> Replay {
  // An answer is correct exactly if it's replayed to its end, and has then measured the target
  // within the move limit.
  claim (result.verdict is :correct)
    == (result.scenes.size == actions.size
      and result.end().timed() == puzzle.target.seconds
      and result.end().moves <= puzzle.move_limit)

  var scene = Scene { sand: Sand.at_rest(puzzle.lengths) }
  if not actions.has(:start) { scene.timing_from = 0 }

  start = scene
  var scenes = List<Scene>()
  for action in actions {
    scene.act(action) catch foul { return Replay { start, scenes, verdict: :foul(foul) } }
    scenes.push(scene)
  }

  Replay { start, scenes, verdict: judge(puzzle, scene) }
}

fn judge(puzzle: Puzzle, end: Scene) -> Verdict {
  if end.timed() != puzzle.target.seconds { return :wrong_time }
  if end.moves > puzzle.move_limit { :too_many_moves } else { :correct }
}

pub fn Replay.end(self) -> Scene { @scenes.last() else @start }

// Returns the seconds that have been measured, or none if the timing hasn't started.
pub fn Scene.timed(self) -> Int? { @timing_from.map(from => @clock - from) }

fn Scene.act(edit self, action: Action) {
  match action {
    :turn(timers) => for timer in timers { @turn(timer) }
    :wait => @wait()
    :wait_for(timer) => while @sand.glasses[timer].top > 0 { @wait() }
    :wait_time(time) => @wait_exactly(time)
    :start => @timing_from = @clock
    :stop => {}
  }
}

fn Scene.turn(edit self, timer: Timer) {
  @sand.turn(timer)
  @turns += 1
  if not @has_just_turned { @moves += 1 }
  @has_just_turned = true
}

fn Scene.wait(edit self) {
  @clock += @sand.wait() else fail Foul.nothing_running
  @has_just_turned = false
}

fn Scene.wait_exactly(edit self, time: Time) {
  if not @sand.glasses.any(glass => glass.top == time.seconds) { fail Foul.nothing_runs_out }

  end = @clock + time.seconds
  while @clock < end { @wait() }
}
