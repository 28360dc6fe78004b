import random
import ./helpers { classic, in_seconds }

fn nine_minutes(move_limit: MoveLimit) -> Puzzle {
  Puzzle { lengths: in_seconds([240, 420]), move_limit, target: Time { seconds: 540 } }
}

fn verdict_on(answer: Str, move_limit: MoveLimit = 4) -> Verdict {
  mark(nine_minutes(move_limit), answers.parse(answer, 2)).verdict
}

test "accepts different answers to one puzzle" {
  expect verdict_on(classic) == :correct
  expect verdict_on("turn A B, wait, turn A, wait, start, wait, turn A, wait, turn A, wait")
    == :correct
  expect verdict_on(
    "turn A, turn B, wait 4:00, turn A, wait for B, turn B, wait 1:00, turn B A, "
      + "wait for B, stop"
  ) == :correct
}

test "refuses the wrong time" {
  expect verdict_on("") == :wrong_time
  expect verdict_on("turn A, wait, turn A, wait") == :wrong_time
  expect verdict_on(classic + ", start") == :wrong_time
}

test "refuses one move too many" {
  expect verdict_on(classic, move_limit: 3) == :too_many_moves
  expect verdict_on(classic + ", turn A") == :too_many_moves
}

test "refuses a wait that no timer ends" {
  expect verdict_on("wait") == :foul(:nothing_running)
  expect verdict_on(classic + ", wait") == :foul(:nothing_running)
  expect verdict_on("turn B, wait 9:00") == :foul(:nothing_runs_out)
  expect verdict_on("turn B, wait 4:30, turn B, wait") == :foul(:nothing_runs_out)
}

test "waiting for an empty timer takes no time, and doesn't begin a new move" {
  end = mark(nine_minutes(4), answers.parse("turn A, wait for B, turn B", 2)).end()
  expect (end.clock, end.turns, end.moves) == (0, 2, 1)
}

// A model of the club's table, where one grain falls each second. It shares no code with `mark`.
type Tabletop { tops: List<Int>, bottoms: List<Int>, clock: Int = 0, turned_at: List<Int> = [] }

// Returns whether a timer ran out.
fn Tabletop.tick(edit self) -> Bool {
  ran_out = @tops.has(1)
  for timer in 0..3 {
    if @tops[timer] > 0 {
      @tops[timer] -= 1
      @bottoms[timer] += 1
    }
  }

  @clock += 1
  ran_out
}

// Returns false if the rules don't allow the action.
fn Tabletop.act(edit self, action: Action) -> Bool {
  match action {
    :turn(timers) => for timer in timers {
      swap(edit @tops[timer], edit @bottoms[timer])
      @turned_at.push(@clock)
    }
    :wait => {
      if @tops.sum() == 0 { return false }
      while not @tick() {}
    }
    :wait_for(timer) => while @tops[timer] > 0 { _ = @tick() }
    :wait_time(time) => {
      for _ in 1..time.seconds { _ = @tick() }
      return @tick()
    }
    :start | :stop => {}
  }

  true
}

test "agrees with a grain-by-grain model on random answers" {
  var rng = random.new(1), correct = 0
  for _ in 0..10_000 {
    lengths = List.filled_by(3, _ => rng.between(1, 7))
    puzzle = Puzzle {
      lengths: in_seconds(lengths),
      move_limit: rng.between(1, 4),
      target: Time { seconds: rng.between(1, 8) },
    }

    var actions = List.filled_by(rng.below(10), _ => random_action(edit rng))
    if rng.chance(0.5) { actions.insert(rng.between(0, actions.size), :start) }

    replay = mark(puzzle, actions)
    expect (replay.verdict is :correct) == follows_model(puzzle, actions, replay.scenes)
    if replay.verdict is :correct { correct += 1 }
  }

  expect correct > 50  // Otherwise the test would say little about valid answers.
}

fn random_action(edit rng: random.Rng) -> Action {
  match rng.below(8) {
    0..=3 => :turn(List.filled_by(rng.between(1, 3), _ => Timer(rng.below(3))))
    4 | 5 => :wait
    6 => :wait_for(rng.below(3))
    else => :wait_time(Time { seconds: rng.between(1, 7) })
  }
}

// Expects the model's sand in each scene, and returns whether the model finds the answer valid.
fn follows_model(puzzle: Puzzle, actions: [Action], scenes: [Scene]) -> Bool {
  var model = Tabletop { tops: [0, 0, 0], bottoms: puzzle.lengths.map(time => Int(time.seconds)) }
  var timing_from = 0
  for index, action in actions {
    if action is :start { timing_from = model.clock }
    if not model.act(action) {
      expect scenes.size == index
      return false
    }

    scene = scenes[index]
    expect scene.sand.glasses.map(glass => Int(glass.top)) == model.tops
    expect scene.sand.glasses.map(glass => Int(glass.bottom)) == model.bottoms
    expect (scene.clock, scene.turns) == (model.clock, model.turned_at.size)
    expect scene.moves == Set.of(model.turned_at).size
  }

  model.clock - timing_from == puzzle.target.seconds
    and Set.of(model.turned_at).size <= puzzle.move_limit
}
