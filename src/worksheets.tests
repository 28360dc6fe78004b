import sim
import tasks
import ./helpers { Length, SmallLimit, Target, Timers, in_seconds, sheet_for }
import ./model { fewest_turns_by_model }
import ./plans { Step }

fn turns_of(puzzles: [Solved]) -> List<Int> { puzzles.map(solved => solved.turns) }

test "puzzles are spread from the easiest to the hardest" {
  expect turns_of(sheet_for([4, 7], 4, 1)) == [5]
  expect turns_of(sheet_for([4, 7], 4, 2)) == [3, 5]
  expect turns_of(sheet_for([4, 7], 4, 4)) == [2, 3, 4, 5]
  expect turns_of(sheet_for([4, 7], 4, 6)) == [2, 3, 3, 4, 5, 5]
}

test "a timer's own length is only set when nothing else is left" {
  expect turns_of(sheet_for([5], 3, 2)) == [2, 3]
  expect turns_of(sheet_for([5], 3, 10)) == [1, 2, 3]
}

test "the hardest puzzle for four and seven is the classic, with its classic key" {
  [solved] = sheet_for([4, 7], 4, 1)[..] else panic("one puzzle was asked for")
  expect solved.puzzle.target.seconds == 9
  expect solved.key
    == "start, turn A B, wait for A, turn A, wait for B, turn B, wait for A, turn B, wait for B, stop"
}

// Each key is also marked as it's made, so this panics if one is wrong.
test "a sheet of every puzzle has the model's durations and turns" (
  first: Length,
  second: Length?,
  third: Length?,
  move_limit: SmallLimit,
) {
  var lengths: List<Int> = [first]
  for other in [second, third] {
    if other is some(length) { lengths.push(length) }
  }

  expected = fewest_turns_by_model(lengths, move_limit).map((seconds, turns) => (turns, seconds))
  puzzles = sheet_for(lengths, move_limit, 1000)
  expect puzzles.map(solved => (solved.turns, Int(solved.puzzle.target.seconds)))
    == expected.sorted()
}

test "a puzzle that's solved alone is the one on a sheet of every puzzle, key and all" (
  timers: Timers,
  move_limit: SmallLimit,
  seconds: Target,
) {
  lengths = timers.map(length => Int(length))
  target = Time { seconds }
  var search = Search.new(in_seconds(lengths), move_limit)
  search.look_for(target, max_visits: 1_000_000)

  all = sheet_for(lengths, move_limit, 1000)
  expect solve(search, target) == all.first_where(solved => solved.puzzle.target == target)
}

// Checks the plan of turning a 4-second timer twice, as the key to a puzzle.
fn passes_check(target: Int, move_limit: Int, turns: Int) -> Bool {
  puzzle = Puzzle { lengths: in_seconds([4]), move_limit, target: Time { seconds: target } }
  plan = [true, false].map(starts_timing => Step { turned: [true, false, false], starts_timing })
  _ = tasks.isolated(() => check(puzzle, turns, plans.write_out(puzzle.lengths, plan))) catch _ {
    return false
  }

  true
}

test "a key with the wrong time, moves or turns is never let through" {
  sim.allow_panics(3)
  expect passes_check(target: 8, move_limit: 2, turns: 2)
  expect not passes_check(target: 9, move_limit: 2, turns: 2)
  expect not passes_check(target: 8, move_limit: 1, turns: 2)
  expect not passes_check(target: 8, move_limit: 2, turns: 1)
}
