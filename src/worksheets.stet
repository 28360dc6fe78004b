// Sets a worksheet: searches for puzzles, chooses among them and checks their keys.
import ./answers { Action }
import ./marking { MoveLimit, Puzzle }
import ./plans
import ./rules { is_valid, turns_written }
import ./sand { Lengths, Sand }
import ./search { Search, comfortable_visits }
import ./times { Time }

pub type Count = Int where it >= 1, "must be at least 1"

// Besides the timers, these are all that decide which puzzles a sheet has.
pub data SheetOptions { moves: MoveLimit, puzzles: Count, max_turns: Count, extra: Time? }

// Why there can be no sheet with the extra puzzle that was asked for.
pub type NoSheet =
  | impossible(target: Time, move_limit: MoveLimit)
  | gave_up(target: Time, turns_tried: Int)  // since the search grew large

// A puzzle and its key. The fields are read-only, so that `check` is the only way to make one.
pub type Solved {
  pub readonly puzzle: Puzzle,
  pub readonly key: Text,
  pub readonly turns: Int,
  has_early_turn: Bool,  // whether the key turns a timer that's still running
  total_seconds: Int,    // including any wait before the timing starts
}
  // Some valid answer has just these turns, and none has fewer.
  claim any answer: List<Action> {
    is_valid(answer, @puzzle) and turns_written(answer) == @turns
  }
  claim rules.needs_turns(@puzzle, @turns)

// Says whether `mark` would read the key, and find it correct in the stated turns.
spec fn Solved.has_right_key(self) -> Bool {
  answers.parse(@key, @puzzle.lengths.size) returns answer
    and is_valid(answer, @puzzle)
    and turns_written(answer) == @turns
}

// Says whether the puzzle has the teacher's timers and limit, and can't be done in fewer turns.
spec fn is_fairly_graded(search: Search, solved: Solved) -> Bool {
  solved.puzzle.lengths == search.visits.lengths
    and solved.puzzle.move_limit == search.visits.move_limit
    and search.needs_turns(solved.puzzle.target.seconds, solved.turns)
}

spec fn has_no_repeats(puzzles: [Solved]) -> Bool {
  puzzles.all_distinct(solved => solved.puzzle.target.seconds)
}

// Both `worksheet` and `score` get their sheet here, so that a puzzle has the same number in each.
// `note` is told if the sheet falls short of what was asked for.
pub fn set_puzzles(lengths: Lengths, options: SheetOptions, note: fn(Str)) -> List<Solved> {
  claim if succeeds {
    every solved in result {
      solved.puzzle.lengths == lengths and solved.puzzle.move_limit == options.moves
    }
  }

  claim if succeeds {
    has_no_repeats(result) and every solved in result { solved.has_right_key() }
  }

  // Whatever `extra` is, the puzzles are picked from a search that has gone just to `max_turns`.
  claim before choose(searched, wanted) {
    wanted == options.puzzles
      and Search.look_for never called
      and (searched.turns_tried == options.max_turns
        or (searched.turns_tried < options.max_turns and searched.is_finished()))
  }

  // The sheet has every puzzle that was picked, and the extra one, and no other.
  claim if succeeds {
    any choose(_) returned chosen {
      (every solved in chosen { result.has(solved) })
        and every solved in result { chosen.has(solved) or options.extra == solved.puzzle.target }
    }
  }

  claim if succeeds and options.extra is some(time) {
    any solved in result { solved.puzzle.target == time }
  }

  claim if options.extra is none { succeeds }

  var search = Search.new(lengths, options.moves)
  search.run(options.max_turns, max_visits: none)

  picked = choose(search, options.puzzles)
  if picked.size < options.puzzles {
    note("these limits allow only {picked.size} of the {options.puzzles} puzzles")
  }

  target = options.extra else return picked
  if picked.any(solved => solved.puzzle.target == target) {
    note("{target} is already on the sheet, so --extra adds nothing")
    return picked
  }

  // The search only goes past `max_turns` now, since that would have changed what was picked.
  easiest_first(picked + [find_extra(search, target)])
}

fn find_extra(take search: Search, target: Time) -> Solved {
  spec puzzle = Puzzle {
    lengths: (old search).visits.lengths,
    move_limit: (old search).visits.move_limit,
    target,
  }

  claim if succeeds { result.puzzle == puzzle and result.has_right_key() }

  // A time that can be measured is never called impossible.
  claim if fails NoSheet.impossible(_, _) {
    every answer: List<Action> { not rules.is_valid(answer, puzzle) }
  }

  search.look_for(target, comfortable_visits)
  if solve(search, target) is some(solved) { return solved }

  if search.is_finished() { fail NoSheet.impossible(target, search.visits.move_limit) }
  fail NoSheet.gave_up(target, search.turns_tried)
}

// Returns `count` puzzles, or all that there are, with the easiest first.
pub fn choose(search: Search, count: Int) -> List<Solved> {
  claim every solved in result { is_fairly_graded(search, solved) and solved.has_right_key() }
  claim has_no_repeats(result)

  var supply = Map<Int, Int>()
  for _, turns in search.fewest_turns() { supply.increment(turns) }

  var chosen = List<Solved>()
  shares = share_out(supply, count)
  for turns, share in shares {
    invariant has_no_repeats(chosen)
    invariant every solved in chosen {
      not _rest.has(solved.turns) and is_fairly_graded(search, solved) and solved.has_right_key()
    }

    if share > 0 {
      chosen.extend(most_interesting(search, turns).first_items(share))
    }
  }

  easiest_first(chosen)
}

// Returns the puzzle of measuring `target`, with the key that `choose` would give it, or none if
// the search hasn't measured that.
fn solve(search: Search, target: Time) -> Solved? {
  claim if result is some(solved) {
    solved.puzzle.target == target and is_fairly_graded(search, solved) and solved.has_right_key()
  }

  // It's only none if any answer would take more turns than have been searched.
  claim every answer: List<Action> {
    if result is none and search.is_answer(answer, target.seconds) {
      not search.is_finished() and turns_written(answer) > search.turns_tried
    }
  }

  turns = try search.fewest_turns().get(target.seconds)
  most_interesting(search, turns).first_where(solved => solved.puzzle.target == target)
    else panic("each duration that has been measured has a plan")
}

// Puts puzzles in the order that a sheet numbers them.
fn easiest_first(take puzzles: List<Solved>) -> List<Solved> {
  puzzles.sorted_by(solved => (solved.turns, solved.puzzle.target.seconds))
}

// Given how many puzzles there are for each number of turns, in rising order, says how many to take
// of each. They're dealt in rounds, and a last, short round is spread evenly up to the hardest.
fn share_out(supply: Map<Int, Int>, count: Int) -> Map<Int, Int> {
  var shares = Map.of_pairs(supply.map((turns, _) => (turns, 0))), left = count
  while left > 0 {
    var open = supply.keys().filter(turns => shares[turns] < supply[turns])

    // A puzzle of one turn is just a timer's length, so it's a last resort.
    if open.size > 1 { open.retain(turns => turns > 1) }
    if open.is_empty() { break }

    dealt = min(left, open.size)
    for place in 1..=dealt { shares.increment(open[place * open.size / dealt - 1]) }
    left -= dealt
  }

  shares
}

// Returns each puzzle that needs this many turns, with its quickest key. Those that turn a timer
// early come first, then those that are over soonest, and then those that start timing soonest.
fn most_interesting(search: Search, turns: Int) -> List<Solved> {
  claim every entry in result { is_fairly_graded(search, entry) and entry.has_right_key() }
  claim every entry in result { entry.turns == turns }
  claim has_no_repeats(result)

  var solved = search.best_plans(turns).map(((seconds, plan)) => {
    puzzle = Puzzle {
      lengths: copy search.visits.lengths,
      move_limit: search.visits.move_limit,
      target: Time { seconds },
    }

    check(puzzle, turns, plans.write_out(puzzle.lengths, plan))
  })

  solved.sort_by(
    entry => (entry.puzzle.target.seconds, entry.total_seconds, not entry.has_early_turn)
  )
  solved.dedup_by(entry => entry.puzzle.target.seconds)
  solved.sorted_by(
    entry => (not entry.has_early_turn, entry.total_seconds, -entry.puzzle.target.seconds)
  )
}

// Writes the key, and marks those very words as if a pupil had handed them in.
fn check(puzzle: Puzzle, turns: Int, answer: [Action]) -> Solved {
  // The steps are right already, so only a slip in their wording could fail the check.
  proved require is_valid(answer, puzzle) and turns_written(answer) == turns
  proved require rules.needs_turns(puzzle, turns)
  claim result.puzzle == puzzle and result.turns == turns
  claim result.has_right_key()

  key = answer.map(action => action.written()).join(", ")
  actions = answers.parse(key, puzzle.lengths.size) catch _ { panic("a key can't be read") }
  replay = marking.mark(puzzle, actions)
  end = replay.end()
  if replay.verdict is not :correct or end.turns != turns { panic("a key failed its check") }

  proof rules.counts_every_turn(puzzle.lengths, actions)

  var has_early_turn = false, before = replay.start
  for index, action in actions {
    if turns_early(before.sand, action) { has_early_turn = true }
    before = replay.scenes[index]
  }

  Solved { puzzle, key, turns, has_early_turn, total_seconds: end.clock }
}

fn turns_early(before: Sand, action: Action) -> Bool {
  action is :turn(timers) and timers.any(timer => before.glasses[timer].top > 0)
}
