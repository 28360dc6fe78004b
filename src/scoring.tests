import ./helpers { Length, SmallLimit, sheet_for }
import ./model { fewest_turns_by_model }

// The sheet asks for 3:00 in 2 turns, 1:00 in 3 and 9:00 in 5.
fn card_for(text: Str) -> Card {
  card(classes.parse("Name: Ada\n{text}", 3)[0], sheet_for([240, 420], 4, 3))
}

fn points_of(text: Str) -> List<Int> { card_for(text).scores.map(score => Int(score.points())) }

test "the fewest turns get 2 points, more get 1, and a wrong answer gets none" {
  expect points_of("Puzzle 1: turn A B, wait, start, wait") == [2, 0, 0]
  expect points_of("Puzzle 1: turn A B, wait, start, wait, turn A") == [1, 0, 0]
  expect points_of("Puzzle 2: turn A B, wait, turn A, wait, start, wait") == [0, 2, 0]
}

test "a wrong answer gets no points, even in the sheet's number of turns" {
  answer = each(
    "turn A B, wait",
    "turn A B, wait, start, wait, wait",
    "turn A, wait, turn A, wait, turn A, wait, turn A, wait, turn A B, wait, start, wait",
  )
  expect card_for("Puzzle 1: {answer}").scores[0] is :marked(Marked { points: 0, .. })
}

test "an answer that's missing or has no steps is no answer" {
  scored = card_for("Puzzle 1:{each("", " # ran out of time", "\n1.\n2. and then")}")
  expect scored.scores.all(score => score is :no_answer) and not scored.has_unmarked()
}

test "an answer that's refused has its line in the class file, and the rest are marked" {
  scored =
    card_for("Puzzle 3: #1\nPuzzle 2:\n\nturn C\nPuzzle 1: 1. turn A B\n2. wait, start, wait")
  expect scored.scores[2] is :not_marked(Unreadable { line_number: 2, .. })
  expect scored.scores[1] is :not_marked(Unreadable { line_number: 5, .. })
  expect scored.total() == 2 and scored.has_unmarked()
}

// A turn before the "stop" adds to the turns, and may also add a move too many.
test "each key gets 2 points, and never does with a turn added" (
  first: Length,
  second: Length,
  move_limit: SmallLimit,
) {
  fewest = fewest_turns_by_model([first, second], move_limit)
  for solved in sheet_for([first, second], move_limit, 1000) {
    :marked(key) = score(Answer { line_number: 1, text: solved.key }, solved) else panic("no mark")
    expect key.points == 2 and fewest.get(solved.puzzle.target.seconds) == key.replay.end().turns

    longer = Answer { line_number: 1, text: solved.key.replace("stop", "turn A") }
    expect score(longer, solved).points() == if key.replay.end().moves < move_limit { 1 } else { 0 }
  }
}
