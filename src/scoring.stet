// Gives points to a pupil's answers to a worksheet.
import ./answers { Action }
import ./classes { Answer, Pupil }
import ./marking { Puzzle, Replay }
import ./rules { is_valid, needs_turns, turns_written }
import ./words { Unreadable }
import ./worksheets { Solved }

pub const full_points = 2

pub type Points = Int where 0 <= it <= full_points

pub data Marked { actions: List<Action>, replay: Replay, points: Points }

pub type Score =
  | no_answer
  | not_marked(Unreadable)  // with its line counted in the class file
  | marked(Marked)

// A pupil's score for each puzzle, in the sheet's order.
pub data Card { name: Text, scores: List<Score> }

// Says whether each score is for what this pupil wrote under that puzzle's number.
pub spec fn Card.is_fair(self, pupil: Pupil, sheet: [Solved]) -> Bool {
  @name == pupil.name and @scores.size == sheet.size and every index, score in @scores {
    if pupil.answers.get(index + 1) is some(answer) {
      score.is_fair(answer.text, sheet[index].puzzle)
    } else {
      score is :no_answer
    }
  }
}

// Says whether a text was read and judged as `mark` would do it, and has the points it deserves.
// This goes by the rules alone, and not by the turns that the sheet states.
spec fn Score.is_fair(self, text: Str, puzzle: Puzzle) -> Bool {
  if answers.parse(text, puzzle.lengths.size) returns actions {
    if actions.size == 0 { return self is :no_answer }

    is_correct = is_valid(actions, puzzle)
    self is :marked(marked)
      and marked.actions == actions
      and (marked.replay.verdict is :correct) == is_correct
      and (marked.points > 0) == is_correct
      and (marked.points == 2) == (is_correct and needs_turns(puzzle, turns_written(actions)))
  } else {
    self is :not_marked(_)
  }
}

pub fn card(pupil: Pupil, sheet: [Solved]) -> Card {
  claim result.is_fair(pupil, sheet)

  var scores = List<Score>()
  for index, solved in sheet {
    scores.push(
      if pupil.answers.get(index + 1) is some(answer) { score(answer, solved) } else { :no_answer }
    )
  }

  Card { name: pupil.name, scores }
}

fn score(answer: Answer, solved: Solved) -> Score {
  claim result.is_fair(answer.text, solved.puzzle)

  actions = answers.parse(answer.text, solved.puzzle.lengths.size) catch e {
    return :not_marked(Unreadable { ..e, line_number: answer.line_in_file(e.line_number) })
  }

  if actions.is_empty() { return :no_answer }

  replay = marking.mark(solved.puzzle, actions)
  proof rules.counts_every_turn(solved.puzzle.lengths, actions)
  points = points_for(replay, solved.turns)
  :marked(Marked { actions, replay, points })
}

fn points_for(replay: Replay, fewest_turns: Int) -> Points {
  if replay.verdict is not :correct { return 0 }
  if replay.end().turns == fewest_turns { full_points } else { 1 }
}

pub fn Score.points(self) -> Points {
  if self is :marked(marked) { marked.points } else { 0 }
}

pub fn Score.is_correct(self) -> Bool {
  self is :marked(marked) and marked.replay.verdict is :correct
}

pub fn Card.total(self) -> Int { @scores.sum(score => Int(score.points())) }

pub fn Card.has_unmarked(self) -> Bool { @scores.any(score => score is :not_marked(_)) }
