// The text that each command prints.
import system
import unicode
import ./answers { Action }
import ./marking { Foul, Puzzle, Replay, Scene }
import ./sand { Lengths, letters }
import ./scoring { Card, Score, full_points }
import ./search { Search }
import ./times
import ./words { Unreadable }
import ./worksheets { Solved }

const durations_per_line = 8
const answer_width = 68

table grade(turns: Int) -> Str {
  ..=2  => "Warm-up"
  3..=4 => "Steady"
  5..=6 => "Tricky"
  else  => "Fiendish"
}

const instructions = """
  Measure each time exactly, in as few turns as you can.

  - Every timer begins with its sand in the bottom bulb.
  - You may turn timers only at the start, or just as one runs out.
    You may turn a timer that is still running.
  - Each timer that you turn over is one turn.
    All the turns at one moment make one move. Waiting is free.
  - You may start timing at once, or later, as a timer runs out.

  Write your steps in order, with these words:
    turn A       turn timer A over (you may name several timers)
    wait for A   wait until timer A runs out
    start, stop  start and stop timing
  """

pub fn worksheet(lengths: Lengths, move_limit: Int, puzzles: [Solved], with_key: Bool) -> Text {
  var page = if with_key {
    "SAND TIMER PUZZLES: KEY\n\n{equipment(lengths, move_limit)}\n"
      + "Each answer has the fewest turns. Other answers may be correct too.\n"
  } else {
    "SAND TIMER PUZZLES          Name: {"_".repeat(30)}\n\n"
      + "{equipment(lengths, move_limit)}\n\n{instructions}\n"
  }

  for index, solved in puzzles {
    heading = grade(solved.turns)
    if index == 0 or heading != grade(puzzles[index - 1].turns) {
      page.add("\n{heading}\n{"-".repeat(heading.size)}\n")
    }

    turns = solved.turns.with_noun("turn", "turns")
    page.add(
      "\n{"{index + 1}".pad_start(2)}. Measure {solved.puzzle.target}. It can be done in {turns}.\n"
    )
    page.add(if with_key { wrapped(solved.key) } else { blank_lines(solved.turns) })
  }

  page
}

// Breaks a key into indented lines, between its steps.
fn wrapped(key: Str) -> Text {
  var lines = "", line = ""
  for step in key.split_text(", ") {
    if not line.is_empty() {
      line.add(",")
      if line.size + step.size + 2 > answer_width {
        lines.add("    {replace(edit line, "")}\n")
      } else {
        line.add(" ")
      }
    }

    line.add(step)
  }

  lines + "    {line}\n"
}

// Leaves a line to write on for every three turns.
fn blank_lines(turns: Int) -> Text {
  "\n    {"_".repeat(answer_width)}\n".repeat(turns.ceil_div(3))
}

pub fn duration_list(search: Search) -> Text {
  fewest_turns = search.fewest_turns()
  var rows: List<List<Text>> = []
  for turns, entries in fewest_turns.entry_list().group_by(entry => entry.value) {
    var label = turns.with_noun("turn", "turns") + ":"
    for line in entries.map(entry => entry.key).sorted().chunks(durations_per_line) {
      var row: List<Text> = [replace(edit label, "")]
      row.append(line.map(seconds => times.format(seconds)))
      rows.push(row)
    }
  }

  count = fewest_turns.size.with_noun("duration", "durations")
  summary = if search.is_finished() {
    "In all, {count} can be measured."
  } else {
    "{count} can be measured in up to {search.turns_tried.with_noun("turn", "turns")}. "
      + "The search stopped there, so there may be more."
  }

  listing = unicode.format_table(rows, List.filled(1 + durations_per_line, unicode.Align.right))
  "{equipment(search.visits.lengths, search.visits.move_limit)}\n\n{listing}\n{summary}\n"
}

pub fn marked_answer(puzzle: Puzzle, actions: [Action], replay: Replay) -> Text {
  "Measure {puzzle.target}.\n{equipment(puzzle.lengths, puzzle.move_limit)}\n\n"
    + "{replay_table(puzzle.lengths.size, actions, replay)}\n{verdict(puzzle, actions, replay)}\n"
}

fn equipment(lengths: Lengths, move_limit: Int) -> Text {
  timers = List.filled_by(lengths.size, timer => "{letters[timer]} = {lengths[timer]}")
  "Timers: {timers.join(", ")}. At most {move_limit.with_noun("move", "moves")}."
}

fn replay_table(timer_count: Size, actions: [Action], replay: Replay) -> Text {
  var heading: List<Text> = ["Step", "Action", "Clock", "Timed"]
  for letter in letters[..timer_count] { heading.append(["{letter} top", "{letter} bottom"]) }

  var rows: List<List<Text>> = [heading, replay_row("", "", replay.start, timer_count)]
  for index, scene in replay.scenes {
    rows.push(replay_row("{index + 1}", actions[index].written(), scene, timer_count))
  }

  var alignments = List.filled(rows[0].size, unicode.Align.right)
  alignments[1] = :left
  unicode.format_table(rows, alignments)
}

fn replay_row(step: Str, action: Str, scene: Scene, timer_count: Size) -> List<Text> {
  timed = scene.timed().map(seconds => times.format(seconds)) else "-"
  var row: List<Text> = [step, action, times.format(scene.clock), timed]
  for glass in scene.sand.glasses[..timer_count] {
    row.append([times.format(glass.top), times.format(glass.bottom)])
  }

  row
}

fn verdict(puzzle: Puzzle, actions: [Action], replay: Replay) -> Text {
  end = replay.end()
  moves = end.moves.with_noun("move", "moves")
  match replay.verdict {
    :correct => "Correct: {puzzle.target} in {end.turns.with_noun("turn", "turns")} and {moves}."
    :too_many_moves => "Not correct: it measures {puzzle.target}, but in {moves}, and the limit is {puzzle.move_limit}."
    :wrong_time => {
      timed = end.timed() else panic("the timing starts in every answer that has no foul")
      "Not correct: it measures {times.format(timed)}, not {puzzle.target}."
    }
    :foul(foul) => {
      index = replay.scenes.size
      "Not correct: step {index + 1} says \"{actions[index].written()}\", but {explain(foul)}."
    }
  }
}

table explain(foul: Foul) -> Str {
  :nothing_running  => "no timer is running"
  :nothing_runs_out => "no timer runs out just then, so nobody could tell when to go on"
}

pub fn class_scores(lengths: Lengths, move_limit: Int, sheet: [Solved], cards: [Card]) -> Text {
  var notes = ""
  for card in cards {
    for index, score in card.scores {
      text = note(score, sheet[index]) else continue
      notes.add("{printable(card.name)}, puzzle {index + 1}: {text}\n")
    }
  }

  page = "{equipment(lengths, move_limit)}\n\n{score_table(sheet, cards)}"
  if notes.is_empty() { page } else { "{page}\n{notes}" }
}

pub fn pupil_scores(sheet: [Solved], card: Card) -> Text {
  var page = "Name: {printable(card.name)}\n\n"
  for index, score in card.scores {
    shown = match score {
      :no_answer => "No answer\n"
      :not_marked(mistake) => "{not_marked(mistake)}\n"
      :marked(marked) => "{marked.points.with_noun("point", "points")}\n"
        + marked_answer(sheet[index].puzzle, marked.actions, marked.replay)
    }

    page.add("Puzzle {index + 1}: {shown}\n")
  }

  page + "Total: {total(card)} out of {full_points * sheet.size}\n"
}

fn score_table(sheet: [Solved], cards: [Card]) -> Text {
  var numbers: List<Text> = ["Puzzle"], targets: List<Text> = ["Measure"]
  var solved_counts: List<Text> = ["Solved"]
  for index, solved in sheet {
    numbers.push("{index + 1}")
    targets.push("{solved.puzzle.target}")
    solved_counts.push("{cards.count(card => card.scores[index].is_correct())}")
  }

  targets.push("Out of {full_points * sheet.size}")

  var rows: List<List<Text>> = [numbers, targets]
  for card in cards {
    rows.push([printable(card.name)] + card.scores.map(score => cell(score)) + [total(card)])
  }

  rows.push(solved_counts)

  var alignments = List.filled(sheet.size + 2, unicode.Align.right)
  alignments[0] = :left
  unicode.format_table(rows, alignments)
}

fn cell(score: Score) -> Text {
  match score {
    :no_answer => "-"
    :not_marked(_) => "?"
    :marked(marked) => "{marked.points}"
  }
}

fn total(card: Card) -> Text { "{card.total()}{if card.has_unmarked() { "?" } else { "" }}" }

// Says why an answer didn't get full points.
fn note(score: Score, solved: Solved) -> Text? {
  match score {
    :no_answer => none
    :not_marked(mistake) => not_marked(mistake)
    :marked(marked) => {
      if marked.points == full_points { return none }

      text = verdict(solved.puzzle, marked.actions, marked.replay)
      if not score.is_correct() { return text }
      "{text} It can be done in {solved.turns.with_noun("turn", "turns")}."
    }
  }
}

fn not_marked(mistake: Unreadable) -> Text {
  "Not marked: line {mistake.line_number}: {printable(mistake.reason)}"
}

// Escapes control characters as `mark` does in a message, so that a pupil's text can't hide or
// rewrite any marks on a terminal.
fn printable(text: Str) -> Text { "{system.unquoted_line(text)}" }
