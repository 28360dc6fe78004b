// The text that each command prints.
import unicode
import ./answers { Action }
import ./marking { Foul, Puzzle, Replay, Scene }
import ./sand { Lengths, letters }
import ./search { Search }
import ./times

const durations_per_line = 8

pub fn duration_list(search: Search) -> Text {
  fewest_turns = search.fewest_turns()
  var rows: List<List<Text>> = []
  for turns, entries in fewest_turns.entry_list().group_by(entry => entry.value) {
    var label = turns.with_noun("turn", "turns") + ":"
    for line in entries.map(entry => entry.key).sorted().chunks(durations_per_line) {
      var row: List<Text> = [replace(edit label, "")]
      row.append(line.map(seconds => times.format(seconds)))
      rows.push(row)
    }
  }

  count = fewest_turns.size.with_noun("duration", "durations")
  summary = if search.is_finished() {
    "In all, {count} can be measured."
  } else {
    "{count} can be measured in up to {search.turns_tried.with_noun("turn", "turns")}. "
      + "The search stopped there, so there may be more."
  }

  listing = unicode.format_table(rows, List.filled(1 + durations_per_line, unicode.Align.right))
  "{equipment(search.lengths, search.move_limit)}\n\n{listing}\n{summary}\n"
}

pub fn marked_answer(puzzle: Puzzle, actions: [Action], replay: Replay) -> Text {
  "Measure {puzzle.target}.\n{equipment(puzzle.lengths, puzzle.move_limit)}\n\n"
    + "{replay_table(puzzle.lengths.size, actions, replay)}\n{verdict(puzzle, actions, replay)}\n"
}

fn equipment(lengths: Lengths, move_limit: Int) -> Text {
  timers = List.filled_by(lengths.size, timer => "{letters[timer]} = {lengths[timer]}")
  "Timers: {timers.join(", ")}. At most {move_limit.with_noun("move", "moves")}."
}

fn replay_table(timer_count: Size, actions: [Action], replay: Replay) -> Text {
  var heading: List<Text> = ["Step", "Action", "Clock", "Timed"]
  for letter in letters[..timer_count] { heading.append(["{letter} top", "{letter} bottom"]) }

  var rows: List<List<Text>> = [heading, replay_row("", "", replay.start, timer_count)]
  for index, scene in replay.scenes {
    rows.push(replay_row("{index + 1}", actions[index].written(), scene, timer_count))
  }

  var alignments = List.filled(rows[0].size, unicode.Align.right)
  alignments[1] = :left
  unicode.format_table(rows, alignments)
}

fn replay_row(step: Str, action: Str, scene: Scene, timer_count: Size) -> List<Text> {
  timed = scene.timed().map(seconds => times.format(seconds)) else "-"
  var row: List<Text> = [step, action, times.format(scene.clock), timed]
  for glass in scene.sand.glasses[..timer_count] {
    row.append([times.format(glass.top), times.format(glass.bottom)])
  }

  row
}

fn verdict(puzzle: Puzzle, actions: [Action], replay: Replay) -> Text {
  end = replay.end()
  moves = end.moves.with_noun("move", "moves")
  match replay.verdict {
    :correct => "Correct: {puzzle.target} in {end.turns.with_noun("turn", "turns")} and {moves}."
    :too_many_moves => "Not correct: it measures {puzzle.target}, but in {moves}, and the limit is {puzzle.move_limit}."
    :wrong_time => {
      timed = end.timed() else panic("the timing starts in every answer that has no foul")
      "Not correct: it measures {times.format(timed)}, not {puzzle.target}."
    }
    :foul(foul) => {
      index = replay.scenes.size
      "Not correct: step {index + 1} says \"{actions[index].written()}\", but {explain(foul)}."
    }
  }
}

table explain(foul: Foul) -> Str {
  :nothing_running  => "no timer is running"
  :nothing_runs_out => "no timer runs out just then, so nobody could tell when to go on"
}
