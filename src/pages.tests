// The proofs stop short of the printed pages, so these tests read each page back, as a teacher
// would, and compare it with a model.
import ./classes
import ./helpers { SmallLimit, in_seconds, searched, sheet_for, space_ranges }
import ./model { fewest_turns_by_model }
import ./printed { Question, read_number, read_questions, read_time }

// Some of these are over a minute, so that both halves of a time are read.
type LongLength = Int where 1 <= it <= 70
type LongTimers = List<LongLength> where 1 <= it.size <= 3
type TurnLimit = Int where 1 <= it <= 10
type PuzzleCount = Int where 1 <= it <= 30

// Returns each duration on the list as (turns, seconds), in the order printed.
fn read_list(page: Str) -> List<(Int, Int)> {
  var listed = List<(Int, Int)>(), turns = 0
  for line in page.split_text("\n\n")[1].lines() {
    var cells = line.words().list()
    if line.contains("turn") {
      turns = read_number(cells[0])
      cells.remove_range(0, 2)
    }

    for cell in cells { listed.push((turns, read_time(cell))) }
  }

  listed
}

test "the printed list is the model's, or says where it stops short" (
  timers: LongTimers,
  move_limit: SmallLimit,
  max_turns: TurnLimit?,
) {
  lengths = timers.map(length => Int(length))
  all = fewest_turns_by_model(lengths, move_limit).map((seconds, turns) => (turns, seconds))
  page = duration_list(searched(lengths, move_limit, max_turns.map(turns => Int(turns))))
  listed = read_list(page)
  count = listed.size.with_noun("duration", "durations")

  if page.ends_with("\nIn all, {count} can be measured.\n") {
    expect listed == all.sorted()
  } else {
    limit = max_turns else panic("only a limit on turns can stop this search")
    expect listed == all.filter(((turns, _)) => turns <= limit).sorted()
    expect page.ends_with(
      "\n{count} can be measured in up to {limit.with_noun("turn", "turns")}. "
        + "The search stopped there, so there may be more.\n"
    )
  }
}

test "a printed sheet has different puzzles, fairly graded, and its printed keys solve them" (
  timers: LongTimers,
  move_limit: SmallLimit,
  max_turns: TurnLimit,
  count: PuzzleCount,
) {
  lengths = timers.map(length => Int(length))
  fewest = fewest_turns_by_model(lengths, move_limit)
  puzzles = worksheets.choose(searched(lengths, move_limit, max_turns), count)
  sheet = read_questions(worksheet(in_seconds(lengths), move_limit, puzzles, with_key: false))
  keys = read_questions(worksheet(in_seconds(lengths), move_limit, puzzles, with_key: true))

  available = fewest.values().filter(turns => turns <= max_turns)
  expect sheet.size == min(count, available.size)
  expect sheet.last()?.turns == available.max()
  expect Set.of(sheet.map(question => question.seconds)).size == sheet.size
  expect keys.map(key => Question { ..key, steps: "" }) == sheet

  for key in keys {
    expect fewest.get(key.seconds) == key.turns
    expect key.heading == ["Warm-up", "Steady", "Tricky", "Fiendish"][min((key.turns - 1) / 2, 3)]

    target = times.Time { seconds: key.seconds }
    puzzle = Puzzle { lengths: in_seconds(lengths), move_limit, target }
    replay = marking.mark(puzzle, answers.parse(key.steps, lengths.size))
    expect replay.verdict is :correct and replay.end().turns == key.turns
  }
}

test grade {
  2 => "Warm-up"
  3 => "Steady"
  4 => "Steady"
  5 => "Tricky"
  6 => "Tricky"
  7 => "Fiendish"
}

// The scenes themselves are proved. This checks that each lands in its own row and columns.
test "a printed replay shows each step beside the scene that follows it" (
  first: LongLength,
  second: LongLength,
  third: LongLength,
  steps: List<Action>,
) {
  target = times.Time { seconds: 60 }
  puzzle = Puzzle { lengths: in_seconds([first, second, third]), move_limit: 3, target }
  actions = [Action.turn([0, 1, 2])] + steps
  replay = marking.mark(puzzle, actions)
  paragraphs = marked_answer(puzzle, actions, replay).split_text("\n\n").map(text => copy text)
  rows = paragraphs[1].lines().map(line => line.words().list())

  expect rows[0].join(" ") == "Step Action Clock Timed A top A bottom B top B bottom C top C bottom"
  expect rows.size == 2 + replay.scenes.size
  for index, scene in [replay.start] + replay.scenes {
    row = rows[index + 1]
    label = row[..row.size - 8].join(" ")
    expect label == if index == 0 { "" } else { "{index} {actions[index - 1].written()}".trim() }

    clock = row[row.size - 8]
    timed = row[row.size - 7]
    bulbs = row.last_items(6)
    expect read_time(clock) == scene.clock
    expect scene.timed() == if timed == "-" { none } else { read_time(timed) }
    for timer, glass in scene.sand.glasses {
      expect read_time(bulbs[2 * timer]) == glass.top
      expect read_time(bulbs[2 * timer + 1]) == glass.bottom
    }
  }

  expect paragraphs[2].starts_with(
    if replay.verdict is :correct { "Correct:" } else { "Not correct:" }
  )
}

test "a name is printed the same way everywhere, whatever space or unseen character is in it" {
  sheet = sheet_for([240], 1, 1)
  for (first, last) in space_ranges {
    for code in first..=last {
      c = Char.of(code) else panic("no range has a surrogate")
      card = scoring.card(classes.parse("Name: A{c}{c}z\nPuzzle 1: wait", 1)[0], sheet)
      shown = if c == '\t' { "A  z" } else { "{system.unquoted_line("A{c}{c}z")}" }
      page = class_scores(in_seconds([240]), 1, sheet, [card])
      expect page.contains("\n{shown}  ") and page.contains("\n{shown}, puzzle 1: ")
      expect pupil_scores(sheet, card).starts_with("Name: {shown}\n")
    }
  }
}
