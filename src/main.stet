// The command line: its options, its input and output, and its exit codes.
import cli
import io
import system
import ./answers
import ./classes
import ./marking { MoveLimit, Puzzle }
import ./pages
import ./rules
import ./sand { Lengths }
import ./scoring { Card }
import ./search { Search, comfortable_visits }
import ./times { Time }
import ./worksheets { Count, NoSheet, SheetOptions, set_puzzles }

const default_puzzles = 10
const default_max_turns = 7

// Sets and marks sand timer puzzles. Give one to three timers, such as 4 or 2:30.
type Command =
  // list the durations that can be measured
  | explore(timers: Lengths, ExploreOptions)
  // print puzzles, graded by the turns that they need
  | worksheet(timers: Lengths, WorksheetOptions)
  // replay a written answer, and say whether it's correct
  | mark(timers: Lengths, MarkOptions)
  // mark a whole class's answers to a worksheet
  | score(timers: Lengths, ScoreOptions)

data ExploreOptions {
  moves: MoveLimit,   // the most moments at which timers may be turned
  max_turns: Count?,  // search up to this many turns, however much memory that takes
}

data WorksheetOptions {
  moves: MoveLimit,  // the most moments at which timers may be turned
  puzzles: Count = default_puzzles,  // how many puzzles to set
  max_turns: Count = default_max_turns,  // the most turns that a puzzle may need
  extra: Time?,  // add a puzzle to measure this, even if it needs more turns
  key: Bool,  // print the answers to that same worksheet
}

data MarkOptions {
  moves: MoveLimit,   // the most moments at which timers may be turned
  target: Time,       // the duration to measure
  answer: cli.File?,  // the written answer (default: standard input)
}

data ScoreOptions {
  moves: MoveLimit,  // the most moments at which timers may be turned
  puzzles: Count = default_puzzles,  // how many puzzles the worksheet was to set
  max_turns: Count = default_max_turns,  // the most turns that a puzzle may need
  extra: Time?,  // the puzzle that was added to the worksheet
  class: cli.File?,  // the pupils' names and answers (default: standard input)
  pupil: Text?,  // print this pupil's page to hand back, in place of the table
}

Command is cli.Cli
ExploreOptions is cli.Cli { moves as "-m --moves N", max_turns as "--max-turns N" }

WorksheetOptions is cli.Cli {
  moves as "-m --moves N",
  puzzles as "-n --puzzles N",
  max_turns as "--max-turns N",
  extra as "--extra TIME"
}

MarkOptions is cli.Cli {
  moves as "-m --moves N", target as "-t --target TIME", answer as "-a --answer FILE"
}

ScoreOptions is cli.Cli {
  moves as "-m --moves N",
  puzzles as "-n --puzzles N",
  max_turns as "--max-turns N",
  extra as "--extra TIME",
  class as "--class FILE",
  pupil as "--pupil NAME"
}

// The two commands each declare a sheet's options, since --help describes them differently.
fn WorksheetOptions.sheet(self) -> SheetOptions {
  claim result.moves == @moves and result.puzzles == @puzzles
  claim result.max_turns == @max_turns and result.extra == @extra

  SheetOptions { moves: @moves, puzzles: @puzzles, max_turns: @max_turns, extra: @extra }
}

fn ScoreOptions.sheet(self) -> SheetOptions {
  claim result.moves == @moves and result.puzzles == @puzzles
  claim result.max_turns == @max_turns and result.extra == @extra

  SheetOptions { moves: @moves, puzzles: @puzzles, max_turns: @max_turns, extra: @extra }
}

table Outcome  | exit_code: u8 {
  success      | 0
  wrong_answer | 1
  bad_input    | 2
  lost_output  | 3
  cut_short    | 4
  not_marked   | 5
}

fn main() -> u8 {
  command = read_command() catch e { return cli.report(e) }
  outcome = match command {
    :explore(lengths, options) => explore(lengths, options)
    :worksheet(lengths, options) => worksheet(lengths, options)
    :mark(lengths, options) => mark(lengths, options)
    :score(lengths, options) => score(lengths, options)
  }

  outcome.exit_code
}

fn read_command() -> Command {
  command = cli.read<Command>("sandtimer", reject_repeats: true)

  // `reject_repeats` only covers the options that take a value.
  if Env.args().count(argument => argument == "--key") > 1 {
    fail cli.invalid("sandtimer", "--key was given twice")
  }

  command
}

fn explore(lengths: Lengths, options: ExploreOptions) -> Outcome {
  claim before pages.duration_list(listed) {
    listed.visits.lengths == lengths and listed.visits.move_limit == options.moves
  }

  max_visits: Int? = if options.max_turns is none { comfortable_visits } else { none }
  var search = Search.new(lengths, options.moves)
  search.run(options.max_turns, max_visits)

  outcome = print(pages.duration_list(search), :success)
  if outcome is :success and options.max_turns is none and not search.is_finished() {
    return complain(:cut_short, "the search grew large. To go further, give --max-turns")
  }

  outcome
}

fn worksheet(lengths: Lengths, options: WorksheetOptions) -> Outcome {
  // The puzzles were graded and solved for the timers and the limit that head the sheet.
  claim before pages.worksheet(timers, move_limit, listed, _) {
    timers == lengths and move_limit == options.moves and every solved in listed {
      solved.puzzle.lengths == timers and solved.puzzle.move_limit == move_limit
    }
  }

  // What's printed is the sheet for just the options that were given, as in `score`.
  claim before pages.worksheet(_, _, listed, _) {
    any set_puzzles(_, asked, _) returned sheet {
      asked == options.sheet() and identical(listed, sheet)
    }
  }

  puzzles = set_puzzles(lengths, options.sheet(), tell) catch e { return refuse_sheet(e) }

  print(pages.worksheet(lengths, options.moves, puzzles, options.key), :success)
}

fn mark(lengths: Lengths, options: MarkOptions) -> Outcome {
  // An answer is right or wrong only if it was read, and then just as the rules have it.
  claim if result is :success | :wrong_answer {
    any answers.parse(_, timer_count) returned answer {
      timer_count == lengths.size
        and (result is :success)
          == rules.measures(answer, lengths, options.moves, options.target.seconds)
    }
  }

  // What's judged is the very text that the pupil gave.
  claim before answers.parse(text, _) {
    any io.reader_or_stdin(path) returned opened {
      path?.display() == options.answer?.path().display()
        and any io.Reader.read_all(reader, _) returned given {
          identical(reader, opened) and text == given.utf8_lossy()
        }
    }
  }

  claim io.Reader.read_all.calls.size <= 1

  written = io.reader_or_stdin(options.answer?.path()).read_all() catch e {
    return complain(:bad_input, "{e}")
  }

  // A comment may be in any encoding. A stray byte elsewhere makes a word that's refused.
  actions = answers.parse(written.utf8_lossy(), lengths.size) catch e {
    return complain(:bad_input, "line {e.line_number} of the answer: {e.reason}")
  }

  puzzle = Puzzle { lengths, move_limit: options.moves, target: options.target }
  replay = marking.mark(puzzle, actions)
  outcome: Outcome = if replay.verdict is :correct { :success } else { :wrong_answer }
  print(pages.marked_answer(puzzle, actions, replay), outcome)
}

fn score(lengths: Lengths, options: ScoreOptions) -> Outcome {
  // The sheet is set with just the timers and options that were given.
  claim before set_puzzles(timers, asked, _) { timers == lengths and asked == options.sheet() }

  // What's marked is the very text that the teacher gave.
  claim before classes.parse(text, puzzle_count) {
    (any set_puzzles(_) returned puzzles { puzzle_count == puzzles.size })
      and any io.reader_or_stdin(path) returned opened {
        path?.display() == options.class?.path().display()
          and any io.Reader.read_all(reader, _) returned given {
            identical(reader, opened) and text == given.utf8_lossy()
          }
      }
  }

  claim io.Reader.read_all.calls.size <= 1

  // The table has every pupil's own scores, in order, and a page has those of the pupil named.
  claim before pages.class_scores(_, _, listed, shown) {
    (any set_puzzles(_) returned puzzles { identical(listed, puzzles) })
      and any classes.parse(_) returned class {
        shown.size == class.size
          and every index, card in shown { card.is_fair(class[index], listed) }
      }
  }

  claim before pages.pupil_scores(listed, shown) {
    (any set_puzzles(_) returned puzzles { identical(listed, puzzles) })
      and any classes.parse(_) returned class {
        options.pupil is some(given) and any named in class {
          named.name == given.replace("\t", " ") and shown.is_fair(named, listed)
        }
      }
  }

  written = io.reader_or_stdin(options.class?.path()).read_all() catch e {
    return complain(:bad_input, "{e}")
  }

  sheet = set_puzzles(lengths, options.sheet(), tell) catch e { return refuse_sheet(e) }

  pupils = classes.parse(written.utf8_lossy(), sheet.size) catch e {
    return complain(:bad_input, "line {e.line_number} of the class file: {e.reason}")
  }

  if pupils.is_empty() {
    return complain(:bad_input, "the class file has no pupils. Begin each as in: Name: Ada")
  }

  if options.pupil is some(given) {
    name = classes.without_tabs(given)
    pupil = pupils.first_where(pupil => pupil.name == name)
      else return complain(:bad_input, "the class file has no pupil called \"{name}\"")
    card = scoring.card(pupil, sheet)
    return print(pages.pupil_scores(sheet, card), outcome_of([card]))
  }

  cards = pupils.map(pupil => scoring.card(pupil, sheet))
  print(pages.class_scores(lengths, options.moves, sheet, cards), outcome_of(cards))
}

fn refuse_sheet(reason: NoSheet) -> Outcome {
  // A search that gave up is never reported as a time that can't be measured.
  claim (result is :bad_input) == (reason is :impossible(_, _))

  match reason {
    :impossible(target, move_limit) => {
      moves = move_limit.with_noun("move", "moves")
      complain(
        :bad_input,
        "--extra {target} can't be measured with these timers in at most {moves}",
      )
    }
    :gave_up(target, turns_tried) => {
      turns = turns_tried.with_noun("turn", "turns")
      complain(
        :cut_short,
        "the search grew large, and --extra {target} can't be measured in up to {turns}. "
          + "To go further, raise --max-turns",
      )
    }
  }
}

fn outcome_of(printed: [Card]) -> Outcome {
  if printed.any(card => card.has_unmarked()) { :not_marked } else { :success }
}

fn print(page: Str, outcome: Outcome) -> Outcome {
  io.with_stdout(add => add(page)) catch e {
    return complain(:lost_output, "the output is incomplete: {e}")
  }

  outcome
}

fn complain(outcome: Outcome, message: Str) -> Outcome {
  tell(message)
  outcome
}

// Prints a line on standard error.
fn tell(message: Str) { Log.line("sandtimer: {system.unquoted_line(message)}") }
