// A puzzle that's added by --extra, in both `worksheet` and `score`.
import server/scenarios { CommandResult, run_command }
import ../helpers { SmallLimit }
import ../main { sheet_instructions, week_one, with_tool }
import ../model { fewest_turns_by_model }
import ../printed { Question, handed_in, read_questions, read_rows }

const sheet_commands: List<Text> = ["worksheet", "worksheet --key", "score", "score --pupil Ada"]

type ShortLength = Int where 1 <= it <= 9
type ShortTimers = List<ShortLength> where 1 <= it.size <= 3
type SmallCount = Int where 1 <= it <= 6
type Minutes = Int where 1 <= it <= 15

// Reads back a key without its numbered lines, so that a puzzle is the same on any sheet.
fn unnumbered_keys(page: Str) -> List<Question> {
  read_questions(page).map(key => Question { ..key, line: "" })
}

test "an extra puzzle may be harder than --max-turns, and looks like any other" with scenarios {
  with_tool(() => {
    expect run_command("worksheet 4 7 --moves 4 --puzzles 2 --max-turns 3 --extra 9")
      == CommandResult {
        stdout: """
          SAND TIMER PUZZLES          Name: ______________________________

          Timers: A = 4:00, B = 7:00. At most 4 moves.

          {sheet_instructions}

          Warm-up
          -------

           1. Measure 3:00. It can be done in 2 turns.

              ____________________________________________________________________

          Steady
          ------

           2. Measure 1:00. It can be done in 3 turns.

              ____________________________________________________________________

          Tricky
          ------

           3. Measure 9:00. It can be done in 5 turns.

              ____________________________________________________________________

              ____________________________________________________________________

          """,
      }
  })
}

test "an extra puzzle takes its place by its turns, and the rest are numbered around it"
    with scenarios {
  with_tool(() => {
    expect run_command("worksheet 4 7 --moves 4 --puzzles 3 --extra 5 --key") == CommandResult {
      stdout: """
        SAND TIMER PUZZLES: KEY

        Timers: A = 4:00, B = 7:00. At most 4 moves.
        Each answer has the fewest turns. Other answers may be correct too.

        Warm-up
        -------

         1. Measure 3:00. It can be done in 2 turns.
            turn A B, wait for A, start, wait for B, stop

        Steady
        ------

         2. Measure 1:00. It can be done in 3 turns.
            turn A B, wait for A, turn A, wait for B, start, wait for A, stop

         3. Measure 5:00. It can be done in 4 turns.
            turn A B, wait for A, turn A, wait for B, start, wait for A, turn A,
            wait for A, stop

        Tricky
        ------

         4. Measure 9:00. It can be done in 5 turns.
            start, turn A B, wait for A, turn A, wait for B, turn B, wait for A,
            turn B, wait for B, stop

        """,
    }
  })
}

test "an extra puzzle comes before a longer one with as many turns" with scenarios {
  with_tool(() => {
    expect run_command("worksheet 4 7 --moves 4 --puzzles 3 --extra 2:00 --key") == CommandResult {
      stdout: """
        SAND TIMER PUZZLES: KEY

        Timers: A = 4:00, B = 7:00. At most 4 moves.
        Each answer has the fewest turns. Other answers may be correct too.

        Warm-up
        -------

         1. Measure 3:00. It can be done in 2 turns.
            turn A B, wait for A, start, wait for B, stop

        Steady
        ------

         2. Measure 1:00. It can be done in 3 turns.
            turn A B, wait for A, turn A, wait for B, start, wait for A, stop

        Tricky
        ------

         3. Measure 2:00. It can be done in 5 turns.
            turn A B, wait for A, turn A, wait for B, start, turn B, wait for A,
            turn B, wait for B, stop

         4. Measure 9:00. It can be done in 5 turns.
            start, turn A B, wait for A, turn A, wait for B, turn B, wait for A,
            turn B, wait for B, stop

        """,
    }
  })
}

test "an extra puzzle has its key, with three timers and times in seconds" with scenarios {
  with_tool(() => {
    expect run_command(
      "worksheet 1:30 2:20 5 --moves 3 --puzzles 2 --max-turns 3 --extra 2:50 --key"
    )
      == CommandResult {
        stdout: """
          SAND TIMER PUZZLES: KEY

          Timers: A = 1:30, B = 2:20, C = 5:00. At most 3 moves.
          Each answer has the fewest turns. Other answers may be correct too.

          Warm-up
          -------

           1. Measure 0:50. It can be done in 2 turns.
              turn A B, wait for A, start, wait for B, stop

          Steady
          ------

           2. Measure 0:40. It can be done in 3 turns.
              turn A B, wait for A, turn A, wait for B, start, wait for A, stop

          Tricky
          ------

           3. Measure 2:50. It can be done in 6 turns.
              turn A B C, wait for A, turn C, wait for B, turn A C, wait for A,
              start, wait for C, stop

          """,
      }
  })
}

test "an extra puzzle may be a timer's own length" with scenarios {
  with_tool(() => {
    expect run_command("worksheet 4 7 --moves 4 --puzzles 1 --extra 7 --key") == CommandResult {
      stdout: """
        SAND TIMER PUZZLES: KEY

        Timers: A = 4:00, B = 7:00. At most 4 moves.
        Each answer has the fewest turns. Other answers may be correct too.

        Warm-up
        -------

         1. Measure 7:00. It can be done in 1 turn.
            start, turn B, wait for B, stop

        Tricky
        ------

         2. Measure 9:00. It can be done in 5 turns.
            start, turn A B, wait for A, turn A, wait for B, turn B, wait for A,
            turn B, wait for B, stop

        """,
    }
  })
}

test "score gives an extra puzzle its column in the table" with scenarios {
  input = """
    Name: Ada
    Puzzle 3: turn A B, wait, turn A, wait, start, wait, turn A, wait
    Puzzle 4: start, turn A B, wait for A, turn A, wait for B, turn B, wait for A, turn B, wait for B
    Name: Ben
    Puzzle 1: turn A B, wait, start, wait
    Puzzle 3: start, turn A B, wait for A, turn A, wait for B, turn B, wait for A, turn B, wait for B

    """
  with_tool(() => {
    expect run_command("score 4 7 --moves 4 --puzzles 3 --extra 5", input: input) == CommandResult {
      stdout: """
        Timers: A = 4:00, B = 7:00. At most 4 moves.

        Puzzle      1     2     3     4
        Measure  3:00  1:00  5:00  9:00  Out of 8
        Ada         -     -     2     2         4
        Ben         2     -     0     -         2
        Solved      1     0     1     1

        Ben, puzzle 3: Not correct: it measures 9:00, not 5:00.

        """,
    }
  })
}

test "score gives an extra puzzle its place on a pupil's page" with scenarios {
  input = """
    Name: Ada
    Puzzle 1: turn A B, wait for A, turn A, wait for A

    """
  with_tool(() => {
    expect run_command("score 4 7 --moves 4 --puzzles 1 --extra 8 --pupil Ada", input: input)
      == CommandResult {
        stdout: """
          Name: Ada

          Puzzle 1: 1 point
          Measure 8:00.
          Timers: A = 4:00, B = 7:00. At most 4 moves.

          Step  Action      Clock  Timed  A top  A bottom  B top  B bottom
                             0:00   0:00   0:00      4:00   0:00      7:00
             1  turn A B     0:00   0:00   4:00      0:00   7:00      0:00
             2  wait for A   4:00   4:00   0:00      4:00   3:00      4:00
             3  turn A       4:00   4:00   4:00      0:00   3:00      4:00
             4  wait for A   8:00   8:00   0:00      4:00   0:00      7:00

          Correct: 8:00 in 3 turns and 2 moves.

          Puzzle 2: No answer

          Total: 1 out of 4

          """,
      }
  })
}

test "an extra time that can't be measured within the move limit is refused" with scenarios {
  command = each(sheet_commands)
  time = each("9:00", "0:30", "999999:59")
  with_tool(() => {
    expect run_command("{command} 4 7 --moves 3 --extra {time}", input: week_one) == CommandResult {
      exit_code: 2,
      stderr: "sandtimer: --extra {time} can't be measured with these timers in at most 3 moves\n",
    }
  })
}

test "an extra time that has been picked already is set once, with a note" with scenarios {
  command = "{each(sheet_commands)} 4 7 --moves 4 --puzzles 3"
  with_tool(() => {
    expect run_command("{command} --extra 9", input: week_one) == CommandResult {
      ..run_command(command, input: week_one),
      stderr: "sandtimer: 9:00 is already on the sheet, so --extra adds nothing\n",
    }
  })
}

test "the note about a short sheet doesn't count the extra puzzle" with scenarios {
  command = each(sheet_commands)
  with_tool(() => {
    result = run_command("{command} 4 7 -m 4 -n 3 --max-turns 1 --extra 9", input: "Name: Ada")
    expect result.exit_code == 0
    expect result.stderr == "sandtimer: these limits allow only 2 of the 3 puzzles\n"
  })
}

test "--extra changes no other puzzle, and score numbers them all as the sheet does" (
  timers: ShortTimers,
  move_limit: SmallLimit,
  count: SmallCount,
  max_turns: SmallCount,
  extra: Minutes,
) with scenarios {
  setup = "{timers.map(length => "{length}").join(" ")} -m {move_limit}"
  plain = "{setup} -n {count} --max-turns {max_turns}"
  fewest = fewest_turns_by_model(timers.map(length => Int(length)), move_limit)
  with_tool(() => {
    result = run_command("worksheet {plain} --extra {extra} --key")
    if not fewest.has(extra) {
      expect (result.exit_code, result.stdout) == (2, "")
      return
    }

    every_key = unnumbered_keys(run_command("worksheet {setup} -n 999 --max-turns 9 --key").stdout)
    picked = unnumbered_keys(run_command("worksheet {plain} --key").stdout)
    keys = unnumbered_keys(result.stdout)
    expect result.exit_code == 0
    expect (every_key + picked).all(key => key.time.ends_with(":00"))
    expect keys == every_key.filter(key => picked.has(key) or key.seconds == 60 * extra)
    expect keys.any(key => key.seconds == 60 * extra and key.turns == fewest[extra])

    scores = run_command("score {plain} --extra {extra}", input: handed_in(keys))
    expect (scores.exit_code, scores.stderr) == (0, result.stderr)
    expect read_rows(scores.stdout)[4] == "Key {"2 ".repeat(keys.size)}{2 * keys.size}"
  })
}

test "an extra time that's the only puzzle is set once" with scenarios {
  with_tool(() => {
    expect run_command("worksheet 4 7 --moves 4 --puzzles 1 --extra 9 --key") == CommandResult {
      stderr: "sandtimer: 9:00 is already on the sheet, so --extra adds nothing\n",
      stdout: """
        SAND TIMER PUZZLES: KEY

        Timers: A = 4:00, B = 7:00. At most 4 moves.
        Each answer has the fewest turns. Other answers may be correct too.

        Tricky
        ------

         1. Measure 9:00. It can be done in 5 turns.
            start, turn A B, wait for A, turn A, wait for B, turn B, wait for A,
            turn B, wait for B, stop

        """,
    }
  })
}

test "score gives no table for an extra time that can't be measured" with scenarios {
  input = "Name: Ada\nPuzzle 1: turn A B, wait, start, wait\n"
  with_tool(() => {
    expect run_command("score 4 7 --moves 3 --extra 9", input: input) == CommandResult {
      exit_code: 2,
      stderr: "sandtimer: --extra 9:00 can't be measured with these timers in at most 3 moves\n",
    }
  })
}
