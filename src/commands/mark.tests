// Answers that `mark` reads, and what it prints for them.
import system
import server/scenarios { CommandResult, run_command, write_file }
import ../answers
import ../helpers { classic }
import ../main { expect_refusal, last_line, mark_nine, with_tool }
import ../marking { Puzzle }
import ../pages
import ../times { Time }

test "mark shows both bulbs of each timer after every step" with scenarios {
  with_tool(() => {
    expect run_command("{mark_nine} --answer ada.txt") == CommandResult {
      stdout: """
        Measure 9:00.
        Timers: A = 4:00, B = 7:00. At most 4 moves.

        Step  Action    Clock  Timed  A top  A bottom  B top  B bottom
                         0:00   0:00   0:00      4:00   0:00      7:00
           1  turn A B   0:00   0:00   4:00      0:00   7:00      0:00
           2  wait       4:00   4:00   0:00      4:00   3:00      4:00
           3  turn A     4:00   4:00   4:00      0:00   3:00      4:00
           4  wait       7:00   7:00   1:00      3:00   0:00      7:00
           5  turn B     7:00   7:00   1:00      3:00   7:00      0:00
           6  wait       8:00   8:00   0:00      4:00   6:00      1:00
           7  turn B     8:00   8:00   0:00      4:00   1:00      6:00
           8  wait       9:00   9:00   0:00      4:00   0:00      7:00

        Correct: 9:00 in 5 turns and 4 moves.

        """,
    }
  })
}

test "mark says what's wrong with an answer" with scenarios {
  with_tool(() => {
    expect last_line(run_command(mark_nine, input: "turn A B, wait, start, wait"))
      == (1, "Not correct: it measures 3:00, not 9:00.")
    expect last_line(run_command("mark 4 7 -m 3 -t 9", input: classic))
      == (1, "Not correct: it measures 9:00, but in 4 moves, and the limit is 3.")
    expect last_line(run_command(mark_nine, input: "turn A, wait, wait"))
      == (1, "Not correct: step 3 says \"wait\", but no timer is running.")
    expect last_line(run_command(mark_nine, input: "turn B, wait 4:30, turn B, wait"))
      == (
        1,
        "Not correct: step 2 says \"wait 4:30\", but no timer runs out just then, "
          + "so nobody could tell when to go on.",
      )
  })
}

test "mark reads on past a semicolon" with scenarios {
  with_tool(() => {
    expect run_command("mark 4 7 --moves 1 --target 7", input: "turn B; wait for B\n")
      == CommandResult {
        stdout: """
          Measure 7:00.
          Timers: A = 4:00, B = 7:00. At most 1 move.

          Step  Action      Clock  Timed  A top  A bottom  B top  B bottom
                             0:00   0:00   0:00      4:00   0:00      7:00
             1  turn B       0:00   0:00   0:00      4:00   7:00      0:00
             2  wait for B   7:00   7:00   0:00      4:00   0:00      7:00

          Correct: 7:00 in 1 turn and 1 move.

          """,
      }
  })
}

test "mark reads past characters that can't be seen" with scenarios {
  input = "\u{200b}2.\u{a0}turn\u{2003}B # Name: Ada, puzzle 1:\n\u{a0}\n3. wait\u{a0}for B\u{1a}"
  with_tool(() => {
    expect run_command("mark 4 7 --moves 4 --target 7", input: input) == CommandResult {
      stdout: """
        Measure 7:00.
        Timers: A = 4:00, B = 7:00. At most 4 moves.

        Step  Action      Clock  Timed  A top  A bottom  B top  B bottom
                           0:00   0:00   0:00      4:00   0:00      7:00
           1  turn B       0:00   0:00   0:00      4:00   7:00      0:00
           2  wait for B   7:00   7:00   0:00      4:00   0:00      7:00

        Correct: 7:00 in 1 turn and 1 move.

        """,
    }
  })
}

test "mark reads English that leaves no doubt" with scenarios {
  late_start = """
    Turn timer A, timer B.  # a timer runs out soon
    Wait until B runs out, then start timing.
    Wait for the A timer to run out.
    """
  twice = "Turn the A timer over\nwait until timer A\nruns out\nflip a, wait for a, stop\n"
  with_tool(() => {
    expect run_command("mark 7 4 --moves 1 --target 3", input: late_start) == CommandResult {
      stdout: """
        Measure 3:00.
        Timers: A = 7:00, B = 4:00. At most 1 move.

        Step  Action      Clock  Timed  A top  A bottom  B top  B bottom
                           0:00      -   0:00      7:00   0:00      4:00
           1  turn A B     0:00      -   7:00      0:00   4:00      0:00
           2  wait for B   4:00      -   3:00      4:00   0:00      4:00
           3  start        4:00   0:00   3:00      4:00   0:00      4:00
           4  wait for A   7:00   3:00   0:00      7:00   0:00      4:00

        Correct: 3:00 in 2 turns and 1 move.

        """,
    }

    expect run_command("mark 4 7 --moves 2 --target 8", input: twice) == CommandResult {
      stdout: """
        Measure 8:00.
        Timers: A = 4:00, B = 7:00. At most 2 moves.

        Step  Action      Clock  Timed  A top  A bottom  B top  B bottom
                           0:00   0:00   0:00      4:00   0:00      7:00
           1  turn A       0:00   0:00   4:00      0:00   0:00      7:00
           2  wait for A   4:00   4:00   0:00      4:00   0:00      7:00
           3  turn A       4:00   4:00   4:00      0:00   0:00      7:00
           4  wait for A   8:00   8:00   0:00      4:00   0:00      7:00
           5  stop         8:00   8:00   0:00      4:00   0:00      7:00

        Correct: 8:00 in 2 turns and 2 moves.

        """,
    }
  })
}

test "a comment that has begun may say anything" with scenarios {
  input = "# Ada, puzzle #3\nturn B # 1 turn\nstart timing\nwait for the B timer\nstop the timer\n"
  with_tool(() => {
    expect run_command("mark 4 7 --moves 4 --target 7", input: input) == CommandResult {
      stdout: """
        Measure 7:00.
        Timers: A = 4:00, B = 7:00. At most 4 moves.

        Step  Action      Clock  Timed  A top  A bottom  B top  B bottom
                           0:00      -   0:00      4:00   0:00      7:00
           1  turn B       0:00      -   0:00      4:00   7:00      0:00
           2  start        0:00   0:00   0:00      4:00   7:00      0:00
           3  wait for B   7:00   7:00   0:00      4:00   0:00      7:00
           4  stop         7:00   7:00   0:00      4:00   0:00      7:00

        Correct: 7:00 in 1 turn and 1 move.

        """,
    }
  })
}

test "a comment ends with its line, however the line ends" with scenarios {
  end = each("\r", "\u{2028}")
  with_tool(() => {
    expect last_line(run_command("mark 4 7 -m 2 -t 4", input: "# Ada{end}turn A{end}wait{end}"))
      == (0, "Correct: 4:00 in 1 turn and 1 move.")
    expect last_line(run_command("mark 4 7 -m 2 -t 4", input: "turn A, wait # 4{end}turn B, wait"))
      == (1, "Not correct: it measures 11:00, not 4:00.")
  })
}

test "each byte reaches the reader as it was given, from a file or standard input" with scenarios {
  target = Time { seconds: 420 }
  puzzle = Puzzle { lengths: [Time { seconds: 240 }, target], move_limit: 1, target }
  is_in_file = each(false, true)
  with_tool(
    () => for byte in 0..=255 {
      given = concat(["\nturn B", [u8(byte)], "wait for B"])
      write_file("given.txt", given)
      result = if is_in_file {
        run_command("mark 4 7 -m 1 -t 7 --answer given.txt")
      } else {
        run_command("mark 4 7 -m 1 -t 7", input: given)
      }

      actions = answers.parse(given.utf8_lossy(), 2) catch e {
        expect_refusal(result, :answer, e.line_number, advice: "{system.unquoted_line(e.reason)}")
        continue
      }

      expect result.stdout == pages.marked_answer(puzzle, actions, marking.mark(puzzle, actions))
    }
  )
}

test "mark replays all of an answer that has too many moves" with scenarios {
  answer = """
    1) Flip both.
    2) Wait, then turn A.
    3) Wait, then turn B.
    4) Wait, then turn B.
    5) Wait.

    """
  with_tool(() => {
    write_file("club/ada.txt", answer)
    expect run_command("mark 4 7 -m 3 -t 9 -a club/ada.txt") == CommandResult {
      exit_code: 1,
      stdout: """
        Measure 9:00.
        Timers: A = 4:00, B = 7:00. At most 3 moves.

        Step  Action    Clock  Timed  A top  A bottom  B top  B bottom
                         0:00   0:00   0:00      4:00   0:00      7:00
           1  turn A B   0:00   0:00   4:00      0:00   7:00      0:00
           2  wait       4:00   4:00   0:00      4:00   3:00      4:00
           3  turn A     4:00   4:00   4:00      0:00   3:00      4:00
           4  wait       7:00   7:00   1:00      3:00   0:00      7:00
           5  turn B     7:00   7:00   1:00      3:00   7:00      0:00
           6  wait       8:00   8:00   0:00      4:00   6:00      1:00
           7  turn B     8:00   8:00   0:00      4:00   1:00      6:00
           8  wait       9:00   9:00   0:00      4:00   0:00      7:00

        Not correct: it measures 9:00, but in 4 moves, and the limit is 3.

        """,
    }
  })
}

test "a replay of three timers ends at a wait that isn't allowed" with scenarios {
  input = "turn all, wait 2:20, start, turn A, wait 3:00, stop\n"
  with_tool(() => {
    expect run_command("mark 1:30 2:20 5 --moves 2 --target 3", input: input) == CommandResult {
      exit_code: 1,
      stdout: """
        Measure 3:00.
        Timers: A = 1:30, B = 2:20, C = 5:00. At most 2 moves.

        Step  Action      Clock  Timed  A top  A bottom  B top  B bottom  C top  C bottom
                           0:00      -   0:00      1:30   0:00      2:20   0:00      5:00
           1  turn A B C   0:00      -   1:30      0:00   2:20      0:00   5:00      0:00
           2  wait 2:20    2:20      -   0:00      1:30   0:00      2:20   2:40      2:20
           3  start        2:20   0:00   0:00      1:30   0:00      2:20   2:40      2:20
           4  turn A       2:20   0:00   1:30      0:00   0:00      2:20   2:40      2:20

        Not correct: step 5 says "wait 3:00", but no timer runs out just then, so nobody could tell when to go on.

        """,
    }
  })
}
