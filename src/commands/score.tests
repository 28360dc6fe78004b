// The table and the pupils' pages that `score` prints.
import server/scenarios { CommandResult, run_command, write_file }
import ../main { score_three, week_one, with_tool }
import ../printed { handed_in, read_questions, read_rows }

test "score prints a table, and a note on each answer that falls short" with scenarios {
  with_tool(() => {
    write_file("week1.txt", week_one)
    expect run_command("{score_three} --class week1.txt") == CommandResult {
      exit_code: 5,
      stdout: """
        Timers: A = 4:00, B = 7:00. At most 4 moves.

        Puzzle      1     2     3
        Measure  3:00  1:00  9:00  Out of 6
        Ada         2     1     0         3
        Ben         2     ?     -        2?
        Solved      2     1     0

        Ada, puzzle 2: Correct: 1:00 in 4 turns and 3 moves. It can be done in 3 turns.
        Ada, puzzle 3: Not correct: it measures 8:00, not 9:00.
        Ben, puzzle 2: Not marked: line 9: "a timer" could mean any timer. Give just its letter, as in: turn A, or: wait for A

        """,
    }
  })
}

test "score marks out of a sheet that's shorter than was asked for" with scenarios {
  input = "  NAME:  Mary Anne Evans \r\n# absent on Monday\r\n"
    + "puzzle 3: turn A, turn B, wait, start, wait\r\n"
    + "puzzle 1: turn A, wait, start, turn A, wait\r\nPuzzle 2: # ran out of time\r\n"
    + "name:Zoë\r\nPuzzle 1: turn both, wait\r\nPuzzle 2: turn B, wait 7:00\r\nPuzzle 3: wait\r\n"
    + "Name: Cy\r\n"
  with_tool(() => {
    expect run_command("score 4 7 --moves 1", input: input) == CommandResult {
      stderr: "sandtimer: these limits allow only 3 of the 10 puzzles\n",
      stdout: """
        Timers: A = 4:00, B = 7:00. At most 1 move.

        Puzzle              1     2     3
        Measure          4:00  7:00  3:00  Out of 6
        Mary Anne Evans     0     -     2         2
        Zoë                 1     2     0         3
        Cy                  -     -     -         0
        Solved              1     1     1

        Mary Anne Evans, puzzle 1: Not correct: it measures 4:00, but in 2 moves, and the limit is 1.
        Zoë, puzzle 1: Correct: 4:00 in 2 turns and 1 move. It can be done in 1 turn.
        Zoë, puzzle 3: Not correct: step 1 says "wait", but no timer is running.

        """,
    }
  })
}

test "score ends with its table if there's nothing to note" with scenarios {
  input = """
    Name: Di
    Puzzle 1: turn A B, wait for A, start, wait for B, stop
    Puzzle 2: turn B C, wait for B, start, turn B, wait for C, turn B, wait for B
    """
  with_tool(() => {
    expect run_command("score 2:30 4 7 --moves 3 --puzzles 2", input: input) == CommandResult {
      stdout: """
        Timers: A = 2:30, B = 4:00, C = 7:00. At most 3 moves.

        Puzzle      1     2
        Measure  1:30  6:00  Out of 4
        Di          2     2         4
        Solved      1     1

        """,
    }
  })
}

test "score lines up wide names, and prints no control character of a pupil's" with scenarios {
  input = "Name: 山田 太郎\nName: Al\u{1b}[A\nPuzzle 1: turn \u{1b}[2J"
  with_tool(() => {
    expect run_command("score 4 -m 1 -n 1", input: input).stdout == """
      Timers: A = 4:00. At most 1 move.

      Puzzle        1
      Measure    4:00  Out of 2
      山田 太郎     -         0
      Al\\x1b[A      ?        0?
      Solved        0

      Al\\x1b[A, puzzle 1: Not marked: line 3: expected a timer (A), but found "[2j"

      """
  })
}

test "characters that can't be seen don't spoil a class's answers" with scenarios {
  input = "Name: Ada\nPuzzle 2: turn A B, wait, turn A, wait, start, wait\n\u{a0}\n"
    + "\u{1a}Name: Ben\nPuzzle 1: turn A B,\u{a0}wait, start, wait\n\u{feff}# handed in late\n"
    + "Name: Cy\nPuzzle 1: turn A B, wait, start, wait\n\u{1a}"
  with_tool(() => {
    expect run_command(score_three, input: input) == CommandResult {
      stdout: """
        Timers: A = 4:00, B = 7:00. At most 4 moves.

        Puzzle      1     2     3
        Measure  3:00  1:00  9:00  Out of 6
        Ada         -     2     -         2
        Ben         2     -     -         2
        Cy          2     -     -         2
        Solved      2     1     0

        """,
    }
  })
}

test "the printed key gets full points, with the same options" with scenarios {
  options = each("4 7 -m 4", "2:30 -m 12", "3 3 -m 10 -n 4", "0:45 2:20 5 -m 5 -n 12 --max-turns 4")
  with_tool(() => {
    keys = read_questions(run_command("worksheet {options} --key").stdout)
    result = run_command("score {options}", input: handed_in(keys))
    rows = read_rows(result.stdout)
    expect result.exit_code == 0 and keys.size >= 4
    expect rows[3] == "Measure {keys.map(key => copy key.time).join(" ")} Out of {2 * keys.size}"
    expect rows[4] == "Key {"2 ".repeat(keys.size)}{2 * keys.size}"
  })
}

test "a tab in a name is a space in the table and the notes" with scenarios {
  input = "Name: Ada\tLee\nPuzzle 1: # puzzle 2 was hard\n\n1) turn A B\n2) wait, start\n4) wait\n"
    + "Puzzle 2: 1. turn A\n2. wait\n"
  with_tool(() => {
    expect run_command(score_three, input: input) == CommandResult {
      stdout: """
        Timers: A = 4:00, B = 7:00. At most 4 moves.

        Puzzle      1     2     3
        Measure  3:00  1:00  9:00  Out of 6
        Ada Lee     2     0     -         2
        Solved      1     0     0

        Ada Lee, puzzle 2: Not correct: it measures 4:00, not 1:00.

        """,
    }
  })
}

test "a pupil's page has each replay, or says why there's none" with scenarios {
  with_tool(() => {
    write_file("week1.txt", week_one)
    expect run_command("{score_three} --class week1.txt --pupil Ben") == CommandResult {
      exit_code: 5,
      stdout: """
        Name: Ben

        Puzzle 1: 2 points
        Measure 3:00.
        Timers: A = 4:00, B = 7:00. At most 4 moves.

        Step  Action      Clock  Timed  A top  A bottom  B top  B bottom
                           0:00      -   0:00      4:00   0:00      7:00
           1  turn A B     0:00      -   4:00      0:00   7:00      0:00
           2  wait for A   4:00      -   0:00      4:00   3:00      4:00
           3  start        4:00   0:00   0:00      4:00   3:00      4:00
           4  wait for B   7:00   3:00   0:00      4:00   0:00      7:00

        Correct: 3:00 in 2 turns and 1 move.

        Puzzle 2: Not marked: line 9: "a timer" could mean any timer. Give just its letter, as in: turn A, or: wait for A

        Puzzle 3: No answer

        Total: 2? out of 6

        """,
    }
  })
}

test "a pupil's page exits with 0 if only another pupil's answer isn't marked" with scenarios {
  input = """
    Name: Ada
    Puzzle 1: turn A A, turn A B, wait, start, wait
    Puzzle 2: turn A, wait 1:00
    Name: Ben
    Puzzle 1: spin A
    """
  with_tool(() => {
    expect run_command("score 4 7 --moves 4 --puzzles 2 --max-turns 3 --pupil Ada", input: input)
      == CommandResult {
        stdout: """
          Name: Ada

          Puzzle 1: 1 point
          Measure 3:00.
          Timers: A = 4:00, B = 7:00. At most 4 moves.

          Step  Action    Clock  Timed  A top  A bottom  B top  B bottom
                           0:00      -   0:00      4:00   0:00      7:00
             1  turn A A   0:00      -   0:00      4:00   0:00      7:00
             2  turn A B   0:00      -   4:00      0:00   7:00      0:00
             3  wait       4:00      -   0:00      4:00   3:00      4:00
             4  start      4:00   0:00   0:00      4:00   3:00      4:00
             5  wait       7:00   3:00   0:00      4:00   0:00      7:00

          Correct: 3:00 in 4 turns and 1 move.

          Puzzle 2: 0 points
          Measure 1:00.
          Timers: A = 4:00, B = 7:00. At most 4 moves.

          Step  Action  Clock  Timed  A top  A bottom  B top  B bottom
                         0:00   0:00   0:00      4:00   0:00      7:00
             1  turn A   0:00   0:00   4:00      0:00   0:00      7:00

          Not correct: step 2 says "wait 1:00", but no timer runs out just then, so nobody could tell when to go on.

          Total: 1 out of 4

          """,
      }
  })
}

test "a name is the same with a tab as with a space" with scenarios {
  names = ["Ada Lee", "Ada\tLee"]
  first = each(names)
  second = each(names)
  with_tool(() => {
    page = run_command("{score_three} --pupil '{second}'", input: "Name: {first}")
    expect page.exit_code == 0 and page.stdout.starts_with("Name: Ada Lee\n")
  })
}

test "score reads headings, names and comments in every form that they may take" with scenarios {
  input = "Name: Ada McKay: 4B #2\nPUZZLE\t01: then\n1. turn A B # Puzzle2: next\n"
    + "2. wait, start, wait\nPuzzle 2:\n\nturn A B\nwait #2\n"
    + "name:ADA MCKAY\nPuzzle 3: turn B, wait 7:00\n"
  with_tool(() => {
    expect run_command("score 4 7 -m 4 -n 3", input: input) == CommandResult {
      exit_code: 5,
      stdout: """
        Timers: A = 4:00, B = 7:00. At most 4 moves.

        Puzzle               1     2     3
        Measure           3:00  1:00  9:00  Out of 6
        Ada McKay: 4B #2     2     ?     -        2?
        ADA MCKAY            -     -     0         0
        Solved               1     0     0

        Ada McKay: 4B #2, puzzle 2: Not marked: line 8: "#" before a digit could be a step, a timer or a comment. Number steps and name timers as in: 2. wait for A, or begin a comment with a space, as in: # 3 Ada
        ADA MCKAY, puzzle 3: Not correct: it measures 7:00, not 9:00.

        """,
    }
  })
}

// README.md gives this as a limit.
test "a line that doesn't begin as a heading does is part of the answer above" with scenarios {
  line = each("Pupil: Ben", "Na\u{200b}me: Ben")
  input = "Name: Ada\nPuzzle 2: turn A, wait\n{line}\nPuzzle 1: turn A B, wait, start, wait\n"
  with_tool(() => {
    result = run_command(score_three, input: input)
    expect result.exit_code == 5
    expect read_rows(result.stdout)[4..6] == ["Ada 2 ? - 2?", "Solved 1 0 0"]
  })
}
