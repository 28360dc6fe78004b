// The list that `explore` prints.
import server/scenarios { CommandResult, run_command }
import ../main { last_line, with_tool }

test "explore lists each duration under its fewest turns" with scenarios {
  with_tool(() => {
    expect run_command("explore 4 7 --moves 4") == CommandResult {
      stdout: """
        Timers: A = 4:00, B = 7:00. At most 4 moves.

         1 turn:  4:00   7:00
        2 turns:  3:00   8:00  11:00  14:00
        3 turns:  1:00  10:00  12:00  15:00  18:00  21:00
        4 turns:  5:00   6:00  16:00  17:00  19:00  22:00  25:00  28:00
        5 turns:  2:00   9:00  13:00  24:00

        In all, 24 durations can be measured.

        """,
    }
  })
}

test "explore says when its list stops short" with scenarios {
  with_tool(() => {
    expect last_line(run_command("explore 4 7 --moves 4 --max-turns 2"))
      == (
        0,
        "6 durations can be measured in up to 2 turns. The search stopped there, so there may be more.",
      )
  })
}

test "explore lists durations up to 999999:59, and no longer" with scenarios {
  with_tool(() => {
    expect run_command("explore 999999:59 --moves 3").stdout
      .ends_with("\n\n1 turn:  999999:59\n\nIn all, 1 duration can be measured.\n")
  })
}

test "explore takes timers in minutes and seconds" with scenarios {
  with_tool(() => {
    expect run_command("explore 2:30 4 --moves 3") == CommandResult {
      stdout: """
        Timers: A = 2:30, B = 4:00. At most 3 moves.

         1 turn:  2:30  4:00
        2 turns:  1:30  5:00  6:30  8:00
        3 turns:  1:00  5:30  7:30  9:00  10:30  12:00
        4 turns:  3:00  3:30  9:30

        In all, 15 durations can be measured.

        """,
    }
  })
}

test "explore wraps a long row, and lines up its columns" with scenarios {
  with_tool(() => {
    expect run_command("explore 1:30 2:20 5 -m 4 --max-turns 2") == CommandResult {
      stdout: """
        Timers: A = 1:30, B = 2:20, C = 5:00. At most 4 moves.

         1 turn:   1:30  2:20  5:00
        2 turns:   0:50  2:40  3:00  3:30  3:50  4:40  6:30  7:20
                  10:00

        12 durations can be measured in up to 2 turns. The search stopped there, so there may be more.

        """,
    }
  })
}
