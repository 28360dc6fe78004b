// The sheet and the key that `worksheet` prints.
import server/scenarios { CommandResult, run_command }
import ../main { last_line, sheet_instructions, with_tool }
import ../printed { read_questions }

// A line of the sheet's rules, and an answer whose mark depends on it.
data ShownRule { line: Text, target: Int, answer: Text, verdict: Text }

const shown_rules: List<ShownRule> = [
  ShownRule {
    line: "- Every timer begins with its sand in the bottom bulb.",
    target: 4,
    answer: "wait for A",
    verdict: "Not correct: it measures 0:00, not 4:00.",
  },
  ShownRule {
    line: "- You may turn timers only at the start, or just as one runs out.",
    target: 6,
    answer: "turn B, wait 3:00, turn B, wait for B",
    verdict: "Not correct: step 2 says \"wait 3:00\", but no timer runs out just then",
  },
  ShownRule {
    line: "  You may turn a timer that is still running.",
    target: 8,
    answer: "turn A B, wait for A, turn B, wait for B",
    verdict: "Correct: 8:00",
  },
  ShownRule {
    line: "- Each timer that you turn over is one turn.",
    target: 7,
    answer: "turn A B, wait for B",
    verdict: "Correct: 7:00 in 2 turns",
  },
  ShownRule {
    line: "  All the turns at one moment make one move. Waiting is free.",
    target: 7,
    answer: "turn A, turn B, wait for A, wait for B",
    verdict: "Correct: 7:00 in 2 turns and 1 move.",
  },
  ShownRule {
    line: "- You may start timing at once, or later, as a timer runs out.",
    target: 3,
    answer: "turn A B, wait for A, start, wait for B, stop",
    verdict: "Correct: 3:00",
  },
]

test "a worksheet grades its puzzles, and gives nothing away" with scenarios {
  with_tool(() => {
    result = run_command("worksheet 4 7 --moves 4 --puzzles 2")
    expect (result.exit_code, result.stderr) == (0, "")
    expect result.stdout.contains("Timers: A = 4:00, B = 7:00. At most 4 moves.")
    expect result.stdout.contains(
      "Steady\n------\n\n 1. Measure 1:00. It can be done in 3 turns.\n\n    __"
    )
    expect result.stdout.contains(
      "Tricky\n------\n\n 2. Measure 9:00. It can be done in 5 turns.\n\n    __"
    )
    expect not result.stdout.contains("wait for B")
  })
}

test "a worksheet gives the rules and the words to use" with scenarios {
  with_tool(() => {
    expect run_command("worksheet 4 7 --moves 1 --puzzles 1") == CommandResult {
      stdout: """
        SAND TIMER PUZZLES          Name: ______________________________

        Timers: A = 4:00, B = 7:00. At most 1 move.

        {sheet_instructions}

        Warm-up
        -------

         1. Measure 3:00. It can be done in 2 turns.

            ____________________________________________________________________

        """,
    }
  })
}

test "each rule on a sheet is one that answers are marked by" with scenarios {
  setup = each("4 7 -m 2", "4 7 9 -m 5")
  with_tool(() => {
    paragraphs = run_command("worksheet {setup}").stdout.split_text("\n\n").map(text => copy text)
    expect paragraphs.has(shown_rules.map(rule => rule.line).join("\n"))
    for rule in shown_rules {
      (_, verdict) = last_line(run_command("mark {setup} -t {rule.target}", input: rule.answer))
      expect verdict.starts_with(rule.verdict)
    }
  })
}

test "each printed key is marked correct, in the printed turns" with scenarios {
  setup = each("4 7 -m 4", "2:30 -m 12", "3 3 -m 10", "0:45 2:20 5 -m 5")
  worksheet = "worksheet {setup} --max-turns 10"
  with_tool(() => {
    sheet = run_command(worksheet).stdout
    keys = read_questions(run_command("{worksheet} --key").stdout)
    expect keys.size == 10
    for key in keys {
      expect sheet.contains(key.line)

      (exit_code, verdict) = last_line(run_command("mark {setup} -t {key.time}", input: key.steps))
      expect exit_code == 0 and verdict.starts_with("Correct: {key.time} in {key.turns} turn")
    }
  })
}

test "a worksheet says when there are too few puzzles" with scenarios {
  with_tool(() => {
    expect run_command("worksheet 2:30 --moves 1 --key") == CommandResult {
      stderr: "sandtimer: these limits allow only 1 of the 10 puzzles\n",
      stdout: """
        SAND TIMER PUZZLES: KEY

        Timers: A = 2:30. At most 1 move.
        Each answer has the fewest turns. Other answers may be correct too.

        Warm-up
        -------

         1. Measure 2:30. It can be done in 1 turn.
            start, turn A, wait for A, stop

        """,
    }
  })
}

test "a key wraps its long answers, under every grade" with scenarios {
  with_tool(() => {
    expect run_command("worksheet 2:30 --moves 7 --key") == CommandResult {
      stderr: "sandtimer: these limits allow only 7 of the 10 puzzles\n",
      stdout: """
        SAND TIMER PUZZLES: KEY

        Timers: A = 2:30. At most 7 moves.
        Each answer has the fewest turns. Other answers may be correct too.

        Warm-up
        -------

         1. Measure 2:30. It can be done in 1 turn.
            start, turn A, wait for A, stop

         2. Measure 5:00. It can be done in 2 turns.
            start, turn A, wait for A, turn A, wait for A, stop

        Steady
        ------

         3. Measure 7:30. It can be done in 3 turns.
            start, turn A, wait for A, turn A, wait for A, turn A, wait for A,
            stop

         4. Measure 10:00. It can be done in 4 turns.
            start, turn A, wait for A, turn A, wait for A, turn A, wait for A,
            turn A, wait for A, stop

        Tricky
        ------

         5. Measure 12:30. It can be done in 5 turns.
            start, turn A, wait for A, turn A, wait for A, turn A, wait for A,
            turn A, wait for A, turn A, wait for A, stop

         6. Measure 15:00. It can be done in 6 turns.
            start, turn A, wait for A, turn A, wait for A, turn A, wait for A,
            turn A, wait for A, turn A, wait for A, turn A, wait for A, stop

        Fiendish
        --------

         7. Measure 17:30. It can be done in 7 turns.
            start, turn A, wait for A, turn A, wait for A, turn A, wait for A,
            turn A, wait for A, turn A, wait for A, turn A, wait for A, turn A,
            wait for A, stop

        """,
    }
  })
}
