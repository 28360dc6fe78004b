// Answers that `mark` refuses, and so marks neither right nor wrong.
import server/scenarios { CommandResult, run_command }
import ../main { expect_refusal, mark_nine, with_tool }

test "an answer that can't be read isn't marked" with scenarios {
  with_tool(() => {
    expect run_command(mark_nine, input: "turn A\nturn C") == CommandResult {
      exit_code: 2,
      stderr: "sandtimer: line 2 of the answer: expected a timer (A, B), but found \"c\"\n",
    }

    expect run_command("{mark_nine} --answer x")
      == CommandResult { exit_code: 2, stderr: "sandtimer: \"x\": no such file or folder\n" }
  })
}

test "a timer running out isn't taken for a turn" with scenarios {
  story = """
    Turn A and B.
    A runs out. Turn A.
    B runs out. Turn B.
    A runs out. Turn B.
    B runs out.
    """
  (arguments, input, line_number) = each(
    (mark_nine, story, 2),
    ("mark 4 7 --moves 2 --target 4", "turn A until B runs out, wait\n", 1),
  )
  with_tool(() => {
    result = run_command(arguments, input: input)
    expect_refusal(result, :answer, line_number, advice: "wait for A")
  })
}

test "the words \"a timer\" aren't taken for timer A" with scenarios {
  (arguments, input, line_number) = each(
    ("mark 7 4 --moves 1 --target 7", "turn A B, wait for a timer to run out\n", 1),
    ("mark 7 4 --moves 1 --target 4", "turn A B, wait for a timer to run out\n", 1),
    ("mark 7 4 --moves 1 --target 4", "# Ada\n1. Turn both\n2. WAIT UNTIL A TIMER RUNS OUT\n", 3),
    ("mark 4 7 --moves 1 --target 4", "start\nturn a timer over\nwait\n", 2),
  )
  with_tool(() => {
    expect_refusal(run_command(arguments, input: input), :answer, line_number, advice: "wait for A")
  })
}

test "\"both A and B\" isn't taken for four turns" with scenarios {
  (arguments, input) = each(
    ("mark 4 7 -m 1 -t 7", "# Ada\nTurn both A and B. Wait for B."),
    ("mark 4 7 -m 2 -t 7", "Turn A and B, wait for A.\nTurn both A and B, wait for B."),
    ("mark 4 7 -m 1 -t 7", "Turn A and B\nboth over, wait for B"),
    ("mark 4 7 9 -m 1 -t 7", "Start.\nTurn all the timers, A, B and C. Wait for B."),
  )
  with_tool(() => {
    result = run_command(arguments, input: input)
    expect_refusal(result, :answer, line_number: 2, advice: "turn A B")
  })
}

test "a wait for a timer that isn't named isn't taken for a plain wait" with scenarios {
  (arguments, input) = each(
    ("mark 4 7 -m 1 -t 7", "turn both\nwait for the timers to run out"),
    ("mark 4 7 -m 1 -t 4", "turn both\nwait for the timers to run out"),
    ("mark 4 7 -m 2 -t 8", "turn both, wait for A\nturn A, wait for the timer to run out"),
    ("mark 4 7 -m 1 -t 7", "turn both\nwait for #2"),
    ("mark 4 7 -m 1 -t 7", "turn both\nwait for\n7."),
    ("mark 7 4 -m 1 -t 4", "turn both\nWait for the timer. A timer runs out."),
  )
  with_tool(() => {
    result = run_command(arguments, input: input)
    expect_refusal(result, :answer, line_number: 2, advice: "wait for A")
  })
}

test "a timer that's only mentioned isn't turned or waited for" with scenarios {
  (arguments, input) = each(
    ("mark 4 7 -m 1 -t 4", "start\nturn A for B, wait"),
    ("mark 4 7 -m 2 -t 11", "turn A\nwait, run B, wait"),
    ("mark 4 7 -m 2 -t 11", "turn A\nwait, then B, wait"),
    ("mark 4 7 -m 2 -t 7", "turn both\nwait, run B"),
  )
  with_tool(() => {
    result = run_command(arguments, input: input)
    expect_refusal(result, :answer, line_number: 2, advice: "wait for A")
  })
}

test "\"start the timers\" isn't taken for starting the timing" with scenarios {
  (arguments, input, line_number) = each(
    (
      mark_nine,
      "Start the timers. Wait for A. Turn A. Wait for B. Turn B.\nWait for A. Turn B. Wait for B.\n",
      1,
    ),
    (
      "mark 4 --moves 2 --target 8",
      "# Ada\n1. START THE TIMER\n2. wait for A\n3. turn A\n4. wait for A\n",
      2,
    ),
  )
  advice = each("turn A", "start timing")
  with_tool(() => {
    expect_refusal(run_command(arguments, input: input), :answer, line_number, advice)
  })
}

test "a \"#\" before a digit isn't taken for a comment" with scenarios {
  (target, input, line_number) = each(
    (7, "#1 turn B\n#2 wait for B\n", 1),
    (7, "turn A and #2, wait for B\n", 1),
    (4, "# 3 Ada\nturn A B\nwait #2\n", 3),
    (4, "#3 Ada\nturn A, wait\n", 1),
  )
  with_tool(() => {
    result = run_command("mark 4 7 --moves 4 --target {target}", input: input)
    expect_refusal(result, :answer, line_number, advice: "wait for A")
  })
}
