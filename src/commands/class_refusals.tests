// Class files and names that `score` refuses, so that it prints no scores.
import server/scenarios { CommandResult, run_command }
import ../main { expect_refusal, score_three, week_one, with_tool }

test "score refuses a class file that's missing or has no pupils" with scenarios {
  with_tool(() => {
    expect run_command(score_three, input: each("", "# Logic club\n\n")) == CommandResult {
      exit_code: 2,
      stderr: "sandtimer: the class file has no pupils. Begin each as in: Name: Ada\n",
    }

    expect run_command("{score_three} --class x", input: week_one)
      == CommandResult { exit_code: 2, stderr: "sandtimer: \"x\": no such file or folder\n" }
  })
}

test "score refuses a class file at its first mistake" with scenarios {
  (input, line_number, advice) = each(
    (
      "Name: Ada\nPuzzle 1: turn A B, wait, start, wait\nName Ben\nPuzzle 2: turn A, wait\n",
      3,
      "write a heading as in",
    ),
    (
      "Name: Ada\nPuzzle 3: spin A\n\nPuzzle 4: turn A, wait\nPuzzle 3: turn B, wait\n",
      4,
      "isn't on the sheet",
    ),
  )
  with_tool(() => {
    expect_refusal(run_command(score_three, input: input), :class_file, line_number, advice)
  })
}

test "a heading that doesn't begin its line isn't lost" with scenarios {
  (input, line_number) = each(
    (
      "Name: Ada\nPuzzle 2: turn A, wait # guessName: Ben\nPuzzle 1: turn A B, wait, start, wait\n",
      2,
    ),
    ("Name: Ada\nPuzzle 2: turn A, wait\n# Name: Ben\nPuzzle 1: turn A B, wait, start, wait\n", 3),
    (
      "Name: Ada\nName: Ben\nPuzzle 1: turn A B, wait, start, wait\n## PUZZLE 2:\nturn A, wait, turn A, wait\n",
      4,
    ),
  )
  command = "score 4 7 --moves 4 {each("", "--pupil Ada")}"
  with_tool(() => {
    result = run_command(command, input: input)
    expect_refusal(result, :class_file, line_number, advice: "begin a line")
  })
}

test "an answer that's numbered as on the sheet doesn't join the answer above" with scenarios {
  input = "Name: Ada\nPuzzle 1: turn A B, wait, start, wait\n2. turn A, wait, turn A, wait\n"
  command = "score 4 7 --moves 4 {each("", "--pupil Ada")}"
  with_tool(() => {
    result = run_command(command, input: input)
    expect_refusal(result, :class_file, line_number: 3, advice: "Puzzle 2:")
  })
}

test "a puzzle is refused if it was asked for, but didn't fit on the sheet" with scenarios {
  with_tool(() => {
    refused = run_command("score 4 7 --moves 1", input: "Name: Ada\nPuzzle 4: wait")
    expect (refused.exit_code, refused.stdout) == (2, "") and refused.stderr.contains("line 2 ")
  })
}

test "a name is a repeat if it only has a tab in place of a space" with scenarios {
  names = ["Ada Lee", "Ada\tLee"]
  first = each(names)
  second = each(names)
  with_tool(() => {
    expect run_command(score_three, input: "Name: {first}\nName: {second}") == CommandResult {
      exit_code: 2,
      stderr: "sandtimer: line 2 of the class file: there's already a pupil called \"Ada Lee\"\n",
    }
  })
}

test "a pupil's page needs a class file with no mistake" with scenarios {
  with_tool(() => {
    input = "Name: Ada\nPuzzle 1: turn A B, wait, start\nName: Ben\nwait\nPuzzle 1: turn A, wait\n"
    result = run_command("{score_three} --pupil Ada", input: input)
    expect_refusal(result, :class_file, line_number: 4, advice: "Puzzle 1:")
  })
}

test "a pupil's page needs their exact name" with scenarios {
  name = each("ada", "Ad", "Ada ", "Cy", "")
  with_tool(() => {
    expect run_command("{score_three} --pupil '{name}'", input: week_one) == CommandResult {
      exit_code: 2,
      stderr: "sandtimer: the class file has no pupil called \"{name}\"\n",
    }
  })
}
