// What the tests in commands/ share. They run the real main on a simulated machine.
import server/scenarios { CommandResult }
import ./helpers { classic }

pub const mark_nine = "mark 4 7 --moves 4 --target 9"
pub const score_three = "score 4 7 --moves 4 --puzzles 3"

pub const week_one = """
  # Logic club
  Name: Ada
  Puzzle 1: turn A B, wait, start, wait
  Puzzle 2: turn A B, wait, turn A, wait, start, turn B, wait for A
  Puzzle 3: turn A, wait, turn A, wait

  Name: Ben
  Puzzle 2: turn A B, wait for A, turn A
  wait for a timer to run out
  Puzzle 1:
  1. Turn both.
  2. Wait until A runs out, then start timing.
  3. Wait for B.

  """

// This is written out, and not taken from pages.stet, so that a change there is noticed.
pub const sheet_instructions = """
  Measure each time exactly, in as few turns as you can.

  - Every timer begins with its sand in the bottom bulb.
  - You may turn timers only at the start, or just as one runs out.
    You may turn a timer that is still running.
  - Each timer that you turn over is one turn.
    All the turns at one moment make one move. Waiting is free.
  - You may start timing at once, or later, as a timer runs out.

  Write your steps in order, with these words:
    turn A       turn timer A over (you may name several timers)
    wait for A   wait until timer A runs out
    start, stop  start and stop timing
  """

pub fn with_tool(scene: fn()) {
  scenarios.run(main, autostart: false, files: [("ada.txt", classic)], scene)
}

pub fn last_line(result: CommandResult) -> (Int, Text) {
  (result.exit_code, result.stdout.lines().last() else "")
}

pub table Input | title: Str {
  answer        | "the answer"
  class_file    | "the class file"
}

// Expects nothing to be marked, and a message that gives the line and says what to do about it.
pub fn expect_refusal(result: CommandResult, input: Input, line_number: Int, advice: Str) {
  expect (result.exit_code, result.stdout) == (2, "")
  expect result.stderr.starts_with("sandtimer: line {line_number} of {input.title}: ")
  expect result.stderr.contains(advice)
}
