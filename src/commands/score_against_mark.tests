// Compares what `score` prints for generated classes with what `mark` prints for each answer.
import server/scenarios { CommandResult, run_command }
import ../answers
import ../helpers { classic }
import ../main { score_three, with_tool }
import ../printed { read_rows }

// Pieces of answers to the sheet of `score_three`: right, wasteful, wrong, empty and refused.
const answer_pieces: List<Text> = [
  "turn A B, wait, start, wait",
  "1. turn A B\n2. wait, turn A\n3. wait, start, wait",
  classic,
  "turn A",
  "wait 1:00",
  "",
  "# Name Cy",
  "#2",
  "a timer",
  "\u{feff}stop",
]

type Piece = Int where 0 <= it < 10
type Ending = Int where 0 <= it < 3
type PuzzleNumber = Int where 1 <= it <= 3
data Written { puzzle: PuzzleNumber, pieces: List<(Piece, Ending)> } where pieces.size <= 3
type Script = List<Written> where it.size <= 4

// Returns the cell and the part of the pupil's page that README.md describes, given what `mark`
// makes of the answer alone.
fn expected_score(puzzle: PuzzleNumber, answer: Str, heading_line: Int) -> (Text, Text) {
  (target, turns) = [(3, 2), (1, 3), (9, 5)][puzzle - 1]
  result = run_command("mark 4 7 -m 4 -t {target}", input: answer)
  if result.exit_code == 2 {
    message = result.stderr.trim_prefix("sandtimer: line ")
    (line, some(reason)) = message.cut_text(" of the answer: ") else panic("no line was given")
    line_number = line.to_int() else panic("a line has a number")
    return ("?", "Not marked: line {heading_line + line_number - 1}: {reason}")
  }

  if answers.parse(answer, 2).is_empty() { return ("-", "No answer\n") }
  if result.exit_code == 1 { return ("0", "0 points\n{result.stdout}") }
  if result.stdout.contains(" in {turns} turns ") { return ("2", "2 points\n{result.stdout}") }
  ("1", "1 point\n{result.stdout}")
}

test "each pupil's row and page have what mark makes of each answer alone" (scripts: [Script; 2])
    with scenarios {
  with_tool(() => {
    var input = "", line_number = 1, expected = List<List<(Text, Text)>>()
    for index, script in scripts {
      input.add("Name: P{index}\n")
      line_number += 1

      var scores = List<(Text, Text)>.filled(3, ("-", "No answer\n")), answered = Set<Int>()
      for written in script {
        if answered.has(written.puzzle) { continue }
        answered.add(written.puzzle)

        // A first step number that came after a step would have the whole file refused.
        numbered_at =
          written.pieces.find_where(((piece, _)) => answer_pieces[piece].starts_with("1."))
        var answer = if numbered_at is some(1..) { "1. " } else { "" }
        heading_line = line_number
        for (piece, ending) in written.pieces {
          answer.add("{answer_pieces[piece]} {["\r\n", "\r", "\u{2028}"][ending]}")
          line_number += answer_pieces[piece].count("\n") + 1
        }

        scores[written.puzzle - 1] = expected_score(written.puzzle, answer, heading_line)
        input.add("Puzzle {written.puzzle}:{answer} \n")
        line_number += 1
      }

      expected.push(scores)
    }

    table_run = run_command(score_three, input: input)
    expect (table_run.exit_code == 5) == expected.any(scores => scores.any(score => score.0 == "?"))
    for index, scores in expected {
      cells = scores.map(score => copy score.0)
      doubt = if cells.has("?") { "?" } else { "" }
      total = "{cells.filter_map(cell => cell.to_int()).sum()}{doubt}"
      expect read_rows(table_run.stdout)[4 + index] == "P{index} {cells.join(" ")} {total}"

      parts = List.filled_by(3, at => "Puzzle {at + 1}: {scores[at].1}\n").join("")
      expect run_command("{score_three} --pupil P{index}", input: input) == CommandResult {
        exit_code: if cells.has("?") { 5 } else { 0 },
        stdout: "Name: P{index}\n\n{parts}Total: {total} out of 6\n",
      }
    }
  })
}
