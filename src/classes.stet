// Class files, which have each pupil's name and then their answers to a worksheet.
import unicode
import ./answers { Unreadable }

// What a pupil wrote for one puzzle, from the colon of its heading up to the next heading.
pub data Answer { line_number: Int, text: Text }

pub data Pupil {
  line_number: Int,
  name: Text,
  answers: Map<Int, Answer>,  // by the puzzle's number
}

type Line =
  | name(Text)
  | puzzle(Int, Text)  // its number, and what follows the colon
  | bad_heading
  | blank  // or just a comment
  | writing

// Reads the pupils in order, for a sheet of this many puzzles, or fails at the first mistake. The
// answers are only set apart here, so one that can't be read is no mistake in the file.
pub fn parse(text: Str, puzzle_count: Int) -> List<Pupil> {
  plain = answers.with_plain_endings(text)
  lines = plain.lines()

  var pupils = List<Pupil>(), names = Set<Text>(), is_in_answer = false
  for at, line in lines {
    line_number = at + 1
    match classify(line) {
      :name(name) => {
        if name.is_empty() { fail mistake(line_number, "the name is empty") }
        if names.has(name) {
          fail mistake(line_number, "there's already a pupil called \"{name}\"")
        }

        names.add(name)
        pupils.push(Pupil { line_number, name, answers: Map() })
        is_in_answer = false
      }
      :puzzle(number, first_line) => {
        edit pupil =
          pupils.last() else fail mistake(line_number, "a name has to come first, as in: Name: Ada")
        answer = Answer { line_number, text: up_to_next_heading(first_line, lines[at + 1..]) }
        pupil.add(number, answer, puzzle_count)
        is_in_answer = true
      }
      :bad_heading => {
        fail mistake(line_number, "write a heading as in \"Name: Ada\" or \"Puzzle 1:\"")
      }
      :blank => {}
      :writing => if not is_in_answer {
        fail mistake(line_number, "this isn't part of an answer. Begin one as in: Puzzle 1:")
      }
    }
  }

  pupils
}

fn Pupil.add(edit self, number: Int, take answer: Answer, puzzle_count: Int) {
  if not (1 <= number <= puzzle_count) {
    puzzles = puzzle_count.with_noun("puzzle", "puzzles")
    fail mistake(answer.line_number, "puzzle {number} isn't on the sheet, which has {puzzles}")
  }

  if @answers.has(number) {
    fail mistake(answer.line_number, "\"{@name}\" has already answered puzzle {number}")
  }

  @answers[number] = answer
}

fn up_to_next_heading(first_line: Str, later: [Str]) -> Text {
  end = later.find_where(line => classify(line).is_heading()) else later.size
  first_line + "\n" + later[..end].join("\n")
}

fn mistake(line_number: Int, reason: Str) -> Unreadable { Unreadable { line_number, reason } }

fn Line.is_heading(self) -> Bool { self is :name(_) | :puzzle(_, _) | :bad_heading }

fn classify(line: Str) -> Line {
  // If something unseen could hide a name, that pupil's answers would go to the pupil above.
  (_, body) = unicode.split_prefix_where(line, c => c.is_space() or unicode.is_default_ignorable(c))
  (head, after_colon) = body.cut(':')
  label = head.lower_ascii()
  if not label.starts_with("name") and not label.starts_with("puzzle") {
    return if body.is_empty() or is_comment(body) { :blank } else { :writing }
  }

  rest = after_colon else return :bad_heading
  if label == "name" { return :name(unicode.trim(rest)) }

  digits = label.strip_prefix("puzzle ") else return :bad_heading
  number = digits.parse_digits(10) else return :bad_heading
  :puzzle(number, rest)
}

// As in an answer, "#1" may be the number of a step.
fn is_comment(text: Str) -> Bool { text.starts_with("#") and text.get(1) is not some('0'..='9') }
