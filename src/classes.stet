// Class files, which have each pupil's name and then their answers to a worksheet.
import unicode
import ./characters
import ./wording
import ./words { Unreadable, is_comment, split_words, step_number, texts }

// What a pupil wrote for one puzzle, from the colon of its heading up to the next heading.
pub data Answer { line_number: Int, text: Text }

// Turns a line number within an answer into the class file's. The answer's line 1 is the rest of
// its heading's line.
pub fn Answer.line_in_file(self, line_in_answer: Int) -> Int { @line_number + line_in_answer - 1 }

pub data Pupil {
  name: Text,
  answers: Map<Int, Answer>,  // by the puzzle's number
}

const digits = ascii_set("0123456789")

// "name:", or "puzzle N:" with the digits of its number.
type Heading = name | puzzle([u8])

type Line =
  | name(Text)
  | puzzle(Int, Text)  // its number, and what follows the colon
  | bad_heading
  | stray_heading  // one that doesn't begin the line
  | blank          // or just a comment
  | writing

// Reads the pupils in order, for a sheet of this many puzzles, or fails at the first mistake. Of
// an answer it checks only the first step number, so one that can't be read is no mistake here.
pub fn parse(text: Str, puzzle_count: Int) -> List<Pupil> {
  spec written = wording.lines_in(text)

  // No pupil, answer or line of writing is dropped, or goes to anyone else.
  claim if succeeds {
    every at in 0..written.size { is_kept(written, at, result) }
  }

  // No pupil or answer is made up, and each answer is to a puzzle on the sheet.
  claim if succeeds { result.size == count_names(written) }
  claim if succeeds { has_only_own_answers(result, written, puzzle_count) }

  // Each "Name:" and "Puzzle N:" is its line's heading, and so is kept as above.
  claim if succeeds {
    every line in written { hides_no_heading(line) }
  }

  // No answer has a first step number that could be the number of another puzzle's answer.
  claim if succeeds {
    every pupil in result {
      every _, answer in pupil.answers { wording.is_numbered_from_one(answer.text) }
    }
  }

  // The spaces stay as they were written, since those in a name are part of it.
  plain = characters.with_plain_endings(text)
  lines = plain.lines()

  var pupils = List<Pupil>(), names = Set<Text>(), is_in_answer = false
  for at, line in lines {
    invariant pupils.size == count_names(lines[..at])
    invariant is_in_answer == ends_in_an_answer(lines[..at])
    invariant every done in 0..at { is_kept(lines, done, pupils) }
    invariant has_only_own_answers(pupils, lines, puzzle_count)

    spec earlier = pupils
    line_number = at + 1
    proof sees_each_heading(line)
    match classify(line) {
      :name(name) => {
        if name.is_empty() { fail mistake(line_number, "the name is empty") }
        if names.has(name) {
          fail mistake(line_number, "there's already a pupil called \"{name}\"")
        }

        names.add(name)
        pupils.push(Pupil { name, answers: Map() })
        proof adding_a_pupil(lines, at, earlier, pupils, puzzle_count)
        is_in_answer = false
      }
      :puzzle(number, first_line) => {
        edit pupil =
          pupils.last() else fail mistake(line_number, "a name has to come first, as in: Name: Ada")
        answer = Answer { line_number, text: up_to_next_heading(first_line, lines[at + 1..]) }
        pupil.expect_can_answer(number, puzzle_count, line_number)
        answer.expect_numbered_from_one()
        pupil.answers[number] = answer
        proof adding_an_answer(lines, at, earlier, pupils, number, puzzle_count)
        is_in_answer = true
      }
      :bad_heading => {
        fail mistake(line_number, "write a heading as in \"Name: Ada\" or \"Puzzle 1:\"")
      }
      :stray_heading => fail mistake(
        line_number,
        "\"Name:\" and \"Puzzle N:\" can only begin a line, and can't be in a comment or a name",
      )
      :blank => {}
      :writing => if not is_in_answer {
        fail mistake(line_number, "this isn't part of an answer. Begin one as in: Puzzle 1:")
      }
    }
  }

  pupils
}

// Fails unless the puzzle is on the sheet, and the pupil has yet to answer it.
fn Pupil.expect_can_answer(self, number: Int, puzzle_count: Int, line_number: Int) {
  if not (1 <= number <= puzzle_count) {
    puzzles = puzzle_count.with_noun("puzzle", "puzzles")
    fail mistake(line_number, "puzzle {number} isn't on the sheet, which has {puzzles}")
  }

  if @answers.has(number) {
    fail mistake(line_number, "\"{@name}\" has already answered puzzle {number}")
  }
}

// The sheet numbers its puzzles as a pupil numbers steps, so a step number that's out of place may
// begin another puzzle's answer.
fn Answer.expect_numbered_from_one(self) {
  line_number = misnumbered_line(@text) else return
  fail mistake(
    @line_in_file(line_number),
    "an answer's step numbers have to begin with 1, before any step. "
      + "If this begins another puzzle, head it as in: Puzzle 2:",
  )
}

// Returns the line of an answer's first step number, unless that's a 1 that comes before every
// step. A word that can't be read counts as a step, since it may have been meant as one.
fn misnumbered_line(text: Str) -> Int? {
  claim (result is none) == wording.is_numbered_from_one(text)

  plain = characters.cleaned(text)
  lines = plain.lines()
  first = try lines.find_where(line => step_number(line) is not none)
  words = split_words(lines[..first])
  prove every at, word in words { texts(words)[at] == word.text.bytes }
  prove words.all(word => word.is_filler()) == texts(words).all(word => wording.says_nothing(word))
  if step_number(lines[first]) == 1 and words.all(word => word.is_filler()) { return none }
  first + 1
}

fn up_to_next_heading(first_line: Str, later: [Str]) -> Text {
  claim is_whole(result, first_line, later)

  end = later.find_where(line => classify(line).is_heading()) else later.size
  first_line + "\n" + later[..end].join("\n")
}

fn mistake(line_number: Int, reason: Str) -> Unreadable { Unreadable { line_number, reason } }

fn Line.is_heading(self) -> Bool { self is not :blank | :writing }

fn classify(line: Str) -> Line {
  // If something unseen could hide a name, that pupil's answers would go to the pupil above.
  plain = characters.with_plain_spaces(line).lower_ascii()
  body = plain.trim_start()
  if has_later_heading(body) { return :stray_heading }

  if not body.starts_with("name") and not body.starts_with("puzzle") {
    return if body.is_empty() or is_comment(body) { :blank } else { :writing }
  }

  // What follows the colon comes from the line as it was written, since a name keeps its capitals
  // and its unseen characters.
  (_, some(rest)) = line.cut(':') else return :bad_heading
  heading = leading_heading(body) else return :bad_heading
  match heading {
    :name => :name(without_tabs(unicode.trim(rest)))
    :puzzle(numeral) => {
      number = numeral.parse_digits(10) else return :bad_heading
      :puzzle(number, rest)
    }
  }
}

// Says whether "name:" or "puzzle N:" comes anywhere but at the very beginning.
fn has_later_heading(text: [u8]) -> Bool {
  claim result == any at in 1..text.size { has_heading_at(text, at) }

  for at in 1..text.size {
    if leading_heading(text[at..]) is not none { return true }
  }

  false
}

// Returns the heading that a text begins with, given that it's in lower case and has plain spaces.
fn leading_heading(text: [u8]) -> Heading? {
  rest = text.strip_prefix("puzzle ") else {
    return if text.starts_with("name:") { :name } else { none }
  }

  end = rest.skip(0, digits)
  if end > 0 and rest.get(end) is some(':') { :puzzle(rest[..end]) } else { none }
}

// A name that's pasted from a spreadsheet has tabs between its words.
pub fn without_tabs(name: Str) -> Text { name.replace("\t", " ") }

// Says whether a line has gone to the pupil whose name was last given.
spec fn is_kept(lines: [Str], at: Int, pupils: [Pupil]) -> Bool {
  if not (0 <= at < lines.size) { return false }

  owner = pupils.get(count_names(lines[..at + 1]) - 1)
  match classify(lines[at]) {
    :name(name) => owner is some(pupil) and pupil.name == name
    :puzzle(number, _) => owner is some(pupil)
      and pupil.answers.get(number) is some(answer)
      and answer.line_number == at + 1
    :bad_heading | :stray_heading => false
    :blank => true
    :writing => ends_in_an_answer(lines[..at])
  }
}

// This looks for headings in the text itself, so it would notice one that `classify` missed.
spec fn hides_no_heading(line: Str) -> Bool {
  plain = wording.spaced(line).lower_ascii()
  every at in 0..plain.size {
    if has_heading_at(plain, at) {
      (every byte in plain.bytes[..at] { byte.is_space() })
        and classify(line) is :name(_) | :puzzle(_, _)
    }
  }
}

spec fn has_heading_at(text: [u8], at: Int) -> Bool {
  appears_at(text, "name:", at)
    or (appears_at(text, "puzzle ", at) and any colon in at + 8..text.size {
      text[colon] == ':' and every digit in at + 7..colon { '0' <= text[digit] <= '9' }
    })
}

spec fn has_only_own_answers(pupils: [Pupil], lines: [Str], puzzle_count: Int) -> Bool {
  every index, pupil in pupils {
    every number, answer in pupil.answers {
      1 <= number <= puzzle_count and is_own_answer(lines, index, number, answer)
    }
  }
}

// Says whether an answer is all that's under a heading for that puzzle, below that pupil's name.
spec fn is_own_answer(lines: [Str], pupil_index: Int, number: Int, answer: Answer) -> Bool {
  1 <= answer.line_number <= lines.size
    and count_names(lines[..answer.line_number]) == pupil_index + 1
    and classify(lines[answer.line_number - 1]) is :puzzle(headed, first_line)
    and headed == number
    and is_whole(answer.text, first_line, lines[answer.line_number..])
}

// Says whether a text has the first line and each later one, up to a heading or the end.
spec fn is_whole(text: Str, first_line: Str, later: [Str]) -> Bool {
  any end in 0..later.size + 1 {
    text == first_line + "\n" + later[..end].join("\n")
      and (every line in later[..end] { classify(line) is :blank | :writing })
      and (end == later.size or classify(later[end]) is not :blank | :writing)
  }
}

spec fn count_names(lines: [Str]) -> Int { lines.count(line => classify(line) is :name(_)) }

// Says whether the last heading is a puzzle's.
spec fn ends_in_an_answer(lines: [Str]) -> Bool {
  last = lines.last() else return false
  match classify(last) {
    :puzzle(_, _) => true
    :name(_) | :bad_heading | :stray_heading => false
    :blank | :writing => ends_in_an_answer(lines[..lines.size - 1])
  }
}

proof fn sees_each_heading(line: Str) {
  spec plain = wording.spaced(line).lower_ascii()
  spec body = plain.trim_start()
  spec indent = plain.size - body.size

  claim classify(line) is :bad_heading | :stray_heading or hides_no_heading(line)

  prove every at in 0..indent { plain[at].is_space() }
  prove every at in indent..plain.size {
    has_heading_at(plain, at) == has_heading_at(body, at - indent)
  }
}

proof fn adding_a_pupil(
  lines: [Str],
  at: Size,
  before: [Pupil],
  after: [Pupil],
  puzzle_count: Int,
) {
  require at < lines.size and after.size == before.size + 1
  require every index, pupil in before { identical(after[index], pupil) }
  require after[before.size].answers.size == 0
  require every done in 0..at { is_kept(lines, done, before) }
  require has_only_own_answers(before, lines, puzzle_count)
  claim every done in 0..at { is_kept(lines, done, after) }
  claim has_only_own_answers(after, lines, puzzle_count)
}

proof fn adding_an_answer(
  lines: [Str],
  at: Size,
  before: [Pupil],
  after: [Pupil],
  number: Int,
  puzzle_count: Int,
) {
  spec last = before.size - 1

  require at < lines.size and after.size == before.size and last >= 0
  require every index in 0..last { identical(after[index], before[index]) }
  require after[last].name == before[last].name and not before[last].answers.has(number)
  require every other: Int {
    other == number or after[last].answers.get(other) == before[last].answers.get(other)
  }

  require after[last].answers.get(number) is some(answer)
    and is_own_answer(lines, last, number, answer)
  require 1 <= number <= puzzle_count
  require every done in 0..at { is_kept(lines, done, before) }
  require has_only_own_answers(before, lines, puzzle_count)

  claim every done in 0..at { is_kept(lines, done, after) }
  claim has_only_own_answers(after, lines, puzzle_count)
}
