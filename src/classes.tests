import ./answers
import ./helpers { LineEnd, Space, respaced }

// Returns each answer as (name, puzzle, line number, text).
fn answers_in(text: Str) -> List<(Text, Int, Int, Text)> {
  parse(text, puzzle_count: 3).flat_map(pupil => {
    pupil.answers.map((number, answer) => {
      (copy pupil.name, number, answer.line_number, copy answer.text.trim_end())
    })
  })
}

fn names_in(text: Str) -> List<Text> { parse(text, puzzle_count: 3).map(pupil => copy pupil.name) }

fn complaint(text: Str) -> Text {
  _ = parse(text, puzzle_count: 3) catch e { return "{e.line_number}: {e.reason}" }
  "none"
}

test "an answer runs from its colon to the next heading" {
  text = """
    # Logic club

    Name: Ada
    Puzzle 3: turn A, wait 4:00
    # Name Cy

    and Puzzle 2 stop
    PUZZLE 01:wait
    Name: Ben
    Puzzle 3:
    turn B
    """
  expect answers_in(text) == [
    ("Ada", 3, 4, " turn A, wait 4:00\n# Name Cy\n\nand Puzzle 2 stop"),
    ("Ada", 1, 8, "wait"),
    ("Ben", 3, 10, "\nturn B"),
  ]
}

test "a name is the rest of its line, trimmed, and only the very same name is a repeat" {
  expect names_in("\u{feff}NAME:\t Mary  Anne\u{a0}\nname:Zoë: 4B # late\nName: Ada\nName: ada")
    == ["Mary  Anne", "Zoë: 4B # late", "Ada", "ada"]
}

test "names that only look alike are different" {
  names: List<Text> = [
    "Zo\u{eb}",
    "Zoe\u{308}",
    "Zo\u{eb}\u{200f}",
    "Zo\u{eb} B",
    "Zo\u{eb}\u{a0}B",
  ]
  expect names_in(names.map(name => "Name: {name}\n").join("")) == names
}

test "no space or unseen character hides a heading" {
  lead = each("  ", "\t", "\u{a0}", "\u{3000}", "\u{feff}", " \u{200b} ")
  expect answers_in("Name: Ada\nPuzzle 1:stop\n{lead}Name: Ben\n{lead}Puzzle 2:wait")
    == [("Ada", 1, 2, "stop"), ("Ben", 2, 4, "wait")]
}

// Lines with spaces wherever they might matter, though not in a name.
const spaced_lines: List<Text> = [
  " Name:Ben",
  "Name :Cy",
  "  Puzzle 2: turn A B",
  "Puzzle 3: ",
  "Puzzle  3:",
  "Puzzle 3 :",
  " ",
  " # 3 Ada",
  "# as in puzzle 2: wait",
  " 1 . wait for B ",
  " 2) start , wait 4:00",
  "turn a timer",
  "wait #2",
  "tu rn A",
]

// Returns the mistake in a class file, or else each answer's steps or mistake.
fn reading(text: Str) -> List<Text> {
  found = answers_in(text) catch e { return ["refused at {e.line_number}: {e.reason}"] }
  found.map(((name, number, _, answer)) => {
    steps = "{answers.parse(answer, 2)}" catch e { "{e.line_number}: {e.reason}" }
    "{name}, {number}: {steps}"
  })
}

test "swapping spaces for other spaces or unseen characters changes nothing" (
  picks: [u8; 3],
  spaces: [Space; 5],
) {
  lines = picks.map(pick => spaced_lines[Int(pick) % spaced_lines.size])
  text = "Name:Ada\nPuzzle 1:\n{each(spaced_lines)}\n{lines.join("\n")}"
  expect reading(respaced(text, spaces)) == reading(text)
}

test "lines end as they do in an answer" {
  end = each(LineEnd.all).text
  expect answers_in("# club{end}Name: Ada{end}{end}Puzzle 1:# hm{end}wait{end}Puzzle 2:stop{end}")
    == [("Ada", 1, 4, "# hm\nwait"), ("Ada", 2, 6, "stop")]
}

test "a heading in any other form is refused, even inside an answer" {
  heading = each(
    "Name Ben",
    "Name",
    "Names: Ben",
    "Name : Ben",
    "name 2: Ben",
    "Puzzle 2",
    "Puzzle 2. wait 4:00",
    "Puzzle: wait",
    "Puzzle :",
    "Puzzle2:",
    "Puzzle  2:",
    "Puzzle 2 :",
    "Puzzle #2:",
    "Puzzle +2:",
    "Puzzle -2:",
    "Puzzle 2a:",
    "Puzzle two:",
    "puzzled: wait",
    "Puzzle 99999999999999999999:",
  )
  expect complaint("Name: Ada\nPuzzle 1: turn A\n{heading}\nwait")
    == "3: write a heading as in \"Name: Ada\" or \"Puzzle 1:\""
}

test "a heading is refused wherever else it is on a line" (spaces: [Space; 3]) {
  reason = "\"Name:\" and \"Puzzle N:\" can only begin a line, and can't be in a comment or a name"
  leads = ["#", "# ", "##", "1. ", "wait, ", "sur", "é", "Name: Ben", "Name:", "Puzzle 2: # guess"]
  headings = ["Name:", "nAME:", "Puzzle 3:", "PUZZLE 03:", "puzzle 99999999999999999999:"]
  above = each("", "Puzzle 1: stop")
  for lead in leads {
    for heading in headings {
      line = respaced("{lead}{heading} wait", spaces)
      expect (line, complaint("Name: Ada\n{above}\n{line}\nName:")) == (line, "3: {reason}")
    }
  }
}

// The claims on `parse` would all hold if it refused every file.
test "what only resembles a heading may be in a comment or a name" {
  words = each(
    "puzzle 2 was hard",
    "my name is: Cy",
    "names:",
    "name :",
    "puzzle:",
    "puzzle :",
    "puzzle2:",
    "puzzle  2:",
    "puzzle 2 :",
    "puzzle 2a:",
    "puzzle 2",
  )
  expect names_in("# {words}\nName: Ada {words}\nPuzzle 1: wait # {words}") == ["Ada {words}"]
}

// What a line of an answer may have after any step number.
table Content | text: Str          | has_step: Bool {
  nothing     | ""                 | false
  comment     | " # 2. turn A"     | false
  fillers     | " And then,"       | false
  step        | " turn A. 2. wait" | true
  unreadable  | " spin A"          | true
  hash_number | " #2"              | true
}

type StepNumber = Int where 0 <= it <= 3
data AnswerLine { number: StepNumber?, is_bracketed: Bool, content: Content }

test "a file is refused at an answer's first step number, unless that's a 1 before every step" (
  lines: List<AnswerLine>,
  spaces: [Space; 3],
) {
  var answer = ""
  for line in lines {
    if line.number is some(number) {
      answer.add(" {number}{if line.is_bracketed { ")" } else { " ." }}")
    }

    answer.add("{line.content.text}\n")
  }

  text = "Name: Ada\nPuzzle 3: 1. wait\nPuzzle 1:{respaced(answer, spaces)}\nPuzzle 2:\n01. wait"
  if lines.find_where(line => line.number is not none) is some(first)
      and (lines[first].number != 1 or lines[..first].any(line => line.content.has_step)) {
    expect complaint(text).starts_with("{first + 3}: an answer's step numbers have to begin with 1")
  } else {
    expect complaint(text) == "none"
  }
}

test "a step number is reported in its turn among the other mistakes" {
  mistakes = ["2. wait", "# Name: Ben", "Name Ben", "Puzzle 4: 2. wait", "Puzzle 1:"]
  expect complaint("Name: Ada\nPuzzle 1: stop\n{each(mistakes)}\n{each(mistakes)}")
    .starts_with("3: ")
  expect complaint("Name: Ada\nPuzzle 4:\n2. wait").starts_with("2: puzzle 4")
}

test "says where each other mistake is" {
  expect complaint("Name: Ada\nName:{each("", " \t", "\u{a0}")}") == "2: the name is empty"
  expect complaint("Name: Ada\nName: Ben\nname:Ada ") == "3: there's already a pupil called \"Ada\""
  expect complaint("Name: Ada\nPuzzle 1:\nPuzzle 2:\nPuzzle 01: wait")
    == "4: \"Ada\" has already answered puzzle 1"
  expect complaint("Name: Ada\nPuzzle 0:") == "2: puzzle 0 isn't on the sheet, which has 3 puzzles"
  expect complaint("Name: Ada\nPuzzle 4:") == "2: puzzle 4 isn't on the sheet, which has 3 puzzles"
  expect complaint("\nPuzzle 1:\nName: Ada") == "2: a name has to come first, as in: Name: Ada"
}

test "only blank lines and comments may be outside an answer" {
  before = each("\n\n\n", "# club\nName: Ada\n\n", "Name: Ada\nPuzzle 1: wait\nName: Ben\n")
  expect complaint("{before}{each("", " \t", "#", "  # 3 Ada", "##3", "#Name Cy")}\n") == "none"
  expect complaint("{before}{each("wait", "#1 turn B", " #3 Ada", "1.", ",", "the # end")}\n")
    == "4: this isn't part of an answer. Begin one as in: Puzzle 1:"
}

test "of several mistakes, the first is the one reported" {
  mistakes = ["Name:", "Name: Ada", "Name Ben", "Puzzle 4:", "wait"]
  expect complaint("Name: Ada\n{each(mistakes)}\n{each(mistakes)}").starts_with("2: ")
}

test "no text makes it panic" (text: Text) {
  _ = complaint(each("", "Name:", "Name: Ada\nPuzzle ", "Name: Ada\nPuzzle 1:") + text)
}
