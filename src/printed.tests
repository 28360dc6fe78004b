// Reads back what the program has printed, as a teacher would.

// One puzzle on a sheet or its key.
pub data Question {
  heading: Text,  // the grade that it comes under
  line: Text,     // as in: 2. Measure 1:00. It can be done in 3 turns.
  time: Text,
  seconds: Int,
  turns: Int,
  steps: Text,  // the key's, or empty on a sheet
}

// Returns the puzzles in order, and expects them to be numbered from 1.
pub fn read_questions(page: Str) -> List<Question> {
  var questions = List<Question>(), heading = ""
  for paragraph in page.split_text("\n\n") {
    (line, rest) = paragraph.cut('\n')
    below = rest else ""
    if below.starts_with("---") { heading = line }

    [number, "Measure", target, "It", .., turns, _] = line.words().list()[..] else continue
    expect number == "{questions.size + 1}."
    time = target.trim_suffix(".")
    questions.push(Question {
      heading,
      line,
      time,
      seconds: read_time(time),
      turns: read_number(turns),
      steps: below.trim_suffix("\n"),
    })
  }

  questions
}

// Returns a class file in which a pupil called Key has handed in each of these keys.
pub fn handed_in(keys: [Question]) -> Text {
  var class = "Name: Key\n"
  for index, key in keys { class.add("Puzzle {index + 1}: {key.steps}\n") }
  class
}

// Returns a page's lines, with just one space between the cells of a table.
pub fn read_rows(page: Str) -> List<Text> {
  page.lines().map(line => line.words().list().join(" "))
}

pub fn read_time(text: Str) -> Int {
  (minutes, some(seconds)) = text.cut(':') else panic("a time has a colon")
  expect seconds.size == 2 and read_number(seconds) < 60
  read_number(minutes) * 60 + read_number(seconds)
}

pub fn read_number(text: Str) -> Int { text.to_int() else panic("a number was expected") }
