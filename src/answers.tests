import ./helpers { LineEnd, space_ranges }
import ./words { filler_words }

fn tidied(text: Str, timer_count: Int = 2) -> Text {
  parse(text, timer_count).map(action => action.written()).join(", ")
}

fn complaint(text: Str, timer_count: Int = 2) -> Text {
  _ = parse(text, timer_count) catch e { return "{e.line_number}: {e.reason}" }
  "none"
}

test "reads each action" {
  expect parse("turn A B, wait, start, wait for B, wait 2:30, stop", 2)
    == [:turn([0, 1]), :wait, :start, :wait_for(1), :wait_time(Time { seconds: 150 }), :stop]
}

test "reads an answer as a pupil might write it" {
  text = "\u{feff}# Ada\r\n1. Turn both timers over.\r\n\r\n"
    + "2) Wait until A runs out, then start timing and flip a, b  # early!\r\n"
    + " 10. wait for 4:00; STOP timing"
  expect tidied(text) == "turn A B, wait for A, start, turn A B, wait 4:00, stop"
  expect tidied("wait for B to run out") == "wait for B"
  expect tidied("Then wait for 4:00 and then stop") == "wait 4:00, stop"
  expect tidied("turn all", 3) == "turn A B C"
  expect tidied("# I give up\n") == ""
}

test "says which line it can't read, and why" {
  expect complaint("turn A\n\nshake B") == "3: expected a timer (A, B), but found \"shake\""
  expect complaint("shake B") == "1: expected turn, wait, start or stop, but found \"shake\""
  expect complaint("turn C") == "1: expected a timer (A, B), but found \"c\""
  expect complaint("turn both", 3) == "1: expected a timer (A, B, C), but found \"both\""
  expect complaint("turn A\nall") == "2: write just \"turn all\", or only letters, as in: turn A B"
  expect complaint("turn\nwait") == "1: say which timers to turn, as in: turn A B"
  expect complaint("wait for A and B") == "1: expected turn, wait, start or stop, but found \"b\""
  expect complaint("start A") == "1: expected turn, wait, start or stop, but found \"a\""
  expect complaint("start\nstart") == "2: the timing has already been started"
  expect complaint("stop\nwait") == "2: nothing can come after stop"
}

test "doesn't guess what a number means" {
  expect complaint(each("wait for 4", "wait 2.30", "wait 2:3", "wait 0:00")) != "none"
  expect complaint(each("wait until 7:00", "wait for the 7:00 timer", "wait for 7:00 to run out"))
    != "none"
  expect complaint("turn A, wait\n2.30") != "none"
}

test "a wait's words are refused in any other step, and before the first" {
  word = each("until", "run", "runs", "OUT")
  before = each("", "A", "turn A", "flip", "wait, turn B", "wait for A, start", "wait, stop")
  expect complaint("{before}\n{word}\nout, wait")
    == "2: \"{word.lower_ascii()}\" can only be part of a wait, as in: wait for A"
  expect tidied("turn A  # {word}\nwait for B\n{word}") == "turn A, wait for B"
  expect tidied("wait\n{each("until", "OUT")} B") == "wait for B"
}

test "\"a timer\" is refused outside a start, at the line of its \"a\"" {
  before = each("", "turn", "turn B and", "wait for", "stop", "wait for  # the")
  words = each("a timer", "A TIMER", "A, timer B", "a  # which?\n\n3. timer")
  expect complaint("{before}\n{words}")
    == "2: \"a timer\" could mean any timer. Give just its letter, as in: turn A, or: wait for A"
  expect complaint("a timer").starts_with("1: \"a timer\"")
}

test "\"a timer\" is read after \"the\" or \"timer\"" {
  expect tidied(each("turn the A timer", "turn THE\na timer")) == "turn A"
  expect tidied(each("turn timer A, timer B", "turn A and timer B")) == "turn A B"
}

test "a start that speaks of a timer is refused at that word's line, whatever else is in it" {
  lead = each("", "the", "timing.", "a", "A,", "both", "to run the", "a  # which?")
  word = each("timer", "TIMERS")
  expect complaint("turn A\nStart {lead}\n\n3. {word} {each("", "B")}\nwait", each(1..=3))
    == "4: \"start\" with \"{word.lower_ascii()}\" could mean turning or timing. "
      + "Say which, as in: turn A, or: start timing"
}

test "a timer that's spoken of outside a start doesn't make it unclear" {
  expect tidied("turn the timer A, start # the timer\nwait for the timer, stop the timer", 1)
    == "turn A, start, wait, stop"
}

test "a line is refused if any digit comes straight after its first \"#\"" {
  before = each("", " ", "2. ", "wait", "turn A and ", "stop ")
  expect complaint("turn B\n{before}#{each(0..=9)}{each("", " Ada", ":00 # late")}\nwait")
    == "2: \"#\" before a digit could be a step, a timer or a comment. Number steps and name timers "
      + "as in: 2. wait for A, or begin a comment with a space, as in: # 3 Ada"
}

test "any other \"#\" begins a comment" {
  comment = each("#", "# 3", "#\t3", "##3", "#/", "#:", "#-3", "#\u{ff13}", "#Ada #3")
  expect tidied("turn B {comment}\n2. wait") == "turn B, wait"
}

test "of several unclear wordings, the first is the one reported" {
  expect complaint("#1 turn B\nturn a timer").starts_with("1: \"#\"")
  expect complaint("turn a timer\n#2 wait").starts_with("1: \"a timer\"")
  expect complaint("start the timers\nturn a timer").starts_with("1: \"start\"")
  expect complaint("turn a timer\nstart the timers").starts_with("1: \"a timer\"")
  expect complaint("turn a\ntimer until B runs out").starts_with("1: \"a timer\"")
  expect complaint("turn B until\na timer runs out").starts_with("1: \"until\"")
  expect complaint("turn B\nwhen A\nruns out").starts_with("3: \"runs\"")
}

test "reads back what it writes" (action: Action) {
  if action is :turn([]) {
    expect parse(action.written(), 3) fails Unreadable { .. }
  } else {
    expect parse(action.written(), 3) == [action]
  }
}

test "no text makes it panic" (text: Text) { _ = complaint(text) }

// Something that a pupil might write, and what they'd mean by it.
type Sentence {
  text: Text,
  meaning: List<Action>?,  // none if nobody could tell
  is_plain: Bool,          // whether it has to be read. Any other may be refused
}

// A way to speak of a timer.
type Name { text: Text, timer: Timer }

const timer_names: List<Name> = [
  Name { text: "A", timer: 0 },
  Name { text: "timer A", timer: 0 },
  Name { text: "the A timer", timer: 0 },
  Name { text: "b", timer: 1 },
  Name { text: "the timer B", timer: 1 },
  Name { text: "B timer", timer: 1 },
]

// These don't say which timer.
const vague_names: List<Text> = ["a timer", "A TIMER", "one timer", "either timer"]

fn plain(text: Str, take meaning: List<Action>) -> Sentence {
  Sentence { text, meaning, is_plain: true }
}

fn loose(text: Str, take meaning: List<Action>?) -> Sentence {
  Sentence { text, meaning, is_plain: false }
}

// Returns what the two mean together.
fn Sentence.followed_by(self, next: Sentence) -> List<Action>? {
  (try @meaning) + (try next.meaning)
}

fn sentences() -> List<Sentence> {
  var all: List<Sentence> = [plain("", []), plain("Then turn both over", [:turn([0, 1])])]
  for name in timer_names {
    turn = Action.turn([name.timer])
    wait = Action.wait_for(name.timer)
    all.append([
      plain("Turn {name.text}", [turn]),
      plain("Flip {name.text} over and wait until B runs out", [turn, :wait_for(1)]),
      plain("Wait for {name.text}", [wait]),
      plain("Wait for {name.text} to run out", [wait]),
      plain("Wait. Then {name.text} runs out", [wait]),
      loose("Then {name.text} runs out", [wait]),
      loose("Until {name.text} runs out, wait", [wait]),
      loose("Run {name.text}", [turn]),
      loose("Start {name.text}", [turn]),
      loose("Turn A until {name.text}", [:turn([0]), wait]),
      loose("Flip B for {name.text} to run out", [:turn([1]), wait]),
      loose("Turn {name.text} until the timer runs out", [turn, wait]),
    ])
  }

  for name in vague_names {
    all.append([
      loose("Turn {name} over", none),
      loose("Flip B and {name}", none),
      loose("Wait for {name}", [:wait]),
      loose("Wait until {name} runs out", [:wait]),
      loose("Wait. {name} runs out", [:wait]),
      loose("{name} runs out", [:wait]),
    ])
  }

  // These mean some timer in particular, or all of them, and not just the next to run out.
  for name in ["the timer", "the timers", "timers"] {
    for lead in [
      "Wait for", "Wait until", "Wait. Then", "Wait for B and", "Start", "Start timing",
    ] {
      all.append([loose("{lead} {name}", none), loose("{lead} {name} runs out", none)])
    }
  }

  all
}

test "an answer is read as the pupil meant it, or else refused at a line that isn't plain" {
  all = sentences()
  for first in all {
    for second in all {
      text = "{first.text}.\n{second.text}."
      actions = parse(text, 2) catch e {
        expect not [first, second][e.line_number - 1].is_plain
        continue
      }

      expect (text, some(actions)) == (text, first.followed_by(second))
    }
  }
}

// These three try every word that's left out, so a new one has to be listed here or be refused.
test "a turn only takes in a timer across words that continue a list" {
  link = each(filler_words)
  text = "flip B {link} {each("A", "the A timer")}"
  if link is "and" | "then" | "the" | "timer" | "timers" | "over" {
    expect tidied(text) == "turn B A"
  } else {
    expect complaint(text) != "none"
  }
}

test "a wait only takes in a timer that it's for, or that's said to run out" {
  link = each(filler_words)
  ending = each("", "runs out")
  text = "wait {link} B {ending}"
  if link is "for" | "until" | "out" | "the" | "timer"
      or (link is "and" | "then" and ending == "runs out") {
    expect tidied(text) == "wait for B"
  } else {
    expect complaint(text) != "none"
  }
}

test "a start is only read if it can mean nothing but the timing" {
  words: List<Text> = [each(filler_words), each(filler_words)]
  text =
    "turn timer B, start {words.join(" ")}, wait for timer B, stop the {each("timer", "timers")}"
  timer_count = each(2, 3)
  if words.all(word => word is "and" | "then" | "the" | "over" | "for" | "to" | "timing") {
    expect tidied(text, timer_count) == "turn B, start, wait for B, stop"
  } else {
    expect complaint(text, timer_count) != "none"
  }
}

test "a wait is only for the next timer if it doesn't begin to say what it's for" {
  lead = each("for", "until", "for the", "until timer", "out", "to run out")
  lost_name = each("", "#2", "\n7.", "\n2)")
  expect complaint("wait {lead} {lost_name}\nstop").starts_with("1: ")
}

test "with just one timer, a wait needn't name it" {
  expect tidied(each("wait for the timer", "Wait until the timer runs out."), 1) == "wait"
  expect complaint("wait for\n7.", 1).starts_with("1: ")
}

test "README.md's examples of what isn't read as English are read as it says" {
  expect tidied("wait for a run out") == "wait for A"
  expect tidied("wait for a stop") == "wait for A, stop"
  expect tidied("turn A and the timer") == "turn A"
  expect tidied("wait\n7.") == "wait"
  expect tidied(each("wait. 8:00", "wait\n8:00")) == "wait 8:00"
}

test "a separator beside a letter that isn't ASCII doesn't cut it" {
  expect complaint("turn A,é;ß.") == "1: expected a timer (A, B), but found \"é\""
}

type TimerCount = Int where 1 <= it <= 3
type Layout = commas | semicolons | numbered | bracketed | commented

// Writes a step in words that README.md allows.
fn in_english(action: Action) -> Text {
  match action {
    :turn(timers) => "Flip {timers.map(timer => "timer {letters[timer]}").join(" and ")} over"
    :wait => "then WAIT"
    :wait_for(timer) => "Wait until the {letters[timer]} timer runs out"
    :wait_time(time) => "wait for {time}"
    :start => "Start timing"
    :stop => "Stop timing"
  }
}

// Makes an answer that has only these timers, at most one "start", and no "stop" but at its end.
fn well_formed(steps: [Action], timer_count: TimerCount) -> List<Action> {
  var answer = List<Action>()
  for index, step in steps {
    match step {
      :turn([]) => {}
      :turn(timers) => answer.push(:turn(timers.map(timer => Timer(timer % timer_count))))
      :wait_for(timer) => answer.push(:wait_for(timer % timer_count))
      :wait | :wait_time(_) => answer.push(step)
      :start => if not answer.has(:start) { answer.push(step) }
      :stop => if index == steps.size - 1 { answer.push(step) }
    }
  }

  answer
}

test "any mix of line endings gives the same steps and line numbers" (ends: List<LineEnd>) {
  var text = ""
  for index, end in ends { text.add("{index + 1}. wait # stop{end.text}") }

  expect parse(text, 2) == ends.map(_ => Action.wait)
  expect complaint("{text}turn C").starts_with("{ends.size + 1}: ")
}

test "just the spaces, unseen characters, line endings and punctuation part two words" {
  for code in 0..=0xe1000 {
    c = Char.of(u32(code)) else continue
    parts_words = space_ranges.any(((first, last)) => first <= code <= last)
      or LineEnd.all.any(end => end.text == "{c}")
      or c is ',' | ';' | '.'
    steps = tidied("wait{c}stop") catch _ { "refused" }
    expect (code, steps == "wait, stop") == (code, parts_words)
  }
}

// The claims on `parse` would all hold if it refused every answer.
test "a well-formed answer is read, however it's laid out" (
  steps: List<Action>,
  timer_count: TimerCount,
  layout: Layout,
  is_english: Bool,
) {
  answer = well_formed(steps, timer_count)
  var text = ""
  for index, action in answer {
    step = if is_english { in_english(action) } else { action.written() }
    text.add(match layout {
      :commas => "{step}, "
      :semicolons => "{step};\t"
      :numbered => "{index + 1}. {step}.\n"
      :bracketed => " {index + 1}){step}\r\n\r\n"
      :commented => "{step} # 2. turn A, stop\n"
    })
  }

  expect parse(text, timer_count) == answer
}

// Writes a step as the sheet teaches it, or in the words by which the sheet explains that.
fn as_taught(action: Action, is_explained: Bool) -> Text {
  match action {
    :turn(timers) if is_explained =>
      "turn timer {timers.map(timer => letters[timer]).join(" ")} over"
    :wait_for(timer) if is_explained => "wait until timer {letters[timer]} runs out"
    :start if is_explained => "start timing"
    :stop if is_explained => "stop timing"
    else => action.written()
  }
}

test "an answer in the words that the sheet teaches is read" (
  steps: List<Action>,
  timer_count: TimerCount,
  is_explained: [Bool; 4],
) {
  answer = well_formed(steps, timer_count)
  written = List.filled_by(answer.size, at => as_taught(answer[at], is_explained[at % 4]))
  expect parse(written.join(each(" ", ", ", "\n")), timer_count) == answer
}

// A pupil may write "#" for "number", of a step or of a timer, as well as to begin a comment.
type HashUse = unused | comment | step_number | timer_number

test "an answer that has a \"#\" is read in full, or refused where it first stands for a number" (
  steps: List<Action>,
  hash_uses: [HashUse; 4],
  end: LineEnd,
) {
  answer = well_formed(steps, 3)
  var text = "", numbered_lines = List<Int>()
  for index, action in answer {
    step = action.written()
    line = match hash_uses[index % 4] {
      :unused => step
      :comment => "{step} # {index + 1}, not #{index}"
      :step_number => "#{index + 1} {step}"
      :timer_number => step.replace("A", "#1").replace("B", "#2").replace("C", "#3")
    }

    if not line.starts_with(step) { numbered_lines.push(index + 1) }
    text.add("{line}{end.text}")
  }

  if numbered_lines.first() is some(line_number) {
    expect complaint(text, 3).starts_with("{line_number}: ")
  } else {
    expect parse(text, 3) == answer
  }
}
