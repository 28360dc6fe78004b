// Splits an answer into words, and says what kind of word each is.
import ./wording

// Why an answer or a class file couldn't be read. Such an answer is neither right nor wrong.
pub data Unreadable { line_number: Int, reason: Text }

pub data Word { text: Text, line_number: Int }

// These words only make an answer read as English.
pub const filler_words: List<Text> = [
  "and", "then", "the", "timer", "timers", "over", "for", "until", "to", "run", "runs", "out",
  "timing",
]

const separators = ascii_set(" ,;.")

pub spec fn texts(words: [Word]) -> List<List<u8>> { words.map(word => word.text.bytes) }

// Returns the words of some cleaned lines, in lower case. It leaves out comments, the numbers of
// steps and punctuation.
pub fn split_words(lines: [Str]) -> List<Word> {
  claim texts(result) == wording.words_in(lines)

  var words = List<Word>()
  for index, line in lines { add_words(edit words, line, line_number: index + 1) }

  words
}

fn add_words(edit words: List<Word>, line: Str, line_number: Int) {
  claim texts(words) == texts(old words) + wording.words_on(line)

  hash = line.find_or_end('#')
  body = cut_step_number(line[..hash]).1.lower_ascii()
  parts = body.bytes.split_where(byte => separators.has(byte))
  prove body == wording.after_number(line[..hash]).lower_ascii()
  for done, part in parts {
    invariant texts(words) == texts(old words) + parts[..done].filter(part => part.size > 0)

    if part.is_empty() { continue }
    text = part.utf8() else panic("a separator is never part of another character")
    words.push(Word { text, line_number })
  }

  // A "#" that begins no comment is kept, to be refused in order with other unclear wording.
  if hash < line.size and not is_comment(line[hash..]) {
    words.push(Word { text: "#", line_number })
  }
}

// A comment begins with "#", but "#2" may be the number of a step or of a timer.
pub fn is_comment(text: [u8]) -> Bool {
  text.starts_with("#") and text.get(1) is not some('0'..='9')
}

pub fn step_number(line: Str) -> u64? {
  claim result == wording.step_number(line)

  cut_step_number(line.cut('#').0).0
}

// Parts a line into any "3." or "3)" at its front, and the rest.
fn cut_step_number(line: Str) -> (u64?, Str) {
  claim result.1 == wording.after_number(line)

  for mark in [".", ")"] {
    if line.cut_text(mark) is (digits, some(rest)) and digits.trim().to_u64() is some(number) {
      return (number, rest)
    }
  }

  (none, line)
}

pub fn up_to_next_verb(words: [Word]) -> [Word] {
  words[..words.find_where(word => word.is_verb()) else words.size]
}

pub fn Word.unreadable(self, reason: Str) -> Unreadable {
  Unreadable { line_number: @line_number, reason }
}

pub fn Word.is_verb(self) -> Bool { @text is "turn" | "flip" | "wait" | "start" | "stop" }

pub fn Word.is_filler(self) -> Bool {
  claim result == wording.says_nothing(@text)

  filler_words.has(@text)
}

pub fn Word.means_every_timer(self, timer_count: Int) -> Bool {
  @text == "all" or (@text == "both" and timer_count == 2)
}

// The rest of this file has the kinds of filler word, which clarity.stet tells apart.

pub fn Word.joins_steps(self) -> Bool { @text is "and" | "then" }

pub fn Word.speaks_of_a_timer(self) -> Bool { @text is "timer" | "timers" }

pub fn Word.belongs_to_wait(self) -> Bool { @text is "until" | "run" | "runs" | "out" }

// As in "turn the A timer over and then B".
pub fn Word.continues_a_list(self) -> Bool {
  @text is "the" | "over" or @joins_steps() or @speaks_of_a_timer()
}

// As in "wait for the timer B", or "wait out B".
pub fn Word.links_wait_to_name(self) -> Bool { @text is "for" | "until" | "out" | "the" | "timer" }

// As in "wait for", which leaves the reader asking "for what?"
pub fn Word.calls_for_a_name(self) -> Bool {
  @text == "for" or @speaks_of_a_timer() or @belongs_to_wait()
}

// As in "wait for 4:00 and then stop".
pub fn Word.goes_with_a_length(self) -> Bool { @text == "for" or @joins_steps() }
