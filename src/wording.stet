// What an answer says, word by word, as README.md describes it. `answers.parse` is proved against
// this. None of it runs, and it shares no list of words with the code that it judges.
import unicode
import ./answers { Action }
import ./times

// One thing that an answer says. Each step is a verb, and then the timers or the time that it
// names.
pub spec type Term = turn | wait | start | stop | timer(Int) | length(Int) | unknown

// Says whether a character is some kind of space, or can't be seen, and doesn't end a line.
pub spec fn counts_as_space(c: Char) -> Bool {
  if c is '\n'..='\r' | '\u{85}' | '\u{2028}' | '\u{2029}' { return false }

  c.is_space()
    or c is '\u{0}'..='\u{1f}' | '\u{7f}'..='\u{9f}'
    or unicode.is_default_ignorable(c)
    or c is '\u{2800}' | '\u{fff9}'..='\u{fffb}' | '\u{13430}'..='\u{1343f}'
}

pub spec fn spaced(text: Str) -> Text {
  Text.from_chars(text.char_list().map(c => if counts_as_space(c) { ' ' } else { c }))
}

// Splits an answer at each of Unicode's line endings.
pub spec fn lines_in(text: Str) -> List<Str> {
  text.trim_prefix("\u{feff}")
    .replace("\r\n", "\n")
    .replace("\r", "\n")
    .replace("\u{b}", "\n")
    .replace("\u{c}", "\n")
    .replace("\u{85}", "\n")
    .replace("\u{2028}", "\n")
    .replace("\u{2029}", "\n")
    .lines()
}

// Returns the words on some lines, in lower case. A "#" that has a number after it is a word too.
pub spec fn words_in(lines: [Str]) -> List<List<u8>> { lines.flat_map(line => words_on(line)) }

pub spec fn words_on(line: [u8]) -> List<List<u8>> {
  body = after_number(line[..line.find_or_end('#')])
  words = body.lower_ascii()
    .split_where(byte => byte is ' ' | ',' | ';' | '.')
    .filter(word => word.size > 0)
  if has_hash_number(line) { words + ["#".bytes] } else { words }
}

// Says whether a line's first "#" has a digit just after it, and so may not begin a comment.
pub spec fn has_hash_number(line: [u8]) -> Bool {
  after = line.find_or_end('#') + 1
  after < line.size and '0' <= line[after] <= '9'
}

pub proof fn keeps_each_hash(lines: [Str]) {
  claim if lines.any(line => has_hash_number(line)) { words_in(lines).has("#".bytes) }
}

// Leaves out a number that begins a line, if a full stop or a bracket follows it.
pub spec fn after_number(line: [u8]) -> [u8] {
  end = line.find_where(byte => byte is '.' | ')') else return line
  if is_number(line[..end].trim()) { line[end + 1..] } else { line }
}

// Returns the number that `after_number` leaves out of a line, before any comment.
pub spec fn step_number(line: [u8]) -> Int? {
  body = line[..line.find_or_end('#')]
  digits = body[..try body.find_where(byte => byte is '.' | ')')].trim()
  if is_number(digits) { value_of_digits(digits, 10) } else { none }
}

// Says whether an answer's first step number, if it has any, is 1 and has nothing said before it.
pub spec fn is_numbered_from_one(text: Str) -> Bool {
  lines = lines_in(spaced(text))
  first = lines.find_where(line => step_number(line) is not none) else return true
  step_number(lines[first]) == 1 and every word in words_in(lines[..first]) { says_nothing(word) }
}

spec fn is_number(text: [u8]) -> Bool {
  text.size > 0
    and (every byte in text { '0' <= byte <= '9' })
    and value_of_digits(text, 10) < 1 << 64
}

pub spec fn terms_in(words: [List<u8>], timer_count: Int) -> List<Term> {
  words.flat_map(word => meaning(word, timer_count))
}

pub spec fn meaning(word: [u8], timer_count: Int) -> List<Term> {
  if word == "turn" or word == "flip" { return [:turn] }
  if word == "wait" { return [:wait] }
  if word == "start" { return [:start] }
  if word == "stop" { return [:stop] }
  if word == "a" or word == "A" { return [:timer(0)] }
  if word == "b" or word == "B" { return [:timer(1)] }
  if word == "c" or word == "C" { return [:timer(2)] }
  if word == "all" or (word == "both" and timer_count == 2) {
    return range_list(0, timer_count).map(timer => Term.timer(timer))
  }

  if says_nothing(word) { return [] }
  if word.has(':') and times.seconds_in(word) is some(seconds) {
    [:length(seconds)]
  } else {
    [:unknown]
  }
}

pub spec fn says_nothing(word: [u8]) -> Bool {
  word == "and"
    or word == "then"
    or word == "the"
    or word == "timer"
    or word == "timers"
    or word == "over"
    or word == "for"
    or word == "until"
    or word == "to"
    or word == "run"
    or word == "runs"
    or word == "out"
    or word == "timing"
}

// No two answers have the same terms, since each step begins with its only verb.
pub spec fn terms_of(answer: [Action]) -> List<Term> {
  answer.flat_map(action => step_terms(action))
}

pub spec fn step_terms(action: Action) -> List<Term> {
  match action {
    :turn(timers) => [Term.turn] + timers.map(timer => Term.timer(timer))
    :wait => [:wait]
    :wait_for(timer) => [:wait, :timer(timer)]
    :wait_time(time) => [:wait, :length(time.seconds)]
    :start => [:start]
    :stop => [:stop]
  }
}

// Says whether an answer names only timers that are there, starts the timing once at most, and has
// nothing after "stop".
pub spec fn is_well_formed(answer: [Action], timer_count: Int) -> Bool {
  every index, action in answer {
    names_real_timers(action, timer_count)
      and (action is not :start or not answer[..index].has(:start))
      and (action is not :stop or index == answer.size - 1)
  }
}

pub spec fn names_real_timers(action: Action, timer_count: Int) -> Bool {
  match action {
    :turn(timers) => timers.size > 0 and every timer in timers { timer < timer_count }
    :wait_for(timer) => timer < timer_count
    :wait | :wait_time(_) | :start | :stop => true
  }
}

// Says whether the words have none of these: "until", "run", "runs" or "out" outside a wait, an
// "a timer" that could be any timer, "timer" or "timers" in a start step, and a "#" before a digit.
pub spec fn is_clear(words: [List<u8>]) -> Bool {
  every at, word in words {
    (not is_about_running_out(word) or ends_in_a_wait(words[..at]))
      and not is_any_timer(words, at)
      and not starts_a_timer(words, at)
      and word != "#"
  }
}

spec fn is_verb(word: [u8]) -> Bool {
  word == "turn" or word == "flip" or word == "wait" or word == "start" or word == "stop"
}

spec fn is_about_running_out(word: [u8]) -> Bool {
  word == "until" or word == "run" or word == "runs" or word == "out"
}

// Says whether the last verb is "wait".
pub spec fn ends_in_a_wait(words: [List<u8>]) -> Bool {
  last = words.last() else return false
  if is_verb(last) { last == "wait" } else { ends_in_a_wait(words[..words.size - 1]) }
}

spec fn is_any_timer(words: [List<u8>], at: Int) -> Bool {
  0 <= at < words.size - 1
    and words[at] == "a"
    and words[at + 1] == "timer"
    and (at == 0 or (words[at - 1] != "the" and words[at - 1] != "timer"))
}

// Says whether a "start" step begins here, and has the word "timer" or "timers" in it.
spec fn starts_a_timer(words: [List<u8>], at: Int) -> Bool {
  0 <= at < words.size and words[at] == "start" and any later in at + 1..words.size {
    (words[later] == "timer" or words[later] == "timers")
      and every between in at + 1..later { not is_verb(words[between]) }
  }
}
