// Reads the steps of a written answer, such as "turn A and B, wait for A, start, wait for B, stop".
import ./characters
import ./clarity
import ./sand { Timer, letters }
import ./times { Time }
import ./wording { Term, is_well_formed, meaning, names_real_timers, step_terms, terms_of }
import ./words { Unreadable, Word, split_words, texts, up_to_next_verb }

pub type Action =
  | turn(List<Timer>)
  | wait             // until the next timer runs out
  | wait_for(Timer)  // until that timer runs out
  | wait_time(Time)
  | start  // the timing
  | stop

pub fn Action.written(self) -> Text {
  match self {
    :turn(timers) => "turn " + timers.map(timer => letters[timer]).join(" ")
    :wait => "wait"
    :wait_for(timer) => "wait for {letters[timer]}"
    :wait_time(time) => "wait {time}"
    :start => "start"
    :stop => "stop"
  }
}

// Reads an answer to a puzzle that has this many timers.
pub fn parse(text: Str, timer_count: Int) -> List<Action> {
  require 1 <= timer_count <= sand.max_timers

  spec lines = wording.lines_in(wording.spaced(text))
  spec written = wording.words_in(lines)

  // The steps are what the words say, in order, with nothing added and nothing left out.
  claim if succeeds { terms_of(result) == wording.terms_in(written, timer_count) }

  claim if succeeds { is_well_formed(result, timer_count) }
  claim if not wording.is_clear(written) { fails }

  // Nothing is left out as a comment that could be the number of a step or a timer.
  claim if succeeds {
    every line in lines { not wording.has_hash_number(line) }
  }

  plain = characters.cleaned(text)
  words = split_words(plain.lines())
  clarity.expect_clear_wording(words)
  proof wording.keeps_each_hash(lines)
  proof says_its_texts(words, timer_count)
  parse_steps(words, timer_count)
}

// Swapping spaces for other spaces or unseen characters never changes an answer's steps, or whether
// it's refused.
pub proof fn any_space_will_do(text: Str, swapped: Str, timer_count: Int) {
  spec before = text.char_list()
  spec after = swapped.char_list()

  require 1 <= timer_count <= sand.max_timers
  require before.size == after.size and every at, c in before {
    c == after[at] or (wording.counts_as_space(c) and wording.counts_as_space(after[at]))
  }

  claim steps_if_read(text, timer_count) == steps_if_read(swapped, timer_count)

  prove wording.spaced(text) == wording.spaced(swapped)
}

fn steps_if_read(text: Str, timer_count: Int) -> List<Action>? {
  parse(text, timer_count) catch _ { return none }
}

fn parse_steps(words: [Word], timer_count: Int) -> List<Action> {
  proved require 1 <= timer_count <= sand.max_timers
  claim if succeeds { terms_of(result) == said(words, timer_count) }
  claim if succeeds { is_well_formed(result, timer_count) }
  claim terminates

  var actions = List<Action>(), has_started = false
  var at = words.find_where(word => not word.is_filler()) else words.size
  proof fillers_say_nothing(words[..at], timer_count)
  while at < words.size {
    invariant 0 <= at <= words.size and terms_of(actions) == said(words[..at], timer_count)
    invariant is_well_formed(actions, timer_count) and has_started == actions.has(:start)

    verb = words[at]
    if actions.last() is some(:stop) { fail verb.unreadable("nothing can come after stop") }

    phrase = up_to_next_verb(words[at + 1..])
    action = parse_action(verb, phrase, timer_count)
    if action is :start {
      if has_started { fail verb.unreadable("the timing has already been started") }
      has_started = true
    }

    prove words[..at + 1 + phrase.size] == words[..at] + [verb] + phrase
    actions.push(action)
    at += 1 + phrase.size
  }

  actions
}

fn parse_action(verb: Word, phrase: [Word], timer_count: Int) -> Action {
  proved require 1 <= timer_count <= sand.max_timers
  claim if succeeds {
    step_terms(result) == meaning(verb.text, timer_count) + said(phrase, timer_count)
  }

  claim if succeeds { names_real_timers(result, timer_count) }

  // A step only turns a timer more than once if the pupil wrote its letter that often.
  claim if succeeds and result is :turn(timers) {
    every timer: Timer { timers.count_of(timer) <= max(1, times_named(timer, phrase)) }
  }

  operands = phrase.filter(word => not word.is_filler())
  proof fillers_say_nothing(phrase, timer_count)
  match verb.text {
    "turn" | "flip" => {
      if operands.is_empty() {
        fail verb.unreadable("say which timers to turn, as in: turn A B")
      }

      timers = parse_timers(operands, timer_count)
      clarity.expect_clear_turn(phrase)
      :turn(timers)
    }
    "wait" => {
      expect_no_more(operands, after: 1)
      wait: Action = if operands.first() is some(word) {
        parse_wait(word, phrase, timer_count)
      } else {
        :wait
      }

      clarity.expect_clear_wait(phrase, timer_count)
      wait
    }
    "start" | "stop" => {
      expect_no_more(operands, after: 0)
      if verb.text == "start" { :start } else { :stop }
    }
    else => fail not_a_verb(verb)
  }
}

fn expect_no_more(operands: [Word], after: Size) {
  if operands.get(after) is some(word) { fail not_a_verb(word) }
}

fn not_a_verb(word: Word) -> Unreadable {
  word.unreadable("expected turn, wait, start or stop, but found \"{word.text}\"")
}

fn parse_wait(word: Word, phrase: [Word], timer_count: Int) -> Action {
  proved require 1 <= timer_count <= sand.max_timers
  claim if succeeds {
    step_terms(result) == [Term.wait] + meaning(word.text, timer_count)
  }

  claim if succeeds { names_real_timers(result, timer_count) }

  if word.text.bytes.first() is not some('0'..='9') {
    return :wait_for(parse_timer(word, timer_count))
  }

  if clarity.is_plainly_a_length(word, phrase) and times.parse(word.text) is some(time) {
    return :wait_time(time)
  }

  fail word.unreadable(
    "wait for a timer's letter or a length of time, as in: wait for A, or: wait 4:00"
  )
}

fn parse_timers(names: [Word], timer_count: Int) -> List<Timer> {
  proved require 1 <= timer_count <= sand.max_timers and names.size > 0
  claim if succeeds {
    result.map(timer => Term.timer(timer)) == said(names, timer_count)
  }

  claim if succeeds { names_real_timers(:turn(result), timer_count) }
  claim if succeeds {
    every timer: Timer { result.count_of(timer) <= max(1, times_named(timer, names)) }
  }

  if names is [word] and word.means_every_timer(timer_count) {
    return List.filled_by(timer_count, timer => Timer(timer))
  }

  var timers = List<Timer>()
  for done, word in names {
    invariant every timer: Timer { timers.count_of(timer) <= times_named(timer, names[..done]) }

    if word.means_every_timer(timer_count) {
      fail word.unreadable("write just \"turn {word.text}\", or only letters, as in: turn A B")
    }

    timers.push(parse_timer(word, timer_count))
  }

  timers
}

fn parse_timer(word: Word, timer_count: Int) -> Timer {
  proved require 1 <= timer_count <= sand.max_timers
  claim if succeeds {
    result < timer_count and meaning(word.text, timer_count) == [:timer(result)]
  }

  names = letters[..timer_count]
  names.find_where(letter => letter.equals_no_case_ascii(word.text))
    else fail word.unreadable("expected a timer ({names.join(", ")}), but found \"{word.text}\"")
}

spec fn said(words: [Word], timer_count: Int) -> List<Term> {
  words.flat_map(word => meaning(word.text, timer_count))
}

proof fn says_its_texts(words: [Word], timer_count: Int) {
  claim said(words, timer_count) == wording.terms_in(texts(words), timer_count)
}

proof fn fillers_say_nothing(words: [Word], timer_count: Int) {
  claim said(words.filter(word => not word.is_filler()), timer_count) == said(words, timer_count)
}

spec fn times_named(timer: Timer, words: [Word]) -> Int {
  words.count(word => letters[timer].equals_no_case_ascii(word.text))
}
