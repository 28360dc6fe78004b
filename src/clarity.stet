// Refuses wording that could be misread. The steps are read without the filler words, so this looks
// for what those words may have been meant to say.
import ./wording
import ./words { Word, texts, up_to_next_verb }

// Fails at the first wording whose meaning would be lost with the comments and the filler words.
pub fn expect_clear_wording(words: [Word]) {
  claim succeeds == wording.is_clear(texts(words))

  var is_in_wait = false
  for at, word in words {
    invariant is_in_wait == wording.ends_in_a_wait(texts(words)[..at])

    if word.text == "#" {
      fail word.unreadable(
        "\"#\" before a digit could be a step, a timer or a comment. Number steps and name timers "
          + "as in: 2. wait for A, or begin a comment with a space, as in: # 3 Ada"
      )
    }

    if word.is_verb() { is_in_wait = word.text == "wait" }
    if word.text == "start" { expect_only_timing(up_to_next_verb(words[at + 1..])) }
    if word.belongs_to_wait() and not is_in_wait {
      fail word.unreadable("\"{word.text}\" can only be part of a wait, as in: wait for A")
    }

    if could_mean_any_timer(words, at) {
      fail word.unreadable(
        "\"a timer\" could mean any timer. Give just its letter, as in: turn A, or: wait for A"
      )
    }
  }
}

fn expect_only_timing(phrase: [Word]) {
  word = phrase.first_where(word => word.speaks_of_a_timer()) else return
  fail word.unreadable(
    "\"start\" with \"{word.text}\" could mean turning or timing. "
      + "Say which, as in: turn A, or: start timing"
  )
}

// The "a" of "a timer" may not be a letter, but in "the A timer" and "timer A, timer B" it is.
fn could_mean_any_timer(words: [Word], at: Int) -> Bool {
  words[at].text == "a"
    and words.get(at + 1)?.text is some("timer")
    and words.get(at - 1)?.text is not some("the" | "timer")
}

// Fails unless each timer in a turn is plainly one to be turned.
pub fn expect_clear_turn(phrase: [Word]) {
  expect_names_linked(phrase, word => word.continues_a_list())
}

// Fails unless it's plain which timer a wait is for, or that it's for none in particular.
pub fn expect_clear_wait(phrase: [Word], timer_count: Int) {
  if unnamed_timer(phrase, timer_count) is some(word) {
    fail word.unreadable("say which timer to wait for, as in: wait for A, or just: wait")
  }

  // "Wait. Then B runs out" is a wait for B, but "wait, then B" may mean to turn it.
  is_said_to_run_out = phrase.any(word => word.text == "runs")
  expect_names_linked(phrase, word => {
    word.links_wait_to_name() or (word.joins_steps() and is_said_to_run_out)
  })
}

// Returns a word of a wait that speaks of some timer without giving its letter.
fn unnamed_timer(phrase: [Word], timer_count: Int) -> Word? {
  if timer_count == 1 and phrase.any(word => word.text == "timer") { return none }

  name_at = phrase.find_where(word => not word.is_filler())
    else return phrase.first_where(word => word.calls_for_a_name())

  // One "timer" may go with the letter, as in "timer A" or "the A timer".
  label_at = if phrase.get(name_at - 1)?.text is some("timer") { name_at - 1 } else { name_at + 1 }
  for at, word in phrase {
    if word.text == "timers" or (word.text == "timer" and at != label_at) { return word }
  }

  none
}

// Fails if a word that isn't a link comes before a name, which may then be no part of this step.
fn expect_names_linked(phrase: [Word], is_link: fn(Word) -> Bool) {
  last = phrase.find_last_where(word => not word.is_filler()) else return
  word = phrase[..last].first_where(word => word.is_filler() and not is_link(word)) else return
  fail word.unreadable(
    "\"{word.text}\" leaves it unclear what to do with \"{phrase[last].text}\". "
      + "Give it a step of its own, as in: turn A, or: wait for A"
  )
}

// Says whether a wait's number can only be how long to wait. "wait for 4" and "wait for the 4:00
// timer" may name a timer, and "wait until 4:00" a time on the clock. To take any of them as a
// length of time could fail a valid answer.
pub fn is_plainly_a_length(number: Word, phrase: [Word]) -> Bool {
  number.text.has(':') and phrase.all(word => not word.is_filler() or word.goes_with_a_length())
}
