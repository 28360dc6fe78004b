// Lengths of time, as teachers and pupils write them.

// This is 999999:59, or nearly two years. It's only here to keep sums of times from overflowing.
pub const max_seconds = 59_999_999

pub type Seconds = Int where 0 <= it <= max_seconds

// The length of a timer, or a duration to measure.
pub data Time { seconds: Seconds } where seconds > 0

pub Time is Shown {
  fn text(self) -> Text { format(@seconds) }
}

pub Time is FromText {
  misfit = "must be minutes, or minutes and seconds, such as 7 or 2:30, from 0:01 to 999999:59"

  fn read(text: Str) -> Time? { parse(text) }
}

// Writes minutes and seconds, as in 2:30 or 75:00.
pub fn format(seconds: Int) -> Text {
  require seconds >= 0

  "{seconds / 60}:{(seconds % 60).zero_pad(2)}"
}

// Returns what M or M:SS stands for, or none if the text has neither form.
pub spec fn seconds_in(text: [u8]) -> Int? {
  colon = text.size - 3
  if colon < 0 or text[colon] != ':' { return 60 * try text.parse_digits(10) }

  minutes = try text[..colon].parse_digits(10)
  seconds = try text[colon + 1..].parse_digits(10)
  if seconds < 60 { 60 * minutes + seconds } else { none }
}

// Reads whole minutes, as in 7, or minutes and seconds, as in 2:30.
pub fn parse(text: Str) -> Time? {
  claim if result is some(time) {
    seconds_in(text) is some(seconds) and seconds == time.seconds
  }

  claim if seconds_in(text) is some(seconds) and 0 < seconds <= max_seconds { result is not none }

  (minutes_text, rest) = text.cut(':')
  seconds_text = rest else "00"
  minutes = try Seconds.of(try minutes_text.parse_digits(10))
  seconds = try Seconds.of(try seconds_text.parse_digits(10))

  // 2:3 could be meant as 2:03 or as 2:30.
  if seconds_text.size != 2 or seconds >= 60 { return none }

  total = try Seconds.of(minutes * 60 + seconds)
  if total == 0 { none } else { Time { seconds: total } }
}
