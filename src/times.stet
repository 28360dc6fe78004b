// Lengths of time, as teachers and pupils write them.

// This is 999999:59, or nearly two years. It's only here to keep sums of times from overflowing.
pub const max_seconds = 59_999_999

pub type Seconds = Int where 0 <= it <= max_seconds

// The length of a timer, or a duration to measure.
pub data Time { seconds: Seconds } where seconds > 0

pub Time is Shown {
  fn text(self) -> Text { format(@seconds) }
}

pub Time is FromText {
  misfit = "must be minutes, or minutes and seconds, such as 7 or 2:30, from 0:01 to 999999:59"

  fn read(text: Str) -> Time? { parse(text) }
}

// Writes minutes and seconds, as in 2:30 or 75:00.
pub fn format(seconds: Int) -> Text {
  require seconds >= 0

  "{seconds / 60}:{(seconds % 60).zero_pad(2)}"
}

// Reads whole minutes, as in 7, or minutes and seconds, as in 2:30.
pub fn parse(text: Str) -> Time? {
  (minutes_text, rest) = text.cut(':')
  seconds_text = rest else "00"
  minutes = try Seconds.of(try minutes_text.parse_digits(10))
  seconds = try Seconds.of(try seconds_text.parse_digits(10))

  // 2:3 could be meant as 2:03 or as 2:30.
  if seconds_text.size != 2 or seconds >= 60 { return none }

  total = try Seconds.of(minutes * 60 + seconds)
  if total == 0 { none } else { Time { seconds: total } }
}
