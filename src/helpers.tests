// What the tests of several modules share.
import ./sand { Lengths }
import ./search { Search }
import ./times { Time }
import ./worksheets { Solved }

// Generated puzzles are kept small, so that the model can try every answer to them.
pub type Length = Int where 1 <= it <= 20
pub type Timers = List<Length> where 1 <= it.size <= 3
pub type SmallLimit = Int where 1 <= it <= 3
pub type Target = Int where 1 <= it <= 45

// The best-known answer, which measures 9 with timers of 4 and 7.
pub const classic = "turn A B, wait, turn A, wait, turn B, wait, turn B, wait"

pub fn in_seconds(lengths: [Int]) -> Lengths { lengths.map(seconds => Time { seconds }) }

// Runs a search to its end, or to the first of these limits that it reaches.
pub fn searched(
  lengths: [Int],
  move_limit: Int,
  max_turns: Int? = none,
  max_visits: Int? = none,
) -> Search {
  var search = Search.new(in_seconds(lengths), move_limit)
  search.run(max_turns, max_visits)
  search
}

pub fn sheet_for(lengths: [Int], move_limit: Int, count: Size) -> List<Solved> {
  worksheets.choose(searched(lengths, move_limit), count)
}

// These are all the line endings that Unicode has.
pub table LineEnd     | text: Str {
  lf                  | "\n"
  cr_lf               | "\r\n"
  cr                  | "\r"
  vertical_tab        | "\u{b}"
  form_feed           | "\u{c}"
  next_line           | "\u{85}"
  line_separator      | "\u{2028}"
  paragraph_separator | "\u{2029}"
}

// The first and last of each run of characters that count as a space, from Unicode's charts.
pub const space_ranges: List<(u32, u32)> = [
  (0x0, 0x9),
  (0xe, 0x20),
  (0x7f, 0x84),
  (0x86, 0xa0),
  (0xad, 0xad),
  (0x34f, 0x34f),
  (0x61c, 0x61c),
  (0x115f, 0x1160),
  (0x1680, 0x1680),
  (0x17b4, 0x17b5),
  (0x180b, 0x180f),
  (0x2000, 0x200f),
  (0x202a, 0x202f),
  (0x205f, 0x206f),
  (0x2800, 0x2800),
  (0x3000, 0x3000),
  (0x3164, 0x3164),
  (0xfe00, 0xfe0f),
  (0xfeff, 0xfeff),
  (0xffa0, 0xffa0),
  (0xfff0, 0xfffb),
  (0x13430, 0x1343f),
  (0x1bca0, 0x1bca3),
  (0x1d173, 0x1d17a),
  (0xe0000, 0xe0fff),
]

// Chooses one of those characters.
pub data Space { range: u8, offset: u8 }

pub fn Space.char(self) -> Char {
  (first, last) = space_ranges[Int(@range) % space_ranges.size]
  Char.of(first + u32(@offset) % (last - first + 1)) else panic("no range has a surrogate")
}

// Swaps each ordinary space for the next of these, in rotation.
pub fn respaced(text: Str, spaces: [Space]) -> Text {
  var swapped = ""
  for index, part in text.split_text(" ") {
    if index > 0 { swapped.push_char(spaces[index % spaces.size].char()) }
    swapped.add(part)
  }

  swapped
}
