import ./sand { Lengths }
import ./times { Time }

pub fn in_seconds(lengths: [Int]) -> Lengths { lengths.map(seconds => Time { seconds }) }

// Tries every answer, one grain at a time, and returns the fewest turns for each duration. This is
// written from the rules alone, and shares no code with the search.
pub fn fewest_turns_by_model(lengths: [Int], move_limit: Int) -> Map<Int, Int> {
  var fewest = Map<Int, Int>()
  try_every_answer(lengths, lengths.map(_ => 0), [0], move_limit, 0, edit fewest)
  fewest
}

// `moments` has the start, and each time so far that a timer ran out.
fn try_every_answer(
  lengths: [Int],
  tops: [Int],
  moments: [Int],
  moves_left: Int,
  turns: Int,
  edit fewest: Map<Int, Int>,
) {
  now = moments[moments.size - 1]
  for earlier in moments[..moments.size - 1] {
    edit best = fewest.get_or_insert(now - earlier, turns)
    best = min(best, turns)
  }

  for choice in 0..(if moves_left > 0 { 1 << lengths.size } else { 1 }) {
    var next = copy tops, turned = 0
    for timer, length in lengths {
      if ((choice >> timer) & 1) == 1 {
        next[timer] = length - next[timer]
        turned += 1
      }
    }

    if next.sum() == 0 { continue }

    var clock = now, ran_out = false
    while not ran_out {
      ran_out = next.has(1)
      for edit top in next { top = max(top - 1, 0) }
      clock += 1
    }

    left = moves_left - min(turned, 1)
    try_every_answer(lengths, next, moments + [clock], left, turns + turned, edit fewest)
  }
}

// The first and last of each run of characters that count as a space, from Unicode's charts.
pub const space_ranges: List<(u32, u32)> = [
  (0x0, 0x9),
  (0xe, 0x20),
  (0x7f, 0x84),
  (0x86, 0xa0),
  (0xad, 0xad),
  (0x34f, 0x34f),
  (0x61c, 0x61c),
  (0x115f, 0x1160),
  (0x1680, 0x1680),
  (0x17b4, 0x17b5),
  (0x180b, 0x180f),
  (0x2000, 0x200f),
  (0x202a, 0x202f),
  (0x205f, 0x206f),
  (0x2800, 0x2800),
  (0x3000, 0x3000),
  (0x3164, 0x3164),
  (0xfe00, 0xfe0f),
  (0xfeff, 0xfeff),
  (0xffa0, 0xffa0),
  (0xfff0, 0xfffb),
  (0x13430, 0x1343f),
  (0x1bca0, 0x1bca3),
  (0x1d173, 0x1d17a),
  (0xe0000, 0xe0fff),
]

// Chooses one of those characters.
pub data Space { range: u8, offset: u8 }

pub fn Space.char(self) -> Char {
  (first, last) = space_ranges[Int(@range) % space_ranges.size]
  Char.of(first + u32(@offset) % (last - first + 1)) else panic("no range has a surrogate")
}

// Swaps each ordinary space for the next of these, in rotation.
pub fn respaced(text: Str, spaces: [Space]) -> Text {
  var swapped = ""
  for index, part in text.split_text(" ") {
    if index > 0 { swapped.push_char(spaces[index % spaces.size].char()) }
    swapped.add(part)
  }

  swapped
}
