// A slow model of the search. It's written from the rules alone, and imports none of the program.

// Tries every answer, one grain at a time, and returns the fewest turns for each duration.
pub fn fewest_turns_by_model(lengths: [Int], move_limit: Int) -> Map<Int, Int> {
  var fewest = Map<Int, Int>()
  try_every_answer(lengths, lengths.map(_ => 0), [0], move_limit, 0, edit fewest)
  fewest
}

// `moments` has the start, and each time so far that a timer ran out.
fn try_every_answer(
  lengths: [Int],
  tops: [Int],
  moments: [Int],
  moves_left: Int,
  turns: Int,
  edit fewest: Map<Int, Int>,
) {
  now = moments[moments.size - 1]
  for earlier in moments[..moments.size - 1] {
    edit best = fewest.get_or_insert(now - earlier, turns)
    best = min(best, turns)
  }

  for choice in 0..(if moves_left > 0 { 1 << lengths.size } else { 1 }) {
    var next = copy tops, turned = 0
    for timer, length in lengths {
      if ((choice >> timer) & 1) == 1 {
        next[timer] = length - next[timer]
        turned += 1
      }
    }

    if next.sum() == 0 { continue }

    var clock = now, ran_out = false
    while not ran_out {
      ran_out = next.has(1)
      for edit top in next { top = max(top - 1, 0) }
      clock += 1
    }

    left = moves_left - min(turned, 1)
    try_every_answer(lengths, next, moments + [clock], left, turns + turned, edit fewest)
  }
}
