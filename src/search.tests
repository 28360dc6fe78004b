import ./helpers { Length, Target, in_seconds, searched }
import ./model { fewest_turns_by_model }

fn as_ints(fewest: Map<Seconds, Int>) -> Map<Int, Int> {
  Map.of_pairs(fewest.map((seconds, turns) => (Int(seconds), turns)))
}

test "nine from four and seven takes five turns, and four moves" {
  expect searched([4, 7], 4).fewest_turns().get(9) == 5
  expect searched([4, 7], 3).fewest_turns().get(9) is none
}

test "one timer measures only its multiples" {
  expect searched([5], 3).fewest_turns() == Map.of_pairs([(Seconds(5), 1), (10, 2), (15, 3)])
}

test "agrees with trying every answer, for small timers" {
  lengths =
    each<List<Int>>([3], [4, 4], [4, 7], [2, 9], [3, 3, 5], [2, 4, 6], [11, 4, 7], [5, 13, 16])
  move_limit = each(1..=4)
  expect as_ints(searched(lengths, move_limit).fewest_turns())
    == fewest_turns_by_model(lengths, move_limit)
}

test "agrees with trying every answer, for any three timers" (a: Length, b: Length, c: Length) {
  expect as_ints(searched([a, b, c], 3).fewest_turns()) == fewest_turns_by_model([a, b, c], 3)
}

test "a search that stops early has all the durations up to its turns" {
  turns = each(0..10)
  search = searched([4, 7, 12], 3, max_turns: turns)

  var expected = fewest_turns_by_model([4, 7, 12], 3)
  expected.retain((_, fewest) => fewest <= turns)
  expect as_ints(search.fewest_turns()) == expected
}

test "a search that grows too large stops after a whole number of turns" {
  search = searched([187, 313, 689], 1000, max_visits: 100)
  expect not search.is_finished() and search.turns_tried == 4

  var expected = fewest_turns_by_model([187, 313, 689], 4)
  expected.retain((_, fewest) => fewest <= 4)
  expect as_ints(search.fewest_turns()) == expected
}

type TurnsBefore = Int where 0 <= it <= 6

test "looking for a duration goes just as far as its fewest turns, or else to the end" (
  lengths: [Length; 3],
  seconds: Target,
  turns_before: TurnsBefore,
) {
  timers = lengths.map(length => Int(length))
  var search = searched(timers, 3, max_turns: turns_before)
  tried_before = search.turns_tried
  search.look_for(Time { seconds }, max_visits: 1_000_000)

  fewest = fewest_turns_by_model(timers, 3).get(seconds)
  expect search.fewest_turns().get(seconds) == fewest
  if fewest is some(turns) {
    expect search.turns_tried == max(turns, tried_before)
  } else {
    expect search.is_finished()
  }
}

test "looking for a duration gives up once the search is too large" {
  var search = Search.new(in_seconds([187, 313, 689]), 1000)
  search.look_for(Time { seconds: 5 * 689 }, max_visits: 100)
  expect not search.is_finished() and search.turns_tried == 4
  expect search.fewest_turns().get(5 * 689) is none
}
