import ./helpers { in_seconds }

fn Sand.bulbs(self) -> List<(Int, Int)> { @glasses.map(glass => (glass.top, glass.bottom)) }

test "nothing runs until it's turned" {
  var sand = Sand.at_rest(in_seconds([4, 7]))
  expect sand.wait() is none
  expect sand.bulbs() == [(0, 4), (0, 7), (0, 0)]
}

test "a timer that's turned early runs for as long as it had run" {
  var sand = Sand.at_rest(in_seconds([4, 7]))
  sand.turn(0)
  sand.turn(1)
  expect sand.wait() == 4
  expect sand.bulbs() == [(0, 4), (3, 4), (0, 0)]

  sand.turn(1)
  expect sand.wait() == 4
  expect sand.bulbs() == [(0, 4), (0, 7), (0, 0)]
}

test "two timers that run out together end one wait" {
  var sand = Sand.at_rest(in_seconds([5, 5, 6]))
  for timer in 0..3 { sand.turn(timer) }
  expect sand.wait() == 5
  expect sand.wait() == 1
  expect sand.wait() is none
}
