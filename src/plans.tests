import ./helpers { in_seconds }

fn step(turned: Str, starts_timing: Bool = false) -> Step {
  Step { turned: [turned.has('A'), turned.has('B'), turned.has('C')], starts_timing }
}

fn timed_by(plan: [Step]) -> Int? {
  var position = Position.start(in_seconds([4, 7]))
  for next in plan { position = try position.after(next) }
  position.timed
}

test "a plan measures from the step that starts the timing" {
  expect timed_by([step("AB", true), step("A"), step("B"), step("B")]) == 9
  expect timed_by([step("AB"), step("", true)]) == 3
  expect timed_by([step("AB"), step("")]) == 0
}

test "a plan can't wait for nothing, or start the timing twice" {
  expect timed_by([step("A", true), step("")]) is none
  expect timed_by([step("A", true), step("A", true)]) is none
}

test "every step is listed" (any_step: Step) { expect all_steps.has(any_step) }

test "a plan is written out as an answer" {
  actions = write_out(in_seconds([4, 7, 9]), [step("ABC"), step("", true), step(""), step("A")])
  expect actions.map(action => action.written()).join(", ")
    == "turn A B C, wait for A, start, wait for C, turn A, wait for A, stop"
}
