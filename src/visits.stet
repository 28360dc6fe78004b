// The positions that a search has reached, each with a plan that really reaches it.
import ./marking { MoveLimit }
import ./plans { Position, Step, all_steps, end_of, moves_in, turns_in }
import ./sand { Lengths, max_timers }

// A position, and one plan that reaches it: the plan of visit number `previous`, and then `step`.
pub data Visit { position: Position, turns: Int, moves: Int, previous: Size, step: Step }

// A position is visited again if that takes fewer moves, even with more turns, since the move limit
// may then let it go further.
pub type Visits {
  pub readonly lengths: Lengths,
  pub readonly move_limit: MoveLimit,
  pub readonly list: List<Visit>,
  latest: Map<Position, Size>,
}
  claim @list.size > 0 and @list[0].position == Position.start(@lengths)
  claim @list[0].turns == 0 and @list[0].moves == 0
  claim every index in 1..@list.size {
    @list[index].previous < index and follows(@list[index], @list[@list[index].previous])
  }
  claim every visit in @list { visit.moves <= @move_limit }
  claim every later in 0..@list.size {
    every earlier in 0..later { @list[earlier].turns <= @list[later].turns }
  }
  claim every position, index in @latest {
    index < @list.size and @list[index].position == position
  }

spec fn follows(visit: Visit, before: Visit) -> Bool {
  before.position.after(visit.step) == visit.position
    and visit.turns == before.turns + visit.step.turns()
    and visit.moves == before.moves + visit.step.moves()
}

// Says whether the position has been reached in no more turns and no more moves than these.
pub spec fn Visits.covers(self, position: Position, turns: Int, moves: Int) -> Bool {
  any visit in @list {
    visit.position == position and visit.turns <= turns and visit.moves <= moves
  }
}

// Says whether there's nothing left to gain by taking this step from that visit.
pub spec fn Visits.has_tried(self, before: Visit, step: Step) -> Bool {
  position = before.position.after(step) else return true
  moves = before.moves + step.moves()
  moves > @move_limit or @covers(position, before.turns + step.turns(), moves)
}

// Says whether this is `earlier`, with visits of exactly `turns` turns added.
pub spec fn Visits.extends(self, earlier: Visits, turns: Int) -> Bool {
  @lengths == earlier.lengths
    and @move_limit == earlier.move_limit
    and @list.size >= earlier.list.size
    and (every index in 0..earlier.list.size { @list[index] == earlier.list[index] })
    and (every index in earlier.list.size..@list.size { @list[index].turns == turns })
}

// Adding visits never undoes the trying of a step.
pub proof fn stays_tried(earlier: Visits, later: Visits, turns: Int) {
  require later.extends(earlier, turns)
  claim every before: Visit, step: Step {
    if earlier.has_tried(before, step) { later.has_tried(before, step) }
  }
}

pub fn Visits.new(lengths: Lengths, move_limit: MoveLimit) -> Visits {
  claim result.lengths == lengths and result.move_limit == move_limit

  position = Position.start(lengths)
  no_step = Step { turned: [false; max_timers], starts_timing: false }
  Visits {
    lengths,
    move_limit,
    list: [Visit { position, turns: 0, moves: 0, previous: 0, step: no_step }],
    latest: Map.of_pairs([(position, 0)]),
  }
}

// Tries each step that brings this visit's plan to exactly `turns` turns.
pub fn Visits.try_steps(edit self, index: Size, turns: Int) {
  require index < @list.size
  proved require every visit in @list { visit.turns <= turns }
  claim @extends(old self, turns)
  claim every step: Step {
    if @list[index].turns + step.turns() == turns { @has_tried(@list[index], step) }
  }

  for done, step in all_steps {
    invariant @extends(old self, turns)
    invariant every tried in all_steps[..done] {
      if @list[index].turns + tried.turns() == turns { @has_tried(@list[index], tried) }
    }

    if @list[index].turns + step.turns() == turns { @try_step(index, step) }
  }

  prove every step: Step { all_steps.has(step) }
}

fn Visits.try_step(edit self, index: Size, step: Step) {
  require index < @list.size
  proved require every visit in @list { visit.turns <= @list[index].turns + step.turns() }
  claim @extends(old self, @list[index].turns + step.turns())
  claim @has_tried(@list[index], step)

  before = @list[index]
  moves = before.moves + step.moves()
  if moves > @move_limit { return }

  position = before.position.after(step) else return
  if @latest.get(position) is some(known) and @list[known].moves <= moves { return }

  @latest[position] = @list.size
  @list.push(Visit { position, turns: before.turns + step.turns(), moves, previous: index, step })
}

pub fn Visits.plan_to(self, index: Size) -> List<Step> {
  require index < @list.size
  claim result == plan_of(@list, index)

  var backward = List<Step>(), at = index
  while at > 0 {
    invariant at < @list.size and plan_of(@list, at) + backward.reversed() == plan_of(@list, index)

    backward.push(@list[at].step)
    at = @list[at].previous
  }

  backward.reversed()
}

pub spec fn plan_of(list: [Visit], index: Int) -> [Step] {
  claim result.size <= max(index, 0)
  decreases index

  if not (0 < index < list.size and list[index].previous < index) { return [] }
  plan_of(list, list[index].previous) + [list[index].step]
}

// A visit's plan leads to its position, in its turns and moves.
pub proof fn is_reached(visits: Visits, index: Size) {
  require index < visits.list.size
  claim end_of(visits.lengths, plan_of(visits.list, index)) == visits.list[index].position
  claim turns_in(plan_of(visits.list, index)) == visits.list[index].turns
  claim moves_in(plan_of(visits.list, index)) == visits.list[index].moves
  decreases index

  if index > 0 { is_reached(visits, visits.list[index].previous) }
}
