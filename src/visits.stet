// The positions that a search has reached, each with a plan that really reaches it.
import ./marking { MoveLimit }
import ./plans { Position, Step, all_steps, end_of, moves_in, turns_in }
import ./sand { Lengths, max_timers }

// A position, and one plan that reaches it: the plan of visit number `previous`, and then `step`.
pub data Visit { position: Position, turns: Int, moves: Int, previous: Size, step: Step }

// A position is visited again if that takes fewer moves, even with more turns, since the move limit
// may then let it go further.
pub type Visits {
  pub readonly lengths: Lengths,
  pub readonly move_limit: MoveLimit,
  pub readonly list: List<Visit>,
  latest: Map<Position, Size>,
}
  claim @list.size > 0 and @list[0].position == Position.start(@lengths)
  claim @list[0].turns == 0 and @list[0].moves == 0
  claim every index in 1..@list.size {
    @list[index].previous < index and follows(@list[index], @list[@list[index].previous])
  }
  claim every visit in @list { visit.moves <= @move_limit }
  claim every later in 0..@list.size {
    every earlier in 0..later { @list[earlier].turns <= @list[later].turns }
  }
  claim every position, index in @latest {
    index < @list.size and @list[index].position == position
  }

spec fn follows(visit: Visit, before: Visit) -> Bool {
  before.position.after(visit.step) == visit.position
    and visit.turns == before.turns + visit.step.turns()
    and visit.moves == before.moves + visit.step.moves()
}

pub fn Visits.new(lengths: Lengths, move_limit: MoveLimit) -> Visits {
  position = Position.start(lengths)
  no_step = Step { turned: [false; max_timers], starts_timing: false }
  Visits {
    lengths,
    move_limit,
    list: [Visit { position, turns: 0, moves: 0, previous: 0, step: no_step }],
    latest: Map.of_pairs([(position, 0)]),
  }
}

// Tries each step that brings this visit's plan to exactly `turns` turns.
pub fn Visits.try_steps(edit self, index: Size, turns: Int) {
  require index < @list.size
  proved require every visit in @list { visit.turns <= turns }
  claim every visit in @list { visit.turns <= turns }

  for step in all_steps {
    if @list[index].turns + step.turns() == turns { @try_step(index, step) }
  }
}

fn Visits.try_step(edit self, index: Size, step: Step) {
  require index < @list.size
  proved require every visit in @list { visit.turns <= @list[index].turns + step.turns() }

  before = @list[index]
  moves = before.moves + step.moves()
  if moves > @move_limit { return }

  position = before.position.after(step) else return
  if @latest.get(position) is some(known) and @list[known].moves <= moves { return }

  @latest[position] = @list.size
  @list.push(Visit { position, turns: before.turns + step.turns(), moves, previous: index, step })
}

pub fn Visits.plan_to(self, index: Size) -> List<Step> {
  require index < @list.size
  claim result == plan_of(@list, index)

  var backward = List<Step>(), at = index
  while at > 0 {
    invariant at < @list.size and plan_of(@list, at) + backward.reversed() == plan_of(@list, index)

    backward.push(@list[at].step)
    at = @list[at].previous
  }

  backward.reversed()
}

pub spec fn plan_of(list: [Visit], index: Int) -> [Step] {
  claim result.size <= max(index, 0)
  decreases index

  if not (0 < index < list.size and list[index].previous < index) { return [] }
  plan_of(list, list[index].previous) + [list[index].step]
}

// A visit's plan leads to its position, in its turns and moves.
pub proof fn is_reached(visits: Visits, index: Size) {
  require index < visits.list.size
  claim end_of(visits.lengths, plan_of(visits.list, index)) == visits.list[index].position
  claim turns_in(plan_of(visits.list, index)) == visits.list[index].turns
  claim moves_in(plan_of(visits.list, index)) == visits.list[index].moves
  decreases index

  if index > 0 { is_reached(visits, visits.list[index].previous) }
}
