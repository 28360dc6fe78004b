// Finds the fewest turns for each duration, by trying all plans of one turn, then of two, and so
// on.
import ./marking { MoveLimit }
import ./plans { Position, Step, all_steps }
import ./sand { Lengths, max_timers }
import ./times { Seconds }

// A position, and one plan that reaches it: the plan of visit number `previous`, and then `step`.
data Visit { position: Position, turns: Int, moves: Int, previous: Size, step: Step }

pub type Search {
  pub readonly lengths: Lengths,
  pub readonly move_limit: MoveLimit,
  pub readonly turns_tried: Int,

  // These are in order of turns. A position is visited again if that takes fewer moves, even with
  // more turns, since the move limit may then let it go further.
  visits: List<Visit>,
  latest_visit: Map<Position, Size>,

  // Every step has been tried from the visits before this one.
  first_open: Size,
}

pub fn Search.new(lengths: Lengths, move_limit: MoveLimit) -> Search {
  position = Position.start(lengths)
  no_step = Step { turned: [false; max_timers], starts_timing: false }
  Search {
    lengths,
    move_limit,
    turns_tried: 0,
    visits: [Visit { position, turns: 0, moves: 0, previous: 0, step: no_step }],
    latest_visit: Map.of_pairs([(position, 0)]),
    first_open: 0,
  }
}

// Says whether more turns can't reach anything new.
pub fn Search.is_finished(self) -> Bool { @first_open == @visits.size }

// Deepens the search until it's finished, has tried `max_turns` or has more than `max_visits`.
pub fn Search.run(edit self, max_turns: Int?, max_visits: Int?) {
  while not @is_finished() {
    if max_turns is some(limit) and @turns_tried >= limit { return }
    if max_visits is some(limit) and @visits.size > limit { return }
    @deepen()
  }
}

// Tries the plans that have one more turn than any so far.
fn Search.deepen(edit self) {
  turns = @turns_tried + 1

  // This goes on into the visits that it adds, to try waiting without a turn.
  var index = @first_open
  while index < @visits.size {
    @try_steps(index, turns)
    index += 1
  }

  @turns_tried = turns
  while @first_open < @visits.size and @visits[@first_open].turns + max_timers <= turns {
    @first_open += 1
  }
}

// Tries each step that brings this visit's plan to exactly `turns` turns.
fn Search.try_steps(edit self, index: Size, turns: Int) {
  visit = @visits[index]
  for step in all_steps {
    moves = visit.moves + step.moves()
    if visit.turns + step.turns() != turns or moves > @move_limit { continue }
    position = visit.position.after(step) else continue
    @offer(Visit { position, turns, moves, previous: index, step })
  }
}

fn Search.offer(edit self, visit: Visit) {
  if @latest_visit.get(visit.position) is some(index) and @visits[index].moves <= visit.moves {
    return
  }

  @latest_visit[visit.position] = @visits.size
  @visits.push(visit)
}

// Returns each duration that has been measured, with the fewest turns that it takes.
pub fn Search.fewest_turns(self) -> Map<Seconds, Int> {
  var fewest = Map<Seconds, Int>()
  for visit in @visits {
    timed = visit.position.timed
    if timed > 0 and not fewest.has(timed) { fewest[timed] = visit.turns }
  }

  fewest
}

// Returns one plan or more for each duration whose fewest turns are `turns`.
pub fn Search.best_plans(self, turns: Int) -> List<(Seconds, List<Step>)> {
  fewest = @fewest_turns()
  var found = List<(Seconds, List<Step>)>()
  for index, visit in @visits {
    timed = visit.position.timed
    if visit.turns == turns and fewest.get(timed) == turns { found.push((timed, @plan_to(index))) }
  }

  found
}

fn Search.plan_to(self, index: Size) -> List<Step> {
  var plan = List<Step>(), at = index
  while at > 0 {
    plan.push(@visits[at].step)
    at = @visits[at].previous
  }

  plan.reversed()
}
