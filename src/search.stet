// Finds the fewest turns for each duration, by trying all plans of one turn, then of two, and so
// on.
import ./answers { Action }
import ./coverage { plan_for, plan_is_as_good }
import ./marking { MoveLimit }
import ./plans { Step, end_of, moves_in, solves, turns_in }
import ./rules { measures, turns_written }
import ./sand { Lengths, max_timers }
import ./times { Seconds, Time }
import ./visits { Visits, is_reached, stays_tried }

// With three awkward timers, each further turn more than doubles the search. Unless it's told how
// far to go, a search stops once it's this large, and doesn't use up the machine's memory.
pub const comfortable_visits = 3_000_000

pub type Search {
  pub readonly visits: Visits,
  pub readonly turns_tried: Int,
  first_open: Size,  // Every step has been tried from the visits before this one.
}
  claim every visit in @visits.list { visit.turns <= @turns_tried }
  claim every visit in @visits.list {
    every step: Step {
      if visit.turns + step.turns() <= @turns_tried { @visits.has_tried(visit, step) }
    }
  }
  claim @first_open <= @visits.list.size
  claim every index in 0..@first_open { @visits.list[index].turns + max_timers <= @turns_tried }

pub fn Search.new(lengths: Lengths, move_limit: MoveLimit) -> Search {
  claim result.visits.lengths == lengths and result.visits.move_limit == move_limit
  claim result.turns_tried == 0

  Search { visits: Visits.new(lengths, move_limit), turns_tried: 0, first_open: 0 }
}

// Says whether more turns can't reach anything new.
pub fn Search.is_finished(self) -> Bool { @first_open == @visits.list.size }

// Deepens the search until it's finished, has tried `max_turns` or has more than `max_visits`.
pub fn Search.run(edit self, max_turns: Int?, max_visits: Int?) {
  claim @visits.lengths == (old @visits).lengths and @visits.move_limit == (old @visits).move_limit
  claim @is_finished()
    or (max_turns is some(most_turns) and @turns_tried >= most_turns)
    or (max_visits is some(most_visits) and @visits.list.size > most_visits)
  claim if max_turns is some(most_turns) { @turns_tried <= max(old @turns_tried, most_turns) }

  while not @is_finished() {
    if max_turns is some(limit) and @turns_tried >= limit { return }
    if max_visits is some(limit) and @visits.list.size > limit { return }
    @deepen()
  }
}

// Deepens the search until it has measured `target`, is finished or has more than `max_visits`.
pub fn Search.look_for(edit self, target: Time, max_visits: Int) {
  claim @visits.lengths == (old @visits).lengths and @visits.move_limit == (old @visits).move_limit
  claim @is_finished()
    or @visits.list.size > max_visits
    or any visit in @visits.list { visit.position.timed == target.seconds }

  // A search may go millions of turns deep, so each round looks at only the new visits.
  var first_new: Size = 0
  while not @visits.list[first_new..].any(visit => visit.position.timed == target.seconds) {
    if @is_finished() or @visits.list.size > max_visits { return }
    first_new = @visits.list.size
    @deepen()
  }
}

// Tries the plans that have one more turn than any so far.
fn Search.deepen(edit self) {
  turns = @turns_tried + 1

  // This goes on into the visits that it adds, to try waiting without a turn.
  var index = @first_open
  while index < @visits.list.size {
    invariant @first_open <= index <= @visits.list.size and @visits.extends(old @visits, turns)
    invariant every at, visit in @visits.list {
      every step: Step {
        if visit.turns + step.turns() < turns
            or (at < index and visit.turns + step.turns() == turns) {
          @visits.has_tried(visit, step)
        }
      }
    }

    spec earlier = @visits
    @visits.try_steps(index, turns)
    proof stays_tried(earlier, @visits, turns)
    index += 1
  }

  @turns_tried = turns
  while @first_open < @visits.list.size and @visits.list[@first_open].turns + max_timers <= turns {
    @first_open += 1
  }
}

pub spec fn Search.is_solution(self, plan: [Step], seconds: Int) -> Bool {
  solves(plan, @visits.lengths, @visits.move_limit, seconds)
}

pub spec fn Search.can_measure(self, seconds: Int, turns: Int) -> Bool {
  any plan: List<Step> { @is_solution(plan, seconds) and turns_in(plan) == turns }
}

pub spec fn Search.is_answer(self, answer: [Action], seconds: Int) -> Bool {
  measures(answer, @visits.lengths, @visits.move_limit, seconds)
}

// Says whether neither a plan nor a written answer can measure this duration in fewer turns.
pub spec fn Search.needs_turns(self, seconds: Int, turns: Int) -> Bool {
  (every plan: List<Step> {
    if @is_solution(plan, seconds) { turns_in(plan) >= turns }
  })
    and (every answer: List<Action> {
      if @is_answer(answer, seconds) { turns_written(answer) >= turns }
    })
}

proof fn visit_measures(search: Search, index: Size) {
  require index < search.visits.list.size

  spec visit = search.visits.list[index]

  require visit.position.timed > 0

  claim search.can_measure(visit.position.timed, visit.turns)

  is_reached(search.visits, index)
}

spec fn Search.has_searched(self, plan: [Step]) -> Bool {
  @is_finished() or turns_in(plan) <= @turns_tried
}

// For any plan that's been searched, some visit reaches the same position at no greater cost.
proof fn is_covered(search: Search, plan: [Step]) {
  require search.has_searched(plan) and moves_in(plan) <= search.visits.move_limit
  claim if end_of(search.visits.lengths, plan) is some(end) {
    search.visits.covers(end, turns_in(plan), moves_in(plan))
  }

  if plan.last() is some(last) {
    spec front = plan[..plan.size - 1]

    // A visit covers the front of the plan, and the last step has been tried from that visit.
    prove turns_in(plan) == turns_in(front) + last.turns()
    is_covered(search, front)
  }
}

// For any written answer that's been searched, some visit measures the same in no more turns.
proof fn answer_is_covered(search: Search, answer: [Action], seconds: Seconds) {
  require search.is_answer(answer, seconds)
  require search.is_finished() or turns_written(answer) <= search.turns_tried
  claim any visit in search.visits.list {
    visit.position.timed == seconds and visit.turns <= turns_written(answer)
  }

  plan_is_as_good(answer, search.visits.lengths, search.visits.move_limit, seconds)
  is_covered(search, plan_for(search.visits.lengths, answer))
}

// Returns each duration that has been measured, with the fewest turns that it takes.
pub fn Search.fewest_turns(self) -> Map<Seconds, Int> {
  // Each duration can be measured in the turns that are given for it.
  claim every seconds, turns in result { @can_measure(seconds, turns) }

  // No solution is missed, and none has fewer turns than are given for its duration.
  claim every plan: List<Step>, seconds: Seconds {
    if @is_solution(plan, seconds) and @has_searched(plan) {
      result.get(seconds) is some(turns) and turns <= turns_in(plan)
    }
  } by {
    is_covered(self, plan)
  }

  // The same goes for every answer that a pupil could write.
  claim every answer: List<Action>, seconds: Seconds {
    if @is_answer(answer, seconds) and (@is_finished() or turns_written(answer) <= @turns_tried) {
      result.get(seconds) is some(turns) and turns <= turns_written(answer)
    }
  } by {
    answer_is_covered(self, answer, seconds)
  }

  claim every _, turns in result { turns <= @turns_tried }

  var fewest = Map<Seconds, Int>()
  for index, visit in @visits.list {
    invariant every _, turns in fewest {
      every later in index..@visits.list.size { turns <= @visits.list[later].turns }
    }

    invariant every seen in @visits.list[..index] {
      seen.position.timed == 0
        or (fewest.get(seen.position.timed) is some(turns) and turns <= seen.turns)
    }

    timed = visit.position.timed
    if timed > 0 and not fewest.has(timed) {
      proof visit_measures(self, index)
      fewest[timed] = visit.turns
    }
  }

  fewest
}

// Returns one plan or more for each duration whose fewest turns are `turns`.
pub fn Search.best_plans(self, turns: Int) -> List<(Seconds, List<Step>)> {
  claim every found in result {
    @is_solution(found.1, found.0) and turns_in(found.1) == turns
  }

  // No other solution has fewer turns, however early the search stopped.
  claim every found in result { @needs_turns(found.0, turns) }

  fewest = @fewest_turns()
  var best = List<(Seconds, List<Step>)>()
  for index, visit in @visits.list {
    timed = visit.position.timed
    if visit.turns == turns and fewest.get(timed) == turns {
      proof is_reached(@visits, index)
      prove @needs_turns(timed, turns)
      best.push((timed, @visits.plan_to(index)))
    }
  }

  best
}
