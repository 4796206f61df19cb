// How the readers' indexes agree with each other and with the cells.

part of writeonce

spec fn Readers.are_indexed(self, states: [State]) -> Bool {
  @has_marks_of(states)
    and (every number: Int { @waiting.has(number) or @is_unwatched(number) })
    and every number, waiter in @waiting {
      number < @tickets_issued
        and waiter.goal.stands_for(waiter.need, states.size)
        and @watches(number, waiter)
    }
}

spec fn Readers.has_marks_of(self, states: [State]) -> Bool {
  @fill_countdown.marks() == marks_of(states, :filled)
    and @failure_countdown.marks() == marks_of(states, :failed)
    and @ranges.size() == states.size
    and @stretches.size() == states.size
    and every position, state in states { @stretches.has(position) == (state == :filled) }
}

// Whether a goal's cells are in both countdowns, and its width allows for all that are unmarked.
spec fn Readers.can_count(self, goal: Goal) -> Bool {
  is_cover(@fill_countdown.marks().size, goal.cover)
    and @failure_countdown.marks().size == @fill_countdown.marks().size
    and unmarked_count(@fill_countdown.marks(), goal.cover) <= goal.width
    and unmarked_count(@failure_countdown.marks(), goal.cover) <= goal.width
}

spec fn has_gaps_of(demand: Demand, states: [State]) -> Bool {
  demand.size() == states.size
    and every position, state in states { demand.is_missing(position) == (state == :missing) }
}

spec fn has_same_gaps(a: Demand, b: Demand) -> Bool {
  a.size() == b.size()
    and every position in 0..a.size() { a.is_missing(position) == b.is_missing(position) }
}

spec fn Readers.watches(self, number: Int, waiter: Waiter) -> Bool {
  if waiter.need is :range(from, to) {
    @ranges.span(number) is some(span)
      and span.from == from
      and span.to == to
      and @is_uncounted(number)
  } else {
    @ranges.span(number) is none and @watches_goal(number, waiter.goal)
  }
}

spec fn Readers.watches_goal(self, number: Int, goal: Goal) -> Bool {
  @fill_countdown.target(number) is some(filled)
    and filled.cover == goal.cover
    and filled.spare == goal.width - goal.count
    and @failure_countdown.target(number) is some(failed)
    and failed.cover == goal.cover
    and failed.spare == goal.count - 1
}

spec fn Readers.is_unwatched(self, number: Int) -> Bool {
  @ranges.span(number) is none and @is_uncounted(number)
}

spec fn Readers.is_uncounted(self, number: Int) -> Bool {
  @fill_countdown.target(number) is none and @failure_countdown.target(number) is none
}

// Whether a cell's change to `state`, which leaves the cells as `after`, should settle a ticket.
spec fn Readers.is_settled_by(self, number: Int, state: State, after: [State]) -> Bool {
  @waiting.get(number) is some(waiter)
    and if state == :filled { waiter.need.is_met(after) } else { waiter.need.is_impossible(after) }
}

spec fn Readers.has_unwatched_just(self, before: Readers, numbers: [Int]) -> Bool {
  @array_id == before.array_id
    and @tickets_issued == before.tickets_issued
    and identical(@waiting, before.waiting)
    and every number: Int { numbers.has(number) or @has_same_watches(before, number) }
}

spec fn Readers.has_same_watches(self, before: Readers, number: Int) -> Bool {
  @ranges.span(number) == before.ranges.span(number)
    and @fill_countdown.target(number) == before.fill_countdown.target(number)
    and @failure_countdown.target(number) == before.failure_countdown.target(number)
}

spec fn Readers.has_removed_just(self, before: Readers, numbers: [Int]) -> Bool {
  @array_id == before.array_id
    and @tickets_issued == before.tickets_issued
    and @ranges.size() == before.ranges.size()
    and identical(@stretches, before.stretches)
    and @fill_countdown.marks() == before.fill_countdown.marks()
    and @failure_countdown.marks() == before.failure_countdown.marks()
    and every number: Int {
      if numbers.has(number) and before.waiting.has(number) {
        not @waiting.has(number) and @is_unwatched(number)
      } else {
        @waiting.get(number) == before.waiting.get(number) and @has_same_watches(before, number)
      }
    }
}

spec fn Waiter.is_decided_by_counts(self, states: [State]) -> Bool {
  @need.is_met(states)
      == (unmarked_count(marks_of(states, :filled), @goal.cover) <= @goal.width - @goal.count)
    and @need.is_impossible(states)
      == (unmarked_count(marks_of(states, :failed), @goal.cover) < @goal.count)
}

proof fn counts_decide_waiters(waiting: Map<Int, Waiter>, states: [State]) {
  require every _, waiter in waiting { waiter.goal.stands_for(waiter.need, states.size) }
  claim every _, waiter in waiting { waiter.is_decided_by_counts(states) } by {
    goal_decides_need(waiter.goal, waiter.need, states)
  }
}

// Whether this is the search for a cell's change to `state`, which leaves the cells as `after`.
spec fn is_search_for(search: Search, position: Int, state: State, after: [State]) -> Bool {
  match search {
    :within(stretch) => state == :filled
      and stretch.from <= position < stretch.to <= after.size
      and (every each in stretch.from..stretch.to { after[each] == :filled })
      and after.get(stretch.from - 1) != :filled
      and after.get(stretch.to) != :filled
    :around(failed) => state == :failed and failed == position
  }
}

// A range that was undecided can only be decided by way of the cell that has changed.
proof fn search_decides_ranges(
  readers: Readers,
  search: Search,
  states: [State],
  position: Int,
  state: State,
) {
  spec after = states.with_item_at(position, state)

  require 0 <= position < states.size, states[position] == :missing
  require readers.are_indexed(states), readers.are_undecided(states)
  require is_search_for(search, position, state, after)

  claim every number, waiter in readers.waiting {
    if waiter.need is :range(_, _) {
      readers.ranges.matches(number, search) == readers.is_settled_by(number, state, after)
    }
  }
}

// A need that's undecided is short of both its targets.
proof fn undecided_goal(readers: Readers, goal: Goal, need: Need, states: [State]) {
  require readers.has_marks_of(states), goal.stands_for(need, states.size)
  require not need.is_met(states), not need.is_impossible(states)
  claim goal.count > 0
  claim unmarked_count(readers.fill_countdown.marks(), goal.cover) > goal.width - goal.count
  claim unmarked_count(readers.failure_countdown.marks(), goal.cover) >= goal.count

  goal_decides_need(goal, need, states)
  goal_counts_states(goal, need, states)
}

// A fill makes no need impossible, and a failure meets none.
proof fn only_one_way(waiting: Map<Int, Waiter>, states: [State], position: Int, state: State) {
  spec after = states.with_item_at(position, state)

  require 0 <= position < states.size, states[position] == :missing, state != :missing
  require every _, waiter in waiting { waiter.goal.stands_for(waiter.need, states.size) }

  claim every _, waiter in waiting {
    if state == :filled {
      waiter.need.is_impossible(after) == waiter.need.is_impossible(states)
    } else {
      waiter.need.is_met(after) == waiter.need.is_met(states)
    }
  }
}

proof fn removal_restores(
  start: Readers,
  marked: Readers,
  end: Readers,
  numbers: [Int],
  states: [State],
  position: Int,
  state: State,
) {
  spec after = states.with_item_at(position, state)

  require 0 <= position < states.size, states[position] == :missing, state != :missing
  require start.are_indexed(states), start.are_undecided(states)
  require marked.has_marks_of(after),
    marked.has_unwatched_just(start, numbers),
    end.has_removed_just(marked, numbers)
  require every number: Int {
    numbers.has(number) == start.is_settled_by(number, state, after)
  }

  // Taking the waiters apart from the rest keeps the search short.
  claim end.are_indexed(after) by {
    prove end.has_marks_of(after)
    prove every number, waiter in end.waiting {
      start.waiting.get(number) == waiter and end.has_same_watches(start, number)
    }
  }

  claim end.are_undecided(after) by { only_one_way(start.waiting, states, position, state) }
}

proof fn removal_keeps_index(start: Readers, end: Readers, removed: Int, states: [State]) {
  require start.are_indexed(states), start.are_undecided(states)
  require end.has_removed_just(start, [removed])
  claim end.are_indexed(states) and end.are_undecided(states)

  // Taking the waiters apart from the rest keeps the search short.
  prove end.has_marks_of(states)
  prove every number, waiter in end.waiting {
    start.waiting.get(number) == waiter and end.has_same_watches(start, number)
  }
}

proof fn loads_count_waiters(readers: Readers, states: [State]) {
  require readers.are_indexed(states), readers.demand.size() == states.size
  claim every position in 0..states.size {
    readers.demand.load(position)
      == readers.waiting.values().count(waiter => waiter.need.includes(position))
  }
}
