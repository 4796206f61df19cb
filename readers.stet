// The waiting readers, and the indexes that say which of them a change to a cell settles.

part of writeonce

type Waiter { need: Need, goal: Goal }

type Readers {
  array_id: Int,
  // By ticket number.
  waiting: Map<Int, Waiter> = Map(),
  room: Room = Room.new(),
  tickets_issued: Int = 0,
  // The readers of ranges. They stay out of the countdowns, where a change that settles none of
  // them could visit them all, or rebuild a table that holds them.
  ranges: Ranges,
  // The filled cells that are side by side. A range is met once it lies within one stretch.
  stretches: Stretches,
  // These count the filled cells and the failed ones, for any need. A reader of a list or of any
  // few has a watch in both, and the first to end settles it.
  fill_countdown: Countdown,
  failure_countdown: Countdown,
  // The missing cells, and how many readers of any kind each is holding up.
  demand: Demand,
}
  claim every position in 0..@demand.size() {
    @demand.load(position)
      == @waiting.values().sum(waiter => times_held(waiter.goal.cover, @demand.size() + position))
  }

  claim every block: Block {
    @demand.readers_at(block) == @waiting.values().sum(waiter => waiter.goal.cover.count_of(block))
  }

  claim every _, waiter in @waiting { is_cover(@demand.size(), waiter.goal.cover) }

fn Readers.new(size: Size, array_id: Int) -> Readers {
  Readers {
    array_id,
    ranges: Ranges.new(size),
    stretches: Stretches.new(size),
    fill_countdown: Countdown.new(size),
    failure_countdown: Countdown.new(size),
    demand: Demand.new(size),
  }
}

fn Readers.add(
  edit self,
  take need: Need,
  take goal: Goal,
  states: ProofOnly<List<State>>,
) -> Ticket {
  proved require @are_indexed(states) and goal.stands_for(need, states.size)
  proved require @demand.size() == states.size

  proved require not need.is_met(states) and not need.is_impossible(states)
  claim @are_indexed(states) and has_same_gaps(@demand, old @demand)
  claim @array_id == old @array_id and result.array_id == @array_id
  claim result.number == old @tickets_issued and @tickets_issued == result.number + 1
  claim @waiting.get(result.number) is some(waiter) and waiter.need == old need
  claim every other: Int {
    other == result.number or @waiting.get(other) == (old @waiting).get(other)
  }

  proof undecided_goal(self, goal, need, states)
  number = next_number(edit @tickets_issued)
  if need is :range(from, to) {
    @ranges.add(number, Span { from, to })
  } else {
    met = Target { cover: goal.cover, spare: goal.unfilled_when_met() }
    @fill_countdown.watch(number, met)
    impossible = Target { cover: goal.cover, spare: goal.unfailed_when_impossible() }
    @failure_countdown.watch(number, impossible)
  }

  @demand.add_reader(goal.cover)
  @waiting[number] = Waiter { need, goal }
  @room.fit_map(edit @waiting)
  Ticket { array_id: @array_id, number }
}

// This would overflow after 2^63 tickets, which is centuries of registering. Nothing has been
// changed by then, and it's the only panic that the package has.
fn next_number(edit issued: Int) -> Int {
  number = issued
  issued += 1
  number
}

fn Readers.remove(edit self, number: Int) -> ignorable Bool {
  claim result == (old @waiting).has(number) and (result or identical(self, old self))
  claim @has_removed_just(old self, [number]) and has_same_gaps(@demand, old @demand)

  waiter = @waiting.swap_remove(number) else return false
  @room.fit_map(edit @waiting)
  @demand.remove_reader(waiter.goal.cover)
  @ranges.remove(number)
  @fill_countdown.forget(number)
  @failure_countdown.forget(number)
  true
}

// Notes that a missing cell has been filled or has failed, and removes and returns the tickets that
// this settles. `before` is the cells' states until now.
fn Readers.settle(
  edit self,
  position: Size,
  state: State,
  before: ProofOnly<List<State>>,
) -> List<Ticket> {
  spec after = before.with_item_at(position, state)

  proved require position < before.size and before[position] == :missing and state != :missing
  proved require @are_indexed(before) and @are_undecided(before) and @demand.size() == before.size
  claim @are_indexed(after) and @are_undecided(after)
  claim if has_gaps_of(old @demand, before) { has_gaps_of(@demand, after) }
  claim is_in_order(result) and @tickets_issued == old @tickets_issued
  claim @array_id == old @array_id
  claim every ticket: Ticket {
    result.has(ticket)
      == (ticket.array_id == @array_id and (old self).is_settled_by(ticket.number, state, after))
  }

  claim every number: Int {
    @waiting.get(number)
      == if (old self).is_settled_by(number, state, after) {
        none
      } else {
        (old @waiting).get(number)
      }
  }

  @demand.remove_position(position)
  numbers = @mark(position, state, before)
  spec marked = self
  @remove_all(numbers)
  proof removal_restores(old self, marked, self, numbers, before, position, state)
  tickets_of(@array_id, numbers)
}

// Tells both kinds of index about a cell's change, and returns the numbers of the tickets that it
// settles, lowest first. A countdown gives the readers of lists and of any few. The readers of
// ranges are searched for: within the stretch that a fill has joined, or around a failure. Each is
// only taken out of the index that found it, so the caller has to remove it from the rest.
fn Readers.mark(
  edit self,
  position: Size,
  state: State,
  before: ProofOnly<List<State>>,
) -> List<Int> {
  spec after = before.with_item_at(position, state)

  proved require position < before.size and before[position] == :missing and state != :missing
  proved require @are_indexed(before) and @are_undecided(before)
  claim @has_marks_of(after) and @has_unwatched_just(old self, result)
  claim every number: Int {
    result.has(number) == (old self).is_settled_by(number, state, after)
  }

  claim is_strictly_ascending(result)

  proof counts_decide_waiters(@waiting, after)
  counted = if state == :filled {
    @fill_countdown.mark(position)
  } else {
    @failure_countdown.mark(position)
  }

  search: Search = if state == :filled {
    :within(@stretches.fill(position))
  } else {
    :around(position)
  }

  proof search_decides_ranges(old self, search, before, position, state)
  merged(counted, @ranges.take_all(search))
}

fn merged(take numbers: List<Int>, others: [Int]) -> List<Int> {
  proved require has_no_repeats(numbers) and has_no_repeats(others)
  proved require every number in others { not numbers.has(number) }
  claim every number: Int {
    result.has(number) == ((old numbers).has(number) or others.has(number))
  }

  claim is_strictly_ascending(result)

  numbers.extend(others)
  numbers.sort()
  numbers
}

fn Readers.remove_all(edit self, numbers: [Int]) {
  claim @has_removed_just(old self, numbers)
  claim has_same_gaps(@demand, old @demand)

  for at, number in numbers {
    invariant @has_removed_just(old self, numbers[..at])

    @remove(number)
  }
}

fn tickets_of(array_id: Int, numbers: [Int]) -> List<Ticket> {
  claim every ticket: Ticket {
    result.has(ticket) == (ticket.array_id == array_id and numbers.has(ticket.number))
  }

  numbers.map(number => Ticket { array_id, number })
}
