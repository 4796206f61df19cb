// The terms that the package's claims are written in. None of this is compiled.

part of writeonce

// ---- Cells ----

pub spec fn WriteOnceArray.states(self) -> [State] { @cells.map(cell => cell.state()) }

// The positions of the filled cells, in the order of the writes that filled them.
pub spec fn WriteOnceArray.fill_order(self) -> [Int] { @fill_timeline.order }

// The positions of the failed cells, in the order they failed.
pub spec fn WriteOnceArray.failure_order(self) -> [Int] { @failure_timeline.order }

// Whether no cell in from..to is missing.
pub spec fn WriteOnceArray.has_no_gaps(self, from: Int, to: Int) -> Bool {
  every position, cell in @cells {
    if from <= position < to { cell is not :missing }
  }
}

// Whether each cell that was filled or failed is just as it was.
pub spec fn WriteOnceArray.keeps_cells_of(self, before: WriteOnceArray<T>) -> Bool {
  @cells.size == before.cells.size and every position, cell in before.cells {
    cell is :missing or identical(@cells[position], cell)
  }
}

// Whether the cells that have changed since then come after those that already had.
pub spec fn WriteOnceArray.keeps_order_of(self, before: WriteOnceArray<T>) -> Bool {
  before.fill_order().is_prefix_of(@fill_order())
    and before.failure_order().is_prefix_of(@failure_order())
}

// ---- Writes and runs ----

// Whether a cell is missing or holds an equal value.
pub spec fn WriteOnceArray.accepts<T: Owned + Equal>(self, position: Int, value: T) -> Bool {
  0 <= position < @size() and (@state(position) == :missing or @get(position) == value)
}

// Whether an error names this position, and says what's there.
pub spec fn WriteError.describes(self, position: Int, state: State?) -> Bool {
  match self {
    :out_of_bounds(named) => named == position and state is none
    :already_filled(named) => named == position and state == :filled
    :already_failed(named) => named == position and state == :failed
  }
}

// Whether each of a run's values would be accepted.
pub spec fn WriteOnceArray.accepts_run<T: Owned + Equal>(self, first: Int, values: [T]) -> Bool {
  every offset, value in values { @accepts(first + offset, value) }
}

// Whether an error is the one that a single write gives at a run's lowest position that's refused.
pub spec fn WriteOnceArray.refuses_run_with<T: Owned + Equal>(
  self,
  first: Int,
  values: [T],
  error: WriteError,
) -> Bool {
  position = match error {
    :out_of_bounds(named) | :already_filled(named) | :already_failed(named) => named
  }

  first <= position < first + values.size
    and @accepts_run(first, values[..position - first])
    and not @accepts(position, values[position - first])
    and error.describes(position, @state(position))
}

// Whether a run's cells that were missing now hold its values, and no other cell has changed.
pub spec fn WriteOnceArray.has_filled_just(
  self,
  before: WriteOnceArray<T>,
  first: Int,
  values: [T],
) -> Bool {
  @size() == before.size() and every position, cell in before.cells {
    if cell is :missing and first <= position < first + values.size {
      @cells[position] is :filled(held) and identical(held, values[position - first])
    } else {
      identical(@cells[position], cell)
    }
  }
}

// ---- Needs ----

// Whether a need makes sense for an array of this size.
pub spec fn Need.fits(self, size: Int) -> Bool {
  match self {
    :range(from, to) => 0 <= from <= to <= size
    :positions(positions) => every position in positions { 0 <= position < size }
    :any_of(count, from, to) => 0 <= from <= to <= size and 0 <= count <= to - from
  }
}

// Whether an error names what's wrong with a need. A list is refused for its first position that's
// outside the array, and a count is only judged once its range fits.
pub spec fn Need.is_refused_with(self, error: NeedError, size: Int) -> Bool {
  match self {
    :range(from, to) => error == :bad_range(from, to)
    :positions(positions) => error is :out_of_bounds(outside)
      and positions.first_where(position => not (0 <= position < size)) == outside
    :any_of(count, from, to) => if 0 <= from <= to <= size {
      error == :bad_count(count)
    } else {
      error == :bad_range(from, to)
    }
  }
}

pub spec fn Need.includes(self, position: Int) -> Bool {
  match self {
    :range(from, to) | :any_of(_, from, to) => from <= position < to
    :positions(positions) => any listed in positions { listed == position }
  }
}

// How many different cells a need includes.
pub spec fn Need.width(self, size: Int) -> Int {
  range_list(0, size).count(position => @includes(position))
}

// How many of them have to be filled.
pub spec fn Need.fills_wanted(self, size: Int) -> Int {
  if self is :any_of(count, _, _) { count } else { @width(size) }
}

// How many of them are in this state.
pub spec fn Need.count_in(self, states: [State], state: State) -> Int {
  range_list(0, states.size).count(position => @includes(position) and states[position] == state)
}

pub spec fn Need.is_met(self, states: [State]) -> Bool {
  @fits(states.size) and match self {
    :range(from, to) => every position in from..to { states[position] == :filled }
    :positions(positions) => every position in positions { states[position] == :filled }
    :any_of(count, from, to) => states[from..to].count(state => state == :filled) >= count
  }
}

pub spec fn Need.is_impossible(self, states: [State]) -> Bool {
  @fits(states.size) and match self {
    :range(from, to) => any position in from..to { states[position] == :failed }
    :positions(positions) => any position in positions { states[position] == :failed }
    :any_of(count, from, to) => states[from..to].count(state => state != :failed) < count
  }
}

// ---- Progress and explanations ----

// Whether these are a need's missing positions, lowest first, up to the limit.
pub spec fn Need.lacks_first(self, states: [State], lowest: [Int], limit: Int) -> Bool {
  lowest.size <= limit
    and (every position in lowest { @includes(position) and states.get(position) == :missing })
    and is_strictly_ascending(lowest)
    and every position, state in states {
      if @includes(position) and state == :missing and not lowest.has(position) {
        lowest.size == limit and every listed in lowest { listed < position }
      }
    }
}

// A need's own positions among these, in the same order.
pub spec fn Need.part_of(self, order: [Int]) -> [Int] {
  order.filter(position => @includes(position))
}

pub spec fn WriteOnceArray.explains(self, need: Need, explanation: Explanation) -> Bool {
  wanted = need.fills_wanted(@size())
  match explanation {
    :undecided => not need.is_met(@states()) and not need.is_impossible(@states())
    :met(cells) => need.is_met(@states())
      and cells.size == wanted
      and cells.is_prefix_of(need.part_of(@fill_order()))
    :impossible(failures) => need.is_impossible(@states())
      and failures.size == need.width(@size()) - wanted + 1
      and failures.map(failure => failure.position).is_prefix_of(need.part_of(@failure_order()))
      and every failure in failures { @reason(failure.position) == failure.reason }
  }
}

// ---- Tickets ----

// Whether a ticket has been issued here, and then settled or canceled.
pub spec fn WriteOnceArray.is_over(self, ticket: Ticket) -> Bool {
  ticket.array_id == @id()
    and ticket.number < @readers.tickets_issued
    and @waiting_for(ticket) is none
}

// Whether any of the array's tables has an entry for a ticket.
pub spec fn WriteOnceArray.mentions(self, ticket: Ticket) -> Bool {
  ticket.array_id == @id()
    and (@readers.waiting.has(ticket.number)
      or @readers.ranges.mentions(ticket.number)
      or @readers.fill_countdown.mentions(ticket.number)
      or @readers.failure_countdown.mentions(ticket.number))
}

// The number of waiting tickets whose needs include a position.
pub spec fn WriteOnceArray.readers_of(self, position: Int) -> Int {
  @readers.waiting.values().count(waiter => waiter.need.includes(position))
}

spec fn Readers.are_undecided(self, states: [State]) -> Bool {
  every _, waiter in @waiting {
    not waiter.need.is_met(states) and not waiter.need.is_impossible(states)
  }
}

// Whether these are in the order they were registered, with no repeats.
pub spec fn is_in_order(tickets: [Ticket]) -> Bool {
  every j in 0..tickets.size, i in 0..j { tickets[i].number < tickets[j].number }
}

// The same tickets wait for the same needs as before, except that these no longer do.
pub spec fn WriteOnceArray.has_ended_just(
  self,
  before: WriteOnceArray<T>,
  ended: [Ticket],
) -> Bool {
  every ticket: Ticket {
    if ended.has(ticket) {
      @is_over(ticket)
    } else {
      @waiting_for(ticket) == before.waiting_for(ticket)
    }
  }
}

// Whether these are just the tickets that were waiting before, and whose needs are now met.
pub spec fn WriteOnceArray.has_met_just(self, before: WriteOnceArray<T>, met: [Ticket]) -> Bool {
  every ticket: Ticket {
    met.has(ticket) == (before.waiting_for(ticket) is some(need) and need.is_met(@states()))
  }
}
