// An array whose cells are each filled a single time, in any order, and which tells waiting readers
// when the cells they need are complete.

pub module

must only panic explicitly
must terminate

import ./index/blocks { Block, is_cover, times_held }
import ./index/countdown { Countdown, Target }
import ./index/counters { unmarked_count }
import ./index/demand { Demand }
import ./index/ranges { Ranges, Search }
import ./index/room { Room }
import ./index/stretches { Span, Stretches }
import ./index/terms { has_no_repeats, is_strictly_ascending }
import ./index/timeline { Timeline }

part meaning
part needs
part questions
part readers
part standing
part write_run
part proofs/needs
part proofs/questions
part proofs/readers
part proofs/write_run

// A cell starts out missing, and can change once.
pub type State = missing | filled | failed

// A reason is boxed, since a Text here would double the size of every cell of Ints. The empty one
// has a case of its own, so that it takes no memory.
type Cell<T: Owned> = missing | filled(T) | failed | failed_for(Box<Text>)

table Cell.state(self) -> State {
  :missing                  => :missing
  :filled(_)                => :filled
  :failed or :failed_for(_) => :failed
}

// Why a cell can't be changed. Each case holds the position.
pub type WriteError = out_of_bounds(Int) | already_filled(Int) | already_failed(Int)

WriteError is Shown {
  fn text(self) -> Text {
    match self {
      :out_of_bounds(position) => "position {position} is outside the array"
      :already_filled(position) => "cell {position} is already filled"
      :already_failed(position) => "cell {position} has already failed"
    }
  }
}

// Stands for one waiting reader. An array numbers its tickets from 0 as they're registered, and
// never reuses a number. Tickets are ordered by their array's id, and then by number.
pub type Ticket { pub readonly array_id: Int, pub readonly number: Int }

Ticket is Equal, Ordered

// What `register` found. Only a reader who has to wait gets a ticket.
pub type Registration = ready | impossible | waiting(Ticket)

// A missing `position`, and the number of `readers` whose tickets include it.
pub type Blocker = demand.Blocker

pub type WriteOnceArray<T: Owned> {
  cells: List<Cell<T>>,
  readers: Readers,
  // The order in which the cells were filled, and in which they failed.
  fill_timeline: Timeline,
  failure_timeline: Timeline,
}
  // Nobody is left waiting for a need that's met or impossible.
  claim @readers.are_undecided(@states())
  claim @readers.are_indexed(@states())
  claim has_gaps_of(@readers.demand, @states())
  claim records(@fill_timeline, @states(), :filled)
  claim records(@failure_timeline, @states(), :failed)
  // A cell that's filled or failed never changes.
  claim every pub method { @keeps_cells_of(old self) }
  claim every pub method { @keeps_order_of(old self) }
  claim every pub method { @id() == (old self).id() }
  // A ticket that's settled or canceled never waits again.
  claim every pub method {
    every ticket: Ticket {
      if (old self).is_over(ticket) { @is_over(ticket) }
    }
  }

// Makes an array of missing cells, at positions 0 to size - 1. Its tickets carry its id, so give
// each array a different one. A copy keeps its original's.
pub fn WriteOnceArray.new(size: Size, id: Int) -> WriteOnceArray<T> {
  claim never panics
  claim result.id() == id
  claim result.size() == size and every state in result.states() { state == :missing }
  claim result.waiting_count() == 0

  WriteOnceArray {
    cells: List.filled_by(size, _ => Cell<T>.missing),
    readers: Readers.new(size, id),
    fill_timeline: Timeline.new(size),
    failure_timeline: Timeline.new(size),
  }
}

pub fn WriteOnceArray.id(self) -> Int { @readers.array_id }

pub fn WriteOnceArray.size(self) -> Size { @cells.size }

// Returns none if the position is outside the array.
pub fn WriteOnceArray.state(self, position: Int) -> State? { (try @cells.get(position)).state() }

// Returns a filled cell's value without copying it, or none for any other position.
pub fn WriteOnceArray.get(self, position: Int) -> read T? {
  claim (result is not none) == (@state(position) == :filled)

  if @cells.get(position) is some(:filled(value)) { value } else { none }
}

// Returns a failed cell's reason without copying it, or none for any other position.
pub fn WriteOnceArray.reason(self, position: Int) -> Str? {
  claim (result is not none) == (@state(position) == :failed)

  match try @cells.get(position) {
    :missing | :filled(_) => none
    :failed => ""
    :failed_for(reason) => reason.value
  }
}

// The number of tickets that are waiting.
pub fn WriteOnceArray.waiting_count(self) -> Size { @readers.waiting.size }

// A ticket's need, just as it was registered, or none if the ticket is no longer waiting or is
// another array's.
pub fn WriteOnceArray.waiting_for(self, ticket: Ticket) -> read Need? {
  if not @owns(ticket) { return none }
  (try @readers.waiting.get(ticket.number)).need
}

// Every array numbers its tickets from 0, so a number means nothing until this has been asked.
fn WriteOnceArray.owns(self, ticket: Ticket) -> Bool { ticket.array_id == @id() }

// The missing positions that are holding up the most readers, worst first, up to the limit. Ties go
// to the lower position, and a position that nobody is waiting on is left out.
pub fn WriteOnceArray.blockers(self, limit: Size) -> List<Blocker> {
  claim never panics

  // Each is missing, and has its true count.
  claim every blocker in result {
    @state(blocker.position) == :missing
      and blocker.readers == @readers_of(blocker.position)
      and blocker.readers > 0
  }

  claim result.size <= limit
  claim every j in 0..result.size, i in 0..j {
    result[i].outranks(result[j].position, result[j].readers)
  }

  // A position with readers is only left out if the report is full of worse ones.
  claim every position, state in @states() {
    if state == :missing and @readers_of(position) > 0 and not demand.lists(result, position) {
      result.size == limit
        and every blocker in result { blocker.outranks(position, @readers_of(position)) }
    }
  }

  proof loads_count_waiters(@readers, @states())
  @readers.demand.ranking(limit)
}

// Issues a ticket for a need, unless the cells have already decided it.
pub fn WriteOnceArray.register(edit self, take need: Need) -> Registration fails NeedError {
  claim never panics except [next_number]
  claim identical(@cells, old @cells)
  claim succeeds == (old need).fits(@size())
  claim if fails error { (old need).is_refused_with(error, @size()) }
  claim if succeeds { (result is :ready) == (old need).is_met(@states()) }
  claim if succeeds {
    (result is :impossible) == (old need).is_impossible(@states())
  }

  claim if not (succeeds and result is :waiting(_)) { identical(self, old self) }

  // A ticket is new, it waits for this need, and no other ticket is affected.
  claim if succeeds and result is :waiting(ticket) {
    ticket.array_id == @id()
      and ticket.number == old @readers.tickets_issued
      and @readers.tickets_issued == ticket.number + 1
      and @waiting_for(ticket) == old need
      and every other: Ticket {
        other == ticket or @waiting_for(other) == (old self).waiting_for(other)
      }
  }

  goal = need.goal(@cells.size)
  proof goal_decides_need(goal, need, @states())
  match @readers.standing(goal) {
    :met => :ready
    :impossible => :impossible
    :undecided => :waiting(@readers.add(need, goal, proof_only(@states())))
  }
}

// Fills a cell, and returns the tickets that this satisfies, in the order they were registered.
// Writing an `==` value again does nothing, so a job can be run twice. A NaN isn't `==` to itself.
pub fn WriteOnceArray.write<T: Owned + Equal>(
  edit self,
  position: Int,
  take value: T,
) -> List<Ticket> fails WriteError {
  claim never panics

  // A missing cell takes any value, and a filled one only its own. Nothing else is accepted.
  claim succeeds == (old self).accepts(position, old value)
  claim if fails error { error.describes(position, @state(position)) }
  claim if (old self).state(position) == :missing {
    identical(@get(position), some(old value))
      and @fill_order() == (old self).fill_order() + [position]
      and @failure_order() == (old self).failure_order()
      and @states() == (old self).states().with_item_at(position, :filled)
  } else {
    identical(self, old self)
  }

  // It settles just the waiting tickets whose needs are now met.
  claim if succeeds { @has_met_just(old self, result) }
  claim if succeeds { is_in_order(result) and @has_ended_just(old self, result) }

  @check_write(position, value)
  if @state(position) != :missing { return [] }

  @cells[position] = :filled(value)
  @fill_timeline.record(position)
  @readers.settle(position, :filled, proof_only((old self).states()))
}

// Fails unless the cell is missing or holds an equal value.
fn WriteOnceArray.check_write<T: Owned + Equal>(self, position: Int, value: T) fails WriteError {
  match @cells.get(position) {
    none => fail :out_of_bounds(position)
    some(:failed | :failed_for(_)) => fail :already_failed(position)
    some(:filled(held)) => if held != value { fail :already_filled(position) }
    some(:missing) => {}
  }
}

// Records that a cell will never be filled, and returns the tickets that this makes impossible, in
// the order they were registered. Marking it again does nothing, even with another reason.
pub fn WriteOnceArray.mark_failed(edit self, position: Int, reason: Str = "") -> List<Ticket>
    fails WriteError {
  claim never panics
  claim succeeds == ((old self).state(position) is some(:missing | :failed))
  claim if fails error { error.describes(position, @state(position)) }
  claim if (old self).state(position) == :missing {
    @reason(position) == reason
      and @failure_order() == (old self).failure_order() + [position]
      and @fill_order() == (old self).fill_order()
      and @states() == (old self).states().with_item_at(position, :failed)
  } else {
    identical(self, old self)
  }

  // It settles just the waiting tickets whose needs are now impossible.
  claim if succeeds {
    every ticket: Ticket {
      result.has(ticket)
        == ((old self).waiting_for(ticket) is some(need) and need.is_impossible(@states()))
    }
  }

  claim if succeeds { is_in_order(result) and @has_ended_just(old self, result) }

  match @state(position) {
    none => fail :out_of_bounds(position)
    some(:filled) => fail :already_filled(position)
    some(:failed) => return []
    some(:missing) => {}
  }

  @cells[position] = if reason.is_empty() { :failed } else { :failed_for(Box.of(copy reason)) }
  @failure_timeline.record(position)
  @readers.settle(position, :failed, proof_only((old self).states()))
}

// Withdraws a ticket, so that it's never settled. Returns false if it was no longer waiting, or
// is another array's.
pub fn WriteOnceArray.cancel(edit self, ticket: Ticket) -> ignorable Bool {
  claim never panics
  claim identical(@cells, old @cells)
  claim result == ((old self).waiting_for(ticket) is not none)
  claim if result { @has_ended_just(old self, [ticket]) } else { identical(self, old self) }

  was_waiting = @owns(ticket) and @readers.remove(ticket.number)
  if was_waiting {
    // The prover can do without this, but only by a long search.
    proof removal_keeps_index(old @readers, @readers, ticket.number, (old self).states())
  }

  was_waiting
}
