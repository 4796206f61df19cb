// An array whose cells are each filled a single time, in any order, and which tells waiting readers
// when the cells they need are complete.

pub module

import ./index/blocks { Block }
import ./index/countdown { Countdown, Target }
import ./index/demand { Demand }

part needs

// A cell starts out missing, and can change once.
pub type State = missing | filled | failed

type Cell<T: Owned> = missing | filled(T) | failed

table Cell.state(self) -> State {
  :missing   => :missing
  :filled(_) => :filled
  :failed    => :failed
}

// Why a cell can't be changed. Each case holds the position.
pub type WriteError = out_of_bounds(Int) | already_filled(Int) | already_failed(Int)

WriteError is Shown {
  fn text(self) -> Text {
    match self {
      :out_of_bounds(position) => "position {position} is outside the array"
      :already_filled(position) => "cell {position} is already filled"
      :already_failed(position) => "cell {position} has already failed"
    }
  }
}

// Stands for one waiting reader. An array numbers its tickets from 0 as they're registered, and
// never reuses a number. Nothing ties a ticket to its array, so use it only with the one that
// issued it.
pub type Ticket { pub readonly number: Int }

Ticket is Equal, Ordered

// What `register` found. Only a reader who has to wait gets a ticket.
pub type Registration = ready | impossible | waiting(Ticket)

// A missing `position`, and the number of `readers` whose tickets include it.
pub type Blocker = demand.Blocker

type Waiter { need: Need, cover: List<Block> }

pub type WriteOnceArray<T: Owned> {
  cells: List<Cell<T>>,
  // By ticket number. Each of these has a watch in both countdowns, and the first to end settles
  // it.
  waiting: Map<Int, Waiter>,
  fills: Countdown,
  failures: Countdown,
  demand: Demand,
  tickets_issued: Int,
}
  claim @fills.marks() == @cells.map(cell => cell is :filled(_))
  claim @failures.marks() == @cells.map(cell => cell is :failed)

// Makes an array of missing cells, at positions 0 to size - 1.
pub fn WriteOnceArray.new(size: Size) -> WriteOnceArray<T> {
  WriteOnceArray {
    cells: List.filled_by(size, _ => Cell<T>.missing),
    waiting: Map(),
    fills: Countdown.new(size),
    failures: Countdown.new(size),
    demand: Demand.new(size),
    tickets_issued: 0,
  }
}

pub fn WriteOnceArray.size(self) -> Size { @cells.size }

// Returns none if the position is outside the array.
pub fn WriteOnceArray.state(self, position: Int) -> State? { (try @cells.get(position)).state() }

// Returns a filled cell's value without copying it, or none for any other position.
pub fn WriteOnceArray.get(self, position: Int) -> read T? {
  if @cells.get(position) is some(:filled(value)) { value } else { none }
}

// The number of tickets that are waiting.
pub fn WriteOnceArray.waiting_count(self) -> Size { @waiting.size }

// What a ticket is waiting for, or none if it's no longer waiting.
pub fn WriteOnceArray.waiting_for(self, ticket: Ticket) -> read Need? {
  (try @waiting.get(ticket.number)).need
}

// The missing positions that are holding up the most readers, worst first, up to the limit. Ties go
// to the lower position, and a position that nobody is waiting on is left out.
pub fn WriteOnceArray.blockers(self, limit: Size) -> List<Blocker> { @demand.ranking(limit) }

// Issues a ticket for a need, unless the cells have already decided it.
pub fn WriteOnceArray.register(edit self, take need: Need) -> Registration fails NeedError {
  goal = need.goal(@cells.size)
  if goal.width - @fills.unmarked_in(goal.cover) >= goal.count { return :ready }
  if @failures.unmarked_in(goal.cover) < goal.count { return :impossible }

  number = @tickets_issued
  @tickets_issued += 1
  @fills.watch(number, Target { cover: goal.cover, spare: goal.width - goal.count })
  @failures.watch(number, Target { cover: goal.cover, spare: goal.count - 1 })
  @demand.add_reader(goal.cover)
  @waiting[number] = Waiter { need, cover: goal.cover }
  :waiting(Ticket { number })
}

// Fills a cell, and returns the tickets that this satisfies, in the order they were registered.
// Writing an equal value again does nothing, so a job can safely be run twice.
pub fn WriteOnceArray.write<T: Owned + Equal>(
  edit self,
  position: Int,
  take value: T,
) -> List<Ticket> fails WriteError {
  match @cells.get(position) {
    none => fail :out_of_bounds(position)
    some(:failed) => fail :already_failed(position)
    some(:filled(held)) => if held == value { return [] } else { fail :already_filled(position) }
    some(:missing) => {}
  }

  @cells[position] = :filled(value)
  @demand.remove_position(position)
  satisfied = @fills.mark(position)
  @settle(satisfied)
}

// Records that a cell will never be filled, and returns the tickets that this makes impossible, in
// the order they were registered. Marking it again does nothing.
pub fn WriteOnceArray.mark_failed(edit self, position: Int) -> List<Ticket> fails WriteError {
  match @state(position) {
    none => fail :out_of_bounds(position)
    some(:filled) => fail :already_filled(position)
    some(:failed) => return []
    some(:missing) => {}
  }

  @cells[position] = :failed
  @demand.remove_position(position)
  impossible = @failures.mark(position)
  @settle(impossible)
}

// Withdraws a ticket, so that it's never settled. Returns false if it was no longer waiting.
pub fn WriteOnceArray.cancel(edit self, ticket: Ticket) -> ignorable Bool {
  waiter = @waiting.swap_remove(ticket.number) else return false
  @demand.remove_reader(waiter.cover)
  @fills.forget(ticket.number)
  @failures.forget(ticket.number)
  true
}

fn WriteOnceArray.settle(edit self, numbers: [Int]) -> List<Ticket> {
  tickets = numbers.map(number => Ticket { number })
  for ticket in tickets { @cancel(ticket) }
  tickets
}
