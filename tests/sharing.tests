// The array is a plain value, which tasks share through a locked port.

import cores
import writeonce { Registration, Ticket, WriteOnceArray }

type Board { array: WriteOnceArray<Int> }

locked port Results = Board { register, write, write_run, values }

fn Board.register(edit self, to: Int) -> Registration fails writeonce.NeedError {
  @array.register(:range(0, to))
}

// Returns none if the write was refused.
fn Board.write(edit self, position: Int, value: Int) -> List<Ticket>? fails writeonce.WriteError {
  some(@array.write(position, value)) catch :already_filled(_) { none }
}

// Returns none if the run was refused.
fn Board.write_run(edit self, first: Int, take values: List<Int>) -> List<Ticket>?
    fails writeonce.WriteError {
  some(@array.write_run(first, values)) catch :already_filled(_) { none }
}

fn Board.values(self) -> List<Int?> {
  List<Int?>.filled_by(@array.size(), position => @array.get(position).map(value => copy value))
}

data Seen { issued: List<Ticket> = [], settled: List<Ticket> = [], filled: List<Int> = [] }

fn work(worker: Int) -> Seen {
  var seen = Seen {}
  for position in 0..3 {
    if Results.register(3 - position) is :waiting(ticket) { seen.issued.push(ticket) }
    if Results.write(position, worker) is some(settled) {
      seen.settled.extend(settled)
      seen.filled.push(position)
    }
  }

  seen
}

test "when workers race, each cell has one winner and each ticket is settled once" {
  board = Board { array: WriteOnceArray<Int>.new(3, id: 1) }
  seen = with Results = take board {
    simulate(only: [], () => cores.map([1, 2, 3], worker => work(worker)))
  }

  expect seen.flat_map(each => each.filled).sorted() == [0, 1, 2]
  expect seen.flat_map(each => each.settled).sorted() == seen.flat_map(each => each.issued).sorted()
}

// Each worker's run of two cells overlaps its neighbors', and disagrees with them.
fn work_on_run(worker: Int) -> Seen {
  var seen = Seen {}
  if Results.register(worker + 1) is :waiting(ticket) { seen.issued.push(ticket) }
  if Results.write_run(worker, [worker, worker]) is some(settled) {
    seen.settled = settled
    seen.filled = [worker, worker + 1]
  }

  seen
}

test "when runs race, each is written whole or not at all" {
  board = Board { array: WriteOnceArray<Int>.new(4, id: 1) }
  (seen, values) = with Results = take board {
    (
      simulate(only: [], () => cores.map([0, 1, 2], worker => work_on_run(worker))),
      Results.values(),
    )
  }

  filled = seen.flat_map(each => each.filled)
  settled = seen.flat_map(each => each.settled)
  if filled == [1, 2] {
    expect values == [none, 1, 1, none] and settled == []
  } else {
    expect filled == [0, 1, 2, 3] and values == [0, 0, 2, 2]
    expect settled.sorted() == seen.flat_map(each => each.issued).sorted()
  }
}
