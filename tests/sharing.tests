// The array is a plain value, which tasks share through a locked port.

import cores
import writeonce { Registration, Ticket, WriteOnceArray }

type Board { array: WriteOnceArray<Int> }

locked port Results = Board { register, write }

fn Board.register(edit self, to: Int) -> Registration fails writeonce.NeedError {
  @array.register(:range(0, to))
}

// Returns none if the write was refused.
fn Board.write(edit self, position: Int, value: Int) -> List<Ticket>? fails writeonce.WriteError {
  some(@array.write(position, value)) catch :already_filled(_) { none }
}

data Seen { issued: List<Ticket> = [], settled: List<Ticket> = [], filled: List<Int> = [] }

fn work(worker: Int) -> Seen {
  var seen = Seen {}
  for position in 0..3 {
    if Results.register(3 - position) is :waiting(ticket) { seen.issued.push(ticket) }
    if Results.write(position, worker) is some(settled) {
      seen.settled.extend(settled)
      seen.filled.push(position)
    }
  }

  seen
}

test "when workers race, each cell has one winner and each ticket is settled once" {
  board = Board { array: WriteOnceArray<Int>.new(3, id: 1) }
  seen = with Results = take board {
    simulate(only: [], () => cores.map([1, 2, 3], worker => work(worker)))
  }

  expect seen.flat_map(each => each.filled).sorted() == [0, 1, 2]
  expect seen.flat_map(each => each.settled).sorted() == seen.flat_map(each => each.issued).sorted()
}
