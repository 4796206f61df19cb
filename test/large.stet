// Settles 150,000 readers of long ranges, or of any few of their cells, in an array of a million
// cells, and checks when each one is settled. Checking every waiter on every write would take about
// 10^11 steps.

import random
import writeonce { WriteOnceArray }

const size = 1_000_000
const readers = 150_000

// The cells are filled in order up to here, and the rest fail in order.
const first_failure = 700_000

// The position whose write or failure settles a need for `count` of the cells in from..to.
fn deciding_position(count: Int, from: Int, to: Int) -> Int {
  if from + count <= first_failure { return from + count - 1 }
  max(from, first_failure) + (to - from - count)
}

fn main() {
  var rng = random.new(1), array = WriteOnceArray<Int>.new(size, id: 1), due = List<Int>()
  for reader in 0..readers {
    from = rng.below(size)
    width = 1 + rng.below(size - from)
    count = if reader % 3 == 0 { 1 + rng.below(width) } else { width }
    to = from + width
    _ = array.register(if reader % 3 == 1 { :range(from, to) } else { :any_of(count, from, to) })
    due.push(deciding_position(count, from, to))
  }

  var settled = 0
  for position in 0..size {
    tickets = if position < first_failure {
      array.write(position, 7)
    } else {
      array.mark_failed(position)
    }

    if not tickets.is_sorted() or tickets.any(ticket => due[ticket.number] != position) {
      panic("a change settled the wrong tickets")
    }

    settled += tickets.size
  }

  if settled != readers { panic("not every ticket was settled once") }
}
