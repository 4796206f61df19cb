// Checks that an array gives back what it held for tickets that are over.

import random
import sim
import writeonce { Need, WriteOnceArray }
import ./helpers { wait }

// A copy has all of the original's entries, and hash tables of the same sizes. So this counts both
// what was left behind and room that was kept for it.
fn bytes_held(array: WriteOnceArray<Int>) -> Int {
  var copies = List<WriteOnceArray<Int>>()
  sim.bytes_allocated(() => copies.push(copy array))
}

// A need for this position, or for it and some that come after it.
fn need_at(position: Int, size: Size, edit rng: random.Rng) -> Need {
  to = position + 1 + rng.below(size - position)
  match rng.below(3) {
    0 => :range(position, to)
    1 => :positions([position, to - 1])
    else => :any_of(1 + rng.below(to - position), position, to)
  }
}

test "rounds of registering and canceling leave nothing behind" {
  var array = WriteOnceArray<Int>.new(200, id: 1), rng = random.new(1)
  empty = bytes_held(array)
  for round in 0..200 {
    var tickets = List.filled_by(30, _ => wait(edit array, need_at(round, 200, edit rng)))
    rng.shuffle(edit tickets)
    for ticket in tickets { expect array.cancel(ticket) }
    expect bytes_held(array) <= empty + 20_000
  }
}

type Ending = canceled | satisfied | impossible

test "a crowd's memory is given back, however its tickets end" {
  var array = WriteOnceArray<Int>.new(200, id: 1), rng = random.new(1)
  empty = bytes_held(array)
  tickets = List.filled_by(3000, _ => wait(edit array, need_at(rng.below(200), 200, edit rng)))
  expect bytes_held(array) > empty + 1_000_000

  match each(Ending.all) {
    :canceled => for ticket in tickets { array.cancel(ticket) }
    :satisfied => for position in 0..200 { _ = array.write(position, 7) }
    :impossible => for position in 0..200 { _ = array.mark_failed(position) }
  }

  expect array.waiting_count() == 0 and bytes_held(array) <= empty + 20_000
}

test "a reader who stays doesn't keep the room of a crowd that has left" {
  var array = WriteOnceArray<Int>.new(40, id: 1), never_crowded = WriteOnceArray<Int>.new(40, id: 2)
  for position in 0..40 {
    need = Need.range(position, position + 1)
    _ = wait(edit never_crowded, need)
    _ = wait(edit array, need)
    crowd = List.filled_by(500, _ => wait(edit array, need))
    for ticket in crowd { array.cancel(ticket) }
  }

  expect bytes_held(array) <= 2 * bytes_held(never_crowded)
}

test "an array of whole numbers takes under 200 bytes a cell, whatever happens to its cells" {
  var array = WriteOnceArray<Int>.new(1025, id: 1)
  expect bytes_held(array) < 200 * array.size()

  is_failure = each(false, true)
  for position in 0..array.size() {
    _ = if is_failure { array.mark_failed(position) } else { array.write(position, 7) }
  }

  expect bytes_held(array) < 200 * array.size()
}
