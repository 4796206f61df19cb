// Examples of writing a run of cells in one call.

import writeonce { Blocker, Need, WriteOnceArray }
import ./helpers { wait, wait_all }

test "a run fills its cells, and returns the tickets that it satisfies" {
  var array = WriteOnceArray<Text>.new(8, id: 1)
  needs: List<Need> = [:range(0, 3), :any_of(4, 0, 8), :range(0, 8)]
  tickets = wait_all(edit array, needs)
  values: List<Text> = ["a", "b", "c", "d"]
  expect array.write_run(0, values) == tickets[..2]
  for position, value in values { expect array.get(position) == value }
  expect array.state(4) == :missing and array.waiting_count() == 1
  expect array.blockers(2)
    == [Blocker { position: 4, readers: 1 }, Blocker { position: 5, readers: 1 }]
}

test "a cell that already holds its value keeps its place in explanations" {
  var array = WriteOnceArray<Text>.new(6, id: 1)
  _ = array.write(4, "x")
  ticket = wait(edit array, :range(2, 6))
  expect array.write_run(3, ["w", "x", "y"]) == []
  expect array.explain(:any_of(2, 0, 6)) == :met([4, 3])
  expect array.write_run(2, ["v"]) == [ticket]
  expect array.explain(:range(2, 6)) == :met([4, 3, 5, 2])
}

test "a repeated run is accepted, and returns nothing" {
  var array = WriteOnceArray<Text>.new(4, id: 1)
  need = Need.positions([2, 1])
  ticket = wait(edit array, need)
  expect array.write_run(1, ["a", "b"]) == [ticket]
  expect array.explain(need) == :met([1, 2])
  expect array.write_run(1, ["a", "b"]) == []
  expect array.explain(need) == :met([1, 2])
}

test "a run is refused for its lowest position that's at fault" {
  var array = WriteOnceArray<Text>.new(4, id: 1)
  _ = (array.write(0, "a"), array.write(1, "b"), array.write(3, "d"), array.mark_failed(2))
  expect array.write_run(0, ["a", "z", "c"]) fails :already_filled(1)
  expect array.write_run(1, ["b", "c"]) fails :already_failed(2)
  expect array.write_run(3, ["d", "e"]) fails :out_of_bounds(4)
  expect array.write_run(-1, ["q", "a"]) fails :out_of_bounds(-1)
  expect array.write_run(3, ["z", "e"]) fails :already_filled(3)
}

test "a run of no values is accepted anywhere, and does nothing" {
  var array = WriteOnceArray<Text>.new(4, id: 1)
  ticket = wait(edit array, :range(0, 4))
  for first in [0, 4, 9, -1, Int.min_value(), Int.max_value()] {
    expect array.write_run(first, []) == []
  }

  expect array.waiting_for(ticket) == :range(0, 4)
  expect array.progress(:range(0, 4), limit: 0).missing == 4
}

test "ten runs fill 100,000 cells from the top down" {
  var array = WriteOnceArray<Text>.new(100_000, id: 1)
  tickets = List.filled_by(1000, i => wait(edit array, :range(100 * i, 100 * (i + 1))))
  for run in reverse 0..10 {
    first = 10_000 * run
    values = List<Text>.filled_by(10_000, offset => "{first + offset}")
    expect array.write_run(first, values) == tickets[100 * run..100 * (run + 1)]
  }

  expect array.waiting_count() == 0
  expect array.explain(:any_of(2, 0, 100_000)) == :met([90_000, 90_001])
}

test "a run's tickets come back in registration order, whichever cells completed them" {
  var array = WriteOnceArray<Text>.new(3, id: 1)
  needs: List<Need> = [:range(0, 3), :positions([0]), :any_of(2, 0, 3), :range(0, 1)]
  tickets = wait_all(edit array, needs)
  expect array.write_run(0, ["a", "b", "c"]) == tickets
}

test "a refused run fills no cell and settles nobody, even below the position at fault" {
  var array = WriteOnceArray<Text>.new(2, id: 1)
  ticket = wait(edit array, :range(0, 1))
  expect array.write_run(0, ["a", "b", "c"]) fails :out_of_bounds(2)

  _ = if each(true, false) { array.write(1, "z") } else { array.mark_failed(1) }
  expect array.write_run(0, ["a", "b"]) fails :already_filled(1) | :already_failed(1)
  expect array.state(0) == :missing and array.write(0, "other") == [ticket]
}

test "a run that starts as far away as an Int can be is refused for its first position" {
  var array = WriteOnceArray<Text>.new(each(0, 3), id: 1)
  first = each(Int.min_value(), Int.max_value() - 1, Int.max_value())
  expect array.write_run(first, ["a", "b", "c"]) fails error and error == :out_of_bounds(first)
}

test "an array and its copy each take their own run, and each settle the ticket" {
  var original = WriteOnceArray<Text>.new(2, id: 1)
  ticket = wait(edit original, :range(0, 2))
  var twin = copy original
  expect twin.write_run(0, ["a", "b"]) == [ticket] and original.waiting_count() == 1
  expect original.write_run(0, ["y", "z"]) == [ticket]
  expect twin.get(0) == "a" and original.get(0) == "y"
}

test "a run compares floats as a single write does" {
  nan = 0.0 / 0.0
  var array = WriteOnceArray<F64>.new(2, id: 1)
  expect array.write(0, 0.0) == [] and array.write_run(0, [-0.0, nan]) == []
  expect (try array.get(0)).bits() == 0
  expect array.write_run(0, [0.0, nan]) fails :already_filled(1)
}

test "a run that overlaps another at a NaN is refused whole" {
  nan = 0.0 / 0.0
  var array = WriteOnceArray<F64>.new(4, id: 1)
  ticket = wait(edit array, :range(0, 4))
  expect array.write_run(0, [1.0, nan]) == []
  expect array.write_run(1, [nan, 2.0, 3.0]) fails :already_filled(1)
  expect array.state(2) == :missing and array.state(3) == :missing
  expect array.write_run(2, [2.0, 3.0]) == [ticket]
}

unique type Key { number: Int }

// It has `==`, but its key can't be copied.
type Lease { key: Key }

Lease is Equal {
  fn equals(self, other: Lease) -> Bool { @key.number == other.key.number }
}

fn lease(number: Int) -> Lease { Lease { key: Key { number } } }

test "a run takes values that can't be copied" {
  var array = WriteOnceArray<Lease>.new(2, id: 1)
  expect array.write(0, lease(7)) == []
  expect array.write_run(0, [lease(7), lease(8)]) == []
  expect (try array.get(1)) == lease(8)
  expect array.write_run(1, [lease(9)]) fails :already_filled(1)
}

port Seats {
  release(number: Int)
}

unique type Seat { number: Int } cleanup Seats.release(number)

// It has `==`, and gives back its seat when it's dropped.
type Booking { seat: Seat }

Booking is Equal {
  fn equals(self, other: Booking) -> Bool { @seat.number == other.seat.number }
}

fn booking(number: Int) -> Booking { Booking { seat: Seat { number } } }

test "a refused run or write drops each of its values once, and none that the array holds" {
  var array = WriteOnceArray<Booking>.new(2, id: 1)
  expect array.write(1, booking(5)) == []
  expect array.write_run(0, [booking(1), booking(6)]) fails :already_filled(1)
  expect Seats.release.calls.map(call => call.args.number).sorted() == [1, 6]

  expect array.write(1, booking(7)) fails :already_filled(1)
  expect Seats.release.calls.map(call => call.args.number).sorted() == [1, 6, 7]
  expect array.state(0) == :missing and (try array.get(1)).seat.number == 5
}
