import ./tests/helpers { wait, wait_all }

test "cells can be filled in any order" {
  var array = WriteOnceArray<Text>.new(3, id: 1)
  expect array.write(2, "c") == []
  expect array.write(0, "a") == []
  expect array.size() == 3
  expect array.get(0) == "a" and array.get(1) is none and array.get(2) == "c"
  expect array.state(0) == :filled and array.state(1) == :missing
}

test "a filled cell takes the same value again, and nothing else" {
  var array = WriteOnceArray<Text>.new(1, id: 1)
  expect array.write(0, "first") == []
  expect array.write(0, "first") == []
  expect array.write(0, "second") fails :already_filled(0)
  expect array.mark_failed(0) fails :already_filled(0)
  expect array.get(0) == "first"
}

test "a value that's equal but not the same doesn't replace the first" {
  var array = WriteOnceArray<F64>.new(1, id: 1)
  expect array.write(0, 0.0) == []
  expect array.write(0, -0.0) == []
  expect (try array.get(0)).bits() == 0
}

type Score { value: F64 }

Score is Equal {
  fn equals(self, other: Score) -> Bool { @value.bits() == other.value.bits() }
}

test "a repeated NaN is refused, unless the value's type compares its bits" {
  nan = 0.0 / 0.0
  var floats = WriteOnceArray<F64>.new(1, id: 1), scores = WriteOnceArray<Score>.new(1, id: 2)
  expect floats.write(0, nan) == []
  expect floats.write(0, nan) fails :already_filled(0)

  expect scores.write(0, Score { value: nan }) == []
  expect scores.write(0, Score { value: nan }) == []
  expect scores.write(0, Score { value: 1.0 }) fails :already_filled(0)
}

test "a failed cell stays failed" {
  var array = WriteOnceArray<Text>.new(1, id: 1)
  expect array.mark_failed(0) == []
  expect array.mark_failed(0) == []
  expect array.write(0, "late") fails :already_failed(0)
  expect array.state(0) == :failed and array.get(0) is none
}

test "a failed cell keeps its first reason, even an empty one" {
  var array = WriteOnceArray<Text>.new(2, id: 1)
  reason = each("disk full", "", " ", "nö\nway")
  expect array.mark_failed(0, reason) == [] and array.mark_failed(1) == []
  for position in 0..2 {
    expect array.mark_failed(position, "timeout") == [] and array.mark_failed(position) == []
    expect array.write(position, "late") fails :already_failed(_)
  }

  expect array.reason(0) == reason and array.reason(1) == ""
}

test "only a failed cell has a reason" {
  var array = WriteOnceArray<Text>.new(2, id: 1)
  _ = array.write(1, "a")
  expect array.mark_failed(1, "late") fails :already_filled(1)
  for position in [Int.min_value(), -1, 0, 1, 2, Int.max_value()] {
    expect array.reason(position) is none
  }
}

test "a position outside the array is refused" {
  var array = WriteOnceArray<Text>.new(each(0, 3), id: 1)
  position = each(Int.min_value(), -1, 3, Int.max_value())
  expect array.write(position, "a") fails :out_of_bounds(_)
  expect array.mark_failed(position) fails :out_of_bounds(_)
  expect array.state(position) is none and array.get(position) is none
}

test "a range is satisfied by the write that fills its last gap, and only once" {
  var array = WriteOnceArray<Int>.new(5, id: 1)
  ticket = wait(edit array, :range(1, 4))
  for position in [3, 0, 1, 1, 4] { expect array.write(position, 7) == [] }
  expect array.waiting_for(ticket) == :range(1, 4) and array.waiting_count() == 1
  expect array.write(2, 7) == [ticket]
  expect array.write(2, 7) == []
  expect array.waiting_for(ticket) is none and array.waiting_count() == 0
}

test "a list of positions may be unsorted and have repeats" {
  var array = WriteOnceArray<Int>.new(5, id: 1)
  ticket = wait(edit array, :positions([4, 0, 4]))
  expect array.write(4, 7) == []
  expect array.mark_failed(2) == []
  expect array.write(0, 7) == [ticket]
}

test "any two of four survives two failures, but not three" {
  var array = WriteOnceArray<Int>.new(4, id: 1)
  ticket = wait(edit array, :any_of(count: 2, from: 0, to: 4))
  expect array.mark_failed(0) == []
  expect array.write(1, 7) == []
  expect array.mark_failed(2) == []
  var unlucky = copy array
  expect array.write(3, 7) == [ticket]
  expect unlucky.mark_failed(3) == [ticket]
}

test "tickets that are settled together come back in registration order" {
  var array = WriteOnceArray<Int>.new(8, id: 1)
  needs: List<Need> = [:range(0, 8), :positions([5]), :any_of(4, 4, 8), :range(5, 6), :range(0, 8)]
  tickets = wait_all(edit array, needs)
  for position in [0, 1, 2, 3, 4, 6, 7] { expect array.write(position, 7) == [] }
  settled = if each(true, false) { array.write(5, 7) } else { array.mark_failed(5) }
  expect settled == tickets and settled.is_sorted()
}

test "a need that's already decided gets no ticket" {
  var array = WriteOnceArray<Int>.new(3, id: 1)
  _ = array.write(0, 7)
  _ = array.mark_failed(1)
  expect array.register(:range(0, 1)) == :ready
  expect array.register(:any_of(1, 0, 3)) == :ready
  expect array.register(:positions([2, 1])) == :impossible
  expect array.register(:any_of(3, 0, 3)) == :impossible
  expect array.waiting_count() == 0
}

test "a need for nothing is ready, even in an empty array" {
  var array = WriteOnceArray<Int>.new(each(0, 2), id: 1)
  expect array.register(:range(0, 0)) == :ready
  expect array.register(:positions([])) == :ready
  expect array.register(:any_of(0, 0, array.size())) == :ready
}

test "a need that makes no sense is refused" {
  var array = WriteOnceArray<Int>.new(3, id: 1)
  expect array.register(:range(2, 1)) fails :bad_range(2, 1)
  expect array.register(:range(0, 4)) fails :bad_range(0, 4)
  expect array.register(:any_of(1, Int.min_value(), Int.max_value())) fails :bad_range(_, _)
  expect array.register(:positions([0, 3])) fails :out_of_bounds(3)
  expect array.register(:any_of(3, 0, 2)) fails :bad_count(3)
  expect array.register(:any_of(-1, 0, 2)) fails :bad_count(-1)
  expect array.waiting_count() == 0
}

test "a canceled ticket is never settled, and its number isn't reused" {
  var array = WriteOnceArray<Int>.new(1, id: 1)
  canceled = wait(edit array, :range(0, 1))
  expect array.cancel(canceled)
  kept = wait(edit array, :range(0, 1))
  expect kept != canceled and not array.cancel(canceled)
  expect array.write(0, 7) == [kept]
  expect not array.cancel(kept)
}

fn ranking(array: WriteOnceArray<Int>, limit: Size) -> List<(Int, Int)> {
  array.blockers(limit).map(blocker => (Int(blocker.position), Int(blocker.readers)))
}

test "the blockers are the missing positions with the most readers, and ties go to the lowest" {
  var array = WriteOnceArray<Int>.new(7, id: 1)
  range = wait(edit array, :range(0, 3))
  _ = wait(edit array, :positions([2, 5, 2]))
  _ = wait(edit array, :any_of(2, 1, 4))
  expect ranking(array, 99) == [(2, 3), (1, 2), (0, 1), (3, 1), (5, 1)]
  expect ranking(array, 1) == [(2, 3)] and ranking(array, 0) == []

  _ = array.write(2, 7)
  _ = array.mark_failed(3)
  expect ranking(array, 99) == [(1, 2), (0, 1), (5, 1)]

  array.cancel(range)
  _ = array.write(1, 7)
  expect ranking(array, 99) == [(5, 1)]
}

test "with no readers there are no blockers" {
  expect WriteOnceArray<Int>.new(each(0, 1, 5), id: 1).blockers(99) == []
}

test "each refusal says what was wrong" {
  expect "{WriteError.out_of_bounds(-1)}" == "position -1 is outside the array"
  expect "{WriteError.already_filled(2)}" == "cell 2 is already filled"
  expect "{WriteError.already_failed(2)}" == "cell 2 has already failed"
  expect "{NeedError.out_of_bounds(9)}" == "position 9 is outside the array"
  expect "{NeedError.bad_range(2, 1)}" == "the range 2..1 runs backward or goes outside the array"
  expect "{NeedError.bad_count(5)}" == "the count 5 is negative or larger than its range"
}

test "a ticket from one array doesn't withdraw a reader of another" {
  var left = WriteOnceArray<Int>.new(2, id: 1), right = WriteOnceArray<Int>.new(2, id: 2)
  left_ticket = wait(edit left, :range(0, 2))
  right_ticket = wait(edit right, :range(0, 1))
  expect left_ticket.number == 0 and right_ticket.number == 0
  expect left_ticket.array_id == 1 and right_ticket.array_id == 2
  expect left_ticket != right_ticket and left_ticket < right_ticket
  expect Map.of_pairs([(left_ticket, "left"), (right_ticket, "right")]).size == 2

  expect right.waiting_for(left_ticket) is none and not right.cancel(left_ticket)
  expect right.waiting_count() == 1 and ranking(right, 99) == [(0, 1)]
  expect right.write(0, 7) == [right_ticket]
  expect left.cancel(left_ticket)
}

test "an array and its tickets give back any id" {
  id = each(Int.min_value(), -1, 0, Int.max_value())
  var array = WriteOnceArray<Int>.new(1, id)
  expect array.id() == id and wait(edit array, :range(0, 1)).array_id == id
}

test "tickets are ordered by id, and then by number" {
  var tickets = List<Ticket>()
  for id in [Int.min_value(), -1, 0, Int.max_value()] {
    var array = WriteOnceArray<Int>.new(1, id)
    for _ in 0..2 { tickets.push(wait(edit array, :range(0, 1))) }
  }

  for i in 1..tickets.size { expect tickets[i - 1] < tickets[i] }
}

test "a copy keeps its original's id, and then goes its own way" {
  var original = WriteOnceArray<Int>.new(2, id: 7)
  ticket = wait(edit original, :range(0, 1))
  var twin = copy original
  expect twin.id() == 7 and twin.cancel(ticket)
  expect original.write(0, 7) == [ticket]
}

test "ranges, lists and any-few needs are settled together, in order" {
  var array = WriteOnceArray<Int>.new(10, id: 1)
  a = wait(edit array, :range(2, 5))
  b = wait(edit array, :positions([4, 2]))
  c = wait(edit array, :range(3, 4))
  d = wait(edit array, :any_of(3, 2, 8))
  e = wait(edit array, :range(2, 6))
  f = wait(edit array, :range(4, 5))
  expect array.write(2, 7) == []
  expect array.write(3, 7) == [c]
  expect array.cancel(f)
  expect array.write(4, 7) == [a, b, d]
  expect ranking(array, 99) == [(5, 1)]
  expect array.mark_failed(5) == [e]
}

test "an any-few reader counts once in every missing cell of its range" {
  var array = WriteOnceArray<Int>.new(100, id: 1)
  ten = List.filled_by(10, _ => wait(edit array, :any_of(2, 0, 90)))
  for _ in 0..9 { _ = wait(edit array, :range(95, 96)) }
  expect ranking(array, 3) == [(0, 10), (1, 10), (2, 10)]
  expect array.write(0, 7) == []
  expect array.write(1, 7) == ten
  expect ranking(array, 99) == [(95, 9)]
}
