// Examples of what a reader is told when they ask about a need.

import writeonce { Blocker, Explanation, Failure, Need, Progress, WriteOnceArray }
import ./helpers { wait, wait_all }

// How many cells are filled, failed and missing, and how many more fills are needed.
fn counts(array: WriteOnceArray<Int>, need: Need) -> [Int; 4] {
  progress = array.progress(need, limit: 0)
  [progress.filled, progress.failed, progress.missing, progress.more_needed]
}

fn impossible_by(failures: [(Int, Str)]) -> Explanation {
  :impossible(failures.map(((position, reason)) => Failure { position, reason }))
}

test "any few are met by the first to be filled, whatever happens afterward" {
  var array = WriteOnceArray<Int>.new(8, id: 1)
  need = Need.any_of(2, 0, 6)
  ticket = wait(edit array, need)
  expect array.write(5, 7) == [] and array.write(7, 7) == [] and array.write(3, 7) == [ticket]
  expect array.explain(need) == :met([5, 3])

  expect array.write(0, 7) == [] and array.mark_failed(1) == [] and array.write(5, 7) == []
  expect array.explain(need) == :met([5, 3])
  expect array.explain(:any_of(3, 0, 6)) == :met([5, 3, 0])
  expect array.progress(need, limit: 8)
    == Progress { filled: 3, failed: 1, missing: 2, more_needed: 0, missing_positions: [2, 4] }
}

test "a range or a list is impossible by its first failure alone" {
  var array = WriteOnceArray<Int>.new(6, id: 1)
  ticket = wait(edit array, :range(0, 6))
  expect array.mark_failed(4, "disk full") == [ticket]
  expect array.mark_failed(1, "gave up") == []
  expect array.mark_failed(4, "timeout") == [] and array.reason(4) == "disk full"

  expect array.explain(:range(0, 6)) == impossible_by([(4, "disk full")])
  expect array.explain(:positions([1, 4, 1])) == impossible_by([(4, "disk full")])
  expect array.explain(:range(0, 3)) == impossible_by([(1, "gave up")])
  for position in [0, -1, 6] { expect array.reason(position) is none }
}

test "any few are impossible by the failures up to the one that left too few" {
  var array = WriteOnceArray<Int>.new(6, id: 1)
  need = Need.any_of(3, 1, 6)
  ticket = wait(edit array, need)
  expect array.mark_failed(5, "a") == [] and array.write(2, 7) == []
  expect array.mark_failed(0, "x") == [] and array.mark_failed(1) == []
  expect array.explain(need) == :undecided and counts(array, need) == [1, 2, 2, 2]

  explanation = impossible_by([(5, "a"), (1, ""), (3, "c")])
  expect array.mark_failed(3, "c") == [ticket] and array.explain(need) == explanation
  expect array.mark_failed(4, "d") == [] and array.explain(need) == explanation
  expect counts(array, need) == [1, 4, 0, 2]
}

test "a need that was never registered is answered, and asking issues no ticket" {
  var array = WriteOnceArray<Int>.new(10, id: 1)
  _ = array.write(9, 7)
  list = Need.positions([9, 4, 9, 2])
  expect counts(array, list) == [1, 0, 2, 2]
  expect array.progress(list, limit: 0).missing_positions == []
  expect array.progress(list, limit: 1).missing_positions == [2]
  expect array.progress(list, limit: 10).missing_positions == [2, 4]

  for position in [4, 2] { _ = array.write(position, 7) }
  expect array.explain(list) == :met([9, 4, 2]) and array.explain(:range(2, 5)) == :undecided
  _ = array.write(3, 7)
  expect array.explain(:range(2, 5)) == :met([4, 2, 3])

  expect array.waiting_count() == 0 and array.blockers(10) == []
  expect wait(edit array, :range(0, 1)).number == 0
}

test "an impossible need still counts the fills that it lacks" {
  var array = WriteOnceArray<Int>.new(5, id: 1)
  _ = array.write(2, 7)
  _ = array.mark_failed(1)
  expect array.progress(:range(1, 5), limit: 1 << 56)
    == Progress { filled: 1, failed: 1, missing: 2, more_needed: 3, missing_positions: [3, 4] }
}

fn one_filled_among_failures() -> WriteOnceArray<Int> {
  var array = WriteOnceArray<Int>.new(4, id: 1)
  _ = array.write(1, 7)
  for position in [0, 2, 3] { _ = array.mark_failed(position) }
  array
}

test "a need for nothing is met by no cells" {
  array = one_filled_among_failures()
  for need in [Need.range(2, 2), :positions([]), :any_of(0, 0, 4)] {
    expect array.explain(need) == :met([])
  }

  expect counts(array, :any_of(0, 0, 4)) == [1, 3, 0, 0]
}

test "both questions refuse a need that makes no sense" {
  array = one_filled_among_failures()
  expect array.explain(:range(3, 2)) fails :bad_range(3, 2)
  expect array.progress(:range(3, 2), limit: 4) fails :bad_range(3, 2)
  expect array.explain(:positions([1, 7, -1])) fails :out_of_bounds(7)
  expect array.progress(:positions([1, 7, -1]), limit: 4) fails :out_of_bounds(7)
  expect array.explain(:any_of(5, 0, 4)) fails :bad_count(5)
  expect array.progress(:any_of(5, 0, 4), limit: 4) fails :bad_count(5)
}

test "refused calls don't count, and a copy keeps the order and the reasons" {
  var original = WriteOnceArray<Int>.new(3, id: 1)
  expect original.write(1, 7) == [] and original.mark_failed(2, "lost") == []
  expect original.write(2, 7) fails :already_failed(2)
  expect original.mark_failed(1, "late") fails :already_filled(1)
  expect original.reason(1) is none

  var twin = copy original
  expect original.write(0, 7) == []
  expect original.write(1, 8) fails :already_filled(1)
  expect original.explain(:range(0, 2)) == :met([1, 0])

  expect twin.mark_failed(0, "x") == []
  expect twin.explain(:range(0, 2)) == impossible_by([(0, "x")])
  expect twin.explain(:range(0, 3)) == impossible_by([(2, "lost")])
}

test "a ticket's need stays as it was registered, and its progress says what's left" {
  var array = WriteOnceArray<Int>.new(5, id: 1)
  need = Need.positions([4, 0, 4, 2])
  ticket = wait(edit array, need)
  expect array.write(4, 7) == []
  expect array.waiting_for(ticket) == :positions([4, 0, 4, 2])
  expect array.progress(need, limit: 5)
    == Progress { filled: 1, failed: 0, missing: 2, more_needed: 2, missing_positions: [0, 2] }
}

test "the three ways to need the same cells get the same answers" {
  var array = WriteOnceArray<Int>.new(4, id: 1)
  needs: List<Need> = [:any_of(3, 1, 4), :range(1, 4), :positions([3, 2, 1])]
  tickets = wait_all(edit array, needs)
  expect array.write(3, 7) == []
  expect array.blockers(4)
    == [Blocker { position: 1, readers: 3 }, Blocker { position: 2, readers: 3 }]

  expect array.mark_failed(2, "x") == tickets
  for need in needs {
    expect array.explain(need) == impossible_by([(2, "x")])
    expect array.progress(need, limit: 4)
      == Progress { filled: 1, failed: 1, missing: 1, more_needed: 2, missing_positions: [1] }
  }
}

test "a run meets one any-few need, and the failures around it make another impossible" {
  var array = WriteOnceArray<Text>.new(6, id: 1)
  needs: List<Need> = [:any_of(2, 0, 6), :range(1, 3), :any_of(5, 0, 6)]
  tickets = wait_all(edit array, needs)
  expect array.cancel(tickets[1]) and array.mark_failed(0, "x") == []

  expect array.write_run(1, ["a", "b", "c", "d"]) == [tickets[0]]
  expect array.explain(needs[0]) == :met([1, 2])
  expect array.blockers(6) == [Blocker { position: 5, readers: 1 }]

  expect array.mark_failed(5, "y") == [tickets[2]]
  expect array.explain(needs[2]) == impossible_by([(0, "x"), (5, "y")])
}
