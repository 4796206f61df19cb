// Examples of what a reader is told when they ask about a need.

import writeonce { Need, Progress, WriteOnceArray }

// How many cells are filled, failed and missing, and how many more fills are needed.
fn counts(array: WriteOnceArray<Int>, need: Need) -> [Int; 4] {
  progress = array.progress(need, limit: 0)
  [progress.filled, progress.failed, progress.missing, progress.more_needed]
}

test "a list counts each position once, and gives the lowest that are missing" {
  var array = WriteOnceArray<Int>.new(10, id: 1)
  _ = array.write(9, 7)
  list = Need.positions([9, 4, 9, 2])
  expect counts(array, list) == [1, 0, 2, 2]
  expect array.progress(list, limit: 0).missing_positions == []
  expect array.progress(list, limit: 1).missing_positions == [2]
  expect array.progress(list, limit: 10).missing_positions == [2, 4]
}

test "an impossible need still counts the fills that it lacks" {
  var array = WriteOnceArray<Int>.new(5, id: 1)
  _ = array.write(2, 7)
  _ = array.mark_failed(1)
  expect array.progress(:range(1, 5), limit: 1 << 56)
    == Progress { filled: 1, failed: 1, missing: 2, more_needed: 3, missing_positions: [3, 4] }
}
