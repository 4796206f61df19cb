test "cells can be filled in any order" {
  var array = WriteOnceArray<Text>.new(3)
  array.write(2, "c")
  array.write(0, "a")
  expect array.size() == 3
  expect array.get(0) == "a" and array.get(1) is none and array.get(2) == "c"
  expect array.state(0) == :filled and array.state(1) == :missing
}

test "a filled cell takes the same value again, and nothing else" {
  var array = WriteOnceArray<Text>.new(1)
  array.write(0, "first")
  array.write(0, "first")
  expect array.write(0, "second") fails :already_filled(0)
  expect array.mark_failed(0) fails :already_filled(0)
  expect array.get(0) == "first"
}

test "a value that's equal but not the same doesn't replace the first" {
  var array = WriteOnceArray<F64>.new(1)
  array.write(0, 0.0)
  array.write(0, -0.0)
  expect (try array.get(0)).bits() == 0
}

test "a failed cell stays failed" {
  var array = WriteOnceArray<Text>.new(1)
  array.mark_failed(0)
  array.mark_failed(0)
  expect array.write(0, "late") fails :already_failed(0)
  expect array.state(0) == :failed and array.get(0) is none
}

test "a position outside the array is refused" {
  var array = WriteOnceArray<Text>.new(each(0, 3))
  position = each(Int.min_value(), -1, 3, Int.max_value())
  expect array.write(position, "a") fails :out_of_bounds(_)
  expect array.mark_failed(position) fails :out_of_bounds(_)
  expect array.state(position) is none and array.get(position) is none
}
