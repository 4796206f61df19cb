test "a range's count falls only for marks inside it" {
  var counters = Counters.new(11)
  cover = blocks.of_range(11, 2, 9)
  expect counters.rings_to_come(cover, 0) == 7
  for position in [1, 2, 8, 9] { _ = counters.mark(position) }
  expect counters.rings_to_come(cover, 0) == 5
}

test "an alarm at level 2 rings on every fourth mark, and is dropped after its last ring" {
  var counters = Counters.new(13)
  expect counters.top_level([blocks.root]) == 3
  expect counters.rings_to_come([blocks.root], 2) == 3
  counters.listen(7, [blocks.root], 2)
  for position in 0..13 {
    expected: List<Int> = if position is 1 | 5 | 9 { [7] } else { [] }
    expect counters.mark(position) == expected
  }

  expect counters.listeners.is_empty()
}

test "one who stops listening leaves the others, and nothing else, behind" {
  var counters = Counters.new(9)
  cover = blocks.of_range(9, 1, 8)
  counters.listen(1, cover, 0)
  counters.listen(2, cover, 0)
  counters.stop_listening(1, cover, 0)
  expect counters.mark(4) == [2]
  counters.stop_listening(2, cover, 0)
  expect counters.listeners.is_empty()
}
