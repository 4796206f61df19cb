fn positions_in(size: Size, blocks: [Block]) -> List<Int> {
  var positions = List<Int>(), unopened = copy blocks
  while unopened.pop() is some(block) {
    if block >= size {
      positions.push(block - size)
    } else {
      unopened.extend([2 * block, 2 * block + 1])
    }
  }

  positions.sorted()
}

test "every range of a small array is covered exactly" {
  for size in 0..=33 {
    for to in 0..=size {
      for from in 0..=to {
        expect positions_in(size, of_range(size, from, to))
          == List.filled_by(to - from, i => from + i)
      }
    }
  }
}

test "a long range takes few blocks" (from: u16, margin: u16) {
  expect of_range(1_000_000, from, 1_000_000 - Int(margin)).size <= 2 * 20
}

test "a repeated position is covered once" {
  expect positions_in(5, of_positions(5, [4, 0, 4, 2, 0])) == [0, 2, 4]
}
