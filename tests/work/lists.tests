// Readers of lists cost nothing in a write to a cell that they don't list.

import writeonce { Need }
import ./measuring { Meter, crowded }

// Each reader needs a cell of its own and the last one. Returns the steps of the costliest write to
// the first 3,000 cells.
fn costliest_write_among_lists(readers: Size) -> Int {
  needs = List.filled_by(readers, position => Need.positions([position, 3000]))
  var array = crowded(3001, needs), meter = Meter {}
  for position in 0..3000 {
    meter.measure(() => { expect array.write(position, 7) == [] })
  }

  meter.costliest
}

test "a write that settles nobody doesn't shrink the table of other cells' lists" {
  expect 0 < costliest_write_among_lists(3000) <= 2 * costliest_write_among_lists(10)
}
