// A run costs about what its single writes do.

import writeonce { Need }
import ./measuring { Kind, crowded, random_needs, steps_of }

// The steps of filling 2,000 cells from the top down, by runs of this length or by their single
// writes. Every seventh cell is filled already.
fn steps_to_fill(kind: Kind, length: Size, is_by_runs: Bool) -> Int {
  var array = crowded(2000, random_needs(600, kind, 0, 2000)), values = List.filled(length, 7)
  for position in 0..2000 by 7 { _ = array.write(position, 7) }
  steps = steps_of(
    () => for run in reverse 0..2000 / length {
      if is_by_runs {
        _ = array.write_run(run * length, values)
      } else {
        for offset, value in values { _ = array.write(run * length + offset, value) }
      }
    }
  )

  expect array.waiting_count() == 0
  steps
}

test "a run of any length costs at most twice as much as its single writes" {
  kind = each(Kind.all)
  length = each(1, 40, 2000)
  singly = steps_to_fill(kind, length, is_by_runs: false)
  expect 0 < steps_to_fill(kind, length, is_by_runs: true) <= 2 * singly
}

// The steps of a run that settles nobody, of its repeat and of a run that's refused.
fn steps_of_idle_runs(size: Size, readers: Size) -> List<Int> {
  var array = crowded(size, List.filled(readers, Need.range(0, size)))
  [
    steps_of(() => { expect array.write_run(5, [7, 7, 7]) == [] }),
    steps_of(() => { expect array.write_run(5, [7, 7, 7]) == [] }),
    steps_of(() => {
      expect array.write_run(3, [8, 8, 8]) fails :already_filled(5)
    }),
  ]
}

test "250 times the cells and 150 times the readers make a short run at most 3 times as costly" {
  small = steps_of_idle_runs(200, 20)
  for run, steps in steps_of_idle_runs(50_000, 3000) { expect 0 < steps <= 3 * small[run] }
}
