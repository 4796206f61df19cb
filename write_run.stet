// Writing a run of cells in one call. Every value is checked before any is written.

part of writeonce

// Writes the values to the cells from `first` up, and judges each as `write` does. If any is
// refused, none is written, they're all dropped, and the error is for the lowest. It returns all
// the tickets that the run satisfies, in the order they were registered.
pub fn WriteOnceArray.write_run<T: Owned + Equal>(
  edit self,
  first: Int,
  take values: List<T>,
) -> List<Ticket> fails WriteError {
  claim never panics

  // It's accepted if each of its values would be, and is then just its single writes.
  claim succeeds == (old self).accepts_run(first, old values)
  claim if fails error {
    identical(self, old self) and @refuses_run_with(first, old values, error)
  }

  claim same as WriteOnceArray.write_singly
  claim if succeeds { @has_filled_just(old self, first, old values) }
  claim if succeeds and (old self).has_no_gaps(first, first + (old values).size) {
    identical(self, old self) and result == []
  }

  // It settles just the waiting tickets whose needs are now met.
  claim if succeeds { @has_met_just(old self, result) }
  claim if succeeds { is_in_order(result) and @has_ended_just(old self, result) }

  @check_run(first, values)

  var settled = List<Ticket>()
  for offset, value in take values {
    invariant @has_filled_just(old self, first, (old values)[..offset])
    invariant @has_settled(old self, settled)

    spec before = self
    met = @write_checked(position_in_run(first, offset), value)
    proof settled_adds_up(old self, before, self, settled, met)
    settled.append(met)
  }

  // A later cell may have completed an earlier ticket.
  in_order(settled)
}

// Fails as `write` would at the lowest position that it refuses.
fn WriteOnceArray.check_run<T: Owned + Equal>(self, first: Int, values: [T]) fails WriteError {
  claim succeeds == @accepts_run(first, values)
  claim if fails error { @refuses_run_with(first, values, error) }

  for offset, value in values { @check_write(position_in_run(first, offset), value) }
}

// Does what `write` does with a value that it accepts, without comparing the value again.
//
// It never fails, since `check_run` has accepted the value. It only lists WriteError because
// `same as` needs `write`'s own signature. Without that claim, it takes a long search to prove that
// a run is its single writes.
fn WriteOnceArray.write_checked<T: Owned + Equal>(
  edit self,
  position: Int,
  take value: T,
) -> List<Ticket> fails WriteError {
  proved require @accepts(position, value)
  claim same as WriteOnceArray.write
  claim succeeds and @has_settled(old self, result)
  claim @keeps_cells_of(old self) and @keeps_order_of(old self)
  claim @has_filled_just(old self, position, [old value])
  claim if (old self).state(position) == :filled {
    identical(self, old self) and succeeds and result == []
  }

  if @state(position) == :missing { @write(position, value) } else { [] }
}

// A run's position can't overflow, since the one before it was inside the array. An importer's
// release can't see that of a plain sum, but it does prove this requirement.
fn position_in_run(first: Int, offset: Size) -> Int {
  proved require first <= Int.max_value() - offset

  first + offset
}

fn in_order(take tickets: List<Ticket>) -> List<Ticket> {
  claim every ticket: Ticket { result.has(ticket) == (old tickets).has(ticket) }
  claim if have_different_numbers(old tickets) { is_in_order(result) }

  tickets.sort_by_int(ticket => ticket.number)
  tickets
}
