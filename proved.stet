// Laws about any series of calls. This file is only here for its proofs, and can't be imported.

import ./writeonce {
  Blocker, Explanation, Failure, Need, NeedError, Ticket, WriteError, WriteOnceArray,
}

pub type Call =
  | write(Int, Text)
  | write_run(Int, List<Text>)
  | mark_failed(Int, Text)
  | register(Need)
  | cancel(Ticket)

spec fn keeps_waiting(
  before: WriteOnceArray<Text>,
  after: WriteOnceArray<Text>,
  ticket: Ticket,
) -> Bool {
  before.waiting_for(ticket) is none or after.waiting_for(ticket) == before.waiting_for(ticket)
}

// Makes a call, and returns the tickets that it settled.
fn perform(edit array: WriteOnceArray<Text>, call: Call) -> List<Ticket> {
  claim every ticket in result { not (old array).is_over(ticket) and array.is_over(ticket) }
  claim every ticket: Ticket {
    if (old array).is_over(ticket) { array.is_over(ticket) }
  }

  claim every ticket: Ticket {
    if not result.has(ticket) and call != :cancel(ticket) {
      keeps_waiting(old array, array, ticket)
    }
  }

  claim writeonce.is_in_order(result) and array.keeps_cells_of(old array)
  claim array.keeps_order_of(old array)

  match call {
    :write(position, value) => return array.write(position, value) catch _ { [] }
    :write_run(first, values) => return array.write_run(first, values) catch _ { [] }
    :mark_failed(position, reason) => return array.mark_failed(position, reason) catch _ { [] }
    :register(need) => _ = array.register(need) catch _ {}
    :cancel(ticket) => array.cancel(ticket)
  }

  []
}

// Makes any calls at all, and returns every ticket that they settled.
pub fn perform_all(edit array: WriteOnceArray<Text>, calls: [Call]) -> List<Ticket> {
  // No ticket is settled twice, or after it was canceled.
  claim every j in 0..result.size, i in 0..j { result[i] != result[j] }
  claim every ticket in result { not (old array).is_over(ticket) }

  // No ticket is lost: one that wasn't returned or canceled still waits for the same need.
  claim every ticket: Ticket {
    result.has(ticket) or calls.has(:cancel(ticket)) or keeps_waiting(old array, array, ticket)
  }

  // A value that a reader has seen is still there.
  claim every position in 0..(old array).size() {
    if (old array).get(position) is some(value) { array.get(position) == value }
  }

  claim array.keeps_cells_of(old array) and array.keeps_order_of(old array)

  var settled = List<Ticket>()
  for at, call in calls {
    // Each ticket is accounted for by the calls so far.
    invariant every ticket: Ticket {
      settled.has(ticket)
        or calls[..at].has(:cancel(ticket))
        or keeps_waiting(old array, array, ticket)
    }

    invariant every ticket in settled { array.is_over(ticket) and not (old array).is_over(ticket) }
    invariant every ticket: Ticket {
      if (old array).is_over(ticket) { array.is_over(ticket) }
    }

    settled.append(perform(edit array, call))
  }

  settled
}

// A reader who is woken for a range or a list never finds a hole in it.
pub fn write_and_wake(
  edit array: WriteOnceArray<Text>,
  position: Int,
  value: Text,
) -> List<Ticket> {
  claim if succeeds {
    every ticket in result, wanted: Int {
      if (old array).waiting_for(ticket) is some(need)
          and need is not :any_of(_, _, _)
          and need.includes(wanted) {
        array.get(wanted) is not none
      }
    }
  }

  array.write(position, value)
}

// Every value of an accepted run can be read back.
pub fn write_run_and_read(edit array: WriteOnceArray<Text>, first: Int, values: List<Text>) {
  claim if succeeds { holds_run(array, first, values) }

  _ = array.write_run(first, values)
}

// So a job can be run twice: then the run is accepted, returns no tickets and changes nothing.
pub fn repeat_run(
  edit array: WriteOnceArray<Text>,
  first: Int,
  values: List<Text>,
) -> List<Ticket> {
  claim if holds_run(old array, first, values) {
    succeeds and result == [] and identical(array, old array)
  }

  array.write_run(first, values)
}

spec fn holds_run(array: WriteOnceArray<Text>, first: Int, values: [Text]) -> Bool {
  every offset, value in values {
    0 <= first + offset < array.size() and array.get(first + offset) == value
  }
}

// Once a need is met or impossible, no calls at all can change its explanation.
pub fn explain_twice(
  edit array: WriteOnceArray<Text>,
  need: Need,
  calls: [Call],
) -> (Explanation, Explanation) fails NeedError {
  claim succeeds == need.fits((old array).size())
  claim if succeeds and result.0 is not :undecided { result.1 == result.0 }

  first = array.explain(need)
  _ = perform_all(edit array, calls)
  second = array.explain(need)
  proof writeonce.explanation_lasts(old array, array, need, first, second)
  (first, second)
}

// Writes a cell, and explains the need of a ticket that this settles. It ends with that very cell.
pub fn write_and_explain(
  edit array: WriteOnceArray<Text>,
  position: Int,
  value: Text,
  ticket: Ticket,
) -> Explanation? fails WriteError {
  claim if succeeds and result is some(explanation) {
    explanation is :met(cells) and cells.last() == position
  }

  need = copy (try array.waiting_for(ticket))
  if not array.write(position, value).has(ticket) { return none }
  proof writeonce.need_is_decided(old array, need)
  array.explain(need) catch _ { never }
}

// The same holds for a failure, which comes with its reason.
pub fn fail_and_explain(
  edit array: WriteOnceArray<Text>,
  position: Int,
  reason: Text,
  ticket: Ticket,
) -> Explanation? fails WriteError {
  claim if succeeds and result is some(explanation) {
    explanation is :impossible(failures) and failures.last() == Failure { position, reason }
  }

  need = copy (try array.waiting_for(ticket))
  if not array.mark_failed(position, reason).has(ticket) { return none }
  proof writeonce.need_is_decided(old array, need)
  array.explain(need) catch _ { never }
}

// An array never takes a ticket with another id for one of its own.
pub proof fn strangers_never_wait(array: WriteOnceArray<Text>, ticket: Ticket) {
  require ticket.array_id != array.id()
  claim array.waiting_for(ticket) is none
}

// Canceling a ticket on the wrong array does no harm.
pub fn cancel_anywhere(edit array: WriteOnceArray<Text>, ticket: Ticket) -> Bool {
  claim if ticket.array_id != array.id() { not result and identical(array, old array) }

  array.cancel(ticket)
}

// Once every job has finished or failed, no reader is left hanging.
pub proof fn nobody_waits_forever(array: WriteOnceArray<Text>, ticket: Ticket) {
  require every state in array.states() { state != :missing }
  claim array.waiting_for(ticket) is none
}

// Nothing is kept for a ticket once it's settled or canceled.
pub proof fn nothing_is_left_behind(array: WriteOnceArray<Text>, ticket: Ticket) {
  claim array.mentions(ticket) == (array.waiting_for(ticket) is not none)
}

// Looking at an array is safe, whatever the position, the ticket or the need.
pub fn look(array: WriteOnceArray<Text>, position: Int, ticket: Ticket, need: Need, limit: Size) {
  claim never panics

  _ = (array.size(), array.state(position), array.get(position), array.reason(position))
  _ = (array.waiting_count(), array.waiting_for(ticket))
  _ = (array.progress(need, limit), array.explain(need)) catch _ {}
}

// A scheduler that works on the worst blocker is never sent to a cell that's filled or failed.
pub fn next_job(array: WriteOnceArray<Text>) -> Blocker? {
  claim if result is some(blocker) { array.state(blocker.position) == :missing }

  array.blockers(1).first()
}
