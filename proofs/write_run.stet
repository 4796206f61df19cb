// Why a run does what its single writes would.

part of writeonce

// What a run stands for. Nothing calls this, but `write_run` is proved to do just the same.
fn WriteOnceArray.write_singly<T: Owned + Equal>(
  edit self,
  first: Int,
  take values: List<T>,
) -> List<Ticket> fails WriteError {
  claim never panics

  @check_run(first, values)
  var settled = List<Ticket>()
  for offset, value in take values { settled.append(@write(first + offset, value)) }
  in_order(settled)
}

spec fn have_different_numbers(tickets: [Ticket]) -> Bool {
  every j in 0..tickets.size, i in 0..j { tickets[i].number != tickets[j].number }
}

// Whether writes have settled just these tickets since then, and each of them once.
spec fn WriteOnceArray.has_settled(self, before: WriteOnceArray<T>, tickets: [Ticket]) -> Bool {
  @has_met_just(before, tickets)
    and @has_ended_just(before, tickets)
    and have_different_numbers(tickets)
    and @id() == before.id()
    and @readers.tickets_issued == before.readers.tickets_issued
}

proof fn met_need_stays_met<T: Owned>(
  before: WriteOnceArray<T>,
  after: WriteOnceArray<T>,
  need: Need,
) {
  require after.keeps_cells_of(before), after.keeps_order_of(before)
  claim if need.is_met(before.states()) { need.is_met(after.states()) }

  // A need is met once enough of its cells are in the order of fills, and that only grows.
  if need.fits(before.size()) {
    need_is_decided(before, need)
    need_is_decided(after, need)
    part_grows(need, before.fill_order(), after.fill_order())
  }
}

proof fn met_adds_up<T: Owned>(
  start: WriteOnceArray<T>,
  before: WriteOnceArray<T>,
  after: WriteOnceArray<T>,
  earlier: [Ticket],
  later: [Ticket],
  ticket: Ticket,
) {
  require before.has_met_just(start, earlier), before.has_ended_just(start, earlier)
  require after.has_met_just(before, later)
  require after.keeps_cells_of(before), after.keeps_order_of(before)
  claim (earlier.has(ticket) or later.has(ticket))
    == (start.waiting_for(ticket) is some(need) and need.is_met(after.states()))

  if start.waiting_for(ticket) is some(need) { met_need_stays_met(before, after, need) }
}

proof fn numbers_stay_different(earlier: [Ticket], later: [Ticket], array_id: Int) {
  require have_different_numbers(earlier), have_different_numbers(later)
  require every ticket in earlier { ticket.array_id == array_id }
  require every ticket in later { ticket.array_id == array_id and not earlier.has(ticket) }
  claim have_different_numbers(earlier + later)
}

proof fn settled_adds_up<T: Owned>(
  start: WriteOnceArray<T>,
  before: WriteOnceArray<T>,
  after: WriteOnceArray<T>,
  earlier: [Ticket],
  later: [Ticket],
) {
  require before.has_settled(start, earlier), after.has_settled(before, later)
  require after.keeps_cells_of(before), after.keeps_order_of(before)
  claim after.has_settled(start, earlier + later)

  // Taking the parts one by one keeps the search short.
  prove every ticket: Ticket {
    (earlier + later).has(ticket)
      == (start.waiting_for(ticket) is some(need) and need.is_met(after.states()))
  } by {
    met_adds_up(start, before, after, earlier, later, ticket)
  }

  // No ticket is in both lists, since an earlier one was no longer waiting.
  numbers_stay_different(earlier, later, start.id())
}
