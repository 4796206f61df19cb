// Why the timelines hold enough of a need's cells to explain it.

part of writeonce

// Whether a timeline has just the cells that are in this state.
spec fn records(timeline: Timeline, states: [State], recorded: State) -> Bool {
  timeline.size() == states.size
    and every position, state in states { timeline.order.has(position) == (state == recorded) }
}

proof fn part_size(need: Need, order: [Int], size: Int) {
  require has_no_repeats(order), every position in order { 0 <= position < size }
  claim need.part_of(order).size
    == range_list(0, size).count(position => need.includes(position) and order.has(position))

  if order.last() is some(last) {
    rest = order[..order.size - 1]
    part_size(need, rest, size)
    count_differs_at(
      range_list(0, size),
      last,
      position => need.includes(position) and rest.has(position),
      position => need.includes(position) and order.has(position),
    )
  }
}

proof fn timeline_counts_state(timeline: Timeline, need: Need, states: [State], state: State) {
  require records(timeline, states, state)
  claim need.part_of(timeline.order).size == need.count_in(states, state)

  part_size(need, timeline.order, states.size)
}

pub proof fn need_is_decided<T: Owned>(array: WriteOnceArray<T>, need: Need) {
  require need.fits(array.size())
  claim need.is_met(array.states())
    == (need.part_of(array.fill_order()).size >= need.fills_wanted(array.size()))
  claim need.is_impossible(array.states())
    == (need.part_of(array.failure_order()).size
      > need.width(array.size()) - need.fills_wanted(array.size()))
  claim not (need.is_met(array.states()) and need.is_impossible(array.states()))

  spec states = array.states()
  counts_decide_need(need, states)
  timeline_counts_state(array.fill_timeline, need, states, :filled)
  timeline_counts_state(array.failure_timeline, need, states, :failed)
}

proof fn part_grows(need: Need, order: [Int], longer: [Int]) {
  require order.is_prefix_of(longer)
  claim need.part_of(order).is_prefix_of(need.part_of(longer))
}

pub proof fn explanation_lasts<T: Owned>(
  before: WriteOnceArray<T>,
  after: WriteOnceArray<T>,
  need: Need,
  first: Explanation,
  second: Explanation,
) {
  require after.keeps_cells_of(before), after.keeps_order_of(before), need.fits(before.size())
  require before.explains(need, first), after.explains(need, second)
  claim first is :undecided or second == first

  need_is_decided(before, need)
  need_is_decided(after, need)
  part_grows(need, before.fill_order(), after.fill_order())
  part_grows(need, before.failure_order(), after.failure_order())
}
