test "each fill returns the stretch that it's in, in every order" {
  var stretches = Stretches.new(6), unfilled: List<Size> = [0, 1, 2, 3, 4, 5]
  while not unfilled.is_empty() {
    position = unfilled.remove(each(0..unfilled.size))
    from = (unfilled.last_where(other => other < position).map(other => other + 1)) else 0
    to = unfilled.first_where(other => other > position) else 6
    expect stretches.fill(position) == Span { from, to }
  }
}
