const size = 7

// Every span of the positions, twice over.
fn all_spans() -> List<Span> {
  var spans = List<Span>()
  for to in 0..=size {
    for from in 0..to { spans.extend([Span { from, to }, Span { from, to }]) }
  }

  spans
}

// Checks a search against a plain test of each span, after every third one has been removed.
fn check_search(search: Search, is_wanted: fn(Span) -> Bool) {
  var ranges = Ranges.new(size), wanted = List<Int>(), others = List<Int>()
  for id, span in all_spans() { ranges.add(id, span) }
  for id, span in all_spans() {
    if id % 3 == 0 {
      ranges.remove(id)
    } else if is_wanted(span) {
      wanted.push(id)
    } else {
      others.push(id)
    }
  }

  expect ranges.take_all(search).sorted() == wanted
  expect ranges.take_all(search) == []
  expect ranges.take_all(:within(Span { from: 0, to: size })).sorted() == others
}

test "the spans within another are taken, and the rest stay" {
  to = each(0..=size)
  from = each(0..=to)
  check_search(:within(Span { from, to }), span => from <= span.from and span.to <= to)
}

test "the spans around a position are taken, and the rest stay" {
  position = each(0..size)
  check_search(:around(position), span => span.from <= position < span.to)
}
