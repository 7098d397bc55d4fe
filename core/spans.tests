type Small = Int where 0 <= it <= 20

fn span_between(a: Small, b: Small) -> Span { Span { first: min(a, b), last: max(a, b) } }

fn set_of(ends: [(Small, Small)]) -> SpanSet {
  var set = SpanSet.new()
  for span in ends.map(((a, b)) => span_between(a, b)).sorted_by(span => span.first) {
    set.add(span)
  }

  set
}

fn SpanSet.includes(self, instant: Int) -> Bool { @spans.any(span => span.has(instant)) }

test "spans that overlap or touch become one" {
  expect set_of([(1, 5), (2, 3), (6, 7), (9, 9)]).spans == [span_between(1, 7), span_between(9, 9)]
}

test "an intersection has what both sets have" (a: [(Small, Small)], b: [(Small, Small)]) {
  common = set_of(a).intersection(set_of(b))
  for instant in 0..=20 {
    expect common.includes(instant) == (set_of(a).includes(instant) and set_of(b).includes(instant))
  }
}

test "a set reaches forward and back, but not out of the window" {
  set = set_of([(2, 3), (10, 10)])
  expect set.reach(1, 2, calendar) == set_of([(3, 5), (11, 12)])
  expect set.reach(-4, 0, span_between(0, 8)) == set_of([(0, 3), (6, 8)])
  expect set.reach(0, 1 << 60, calendar).spans == [Span { first: 2, last: last_instant }]
}
