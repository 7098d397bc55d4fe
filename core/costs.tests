type Small = Int where 0 <= it <= 5

// The costs of the first instants, one by one.
type Row = [Small?; 12]

fn from_row(row: Row) -> Costs {
  var costs = Costs {}
  for instant, cost in row {
    if cost is some(slips) {
      costs.push(Step { span: Span { first: instant, last: instant }, slips })
    }
  }

  costs
}

fn Costs.cost_of(self, instant: Int) -> Int? {
  expect @steps.count(step => step.span.has(instant)) <= 1
  @steps.first_where(step => step.span.has(instant))?.slips
}

test "a sum has the instants that both have, up to the limit" (a: Row, b: Row, max_slips: Small) {
  sum = from_row(a).plus(from_row(b), max_slips)
  for instant in 0..12 {
    expect sum.cost_of(instant)
      == if a[instant] is some(x) and b[instant] is some(y) and x + y <= max_slips {
        x + y
      } else {
        none
      }
  }
}

test "an instant is reached from the cheapest that can lead to it" (row: Row, gap: [Small; 2]) {
  least = gap[0] - 3
  most = least + gap[1]
  window = Span { first: 1, last: 12 }
  reached = from_row(row).reach(least, most, window)
  for to in -4..20 {
    sources = List.filled_by(12, from => from).filter(from => least <= to - from <= most)
    cheapest = sources.filter_map(from => row[from]).min()
    expect reached.cost_of(to) == if window.has(to) { cheapest } else { none }
  }
}

test "instants outside a set cost one slip" {
  set = SpanSet.of(Span { first: 3, last: 5 })
  costs = Costs.one_outside(set)
  expect [calendar.first, 2, 3, 5, 6, calendar.last].map(instant => costs.cost_of(instant) else -1)
    == [1, 1, 0, 0, 1, 1]
  expect costs.fewest() == 0
  expect costs.instants().spans == [calendar]
  expect costs.instants(at_least: 1).spans.size == 2
  expect costs.plus(Costs.of(set), 0).instants() == set
}
