import ./logbook { Anchor, Gap }

fn hour(n: Int) -> Moment { Moment.epoch() + n * 1h }

fn hours(first: Int, last: Int) -> Span {
  Span { first: hour(first).micros(), last: hour(last).micros() }
}

fn four_blanks(anchors: List<Anchor>, gap: Gap = Gap {}) -> Logbook {
  Logbook { records: List.filled(4, Partial {}), clock: zone.Zone.new_utc(), anchors, gap }
}

test "the longest gaps carry an anchor to both ends" {
  found = find(four_blanks([Anchor.at(1, hour(10))], Gap { max: 2h }))
  expect found.period == hours(8, 14)
  expect found.windows[1] == hours(10, 10)
}

test "a record is held to all of its anchors" {
  wide = Anchor { record: 0, earliest: hour(1), latest: hour(5) }
  found = find(four_blanks([wide, Anchor { record: 0, earliest: hour(3) }], Gap { max: 2h }))
  expect found.windows[0] == hours(3, 5)
  expect find(four_blanks([wide, Anchor.at(0, hour(6))], Gap { max: 2h })) fails :contradiction(
    Run { first: 0, last: 0, .. }
  )
}

test "a written year is enough of an anchor" {
  var book = four_blanks([], Gap { max: 1h })
  book.records[2].year = 1970
  expect find(book).period.has(0)
}

test "an end that nothing limits is refused" {
  expect find(four_blanks([], Gap { max: 1h })) fails :open_start
  expect find(four_blanks([Anchor.at(3, hour(0))])) fails :open_start
  expect find(four_blanks([Anchor.at(0, hour(0))])) fails :open_end

  var broken = four_blanks([Anchor.at(0, hour(0))], Gap { max: 1h })
  broken.gaps_before[3] = Gap {}
  expect find(broken) fails :open_end
}

test "gaps can be longer than the calendar" {
  expect find(four_blanks([Anchor.at(2, hour(0))], Gap { max: forever * 1us })).period == calendar
}

test "an anchor or a gap has to be for a record that's there" {
  expect find(four_blanks([Anchor.at(each(-1, 4), hour(0))])) fails :no_such_record(_)

  var book = four_blanks([])
  book.gaps_before[each(0, 4)] = Gap {}
  expect find(book) fails :no_such_gap(_)
}
