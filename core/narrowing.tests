import zone
import ./logbook { Anchor }
import ./partial { Partial, one_hour }

// The hours, counted from the start of 1970, in which each of some 12-hour times could be.
fn possible_hours(written: [partial.Hour12], anchor: Anchor, gap: Gap) -> List<List<Int>>? {
  records = written.map(hour12 => Partial { hour12 })
  book = Logbook { records, clock: zone.Zone.new_utc(), anchors: [anchor], gap }
  found = bounds.find(book)
  sets = try possible_instants(book, WallClock.new(book.clock, found.period), found.windows)
  sets.map(set => set.spans.map(span => span.first / one_hour))
}

fn at_hour(record: Int, hour: Int) -> Anchor { Anchor.at(record, Moment.epoch() + hour * 1h) }

test "an anchor settles the records on both sides of it" {
  expect possible_hours([9, 1, 5], at_hour(1, 13), Gap { max: 6h }) == [[9], [13], [17]]
}

test "a loose gap leaves alternatives" {
  expect possible_hours([9, 1], at_hour(0, 9), Gap { max: 20h }) == [[9], [13, 25]]
}

test "a least gap rules out the nearest alternative" {
  expect possible_hours([9, 1], at_hour(0, 9), Gap { min: 6h, max: 20h }) == [[9], [25]]
}

test "a record that's out of reach is a contradiction" {
  expect possible_hours([9, 5], at_hour(0, 9), Gap { max: 6h }) is none
}
