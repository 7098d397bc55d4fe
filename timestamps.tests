import time
import zone { Zone }
import ./tests/support/logbooks { clock_time }
import ./tests/support/times { at, new_york, utc }

fn texts(book: Logbook) -> List<Text> { complete(book).map(answer => "{answer}") }

test "a log's years are counted back from when it was last written" {
  book = Logbook {
    records: [
      Partial { month: 12, day: 31, hour: 23, minute: 59, second: 58 },
      Partial { month: 1, day: 1, hour: 0, minute: 0, second: 3 },
    ],
    clock: utc(),
    anchors: [Anchor.at(1, at("2024-01-01T00:00:03.5Z"))],
    gap: Gap { max: 30 * 24h },
  }

  expect texts(book) == ["2023-12-31T23:59:58+00:00", "2024-01-01T00:00:03+00:00"]
}

test "a leap day and a weekday pick the year" {
  var book = Logbook {
    records: [Partial { month: 2, day: 29 }, Partial { month: 3, day: 1 }],
    clock: new_york(),
    anchors: [
      Anchor {
        record: 0,
        earliest: at("1897-01-01T00:00:00Z"),
        latest: at("1910-01-01T00:00:00Z"),
      },
    ],
    gap: Gap { max: 7 * 24h },
  }

  expect texts(book) == ["1904-02-29 or 1908-02-29", "1904-03-01 or 1908-03-01"]
  book.records[1].weekday = :sunday
  expect texts(book) == ["1908-02-29", "1908-03-01"]
}

test "a sheet's afternoons and dates follow from its one full time" {
  book = Logbook {
    records: [
      Partial { hour12: 11, minute: 40 },
      Partial { year: 2024, month: 6, day: 30, hour12: 6, half_day: :pm, minute: 0 },
      Partial { hour12: 12, minute: 5 },
    ],
    clock: new_york(),
    gap: Gap { max: 8h },
  }

  expect texts(book)
    == ["2024-06-30T11:40-04:00", "2024-06-30T18:00-04:00", "2024-07-01T00:05-04:00"]
}

fn fall_night(records: List<Partial>) -> Logbook {
  night = Anchor {
    record: 0,
    earliest: at("2024-11-03T00:00:00Z"),
    latest: at("2024-11-03T12:00:00Z"),
  }

  Logbook { records, clock: new_york(), anchors: [night], gap: Gap { max: 2h } }
}

test "a step back shows which pass of the repeated hour is which" {
  expect texts(fall_night([clock_time(1, 20), clock_time(1, 50), clock_time(1, 10)]))
    == ["2024-11-03T01:20-04:00", "2024-11-03T01:50-04:00", "2024-11-03T01:10-05:00"]
}

test "with no step back, either pass is possible" {
  expect texts(fall_night([clock_time(1, 20)]))
    == ["2024-11-03T01:20-04:00 or 2024-11-03T01:20-05:00"]
}

test "a date is certain though the clocks change in it" {
  [:certain(reading)] = complete(fall_night([Partial { day: 3 }])) else panic("it isn't certain")
  expect reading.earliest.moment == at("2024-11-03T04:00:00Z")
  expect reading.latest.moment == at("2024-11-03T12:00:00Z")
}

test "a half of the day narrows a date's times, but isn't printed" {
  record = Partial { year: 2024, month: 6, day: 3, half_day: :pm }
  [:certain(reading)] =
    complete(Logbook { records: [record], clock: new_york() }) else panic("it isn't certain")

  expect "{reading}" == "2024-06-03"
  expect reading.earliest.moment == at("2024-06-03T12:00:00-04:00")
  expect reading.latest.moment == at("2024-06-03T23:59:59.999999-04:00")
}

test "a caller's own table of clock changes is followed" {
  var book = fall_night([clock_time(2, 55), clock_time(2, 45)])
  change = (at("2024-11-03T03:00:00Z"), zone.Offset { seconds: -1200, name: "slow" })
  book.clock = Zone.from_changes(zone.Offset { seconds: 0, name: "right" }, [change])
  expect texts(book) == ["2024-11-03T02:55+00:00", "2024-11-03T02:45-00:20"]
}

test "a blank record gets a range, unless it's pinned down" {
  var book = fall_night([clock_time(3, 0), Partial {}, clock_time(3, 30)])
  expect texts(book)[1] == "2024-11-03T03:00:00-05:00 to 2024-11-03T03:30:59-05:00"
  expect complete(book)[1] is :ambiguous(_)

  book.anchors.push(Anchor.at(1, at("2024-11-03T08:10:00Z")))
  expect complete(book)[1] is :certain(_)
}

test "records may be at the same time" {
  var book = fall_night([clock_time(3, 0), clock_time(3, 0)])
  book.gap = Gap { max: 0s }
  expect texts(book) == ["2024-11-03T03:00-05:00", "2024-11-03T03:00-05:00"]
}

test "a gap limit allows for the seconds that weren't written" {
  var book = fall_night([clock_time(3, 0), clock_time(3, 2)])
  book.gap = Gap { max: 1m + 1us }
  expect complete(book).size == 2
  book.gap = Gap { max: 1m }
  expect complete(book) fails :contradiction(_)
}

test "one gap can have limits of its own" {
  var book = fall_night([clock_time(3, 0), clock_time(4, 0), clock_time(5, 0)])
  book.gaps_before[1] = Gap { min: 24h, max: 36h }
  expect texts(book)
    == ["2024-11-03T03:00-05:00", "2024-11-04T04:00-05:00", "2024-11-04T05:00-05:00"]
}

test "records that are out of order aren't sorted" {
  expect complete(fall_night([clock_time(4, 0), clock_time(3, 0)])) fails :contradiction(Run {
    first: 0,
    last: 1,
    ..,
  })
}

test "a caller can limit the alternatives" {
  var book = fall_night([clock_time(3, 0), clock_time(4, 0)])
  book.gap = Gap { max: 5 * 24h }
  book.max_alternatives = 5
  expect complete(book)[1].readings().size == 5
  book.max_alternatives = 4
  expect complete(book) fails :too_many_alternatives(1)
}

test "the limit counts the ranges that clock changes cut a record into" {
  var book = fall_night([Partial {}])
  book.max_alternatives = 2
  expect complete(book)[0].readings().size == 2
  book.max_alternatives = 1
  expect complete(book) fails :too_many_alternatives(0)
}

// The first record is on one of two mornings, and the second at one of three noons. No noon is the
// right time after 5:00 to 7:59, which cuts each morning in two.
fn two_mornings() -> Logbook {
  Logbook {
    records: [Partial { half_day: :am }, Partial { hour: 12 }],
    clock: utc(),
    anchors: [
      Anchor {
        record: 0,
        earliest: at("2024-06-03T00:00:00Z"),
        latest: at("2024-06-04T12:00:00Z"),
      },
    ],
    gap: Gap { min: 8h, max: 28h },
  }
}

test "the limit counts the pieces that later records cut a record into" {
  var book = two_mornings()
  book.max_alternatives = 4
  expect complete(book).map(answer => answer.readings().size) == [4, 3]
  book.max_alternatives = 3
  expect complete(book) fails :too_many_alternatives(0)
}

test "the limit stops those pieces before they're passed on to earlier records" {
  var book = two_mornings()
  book.records.insert(0, Partial { half_day: :am })
  book.gaps_before[1] = Gap { max: 0s }
  book.max_alternatives = 3
  expect complete(book) fails :too_many_alternatives(1)
}

test "the limit stops a search that would fill memory" {
  var book = fall_night([clock_time(3, 0), Partial { second: 0 }])
  book.gap = Gap { max: 3_000_000 * 24h }
  book.max_alternatives = 1000
  expect complete(book) fails :too_many_alternatives(1)
}

test "no records have no times" {
  expect complete(Logbook { records: [], clock: new_york() }).is_empty()
  expect complete(fall_night([])) fails :no_such_record(0)
}

// Eight records on a summer's day, an hour apart from 9:00.
fn working_day(anchors: List<Anchor>) -> Logbook {
  records = List.filled_by(8, i => clock_time(9 + i, 0))
  Logbook { records, clock: new_york(), anchors, gap: Gap { max: 2h } }
}

fn on_working_day(record: Int) -> Anchor {
  Anchor.at(record, at("2024-06-03T09:00:00-04:00") + record * 1h)
}

test "a slip of the pen is found wherever the anchor is" {
  var book = working_day([on_working_day(each(0, 3, 7))])
  book.records[5].hour = 4
  expect complete(book) fails :contradiction(Run { first: 4, last: 5, .. })
}

test "a record that no clock shows is blamed alone" {
  var book = working_day([on_working_day(0)])
  book.records[2] = each(Partial { month: 2, day: 30 }, Partial { hour: 11, half_day: :pm })
  expect complete(book) fails :contradiction(Run { first: 2, last: 2, .. })
}

test "a record that disagrees with its anchor is blamed alone" {
  book = working_day([on_working_day(0), Anchor.at(6, at("2024-06-03T15:01:00-04:00"))])
  expect complete(book) fails :contradiction(Run { first: 6, last: 6, .. })
}

test "two anchors that disagree are blamed with the records between them" {
  wrong_year = each("2023", "2042")
  book = working_day([on_working_day(1), Anchor.at(5, at("{wrong_year}-06-03T14:00:00-04:00"))])
  expect complete(book) fails :contradiction(Run { first: 1, last: 5, .. })
}

test "records that only run out of time aren't blamed without the anchor that's wrong" {
  book = Logbook {
    records: List.filled_by(30, i => Partial { month: 1 + i * 6 % 12 }),
    clock: new_york(),
    anchors: [Anchor.at(0, at("2000-01-15T00:00:00Z")), Anchor.at(29, at("2001-07-15T00:00:00Z"))],
  }

  expect complete(book) fails :contradiction(Run { first: 0, last: 29, .. })
}

test "a step back on a night when the clocks didn't change is blamed with the anchor" {
  var book = fall_night([clock_time(0, 30), clock_time(1, 50), clock_time(1, 10), clock_time(2, 0)])
  book.anchors = [Anchor.at(0, at("2024-11-02T00:30:00-04:00"))]
  expect complete(book) fails :contradiction(Run { first: 0, last: 2, .. })
}

test "a wrong year doesn't put the blame on sound records" {
  var book = working_day([])
  for edit record in book.records { record.year = 2024 }
  book.records[0].year = 2042
  expect complete(book) fails :contradiction(Run { first: 0, last: 1, .. })
}

test "a leap day isn't blamed without the anchor that's in the wrong year" {
  book = Logbook {
    records: [28, 28, 29].map(day => Partial { month: 2, day }),
    clock: new_york(),
    anchors: [Anchor.at(0, at("{each(2022, 2023, 2100)}-02-28T15:00:00Z"))],
    gap: Gap { max: 48h },
  }

  expect complete(book) fails :contradiction(Run { first: 0, last: 2, .. })
}

test "dates with weekdays aren't blamed for an anchor that's years out" {
  book = Logbook {
    records: [
      Partial { weekday: :monday, month: 6, day: 3, hour: 9, minute: 5, second: 30 },
      Partial { weekday: :tuesday, month: 6, day: 4, hour: 11, minute: 0, second: 0 },
    ],
    clock: new_york(),
    anchors: [Anchor.at(1, at("2021-06-04T15:00:00Z"))],
    gap: Gap { max: 48h },
  }

  expect complete(book) fails :contradiction(Run { first: 1, last: 1, .. })
}

test "a short year isn't blamed without the anchor that it disagrees with" {
  var book = working_day([on_working_day(0)])
  book.records[2].year_of_century = 87
  expect complete(book) fails :contradiction(Run { first: 0, last: 2, .. })
}

test "a date with only a fraction isn't tried at every second of the calendar" {
  var book =
    fall_night([9, 5].map(ms => Partial { month: 11, day: 3, fraction: :milliseconds(ms) }))
  book.gap = Gap { max: 100ms }
  expect complete(book) fails :contradiction(Run { first: 0, last: 1, .. })
}

test "a gap of years isn't blamed without the anchors that leave it no room" {
  var book = working_day([on_working_day(0), on_working_day(7)])
  book.gaps_before[3] = Gap { min: 2000 * 24h }
  expect complete(book) fails :contradiction(Run { first: 0, last: 7, .. })
}

fn blamed(book: Logbook) -> Run {
  _ = complete(book) catch :contradiction(run) { return run }
  panic("the logbook fits")
}

fn short_date(date: time.Date) -> Partial {
  Partial { year_of_century: date.year % 100, month: date.month, day: date.day }
}

// Four rows of early 2024, of which the middle two are out of order.
fn short_ledger() -> Logbook {
  Logbook {
    records: [(1, 5), (1, 20), (1, 12), (2, 1)].map(((month, day)) => Partial {
      year_of_century: 24,
      month,
      day,
    }),
    clock: new_york(),
    anchors: [
      Anchor { record: 0, earliest: at("2024-01-01T00:00:00-05:00") },
      Anchor { record: 3, latest: at("2024-12-31T00:00:00-05:00") },
    ],
  }
}

test "rows that would fit a century apart are the place in a longer run" {
  run = blamed(short_ledger())
  expect run == Run { first: 0, last: 3 }
  expect run.place() == Run { first: 1, last: 2 }
  expect "{Problem.contradiction(run)}"
    == "records 0 to 3 contradict each other; "
      + "assuming that the anchors are right, the place to check is records 1 to 2"
}

test "a long ledger's place is at its slip" {
  start = at("2010-01-01T12:00:00Z")
  var book = Logbook {
    records: List.filled_by(5000, row => short_date(time.date(start + row * 24h))),
    clock: new_york(),
    anchors: [Anchor.at(0, start), Anchor.at(4999, start + 4999 * 24h)],
  }

  book.records[2500] = short_date(time.date(start + 2495 * 24h))
  run = blamed(book)
  expect run == Run { first: 0, last: 4999 }
  expect run.place() == Run { first: 2499, last: 2500 }
}

test "a leap day is the place if the anchor's year has none" {
  run = blamed(Logbook {
    records: [(2, 28), (2, 29), (3, 1)].map(((month, day)) => Partial { month, day }),
    clock: new_york(),
    anchors: [Anchor.at(0, at("2023-02-28T12:00:00-05:00"))],
    gap: Gap { max: 3 * 24h },
  })

  expect run == Run { first: 0, last: 1 }
  expect run.place() == Run { first: 1, last: 1 }
}

test "a written year ends the period at midnight on the clock" {
  run = blamed(Logbook {
    records: [
      Partial { year: 2023 },
      Partial { weekday: :monday, month: 1, day: 1 },
      Partial { year: 2023 },
    ],
    clock: new_york(),
  })

  expect run == Run { first: 0, last: 2 }
  expect run.place() == Run { first: 1, last: 1 }
}

test "a step back is blamed with its anchor, unless that's years from any clock change" {
  change = (at("2024-11-03T06:00:00Z"), zone.Offset { seconds: -5 * 3600, name: "winter" })
  var book = Logbook {
    records: [clock_time(0, 30), clock_time(1, 50), clock_time(1, 10)],
    clock: Zone.from_changes(zone.Offset { seconds: -4 * 3600, name: "summer" }, [change]),
    anchors: [Anchor.at(0, at("2024-10-03T00:30:00-04:00"))],
    gap: Gap { max: 2h },
  }

  expect blamed(book) == Run { first: 0, last: 2 }
  expect blamed(book).place() == Run { first: 1, last: 2 }

  book.anchors = [Anchor.at(0, at("2021-11-03T00:30:00-04:00"))]
  expect blamed(book) == Run { first: 1, last: 2 }
  expect blamed(book).place() == Run { first: 1, last: 2 }
}

test "the calendar ends with the year 9999 in UTC, though the clock shows an earlier hour" {
  var book = Logbook {
    records: [Partial { year: 9999, month: 12, day: 31, hour: 18 }],
    clock: new_york(),
  }

  expect complete(book) is [:certain(_)] and texts(book) == ["9999-12-31T18-05:00"]

  book.records[0].hour = 19
  expect blamed(book) == Run { first: 0, last: 0 }
  expect blamed(book).place() == Run { first: 0, last: 0 }
}

test "the place is the whole run if the anchors and gap limits contradict each other" {
  var book = short_ledger()
  book.gaps_before[1] = Gap { min: 400 * 24h }
  run = blamed(book)
  expect run == Run { first: 0, last: 3 }
  expect run.place() == run
}

expect "{Problem.contradiction(Run { first: 4, last: 5 })}"
  == "records 4 to 5 contradict each other; "
    + "assuming that the anchors are right, the place to check is records 4 to 5"

expect "{Problem.contradiction(Run { first: 2, last: 2 })}"
  == "no time fits record 2; assuming that the anchors are right, the place to check is record 2"

expect "{Run { first: 4, last: 5 }}" == "Run \{ first: 4, last: 5 }"

test "each refusal says what to mend" {
  expect "{Problem.open_start}"
    == "the first record could be any time ago: give it an earliest time, or limit the gaps"
  expect "{Problem.open_end}"
    == "the last record could be any time ahead: give it a latest time, or limit the gaps"
  expect "{Problem.too_many_alternatives(3)}"
    == "record 3 has more alternatives than max_alternatives allows"
  expect "{Problem.no_such_record(9)}" == "an anchor is for record 9, which doesn't exist"
  expect "{Problem.no_such_gap(0)}" == "there's no gap before record 0 to limit"
}

test "an anchor with one end only limits that end of the logbook" {
  noon = at("2024-06-03T12:00:00-04:00")
  expect complete(working_day([Anchor { record: 3, earliest: noon }])) fails :open_end
  expect complete(working_day([Anchor { record: 3, latest: noon }])) fails :open_start

  both = [Anchor { record: 3, earliest: noon }, Anchor { record: 2, latest: noon }]
  expect texts(working_day(both))[0] == "2024-06-03T09:00-04:00"
}

// Generated values lean toward the ends of their ranges, which the model's small worlds never
// reach.
test "extreme input gets an answer or a problem" (
  records: [Partial; 3],
  ends: [Moment; 2],
  gaps: [Gap; 2],
  offsets: [zone.OffsetSeconds; 2],
  change: Moment,
) {
  [before, after] = offsets
  book = Logbook {
    records: copy records[..],
    clock: Zone.from_changes(zone.Offset { seconds: before, name: "a" }, [
      (change, zone.Offset { seconds: after, name: "b" }),
    ]),
    anchors: [
      Anchor { record: 0, earliest: min(ends[0], ends[1]) },
      Anchor { record: 2, latest: max(ends[0], ends[1]) },
    ],
    gap: gaps[0],
    gaps_before: Map.of_pairs([(2, gaps[1])]),
    max_alternatives: 100,
  }

  answers = complete(book) catch problem {
    expect problem is :contradiction(_) | :too_many_alternatives(_)
    return
  }

  expect answers.map(answer => answer.earliest().moment).is_sorted()
}
