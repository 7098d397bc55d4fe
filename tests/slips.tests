// Examples of logbooks with slips. All are in New York.

import timestamps { Anchor, Gap, Logbook, Partial, Run, complete, complete_with_slips }
import zone { Zone }
import ./support/logbooks { SteadyLog, clock_time, without_year }
import ./support/times { at, new_york }

fn texts(book: Logbook, max_slips: Int) -> List<Text> {
  complete_with_slips(book, max_slips).answers.map(answer => "{answer}")
}

fn verdicts(book: Logbook, max_slips: Int) -> Text {
  complete_with_slips(book, max_slips).answers.map(answer => Text(answer.name)).join(" ")
}

fn blamed(book: Logbook, max_slips: Int) -> Run {
  _ = complete_with_slips(book, max_slips) catch :contradiction(run) { return run }
  panic("the logbook is explained")
}

test "either of two lines that are out of order may be the slip" {
  book = Logbook {
    records: [0, 5, 3, 9].list().map(second => Partial { hour: 10, minute: 0, second }),
    clock: new_york(),
    anchors: [Anchor.at(0, at("2024-06-03T10:00:00-04:00"))],
    gap: Gap { max: 1h },
  }

  expect blamed(book, 0) == Run { first: 1, last: 2 }
  expect blamed(book, 0).place() == Run { first: 1, last: 2 }
  expect complete_with_slips(book, 1).slips == 1
  expect verdicts(book, 1) == "certain suspect suspect certain"
  expect texts(book, 1) == [
    "2024-06-03T10:00:00-04:00",
    "2024-06-03T10:00:05-04:00 if right, and "
      + "from 2024-06-03T10:00:00.000000-04:00 to 2024-06-03T10:00:03.999999-04:00 if wrong",
    "2024-06-03T10:00:03-04:00 if right, and "
      + "from 2024-06-03T10:00:05.000000-04:00 to 2024-06-03T10:00:09.999999-04:00 if wrong",
    "2024-06-03T10:00:09-04:00",
  ]
}

test "a record that's no suspect is ambiguous if the explanations disagree on it" {
  book = Logbook {
    records: [(0, 30), (1, 40), (1, 20), (1, 30), (1, 10), (2, 30)].map(
      ((hour, minute)) => clock_time(hour, minute)
    ),
    clock: new_york(),
    anchors: [Anchor.at(0, at("2024-11-03T00:30:00-04:00"))],
    gap: Gap { max: 3h },
  }

  expect verdicts(book, 1) == "certain suspect ambiguous ambiguous suspect certain"
  expect complete_with_slips(book, 1).answers.map(answer => "{answer.readings()}") == [
    "[2024-11-03T00:30-04:00]",
    "[2024-11-03T01:40-04:00]",
    "[2024-11-03T01:20-04:00, 2024-11-03T01:20-05:00]",
    "[2024-11-03T01:30-04:00, 2024-11-03T01:30-05:00]",
    "[2024-11-03T01:10-05:00]",
    "[2024-11-03T02:30-05:00]",
  ]
}

test "an allowance that's too small is a contradiction, and a large one changes nothing" {
  book = Logbook {
    records: [(2, 27), (2, 30), (3, 2), (3, 4), (3, 5), (1, 6), (3, 7)].map(
      ((month, day)) => Partial { month, day }
    ),
    clock: new_york(),
    anchors: [Anchor.at(0, at("2024-02-27T12:00:00-05:00"))],
    gap: Gap { max: 5 * 24h },
  }

  expect blamed(book, 1) == Run { first: 1, last: 1 }
  expect blamed(book, 1).place() == Run { first: 1, last: 1 }

  max_slips = each(2, 1000, Int.max_value())
  expect complete_with_slips(book, max_slips).slips == 2
  expect verdicts(book, max_slips) == "certain suspect certain certain certain suspect certain"
  expect texts(book, max_slips) == [
    "2024-02-27",
    "wrong, and from 2024-02-27T12:00:00.000000-05:00 to 2024-03-02T23:59:59.999999-05:00",
    "2024-03-02",
    "2024-03-04",
    "2024-03-05",
    "wrong, and from 2024-03-05T00:00:00.000000-05:00 to 2024-03-07T23:59:59.999999-05:00",
    "2024-03-07",
  ]
}

test "an anchor is never doubted" {
  var book = Logbook {
    records: [clock_time(9, 0), clock_time(11, 0), clock_time(10, 30)],
    clock: new_york(),
    anchors: [Anchor.at(1, at("2024-06-03T10:00:00-04:00"))],
    gap: Gap { max: 2h },
  }

  expect complete_with_slips(book, 3).slips == 1
  expect verdicts(book, 3) == "certain suspect certain"
  expect texts(book, 3)[1]
    == "wrong, and from 2024-06-03T10:00:00.000000-04:00 to 2024-06-03T10:00:00.000000-04:00"

  // The second anchor is on the next record, or on the same one.
  book.anchors.push(Anchor.at(each(2, 1), at("2024-06-03T09:30:00-04:00")))
  expect blamed(book, 3) == blamed(book, 0)
}

test "a wrong anchor can pass for slips in sound records" {
  book = Logbook {
    records: [clock_time(9, 0), clock_time(9, 20), clock_time(9, 40)],
    clock: new_york(),
    anchors: [
      Anchor.at(0, at("2024-06-03T09:00:00-04:00")),
      Anchor.at(2, at("2024-06-03T09:10:00-04:00")),
    ],
    gap: Gap { max: 1h },
  }

  expect complete_with_slips(book, 3).slips == 2
  expect verdicts(book, 3) == "certain suspect suspect"
  expect texts(book, 3) == [
    "2024-06-03T09:00-04:00",
    "wrong, and from 2024-06-03T09:00:00.000000-04:00 to 2024-06-03T09:10:00.000000-04:00",
    "wrong, and from 2024-06-03T09:10:00.000000-04:00 to 2024-06-03T09:10:00.000000-04:00",
  ]
}

test "a time that the clocks skipped is a slip" {
  book = Logbook {
    records: [clock_time(1, 30), clock_time(2, 30), clock_time(3, 30)],
    clock: new_york(),
    anchors: [Anchor.at(0, at("2024-03-10T01:30:00-05:00"))],
    gap: Gap { max: 2h },
  }

  expect complete(book) fails :contradiction(Run { first: 0, last: 1, .. })
  expect blamed(book, 0).place() == Run { first: 1, last: 1 }
  expect verdicts(book, 1) == "certain suspect certain"
  expect texts(book, 1) == [
    "2024-03-10T01:30-05:00",
    "wrong, and from 2024-03-10T01:30:00.000000-05:00 to 2024-03-10T03:30:59.999999-04:00",
    "2024-03-10T03:30-04:00",
  ]
}

test "a slip keeps the limits on its own gap" {
  book = Logbook {
    records: [clock_time(9, 0), clock_time(4, 0), clock_time(11, 0)],
    clock: new_york(),
    anchors: [Anchor.at(0, at("2024-06-03T09:00:00-04:00"))],
    gap: Gap { max: 2h },
    gaps_before: Map.of_pairs([(1, Gap { min: 30m, max: 45m })]),
  }

  expect verdicts(book, 1) == "certain suspect certain"
  expect texts(book, 1) == [
    "2024-06-03T09:00-04:00",
    "wrong, and from 2024-06-03T09:30:00.000000-04:00 to 2024-06-03T09:45:00.000000-04:00",
    "2024-06-03T11:00-04:00",
  ]
}

test "a clock that was reset passes for a few slips, unless the longest gap is tight" {
  log = SteadyLog { lines: 2000 }
  var book = log.written(without_year, _ => false)
  book.anchors = [log.anchor(1999)]
  reset = SteadyLog { lines: 50, start: at("2022-01-01T00:00:00-05:00") }
  for line, record in reset.written(without_year, _ => false).records {
    book.records[1000 + line] = record
  }

  book.gap = Gap { max: 30 * 24h }
  loose = complete_with_slips(book, 1000)
  expect loose.slips == 12
  expect loose.answers[0] is :certain(reading) and reading.earliest.local().date.year == 2021

  book.gap = Gap { max: 24h }
  tight = complete_with_slips(book, 1000)
  expect tight.slips == 50 and tight.answers.size == 2000
  for line, answer in tight.answers {
    if 1000 <= line < 1050 {
      expect answer is :suspect(_)
    } else {
      expect answer is :certain(reading) and reading.earliest.moment == log.true_time(line)
    }
  }
}

fn dated_rows() -> Logbook {
  records =
    [(1, 5), (1, 20), (1, 12), (2, 1)].map(((month, day)) => Partial { year: 2024, month, day })
  Logbook { records, clock: new_york() }
}

test "written years only limit the ends of a logbook that fits" {
  var book = dated_rows()
  expect blamed(book, 0) == Run { first: 1, last: 2 }
  expect complete_with_slips(book, 1) fails :open_start

  book.anchors = [Anchor { record: 0, earliest: at("2024-01-01T00:00:00Z") }]
  expect complete_with_slips(book, 1) fails :open_end

  book.anchors = []
  book.records.swap(1, 2)
  expect complete_with_slips(book, 1).slips == 0
  expect verdicts(book, 1) == "certain certain certain certain"
}

fn rows_in_2024() -> Logbook {
  anchors = [
    Anchor { record: 0, earliest: at("2024-01-01T00:00:00-05:00") },
    Anchor { record: 3, latest: at("2024-12-31T00:00:00-05:00") },
  ]

  Logbook { ..dated_rows(), anchors }
}

test "a ledger with no longest gap has its slip found" {
  var book = rows_in_2024()
  book.records = book.records.map(row => Partial { ..row, year: none, year_of_century: 24 })
  expect blamed(book, 0) == Run { first: 0, last: 3 }
  expect blamed(book, 0).place() == Run { first: 1, last: 2 }
  expect verdicts(book, 1) == "certain suspect suspect certain"
}

test "a written year may be the slip, even against the record's own anchor" {
  var book = rows_in_2024()
  book.records.swap(1, 2)
  book.records[0].year = each(2014, 2042)
  expect verdicts(book, 1) == "suspect certain certain certain"
}

test "the other refusals stand" {
  var book = rows_in_2024()
  book.gaps_before[4] = Gap {}
  expect complete_with_slips(book, 1) fails :no_such_gap(4)

  book = rows_in_2024()
  book.anchors.push(Anchor { record: 4 })
  expect complete_with_slips(book, 1) fails :no_such_record(4)

  book = dated_rows()
  book.records[3].year = none
  expect complete(book) fails :open_end
  expect complete_with_slips(book, 1) fails :open_end

  expect texts(Logbook { records: [], clock: new_york() }, 1).is_empty()
}

test "the limit stops a search for slips that would fill memory" {
  book = Logbook {
    records: [Partial { month: 2, day: 30 }, Partial { second: 0 }],
    clock: new_york(),
    anchors: [Anchor.at(0, at("2024-02-27T12:00:00-05:00"))],
    gap: Gap { max: 3_000_000 * 24h },
    max_alternatives: 1000,
  }

  expect complete(book) fails :contradiction(_)
  expect complete_with_slips(book, 1) fails :too_many_alternatives(1)
}

test "the limit counts a suspect's readings" {
  var book = Logbook {
    records: [Partial { month: 11 }, Partial { month: 10 }],
    clock: new_york(),
    anchors: [
      Anchor { record: 0, earliest: at("2024-10-01T00:00:00-04:00") },
      Anchor { record: 1, latest: at("2024-12-01T00:00:00-05:00") },
    ],
    max_alternatives: 2,
  }

  // November is one stretch of time, but the clocks change in it.
  expect complete_with_slips(book, 1).answers[0].readings().size == 2
  book.max_alternatives = 1
  expect complete_with_slips(book, 1) fails :too_many_alternatives(0)
}

test "a slip's time is on the calendar, on the clock as well as in UTC" {
  book = Logbook {
    records: [Partial { month: 2, day: 30 }],
    clock: Zone.from_changes(zone.Offset { seconds: 3600, name: "east" }, []),
    anchors: [
      Anchor {
        record: 0,
        earliest: at("9999-12-31T22:00:00Z"),
        latest: at("9999-12-31T23:59:00Z"),
      },
    ],
  }

  expect texts(book, 1)
    == ["wrong, and from 9999-12-31T23:00:00.000000+01:00 to 9999-12-31T23:59:59.999999+01:00"]
}

test "the search needs few alternatives, wherever the anchor is" {
  start = at("2024-06-03T00:00:00-04:00")
  anchored = each(0, 200, 399)
  var book = Logbook {
    records: List.filled_by(400, i => clock_time(i / 6 % 24, i % 6 * 10)),
    clock: new_york(),
    anchors: [Anchor.at(anchored, start + anchored * 10m)],
    gap: Gap { max: 1h },
    max_alternatives: 1,
  }

  for slip in [100, 300] { book.records[slip] = book.records[slip - 30] }
  expect complete_with_slips(book, 1000).slips == 2
}
