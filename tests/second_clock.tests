// Examples of answers on a second clock.

import time
import timestamps {
  Anchor, Gap, Logbook, OffCalendar, Partial, Run, complete, complete_on, complete_with_slips,
  complete_with_slips_on,
}
import zone { Zone }
import ./support/times { at, load, new_york, utc }

fn between(record: Int, earliest: Str, latest: Str) -> Anchor {
  Anchor { record, earliest: at(earliest), latest: at(latest) }
}

fn texts(book: Logbook, clock: Zone) -> List<Text> {
  complete_on(book, clock).map(answer => "{answer.name} {answer}")
}

fn night_sheet() -> Logbook {
  Logbook {
    records: [(11, 40), (1, 50), (1, 55), (3, 15)].map(((hour12, minute)) => Partial {
      hour12,
      minute,
    }),
    clock: new_york(),
    anchors: [Anchor.at(3, at("2024-11-03T03:15:00-05:00"))],
    gap: Gap { max: 150m },
  }
}

test "a sheet from New York is given in UTC" {
  expect texts(night_sheet(), utc()) == [
    "certain 2024-11-03T03:40+00:00",
    "certain 2024-11-03T05:50+00:00",
    "ambiguous 2024-11-03T05:55+00:00 or 2024-11-03T06:55+00:00",
    "certain 2024-11-03T08:15+00:00",
  ]
}

test "the same sheet is given on Kolkata's clock" {
  expect texts(night_sheet(), load("Asia/Kolkata")) == [
    "certain 2024-11-03T09:10+05:30",
    "certain 2024-11-03T11:20+05:30",
    "ambiguous 2024-11-03T11:25+05:30 or 2024-11-03T12:25+05:30",
    "certain 2024-11-03T13:45+05:30",
  ]
}

test "the logbook's own clock gives the answers that no second clock does" {
  expect complete_on(night_sheet(), new_york()) == complete(night_sheet())
}

test "times in UTC fall in the two passes of New York's repeated hour" {
  book = Logbook {
    records: [5, 6].map(hour => Partial { hour, minute: 30, second: 0 }),
    clock: utc(),
    anchors: [Anchor.at(0, at("2024-11-03T05:30:00Z"))],
    gap: Gap { max: 2h },
  }

  expect texts(book, new_york())
    == ["certain 2024-11-03T01:30:00-04:00", "certain 2024-11-03T01:30:00-05:00"]
}

test "a reading's parts are those of the second clock" {
  book = Logbook {
    records: [
      Partial { month: 1, day: 1, hour: 8, minute: 59, second: 59, fraction: :milliseconds(250) },
    ],
    clock: load("Asia/Tokyo"),
    anchors: [between(0, "2024-12-01T00:00:00Z", "2025-02-01T00:00:00Z")],
  }

  expect texts(book, utc()) == ["certain 2024-12-31T23:59:59.250+00:00"]
  stamp = complete_on(book, utc())[0].earliest()
  expect stamp.local().date == time.Date { year: 2024, month: 12, day: 31 }
  expect stamp.local().time == time.TimeOfDay { hour: 23, minute: 59, second: 59, ms: 250 }
  expect stamp.offset_seconds == 0 and stamp.precision == :millisecond
}

fn on_june_3(hour: time.Hour?) -> Logbook {
  Logbook { records: [Partial { year: 2024, month: 6, day: 3, hour }], clock: new_york() }
}

test "an hour is still one hour if the clocks are whole hours apart, and otherwise two" {
  expect texts(on_june_3(21), load("Europe/London")) == ["certain 2024-06-04T02+01:00"]
  expect texts(on_june_3(21), load("Asia/Kolkata"))
    == ["ambiguous 2024-06-04T06+05:30 or 2024-06-04T07+05:30"]
}

test "a date is two dates, unless its anchor keeps it within one" {
  var book = on_june_3(none)
  expect texts(book, utc()) == ["ambiguous 2024-06-03 or 2024-06-04"]
  book.anchors.push(Anchor { record: 0, earliest: at("2024-06-03T20:00:00-04:00") })
  expect texts(book, utc()) == ["certain 2024-06-04"]
}

fn fall_night(record: Partial) -> Logbook {
  night = between(0, "2024-11-03T04:00:00Z", "2024-11-03T08:00:00Z")
  Logbook { records: [record], clock: new_york(), anchors: [night] }
}

test "a repeated hour is two hours, and not a range" {
  expect texts(fall_night(Partial { hour: 1 }), utc())
    == ["ambiguous 2024-11-03T05+00:00 or 2024-11-03T06+00:00"]
}

test "two readings become one that's certain, if the second clock writes them alike" {
  // Lord Howe's clocks go back by half an hour, so its hour 1 ends with another offset.
  book = Logbook {
    records: [Partial { hour: 1 }],
    clock: load("Australia/Lord_Howe"),
    anchors: [between(0, "2024-04-06T14:45:00Z", "2024-04-06T15:15:00Z")],
  }

  expect "{complete(book)[0]}" == "2024-04-07T01+11:00 or 2024-04-07T01+10:30"
  expect texts(book, load("Asia/Kolkata")) == ["certain 2024-04-06T20+05:30"]
}

test "a minute is two if the clocks are an odd number of seconds apart" {
  book = Logbook {
    records: [Partial { year: 1880, month: 1, day: 1, hour: 12, minute: 0 }],
    clock: new_york(),
  }

  expect texts(book, utc()) == ["ambiguous 1880-01-01T16:56+00:00 or 1880-01-01T16:57+00:00"]
}

test "a range is cut at the second clock's changes, and not at the logbook's" {
  var book = fall_night(Partial {})
  expect complete(book)[0].readings().size == 2
  expect texts(book, utc()) == ["ambiguous 2024-11-03T04:00:00+00:00 to 2024-11-03T08:00:00+00:00"]

  book.clock = utc()
  expect texts(book, new_york()) == [
    "ambiguous 2024-11-03T00:00:00-04:00 to 2024-11-03T01:59:59-04:00"
      + " or 2024-11-03T01:00:00-05:00 to 2024-11-03T03:00:00-05:00",
  ]
}

test "the limit counts the readings on the second clock" {
  var book = on_june_3(none)
  book.max_alternatives = 2
  expect complete_on(book, utc())[0].readings().size == 2
  book.max_alternatives = 1
  expect complete(book)[0] is :certain(_)
  expect complete_on(book, utc()) fails :too_many_alternatives(0)

  book = Logbook { ..fall_night(Partial {}), max_alternatives: 1 }
  expect complete(book) fails :too_many_alternatives(0)
  expect complete_on(book, utc())[0].readings().size == 1
}

test "a time that the second clock shows outside the years 0 to 9999 is refused" {
  var book = Logbook {
    records: [14, 15].map(hour => Partial { year: 9999, month: 12, day: 31, hour }),
    clock: utc(),
  }

  expect complete_on(book, load("Asia/Tokyo")) fails OffCalendar { record: 1 }
  book.records[1].hour = 14
  expect texts(book, load("Asia/Tokyo"))[1] == "certain 9999-12-31T23+09:00"

  // Only a part of this day is too early.
  book.records = [Partial { year: 0, month: 1, day: 1 }]
  expect complete_on(book, new_york()) fails OffCalendar { record: 0 }
}

test "too many alternatives are refused before an earlier record that's off the calendar" {
  last_day = Partial { year: 9999, month: 12, day: 31 }
  var book = Logbook {
    records: [Partial { ..last_day, hour: 15 }, Partial { ..last_day, minute: 0 }],
    clock: utc(),
  }

  expect complete_on(book, load("Asia/Tokyo")) fails OffCalendar { record: 0 }
  book.max_alternatives = 1
  expect complete_on(book, load("Asia/Tokyo")) fails :too_many_alternatives(1)
}

expect "{OffCalendar { record: 3 }}"
  == "record 3 could be outside the years 0 to 9999 on the clock for the answers"

fn swapped_lines() -> Logbook {
  Logbook {
    records: [0, 5, 3, 9].list().map(second => Partial { hour: 10, minute: 0, second }),
    clock: new_york(),
    anchors: [Anchor.at(0, at("2024-06-03T10:00:00-04:00"))],
    gap: Gap { max: 1h },
  }
}

test "a suspect's readings and moments are on the second clock" {
  found = complete_with_slips_on(swapped_lines(), 1, utc())
  expect found.slips == 1
  expect found.answers.map(answer => "{answer.name} {answer}") == [
    "certain 2024-06-03T14:00:00+00:00",
    "suspect 2024-06-03T14:00:05+00:00 if right, and "
      + "from 2024-06-03T14:00:00.000000+00:00 to 2024-06-03T14:00:03.999999+00:00 if wrong",
    "suspect 2024-06-03T14:00:03+00:00 if right, and "
      + "from 2024-06-03T14:00:05.000000+00:00 to 2024-06-03T14:00:09.999999+00:00 if wrong",
    "certain 2024-06-03T14:00:09+00:00",
  ]

  expect complete_with_slips_on(swapped_lines(), 1, new_york())
    == complete_with_slips(swapped_lines(), 1)
}

test "a contradiction keeps its run and its place" {
  var runs = List<Run>()
  _ = complete_on(swapped_lines(), utc()) catch :contradiction(run) { runs.push(run) }
  _ = complete_with_slips_on(swapped_lines(), 0, utc()) catch :contradiction(run) { runs.push(run) }
  expect runs.size == 2
  for run in runs {
    expect run == Run { first: 1, last: 2 } and run.place() == Run { first: 1, last: 2 }
  }
}

test "a logbook that fits is on the second clock when slips are allowed" {
  found = complete_with_slips_on(night_sheet(), 1, utc())
  expect found.slips == 0
  expect found.answers.map(answer => "{answer.name} {answer}") == texts(night_sheet(), utc())
}

test "the limit counts a suspect's readings on the second clock" {
  var book = Logbook {
    records: [5, 4].map(day => Partial { day }),
    clock: new_york(),
    anchors: [0, 1].list()
      .map(record => between(record, "2024-06-01T00:00:00Z", "2024-06-09T00:00:00Z")),
    max_alternatives: 2,
  }

  expect "{complete_with_slips_on(book, 1, utc()).answers[0].readings()}"
    == "[2024-06-05, 2024-06-06]"
  book.max_alternatives = 1
  expect complete_with_slips(book, 1).slips == 1
  expect complete_with_slips_on(book, 1, utc()) fails :too_many_alternatives(0)
}

test "a suspect is refused if the second clock shows either of its moments off the calendar" {
  (anchor, name) = each(
    (between(0, "9999-12-31T12:00:00Z", "9999-12-31T18:00:00Z"), "Asia/Tokyo"),
    (between(0, "0000-01-01T00:00:00Z", "0000-01-01T12:00:00Z"), "America/New_York"),
  )

  book = Logbook { records: [Partial { month: 2, day: 30 }], clock: utc(), anchors: [anchor] }
  expect complete_with_slips(book, 1).slips == 1
  expect complete_with_slips_on(book, 1, load(name)) fails OffCalendar { record: 0 }
}

// Generated values lean toward the ends of their ranges, which the model's small worlds never
// reach.
test "an exact time is given as the second clock shows it, or refused if it can't be" (
  near: Duration,
  offset_seconds: zone.OffsetSeconds,
) {
  (first, last) = (at("0000-01-01T00:00:00Z"), at("9999-12-31T23:59:59.999999Z"))
  inward = 1us * near.micros().floor_mod((8 * 24h).micros())
  moment = each(first + inward, last - inward)
  book = Logbook { records: [Partial {}], clock: utc(), anchors: [Anchor.at(0, moment)] }
  clock = Zone.from_changes(zone.Offset { seconds: offset_seconds, name: "far" }, [])
  on_the_wall = moment + offset_seconds * 1s
  if first <= on_the_wall <= last {
    expect texts(book, clock)[0].starts_with("certain {zone.format("%FT%T", on_the_wall)}")
  } else {
    expect complete_on(book, clock) fails OffCalendar { record: 0 }
  }
}
