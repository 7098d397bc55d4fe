import /tests/support/instants { instant_at, span }
import /tests/support/times { load }

fn matches_in(name: Str, record: Partial, period: Span) -> List<Span> {
  clock = WallClock.new(load(name), period)
  clock.matches(record, SpanSet.of(period)).spans
}

const in_2024 = span("2024-01-01T00:00", "2025-01-01T00:00")

test "a time in the repeated hour is found twice" {
  expect matches_in("America/New_York", Partial { month: 11, day: 3, hour: 1, minute: 30 }, in_2024)
    == [span("2024-11-03T05:30", "2024-11-03T05:31"), span("2024-11-03T06:30", "2024-11-03T06:31")]
}

test "a time in the skipped hour isn't found" {
  expect matches_in("America/New_York", Partial { month: 3, day: 10, hour: 2 }, in_2024).is_empty()
}

test "a day on which the clocks go back has 25 hours" {
  expect matches_in("America/New_York", Partial { month: 11, day: 3 }, in_2024)
    == [span("2024-11-03T04:00", "2024-11-04T05:00")]
}

test "the day that Samoa left out isn't found" {
  record = Partial { year: 2011, month: 12, day: 30 }
  expect matches_in("Pacific/Apia", record, spans.calendar).is_empty()
}

test "no record is matched while the clocks show a year outside the calendar" {
  expect matches_in("Etc/GMT+5", Partial {}, spans.calendar)
    == [Span { first: instant_at("0000-01-01T05:00"), last: spans.last_instant }]
  expect matches_in("Etc/GMT-5", Partial {}, spans.calendar)
    == [span("0000-01-01T00:00", "9999-12-31T19:00")]
}
