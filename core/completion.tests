import /tests/support/instants { instant_at, span }
import /tests/support/times { load }

fn completed_in(name: Str, record: Partial, period: Span) -> Completion {
  clock = WallClock.new(load(name), period)
  completion_of(clock, record, SpanSet.of(period))
}

const june_3_in_new_york = span("2024-06-03T04:00", "2024-06-04T04:00")

test "a date is cut at the midnight of the clock that shows it" {
  record = Partial { day: 3 }
  expect completed_in("America/New_York", record, june_3_in_new_york) is :certain(_)

  answer = completed_in("UTC", record, june_3_in_new_york)
  expect "{answer}" == "2024-06-03 or 2024-06-04"
  expect answer.readings().map(reading => reading.earliest.moment.micros())
    == [instant_at("2024-06-03T04:00"), instant_at("2024-06-04T00:00")]
}

test "a record with no day or time of day keeps its range" {
  expect "{completed_in("UTC", Partial { month: 6 }, june_3_in_new_york)}"
    == "2024-06-03T04:00:00+00:00 to 2024-06-04T03:59:59+00:00"
}

test "a date comes again if the clock goes back over midnight" {
  night = span("2006-10-29T02:00", "2006-10-29T04:00")
  expect "{completed_in("America/St_Johns", Partial { day: 29 }, night)}"
    == "2006-10-28 or 2006-10-29 or 2006-10-28 or 2006-10-29"
}
