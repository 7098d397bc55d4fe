import random
import /tests/support/times { at }

fn stamp(text: Str, offset_seconds: zone.OffsetSeconds, precision: Precision) -> Timestamp {
  Timestamp { moment: at("{text}Z"), offset_seconds, precision }
}

test "a timestamp is written to its precision" {
  moment = at("2024-11-03T03:04:05.006Z")
  texts = Precision.all.map(precision => {
    "{Timestamp { moment: moment + 7us, offset_seconds: -4 * 3600, precision }}"
  })

  expect texts == [
    "2024-11-02",
    "2024-11-02T23-04:00",
    "2024-11-02T23:04-04:00",
    "2024-11-02T23:04:05-04:00",
    "2024-11-02T23:04:05.006-04:00",
    "2024-11-02T23:04:05.006007-04:00",
  ]
}

expect "{stamp("1880-01-01T12:00:00", -17_762, :second)}" == "1880-01-01T07:03:58-04:56:02"
expect "{stamp("0001-01-01T00:00:00", 20_700, :minute)}" == "0001-01-01T05:45+05:45"

test "the local date and time are those on the wall" {
  expect stamp("2024-11-03T03:04:05.006", -4 * 3600, :minute).local() == LocalTime {
    date: time.Date { year: 2024, month: 11, day: 2 },
    time: time.TimeOfDay { hour: 23, minute: 4, second: 5, ms: 6 },
  }
}

test "the two passes of a repeated hour read differently, but are on one date" {
  precision = each(Precision.all)
  earlier = stamp("2024-11-03T05:30:00", -4 * 3600, precision)
  later = stamp("2024-11-03T06:30:00", -5 * 3600, precision)
  expect earlier.local() == later.local()
  expect earlier.reads_like(later) == (precision == :day)
}

test "times read alike just when they're printed the same" (seed: u32) {
  precision = each(Precision.all)
  var rng = random.new(seed)
  moment = wall_clock.moment(rng.between(-1 << 55, 1 << 55))
  offset_seconds = rng.between(-50_000, 50_000)
  one = Timestamp { moment, offset_seconds, precision }

  // The other time's clock may have been put back, and shows nearly the same.
  for put_back in [0, 1, 3600] {
    apart = 1us * rng.between(-precision.unit, precision.unit) + put_back * 1s
    other = Timestamp {
      moment: moment + apart,
      offset_seconds: offset_seconds - put_back,
      precision,
    }

    expect one.reads_like(other) == ("{one}" == "{other}")
  }
}

test "the precision is that of the smallest part" {
  expect precision_of(Partial { second: 1, fraction: :microseconds(2000) }) == :microsecond
  expect precision_of(Partial { second: 1, fraction: :milliseconds(2) }) == :millisecond
  expect precision_of(Partial { minute: 1, second: 2 }) == :second
  expect precision_of(Partial { hour: 1, minute: 2 }) == :minute
  expect precision_of(each(Partial { day: 1, hour: 2 }, Partial { hour12: 2 })) == :hour
  expect precision_of(each(Partial { day: 1, half_day: :pm }, Partial { weekday: :monday })) == :day
  expect precision_of(each(Partial {}, Partial { year: 2024, month: 1 })) == :second
}
