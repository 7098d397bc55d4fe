import /tests/support/times { at }

fn local(text: Str) -> Instant { (at("{text}Z")).micros() }

// The end isn't included.
fn stretch(from: Str, until: Str, agrees: Bool) -> Stretch {
  Stretch { span: Span { first: local(from), last: local(until) - 1 }, agrees }
}

test "a record agrees with all of its smallest part" {
  record = Partial { month: 2, day: 29, hour12: 3, minute: 15 }
  expect record.stretch_at(local("2024-02-29T15:15:20"))
    == stretch("2024-02-29T15:15:00", "2024-02-29T15:16:00", true)
}

test "a wrong hour is skipped up to the next right one" {
  expect Partial { hour12: 12 }.stretch_at(local("1969-12-31T17:00:00"))
    == stretch("1969-12-31T13:00:00", "1970-01-01T00:00:00", false)
}

test "a month that's too short has no such day" {
  expect Partial { month: 2, day: 29 }.stretch_at(local("1900-02-10T00:00:00"))
    == stretch("1900-02-01T00:00:00", "1900-03-01T00:00:00", false)
}

test "each part agrees with a known time, and its neighbor doesn't" {
  friday = local("2027-01-08T12:34:56.789") + 12
  pairs = [
    (Partial { year: 2027 }, Partial { year: 2026 }),
    (Partial { year_of_century: 27 }, Partial { year_of_century: 28 }),
    (Partial { month: 1 }, Partial { month: 2 }),
    (Partial { day: 8 }, Partial { day: 7 }),
    (Partial { weekday: :friday }, Partial { weekday: :saturday }),
    (Partial { hour: 12 }, Partial { hour: 0 }),
    (Partial { hour12: 12 }, Partial { hour12: 1 }),
    (Partial { half_day: :pm }, Partial { half_day: :am }),
    (Partial { minute: 34 }, Partial { minute: 35 }),
    (Partial { second: 56 }, Partial { second: 57 }),
    (Partial { fraction: :milliseconds(789) }, Partial { fraction: :milliseconds(788) }),
    (Partial { fraction: :microseconds(789_012) }, Partial { fraction: :microseconds(12) }),
  ]

  for (right, wrong) in pairs {
    expect right.stretch_at(friday).agrees and not wrong.stretch_at(friday).agrees
  }
}

test "both ends of a stretch are like its middle" (record: Partial, instant: Instant) {
  found = record.stretch_at(instant)
  expect found.span.has(instant)
  expect record.stretch_at(found.span.first).agrees == found.agrees
  expect record.stretch_at(found.span.last).agrees == found.agrees
}
