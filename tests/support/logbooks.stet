// Records and logbooks for the tests and the scripts.

import time
import timestamps { Anchor, Logbook, Partial }
import zone { LocalTime }
import ./times { at, new_york }

pub fn clock_time(hour: time.Hour, minute: time.MinuteOrSecond) -> Partial {
  Partial { hour, minute }
}

pub fn in_full(local: LocalTime) -> Partial {
  time.Date { year, month, day } = local.date
  time.TimeOfDay { hour, minute, second, .. } = local.time
  Partial { year, month, day, hour, minute, second }
}

pub fn without_century(local: LocalTime) -> Partial {
  Partial { ..without_year(local), year_of_century: local.date.year % 100 }
}

pub fn without_year(local: LocalTime) -> Partial { Partial { ..in_full(local), year: none } }

pub fn without_date(local: LocalTime) -> Partial {
  Partial { ..without_year(local), month: none, day: none }
}

pub fn twelve_hour(local: LocalTime) -> Partial {
  Partial { hour12: (local.time.hour + 11) % 12 + 1, minute: local.time.minute }
}

// A log in New York whose lines come at a steady pace. Its slips are written too early.
pub data SteadyLog {
  lines: Size,
  start: Moment = at("2022-06-01T00:00:00-04:00"),
  pace: Duration = 5m,
  early_by: Duration = 7m,
}

pub fn SteadyLog.true_time(self, line: Int) -> Moment { @start + line * @pace }

pub fn SteadyLog.anchor(self, line: Int) -> Anchor { Anchor.at(line, @true_time(line)) }

// The logbook has no anchors or gap limits yet.
pub fn SteadyLog.written(
  self,
  write: fn(LocalTime) -> Partial,
  is_slip: fn(Int) -> Bool,
) -> Logbook {
  clock = new_york()
  records = List.filled_by(@lines, line => {
    write(clock.to_local(@true_time(line) - (if is_slip(line) { @early_by } else { 0s })))
  })

  Logbook { records, clock }
}

pub fn one_in_twenty(line: Int) -> Bool { line % 20 == 10 }
