// Records and logbooks for the tests and the scripts.

import time
import timestamps { Partial }
import zone { LocalTime }

pub fn clock_time(hour: time.Hour, minute: time.MinuteOrSecond) -> Partial {
  Partial { hour, minute }
}

pub fn without_year(local: LocalTime) -> Partial {
  time.TimeOfDay { hour, minute, second, .. } = local.time
  Partial { month: local.date.month, day: local.date.day, hour, minute, second }
}
