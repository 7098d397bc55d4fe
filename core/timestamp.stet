// An instant as a wall clock shows it, to the precision that its record was written in.

import time
import zone { LocalTime, Zone }
import ./partial { Partial, one_day, one_hour, one_minute, one_second }
import ./spans { Instant }
import ./wall_clock { offset_seconds_at, shows }

pub table Precision | unit: Int {
  day               | one_day
  hour              | one_hour
  minute            | one_minute
  second            | one_second
  millisecond       | 1000
  microsecond       | 1
}

// Returns the smallest part that was written. If that's larger than a day, as for a blank record,
// the record isn't complete until it's known to the second.
pub fn precision_of(record: Partial) -> Precision {
  claim if has_day_or_time(record) {
    has_part(record, result) and every other: Precision {
      if has_part(record, other) { result.unit <= other.unit }
    }
  } else {
    result == :second
  }

  if record.fraction is some(:microseconds(_)) { return :microsecond }
  if record.fraction is some(:milliseconds(_)) { return :millisecond }
  if record.second is not none { return :second }
  if record.minute is not none { return :minute }
  if record.hour is not none or record.hour12 is not none { return :hour }
  if record.day is not none or record.weekday is not none { return :day }
  :second
}

// A record with no day or time of day could be at too many seconds to offer each by itself.
pub fn gets_ranges(record: Partial) -> Bool {
  claim result == not has_day_or_time(record)

  record.second is none and precision_of(record) == :second
}

// Whether a record has a part that counts in this unit.
pub spec fn has_part(record: Partial, precision: Precision) -> Bool {
  match precision {
    :day => record.day is not none or record.weekday is not none
    :hour => record.hour is not none or record.hour12 is not none
    :minute => record.minute is not none
    :second => record.second is not none
    :millisecond => record.fraction is some(:milliseconds(_))
    :microsecond => record.fraction is some(:microseconds(_))
  }
}

pub spec fn has_day_or_time(record: Partial) -> Bool {
  Precision.all.any(precision => has_part(record, precision))
}

pub data Timestamp { moment: Moment, offset_seconds: zone.OffsetSeconds, precision: Precision }

pub fn Timestamp.local(self) -> LocalTime {
  LocalTime { date: time.date(@on_the_wall()), time: time.time_of_day(@on_the_wall()) }
}

fn Timestamp.on_the_wall(self) -> Moment { @moment + @offset_seconds * 1s }

// A timestamp that's outside the years 0 to 9999 on its clock has no date to print or to return.
pub fn is_on_calendar(stamp: Timestamp) -> Bool {
  claim result == spans.calendar.has(stamp.moment.micros() + stamp.offset_seconds * 1_000_000)

  spans.calendar.has(stamp.on_the_wall().micros())
}

// Whether two timestamps of one precision are written the same. A date has no offset, since the
// clocks can change in the middle of it.
pub fn Timestamp.reads_like(self, other: Timestamp) -> Bool {
  claim if @precision == other.precision { result == @is_written_like(other) }

  // Times that are a whole unit apart are never taken for one, even if the clock shows them alike.
  claim if result and @precision == other.precision and @precision != :day {
    (@moment - other.moment).abs().micros() < @precision.unit
  }

  @tick() == other.tick() and (@precision == :day or @offset_seconds == other.offset_seconds)
}

// What the claims mean by reading alike. It takes its units from the language and not from
// `Precision`, so that a slip in that table can't change what's certain.
pub spec fn Timestamp.is_written_like(self, other: Timestamp) -> Bool {
  unit = match @precision {
    :day => 24h
    :hour => 1h
    :minute => 1m
    :second => 1s
    :millisecond => 1ms
    :microsecond => 1us
  }

  @wall_micros().floor_div(unit.micros()) == other.wall_micros().floor_div(unit.micros())
    and (@precision == :day or @offset_seconds == other.offset_seconds)
}

spec fn Timestamp.wall_micros(self) -> Int { @moment.micros() + @offset_seconds * 1_000_000 }

fn Timestamp.tick(self) -> Int {
  (@moment.micros() + @offset_seconds * one_second).floor_div(@precision.unit)
}

// Returns the last instant before a steady clock moves on to its next day, hour or other unit.
pub fn end_of_tick(
  instant: Instant,
  offset_seconds: zone.OffsetSeconds,
  precision: Precision,
) -> Int {
  into_tick = (instant + offset_seconds * one_second).floor_mod(precision.unit)
  instant - into_tick + precision.unit - 1
}

pub spec fn timestamp_at(clock: Zone, precision: Precision, instant: Instant) -> Timestamp {
  moment = wall_clock.moment(instant)
  Timestamp { moment, offset_seconds: clock.offset_at(moment).seconds, precision }
}

// Whether a record that's offered only full times is written another way from this instant on.
pub spec fn ticks_at(clock: Zone, record: Partial, instant: Int) -> Bool {
  has_day_or_time(record)
    and spans.first_instant < instant <= spans.last_instant
    and not timestamp_at(clock, precision_of(record), instant - 1)
      .is_written_like(timestamp_at(clock, precision_of(record), instant))
}

// A record's smallest part changes with each unit of its precision. So a stretch of time in which a
// steady clock always shows the record is all written one way.
pub proof fn steady_times_read_alike(clock: Zone, record: Partial, first: Instant, last: Instant) {
  require has_day_or_time(record) and first <= last
  require every instant: Instant {
    if first <= instant <= last {
      shows(clock, record, instant)
        and offset_seconds_at(clock, instant) == offset_seconds_at(clock, first)
    }
  }

  claim timestamp_at(clock, precision_of(record), first)
    .is_written_like(timestamp_at(clock, precision_of(record), last))

  unit = precision_of(record).unit
  offset = offset_seconds_at(clock, first) * one_second
  next_tick = ((first + offset).floor_div(unit) + 1) * unit - offset
  if next_tick <= last {
    prove shows(clock, record, first) and shows(clock, record, next_tick)
    next_tick_disagrees(record, first + offset, next_tick + offset)
  }
}

proof fn next_tick_disagrees(record: Partial, local: Instant, next: Instant) {
  require has_day_or_time(record) and record.agrees(local)
  require next == (local.floor_div(precision_of(record).unit) + 1) * precision_of(record).unit
  claim not record.agrees(next) by { cases precision_of(record) }

  time.date_round_trip_from_day(local.floor_div(one_day))
  time.date_round_trip_from_day(next.floor_div(one_day))
}

// ISO 8601, cut off at the precision, as in 2024-11-03T01:30-04:00.
pub Timestamp is Shown {
  fn text(self) -> Text {
    pattern = match @precision {
      :day => return "{@local().date}"
      :hour => "%FT%H"
      :minute => "%FT%H:%M"
      :second => "%FT%T"
      :millisecond => "%FT%T.%3f"
      :microsecond => "%FT%T.%6f"
    }

    zone.format(pattern, @on_the_wall()) + offset_text(@offset_seconds)
  }
}

// Before standard time, most places were an odd number of seconds from UTC.
fn offset_text(offset_seconds: zone.OffsetSeconds) -> Text {
  sign = if offset_seconds < 0 { "-" } else { "+" }
  size = offset_seconds.abs()
  text = "{sign}{(size / 3600).zero_pad(2)}:{(size / 60 % 60).zero_pad(2)}"
  if size % 60 == 0 { text } else { "{text}:{(size % 60).zero_pad(2)}" }
}
