// What was written down for one record, and the clock readings that agree with it. All the times
// here are local: they count microseconds on the wall clock, as if it showed UTC.

import time
import ./spans { Instant, Span }

pub const one_second = 1_000_000
pub const one_minute = 60 * one_second
pub const one_hour = 60 * one_minute
pub const one_day = 24 * one_hour

pub type YearOfCentury = Int where 0 <= it <= 99
pub type Hour12 = Int where 1 <= it <= 12
pub type Millisecond = Int where 0 <= it <= 999
pub type Microsecond = Int where 0 <= it <= 999_999

// The digits after the seconds: either three or six.
pub type Fraction = milliseconds(Millisecond) | microseconds(Microsecond)

pub type HalfDay = am | pm
pub type Weekday = monday | tuesday | wednesday | thursday | friday | saturday | sunday

// Local times count from 1 January 1970, so each turn of a week starts on a Thursday.
internal fn Weekday.days_after_thursday(self) -> Int { (Int(self) + 4) % 7 }

// The parts of a time that were written down. Any of them can be left out.
pub data Partial {
  year: time.Year? = none,
  year_of_century: YearOfCentury? = none,  // The 87 of '87.
  month: time.Month? = none,
  day: time.Day? = none,
  weekday: Weekday? = none,
  hour: time.Hour? = none,  // On a 24-hour clock.
  hour12: Hour12? = none,   // On a 12-hour clock, where 12 am is midnight.
  half_day: HalfDay? = none,
  minute: time.MinuteOrSecond? = none,
  second: time.MinuteOrSecond? = none,
  fraction: Fraction? = none,
}

// Whether every part that was written is what a clock and a calendar show at this local time.
internal spec fn Partial.agrees(self, local: Instant) -> Bool {
  @agrees_with_date(date_at(local))
    and @agrees_with_hour(local)
    and @agrees_within_hour(local)
    and (@weekday is not some(weekday) or Int(weekday) + 1 == time.weekday_of(date_at(local)))
}

spec fn Partial.agrees_with_date(self, date: time.Date) -> Bool {
  is_blank_or(@year, date.year)
    and is_blank_or(@year_of_century, date.year % 100)
    and is_blank_or(@month, date.month)
    and is_blank_or(@day, date.day)
}

spec fn Partial.agrees_with_hour(self, local: Instant) -> Bool {
  hour = count_at(local, one_hour, 24)

  is_blank_or(@hour, hour)
    and is_blank_or(@hour12, if hour % 12 == 0 { 12 } else { hour % 12 })
    and (@half_day is not some(half) or (half == :am) == (hour < 12))
}

spec fn Partial.agrees_within_hour(self, local: Instant) -> Bool {
  is_blank_or(@minute, count_at(local, one_minute, 60))
    and is_blank_or(@second, count_at(local, one_second, 60))
    and match @fraction {
      some(:milliseconds(written)) => written == count_at(local, 1000, 1000)
      some(:microseconds(written)) => written == count_at(local, 1, one_second)
      none => true
    }
}

spec fn date_at(local: Instant) -> time.Date { time.date_of_epoch_day(local.floor_div(one_day)) }

// What a dial shows if it moves once in each unit, and starts over after `count` of them.
spec fn count_at(local: Instant, unit: Int, count: Int) -> Int {
  if unit > 0 and count > 0 { local.floor_div(unit).floor_mod(count) } else { 0 }
}

spec fn is_blank_or(written: Int?, actual: Int) -> Bool {
  if written is some(value) { value == actual } else { true }
}

// A span in which a record agrees with every time, or else with none.
pub data Stretch { span: Span, agrees: Bool }

const always = Stretch { span: spans.calendar, agrees: true }

// Returns a stretch around a local time, so that a search can step over all of it at once.
internal fn Partial.stretch_at(self, local: Instant) -> Stretch {
  claim never panics
  claim result.span.has(local)
  claim every other: Instant {
    if result.span.has(other) { @agrees(other) == result.agrees }
  }

  // The largest parts go first, since the first one that disagrees sets the size of the step.
  @date_stretch_at(local)
    .then(@weekday_stretch_at(local))
    .then(@hour_stretch_at(local))
    .then(@stretch_within_hour_at(local))
}

// Combines the stretches that two parts have around the same time.
fn Stretch.then(self, next: Stretch) -> Stretch {
  proved require @span.first <= next.span.last and next.span.first <= @span.last

  if not @agrees { return self }
  if not next.agrees { return next }
  span = @span.clip(next.span.first, next.span.last) else panic("both are around the same time")
  Stretch { span, agrees: true }
}

fn Partial.weekday_stretch_at(self, local: Instant) -> Stretch {
  claim result.span.has(local)
  claim every other: Instant {
    if result.span.has(other) {
      (@weekday is not some(weekday) or Int(weekday) + 1 == time.weekday_of(date_at(other)))
        == result.agrees
    }
  }

  dial_stretch_at(local, one_day, 7, @weekday.map(weekday => weekday.days_after_thursday()))
}

fn Partial.hour_stretch_at(self, local: Instant) -> Stretch {
  claim result.span.has(local)
  claim every other: Instant {
    if result.span.has(other) { @agrees_with_hour(other) == result.agrees }
  }

  dial_stretch_at(local, one_hour, 24, @hour.map(hour => Int(hour)))
    .then(dial_stretch_at(local, 12 * one_hour, 2, @half_day.map(half => Int(half))))
    .then(dial_stretch_at(local, one_hour, 12, @hour12.map(hour => hour % 12)))
}

fn Partial.stretch_within_hour_at(self, local: Instant) -> Stretch {
  claim result.span.has(local)
  claim every other: Instant {
    if result.span.has(other) { @agrees_within_hour(other) == result.agrees }
  }

  fraction = match @fraction {
    some(:milliseconds(written)) => dial_stretch_at(local, 1000, 1000, written)
    some(:microseconds(written)) => dial_stretch_at(local, 1, one_second, written)
    none => always
  }

  dial_stretch_at(local, one_minute, 60, @minute)
    .then(dial_stretch_at(local, one_second, 60, @second))
    .then(fraction)
}

// Like stretch_at, for one part that counts `count` units and then starts over.
fn dial_stretch_at(local: Instant, unit: Int, count: Int, written: Int?) -> Stretch {
  require 0 < unit <= one_day and 0 < count <= one_second
  require written is not some(value) or 0 <= value < count
  claim result.span.has(local)
  claim every other: Instant {
    if result.span.has(other) {
      is_blank_or(written, count_at(other, unit, count)) == result.agrees
    }
  }

  value = written else return always
  tick = local.floor_div(unit)
  shown = tick.floor_mod(count)
  if shown == value {
    return Stretch { span: whole_ticks(tick, tick, unit), agrees: true }
  }

  // The dial last showed the written value at this tick, and will again after a full turn.
  previous = tick - shown + value - (if shown < value { count } else { 0 })
  Stretch { span: whole_ticks(previous + 1, previous + count - 1, unit), agrees: false }
}

fn whole_ticks(first: Int, last: Int, unit: Int) -> Span {
  require unit > 0
  claim every local: Instant {
    result.has(local) == (first <= local.floor_div(unit) <= last)
  }

  spans.calendar.clip(first * unit, (last + 1) * unit - 1) else panic("a tick is in the calendar")
}

// Like stretch_at, for just the year, the month and the day.
fn Partial.date_stretch_at(self, local: Instant) -> Stretch {
  claim result.span.has(local)
  claim every other: Instant {
    if result.span.has(other) { @agrees_with_date(date_at(other)) == result.agrees }
  }

  if @year is none and @year_of_century is none and @month is none and @day is none {
    return always
  }

  date = time.Date.from_day_number(local.floor_div(one_day))
  if @year is some(year) and year != date.year {
    years = if date.year < year { (0, year - 1) } else { (year + 1, 9999) }
    return Stretch { span: whole_years(years.0, years.1), agrees: false }
  }

  if @year_of_century is some(short) and short != date.year % 100 {
    previous = date.year - (date.year - short).floor_mod(100)
    span = whole_years(max(previous + 1, 0), min(previous + 99, 9999))
    return Stretch { span, agrees: false }
  }

  if @month is none and @day is none {
    return Stretch { span: whole_year(date.year), agrees: true }
  }

  month_end = time.days_in_month(date.year, date.month)
  if @month is some(month) and month != date.month {
    months = if date.month < month { (1, month - 1) } else { (month + 1, 12) }
    return Stretch { span: whole_months(date.year, months.0, months.1), agrees: false }
  }

  day = @day else return Stretch { span: whole_days(date, 1, month_end), agrees: true }
  if date.day < day {
    Stretch { span: whole_days(date, 1, min(day - 1, month_end)), agrees: false }
  } else if date.day > day {
    Stretch { span: whole_days(date, day + 1, month_end), agrees: false }
  } else {
    Stretch { span: whole_days(date, day, day), agrees: true }
  }
}

pub fn whole_year(year: time.Year) -> Span { whole_years(year, year) }

fn whole_years(first: time.Year, last: time.Year) -> Span {
  proved require first <= last

  whole_dates(
    time.Date { year: first, month: 1, day: 1 },
    time.Date { year: last, month: 12, day: 31 },
  )
}

fn whole_months(year: time.Year, first: time.Month, last: time.Month) -> Span {
  proved require first <= last

  whole_dates(
    time.Date { year, month: first, day: 1 },
    time.Date { year, month: last, day: time.days_in_month(year, last) },
  )
}

// Returns some days of the month that a date is in.
fn whole_days(date: time.Date, first: time.Day, last: time.Day) -> Span {
  proved require first <= last <= time.days_in_month(date.year, date.month)

  whole_dates(time.Date { ..date, day: first }, time.Date { ..date, day: last })
}

fn whole_dates(first: time.Date, last: time.Date) -> Span {
  proved require first <= last
  claim every local: Instant { result.has(local) == (first <= date_at(local) <= last) }

  Span { first: first.day_number() * one_day, last: (last.day_number() + 1) * one_day - 1 }
}
