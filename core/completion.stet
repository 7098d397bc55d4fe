// Turns a record's possible instants into readings, and decides whether its time is certain.

import zone { Zone }
import ./partial { Partial }
import ./spans { Instant, Span, SpanSet }
import ./timestamp {
  Precision, Timestamp, has_day_or_time, is_on_calendar, precision_of, timestamp_at,
}
import ./wall_clock { Era, WallClock }

// One way to read a record, with the first and the last instant at which it can be read that way.
// Both are written the same, unless the record has no day or time of day. Then it may be a range.
// Every instant in a range is possible. In any other reading, a gap limit or a clock change may
// rule out some of those between its ends.
pub data Reading { earliest: Timestamp, latest: Timestamp }

pub type Alternatives = List<Reading> where not it.is_empty()

// The alternatives are in order of time.
pub type Completion = certain(Reading) | ambiguous(Alternatives)

pub fn Reading.is_range(self) -> Bool { not @earliest.reads_like(@latest) }

pub fn Completion.readings(self) -> Alternatives {
  claim if self is :certain(reading) { result == [reading] }
  claim if self is :ambiguous(alternatives) { result == alternatives }

  match self {
    :certain(reading) => [reading]
    :ambiguous(alternatives) => alternatives
  }
}

// Returns the first instant that's possible. For all of a logbook's records, these are in order.
pub fn Completion.earliest(self) -> Timestamp {
  claim result == @readings()[0].earliest

  match self {
    :certain(reading) => reading.earliest
    :ambiguous(alternatives) => alternatives[0].earliest
  }
}

pub fn are_on_calendar(readings: [Reading]) -> Bool {
  readings.all(reading => is_on_calendar(reading.earliest) and is_on_calendar(reading.latest))
}

pub Reading is Shown {
  fn text(self) -> Text {
    if @is_range() { "{@earliest} to {@latest}" } else { "{@earliest}" }
  }
}

pub Completion is Shown {
  fn text(self) -> Text { @readings().map(reading => "{reading}").join(" or ") }
}

pub spec fn Reading.has(self, instant: Instant) -> Bool {
  @earliest.moment.micros() <= instant <= @latest.moment.micros()
}

// Whether a timestamp is what the clock shows at one of the set's instants.
pub spec fn is_from(stamp: Timestamp, clock: Zone, precision: Precision, set: SpanSet) -> Bool {
  instant = stamp.moment.micros()
  spans.calendar.has(instant)
    and set.has(instant)
    and stamp == timestamp_at(clock, precision, instant)
}

pub spec fn all_read_like(
  stamp: Timestamp,
  clock: Zone,
  precision: Precision,
  set: SpanSet,
) -> Bool {
  every instant: Instant {
    if set.has(instant) { stamp.reads_like(timestamp_at(clock, precision, instant)) }
  }
}

// Whether a completion says all that a set does, and no more.
pub spec fn describes(answer: Completion, clock: Zone, record: Partial, set: SpanSet) -> Bool {
  readings = answer.readings()

  lists(readings, clock, record, set)
    and (answer is :certain(_))
      == all_read_like(readings[0].earliest, clock, precision_of(record), set)
}

pub spec fn lists(readings: [Reading], clock: Zone, record: Partial, set: SpanSet) -> Bool {
  precision = precision_of(record)

  are_from(readings, clock, precision, set)
    and (every reading in readings { is_whole(reading, clock, precision, set) })
    and (every reading in readings { begins_anew(reading, clock, record, set) })
    and has_no_needless_range(readings, record)
    and are_merged(readings)
    and (every instant: Instant {
      if set.has(instant) {
        any reading in readings { reading.has(instant) }
      }
    })
}

spec fn are_from(readings: [Reading], clock: Zone, precision: Precision, set: SpanSet) -> Bool {
  (every reading in readings {
    is_from(reading.earliest, clock, precision, set)
      and is_from(reading.latest, clock, precision, set)
      and reading.earliest.moment <= reading.latest.moment
  })
    and every j in 0..readings.size {
      every i in 0..j { readings[i].latest.moment < readings[j].earliest.moment }
    }
}

// A range has no holes, and no clock change. Any other reading may have holes, but all of the set
// that's in it is written one way.
spec fn is_whole(reading: Reading, clock: Zone, precision: Precision, set: SpanSet) -> Bool {
  every instant: Instant {
    if reading.has(instant) {
      stamp = timestamp_at(clock, precision, instant)
      if reading.is_range() {
        set.has(instant) and stamp.offset_seconds == reading.earliest.offset_seconds
      } else {
        not set.has(instant) or reading.earliest.reads_like(stamp)
      }
    }
  }
}

// A reading only begins where a span of the set does, at a clock change, or with a new full time.
spec fn begins_anew(reading: Reading, clock: Zone, record: Partial, set: SpanSet) -> Bool {
  first = reading.earliest.moment.micros()
  set.starts_at(first)
    or wall_clock.changes_at(clock, first)
    or timestamp.ticks_at(clock, record, first)
}

spec fn has_no_needless_range(readings: [Reading], record: Partial) -> Bool {
  not has_day_or_time(record) or every reading in readings { not reading.is_range() }
}

pub fn completion_of(clock: WallClock, record: Partial, set: SpanSet) -> Completion {
  require not set.spans.is_empty()
  proved require clock.period.holds_all(set.spans)
  claim never panics
  claim describes(result, clock.zone, record, set)

  // Most records have one span with no clock change in it, and seldom need it to be cut.
  if set.spans is [span] {
    era = clock.era_at(span.first)
    if span.last <= era.span.last {
      whole = reading_in(era, precision_of(record), span)
      if not whole.is_range() { return :certain(whole) }
      if timestamp.gets_ranges(record) { return :ambiguous([whole]) }
    }
  }

  readings = readings_of(clock, record, set)
  if readings is [only] and not only.is_range() { :certain(only) } else { :ambiguous(readings) }
}

// The clock needn't be the one that the record was read from.
pub fn readings_of(clock: WallClock, record: Partial, set: SpanSet) -> List<Reading> {
  proved require clock.period.holds_all(set.spans)
  claim never panics
  claim are_from(result, clock.zone, precision_of(record), set)
  claim every instant: Instant {
    if set.has(instant) { is_listed(result, clock.zone, precision_of(record), instant) }
  }

  claim every reading in result { is_whole(reading, clock.zone, precision_of(record), set) }
  claim every reading in result { begins_anew(reading, clock.zone, record, set) }
  claim are_merged(result) and has_no_needless_range(result, record)

  precision = precision_of(record)
  gets_ranges = timestamp.gets_ranges(record)
  var readings = List<Reading>()
  for at, span in set.spans {
    // The wall clock only runs steadily within an era, so a span is read one era at a time.
    var first: Int = span.first
    while first <= span.last {
      invariant span.first <= first <= span.last + 1
      invariant are_from(readings, clock.zone, precision, set) and are_merged(readings)
      invariant every reading in readings { is_whole(reading, clock.zone, precision, set) }
      invariant every reading in readings { begins_anew(reading, clock.zone, record, set) }
      invariant has_no_needless_range(readings, record)
      invariant first > span.last
        or first == span.first
        or wall_clock.changes_at(clock.zone, first)
        or timestamp.ticks_at(clock.zone, record, first)
        or first > clock.period.last
      invariant every reading in readings { reading.latest.moment.micros() < first }
      invariant every instant: Instant {
        if spans.covers(set.spans[..at], instant) or span.first <= instant < first {
          is_listed(readings, clock.zone, precision, instant)
        }
      }

      era = clock.era_at(first)
      var last: Int = min(span.last, era.span.last)

      // One day or hour of the record's own clock can be parts of two on another.
      if not gets_ranges {
        last = min(last, timestamp.end_of_tick(first, era.offset_seconds, precision))
      }

      add_reading(edit readings, reading_in(era, precision, Span { first, last }))
      first = last + 1
    }
  }

  readings
}

spec fn is_listed(
  readings: [Reading],
  clock: Zone,
  precision: Precision,
  instant: Instant,
) -> Bool {
  any reading in readings {
    reading.has(instant)
      and (reading.is_range()
        or reading.earliest.reads_like(timestamp_at(clock, precision, instant)))
  }
}

spec fn are_merged(readings: [Reading]) -> Bool {
  every i in 1..readings.size { not readings[i - 1].is_same_as(readings[i]) }
}

fn Reading.is_same_as(self, other: Reading) -> Bool {
  not @is_range() and not other.is_range() and @earliest.reads_like(other.earliest)
}

fn reading_in(era: Era, precision: Precision, span: Span) -> Reading {
  offset_seconds = era.offset_seconds
  Reading {
    earliest: Timestamp { moment: wall_clock.moment(span.first), offset_seconds, precision },
    latest: Timestamp { moment: wall_clock.moment(span.last), offset_seconds, precision },
  }
}

// A reading comes in several parts if a clock change or a neighbor's gap limits cut through it.
fn add_reading(edit readings: List<Reading>, reading: Reading) {
  if edit readings.last() is some(previous) and previous.is_same_as(reading) {
    previous.latest = reading.latest
  } else {
    readings.push(reading)
  }
}
