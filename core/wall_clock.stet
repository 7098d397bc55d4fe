// Finds the instants at which a zone's clocks showed what a record says. A time that the clocks
// repeat is found twice, and one that they skip isn't found.

import zone { Zone }
import ./partial { Partial, Stretch, one_day, one_second }
import ./spans { Distance, Instant, Span, SpanSet }

// No `zone.OffsetSeconds` is this large, so a year begins on any clock within this long of UTC.
pub const widest_offset = 8 * one_day

// Returns the instants at which every clock shows one of these local times, whatever its offset.
fn on_every_clock(local: Span) -> Span {
  proved require local.last - local.first >= 2 * widest_offset

  Span { first: local.first + widest_offset, last: local.last - widest_offset }
}

const inner_calendar = on_every_clock(spans.calendar)

// A span in which the clocks weren't changed.
pub data Era { span: Span, offset_seconds: zone.OffsetSeconds }

// A zone's clock changes within one period, laid out for quick lookups.
pub type WallClock { pub readonly zone: Zone, pub readonly period: Span, eras: List<Era> }
  claim covers_in_order(@eras, @period.first, @period.last + 1)
  claim every era in @eras { era.is_in(@zone) }
  claim every era in @eras {
    era.span.last == @period.last or changes_at(@zone, era.span.last + 1)
  }

spec fn covers_in_order(eras: [Era], from: Int, until: Int) -> Bool {
  (every i in 0..eras.size {
    eras[i].span.first == if i == 0 { from } else { eras[i - 1].span.last + 1 }
  }) and until == if eras.size == 0 { from } else { eras[eras.size - 1].span.last + 1 }
}

pub spec fn Era.is_in(self, clock: Zone) -> Bool {
  every instant: Instant {
    if @span.has(instant) { offset_seconds_at(clock, instant) == @offset_seconds }
  }
}

pub spec fn offset_seconds_at(clock: Zone, instant: Instant) -> Int {
  clock.offset_at(moment(instant)).seconds
}

// Whether the zone's table has a change at this instant, if only of the offset's name.
pub spec fn changes_at(clock: Zone, instant: Int) -> Bool {
  spans.first_instant < instant <= spans.last_instant
    and clock.offset_at(moment(instant)) != clock.offset_at(moment(instant - 1))
}

// Whether the zone had another offset at some time in the `longest` before this instant.
pub spec fn changed_within(clock: Zone, longest: Int, instant: Instant) -> Bool {
  any earlier: Instant {
    instant - longest <= earlier <= instant
      and offset_seconds_at(clock, earlier) != offset_seconds_at(clock, instant)
  }
}

// Whether the zone's clocks showed all of a record's written parts at this instant.
pub spec fn shows(clock: Zone, record: Partial, instant: Instant) -> Bool {
  local = instant + offset_seconds_at(clock, instant) * one_second
  spans.first_instant <= local <= spans.last_instant and record.agrees(local)
}

pub fn moment(instant: Instant) -> Moment {
  claim result.micros() == instant

  Moment.epoch() + instant * 1us
}

pub fn WallClock.new(clock: Zone, period: Span) -> WallClock {
  claim identical(result.zone, clock) and result.period == period

  var eras = List<Era>(), first: Int = period.first
  while first <= period.last {
    change = clock.next_change(moment(first))
    last = if change is some(at) { min(at.micros() - 1, period.last) } else { period.last }
    eras.push(Era {
      span: Span { first, last },
      offset_seconds: clock.offset_at(moment(first)).seconds,
    })

    first = last + 1
  }

  WallClock { zone: clock, period, eras }
}

// Whether laying out the same zone over the same period would give this clock again.
pub spec fn WallClock.is_as_new(self) -> Bool { identical(self, WallClock.new(@zone, @period)) }

// Returns the clock to give answers on: the second one over the same period, if there is one.
pub fn WallClock.for_answers(take self, second_clock: Zone?) -> WallClock {
  if second_clock is some(clock) { WallClock.new(clock, @period) } else { self }
}

pub fn WallClock.era_at(self, instant: Instant) -> Era {
  require @period.has(instant)
  claim result.span.has(instant) and result.is_in(@zone)
  claim result.span.last == @period.last or changes_at(@zone, result.span.last + 1)

  @eras[@eras.partition_point(era => era.span.last < instant)]
}

// Moves a time on to the next clock change, unless it's within `longest` after one.
pub fn WallClock.soon_after_change(self, from: Int, longest: Distance) -> Int {
  claim from <= result
  claim every instant: Instant {
    if from <= instant and changed_within(@zone, longest, instant) { result <= instant }
  }

  if not @period.has(from) { return from }
  era = @era_at(from)
  if from - longest < era.span.first { from } else { era.span.last + 1 }
}

// A stretch ends with its era, unless no clock change could matter to it. That spares a search the
// eras of thousands of years, for a blank record or one whose year is far away.
fn WallClock.stretch_at(self, record: Partial, instant: Instant) -> Stretch {
  require @period.has(instant)
  claim result.span.has(instant)
  claim every other: Instant {
    if result.span.has(other) { shows(@zone, record, other) == result.agrees }
  }

  if record == Partial {} and inner_calendar.has(instant) {
    Stretch { span: inner_calendar, agrees: true }
  } else {
    @era_at(instant).stretch_at(record, instant)
  }
}

// Every search spends most of its time here, and is a few percent slower without `inline`.
inline fn Era.stretch_at(self, record: Partial, instant: Instant) -> Stretch {
  offset = @offset_seconds * one_second
  local = instant + offset

  // Near either end of the calendar, the clocks can show a year that no record can have.
  if local < spans.first_instant {
    return @cut(@span.first, spans.first_instant - 1 - offset, agrees: false)
  }

  if local > spans.last_instant {
    return @cut(spans.last_instant + 1 - offset, @span.last, agrees: false)
  }

  found = record.stretch_at(local)
  if not found.agrees and @is_deep_in(found.span) {
    Stretch { span: on_every_clock(found.span), agrees: false }
  } else {
    @cut(found.span.first - offset, found.span.last - offset, found.agrees)
  }
}

// Whether every clock shows one of these local times throughout the era, and beyond both its ends.
fn Era.is_deep_in(self, local: Span) -> Bool {
  local.first + widest_offset < @span.first and @span.last < local.last - widest_offset
}

fn Era.cut(self, from: Int, to: Int, agrees: Bool) -> Stretch {
  Stretch { span: @span.clip(from, to) else panic("both have the instant"), agrees }
}

// It has the matches up to the point where the search stopped.
pub data TooManySpans { found: SpanSet }

// Returns all the instants in `windows` at which the clocks showed the record.
pub fn WallClock.matches(
  self,
  record: Partial,
  windows: SpanSet,
  max_spans: Size? = none,
) -> SpanSet fails TooManySpans {
  proved require @period.holds_all(windows.spans)
  claim never panics
  claim if fails TooManySpans { found } {
    max_spans is some(limit) and found.spans.size > limit and every instant: Instant {
      if instant <= found.spans[found.spans.size - 1].last {
        found.has(instant) == (windows.has(instant) and shows(@zone, record, instant))
      }
    }
  }

  claim if succeeds {
    every instant: Instant {
      result.has(instant) == (windows.has(instant) and shows(@zone, record, instant))
    }
  }

  var found = SpanSet.new()
  for at, window in windows.spans {
    var next: Int = window.first
    while next <= window.last {
      invariant window.first <= next
        and every span in found.spans { span.first < next and span.first <= window.last }
      invariant every instant: Instant {
        found.has(instant)
          == ((spans.covers(windows.spans[..at], instant) or window.has(instant) and instant < next)
            and shows(@zone, record, instant))
      }

      stretch = @stretch_at(record, next)
      if stretch.agrees {
        found.add(Span { first: next, last: min(stretch.span.last, window.last) })
        if max_spans is some(limit) and found.spans.size > limit { fail TooManySpans { found } }
      }

      next = stretch.span.last + 1
    }
  }

  found
}

pub fn WallClock.first_match(self, record: Partial, window: Span) -> Instant? {
  proved require @period.holds_all([window])
  claim never panics
  claim if result is some(first) { window.has(first) and shows(@zone, record, first) }
  claim every instant: Instant {
    if window.has(instant) and shows(@zone, record, instant) {
      result is some(first) and first <= instant
    }
  }

  var next: Int = window.first
  while next <= window.last {
    stretch = @stretch_at(record, next)
    if stretch.agrees { return next }
    next = stretch.span.last + 1
  }

  none
}

pub fn WallClock.last_match(self, record: Partial, window: Span) -> Instant? {
  proved require @period.holds_all([window])
  claim never panics
  claim if result is some(last) { window.has(last) and shows(@zone, record, last) }
  claim every instant: Instant {
    if window.has(instant) and shows(@zone, record, instant) {
      result is some(last) and instant <= last
    }
  }

  var next: Int = window.last
  while next >= window.first {
    stretch = @stretch_at(record, next)
    if stretch.agrees { return next }
    next = stretch.span.first - 1
  }

  none
}
