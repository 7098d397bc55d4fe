// Shrinks each record's window to what a limit on slips allows. Like the plain trimming, it
// changes no answer, but spares the search all the years that it would take too many slips to get
// to.

import ./floors { Floors }
import ./history { Entry, blanks_before, blanks_from, lose_nothing }
import ./logbook { Logbook }
import ./partial { Partial }
import ./spans { Distance, Instant, Span }
import ./trimming { trim_to_matches }
import ./wall_clock { WallClock, shows }

// Returns none if that leaves a record with no time.
//
// Each pass carries a ladder of spans from one record to the next. Rung `k` has every instant at
// which the record can be with `k` slips to spare, beyond the floor for the records still to come.
pub fn trim(
  book: Logbook,
  clock: WallClock,
  untrimmed: [Span],
  floors: Floors,
  max_slips: Size,
) -> List<Span>? {
  proved require identical(clock.zone, book.clock) and clock.period.holds_all(untrimmed)
  proved require lose_nothing(book, max_slips, untrimmed) and floors.hold(book, max_slips)
  proved require 0 < untrimmed.size and max_slips <= untrimmed.size
  claim never panics
  claim if result is some(trimmed) {
    lose_nothing(book, max_slips, trimmed) and clock.period.holds_all(trimmed)
  } else {
    history.needs_more_than(book, max_slips)
  }

  backward(book, clock, try forward(book, clock, untrimmed, floors, max_slips), floors, max_slips)
}

fn forward(
  book: Logbook,
  clock: WallClock,
  untrimmed: [Span],
  floors: Floors,
  max_slips: Size,
) -> List<Span>? {
  proved require identical(clock.zone, book.clock) and clock.period.holds_all(untrimmed)
  proved require lose_nothing(book, max_slips, untrimmed) and floors.hold(book, max_slips)
  proved require 0 < untrimmed.size and max_slips <= untrimmed.size
  claim never panics
  claim if result is some(trimmed) {
    lose_nothing(book, max_slips, trimmed) and clock.period.holds_all(trimmed)
  } else {
    history.needs_more_than(book, max_slips)
  }

  var windows = copy untrimmed
  var ladder = List.filled(try Size.of(max_slips - floors.from[0] + 1), windows[0])
  for i in 0..windows.size {
    invariant lose_nothing(book, max_slips, windows) and clock.period.holds_all(windows)
    invariant every entries: List<Entry> {
      if history.fits(book, max_slips, entries) {
        spare = max_slips - blanks_before(entries, i) - floors.from[i]
        holds(ladder, spare, entries[max(i - 1, 0)].instant)
      }
    }

    gap = book.gap_before(i)
    if i > 0 { ladder = moved(ladder, gap.least(), gap.most(), windows[i]) }

    freed = floors.from[i] - floors.from[i + 1]
    max_spare = max_slips - floors.before[i + 1] - floors.from[i + 1]
    ladder = charged(ladder, clock, book.records[i], freed, max_spare)
    prove every entries: List<Entry> {
      if history.fits(book, max_slips, entries) {
        holds(
          ladder,
          max_slips - blanks_before(entries, i + 1) - floors.from[i + 1],
          entries[i].instant,
        )
      }
    }

    windows[i] = try ladder.first()
  }

  windows
}

fn backward(
  book: Logbook,
  clock: WallClock,
  untrimmed: [Span],
  floors: Floors,
  max_slips: Size,
) -> List<Span>? {
  proved require identical(clock.zone, book.clock) and clock.period.holds_all(untrimmed)
  proved require lose_nothing(book, max_slips, untrimmed) and floors.hold(book, max_slips)
  proved require 0 < untrimmed.size and max_slips <= untrimmed.size
  claim never panics
  claim if result is some(trimmed) {
    lose_nothing(book, max_slips, trimmed) and clock.period.holds_all(trimmed)
  } else {
    history.needs_more_than(book, max_slips)
  }

  last = untrimmed.size - 1
  var windows = copy untrimmed
  var ladder = List.filled(try Size.of(max_slips - floors.before[last + 1] + 1), windows[last])
  for i in reverse 0..windows.size {
    invariant lose_nothing(book, max_slips, windows) and clock.period.holds_all(windows)
    invariant every entries: List<Entry> {
      if history.fits(book, max_slips, entries) {
        spare = max_slips - blanks_from(entries, i) - floors.before[i]
        holds(ladder, spare, entries[min(i, last)].instant)
      }
    }

    gap = book.gap_before(i + 1)
    if i < last {
      ladder = moved(ladder, -gap.most(), -gap.least(), windows[i])
    }

    prove every entries: List<Entry> {
      if history.fits(book, max_slips, entries) {
        holds(
          ladder,
          max_slips - blanks_from(entries, i + 1) - floors.before[i + 1],
          entries[i].instant,
        )
      }
    }

    freed = floors.before[i + 1] - floors.before[i]
    max_spare = max_slips - floors.before[i] - floors.from[i]
    ladder = charged(ladder, clock, book.records[i], freed, max_spare)
    prove every entries: List<Entry> {
      if history.fits(book, max_slips, entries) {
        holds(ladder, max_slips - blanks_from(entries, i) - floors.before[i], entries[i].instant)
      }
    } by {
      history.counts_record(book, max_slips, entries, i)
    }

    windows[i] = try ladder.first()
  }

  windows
}

// Whether an instant is on every rung up to this one.
spec fn holds(ladder: [Span], spare: Int, instant: Instant) -> Bool {
  0 <= spare < ladder.size and every k in 0..spare + 1 { ladder[k].has(instant) }
}

// Takes each rung across a gap. If one is left with no time, so are all those above it.
fn moved(ladder: [Span], least: Distance, most: Distance, window: Span) -> List<Span> {
  claim window.holds_all(result)
  claim every spare: Int {
    every from: Instant {
      every to: Instant {
        if holds(ladder, spare, from) and least <= to - from <= most and window.has(to) {
          holds(result, spare, to)
        }
      }
    }
  }

  var rungs = List<Span>()
  for rung in ladder {
    rungs.push(window.clip(rung.first + least, rung.last + most) else break)
  }

  rungs
}

// Every instant goes up by the slips that the floor has freed. Then the record is either right, or
// is a slip and comes down a rung.
fn charged(
  ladder: [Span],
  clock: WallClock,
  record: Partial,
  freed: Int,
  max_spare: Int,
) -> List<Span> {
  proved require clock.period.holds_all(ladder)
  proved require -(1 << 56) <= freed <= 1 << 56 and max_spare <= 1 << 56
  claim clock.period.holds_all(result)
  claim every had: Int {
    every left: Int {
      every instant: Instant {
        cost = if shows(clock.zone, record, instant) { 0 } else { 1 }
        if holds(ladder, had, instant) and 0 <= left <= min(had + freed - cost, max_spare) {
          holds(result, left, instant)
        }
      }
    }
  }

  var rungs = List<Span>()
  var right = trim_to_matches(clock, record, ladder.first() else return rungs)
  for spare in 0..max_spare + 1 {
    invariant rungs.size == spare and clock.period.holds_all(rungs)
    invariant right is not some(span) or clock.period.holds_all([span])
    invariant every had: Int {
      every instant: Instant {
        if holds(ladder, had, instant)
            and shows(clock.zone, record, instant)
            and spare <= had + freed {
          right is some(span) and span.has(instant)
        }
      }
    }

    invariant every had: Int {
      every instant: Instant {
        cost = if shows(clock.zone, record, instant) { 0 } else { 1 }
        if holds(ladder, had, instant) {
          every k in 0..spare {
            if k <= had + freed - cost { rungs[k].has(instant) }
          }
        }
      }
    }

    rung = ladder.get(max(spare - freed, 0)) else break
    if right is some(wider) { right = matches_on(rung, wider, clock, record) }
    rungs.push(either(right, ladder.get(max(spare + 1 - freed, 0))) else break)
  }

  rungs
}

// `wider` begins and ends with a match. Most rungs have all of it, and needn't look at the clock.
fn matches_on(rung: Span, wider: Span, clock: WallClock, record: Partial) -> Span? {
  proved require clock.period.holds_all([wider])
  claim result is not some(found) or wider.holds_all([found])
  claim every instant: Instant {
    if rung.has(instant) and wider.has(instant) and shows(clock.zone, record, instant) {
      result is some(found) and found.has(instant)
    }
  }

  part = try wider.clip(rung.first, rung.last)
  first = if part.first == wider.first { part.first } else { try clock.first_match(record, part) }
  last = if part.last == wider.last { part.last } else { try clock.last_match(record, part) }
  part.clip(first, last)
}

fn either(a: Span?, b: Span?) -> Span? {
  one = a else return b
  other = b else return a
  Span { first: min(one.first, other.first), last: max(one.last, other.last) }
}
