// Works out roughly when the records happened, from just the anchors, written years and gap limits.

import zone
import ./logbook { Logbook, forever }
import ./partial { Partial, whole_year }
import ./problem { Problem, Run }
import ./spans { Distance, Instant, Span, calendar }
import ./wall_clock { widest_offset }

pub type Margin = Int where 0 <= it <= forever

// The whole logbook is within `period`, and each record is within its window.
pub data Bounds { period: Span, windows: List<Span> }

// What's known about one record without looking at the others.
data Limits { earliest: Limit? = none, latest: Limit? = none }

// Any Moment, in microseconds.
type Limit = Int where -(1 << 59) <= it <= 1 << 59

spec fn Limits.allows(self, instant: Instant) -> Bool {
  (@earliest is not some(earliest) or earliest <= instant)
    and (@latest is not some(latest) or instant <= latest)
}

spec fn Limits.is_taken_in(self, period: Span, margin: Int) -> Bool {
  (@earliest is not some(earliest) or surrounds(period, earliest, margin))
    and (@latest is not some(latest) or surrounds(period, latest, margin))
}

// Whether a period reaches a margin beyond a time on each side, or else to the calendar's end.
spec fn surrounds(period: Span, time: Int, margin: Int) -> Bool {
  period.first <= max(time - margin, calendar.first)
    and min(time + margin, calendar.last) <= period.last
}

// Whether the windows leave out no way in which the records could have happened.
pub spec fn lose_nothing(book: Logbook, windows: [Span]) -> Bool {
  windows.size == book.records.size and every times: List<Instant> {
    if book.fits(times) {
      every i in 0..times.size { windows[i].has(times[i]) }
    }
  }
}

pub spec fn keep_anchors(book: Logbook, windows: [Span]) -> Bool {
  every i, window in windows {
    every instant: Instant {
      if window.has(instant) { book.anchors_allow(i, instant) }
    }
  }
}

// Whether each window is within the period, and has all of it that suits its record.
pub spec fn fill_period(book: Logbook, period: Span, windows: [Span]) -> Bool {
  every i, window in windows {
    period.first <= window.first and window.last <= period.last and every instant: Instant {
      if period.has(instant) and book.suits(i, instant) { window.has(instant) }
    }
  }
}

// Whether a period takes in all that the anchors point to, with a margin at each end.
pub spec fn has_margin(book: Logbook, period: Span, margin: Int) -> Bool {
  every instant: Instant {
    if book.points_to(instant) { surrounds(period, instant, margin) }
  }
}

// Whether a run is one record, which no instant suits.
pub spec fn is_lone_misfit(book: Logbook, run: Run) -> Bool {
  0 <= run.first < book.records.size
    and run.last == run.first
    and run.is_own_place()
    and every instant: Instant { not book.suits(run.first, instant) }
}

pub spec fn is_impossible(book: Logbook) -> Bool {
  every times: List<Instant> { not book.fits(times) }
}

// The period gets a margin at each end, as far as the calendar goes.
pub fn find(book: Logbook, margin: Margin = 0) -> Bounds fails Problem {
  claim if succeeds {
    lose_nothing(book, result.windows) and keep_anchors(book, result.windows)
  }

  claim if succeeds { fill_period(book, result.period, result.windows) }
  claim if succeeds { has_margin(book, result.period, margin) }
  claim if succeeds and margin == forever { result.period == calendar }
  claim if fails :contradiction(run) { is_impossible(book) and is_lone_misfit(book, run) }
  claim if fails :no_such_record(record) { book.is_stray_anchor(record) }
  claim if fails :no_such_gap(record) { book.is_stray_gap(record) }
  claim if fails :open_start { book.has_no_strays() and not book.has_start() }
  claim if fails :open_end {
    book.has_no_strays() and book.has_start() and not book.has_end()
  }

  claim never fails :too_many_alternatives(_)
  claim if succeeds or fails :contradiction(_) { book.is_well_formed() }

  limits = own_limits(book)
  period = period_of(book, limits, margin)
  proof period_has_margin(book, limits, period, margin)

  var windows = List<Span>()
  for record, limit in limits {
    invariant windows.size == record
    invariant every i, window in windows {
      every instant: Instant {
        window.has(instant) == (period.has(instant) and limits[i].allows(instant))
      }
    }

    window = period.clip(limit.earliest else period.first, limit.latest else period.last)
    windows.push(window else fail :contradiction(Run { first: record, last: record }))
  }

  Bounds { period, windows }
}

spec fn hold_for(book: Logbook, limits: [Limits]) -> Bool {
  limits.size == book.records.size
    and (every i, limit in limits {
      (limit.earliest is not none) == book.has_earliest(i)
        and (limit.latest is not none) == book.has_latest(i)
    })
    and every i, limit in limits {
      every instant: Instant {
        if book.roughly_suits(i, instant) { limit.allows(instant) }
      }
    }
}

fn own_limits(book: Logbook) -> List<Limits> fails Problem {
  claim if fails {
    fails :no_such_record(record) and book.is_stray_anchor(record)
      or fails :no_such_gap(later) and book.is_stray_gap(later)
  }

  claim if succeeds { book.has_no_strays() and hold_for(book, result) }
  claim if succeeds {
    every i, limit in result {
      every instant: Instant {
        if limit.allows(instant) { book.anchors_allow(i, instant) }
      }
    }
  }

  claim if succeeds {
    every i, limit in result {
      every anchor in book.anchors { anchor.record != i or limit.is_within(anchor) }
    }
  }

  for record, _ in book.gaps_before {
    if not (1 <= record < book.records.size) { fail :no_such_gap(record) }
  }

  var limits = book.records.map(record => year_limits(record))
  for at, anchor in book.anchors {
    invariant every earlier in book.anchors[..at] {
      limits.get(earlier.record) is some(limit) and limit.is_within(earlier)
    }

    invariant every i, limit in limits {
      (limit.earliest is not none)
        == (book.records[i].year is not none or any earlier in book.anchors[..at] {
          earlier.record == i and earlier.earliest is not none
        })
    }

    invariant every i, limit in limits {
      (limit.latest is not none)
        == (book.records[i].year is not none or any earlier in book.anchors[..at] {
          earlier.record == i and earlier.latest is not none
        })
    }

    edit limit = limits.get(anchor.record) else fail :no_such_record(anchor.record)
    if anchor.earliest is some(moment) {
      limit.earliest = max(moment.micros(), limit.earliest else moment.micros())
    }

    if anchor.latest is some(moment) {
      limit.latest = min(moment.micros(), limit.latest else moment.micros())
    }
  }

  limits
}

fn year_limits(record: Partial) -> Limits {
  claim every clock: zone.Zone {
    every instant: Instant {
      if wall_clock.shows(clock, record, instant) { result.allows(instant) }
    }
  }

  year = whole_year(record.year else return Limits {})
  Limits { earliest: year.first - widest_offset, latest: year.last + widest_offset }
}

// The period takes in every limit, even those that others rule out. If it didn't, one wrong anchor
// could push sound records out of it, and they'd be blamed for the contradiction.
fn period_of(book: Logbook, limits: [Limits], margin: Margin) -> Span fails Problem {
  proved require hold_for(book, limits)
  claim succeeds == (book.has_start() and book.has_end())
  claim if fails {
    fails :open_start and not book.has_start()
      or fails :open_end and book.has_start() and not book.has_end()
  }

  claim if succeeds {
    every times: List<Instant> {
      if book.roughly_fits(times) {
        every i in 0..times.size { surrounds(result, times[i], margin) }
      }
    }
  }

  claim if succeeds {
    every limit in limits { limit.is_taken_in(result, margin) }
  }

  claim if succeeds and margin == forever { result == calendar }

  start = earliest_start(book, limits) else fail :open_start
  end = latest_end(book, limits) else fail :open_end

  var first = min(start, end), last = max(start, end)
  for limit in limits {
    for side in [limit.earliest, limit.latest] {
      if side is some(instant) {
        first = min(first, instant)
        last = max(last, instant)
      }
    }
  }

  Span {
    first: (first - margin).clamp(calendar.first, calendar.last),
    last: (last + margin).clamp(calendar.first, calendar.last),
  }
}

// Counts back from the first record that has an earliest time, by the longest gaps.
fn earliest_start(book: Logbook, limits: [Limits]) -> Int? {
  proved require hold_for(book, limits)
  claim (result is not none) == book.has_start()
  claim if result is some(start) {
    every times: List<Instant> {
      if book.roughly_fits(times) {
        every i in 0..times.size { start <= times[i] }
      }
    }
  }

  var lead: Distance = 0
  for record, limit in limits {
    invariant every times: List<Instant> {
      if book.roughly_fits(times) and record < times.size { times[record] - lead <= times[0] }
    }

    // The records so far have no earliest time, and their gaps all have a `max`.
    invariant every i in 0..record { not book.has_earliest(i) }
    invariant every i in 1..record + 1 { book.limits_before(i).max is not none }

    if limit.earliest is some(earliest) { return earliest - lead }
    longest = try book.gap_before(record + 1).max
    lead = min(lead + longest.micros(), forever)
  }

  none
}

fn latest_end(book: Logbook, limits: [Limits]) -> Int? {
  proved require hold_for(book, limits)
  claim (result is not none) == book.has_end()
  claim if result is some(end) {
    every times: List<Instant> {
      if book.roughly_fits(times) {
        every i in 0..times.size { times[i] <= end }
      }
    }
  }

  var trail: Distance = 0
  for record, limit in reverse limits {
    invariant every times: List<Instant> {
      if book.roughly_fits(times) and record > 0 {
        times[times.size - 1] <= times[record - 1] + trail
      }
    }

    // The records so far have no latest time, and their gaps all have a `max`.
    invariant every i in record..limits.size {
      not book.has_latest(i) and book.limits_before(i).max is not none
    }

    if limit.latest is some(latest) { return latest + trail }
    longest = try book.gap_before(record).max
    trail = min(trail + longest.micros(), forever)
  }

  none
}

// What a record's own anchor or year points to is at one of its limits, or between the two.
proof fn period_has_margin(book: Logbook, limits: [Limits], period: Span, margin: Margin) {
  require hold_for(book, limits) and every limit in limits { limit.is_taken_in(period, margin) }
  require every i, limit in limits {
    every anchor in book.anchors { anchor.record != i or limit.is_within(anchor) }
  }

  require every times: List<Instant> {
    if book.roughly_fits(times) {
      every i in 0..times.size { surrounds(period, times[i], margin) }
    }
  }

  claim has_margin(book, period, margin)
}

spec fn Limits.is_within(self, anchor: logbook.Anchor) -> Bool {
  (anchor.earliest is not some(from) or @earliest is some(earliest) and from.micros() <= earliest)
    and (anchor.latest is not some(to) or @latest is some(latest) and latest <= to.micros())
}
