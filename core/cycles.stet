// Finds the records that only fit just after a clock change, by looking at one turn of the clock.
//
// "9:45, then 9:43" can't be within 12 hours of each other on any day when the clocks stay as they
// are. So a search can go from one change to the next, and needn't try each day between. It's the
// same for the seconds of a minute, and for every other cycle that a written time comes round in.

import zone { Zone }
import ./logbook { Gap, Logbook, forever }
import ./partial { Partial, one_day, one_hour, one_minute, one_second }
import ./spans { Distance, Instant }
import ./wall_clock { changed_within, offset_seconds_at, shows }

table Cycle | length: Length {
  second    | one_second
  minute    | one_minute
  hour      | one_hour
  half_day  | 12 * one_hour
  day       | one_day
  week      | 7 * one_day
}

type Length = Int where 0 <= it <= 7 * one_day

// The local times from `start` to `width` after it, in every turn of a cycle.
data Arc { start: Length, width: Length }

spec fn Cycle.has(self, arc: Arc, local: Int) -> Bool {
  (local - arc.start).floor_mod(@length) <= arc.width
}

spec fn local_at(clock: Zone, instant: Instant) -> Int {
  instant + offset_seconds_at(clock, instant) * one_second
}

// How many more plain tries a search makes before it looks at cycles. Most searches end before
// that, and would only be slowed by a look. When the look comes changes no answer.
pub type Patience { tries_left: Int } where tries_left >= 0

// Most pairs are settled at the first try.
pub fn Patience.for_pair() -> Patience { Patience { tries_left: 1 } }

// Most runs are settled in a pass or two, which takes a try for each record. A look costs about as
// much as one pass, so after four it adds only a quarter to the work that's been done.
pub fn Patience.for_run(records: Size) -> Patience { Patience { tries_left: 4 * records } }

// Counts a try, and returns true if it's time to look. That only happens once.
pub fn Patience.runs_out(edit self) -> Bool {
  if @tries_left == 0 { return false }
  @tries_left -= 1
  @tries_left == 0
}

// Whether two neighbors are seen to fit only if the clocks change between them.
pub fn pair_needs_change(earlier: Partial, gap: Gap, later: Partial) -> Bool {
  claim never panics
  claim every clock: Zone {
    every at_earlier: Instant {
      every at_later: Instant {
        if result
            and shows(clock, earlier, at_earlier)
            and shows(clock, later, at_later)
            and gap.allows(at_later - at_earlier) {
          changed_within(clock, gap.most(), at_later)
        }
      }
    }
  }

  for cycle in Cycle.all {
    if cycle.after(cycle.arc_of(earlier), gap, cycle.arc_of(later)) is none { return true }
  }

  false
}

// Whether each of these records comes so soon after a clock change, however the run fits.
pub spec fn hold_in_every_fit(
  book: Logbook,
  first: Int,
  last: Int,
  waits: Map<Int, Distance>,
) -> Bool {
  every times: List<Instant> {
    if book.run_fits(first, last, times) {
      every record in 0..times.size {
        waits.get(record) is not some(longest) or changed_within(book.clock, longest, times[record])
      }
    }
  }
}

// Returns the records of a run that are seen to need a clock change, with the longest that each can
// wait after it.
pub fn waits_in_run(book: Logbook, first: Int, last: Int) -> Map<Int, Distance> {
  proved require 0 <= first <= last < book.records.size
  claim never panics
  claim hold_in_every_fit(book, first, last, result)

  var waits = Map<Int, Distance>()
  for cycle in Cycle.all {
    invariant hold_in_every_fit(book, first, last, waits)

    var arc = cycle.arc_of(book.records[first]), longest: Distance = 0
    for record in first + 1..last + 1 {
      invariant hold_in_every_fit(book, first, last, waits) and longest >= 0

      // The record before is in the arc, unless the clocks changed in the `longest` before it.
      invariant every times: List<Instant> {
        if book.run_fits(first, last, times) {
          cycle.has(arc, local_at(book.clock, times[record - 1]))
            or changed_within(book.clock, longest, times[record - 1])
        }
      }

      gap = book.gap_before(record)
      own = cycle.arc_of(book.records[record])
      longest = min(longest + gap.most(), forever)
      reached = cycle.after(arc, gap, own)
      if reached is none { waits[record] = min(longest, waits.get(record) else forever) }

      arc = reached else own
      if arc == own { longest = 0 }
    }
  }

  waits
}

// Returns an arc with all of `own` that can come a gap after `earlier`, or none if nothing can.
fn Cycle.after(self, earlier: Arc, gap: Gap, own: Arc) -> Arc? {
  claim never panics
  claim every from: Int {
    every to: Int {
      if @has(earlier, from) and @has(own, to) and gap.least() <= to - from <= gap.most() {
        result is some(arc) and @has(arc, to)
      }
    }
  } by {
    cases self
  }

  width = earlier.width + gap.most() - gap.least()
  if width >= @length { return own }

  // These are counted from the start of `own`.
  start = (earlier.start + gap.least() - own.start).floor_mod(@length)
  end = start + width
  if start > own.width {
    if end < @length { return none }
    return Arc { start: own.start, width: min(end - @length, own.width) }
  }

  // If it comes round to `own` a second time, the narrower of the two has to do.
  kept = if end < @length { min(end, own.width) - start } else { width }
  if kept < own.width { Arc { start: (own.start + start) % @length, width: kept } } else { own }
}

// Returns an arc with every time that agrees with a record. It goes by the written parts from the
// cycle's largest down, as far as the first that's missing.
fn Cycle.arc_of(self, record: Partial) -> Arc {
  claim never panics
  claim every local: Instant {
    if record.agrees(local) { @has(result, local) }
  }

  in_second = match record.fraction {
    some(:milliseconds(n)) => Arc { start: 1000 * n, width: 999 }
    some(:microseconds(n)) => Arc { start: n, width: 0 }
    none => Arc { start: 0, width: one_second - 1 }
  }

  prove is_arc_of(record, one_second, in_second)
  in_minute = on_dial(in_second, record.second, one_second, 60)
  prove is_arc_of(record, one_minute, in_minute)
  in_hour = on_dial(in_minute, record.minute, one_minute, 60)
  prove is_arc_of(record, one_hour, in_hour)

  hour12 = record.hour.map(hour => hour % 12) else record.hour12.map(hour => hour % 12)
  in_half_day = on_dial(in_hour, hour12, one_hour, 12)
  prove is_arc_of(record, 12 * one_hour, in_half_day)
  half = record.hour.map(hour => hour / 12) else record.half_day.map(half => Int(half))
  in_day = on_dial(in_half_day, half, 12 * one_hour, 2)
  prove is_arc_of(record, one_day, in_day)
  day = record.weekday.map(weekday => weekday.days_after_thursday())
  in_week = on_dial(in_day, day, one_day, 7)
  prove is_arc_of(record, 7 * one_day, in_week)

  match self {
    :second => in_second
    :minute => in_minute
    :hour => in_hour
    :half_day => in_half_day
    :day => in_day
    :week => in_week
  }
}

spec fn is_arc_of(record: Partial, length: Int, arc: Arc) -> Bool {
  length > 0 and arc.start + arc.width < length and every local: Instant {
    if record.agrees(local) {
      arc.start <= local.floor_mod(length) <= arc.start + arc.width
    }
  }
}

// Puts an arc of one unit into a turn of `count` of them.
fn on_dial(arc: Arc, written: Int?, unit: Int, count: Int) -> Arc {
  value = written else return Arc { start: 0, width: count * unit - 1 }
  Arc { start: value * unit + arc.start, width: arc.width }
}
