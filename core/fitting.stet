// Decides whether a run of records can all be right within a period.

import ./bounds
import ./cycles { Patience }
import ./logbook { Logbook }
import ./problem { Problem, Run }
import ./spans { Distance, Instant, Span, calendar }
import ./wall_clock { WallClock }

// Judges runs within the period of its clock.
pub type Fitter { pub readonly book: read Logbook, clock: WallClock, windows: List<Span> }
  claim identical(@clock.zone, @book.clock) and @windows.size == @book.records.size
  claim bounds.keep_anchors(@book, @windows) and keep_period(@book, @clock.period, @windows)

// Whether each window has all of the period that suits its record.
spec fn keep_period(book: Logbook, period: Span, windows: [Span]) -> Bool {
  every i, window in windows {
    every instant: Instant {
      if period.has(instant) and book.suits(i, instant) { window.has(instant) }
    }
  }
}

pub fn Fitter.new(book: Logbook, margin: bounds.Margin) -> Fitter fails Problem {
  known = bounds.find(book, margin)
  Fitter { book, clock: WallClock.new(book.clock, known.period), windows: known.windows }
}

pub fn Fitter.within(book: Logbook, period: Span) -> Fitter fails Problem {
  proved require book.has_period(period)

  Fitter { book, clock: WallClock.new(book.clock, period), windows: bounds.find(book).windows }
}

pub spec fn Fitter.can_fit(self, first: Int, last: Int) -> Bool {
  @book.run_can_fit(first, last, @clock.period)
}

// Each record is put as early as it can be, and is only moved on when a neighbor makes it.
//
// The records from `first` to `last` fit together, and take in one more on each side of `center` by
// turns. If the next is too far from the edge, the one at the edge is moved on and is the new
// center. So two records that only agree on one night of the year search for it by themselves, and
// the rest of a long run is only moved once they've found it.
pub fn Fitter.rules_out(self, run: Run) -> Bool {
  proved require 0 <= run.first <= run.last < @windows.size
  claim result == not @can_fit(run.first, run.last)

  var soonest = List<Instant>.filled(run.last - run.first + 1, calendar.first)
  soonest[0] = @soonest_match(run.first, calendar.first) else return true
  spec var times: List<Instant> =
    @windows.map(_ => calendar.first).with_item_at(run.first, soonest[0])
  var center = run.first, first = run.first, last = run.first
  var waits = Map<Int, Distance>(), patience = Patience.for_run(soonest.size)
  while run.first < first or last < run.last {
    // Each turn moves a record on, or takes one in.
    decreases (soonest.sum(instant => calendar.last - instant), @windows.size - (last - first))

    invariant run.first <= first <= center <= last <= run.last
    invariant every k in 0..soonest.size { soonest[k] == times[run.first + k] }
    invariant @book.run_fits_within(first, last, @clock.period, times)
    invariant cycles.hold_in_every_fit(@book, run.first, run.last, waits)

    // No record is ever moved past a time at which they could all be.
    invariant every other: List<Instant> {
      if @book.run_fits_within(run.first, run.last, @clock.period, other) {
        every i in run.first..run.last + 1 { times[i] <= other[i] }
      }
    }

    if patience.runs_out() { waits = cycles.waits_in_run(@book, run.first, run.last) }

    goes_forward = last < run.last and (first == run.first or last - center <= center - first)
    (edge, next) = if goes_forward { (last, last + 1) } else { (first, first - 1) }
    gap = @book.gap_before(max(edge, next))
    (least, most) = if goes_forward {
      (gap.least(), gap.most())
    } else {
      (-gap.most(), -gap.least())
    }

    at_edge = soonest[edge - run.first]
    from = max(soonest[next - run.first], at_edge + least)
    at_next = @soonest_match(next, @skip(from, waits.get(next))) else return true
    soonest[next - run.first] = at_next
    spec times = times.with_item_at(next, at_next)
    if at_next - at_edge <= most {
      first = min(first, next)
      last = max(last, next)
    } else {
      soonest[edge - run.first] =
        @soonest_match(edge, @skip(at_next - most, waits.get(edge))) else return true
      spec times = times.with_item_at(edge, soonest[edge - run.first])
      center = edge
      first = edge
      last = edge
    }
  }

  false
}

// Skips to the next clock change, if a record has to come so soon after one.
fn Fitter.skip(self, from: Int, wait: Distance?) -> Int {
  if wait is some(longest) { @clock.soon_after_change(from, longest) } else { from }
}

// Returns the first instant in the period that suits a record, from this time on.
fn Fitter.soonest_match(self, record: Int, from: Int) -> Instant? {
  proved require 0 <= record < @windows.size
  claim if result is some(found) {
    from <= found and @clock.period.has(found) and @book.suits(record, found)
  }

  claim every instant: Instant {
    if from <= instant and @clock.period.has(instant) and @book.suits(record, instant) {
      result is some(found) and found <= instant
    }
  }

  window = try @windows[record].clip(@clock.period.first, @clock.period.last)
  @clock.first_match(@book.records[record], try window.clip(from, window.last))
}

// Counts the records from `start` toward `end` that fit if each is put as near to the one it
// follows as it can be, and is never moved again. More may fit, but this only takes one pass.
pub fn Fitter.plainly_fitting(self, start: Int, end: Int) -> Size {
  proved require 0 <= start < @windows.size and 0 <= end < @windows.size
  claim never panics
  claim if start <= end {
    start + result - 1 <= end and @can_fit(start, start + result - 1)
  }

  claim if end <= start {
    end <= start - result + 1 and @can_fit(start - result + 1, start)
  }

  goes_forward = start <= end
  spec var times: List<Instant> = @windows.map(_ => calendar.first)
  var previous: Span? = none
  for count in 0..(end - start).abs() + 1 {
    invariant if goes_forward {
      @book.run_fits_within(start, start + count - 1, @clock.period, times)
    } else {
      @book.run_fits_within(start - count + 1, start, @clock.period, times)
    }

    invariant if previous is some(span) {
      count > 0
        and span.first == span.last
        and span.first == times[if goes_forward { start + count - 1 } else { start - count + 1 }]
    } else {
      count == 0
    }

    record = if goes_forward { start + count } else { start - count }
    instant = @match_beside(record, previous, goes_forward) else return count
    spec times = times.with_item_at(record, instant)
    previous = Span { first: instant, last: instant }
  }

  (end - start).abs() + 1
}

// Returns the instant that suits a record and is nearest to its neighbor's, if that has one yet.
fn Fitter.match_beside(self, record: Int, neighbor: Span?, is_after: Bool) -> Instant? {
  proved require 0 <= record < @windows.size

  var window = try @windows[record].clip(@clock.period.first, @clock.period.last)
  if is_after {
    if neighbor is some(earlier) { window = try @book.gap_before(record).after(earlier, window) }
    @clock.first_match(@book.records[record], window)
  } else {
    if neighbor is some(later) {
      window = try @book.gap_before(record + 1).before(later, window)
    }

    @clock.last_match(@book.records[record], window)
  }
}
