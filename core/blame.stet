// Finds the records that cause a contradiction.

import ./bounds
import ./cycles
import ./logbook { Logbook, forever }
import ./narrowing
import ./partial { Partial, one_day }
import ./problem { Problem, Run }
import ./spans { Distance, Instant, Span, calendar }
import ./wall_clock { WallClock }

const one_year = 366 * one_day

// Returns the run to blame, with its place. The logbook has to have a contradiction.
pub fn run_with_place(book: Logbook) -> Run fails Problem {
  proved require book.is_well_formed() and bounds.is_impossible(book)
  claim never panics
  claim if fails {
    fails :contradiction(run) and is_to_blame(book, run) and has_its_place(book, run)
  }

  claim if succeeds { is_to_blame(book, result) and has_its_place(book, result) }

  proof runs_miss_the_period(book)
  run = conflicting_run(book)
  if run.first == run.last { return run }
  period = allowed_period(book) else return run

  run.with_place(Search.within(book, period).place_in(run))
}

// The place is the part of the run that doesn't fit in the period, and needs both its ends for
// that.
pub spec fn has_its_place(book: Logbook, run: Run) -> Bool {
  Run { first, last, .. } = run.place()

  run.first <= first <= last <= run.last
    and if book.can_roughly_fit() {
      every period: Span {
        if book.has_period(period) {
          not book.run_can_fit(first, last, period)
            and book.run_can_fit(first + 1, last, period)
            and book.run_can_fit(first, last - 1, period)
        }
      }
    } else {
      first == run.first and last == run.last
    }
}

// Returns the period that the anchors, written years and gap limits allow, or none if they
// contradict each other. The one in `Bounds` has room to spare, which would hide a place.
fn allowed_period(book: Logbook) -> Span? fails Problem {
  proved require book.is_well_formed()
  claim succeeds
    and if result is some(period) { book.has_period(period) } else { not book.can_roughly_fit() }

  proof logbook.rough_times_are_in_order(book)
  sets = (try narrowing.narrow(book.with_only_years())).sets
  Span { first: (try sets[0].hull()).first, last: (try sets[sets.size - 1].hull()).last }
}

// Returns a run of records that can't all be right, though they can if either end of the run is
// left out.
fn conflicting_run(book: Logbook) -> Run fails Problem {
  proved require book.is_well_formed() and bounds.is_impossible(book)
  claim never panics
  claim if fails {
    fails :contradiction(run)
      and is_to_blame(book, run)
      and run.first == run.last
      and run.is_own_place()
  }

  claim if succeeds { is_to_blame(book, result) and result.is_own_place() }

  var run = Search.new(book, 0).short_run(), margin = first_margin(book)
  loop {
    invariant needs_both_ends(book, run) and run.is_own_place() and margin >= one_year
    decreases (
      forever - margin,
      if book.run_can_fit(run.first, run.last, calendar) { 1 } else { 0 },
    )

    // The run may only have run out of time, because of a wrong anchor somewhere else. If it fits
    // when there's more room, it isn't to blame. That ends once the period is the whole calendar.
    search = Search.new(book, margin)
    if not search.rules_out(run) {
      run = search.short_run()
    } else if not needs_every_year(book, run) or Search.new(book, forever).rules_out(run) {
      return run
    }

    margin = min(2 * margin, forever)
  }
}

pub spec fn is_to_blame(book: Logbook, run: Run) -> Bool {
  needs_both_ends(book, run)
    and (any period: Span {
      bounds.has_margin(book, period, (366 * 24h).micros())
        and not book.run_can_fit(run.first, run.last, period)
    })
    and (not is_dated(book, run) or not book.run_can_fit(run.first, run.last, calendar))
}

// The run is in the logbook, and its records could be right without the first, or without the last.
spec fn needs_both_ends(book: Logbook, run: Run) -> Bool {
  0 <= run.first <= run.last < book.records.size
    and book.run_can_fit(run.first + 1, run.last, calendar)
    and book.run_can_fit(run.first, run.last - 1, calendar)
}

// Some record in the run has part of a date. None has a second with no minute, or a fraction with
// no second.
spec fn is_dated(book: Logbook, run: Run) -> Bool {
  (any i, record in book.records {
    run.first <= i <= run.last
      and (record.year, record.year_of_century, record.month, record.day)
        != (none, none, none, none)
  })
    and every i, record in book.records {
      if run.first <= i <= run.last {
        (record.second is none or record.minute is not none)
          and (record.fraction is none or record.second is not none)
      }
    }
}

// A year takes in the clock changes of every season. A run may need a whole gap's room beyond that.
fn first_margin(book: Logbook) -> bounds.Margin {
  var longest = book.gap.least()
  for _, gap in book.gaps_before { longest = max(longest, gap.least()) }
  min(one_year + longest, forever)
}

// A date such as 29 February, or Monday 3 June, may only fit in a year that's far from the anchors.
// But a record that comes round every minute would take too long to try in them all.
fn needs_every_year(book: Logbook, run: Run) -> Bool {
  proved require 0 <= run.first <= run.last < book.records.size
  claim result == is_dated(book, run)

  records = book.records[run.first..=run.last]
  records.any(has_date) and not records.any(repeats_within_hour)
}

fn has_date(record: Partial) -> Bool {
  record.year is not none
    or record.year_of_century is not none
    or record.month is not none
    or record.day is not none
}

fn repeats_within_hour(record: Partial) -> Bool {
  record.second is not none and record.minute is none
    or record.fraction is not none and record.second is none
}

type Search { book: read Logbook, clock: WallClock, windows: List<Span> }
  claim identical(@clock.zone, @book.clock) and @windows.size == @book.records.size
  claim bounds.keep_anchors(@book, @windows) and keep_period(@book, @clock.period, @windows)

// Whether each window has all of the period that suits its record.
spec fn keep_period(book: Logbook, period: Span, windows: [Span]) -> Bool {
  every i, window in windows {
    every instant: Instant {
      if period.has(instant) and book.suits(i, instant) { window.has(instant) }
    }
  }
}

fn Search.new(book: Logbook, margin: bounds.Margin) -> Search fails Problem {
  known = bounds.find(book, margin)
  Search { book, clock: WallClock.new(book.clock, known.period), windows: known.windows }
}

fn Search.within(book: Logbook, period: Span) -> Search fails Problem {
  proved require book.has_period(period)

  Search { book, clock: WallClock.new(book.clock, period), windows: bounds.find(book).windows }
}

// Most runs are their own place, and it's much quicker to check that than to search a long one.
fn Search.place_in(self, run: Run) -> Run {
  proved require 0 <= run.first < run.last < @windows.size and not @can_fit(run.first, run.last)
  claim run.first <= result.first <= result.last <= run.last and @is_least_conflict(result)

  has_spare_end = @rules_out(Run { first: run.first + 1, last: run.last })
    or @rules_out(Run { first: run.first, last: run.last - 1 })
  if has_spare_end { @without_spare_ends(run) } else { run }
}

// Short pieces are tried first, since a short run tells the caller most. It's also quicker, because
// a piece with no anchor has to be tried on every date before it's known to be wrong.
fn Search.short_run(self) -> Run {
  proved require bounds.is_impossible(@book) and @windows.size > 0
  claim never panics
  claim needs_both_ends(@book, result) and result.is_own_place()
  claim not @can_fit(result.first, result.last)

  count = @windows.size
  var stride = 1, fits_until = List<Int>()
  while stride <= count {
    // The last stride's first piece would be the whole logbook, and that doesn't fit.
    invariant 1 <= stride <= count
    invariant (stride == 1 or fits_until.size == count) and @fit_until(fits_until)

    for start in 0..count by stride {
      invariant (if stride == 1 { start } else { count }) <= fits_until.size <= count
      invariant @fit_until(fits_until)
      invariant start == 0 or 2 * stride < count

      // The first stride finds long stretches that fit, and no piece within one need be tried.
      if start == fits_until.size {
        last = start + @plainly_fitting(start, count - 1) - 1
        fits_until.grow_to(max(last, start) + 1, last)
      }

      piece = Run { first: start, last: min(start + 2 * stride, count) - 1 }
      if piece.last > fits_until[start] and @rules_out(piece) { return @without_spare_ends(piece) }
    }

    stride *= 2
  }

  panic("the logbook has a contradiction")
}

// Whether the records fit from each one to its entry.
spec fn Search.fit_until(self, lasts: [Int]) -> Bool {
  every first, last in lasts { @can_fit(first, last) }
}

// Drops as many records from the end of a piece as its conflict can do without, and then as many
// from its start. Each is a binary search, since records that don't fit can't fit with more added.
// It first tries one more record than plainly fits, which is usually the answer.
fn Search.without_spare_ends(self, piece: Run) -> Run {
  proved require 0 <= piece.first <= piece.last < @windows.size
  proved require not @can_fit(piece.first, piece.last)
  claim needs_both_ends(@book, result) and result.is_own_place()
  claim piece.first <= result.first <= result.last <= piece.last and @is_least_conflict(result)

  after_fit = piece.first + @plainly_fitting(piece.first, piece.last)
  var last = piece.last, too_soon = after_fit - 1
  while last - too_soon > 1 {
    invariant piece.first - 1 <= too_soon < last <= piece.last

    // The run's end is after `too_soon`, and no later than `last`.
    invariant @can_fit(piece.first, too_soon) and not @can_fit(piece.first, last)

    middle = if too_soon < after_fit { after_fit } else { too_soon + (last - too_soon) / 2 }
    if @rules_out(Run { first: piece.first, last: middle }) {
      last = middle
    } else {
      too_soon = middle
    }
  }

  before_fit = last - @plainly_fitting(last, piece.first)
  var first = piece.first, too_late = before_fit + 1
  while too_late - first > 1 {
    invariant piece.first <= first < too_late <= last + 1

    // The run's start is from `first` on, and before `too_late`.
    invariant @can_fit(too_late, last) and not @can_fit(first, last)

    middle = if too_late > before_fit { before_fit } else { first + (too_late - first) / 2 }
    if @rules_out(Run { first: middle, last }) { first = middle } else { too_late = middle }
  }

  Run { first, last }
}

// Counts the records from `start` toward `end` that fit if each is put as near to the one it
// follows as it can be, and is never moved again. More may fit, but this only takes one pass.
fn Search.plainly_fitting(self, start: Int, end: Int) -> Size {
  proved require 0 <= start < @windows.size and 0 <= end < @windows.size
  claim never panics
  claim if start <= end {
    start + result - 1 <= end and @can_fit(start, start + result - 1)
  }

  claim if end <= start {
    end <= start - result + 1 and @can_fit(start - result + 1, start)
  }

  goes_forward = start <= end
  spec var times: List<Instant> = @windows.map(_ => calendar.first)
  var previous: Span? = none
  for count in 0..(end - start).abs() + 1 {
    invariant if goes_forward {
      @book.run_fits_within(start, start + count - 1, @clock.period, times)
    } else {
      @book.run_fits_within(start - count + 1, start, @clock.period, times)
    }

    invariant if previous is some(span) {
      count > 0
        and span.first == span.last
        and span.first == times[if goes_forward { start + count - 1 } else { start - count + 1 }]
    } else {
      count == 0
    }

    record = if goes_forward { start + count } else { start - count }
    instant = @match_beside(record, previous, goes_forward) else return count
    spec times = times.with_item_at(record, instant)
    previous = Span { first: instant, last: instant }
  }

  (end - start).abs() + 1
}

// Returns the instant that suits a record and is nearest to its neighbor's, if that has one yet.
fn Search.match_beside(self, record: Int, neighbor: Span?, is_after: Bool) -> Instant? {
  proved require 0 <= record < @windows.size

  var window = try @windows[record].clip(@clock.period.first, @clock.period.last)
  if is_after {
    if neighbor is some(earlier) { window = try @book.gap_before(record).after(earlier, window) }
    @clock.first_match(@book.records[record], window)
  } else {
    if neighbor is some(later) {
      window = try @book.gap_before(record + 1).before(later, window)
    }

    @clock.last_match(@book.records[record], window)
  }
}

spec fn Search.is_least_conflict(self, run: Run) -> Bool {
  not @can_fit(run.first, run.last)
    and @can_fit(run.first + 1, run.last)
    and @can_fit(run.first, run.last - 1)
}

spec fn Search.can_fit(self, first: Int, last: Int) -> Bool {
  @book.run_can_fit(first, last, @clock.period)
}

// Each record is put as early as it can be, and is only moved on when a neighbor makes it.
//
// The records from `first` to `last` fit together, and take in one more on each side of `center` by
// turns. If the next is too far from the edge, the one at the edge is moved on and is the new
// center. So two records that only agree on one night of the year search for it by themselves, and
// the rest of a long run is only moved once they've found it.
fn Search.rules_out(self, run: Run) -> Bool {
  proved require 0 <= run.first <= run.last < @windows.size
  claim result == not @can_fit(run.first, run.last)

  var soonest = List<Instant>.filled(run.last - run.first + 1, calendar.first)
  soonest[0] = @soonest_match(run.first, calendar.first) else return true
  spec var times: List<Instant> =
    @windows.map(_ => calendar.first).with_item_at(run.first, soonest[0])
  var center = run.first, first = run.first, last = run.first
  var changes = Map<Int, Distance>(), patience = 4 * soonest.size
  while run.first < first or last < run.last {
    // Each turn moves a record on, or takes one in.
    decreases (soonest.sum(instant => calendar.last - instant), @windows.size - (last - first))

    invariant run.first <= first <= center <= last <= run.last
    invariant every k in 0..soonest.size { soonest[k] == times[run.first + k] }
    invariant @book.run_fits_within(first, last, @clock.period, times)
    invariant cycles.are_needed(@book, run.first, run.last, changes)

    // No record is ever moved past a time at which they could all be.
    invariant every other: List<Instant> {
      if @book.run_fits_within(run.first, run.last, @clock.period, other) {
        every i in run.first..run.last + 1 { times[i] <= other[i] }
      }
    }

    // Most runs are settled in a pass or two, so it's only then worth looking at their cycles.
    if patience == 1 { changes = cycles.changes_needed(@book, run.first, run.last) }
    if patience > 0 { patience -= 1 }

    goes_forward = last < run.last and (first == run.first or last - center <= center - first)
    (edge, next) = if goes_forward { (last, last + 1) } else { (first, first - 1) }
    gap = @book.gap_before(max(edge, next))
    (least, most) = if goes_forward {
      (gap.least(), gap.most())
    } else {
      (-gap.most(), -gap.least())
    }

    at_edge = soonest[edge - run.first]
    from = max(soonest[next - run.first], at_edge + least)
    at_next = @soonest_match(next, @skip(from, changes.get(next))) else return true
    soonest[next - run.first] = at_next
    spec times = times.with_item_at(next, at_next)
    if at_next - at_edge <= most {
      first = min(first, next)
      last = max(last, next)
    } else {
      soonest[edge - run.first] =
        @soonest_match(edge, @skip(at_next - most, changes.get(edge))) else return true
      spec times = times.with_item_at(edge, soonest[edge - run.first])
      center = edge
      first = edge
      last = edge
    }
  }

  false
}

// Skips to the next clock change, if a record has to come so soon after one.
fn Search.skip(self, from: Int, after_change: Distance?) -> Int {
  if after_change is some(longest) { @clock.soon_after_change(from, longest) } else { from }
}

// Returns the first instant in the period that suits a record, from this time on.
fn Search.soonest_match(self, record: Int, from: Int) -> Instant? {
  proved require 0 <= record < @windows.size
  claim if result is some(found) {
    from <= found and @clock.period.has(found) and @book.suits(record, found)
  }

  claim every instant: Instant {
    if from <= instant and @clock.period.has(instant) and @book.suits(record, instant) {
      result is some(found) and found <= instant
    }
  }

  window = try @windows[record].clip(@clock.period.first, @clock.period.last)
  @clock.first_match(@book.records[record], try window.clip(from, window.last))
}

// A run is judged in a period that takes in the one that its place is judged in.
proof fn runs_miss_the_period(book: Logbook) {
  claim every run: Run {
    every period: Span {
      if is_to_blame(book, run) and book.has_period(period) {
        not book.run_can_fit(run.first, run.last, period)
      }
    }
  }
}
