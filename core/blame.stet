// Finds the records that cause a contradiction.

import ./bounds
import ./logbook { Logbook, forever }
import ./partial { Partial, one_day }
import ./problem { Problem, Run }
import ./spans { Instant, Span, calendar }
import ./wall_clock { WallClock }

const one_year = 366 * one_day

// Returns a run of records that can't all be right, though they can if either end of the run is
// left out. The logbook has to have a contradiction.
pub fn conflicting_run(book: Logbook) -> Run fails Problem {
  proved require book.is_well_formed() and bounds.is_impossible(book)
  claim never panics
  claim if fails { fails :contradiction(run) and is_to_blame(book, run) }
  claim if succeeds { is_to_blame(book, result) }

  var run = Search.new(book, 0).short_run(), margin = first_margin(book)
  loop {
    invariant needs_both_ends(book, run) and margin >= one_year
    decreases (
      forever - margin,
      if book.run_can_fit(run.first, run.last, calendar) { 1 } else { 0 },
    )

    // The run may only have run out of time, because of a wrong anchor somewhere else. If it fits
    // when there's more room, it isn't to blame. That ends once the period is the whole calendar.
    search = Search.new(book, margin)
    if not search.rules_out(run) {
      run = search.short_run()
    } else if not needs_every_year(book, run) or Search.new(book, forever).rules_out(run) {
      return run
    }

    margin = min(2 * margin, forever)
  }
}

pub spec fn is_to_blame(book: Logbook, run: Run) -> Bool {
  needs_both_ends(book, run)
    and (any period: Span {
      bounds.has_margin(book, period, (366 * 24h).micros())
        and not book.run_can_fit(run.first, run.last, period)
    })
    and (not is_dated(book, run) or not book.run_can_fit(run.first, run.last, calendar))
}

// The run is in the logbook, and its records could be right without the first, or without the last.
spec fn needs_both_ends(book: Logbook, run: Run) -> Bool {
  0 <= run.first <= run.last < book.records.size
    and book.run_can_fit(run.first + 1, run.last, calendar)
    and book.run_can_fit(run.first, run.last - 1, calendar)
}

// Some record in the run has part of a date. None has a second with no minute, or a fraction with
// no second.
spec fn is_dated(book: Logbook, run: Run) -> Bool {
  (any i, record in book.records {
    run.first <= i <= run.last
      and (record.year, record.year_of_century, record.month, record.day)
        != (none, none, none, none)
  })
    and every i, record in book.records {
      if run.first <= i <= run.last {
        (record.second is none or record.minute is not none)
          and (record.fraction is none or record.second is not none)
      }
    }
}

// A year takes in the clock changes of every season. A run may need a whole gap's room beyond that.
fn first_margin(book: Logbook) -> bounds.Margin {
  var longest = book.gap.least()
  for _, gap in book.gaps_before { longest = max(longest, gap.least()) }
  min(one_year + longest, forever)
}

// A date such as 29 February, or Monday 3 June, may only fit in a year that's far from the anchors.
// But a record that comes round every minute would take too long to try in them all.
fn needs_every_year(book: Logbook, run: Run) -> Bool {
  proved require 0 <= run.first <= run.last < book.records.size
  claim result == is_dated(book, run)

  records = book.records[run.first..=run.last]
  records.any(has_date) and not records.any(repeats_within_hour)
}

fn has_date(record: Partial) -> Bool {
  record.year is not none
    or record.year_of_century is not none
    or record.month is not none
    or record.day is not none
}

fn repeats_within_hour(record: Partial) -> Bool {
  record.second is not none and record.minute is none
    or record.fraction is not none and record.second is none
}

type Search { book: read Logbook, clock: WallClock, windows: List<Span> }
  claim identical(@clock.zone, @book.clock) and @windows.size == @book.records.size
  claim bounds.keep_anchors(@book, @windows) and bounds.fill_period(@book, @clock.period, @windows)

fn Search.new(book: Logbook, margin: bounds.Margin) -> Search fails Problem {
  known = bounds.find(book, margin)
  Search { book, clock: WallClock.new(book.clock, known.period), windows: known.windows }
}

fn Search.rules_out(self, run: Run) -> Bool {
  proved require 0 <= run.first <= run.last < @windows.size
  claim result == not @book.run_can_fit(run.first, run.last, @clock.period)

  @first_misfit(run.first, run.last) is not none
}

// Short pieces are tried first, since a short run tells the caller most. It's also quicker, because
// a piece with no anchor has to be tried on every date before it's known to be wrong.
fn Search.short_run(self) -> Run {
  proved require bounds.is_impossible(@book) and @windows.size > 0
  claim never panics
  claim needs_both_ends(@book, result)
  claim not @book.run_can_fit(result.first, result.last, @clock.period)

  count = @windows.size
  var stride = 1
  while stride <= count {
    // The last stride's first piece would be the whole logbook, and that doesn't fit.
    invariant 1 <= stride <= count

    for start in 0..count by stride {
      invariant start == 0 or 2 * stride < count

      last = @first_misfit(start, min(start + 2 * stride, count) - 1) else continue
      first = @first_misfit(last, start) else panic("a run conflicts in both directions")
      return Run { first, last }
    }

    stride *= 2
  }

  panic("the logbook has a contradiction")
}

// Going forward or back from one record to another, returns the first that can't join those before.
//
// Each record is put at the soonest instant that it can be, in the direction of the walk. If that's
// too far from the one before, that one is moved on, and so on back. To use the same code in both
// directions, a position is an instant that's negated when the walk goes back.
fn Search.first_misfit(self, from: Int, to: Int) -> Int? {
  proved require 0 <= from < @windows.size and 0 <= to < @windows.size
  claim if result is some(misfit) {
    min(from, to) <= misfit <= max(from, to)
      and not @can_walk(from, from <= to, (misfit - from).abs() + 1)
      and @can_walk(from, from <= to, (misfit - from).abs())
  } else {
    @can_walk(from, from <= to, (to - from).abs() + 1)
  }

  direction = if from <= to { 1 } else { -1 }
  var positions = List<Int>(), step = 0
  spec is_forward = from <= to
  spec var times: List<Instant> = @windows.map(window => window.first)
  while step <= (to - from).abs() {
    // Each turn takes in a record, moves one on, or steps forward.
    decreases (
      @windows.size - positions.size,
      positions.sum(position => forever - position),
      @windows.size - step,
    )

    invariant every position in positions { position <= forever }
    invariant 0 <= step <= positions.size <= (to - from).abs() + 1

    // The records before this step fit, at their positions.
    invariant @is_walk(from, is_forward, step, times)
    invariant every k in 0..step { positions[k] == position_in(times, from, is_forward, k) }
    invariant @can_walk(from, is_forward, positions.size - 1)

    // No record is ever moved past a time at which they could all be.
    invariant every other: List<Instant> {
      if @is_walk(from, is_forward, positions.size, other) {
        every k in 0..positions.size { positions[k] <= position_in(other, from, is_forward, k) }
      }
    }

    if step == positions.size { positions.push(-forever) }
    record = from + direction * step
    gap = @book.gap_before(max(record, record - direction))
    if step > 0 {
      positions[step] = max(positions[step], positions[step - 1] + gap.least())
    }

    positions[step] = @soonest_match(record, direction, positions[step])
      else return from + direction * (positions.size - 1)

    if step > 0 and positions[step] - positions[step - 1] > gap.most() {
      positions[step - 1] = positions[step] - gap.most()
      step -= 1
    } else {
      spec times = times.with_item_at(record, direction * positions[step])
      step += 1
    }
  }

  none
}

// Whether this many records fit, counting forward or back from one of them.
spec fn Search.can_walk(self, from: Int, is_forward: Bool, count: Int) -> Bool {
  if is_forward {
    @book.run_can_fit(from, from + count - 1, @clock.period)
  } else {
    @book.run_can_fit(from - count + 1, from, @clock.period)
  }
}

spec fn Search.is_walk(self, from: Int, is_forward: Bool, count: Int, times: [Instant]) -> Bool {
  if is_forward {
    @book.run_fits_within(from, from + count - 1, @clock.period, times)
  } else {
    @book.run_fits_within(from - count + 1, from, @clock.period, times)
  }
}

spec fn position_in(times: [Instant], from: Int, is_forward: Bool, step: Int) -> Int {
  if is_forward { times.get(from + step) else 0 } else { -(times.get(from - step) else 0) }
}

// Returns the first position, from this one on, that suits a record.
fn Search.soonest_match(self, record: Int, direction: Int, position: Int) -> Int? {
  proved require 0 <= record < @windows.size and (direction == 1 or direction == -1)
  claim if result is some(found) {
    instant = if direction > 0 { found } else { -found }
    position <= found and @clock.period.has(instant) and @book.suits(record, instant)
  }

  claim every instant: Instant {
    ahead = if direction > 0 { instant } else { -instant }
    if position <= ahead and @clock.period.has(instant) and @book.suits(record, instant) {
      result is some(found) and found <= ahead
    }
  }

  window = @windows[record]
  written = @book.records[record]
  if direction > 0 {
    return @clock.first_match(written, try window.clip(position, window.last))
  }

  latest = try @clock.last_match(written, try window.clip(window.first, -position))
  -latest
}
