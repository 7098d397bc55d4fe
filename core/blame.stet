// Finds the records that cause a contradiction.

import ./bounds
import ./logbook { Logbook, forever }
import ./partial { Partial, one_day }
import ./problem { Problem, Run }
import ./spans { Span }
import ./wall_clock { WallClock }

const one_year = 366 * one_day

// Returns a run of records that can't all be right, though they can if either end of the run is
// left out. The logbook has to have a contradiction.
pub fn conflicting_run(book: Logbook) -> Run fails Problem {
  proved require book.is_well_formed()
  claim if fails { fails :contradiction(_) }

  var run = Search.new(book, 0).short_run(), margin = first_margin(book)
  loop {
    // The run may only have run out of time, because of a wrong anchor somewhere else. If it fits
    // when there's more room, it isn't to blame. That ends once the period is the whole calendar.
    search = Search.new(book, margin)
    if not search.rules_out(run) {
      run = search.short_run()
    } else if not needs_every_year(book, run) or Search.new(book, forever).rules_out(run) {
      return run
    }

    margin = min(2 * margin, forever)
  }
}

// A year takes in the clock changes of every season. A run may need a whole gap's room beyond that.
fn first_margin(book: Logbook) -> bounds.Margin {
  var longest = book.gap.least()
  for _, gap in book.gaps_before { longest = max(longest, gap.least()) }
  min(one_year + longest, forever)
}

// A date such as 29 February, or Monday 3 June, may only fit in a year that's far from the anchors.
// But a record that comes round every minute would take too long to try in them all.
fn needs_every_year(book: Logbook, run: Run) -> Bool {
  records = book.records[run.first..=run.last]
  records.any(has_date) and not records.any(repeats_within_hour)
}

fn has_date(record: Partial) -> Bool {
  record.year is not none
    or record.year_of_century is not none
    or record.month is not none
    or record.day is not none
}

fn repeats_within_hour(record: Partial) -> Bool {
  record.second is not none and record.minute is none
    or record.fraction is not none and record.second is none
}

type Search { book: read Logbook, clock: WallClock, windows: List<Span> }

fn Search.new(book: Logbook, margin: bounds.Margin) -> Search fails Problem {
  known = bounds.find(book, margin)
  Search { book, clock: WallClock.new(book.clock, known.period), windows: known.windows }
}

fn Search.rules_out(self, run: Run) -> Bool { @first_misfit(run.first, run.last) is not none }

// Short pieces are tried first, since a short run tells the caller most. It's also quicker, because
// a piece with no anchor has to be tried on every date before it's known to be wrong.
fn Search.short_run(self) -> Run {
  count = @windows.size
  var stride = 1
  while stride <= count {
    for start in 0..count by stride {
      last = @first_misfit(start, min(start + 2 * stride, count) - 1) else continue
      first = @first_misfit(last, start) else panic("a run conflicts in both directions")
      return Run { first, last }
    }

    stride *= 2
  }

  panic("the logbook has a contradiction")
}

// Going forward or back from one record to another, returns the first that can't join those before.
//
// Each record is put at the soonest instant that it can be, in the direction of the walk. If that's
// too far from the one before, that one is moved on, and so on back. To use the same code in both
// directions, a position is an instant that's negated when the walk goes back.
fn Search.first_misfit(self, from: Int, to: Int) -> Int? {
  direction = if from <= to { 1 } else { -1 }
  var positions = List<Int>(), step = 0
  while step <= (to - from).abs() {
    if step == positions.size { positions.push(-forever) }
    record = from + direction * step
    gap = @book.gap_before(max(record, record - direction))
    if step > 0 {
      positions[step] = max(positions[step], positions[step - 1] + gap.least())
    }

    positions[step] = @soonest_match(record, direction, positions[step])
      else return from + direction * (positions.size - 1)

    if step > 0 and positions[step] - positions[step - 1] > gap.most() {
      positions[step - 1] = positions[step] - gap.most()
      step -= 1
    } else {
      step += 1
    }
  }

  none
}

// Returns the first position, from this one on, that suits a record.
fn Search.soonest_match(self, record: Int, direction: Int, position: Int) -> Int? {
  window = @windows[record]
  written = @book.records[record]
  if direction > 0 {
    return @clock.first_match(written, try window.clip(position, window.last))
  }

  latest = try @clock.last_match(written, try window.clip(window.first, -position))
  -latest
}
