// Finds a run of records that doesn't fit in a period, and has no spare record at either end.

import ./bounds
import ./fitting { Fitter }
import ./logbook { Logbook }
import ./problem { Run }
import ./spans { calendar }

// The run is in the logbook, and its records could be right without the first, or without the last.
pub spec fn needs_both_ends(book: Logbook, run: Run) -> Bool {
  0 <= run.first <= run.last < book.records.size
    and book.run_can_fit(run.first + 1, run.last, calendar)
    and book.run_can_fit(run.first, run.last - 1, calendar)
}

spec fn is_conflict(fitter: Fitter, run: Run) -> Bool {
  0 <= run.first <= run.last < fitter.book.records.size and not can_fit(fitter, run)
}

spec fn can_fit(fitter: Fitter, run: Run) -> Bool { fitter.can_fit(run.first, run.last) }

spec fn is_least_conflict(fitter: Fitter, run: Run) -> Bool {
  not fitter.can_fit(run.first, run.last)
    and fitter.can_fit(run.first + 1, run.last)
    and fitter.can_fit(run.first, run.last - 1)
}

// Short pieces are tried first, since a short run tells the caller most. It's also quicker, because
// a piece with no anchor has to be tried on every date before it's known to be wrong.
pub fn short_run(fitter: Fitter) -> Run {
  proved require bounds.is_impossible(fitter.book) and fitter.book.records.size > 0
  claim never panics
  claim needs_both_ends(fitter.book, result) and result.is_own_place()
  claim not fitter.can_fit(result.first, result.last)

  piece = match try_neighbors(fitter) {
    :conflict(neighbors) => neighbors
    :fits_until(lasts) => longer_conflict(fitter, lasts)
  }

  without_spare_ends(fitter, piece)
}

// Either two neighbors that conflict, or for each record, the last that it's known to fit up to.
type Neighbors = conflict(Run) | fits_until(List<Int>)

// Goes through the logbook in stretches that plainly fit, and tries the pair at the end of each. It
// stops at the first conflict, since a logbook can have thousands, and each is slow to pass.
fn try_neighbors(fitter: Fitter) -> Neighbors {
  claim never panics
  claim match result {
    :conflict(pair) => is_conflict(fitter, pair)
    :fits_until(lasts) => lasts.size == fitter.book.records.size and all_fit_until(fitter, lasts)
  }

  count = fitter.book.records.size
  var lasts = List<Int>()
  while lasts.size < count {
    decreases count - lasts.size

    // The stretch is empty if its first record doesn't fit by itself.
    first = lasts.size
    last = first + fitter.plainly_fitting(first, count - 1) - 1
    edge = max(first, last)
    lasts.grow_to(edge + 1, last)

    pair = Run { first: edge, last: min(edge + 1, count - 1) }
    if pair.last > last and fitter.rules_out(pair) { return :conflict(pair) }
  }

  :fits_until(lasts)
}

// Tries overlapping pieces of four records, then eight and so on, but none that's known to fit. If
// they all fit, it takes the whole logbook to conflict.
fn longer_conflict(fitter: Fitter, fits_until: [Int]) -> Run {
  proved require bounds.is_impossible(fitter.book) and fitter.book.records.size > 0
  proved require fits_until.size == fitter.book.records.size and all_fit_until(fitter, fits_until)
  claim never panics
  claim is_conflict(fitter, result)

  count = fitter.book.records.size
  var stride = 2
  while 2 * stride < count {
    for start in 0..count by stride {
      piece = Run { first: start, last: min(start + 2 * stride, count) - 1 }
      if piece.last > fits_until[start] and fitter.rules_out(piece) { return piece }
    }

    stride *= 2
  }

  Run { first: 0, last: count - 1 }
}

// Whether the records fit from each one to its entry.
spec fn all_fit_until(fitter: Fitter, lasts: [Int]) -> Bool {
  every first, last in lasts { fitter.can_fit(first, last) }
}

// Most runs are their own place, and it's much quicker to check that than to search a long one.
pub fn place_in(fitter: Fitter, run: Run) -> Run {
  proved require 0 <= run.first < run.last < fitter.book.records.size
    and not fitter.can_fit(run.first, run.last)
  claim run.first <= result.first <= result.last <= run.last and is_least_conflict(fitter, result)

  has_spare_end = fitter.rules_out(Run { first: run.first + 1, last: run.last })
    or fitter.rules_out(Run { first: run.first, last: run.last - 1 })
  if has_spare_end { without_spare_ends(fitter, run) } else { run }
}

// Drops as many records from the end of a piece as its conflict can do without, and then as many
// from its start.
fn without_spare_ends(fitter: Fitter, piece: Run) -> Run {
  proved require is_conflict(fitter, piece)
  claim needs_both_ends(fitter.book, result) and result.is_own_place()
  claim piece.first <= result.first <= result.last <= piece.last
    and is_least_conflict(fitter, result)

  shortened = shortest_conflict(fitter, piece.first, piece.last)
  shortest_conflict(fitter, shortened.last, shortened.first)
}

// Returns the fewest records from `start` toward `end` that don't fit. It's a binary search, since
// records that don't fit can't fit with more added.
fn shortest_conflict(fitter: Fitter, start: Int, end: Int) -> Run {
  proved require 0 <= start < fitter.book.records.size and 0 <= end < fitter.book.records.size
  proved require not fitter.can_fit(min(start, end), max(start, end))
  claim min(start, end) <= result.first <= result.last <= max(start, end) and result.is_own_place()
  claim not fitter.can_fit(result.first, result.last)
  claim if start <= end {
    result.first == start and fitter.can_fit(start, result.last - 1)
  }

  claim if end <= start {
    result.last == start and fitter.can_fit(result.first + 1, start)
  }

  var fitting: Int = fitter.plainly_fitting(start, end), conflicting = (end - start).abs() + 1

  // One more record than plainly fits is usually the answer.
  var count = fitting + 1
  while conflicting - fitting > 1 {
    invariant 0 <= fitting < conflicting <= (end - start).abs() + 1
    invariant conflicting - fitting == 1 or fitting < count < conflicting

    // The answer has more records than `fitting`, and no more than `conflicting`.
    invariant can_fit(fitter, run_toward(start, end, fitting))
      and not can_fit(fitter, run_toward(start, end, conflicting))

    if fitter.rules_out(run_toward(start, end, count)) {
      conflicting = count
    } else {
      fitting = count
    }

    count = (fitting + conflicting) / 2
  }

  run_toward(start, end, conflicting)
}

// Returns `count` records, from `start` toward `end`.
fn run_toward(start: Int, end: Int, count: Int) -> Run {
  if start <= end {
    Run { first: start, last: start + count - 1 }
  } else {
    Run { first: start - count + 1, last: start }
  }
}
