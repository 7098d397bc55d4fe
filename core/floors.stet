// Counts slips that there must be, from the neighbors that can't both be right. The search keeps
// that much of its budget for the records that it hasn't come to, and so doesn't try spending it
// sooner.

import ./logbook { Logbook }
import ./spans { Instant, Span, calendar }
import ./wall_clock { WallClock }

// There are at least `before[i]` slips before record `i`, and `from[i]` among it and the rest. Each
// has an entry for the logbook's end too.
pub data Floors { before: List<Size>, from: List<Size> }

// One slip can explain both the clashes that it's in, so only those that share no record add up.
pub fn find(book: Logbook, clock: WallClock, windows: [Span]) -> Floors {
  count = windows.size
  clashes = find_clashes(book, clock, windows)

  var before = List<Size>.filled(count + 1, 0), from = List<Size>.filled(count + 1, 0)
  for i in 1..count {
    before[i + 1] = if clashes[i] { before[i - 1] + 1 } else { before[i] }
  }

  for i in reverse 1..count {
    from[i - 1] = if clashes[i] { from[i + 1] + 1 } else { from[i] }
  }

  Floors { before, from }
}

// Says of each record whether it can't be right together with the one before it.
fn find_clashes(book: Logbook, clock: WallClock, windows: [Span]) -> List<Bool> {
  var clashes = List.filled(windows.size, false), latest = calendar.first
  for i in 1..windows.size {
    // A window can be centuries wide, and a pair nearly always fits just where the last one did.
    found = soonest_after_previous(book, clock, windows, i, latest)
      else soonest_after_previous(book, clock, windows, i, calendar.first)
    if found is some(instant) { latest = instant } else { clashes[i] = true }
  }

  clashes
}

// Returns the first instant at which a record can be right, if the one before it is right too and
// is no sooner than `start`. That one is moved on for as long as the gap between them is too long.
fn soonest_after_previous(
  book: Logbook,
  clock: WallClock,
  windows: [Span],
  record: Int,
  start: Instant,
) -> Instant? {
  gap = book.gap_before(record)
  var window = try windows[record - 1].clip(start, calendar.last)
  loop {
    earlier = try clock.first_match(book.records[record - 1], window)
    rest = try windows[record].clip(earlier + gap.least(), calendar.last)
    later = try clock.first_match(book.records[record], rest)
    if later - earlier <= gap.most() { return later }
    window = try window.clip(later - gap.most(), calendar.last)
  }
}
