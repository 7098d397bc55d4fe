// Shrinks each record's window before its instants are listed. That changes no answer. But without
// it, a long logbook whose anchor is at the end would start with a vast number of alternatives.

import ./bounds { is_impossible, keep_anchors, lose_nothing }
import ./logbook { Logbook }
import ./partial { Partial }
import ./spans { Instant, Span }
import ./wall_clock { WallClock, shows }

// Moves the ends of each window in to what its neighbors and its written parts allow. Returns none
// if that leaves a record with no time.
pub fn trim(book: Logbook, clock: WallClock, untrimmed: [Span]) -> List<Span>? {
  proved require identical(clock.zone, book.clock)
  proved require lose_nothing(book, untrimmed) and keep_anchors(book, untrimmed)
  proved require clock.period.holds_all(untrimmed)
  claim never panics
  claim if result is some(trimmed) {
    lose_nothing(book, trimmed) and keep_anchors(book, trimmed) and clock.period.holds_all(trimmed)
  } else {
    is_impossible(book)
  }

  var windows = copy untrimmed
  for i in 0..windows.size {
    invariant lose_nothing(book, windows) and keep_anchors(book, windows)
    invariant clock.period.holds_all(windows)

    allowed = if i == 0 {
      windows[i]
    } else {
      try book.gap_before(i).after(windows[i - 1], windows[i])
    }

    windows[i] = try trim_to_matches(clock, book.records[i], allowed)
  }

  for i in reverse 1..windows.size {
    invariant lose_nothing(book, windows) and keep_anchors(book, windows)

    allowed = try book.gap_before(i).before(windows[i], windows[i - 1])
    windows[i - 1] = try trim_to_matches(clock, book.records[i - 1], allowed)
  }

  windows
}

pub fn trim_to_matches(clock: WallClock, record: Partial, window: Span) -> Span? {
  proved require clock.period.holds_all([window])
  claim if result is some(trimmed) {
    window.first <= trimmed.first and trimmed.last <= window.last
  }

  claim every instant: Instant {
    if window.has(instant) and shows(clock.zone, record, instant) {
      result is some(trimmed) and trimmed.has(instant)
    }
  }

  first = try clock.first_match(record, window)
  last = try clock.last_match(record, window)
  Span { first, last }
}
