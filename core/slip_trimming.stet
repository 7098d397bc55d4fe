// Shrinks each record's window to what a budget of slips allows. Like the plain trimming, it
// changes no answer, but spares the search all the years that it would take too many slips to get
// to.

import ./logbook { Logbook }
import ./partial { Partial }
import ./spans { Distance, Span }
import ./trimming { trim_to_matches }
import ./wall_clock { WallClock }

// Returns none if that leaves a record with no time.
//
// Each pass carries a ladder of spans from one record to the next. Rung `k` has every instant at
// which the record can be with `k` slips of the budget still to spare.
pub fn trim(book: Logbook, clock: WallClock, untrimmed: [Span], budget: Size) -> List<Span>? {
  var windows = copy untrimmed
  var ladder = List.filled(budget + 1, windows[0])
  for i in 0..windows.size {
    if i > 0 {
      gap = book.gap_before(i)
      ladder = moved(ladder, gap.least(), gap.most(), try gap.after(windows[i - 1], windows[i]))
    }

    ladder = charged(ladder, clock, book.records[i])
    windows[i] = try ladder.first()
  }

  ladder = List.filled(budget + 1, windows[windows.size - 1])
  for i in reverse 0..windows.size {
    if i + 1 < windows.size {
      gap = book.gap_before(i + 1)
      ladder = moved(ladder, -gap.most(), -gap.least(), try gap.before(windows[i + 1], windows[i]))
    }

    ladder = charged(ladder, clock, book.records[i])
    windows[i] = try ladder.first()
  }

  windows
}

// Takes each rung across a gap. If one is left with no time, so are all those above it.
fn moved(ladder: [Span], least: Distance, most: Distance, window: Span) -> List<Span> {
  var rungs = List<Span>()
  rungs.reserve(ladder.size)
  for rung in ladder {
    rungs.push(window.clip(rung.first + least, rung.last + most) else break)
  }

  rungs
}

// A record is either right, and stays on its rung, or is a slip and comes down from the next one.
fn charged(ladder: [Span], clock: WallClock, record: Partial) -> List<Span> {
  var rungs = List<Span>()
  rungs.reserve(ladder.size)
  var right = if ladder.first() is some(widest) {
    trim_to_matches(clock, record, widest)
  } else {
    none
  }

  for spare, rung in ladder {
    if right is some(wider) { right = matches_on(rung, wider, clock, record) }
    rungs.push(either(right, ladder.get(spare + 1)) else break)
  }

  rungs
}

// `wider` begins and ends with a match. Most rungs have all of it, and needn't look at the clock.
fn matches_on(rung: Span, wider: Span, clock: WallClock, record: Partial) -> Span? {
  part = try wider.clip(rung.first, rung.last)
  first = if part.first == wider.first { part.first } else { try clock.first_match(record, part) }
  last = if part.last == wider.last { part.last } else { try clock.last_match(record, part) }
  part.clip(first, last)
}

fn either(a: Span?, b: Span?) -> Span? {
  one = a else return b
  other = b else return a
  Span { first: min(one.first, other.first), last: max(one.last, other.last) }
}
