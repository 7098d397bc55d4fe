// Shrinks each record's window to what a budget of slips allows. Like the plain trimming, it
// changes no answer, but spares the search all the years that it would take too many slips to get
// to.

import ./floors { Floors }
import ./logbook { Logbook }
import ./partial { Partial }
import ./spans { Distance, Span }
import ./trimming { trim_to_matches }
import ./wall_clock { WallClock }

// Returns none if that leaves a record with no time.
//
// Each pass carries a ladder of spans from one record to the next. Rung `k` has every instant at
// which the record can be with `k` slips to spare, beyond the floor for the records still to come.
pub fn trim(
  book: Logbook,
  clock: WallClock,
  untrimmed: [Span],
  floors: Floors,
  budget: Size,
) -> List<Span>? {
  var windows = copy untrimmed
  var ladder = List.filled(try Size.of(budget - floors.from[0] + 1), windows[0])
  for i in 0..windows.size {
    gap = book.gap_before(i)
    if i > 0 { ladder = moved(ladder, gap.least(), gap.most(), windows[i]) }
    freed = floors.from[i] - floors.from[i + 1]
    most_spare = budget - floors.before[i + 1] - floors.from[i + 1]
    ladder = charged(ladder, clock, book.records[i], freed, most_spare)
    windows[i] = try ladder.first()
  }

  last = windows.size - 1
  ladder = List.filled(try Size.of(budget - floors.before[last + 1] + 1), windows[last])
  for i in reverse 0..windows.size {
    gap = book.gap_before(i + 1)
    if i < last {
      ladder = moved(ladder, -gap.most(), -gap.least(), windows[i])
    }

    freed = floors.before[i + 1] - floors.before[i]
    most_spare = budget - floors.before[i] - floors.from[i]
    ladder = charged(ladder, clock, book.records[i], freed, most_spare)
    windows[i] = try ladder.first()
  }

  windows
}

// Takes each rung across a gap. If one is left with no time, so are all those above it.
fn moved(ladder: [Span], least: Distance, most: Distance, window: Span) -> List<Span> {
  var rungs = List<Span>()
  for rung in ladder {
    rungs.push(window.clip(rung.first + least, rung.last + most) else break)
  }

  rungs
}

// Every instant goes up by the slips that the floor has freed. Then the record is either right, or
// is a slip and comes down a rung.
fn charged(
  ladder: [Span],
  clock: WallClock,
  record: Partial,
  freed: Int,
  most_spare: Int,
) -> List<Span> {
  var rungs = List<Span>()
  var right = trim_to_matches(clock, record, ladder.first() else return rungs)
  for spare in 0..most_spare + 1 {
    rung = ladder.get(max(spare - freed, 0)) else break
    if right is some(wider) { right = matches_on(rung, wider, clock, record) }
    rungs.push(either(right, ladder.get(max(spare + 1 - freed, 0))) else break)
  }

  rungs
}

// `wider` begins and ends with a match. Most rungs have all of it, and needn't look at the clock.
fn matches_on(rung: Span, wider: Span, clock: WallClock, record: Partial) -> Span? {
  part = try wider.clip(rung.first, rung.last)
  first = if part.first == wider.first { part.first } else { try clock.first_match(record, part) }
  last = if part.last == wider.last { part.last } else { try clock.last_match(record, part) }
  part.clip(first, last)
}

fn either(a: Span?, b: Span?) -> Span? {
  one = a else return b
  other = b else return a
  Span { first: min(one.first, other.first), last: max(one.last, other.last) }
}
