// Counts slips that there must be, from the neighbors that can't both be right. The search keeps
// that much of `max_slips` for the records that it hasn't come to, and so doesn't try spending it
// sooner.

import ./cycles { Patience }
import ./history { Entry, blanks_before }
import ./logbook { Logbook }
import ./spans { Instant, Span, calendar }
import ./wall_clock { WallClock, shows }

// There are at least `before[i]` slips before record `i`, and `from[i]` among it and the rest. Each
// has an entry for the logbook's end too.
pub data Floors { before: List<Size>, from: List<Size> }

// Whether no history that's within `max_slips` has fewer slips than they say.
pub spec fn Floors.hold(self, book: Logbook, max_slips: Int) -> Bool {
  @before.size == book.records.size + 1
    and @from.size == book.records.size + 1
    and every entries: List<Entry> {
      if history.fits(book, max_slips, entries) { @are_under(entries) }
    }
}

pub spec fn Floors.are_under(self, entries: [Entry]) -> Bool {
  (every i, floor in @before { floor <= blanks_before(entries, i) }) and every i, floor in @from {
    floor <= blanks_before(entries, entries.size) - blanks_before(entries, i)
  }
}

// Whether a record can be right at `later`, with the one before it right at `earlier`.
spec fn pair_fits(
  book: Logbook,
  windows: [Span],
  record: Int,
  earlier: Instant,
  later: Instant,
) -> Bool {
  1 <= record < min(windows.size, book.records.size)
    and windows[record - 1].has(earlier)
    and windows[record].has(later)
    and shows(book.clock, book.records[record - 1], earlier)
    and shows(book.clock, book.records[record], later)
    and book.limits_before(record).allows(later - earlier)
}

// Whether one of a record and the one before it is a slip in every history that's in the windows.
spec fn is_clash(book: Logbook, windows: [Span], record: Int) -> Bool {
  every earlier: Instant {
    every later: Instant { not pair_fits(book, windows, record, earlier, later) }
  }
}

// One slip can explain both the clashes that it's in, so only those that share no record add up.
// It stops counting once they're over `max_slips`.
pub fn find(book: Logbook, clock: WallClock, windows: [Span], max_slips: Size) -> Floors {
  proved require identical(clock.zone, book.clock) and clock.period.holds_all(windows)
  proved require windows.size == book.records.size
  claim never panics
  claim result.before.size == windows.size + 1 and result.from.size == windows.size + 1
  claim every any_max: Int {
    if history.lose_nothing(book, any_max, windows) { result.hold(book, any_max) }
  } by {
    clashes_add_up(book, any_max, windows, result)
  }

  count = windows.size
  clashes = find_clashes(book, clock, windows, max_slips)

  var before = List<Size>.filled(count + 1, 0), from = List<Size>.filled(count + 1, 0)
  for i in 1..count {
    invariant every k in 1..i {
      counts_on(book, windows, k, before[k - 1], before[k], before[k + 1])
    }

    before[i + 1] = if clashes[i] { before[i - 1] + 1 } else { before[i] }
  }

  for i in reverse 1..count {
    invariant every k in max(i, 1)..count {
      counts_on(book, windows, k, from[k + 1], from[k], from[k - 1])
    }

    from[i - 1] = if clashes[i] { from[i + 1] + 1 } else { from[i] }
  }

  Floors { before, from }
}

// Says of each record whether it can't be right together with the one before it. Each such pair has
// to be tried throughout its windows, so none is looked for once they show too many slips.
fn find_clashes(book: Logbook, clock: WallClock, windows: [Span], max_slips: Size) -> List<Bool> {
  proved require identical(clock.zone, book.clock) and clock.period.holds_all(windows)
  proved require windows.size == book.records.size
  claim result.size == windows.size
  claim every i, clashes in result {
    if clashes { is_clash(book, windows, i) }
  }

  var clashes = List.filled(windows.size, false), latest = calendar.first
  var slips = 0, last_counted = -1
  for i in 1..windows.size {
    // A window can be centuries wide, and a pair nearly always fits just where the last one did.
    found = soonest_after_previous(book, clock, windows, i, latest, calendar.last)
      else soonest_after_previous(book, clock, windows, i, calendar.first, latest)
    if found is some(instant) {
      latest = instant
      continue
    }

    clashes[i] = true
    if last_counted < i - 1 {
      slips += 1
      last_counted = i
      if slips > max_slips { break }
    }
  }

  clashes
}

// Returns the first instant at which a record can be right, if the one before it is right too and
// is from `start` to `end`. That one is moved on for as long as the gap between them is too long.
fn soonest_after_previous(
  book: Logbook,
  clock: WallClock,
  windows: [Span],
  record: Int,
  start: Instant,
  end: Instant,
) -> Instant? {
  proved require identical(clock.zone, book.clock) and clock.period.holds_all(windows)
  proved require windows.size == book.records.size
  proved require 1 <= record < windows.size
  claim result is not none or every earlier: Instant {
    every later: Instant {
      earlier < start or earlier > end or not pair_fits(book, windows, record, earlier, later)
    }
  }

  gap = book.gap_before(record)
  var window = try windows[record - 1].clip(start, end)
  var needs_change = false, patience = Patience.for_pair()
  loop {
    decreases window.last - window.first
    invariant not needs_change
      or cycles.pair_needs_change(book.records[record - 1], gap, book.records[record])
    invariant every earlier: Instant {
      every later: Instant {
        if start <= earlier <= end and pair_fits(book, windows, record, earlier, later) {
          window.has(earlier)
        }
      }
    }

    earlier = try clock.first_match(book.records[record - 1], window)
    var from = earlier + gap.least()
    if needs_change { from = clock.soon_after_change(from, gap.most()) }
    rest = try windows[record].clip(from, calendar.last)
    later = try clock.first_match(book.records[record], rest)
    if later - earlier <= gap.most() { return later }
    window = try window.clip(later - gap.most(), calendar.last)

    if patience.runs_out() {
      needs_change = cycles.pair_needs_change(book.records[record - 1], gap, book.records[record])
    }
  }
}

// Whether a floor follows from the two that came before it, as a pass takes in a record's pair.
spec fn counts_on(
  book: Logbook,
  windows: [Span],
  record: Int,
  older: Int,
  newer: Int,
  floor: Int,
) -> Bool {
  floor == newer or floor == older + 1 and is_clash(book, windows, record)
}

proof fn clashes_add_up(book: Logbook, max_slips: Int, windows: [Span], floors: Floors) {
  spec count = book.records.size

  require history.lose_nothing(book, max_slips, windows)
  require floors.before.size == count + 1 and floors.from.size == count + 1
  require floors.before[0] == 0 and floors.from[count] == 0
  require count == 0 or floors.before[1] == 0 and floors.from[count - 1] == 0
  require every k in 1..count {
    counts_on(book, windows, k, floors.before[k - 1], floors.before[k], floors.before[k + 1])
      and counts_on(book, windows, k, floors.from[k + 1], floors.from[k], floors.from[k - 1])
  }

  claim floors.hold(book, max_slips)

  prove every entries: List<Entry> {
    if history.fits(book, max_slips, entries) { floors.are_under(entries) }
  } by {
    // A history with neither of a pair blank shows that they don't clash.
    prove every k in 1..count {
      entries[k - 1].is_blank
        or entries[k].is_blank
        or pair_fits(book, windows, k, entries[k - 1].instant, entries[k].instant)
    }

    // So each floor only goes up at a pair that has a blank, and the rest is induction.
    prove every k in 1..count {
      floors.before[k + 1] == floors.before[k]
        or floors.before[k + 1] == floors.before[k - 1] + 1
          and (entries[k - 1].is_blank or entries[k].is_blank)
    }

    prove every i in 0..count + 1 {
      floors.from[i] <= blanks_before(entries, count) - blanks_before(entries, i)
    } by {
      floor_from(floors.from, entries, i)
    }
  }
}

proof fn floor_from(from: [Size], entries: [Entry], record: Int) {
  require from.size == entries.size + 1 and 0 <= record <= entries.size
  require from[entries.size] == 0 and (entries.size == 0 or from[entries.size - 1] == 0)
  require every k in 1..entries.size {
    from[k - 1] == from[k]
      or from[k - 1] == from[k + 1] + 1 and (entries[k - 1].is_blank or entries[k].is_blank)
  }

  claim from[record] <= blanks_before(entries, entries.size) - blanks_before(entries, record)
  decreases entries.size - record

  if record + 2 <= entries.size {
    floor_from(from, entries, record + 1)
    floor_from(from, entries, record + 2)
  }
}
