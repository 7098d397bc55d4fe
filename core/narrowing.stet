// Finds exactly which instants each record could have happened at.
//
// A record is only tied to its two neighbors, so two passes are enough. The first keeps what the
// records before it can lead to, and the second keeps what can lead to the records after it.

import ./bounds { is_impossible, keep_anchors, lose_nothing }
import ./logbook { Gap, Logbook, is_too_many }
import ./problem { Problem }
import ./spans { Instant, Span, SpanSet, calendar }
import ./trimming
import ./wall_clock { WallClock, shows }

// A set for each record, and a clock whose period has them all.
pub data Narrowed { clock: WallClock, sets: List<SpanSet> }

// Returns none if there's a contradiction.
pub fn narrow(book: Logbook) -> Narrowed? fails Problem {
  claim never panics
  claim never fails :contradiction(_)
  claim if fails :no_such_record(record) { book.is_stray_anchor(record) }
  claim if fails :no_such_gap(record) { book.is_stray_gap(record) }
  claim if fails :open_start { book.has_no_strays() and not book.has_start() }
  claim if fails :open_end {
    book.has_no_strays() and book.has_start() and not book.has_end()
  }

  claim if fails :too_many_alternatives(record) { book.is_over_limit(record) }
  claim if succeeds { book.is_well_formed() }
  claim if succeeds {
    if result is some(Narrowed { clock, sets }) {
      identical(clock.zone, book.clock)
        and clock.is_as_new()
        and sets.size == book.records.size
        and keep_every_fit(book, sets)
        and are_all_possible(book, sets)
        and every set in sets { clock.period.holds_all(set.spans) }
    } else {
      is_impossible(book)
    }
  }

  known = bounds.find(book) catch :contradiction(_) { return none }
  clock = WallClock.new(book.clock, known.period)
  sets = try possible_instants(book, clock, known.windows)
  Narrowed { clock, sets }
}

// Returns a set for each record, or none if there's a contradiction.
fn possible_instants(book: Logbook, clock: WallClock, windows: [Span]) -> List<SpanSet>?
    fails Problem {
  proved require identical(clock.zone, book.clock)
  proved require lose_nothing(book, windows) and keep_anchors(book, windows)
  proved require clock.period.holds_all(windows)
  claim never panics
  claim if fails {
    fails :too_many_alternatives(record) and book.is_over_limit(record)
  }

  claim if succeeds {
    if result is some(sets) {
      sets.size == book.records.size and keep_every_fit(book, sets) and are_all_possible(book, sets)
    } else {
      is_impossible(book)
    }
  }

  var sets = try forward(book, clock, try trimming.trim(book, clock, windows))
  backward(book, edit sets)
  proof neighbors_are_enough(book, sets)
  sets
}

// However the records happened, each one's instant is in its set.
pub spec fn keep_every_fit(book: Logbook, sets: [SpanSet]) -> Bool {
  sets.size <= book.records.size and every times: List<Instant> {
    if book.fits(times) {
      every i in 0..sets.size { sets[i].has(times[i]) }
    }
  }
}

// No set is empty, and each instant is part of some way in which all the records could have
// happened.
pub spec fn are_all_possible(book: Logbook, sets: [SpanSet]) -> Bool {
  every i, set in sets {
    set.spans.size > 0 and every instant: Instant {
      if set.has(instant) { book.can_be_at(i, instant) }
    }
  }
}

// No set is empty, and each instant suits its record and can follow one in the set before.
spec fn follow(book: Logbook, sets: [SpanSet]) -> Bool {
  sets.size <= book.records.size and every i in 0..sets.size {
    sets[i].spans.size > 0 and every instant: Instant {
      if sets[i].has(instant) {
        shows(book.clock, book.records[i], instant)
          and book.anchors_allow(i, instant)
          and (i == 0 or can_follow(sets[i - 1], book.limits_before(i), instant))
      }
    }
  }
}

// From one set on, each instant can be followed by one in the next set.
spec fn lead_on(book: Logbook, sets: [SpanSet], from: Int) -> Bool {
  every i in max(from, 0)..sets.size - 1 {
    every instant: Instant {
      if sets[i].has(instant) { can_precede(sets[i + 1], book.limits_before(i + 1), instant) }
    }
  }
}

spec fn can_follow(before: SpanSet, gap: Gap, instant: Instant) -> Bool {
  any earlier: Instant { before.has(earlier) and gap.allows(instant - earlier) }
}

spec fn can_precede(after: SpanSet, gap: Gap, instant: Instant) -> Bool {
  any later: Instant { after.has(later) and gap.allows(later - instant) }
}

fn forward(book: Logbook, clock: WallClock, windows: [Span]) -> List<SpanSet>? fails Problem {
  proved require identical(clock.zone, book.clock)
  proved require lose_nothing(book, windows) and keep_anchors(book, windows)
  proved require clock.period.holds_all(windows)
  claim never panics
  claim if fails {
    fails :too_many_alternatives(record) and book.is_over_limit(record)
  }

  claim if succeeds {
    if result is some(sets) {
      sets.size == book.records.size and keep_every_fit(book, sets) and follow(book, sets)
    } else {
      is_impossible(book)
    }
  }

  var sets = List<SpanSet>()
  for i, window in windows {
    invariant sets.size == i and keep_every_fit(book, sets) and follow(book, sets)

    allowed = if i == 0 {
      SpanSet.of(window)
    } else {
      after(sets[i - 1], book.gap_before(i), window)
    }

    found = clock.matches(book.records[i], allowed, book.max_alternatives) catch too_many {
      proof spans_are_over_limit(book, sets + [too_many.found], too_many.found)
      fail :too_many_alternatives(i)
    }

    if found.spans.is_empty() { return none }
    sets.push(found)
  }

  sets
}

fn backward(book: Logbook, edit sets: List<SpanSet>) fails Problem {
  proved require keep_every_fit(book, sets) and follow(book, sets)
  claim sets.size == old sets.size
  claim if fails {
    fails :too_many_alternatives(record) and book.is_over_limit(record)
  }

  claim if succeeds {
    keep_every_fit(book, sets) and follow(book, sets) and lead_on(book, sets, 0)
  }

  for i in reverse 1..sets.size {
    invariant keep_every_fit(book, sets) and follow(book, sets) and lead_on(book, sets, i - 1)

    sets[i - 1] = sets[i - 1].intersection(before(sets[i], book.gap_before(i)))

    // The set can't become empty, since this instant follows one of its own.
    prove sets[i].has(sets[i].spans[0].first)

    // But it can be cut into more spans, and those would cut up each set before it in turn.
    if is_too_many(book, sets[i - 1].spans.size) {
      proof spans_are_over_limit(book, sets[..i], sets[i - 1])
      fail :too_many_alternatives(i - 1)
    }
  }
}

fn after(set: SpanSet, gap: Gap, window: Span) -> SpanSet {
  claim every instant: Instant {
    result.has(instant) == (window.has(instant) and can_follow(set, gap, instant))
  }

  set.reach(gap.least(), gap.most(), window)
}

fn before(set: SpanSet, gap: Gap) -> SpanSet {
  claim every instant: Instant { result.has(instant) == can_precede(set, gap, instant) }

  set.reach(-gap.most(), -gap.least(), calendar)
}

// An instant that has a neighbor on each side can be extended, a record at a time, to both ends.
proof fn neighbors_are_enough(book: Logbook, sets: [SpanSet]) {
  require sets.size == book.records.size and follow(book, sets) and lead_on(book, sets, 0)
  claim are_all_possible(book, sets)

  prove every i in 0..sets.size {
    every instant: Instant {
      if sets[i].has(instant) { book.can_be_at(i, instant) }
    }
  } by {
    extends_to_both_ends(book, sets, i, i, [instant])
  }
}

// Whether `times` has an instant from each set, starting at `from`, and keeps the gap limits.
spec fn is_path(book: Logbook, sets: [SpanSet], from: Int, times: [Instant]) -> Bool {
  0 <= from
    and from + times.size <= sets.size
    and (every k in 0..times.size { sets[from + k].has(times[k]) })
    and (every k in 1..times.size { book.limits_before(from + k).allows(times[k] - times[k - 1]) })
}

proof fn extends_to_both_ends(
  book: Logbook,
  sets: [SpanSet],
  record: Int,
  from: Int,
  times: [Instant],
) {
  require sets.size == book.records.size and follow(book, sets) and lead_on(book, sets, 0)
  require is_path(book, sets, from, times) and from <= record < from + times.size
  claim book.can_be_at(record, times[record - from])
  decreases sets.size - times.size

  next = from + times.size
  if from > 0 {
    prove every earlier: Instant {
      if sets[from - 1].has(earlier) and book.limits_before(from).allows(times[0] - earlier) {
        book.can_be_at(record, times[record - from])
      }
    } by {
      extends_to_both_ends(book, sets, record, from - 1, [earlier] + times)
    }
  } else if next < sets.size {
    prove every later: Instant {
      if sets[next].has(later) and book.limits_before(next).allows(later - times[next - 1]) {
        book.can_be_at(record, times[record])
      }
    } by {
      extends_to_both_ends(book, sets, record, from, times + [later])
    }
  }
}

// The last of the sets may be unfinished, as long as no span in it could have begun any sooner.
proof fn spans_are_over_limit(book: Logbook, sets: [SpanSet], last: SpanSet) {
  require sets.size > 0 and identical(last, sets[sets.size - 1]) and follow(book, sets)
  require book.max_alternatives is some(limit) and last.spans.size > limit
  require every span in last.spans { book.has_break_before(sets.size - 1, span.first) }
  claim book.is_over_limit(sets.size - 1)

  record = sets.size - 1
  prove every span in last.spans { book.can_reach(record, span.first) } by {
    extends_to_start(book, sets, record, book.records.map(_ => span.first))
  }

  prove book.are_starts(record, last.spans.map(span => span.first))
}

proof fn extends_to_start(book: Logbook, sets: [SpanSet], from: Int, times: [Instant]) {
  require follow(book, sets) and 0 <= from < sets.size
  require book.run_fits(from, sets.size - 1, times) and sets[from].has(times[from])
  claim book.can_reach(sets.size - 1, times[sets.size - 1])
  decreases from

  if from > 0 {
    prove every earlier: Instant {
      if sets[from - 1].has(earlier) and book.limits_before(from).allows(times[from] - earlier) {
        book.can_reach(sets.size - 1, times[sets.size - 1])
      }
    } by {
      extends_to_start(book, sets, from - 1, times.with_item_at(from - 1, earlier))
    }
  }
}
