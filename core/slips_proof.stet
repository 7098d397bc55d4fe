// Why the two passes of the search for slips are exact. Each pass misses no history, and each cost
// that it finds is that of a real one.

part of slips

spec fn keep_every_history(book: Logbook, allowed: [SpanSet]) -> Bool {
  allowed.size == book.records.size and every entries: List<Entry> {
    if history.part_fits(book, Part { from: 0, until: entries.size }, entries) {
      every i in 0..entries.size { allowed[i].has(entries[i].instant) }
    }
  }
}

// No set is empty, and its record could be left blank at any instant in it.
spec fn are_allowed(book: Logbook, period: Span, allowed: [SpanSet]) -> Bool {
  every i, set in allowed {
    set.spans.size > 0 and every instant: Instant {
      if set.has(instant) {
        period.has(instant) and history.suits(book, i, Entry { instant, is_blank: true })
      }
    }
  }
}

spec fn Search.has_allowed(self, so_far: [Costs]) -> Bool {
  so_far.size <= @allowed.size and every i, costs in so_far {
    every instant: Instant {
      if costs.at(instant) is not none { @allowed[i].has(instant) }
    }
  }
}

spec fn costs_at_most(costs: Costs, instant: Instant, max_slips: Int) -> Bool {
  costs.at(instant) is some(slips) and slips <= max_slips
}

// Whether `after` is `before` with a record's own slip added, at the instants that are kept.
spec fn is_charged(
  book: Logbook,
  record: Int,
  kept: SpanSet,
  before: Costs,
  max_slips: Int,
  after: Costs,
) -> Bool {
  every instant: Instant {
    own = slips_at(book, record, instant)
    if before.at(instant) is some(others) and kept.has(instant) and others + own <= max_slips {
      after.at(instant) is some(slips) and slips == others + own
    } else {
      after.at(instant) is none
    }
  }
}

// Whether each cost is enough for a part of the logbook, with one of its records at that instant.
spec fn can_be_met(book: Logbook, part: Part, record: Int, costs: Costs) -> Bool {
  every instant: Instant {
    if costs.at(instant) is some(slips) { part_can_have(book, part, slips, record, instant) }
  }
}

// Going forward.

spec fn arrives_with_all(book: Logbook, max_slips: Int, record: Int, reached: Costs) -> Bool {
  every entries: List<Entry> {
    if fits(book, max_slips, entries) and 0 <= record < entries.size {
      costs_at_most(reached, entries[record].instant, blanks_before(entries, record))
    }
  }
}

spec fn can_arrive(book: Logbook, record: Int, reached: Costs) -> Bool {
  every instant: Instant {
    if reached.at(instant) is some(slips) {
      record == 0 or any earlier: Instant {
        book.limits_before(record).allows(instant - earlier)
          and part_can_have(book, Part { from: 0, until: record }, slips, record - 1, earlier)
      }
    }
  }
}

spec fn misses_nothing(book: Logbook, max_slips: Int, record: Int, costs: Costs) -> Bool {
  every entries: List<Entry> {
    if fits(book, max_slips, entries) and 0 <= record < entries.size {
      costs_at_most(costs, entries[record].instant, blanks_before(entries, record + 1))
    }
  }
}

spec fn miss_nothing(book: Logbook, max_slips: Int, so_far: [Costs]) -> Bool {
  every record, costs in so_far { misses_nothing(book, max_slips, record, costs) }
}

spec fn can_all_be_met(book: Logbook, so_far: [Costs]) -> Bool {
  every record, costs in so_far {
    can_be_met(book, Part { from: 0, until: record + 1 }, record, costs)
  }
}

// Whether the forward pass got to the end, and so has found the fewest slips.
spec fn Search.is_finished(self, max_slips: Int, so_far: [Costs]) -> Bool {
  so_far.size == @book.records.size
    and so_far.size > 0
    and so_far[so_far.size - 1].fewest() is some(slips)
    and slips <= max_slips
    and history.is_fewest(@book, slips)
    and miss_nothing(@book, slips, so_far)
    and can_all_be_met(@book, so_far)
    and @has_allowed(so_far)
}

proof fn charge_misses_nothing(
  search: Search,
  known: Floors,
  max_slips: Int,
  record: Int,
  reached: Costs,
  costs: Costs,
) {
  spec book = search.book

  require known.hold(book, max_slips) and 0 <= record < book.records.size
  require arrives_with_all(book, max_slips, record, reached)
  require is_charged(
    book,
    record,
    search.allowed[record],
    reached,
    max_slips - known.from[record + 1],
    costs,
  )

  claim misses_nothing(book, max_slips, record, costs)
}

proof fn charge_can_be_met(
  search: Search,
  record: Int,
  reached: Costs,
  costs: Costs,
  max_slips: Int,
) {
  spec book = search.book
  spec so_far = Part { from: 0, until: record + 1 }

  require 0 <= record < book.records.size and can_arrive(book, record, reached)
  require is_charged(book, record, search.allowed[record], reached, max_slips, costs)

  claim can_be_met(book, so_far, record, costs)

  prove every instant: Instant {
    if costs.at(instant) is some(slips) { part_can_have(book, so_far, slips, record, instant) }
  } by {
    history.one_record_fits(book, record, instant)
    own = slips_at(book, record, instant)
    if record > 0 and reached.at(instant) is some(before) {
      prove every earlier: Instant {
        if book.limits_before(record).allows(instant - earlier)
            and part_can_have(book, Part { from: 0, until: record }, before, record - 1, earlier) {
          part_can_have(book, so_far, before + own, record, instant)
        }
      } by {
        history.parts_join(book, so_far, record, earlier, before, instant, own)
      }
    }
  }
}

proof fn forward_finishes(search: Search, max_slips: Int, so_far: [Costs]) {
  spec book = search.book

  require so_far.size == book.records.size and search.has_allowed(so_far)
  require so_far[so_far.size - 1].fewest() is some(slips) and slips <= max_slips
  require miss_nothing(book, max_slips, so_far) and can_all_be_met(book, so_far)

  claim search.is_finished(max_slips, so_far)
}

// Going backward.

spec fn leaves_with_all(book: Logbook, slips: Int, record: Int, after: Costs) -> Bool {
  every entries: List<Entry> {
    if fits(book, slips, entries) and 0 <= record < entries.size {
      costs_at_most(after, entries[record].instant, blanks_from(entries, record + 1))
    }
  }
}

spec fn can_leave(book: Logbook, record: Int, after: Costs) -> Bool {
  rest = Part { from: record + 1, until: book.records.size }

  every instant: Instant {
    if after.at(instant) is some(slips) {
      rest.from == rest.until or any later: Instant {
        book.limits_before(record + 1).allows(later - instant)
          and part_can_have(book, rest, slips, record + 1, later)
      }
    }
  }
}

// Whether a set has just the instants that a record has in the histories with so many slips.
spec fn is_possible(book: Logbook, slips: Int, record: Int, possible: SpanSet) -> Bool {
  (every entries: List<Entry> {
    if fits(book, slips, entries) and 0 <= record < entries.size {
      possible.has(entries[record].instant)
    }
  })
    and every instant: Instant {
      if possible.has(instant) {
        part_can_have(book, Part { from: 0, until: book.records.size }, slips, record, instant)
      }
    }
}

proof fn passes_meet(
  book: Logbook,
  slips: Int,
  so_far: [Costs],
  record: Int,
  after: Costs,
  possible: SpanSet,
) {
  require 0 <= record < so_far.size and so_far.size == book.records.size
  require miss_nothing(book, slips, so_far) and can_all_be_met(book, so_far)
  require leaves_with_all(book, slips, record, after) and can_leave(book, record, after)
  require every instant: Instant {
    possible.has(instant)
      == (so_far[record].at(instant) is some(before)
        and costs_at_most(after, instant, slips - before))
  }

  claim is_possible(book, slips, record, possible)

  whole = Part { from: 0, until: book.records.size }
  prove every instant: Instant {
    if possible.has(instant) { part_can_have(book, whole, slips, record, instant) }
  } by {
    if record + 1 < whole.until
        and so_far[record].at(instant) is some(before)
        and after.at(instant) is some(rest) {
      prove every later: Instant {
        if book.limits_before(record + 1).allows(later - instant)
            and part_can_have(
              book,
              Part { from: record + 1, until: whole.until },
              rest,
              record + 1,
              later,
            ) {
          part_can_have(book, whole, before + rest, record, instant)
        }
      } by {
        history.parts_join(book, whole, record + 1, instant, before, later, rest)
      }
    }
  }
}

proof fn times_are_exact(search: Search, slips: Int, record: Int, possible: SpanSet, times: Times) {
  spec book = search.book

  require 0 <= record < book.records.size and history.is_fewest(book, slips)
  require is_possible(book, slips, record, possible)
  require every instant: Instant {
    times.right.has(instant) == (possible.has(instant) and slips_at(book, record, instant) == 0)
      and times.wrong.has(instant)
        == (possible.has(instant) and slips_at(book, record, instant) == 1)
  }

  claim times.are_exact(book, slips, record, search.clock.period)

  prove every entries: List<Entry> {
    if fits(book, slips, entries) {
      entries[record].is_blank == (slips_at(book, record, entries[record].instant) == 1)
        and search.clock.period.has(entries[record].instant)
    }
  } by {
    history.no_blank_is_spare(book, slips, entries, record)
  }

  prove every instant: Instant {
    times.right.has(instant) == history.can_be_right_at(book, slips, record, instant)
  }

  prove every instant: Instant {
    times.wrong.has(instant) == history.can_be_wrong_at(book, slips, record, instant)
  }

  spans.is_within(times.right, search.clock.period)
}

// `onward` has the slips from a record to the end, with its own.
proof fn onward_is_exact(
  search: Search,
  slips: Int,
  record: Int,
  possible: SpanSet,
  after: Costs,
  onward: Costs,
) {
  spec book = search.book
  spec rest = Part { from: record, until: book.records.size }

  require 0 <= record < book.records.size and is_possible(book, slips, record, possible)
  require leaves_with_all(book, slips, record, after) and can_leave(book, record, after)
  require every instant: Instant {
    if possible.has(instant) { search.allowed[record].has(instant) }
  }

  require is_charged(book, record, possible, after, slips, onward)

  claim can_be_met(book, rest, record, onward)
  claim every entries: List<Entry> {
    if fits(book, slips, entries) {
      costs_at_most(onward, entries[record].instant, blanks_from(entries, record))
    }
  }

  prove every instant: Instant {
    if onward.at(instant) is some(sum) { part_can_have(book, rest, sum, record, instant) }
  } by {
    history.one_record_fits(book, record, instant)
    own = slips_at(book, record, instant)
    if record + 1 < rest.until and after.at(instant) is some(beyond) {
      prove every later: Instant {
        if book.limits_before(record + 1).allows(later - instant)
            and part_can_have(
              book,
              Part { from: record + 1, until: rest.until },
              beyond,
              record + 1,
              later,
            ) {
          part_can_have(book, rest, own + beyond, record, instant)
        }
      } by {
        history.parts_join(book, rest, record + 1, instant, own, later, beyond)
      }
    }
  }
}
