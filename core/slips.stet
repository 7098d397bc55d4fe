// Finds the fewest records that have to be wrong, and when each record could then have happened.
//
// A list of times that keeps the anchors and gap limits costs one slip for each record that the
// clock doesn't show at its time. The explanations are the slips of the lists that cost least. As
// in narrowing, two passes are enough: one counts the slips up to a record, and one those after it.

import ./costs { Costs }
import ./floors { Floors }
import ./history {
  Entry, Part, blanks_before, blanks_from, fits, lose_nothing, needs_more_than, part_can_have,
  slips_at,
}
import ./logbook { Logbook }
import ./narrowing
import ./problem { Problem }
import ./slip_trimming
import ./spans { Instant, Span, SpanSet, calendar }
import ./wall_clock { WallClock }

part slips_proof

// When a record could be, under the explanations that leave it out and under those that have it.
pub data Times { right: SpanSet, wrong: SpanSet }

pub data Explained { slips: Size, clock: WallClock, times: List<Times> }

pub spec fn Times.are_exact(self, book: Logbook, slips: Int, record: Int, period: Span) -> Bool {
  (@right.spans.size > 0 or @wrong.spans.size > 0)
    and period.holds_all(@right.spans)
    and period.holds_all(@wrong.spans)
    and (every instant: Instant {
      @right.has(instant) == history.can_be_right_at(book, slips, record, instant)
    })
    and every instant: Instant {
      @wrong.has(instant) == history.can_be_wrong_at(book, slips, record, instant)
    }
}

pub spec fn Explained.is_exact(self, book: Logbook) -> Bool {
  history.is_fewest(book, @slips)
    and identical(@clock.zone, book.clock)
    and @times.size == book.records.size
    and every record, times in @times { times.are_exact(book, @slips, record, @clock.period) }
}

// Returns none if it takes more than `max_slips`. The logbook has to have a contradiction.
pub fn explain(book: Logbook, max_slips: Size) -> Explained? fails Problem {
  proved require book.is_well_formed() and needs_more_than(book, 0)
  proved require max_slips <= book.records.size
  claim never panics
  claim if fails {
    fails :open_start and not book.anchors_limit_start()
      or fails :open_end and book.anchors_limit_start() and not book.anchors_limit_end()
      or fails :too_many_alternatives(_) and book.max_alternatives is not none
  }

  claim if succeeds { book.anchors_limit_start() and book.anchors_limit_end() }
  claim if succeeds {
    if result is some(found) {
      found.slips <= max_slips and found.is_exact(book) and found.clock.is_as_new()
    } else {
      needs_more_than(book, max_slips)
    }
  }

  // A written year may be the slip, so the search can only be bounded without them.
  proof history.times_fit_when_blank(book)
  blank = try narrowing.narrow(book.left_blank())
  prove keep_every_history(book, blank.sets)
  search = Search { book, clock: blank.clock, allowed: blank.sets }
  search.backward(try search.up_to(max_slips))
}

// `allowed` has the instants that the anchors and gap limits leave each record.
type Search { book: read Logbook, clock: read WallClock, allowed: [SpanSet] }
  claim identical(@clock.zone, @book.clock) and @allowed.size > 0
  claim keep_every_history(@book, @allowed) and are_allowed(@book, @clock.period, @allowed)

// Goes forward with larger and larger limits on slips, until one is enough. The work grows with the
// part of a limit that's over the floor, so that part starts small whatever `max_slips` is.
fn Search.up_to(self, max_slips: Size) -> List<Costs>? fails Problem {
  proved require needs_more_than(@book, 0) and max_slips <= @book.records.size
  claim never panics
  claim if fails {
    fails :too_many_alternatives(_) and @book.max_alternatives is not none
  }

  claim if succeeds {
    if result is some(so_far) {
      @is_finished(max_slips, so_far)
    } else {
      needs_more_than(@book, max_slips)
    }
  }

  windows = @whole_windows()
  known = floors.find(@book, @clock, windows, max_slips)
  var min_tried: Int = max(known.from[0], 1), max_tried: Int = min_tried
  while min_tried <= max_slips {
    decreases max_slips - min_tried
    invariant known.from[0] <= min_tried
      and (min_tried > max_slips or min_tried <= max_tried <= max_slips)
    invariant needs_more_than(@book, min(min_tried - 1, max_slips))

    if slip_trimming.trim(@book, @clock, windows, known, max_tried) is some(near)
        and @between(near, min_tried, max_tried) is some(so_far) {
      return so_far
    }

    min_tried = max_tried + 1
    max_tried = next_max(max_tried, known.from[0], max_slips)
  }

  none
}

fn Search.whole_windows(self) -> List<Span> {
  claim never panics
  claim @clock.period.holds_all(result) and result.size == @book.records.size
  claim every max_slips: Int { lose_nothing(@book, max_slips, result) }

  @allowed.map(set => set.hull() else panic("the blank logbook fits"))
}

// Doubles the part of a limit that's over the floor.
fn next_max(max_tried: Size, floor: Size, max_slips: Size) -> Size {
  proved require floor <= max_tried

  min(floor + 2 * (max_tried - floor) + 1, max_slips)
}

// Tries the limits from `min_slips` to `max_slips` in the same way. Neighbors that would fit a year
// apart may clash in trimmed windows, so the floor is found again. It's then often exact.
fn Search.between(self, windows: [Span], min_slips: Size, max_slips: Size) -> List<Costs>?
    fails Problem {
  proved require lose_nothing(@book, max_slips, windows) and @clock.period.holds_all(windows)
  proved require min_slips <= max_slips <= @book.records.size
  claim never panics
  claim if fails {
    fails :too_many_alternatives(_) and @book.max_alternatives is not none
  }

  claim if succeeds {
    if result is some(so_far) {
      @is_finished(max_slips, so_far)
    } else {
      needs_more_than(@book, max_slips)
    }
  }

  known = floors.find(@book, @clock, windows, max_slips)
  if known.from[0] > max_slips { return none }

  var max_tried: Size = max(min_slips, known.from[0])
  loop {
    decreases max_slips - max_tried

    if slip_trimming.trim(@book, @clock, windows, known, max_tried) is some(trimmed)
        and @forward(trimmed, known, max_tried) is some(so_far) {
      return so_far
    }

    if max_tried == max_slips { return none }
    max_tried = next_max(max_tried, known.from[0], max_slips)
  }
}

// Returns the slips that it takes up to and including each record, or none if they go over
// `max_slips`.
fn Search.forward(self, windows: [Span], known: Floors, max_slips: Size) -> List<Costs>?
    fails Problem {
  proved require lose_nothing(@book, max_slips, windows) and known.hold(@book, max_slips)
  claim never panics
  claim if fails {
    fails :too_many_alternatives(_) and @book.max_alternatives is not none
  }

  claim if succeeds {
    if result is some(so_far) {
      @is_finished(max_slips, so_far)
    } else {
      needs_more_than(@book, max_slips)
    }
  }

  var so_far = List<Costs>()
  for record, window in windows {
    invariant so_far.size == record and @has_allowed(so_far)
    invariant record == 0 or so_far[record - 1].fewest() is some(slips) and slips <= max_slips
    invariant miss_nothing(@book, max_slips, so_far) and can_all_be_met(@book, so_far)

    gap = @book.gap_before(record)
    reached = if record == 0 {
      Costs.of(SpanSet.of(window))
    } else {
      so_far[record - 1].reach(gap.least(), gap.most(), window)
    }

    prove can_arrive(@book, record, reached)

    costs = @charge(record, reached, try Size.of(max_slips - known.from[record + 1]))
    proof charge_misses_nothing(self, known, max_slips, record, reached, costs)
    proof charge_can_be_met(self, record, reached, costs, max_slips - known.from[record + 1])
    if costs.steps.is_empty() { return none }
    so_far.push(costs)
  }

  proof forward_finishes(self, max_slips, so_far)
  so_far
}

// Adds a slip to each instant at which the clock doesn't show the record.
fn Search.charge(self, record: Int, reached: Costs, max_slips: Size) -> Costs fails Problem {
  proved require 0 <= record < @allowed.size
  claim if fails {
    fails :too_many_alternatives(_) and @book.max_alternatives is not none
  }

  claim if succeeds {
    is_charged(@book, record, @allowed[record], reached, max_slips, result)
  }

  before = reached.plus(Costs.of(@allowed[record]), max_slips)
  before.plus(Costs.one_outside(@matches(record, before.instants())), max_slips)
}

// Keeps the instants at which the slips up to a record, and those after it, add up to the fewest.
fn Search.backward(self, so_far: [Costs]) -> Explained fails Problem {
  proved require @is_finished(@book.records.size, so_far)
  claim never panics
  claim if fails {
    fails :too_many_alternatives(_) and @book.max_alternatives is not none
  }

  claim if succeeds {
    result.is_exact(@book)
      and identical(result.clock, @clock)
      and result.slips == so_far[so_far.size - 1].fewest()
  }

  slips = so_far[so_far.size - 1].fewest() else panic("the last record was reached")
  var times = List<Times>(), after = Costs.of(SpanSet.of(calendar))
  for record in reverse 0..so_far.size {
    invariant times.size == so_far.size - record
    invariant every k, done in times {
      done.are_exact(@book, slips, so_far.size - 1 - k, @clock.period)
    }

    invariant record == 0
      or leaves_with_all(@book, slips, record - 1, after) and can_leave(@book, record - 1, after)

    possible = so_far[record].plus(after, slips).instants()
    proof passes_meet(@book, slips, so_far, record, after, possible)
    right = @matches(record, possible)
    own = Costs.one_outside(right).plus(Costs.of(possible), 1)
    found = Times { right, wrong: own.instants(at_least: 1) }
    proof times_are_exact(self, slips, record, possible, found)
    times.push(found)

    gap = @book.gap_before(record)
    onward = after.plus(own, slips)
    proof onward_is_exact(self, slips, record, possible, after, onward)
    after = onward.reach(-gap.most(), -gap.least(), calendar)
  }

  times.reverse()
  Explained { slips, clock: @clock, times }
}

fn Search.matches(self, record: Int, instants: SpanSet) -> SpanSet fails Problem {
  proved require 0 <= record < @allowed.size
  proved require every instant: Instant {
    if instants.has(instant) { @allowed[record].has(instant) }
  }

  claim never panics
  claim if fails {
    fails :too_many_alternatives(_) and @book.max_alternatives is not none
  }

  claim if succeeds {
    every instant: Instant {
      result.has(instant) == (instants.has(instant) and slips_at(@book, record, instant) == 0)
    }
  }

  @clock.matches(@book.records[record], instants, @book.max_alternatives) catch _ {
    fail :too_many_alternatives(record)
  }
}
