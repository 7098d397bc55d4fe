// Finds the fewest records that have to be wrong, and when each record could then have happened.
//
// A list of times that keeps the anchors and gap limits costs one slip for each record that the
// clock doesn't show at its time. The explanations are the slips of the lists that cost least. As
// in narrowing, two passes are enough: one counts the slips up to a record, and one those after it.

import ./costs { Costs }
import ./floors { Floors }
import ./logbook { Logbook }
import ./narrowing
import ./problem { Problem }
import ./slip_trimming
import ./spans { Span, SpanSet, calendar }
import ./wall_clock { WallClock }

// When a record could be, under the explanations that leave it out and under those that have it.
pub data Times { right: SpanSet, wrong: SpanSet }

pub data Explained { slips: Size, clock: WallClock, times: List<Times> }

// Returns none if it takes more than `max_slips`. The logbook has to have a contradiction.
pub fn explain(book: Logbook, max_slips: Size) -> Explained? fails Problem {
  // A written year may be the slip, so the search can only be bounded without them.
  blank = try narrowing.narrow(book.left_blank())
  search = Search { book, clock: blank.clock, allowed: blank.sets }
  windows = blank.sets.map(set => set.hull() else panic("the blank logbook fits"))

  // The work grows with the part of a budget that's over the floor, so that part starts small
  // whatever the allowance is.
  known = floors.find(book, blank.clock, windows)
  var least: Size = max(known.from[0], 1), most: Size = least
  while least <= max_slips {
    if slip_trimming.trim(book, blank.clock, windows, known, most) is some(near)
        and search.between(near, least, most) is some(so_far) {
      return search.backward(so_far)
    }

    least = most + 1
    most = min(next_budget(most, known), max_slips)
  }

  none
}

fn next_budget(budget: Size, known: Floors) -> Size { 2 * budget - known.from[0] + 1 }

// `allowed` has the instants that the anchors and gap limits leave each record.
type Search { book: read Logbook, clock: read WallClock, allowed: [SpanSet] }

// Goes forward with budgets from `least` to `most`, until one is enough. Neighbors that would fit a
// year apart may clash in trimmed windows, so the floor is found again. It's then often exact.
fn Search.between(self, windows: [Span], least: Size, most: Size) -> List<Costs>? fails Problem {
  known = floors.find(@book, @clock, windows)
  if known.from[0] > most { return none }

  var budget: Size = max(least, known.from[0])
  loop {
    if slip_trimming.trim(@book, @clock, windows, known, budget) is some(trimmed)
        and @forward(trimmed, known, budget) is some(so_far) {
      return so_far
    }

    if budget == most { return none }
    budget = min(next_budget(budget, known), most)
  }
}

// Returns the slips that it takes up to and including each record, or none if they go over budget.
fn Search.forward(self, windows: [Span], known: Floors, budget: Size) -> List<Costs>?
    fails Problem {
  var so_far = List<Costs>()
  for record, window in windows {
    gap = @book.gap_before(record)
    reached = if record == 0 {
      Costs.of(SpanSet.of(window))
    } else {
      so_far[record - 1].reach(gap.least(), gap.most(), window)
    }

    to_spend = try Size.of(budget - known.from[record + 1])
    before = reached.plus(Costs.of(@allowed[record]), to_spend)
    costs = before.plus(Costs.one_outside(@matches(record, before.instants())), to_spend)
    if costs.steps.is_empty() { return none }
    so_far.push(costs)
  }

  so_far
}

// Keeps the instants at which the slips up to a record, and those after it, add up to the fewest.
fn Search.backward(self, so_far: [Costs]) -> Explained fails Problem {
  slips = so_far[so_far.size - 1].fewest() else panic("the last record was reached")
  var times = List<Times>(), after = Costs.of(SpanSet.of(calendar))
  for record in reverse 0..so_far.size {
    possible = so_far[record].plus(after, slips).instants()
    right = @matches(record, possible)
    own = Costs.one_outside(right).plus(Costs.of(possible), 1)
    times.push(Times { right, wrong: own.instants(at_least: 1) })

    gap = @book.gap_before(record)
    after = after.plus(own, slips).reach(-gap.most(), -gap.least(), calendar)
  }

  times.reverse()
  Explained { slips, clock: @clock, times }
}

fn Search.matches(self, record: Int, instants: SpanSet) -> SpanSet fails Problem {
  @clock.matches(@book.records[record], instants, @book.max_alternatives) catch _ {
    fail :too_many_alternatives(record)
  }
}
