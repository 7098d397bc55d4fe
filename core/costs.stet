// How many slips it takes to put a record at each instant. It's to the search for slips what a
// SpanSet is to the plain one.

import ./spans { Distance, Instant, Span, SpanSet, calendar }

pub data Step { span: Span, slips: Size }

// An instant that's in no step is out of reach.
pub type Costs { pub readonly steps: List<Step> = [] }
  // The steps are in order, and no two overlap.
  claim every j in 0..@steps.size {
    every i in 0..j { @steps[i].span.last < @steps[j].span.first }
  }

pub spec fn Costs.at(self, instant: Instant) -> Int? {
  opaque

  claim every step in @steps {
    if step.span.has(instant) { result == step.slips }
  }

  claim result is not some(slips) or 0 <= slips <= 1 << 56
  claim result is none or any step in @steps { step.span.has(instant) }

  @steps.first_where(step => step.span.has(instant))?.slips
}

spec fn Costs.ends_before(self, time: Int) -> Bool {
  every step in @steps { step.span.last < time }
}

// Each of the set's instants costs nothing.
pub fn Costs.of(set: SpanSet) -> Costs {
  claim every instant: Instant {
    result.at(instant) == if set.has(instant) { 0 } else { none }
  }

  Costs { steps: set.spans.map(span => Step { span, slips: 0 }) }
}

// Each of the set's instants costs nothing, and every other costs one slip.
pub fn Costs.one_outside(set: SpanSet) -> Costs {
  claim every instant: Instant {
    result.at(instant) == if set.has(instant) { 0 } else { 1 }
  }

  var costs = Costs {}, next: Int = calendar.first
  for at, span in set.spans {
    invariant next == if at == 0 { calendar.first } else { set.spans[at - 1].last + 1 }
    invariant every instant: Instant {
      if instant < next {
        costs.at(instant) == if set.has(instant) { 0 } else { 1 }
      }
    }

    if calendar.clip(next, span.first - 1) is some(hole) {
      costs.push(Step { span: hole, slips: 1 })
    }

    costs.push(Step { span, slips: 0 })
    next = span.last + 1
  }

  if calendar.clip(next, calendar.last) is some(rest) { costs.push(Step { span: rest, slips: 1 }) }
  costs
}

fn Costs.push(edit self, step: Step) {
  proved require @ends_before(step.span.first)
  claim @ends_before(step.span.last + 1)
  claim every instant: Instant {
    @at(instant) == if step.span.has(instant) { step.slips } else { (old self).at(instant) }
  }

  if edit @steps.last() is some(latest)
      and latest.slips == step.slips
      and latest.span.last + 1 == step.span.first {
    latest.span.last = step.span.last
  } else {
    @steps.push(step)
  }
}

// Returns the instants that are in reach, and cost at least so much.
pub fn Costs.instants(self, at_least: Size = 0) -> SpanSet {
  claim never panics
  claim every instant: Instant {
    result.has(instant) == (@at(instant) is some(slips) and slips >= at_least)
  }

  var set = SpanSet.new()
  for step in @steps {
    if step.slips >= at_least { set.add(step.span) }
  }

  set
}

pub fn Costs.fewest(self) -> Size? {
  claim every instant: Instant {
    if @at(instant) is some(slips) { result is some(fewest) and fewest <= slips }
  }

  claim result is none or any instant: Instant { @at(instant) == result }

  cheapest = try @steps.min_by(step => step.slips)
  cheapest.slips
}

spec fn sum_within(a: Int?, b: Int?, max_slips: Int) -> Int? {
  if a is some(ours) and b is some(theirs) and ours + theirs <= max_slips {
    ours + theirs
  } else {
    none
  }
}

// Adds the two costs of each instant, and leaves it out if that's over `max_slips`.
pub fn Costs.plus(self, other: Costs, max_slips: Size) -> Costs {
  claim never panics
  claim every instant: Instant {
    result.at(instant) == sum_within(@at(instant), other.at(instant), max_slips)
  }

  var sum = Costs {}, i: Size = 0, j: Size = 0
  spec var next: Int = calendar.first
  while i < @steps.size and j < other.steps.size {
    // The sum is done up to `next`, and so are the steps that have been passed.
    invariant i <= @steps.size and j <= other.steps.size and sum.ends_before(next)
    invariant (every k in 0..i { @steps[k].span.last < next })
      and every k in 0..j { other.steps[k].span.last < next }
    invariant (i == @steps.size or next <= @steps[i].span.last + 1)
      and (j == other.steps.size or next <= other.steps[j].span.last + 1)
    invariant every instant: Instant {
      if instant < next {
        sum.at(instant) == sum_within(@at(instant), other.at(instant), max_slips)
      }
    }

    ours = @steps[i]
    theirs = other.steps[j]
    slips = ours.slips + theirs.slips
    if slips <= max_slips and ours.span.clip(theirs.span.first, theirs.span.last) is some(span) {
      sum.push(Step { span, slips })
    }

    spec next = min(ours.span.last, theirs.span.last) + 1
    if ours.span.last < theirs.span.last { i += 1 } else { j += 1 }
  }

  sum
}

// Gives each instant in `window` the least cost of any that it's from `least` to `most` after.
pub fn Costs.reach(self, least: Distance, most: Distance, window: Span) -> Costs {
  require least <= most
  claim never panics
  claim every from: Instant {
    every to: Instant {
      if @at(from) is some(slips) and window.has(to) and least <= to - from <= most {
        result.at(to) is some(fewest) and fewest <= slips
      }
    }
  }

  claim every to: Instant {
    if result.at(to) is some(slips) {
      window.has(to) and any from: Instant { @at(from) == slips and least <= to - from <= most }
    }
  } by {
    if @steps.first_where(step => step.leads_to(to, least, most) and result.at(to) == step.slips)
        is some(step) {
      prove @at(max(step.span.first, to - most)) == step.slips
    }
  }

  var reached = Costs {}
  for at, step in @steps {
    invariant every k in 0..at {
      every to: Instant {
        if window.has(to) and @steps[k].leads_to(to, least, most) {
          reached.at(to) is some(fewest) and fewest <= @steps[k].slips
        }
      }
    }

    invariant every to: Instant {
      if reached.at(to) is some(slips) {
        window.has(to) and any k in 0..at {
          @steps[k].leads_to(to, least, most) and @steps[k].slips == slips
        }
      }
    }

    if window.clip(step.span.first + least, step.span.last + most) is some(span) {
      reached.lower(Step { span, slips: step.slips })
    }
  }

  reached
}

spec fn Step.leads_to(self, to: Instant, least: Int, most: Int) -> Bool {
  @span.first + least <= to <= @span.last + most
}

// Whether all that's in reach from a span's start on is within it, and never gets cheaper.
spec fn Costs.only_rises_in(self, span: Span) -> Bool {
  every later: Instant {
    if @at(later) is some(dearer) {
      later <= span.last and every instant: Instant {
        if span.first <= instant <= later { @at(instant) is some(slips) and slips <= dearer }
      }
    }
  }
}

// Lowers the cost of a step's instants to its own. It has to start and end no sooner than those
// that came before it, so that whatever it undercuts is at the end of the list.
fn Costs.lower(edit self, step: Step) {
  proved require @only_rises_in(step.span)
  claim every instant: Instant {
    @at(instant)
      == if step.span.has(instant) {
        min((old self).at(instant) else step.slips, step.slips)
      } else {
        (old self).at(instant)
      }
  }

  prove every earlier in @steps {
    @at(earlier.span.last) == earlier.slips and earlier.span.last <= step.span.last
  }

  while @steps.last() is some(latest)
      and latest.slips > step.slips
      and latest.span.first >= step.span.first {
    invariant @steps.is_prefix_of(old @steps)
    invariant every k in @steps.size..old @steps.size {
      (old @steps)[k].slips > step.slips and (old @steps)[k].span.first >= step.span.first
    }

    _ = @steps.pop()
  }

  var from: Int = step.span.first
  if edit @steps.last() is some(latest) and latest.span.last >= from {
    if latest.slips > step.slips {
      latest.span.last = from - 1
    } else {
      from = latest.span.last + 1
    }
  }

  if step.span.clip(from, step.span.last) is some(span) { @push(Step { span, slips: step.slips }) }
}
