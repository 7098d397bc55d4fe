// How many slips it takes to put a record at each instant. It's to the search for slips what a
// SpanSet is to the plain one.

import ./spans { Distance, Instant, Span, SpanSet, calendar }

pub data Step { span: Span, slips: Size }

// An instant that's in no step is out of reach.
pub type Costs { pub readonly steps: List<Step> = [] }
  // The steps are in order, and no two overlap.
  claim every j in 0..@steps.size {
    every i in 0..j { @steps[i].span.last < @steps[j].span.first }
  }

// Each of the set's instants costs nothing.
pub fn Costs.of(set: SpanSet) -> Costs {
  Costs { steps: set.spans.map(span => Step { span, slips: 0 }) }
}

// Each of the set's instants costs nothing, and every other costs one slip.
pub fn Costs.one_outside(set: SpanSet) -> Costs {
  var costs = Costs {}, next: Int = calendar.first
  for span in set.spans {
    if calendar.clip(next, span.first - 1) is some(hole) {
      costs.push(Step { span: hole, slips: 1 })
    }

    costs.push(Step { span, slips: 0 })
    next = span.last + 1
  }

  if calendar.clip(next, calendar.last) is some(rest) { costs.push(Step { span: rest, slips: 1 }) }
  costs
}

fn Costs.push(edit self, step: Step) {
  if edit @steps.last() is some(latest)
      and latest.slips == step.slips
      and latest.span.last + 1 == step.span.first {
    latest.span.last = step.span.last
  } else {
    @steps.push(step)
  }
}

// Returns the instants that are in reach, and cost at least so much.
pub fn Costs.instants(self, at_least: Size = 0) -> SpanSet {
  var set = SpanSet.new()
  for step in @steps {
    if step.slips >= at_least { set.add(step.span) }
  }

  set
}

pub fn Costs.fewest(self) -> Size? { @steps.min_by(step => step.slips)?.slips }

// Adds the two costs of each instant, and leaves it out if that's over the budget.
pub fn Costs.plus(self, other: Costs, budget: Size) -> Costs {
  var sum = Costs {}, i: Size = 0, j: Size = 0
  while i < @steps.size and j < other.steps.size {
    ours = @steps[i]
    theirs = other.steps[j]
    slips = ours.slips + theirs.slips
    if slips <= budget and ours.span.clip(theirs.span.first, theirs.span.last) is some(span) {
      sum.push(Step { span, slips })
    }

    if ours.span.last < theirs.span.last { i += 1 } else { j += 1 }
  }

  sum
}

// Gives each instant in `window` the least cost of any that it's from `least` to `most` after.
pub fn Costs.reach(self, least: Distance, most: Distance, window: Span) -> Costs {
  require least <= most

  var reached = Costs {}
  for step in @steps {
    if window.clip(step.span.first + least, step.span.last + most) is some(span) {
      reached.lower(Step { span, slips: step.slips })
    }
  }

  reached
}

// Lowers the cost of a step's instants to its own. It has to start and end no sooner than those
// that came before it, so that whatever it undercuts is at the end of the list.
fn Costs.lower(edit self, step: Step) {
  while @steps.last() is some(latest)
      and latest.slips > step.slips
      and latest.span.first >= step.span.first {
    _ = @steps.pop()
  }

  var from: Int = step.span.first
  if edit @steps.last() is some(latest) and latest.span.last >= from {
    if latest.slips > step.slips {
      latest.span.last = from - 1
    } else {
      from = latest.span.last + 1
    }
  }

  if step.span.clip(from, step.span.last) is some(span) { @push(Step { span, slips: step.slips }) }
}
