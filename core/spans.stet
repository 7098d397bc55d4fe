// Stretches of time, and sets of them. Sets keep the search quick however finely time is measured.

import time

// Microseconds since 1970, in the years 0 to 9999.
pub type Instant = Int where first_instant <= it <= last_instant

pub const first_instant = time.min_millis * 1000
pub const last_instant = time.max_millis * 1000 + 999

// The time from one instant to another, which is negative if the second is earlier.
pub type Distance = Int where -(1 << 60) <= it <= 1 << 60

// Both ends are included.
pub data Span { first: Instant, last: Instant } where first <= last

pub const calendar = Span { first: first_instant, last: last_instant }

pub fn Span.has(self, instant: Int) -> Bool { @first <= instant <= @last }

pub spec fn Span.holds_all(self, spans: [Span]) -> Bool {
  every span in spans { @first <= span.first and span.last <= @last }
}

// Returns the part of this span that's between two times, if there is any.
pub fn Span.clip(self, from: Int, to: Int) -> Span? {
  first = max(@first, from)
  last = min(@last, to)
  if first <= last { Span { first, last } } else { none }
}

pub type SpanSet { pub readonly spans: List<Span> = [] }
  // The spans are in order, and no two overlap or touch.
  claim every j in 0..@spans.size {
    every i in 0..j { @spans[i].last + 1 < @spans[j].first }
  }

pub spec fn SpanSet.has(self, instant: Instant) -> Bool { covers(@spans, instant) }

// Whether the set has this instant, and not the one before it.
pub spec fn SpanSet.starts_at(self, instant: Int) -> Bool {
  calendar.first <= instant <= calendar.last
    and @has(instant)
    and (instant == calendar.first or not @has(instant - 1))
}

pub spec fn covers(spans: [Span], instant: Instant) -> Bool {
  any span in spans { span.has(instant) }
}

pub fn SpanSet.new() -> SpanSet { SpanSet {} }

pub fn SpanSet.of(span: Span) -> SpanSet {
  claim every instant: Instant { result.has(instant) == span.has(instant) }

  SpanSet { spans: [span] }
}

// Returns the span from the set's first instant to its last.
pub fn SpanSet.hull(self) -> Span? {
  claim (result is none) == @spans.is_empty()
  claim if result is some(hull) {
    @has(hull.first) and @has(hull.last) and every instant: Instant {
      if @has(instant) { hull.has(instant) }
    }
  }

  Span { first: (try @spans.first()).first, last: (try @spans.last()).last }
}

// Spans have to be added in the order of their starts.
pub fn SpanSet.add(edit self, span: Span) {
  require @spans.is_empty() or @spans[@spans.size - 1].first <= span.first
  claim every instant: Instant {
    @has(instant) == ((old self).has(instant) or span.has(instant))
  }

  if edit @spans.last() is some(latest) and span.first <= latest.last + 1 {
    latest.last = max(latest.last, span.last)
  } else {
    @spans.push(span)
  }
}

// Returns the instants in `window` that are from `least` to `most` after one of this set's.
pub fn SpanSet.reach(self, least: Distance, most: Distance, window: Span) -> SpanSet {
  require least <= most
  claim every to: Instant {
    result.has(to) == (window.has(to) and @reaches(least, most, to))
  } by {
    reach_by_spans(self, least, most, to)
  }

  var reached = SpanSet.new()
  for span in @spans {
    if window.clip(span.first + least, span.last + most) is some(part) { reached.add(part) }
  }

  reached
}

pub spec fn SpanSet.reaches(self, least: Int, most: Int, to: Instant) -> Bool {
  any from: Instant { @has(from) and least <= to - from <= most }
}

spec fn spans_reach(spans: [Span], least: Int, most: Int, to: Instant) -> Bool {
  any span in spans { span.first + least <= to <= span.last + most }
}

proof fn reach_by_spans(set: SpanSet, least: Int, most: Int, to: Instant) {
  require least <= most
  claim set.reaches(least, most, to) == spans_reach(set.spans, least, most, to)

  if set.spans.first_where(span => span.first + least <= to <= span.last + most) is some(span) {
    prove set.has(max(span.first, to - most))
  }
}

pub fn SpanSet.intersection(self, other: SpanSet) -> SpanSet {
  claim never panics
  claim every instant: Instant {
    result.has(instant) == (@has(instant) and other.has(instant))
  }

  var common = SpanSet.new(), i: Size = 0, j: Size = 0
  while i < @spans.size and j < other.spans.size {
    // Whatever both sets have is either found already, or in spans that neither has passed.
    invariant i <= @spans.size and j <= other.spans.size
    invariant every instant: Instant {
      (@has(instant) and other.has(instant))
        == (common.has(instant)
          or covers(@spans[i..], instant) and covers(other.spans[j..], instant))
    }

    invariant every span in common.spans {
      (i == @spans.size or span.first <= @spans[i].first)
        or (j == other.spans.size or span.first <= other.spans[j].first)
    }

    ours = @spans[i]
    theirs = other.spans[j]
    if ours.clip(theirs.first, theirs.last) is some(part) { common.add(part) }
    if ours.last < theirs.last { i += 1 } else { j += 1 }
  }

  common
}

pub proof fn is_within(set: SpanSet, period: Span) {
  require every instant: Instant {
    if set.has(instant) { period.has(instant) }
  }

  claim period.holds_all(set.spans)
}
