// Instants and spans for the tests of core/, written in UTC to the minute.

import /core/spans { Instant, Span }
import ./times { at }

pub fn instant_at(text: Str) -> Instant { at("{text}:00Z").micros() }

// The end isn't included.
pub fn span(from: Str, until: Str) -> Span {
  Span { first: instant_at(from), last: instant_at(until) - 1 }
}
