// Recovers missing years, dates, morning or afternoon, and repeated clock hours from the order of
// records and a few known moments. Fill in a Logbook, and pass it to `complete`.

pub module

import ./core/blame
import ./core/bounds
import ./core/completion
import ./core/logbook
import ./core/narrowing
import ./core/partial
import ./core/problem
import ./core/spans
import ./core/timestamp { precision_of, timestamp_at }
import ./core/wall_clock { WallClock }

// What goes in.
pub type Logbook = logbook.Logbook
pub type Partial = partial.Partial
pub type Hour12 = partial.Hour12
pub type YearOfCentury = partial.YearOfCentury
pub type Fraction = partial.Fraction
pub type Millisecond = partial.Millisecond
pub type Microsecond = partial.Microsecond
pub type HalfDay = partial.HalfDay
pub type Weekday = partial.Weekday
pub type Anchor = logbook.Anchor
pub type Gap = logbook.Gap

// What comes out.
pub type Completion = completion.Completion
pub type Alternatives = completion.Alternatives
pub type Reading = completion.Reading
pub type Timestamp = timestamp.Timestamp
pub type Precision = timestamp.Precision
pub type Problem = problem.Problem
pub type Run = problem.Run

// How the claims count time.
pub type Instant = spans.Instant

// Returns each record's full time if only one is possible, and otherwise all of its alternatives.
// The answers are in the order of the records.
pub fn complete(book: Logbook) -> List<Completion> fails Problem {
  claim if fails :contradiction(_) { bounds.is_impossible(book) }
  claim if succeeds { result.size == book.records.size }
  claim if succeeds {
    every record, answer in result { is_right(book, record, answer) }
  }

  // Taking each record's earliest time keeps the order, and every other limit too.
  claim if succeeds { book.fits(earliest_times(result)) }

  if book.records.is_empty() and book.anchors.is_empty() and book.gaps_before.is_empty() {
    return []
  }

  known = bounds.find(book)
  clock = WallClock.new(book.clock, known.period)
  sets = narrowing.possible_instants(book, clock, known.windows)
    else fail :contradiction(blame.conflicting_run(book))

  var answers = List<Completion>()
  for record, set in sets {
    invariant answers.size == record
    invariant every i, answer in answers { is_right(book, i, answer) }

    answers.push(completion.completion_of(clock, precision_of(book.records[record]), set))
  }

  proof earliest_times_fit(book, answers)
  answers
}

spec fn is_right(book: Logbook, record: Int, answer: Completion) -> Bool {
  readings = answer.readings()

  // Each time that's offered is possible, so it agrees with the written parts and the anchors.
  (every reading in readings {
    is_possible(book, record, reading.earliest)
      and is_possible(book, record, reading.latest)
      and reading.earliest.moment <= reading.latest.moment
  })
    // They're in order, and don't overlap.
    and (every j in 0..readings.size {
      every i in 0..j { readings[i].latest.moment < readings[j].earliest.moment }
    })
    // No possible time is left out.
    and (every instant: Instant {
      if book.can_be_at(record, instant) {
        any reading in readings { reading.has(instant) }
      }
    })
    // It's certain exactly when all the possible times are written the same way.
    and (answer is :certain(_)) == every instant: Instant {
      if book.can_be_at(record, instant) {
        readings[0].earliest.is_written_like(written_at(book, record, instant))
      }
    }
}

spec fn is_possible(book: Logbook, record: Int, stamp: Timestamp) -> Bool {
  instant = stamp.moment.micros()
  spans.calendar.has(instant)
    and book.can_be_at(record, instant)
    and stamp == written_at(book, record, instant)
}

spec fn written_at(book: Logbook, record: Int, instant: Instant) -> Timestamp {
  timestamp_at(book.clock, precision_of(book.records.get(record) else Partial {}), instant)
}

spec fn earliest_times(answers: [Completion]) -> [Instant] {
  answers.map(answer => Instant.of(answer.earliest().moment.micros()) else 0)
}

proof fn earliest_times_fit(book: Logbook, answers: [Completion]) {
  require answers.size == book.records.size
  require every record, answer in answers { is_right(book, record, answer) }
  claim book.fits(earliest_times(answers))

  times = earliest_times(answers)
  logbook.earliest_instants_fit(book, times)
}
