// Recovers missing years, dates, morning or afternoon, and repeated clock hours from the order of
// records and a few known moments. Fill in a Logbook, and pass it to `complete`, or to
// `complete_with_slips` if some of its records may be wrong.
// `complete_on` and `complete_with_slips_on` give the answers on a second clock.
//
// core/promises.stet defines what the claims mean by a right answer.

pub module

import zone { Zone }
import ./core/blame
import ./core/bounds
import ./core/completion
import ./core/findings
import ./core/history
import ./core/logbook
import ./core/partial
import ./core/problem
import ./core/promises {
  all_stay_on_calendar, are_right, are_right_with_slips, can_be_explained_at, is_off_calendar,
  is_same, needs_search, stays_on_calendar,
}
import ./core/solving
import ./core/spans
import ./core/timestamp

// What goes in.
pub type Logbook = logbook.Logbook
pub type Partial = partial.Partial
pub type Hour12 = partial.Hour12
pub type YearOfCentury = partial.YearOfCentury
pub type Fraction = partial.Fraction
pub type Millisecond = partial.Millisecond
pub type Microsecond = partial.Microsecond
pub type HalfDay = partial.HalfDay
pub type Weekday = partial.Weekday
pub type Anchor = logbook.Anchor
pub type Gap = logbook.Gap
pub type Allowance = Int where it >= 0

// What comes out.
pub type Completion = completion.Completion
pub type Alternatives = completion.Alternatives
pub type Reading = completion.Reading
pub type Timestamp = timestamp.Timestamp
pub type Precision = timestamp.Precision
pub type Findings = findings.Findings
pub type Finding = findings.Finding
pub type Suspect = findings.Suspect
pub type Extent = findings.Extent
pub type Problem = problem.Problem
pub type OffCalendar = problem.OffCalendar
pub type Run = problem.Run
pub type Hint = problem.Place  // Where a Run keeps its place.

// How the claims count time.
pub type Instant = spans.Instant

// Returns each record's full time if only one is possible, and otherwise all of its alternatives.
// The answers are in the order of the records.
pub fn complete(book: Logbook) -> List<Completion> fails Problem {
  claim never panics
  claim terminates

  // Each refusal is for the reason that it gives.
  claim if fails :contradiction(run) { bounds.is_impossible(book) and blame.is_to_blame(book, run) }
  claim if fails :contradiction(run) { blame.has_its_place(book, run) }
  claim if fails :no_such_record(record) { book.is_stray_anchor(record) }
  claim if fails :no_such_gap(record) { book.is_stray_gap(record) }
  claim if fails :open_start { not book.records.is_empty() and not book.has_start() }
  claim if fails :open_end { not book.records.is_empty() and not book.has_end() }
  claim if fails :too_many_alternatives(record) { book.is_over_limit(record) }

  // No anchor or gap is ignored, and no end of the logbook is guessed.
  claim if succeeds or fails :contradiction(_) {
    book.has_no_strays() and (book.records.is_empty() or book.has_start() and book.has_end())
  }

  claim if succeeds { are_right(book, book.clock, result) }

  solving.complete_as_written(book, none) else fail :contradiction(blame.run_with_place(book))
}

// Like `complete`, but gives the answers on `clock`. The records are still read on the logbook's
// own. A record is certain if it can only be written one way on `clock`, so a date may become two.
pub fn complete_on(book: Logbook, clock: Zone) -> List<Completion> fails Problem | OffCalendar {
  claim never panics
  claim terminates
  claim if fails :too_many_alternatives(_) { book.max_alternatives is not none }
  claim if fails OffCalendar { record } {
    not identical(clock, book.clock) and any instant: Instant {
      book.can_be_at(record, instant) and is_off_calendar(clock, instant)
    }
  }

  claim if succeeds { are_right(book, clock, result) }
  claim if succeeds {
    every answer in result { all_stay_on_calendar(answer.readings()) }
  }

  answers = solving.complete_as_written(book, clock)
    else fail Problem.contradiction(blame.run_with_place(book))
  if answers.find_where(answer => not completion.are_on_calendar(answer.readings()))
      is some(record) {
    proof solving.answer_is_off_calendar(book, clock, record, answers[record])
    fail OffCalendar { record }
  }

  answers
}

// Like `complete`, but carries on past up to `max_slips` records whose written parts are wrong. It
// takes as few to be wrong as it can, so the answers are wrong if there were really more.
pub fn complete_with_slips(book: Logbook, max_slips: Allowance) -> Findings fails Problem {
  claim never panics
  claim terminates

  // Each refusal is for the reason that it gives.
  claim if fails :contradiction(run) {
    history.needs_more_than(book, max_slips)
      and blame.is_to_blame(book, run)
      and blame.has_its_place(book, run)
  }

  claim if fails :no_such_record(record) { book.is_stray_anchor(record) }
  claim if fails :no_such_gap(record) { book.is_stray_gap(record) }
  claim if fails :too_many_alternatives(_) { book.max_alternatives is not none }
  claim if fails :open_start {
    not book.records.is_empty() and not book.has_start()
      or needs_search(book, max_slips) and not book.anchors_limit_start()
  }

  claim if fails :open_end {
    not book.records.is_empty() and not book.has_end()
      or needs_search(book, max_slips)
        and book.anchors_limit_start()
        and not book.anchors_limit_end()
  }

  // No anchor or gap is ignored, and no end rests on a year that may be a slip.
  claim if succeeds or fails :contradiction(_) {
    book.has_no_strays()
      and (not needs_search(book, max_slips)
        or book.anchors_limit_start() and book.anchors_limit_end())
  }

  claim if succeeds {
    result.slips <= max_slips and history.is_fewest(book, result.slips)
  }

  claim if succeeds { result.answers.size == book.records.size }

  // A logbook that fits gets the answers that `complete` gives it.
  claim if succeeds and result.slips == 0 {
    complete(book) returns answers
      and every record, answer in result.answers { is_same(answer, answers[record]) }
  }

  claim if succeeds and result.slips > 0 {
    are_right_with_slips(book, book.clock, result.slips, result.answers)
  }

  solving.carry_on(book, max_slips, none)
}

// Like `complete_with_slips`, but gives the answers on `clock`, as `complete_on` does.
pub fn complete_with_slips_on(book: Logbook, max_slips: Allowance, clock: Zone) -> Findings
    fails Problem | OffCalendar {
  claim never panics
  claim terminates
  claim if fails :too_many_alternatives(_) { book.max_alternatives is not none }
  claim if fails OffCalendar { record } {
    not identical(clock, book.clock) and any instant: Instant {
      is_off_calendar(clock, instant) and can_be_explained_at(book, record, instant)
    }
  }

  claim if succeeds {
    result.slips <= max_slips
      and history.is_fewest(book, result.slips)
      and result.answers.size == book.records.size
      and every answer in result.answers {
        all_stay_on_calendar(answer.readings())
          and (answer is not :suspect(Suspect { if_wrong, .. })
            or stays_on_calendar(if_wrong.earliest) and stays_on_calendar(if_wrong.latest))
      }
  }

  claim if succeeds and result.slips == 0 {
    complete_on(book, clock) returns answers
      and every record, answer in result.answers { is_same(answer, answers[record]) }
  }

  claim if succeeds and result.slips > 0 {
    are_right_with_slips(book, clock, result.slips, result.answers)
  }

  found = solving.carry_on(book, max_slips, clock)
  if found.answers.find_where(answer => not findings.is_all_on_calendar(answer)) is some(record) {
    proof solving.finding_is_off_calendar(book, clock, found.slips, record, found.answers[record])
    fail OffCalendar { record }
  }

  found
}
