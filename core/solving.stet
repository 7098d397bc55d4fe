// The steps behind the package's four functions: run the searches, and write out what they find.

import zone { Zone }
import ./blame
import ./bounds
import ./completion { Completion }
import ./findings { Finding, Findings }
import ./history
import ./logbook { Logbook }
import ./narrowing
import ./problem { Problem }
import ./promises {
  all_stay_on_calendar, are_right, are_right_with_slips, are_within_limit, can_be_explained_at,
  can_begin_at, earliest_times, instant_of, is_extent, is_off_calendar, is_right,
  is_right_with_slips, is_same, offers_only_possible, stays_on_calendar,
}
import ./slips
import ./spans { Instant }
import ./timestamp { Timestamp }
import ./wall_clock { WallClock }

part solving_proof

// Tries the logbook as it's written, and then searches for slips. Neither search sees
// `second_clock`.
pub fn carry_on(book: Logbook, max_slips: Int, second_clock: Zone?) -> Findings fails Problem {
  claim never panics

  // It ends just as its steps do, which lets proved.stet compare two calls.
  claim if complete_as_written(book, second_clock) fails Problem(first) {
    fails Problem(problem) and identical(problem, first)
  }

  claim if complete_as_written(book, second_clock) returns some(_) { succeeds }
  claim if complete_as_written(book, second_clock) returns none
      and explain(book, max_slips) fails Problem(first) {
    fails Problem(problem) and identical(problem, first)
  }

  claim if complete_as_written(book, second_clock) returns none
      and explain(book, max_slips) returns found {
    if findings_on(
      book,
      found.clock.for_answers(second_clock),
      found.slips,
      found.times,
    ) fails Problem(first) {
      fails Problem(problem) and identical(problem, first)
    } else {
      succeeds
    }
  }

  claim if succeeds { history.is_fewest(book, result.slips) }
  claim if succeeds and result.slips == 0 {
    complete_as_written(book, second_clock) returns some(answers)
      and answers.size == result.answers.size
      and every record, answer in result.answers { is_same(answer, answers[record]) }
  }

  claim if succeeds and result.slips > 0 {
    are_right_with_slips(book, second_clock else book.clock, result.slips, result.answers)
  }

  proof history.fits_as_written(book)
  if complete_as_written(book, second_clock) is some(answers) {
    return Findings { slips: 0, answers: answers.map(answer => findings.without_doubt(answer)) }
  }

  slips.Explained { slips, clock, times } = explain(book, max_slips)
  Findings { slips, answers: findings_on(book, clock.for_answers(second_clock), slips, times) }
}

// Finds the fewest slips in a logbook that doesn't fit, or else says where its contradiction is.
fn explain(book: Logbook, max_slips: Int) -> slips.Explained fails Problem {
  proved require book.is_well_formed()
    and bounds.is_impossible(book)
    and history.needs_more_than(book, 0)

  found = if max_slips > 0 { slips.explain(book, min(max_slips, book.records.size)) } else { none }
  found else fail :contradiction(blame.run_with_place(book))
}

// Gives each record's times under the explanations as they're written on `clock`.
fn findings_on(
  book: Logbook,
  clock: WallClock,
  slips: Size,
  all_times: [slips.Times],
) -> List<Finding> fails Problem {
  proved require slips > 0 and all_times.size == book.records.size
  proved require every record, times in all_times {
    times.are_exact(book, slips, record, clock.period)
  }

  claim never panics
  claim if fails {
    fails :too_many_alternatives(_) and book.max_alternatives is not none
  }

  claim if succeeds { are_right_with_slips(book, clock.zone, slips, result) }
  claim if succeeds {
    every record, answer in result {
      (answer is :suspect(_)) == (all_times[record].wrong.spans.size > 0)
    }
  }

  var answers = List<Finding>()
  for record, times in all_times {
    // Each answer is settled by its own record's times.
    invariant every i, answer in answers { is_right_with_slips(book, clock.zone, slips, i, answer) }

    answer = findings.finding_of(clock, book.records[record], times)
    proof finding_is_right(book, clock.zone, slips, record, answer, times, clock.period)
    if answer is not :certain(_) and logbook.is_too_many(book, answer.readings().size) {
      fail :too_many_alternatives(record)
    }

    answers.push(answer)
  }

  answers
}

// Returns none if there's a contradiction, since it can take far longer to say where that is.
pub fn complete_as_written(book: Logbook, second_clock: Zone?) -> List<Completion>? fails Problem {
  claim never panics
  claim never fails :contradiction(_)
  claim if fails :no_such_record(record) { book.is_stray_anchor(record) }
  claim if fails :no_such_gap(record) { book.is_stray_gap(record) }
  claim if fails :open_start { not book.records.is_empty() and not book.has_start() }
  claim if fails :open_end {
    not book.records.is_empty() and book.has_start() and not book.has_end()
  }

  claim if fails :too_many_alternatives(record) {
    book.max_alternatives is not none and (second_clock is not none or book.is_over_limit(record))
  }

  claim if succeeds {
    book.has_no_strays() and (book.records.is_empty() or book.has_start() and book.has_end())
  }

  claim if succeeds and result is none { book.is_well_formed() and bounds.is_impossible(book) }
  claim if succeeds and result is some(answers) {
    are_right(book, second_clock else book.clock, answers)
  }

  if book.records.is_empty() and book.anchors.is_empty() and book.gaps_before.is_empty() {
    return []
  }

  // With no records, any anchor or gap is for one that isn't there.
  prove not book.records.is_empty() or not book.has_no_strays() by {
    if book.anchors.first() is some(anchor) {
      prove not book.records.is_empty() or book.is_stray_anchor(anchor.record)
    } else if book.gaps_before.keys().first() is some(record) {
      prove not book.records.is_empty() or book.is_stray_gap(record)
    }
  }

  narrowing.Narrowed { clock, sets } = try narrowing.narrow(book)
  completions_on(book, clock.for_answers(second_clock), sets)
}

// Gives each record's possible instants as they're written on `clock`.
fn completions_on(book: Logbook, clock: WallClock, sets: [spans.SpanSet]) -> List<Completion>
    fails Problem {
  proved require sets.size == book.records.size
  proved require narrowing.keep_every_fit(book, sets) and narrowing.are_all_possible(book, sets)
  proved require every set in sets { clock.period.holds_all(set.spans) }
  claim never panics
  claim if fails {
    fails :too_many_alternatives(record)
      and book.max_alternatives is not none
      and (not identical(clock.zone, book.clock) or book.is_over_limit(record))
  }

  claim if succeeds { are_right(book, clock.zone, result) }

  var answers = List<Completion>()
  for record, set in sets {
    answer = completion.completion_of(clock, book.records[record], set)

    // Without this step, the proof is only found by a long search.
    proof completion_is_right(book, clock.zone, record, answer, set)

    // A span is more than one reading if the clocks change in it.
    if answer is :ambiguous(readings) and logbook.is_too_many(book, readings.size) {
      proof readings_are_over_limit(book, clock.zone, record, answer)
      fail :too_many_alternatives(record)
    }

    answers.push(answer)
  }

  proof earliest_times_fit(book, clock.zone, answers)
  answers
}
