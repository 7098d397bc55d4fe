// Recovers missing years, dates, morning or afternoon, and repeated clock hours from the order of
// records and a few known moments. Fill in a Logbook, and pass it to `complete`, or to
// `complete_with_slips` if some of its records may be wrong.
// `complete_on` and `complete_with_slips_on` give the answers on a second clock.

pub module

import zone { Zone }
import ./core/blame
import ./core/bounds
import ./core/completion
import ./core/findings
import ./core/history { can_be_right_at, can_be_wrong_at }
import ./core/logbook
import ./core/narrowing
import ./core/partial
import ./core/problem
import ./core/slips
import ./core/spans
import ./core/timestamp { precision_of, timestamp_at }
import ./core/wall_clock { WallClock }

// What goes in.
pub type Logbook = logbook.Logbook
pub type Partial = partial.Partial
pub type Hour12 = partial.Hour12
pub type YearOfCentury = partial.YearOfCentury
pub type Fraction = partial.Fraction
pub type Millisecond = partial.Millisecond
pub type Microsecond = partial.Microsecond
pub type HalfDay = partial.HalfDay
pub type Weekday = partial.Weekday
pub type Anchor = logbook.Anchor
pub type Gap = logbook.Gap
pub type Allowance = Int where it >= 0

// What comes out.
pub type Completion = completion.Completion
pub type Alternatives = completion.Alternatives
pub type Reading = completion.Reading
pub type Timestamp = timestamp.Timestamp
pub type Precision = timestamp.Precision
pub type Findings = findings.Findings
pub type Finding = findings.Finding
pub type Suspect = findings.Suspect
pub type Extent = findings.Extent
pub type Problem = problem.Problem
pub type OffCalendar = problem.OffCalendar
pub type Run = problem.Run
pub type Hint = problem.Hint

// How the claims count time.
pub type Instant = spans.Instant

// Returns each record's full time if only one is possible, and otherwise all of its alternatives.
// The answers are in the order of the records.
pub fn complete(book: Logbook) -> List<Completion> fails Problem {
  claim never panics
  claim terminates

  // Each refusal is for the reason that it gives.
  claim if fails :contradiction(run) { bounds.is_impossible(book) and blame.is_to_blame(book, run) }
  claim if fails :contradiction(run) { blame.has_its_place(book, run) }
  claim if fails :no_such_record(record) { book.is_stray_anchor(record) }
  claim if fails :no_such_gap(record) { book.is_stray_gap(record) }
  claim if fails :open_start { not book.records.is_empty() and not book.has_start() }
  claim if fails :open_end { not book.records.is_empty() and not book.has_end() }
  claim if fails :too_many_alternatives(record) { book.is_over_limit(record) }

  // No anchor or gap is ignored, and no end of the logbook is guessed.
  claim if succeeds or fails :contradiction(_) {
    book.has_no_strays() and (book.records.is_empty() or book.has_start() and book.has_end())
  }

  claim if succeeds { result.size == book.records.size }
  claim if succeeds {
    every record, answer in result { is_right(book, book.clock, record, answer) }
  }

  // A record that has a day or a time of day is only offered full times, and never a range.
  claim if succeeds {
    every record, answer in result { has_no_needless_range(book, record, answer.readings()) }
  }

  claim if succeeds {
    every answer in result { is_within_limit(book, answer) }
  }

  // Taking each record's earliest time keeps the order, and every other limit too.
  claim if succeeds { book.fits(earliest_times(result)) }

  complete_as_written(book, none) else fail :contradiction(blame.run_with_place(book))
}

// Like `complete`, but gives the answers on `clock`. The records are still read on the logbook's
// own. A record is certain if it can only be written one way on `clock`, so a date may become two.
pub fn complete_on(book: Logbook, clock: Zone) -> List<Completion> fails Problem | OffCalendar {
  claim never panics
  claim terminates
  claim if fails :too_many_alternatives(_) { book.max_alternatives is not none }
  claim if fails OffCalendar { record } {
    not identical(clock, book.clock) and any instant: Instant {
      book.can_be_at(record, instant) and is_off_calendar(clock, instant)
    }
  }

  claim if succeeds { are_right(book, clock, result) }
  claim if succeeds {
    every answer in result { all_have_dates(answer.readings()) }
  }

  answers =
    complete_as_written(book, clock) else fail Problem.contradiction(blame.run_with_place(book))
  if answers.find_where(answer => not completion.are_on_calendar(answer.readings()))
      is some(record) {
    proof answer_is_off_calendar(book, clock, record, answers[record])
    fail OffCalendar { record }
  }

  answers
}

// Like `complete`, but carries on past up to `max_slips` records whose written parts are wrong. It
// takes as few to be wrong as it can, so the answers are wrong if there were really more.
pub fn complete_with_slips(book: Logbook, max_slips: Allowance) -> Findings fails Problem {
  claim never panics
  claim terminates

  // Each refusal is for the reason that it gives.
  claim if fails :contradiction(run) {
    history.needs_more_than(book, max_slips)
      and blame.is_to_blame(book, run)
      and blame.has_its_place(book, run)
  }

  claim if fails :no_such_record(record) { book.is_stray_anchor(record) }
  claim if fails :no_such_gap(record) { book.is_stray_gap(record) }
  claim if fails :too_many_alternatives(_) { book.max_alternatives is not none }
  claim if fails :open_start {
    not book.records.is_empty() and not book.has_start()
      or needs_search(book, max_slips) and not book.anchors_limit_start()
  }

  claim if fails :open_end {
    not book.records.is_empty() and not book.has_end()
      or needs_search(book, max_slips)
        and book.anchors_limit_start()
        and not book.anchors_limit_end()
  }

  // No anchor or gap is ignored, and no end rests on a year that may be a slip.
  claim if succeeds or fails :contradiction(_) {
    book.has_no_strays()
      and (not needs_search(book, max_slips)
        or book.anchors_limit_start() and book.anchors_limit_end())
  }

  claim if succeeds {
    result.slips <= max_slips and history.is_fewest(book, result.slips)
  }

  claim if succeeds { result.answers.size == book.records.size }

  // A logbook that fits gets the answers that `complete` gives it.
  claim if succeeds and result.slips == 0 {
    complete(book) returns answers
      and every record, answer in result.answers { is_same(answer, answers[record]) }
  }

  claim if succeeds and result.slips > 0 {
    every record, answer in result.answers {
      is_right_with_slips(book, book.clock, result.slips, record, answer)
    }
  }

  claim if succeeds and result.slips > 0 {
    every answer in result.answers { is_finding_within_limit(book, answer) }
  }

  carry_on(book, max_slips, none)
}

// Like `complete_with_slips`, but gives the answers on `clock`, as `complete_on` does.
pub fn complete_with_slips_on(book: Logbook, max_slips: Allowance, clock: Zone) -> Findings
    fails Problem | OffCalendar {
  claim never panics
  claim terminates
  claim if fails :too_many_alternatives(_) { book.max_alternatives is not none }
  claim if fails OffCalendar { record } {
    not identical(clock, book.clock) and any instant: Instant {
      is_off_calendar(clock, instant) and can_be_explained_at(book, record, instant)
    }
  }

  claim if succeeds {
    result.slips <= max_slips
      and history.is_fewest(book, result.slips)
      and result.answers.size == book.records.size
      and every answer in result.answers {
        all_have_dates(answer.readings())
          and (answer is not :suspect(Suspect { if_wrong, .. })
            or has_date(if_wrong.earliest) and has_date(if_wrong.latest))
      }
  }

  claim if succeeds and result.slips == 0 {
    complete_on(book, clock) returns answers
      and every record, answer in result.answers { is_same(answer, answers[record]) }
  }

  claim if succeeds and result.slips > 0 {
    are_right_with_slips(book, clock, result.slips, result.answers)
  }

  found = carry_on(book, max_slips, clock)
  if found.answers.find_where(answer => not findings.is_all_on_calendar(answer)) is some(record) {
    proof finding_is_off_calendar(book, clock, found.slips, record, found.answers[record])
    fail OffCalendar { record }
  }

  found
}

// Tries the logbook as it's written, and then searches for slips. Neither search sees `second`.
fn carry_on(book: Logbook, max_slips: Allowance, second: Zone?) -> Findings fails Problem {
  claim never panics

  // It ends just as its steps do, which lets proved.stet compare two calls.
  claim if complete_as_written(book, second) fails Problem(first) {
    fails Problem(problem) and identical(problem, first)
  }

  claim if complete_as_written(book, second) returns some(_) { succeeds }
  claim if complete_as_written(book, second) returns none
      and explain(book, max_slips) fails Problem(first) {
    fails Problem(problem) and identical(problem, first)
  }

  claim if complete_as_written(book, second) returns none
      and explain(book, max_slips) returns found {
    if findings_on(book, found.clock.for_answers(second), found.slips, found.times) fails Problem(
      first
    ) {
      fails Problem(problem) and identical(problem, first)
    } else {
      succeeds
    }
  }

  claim if succeeds { history.is_fewest(book, result.slips) }
  claim if succeeds and result.slips == 0 {
    complete_as_written(book, second) returns some(answers)
      and answers.size == result.answers.size
      and every record, answer in result.answers { is_same(answer, answers[record]) }
  }

  claim if succeeds and result.slips > 0 {
    are_right_with_slips(book, second else book.clock, result.slips, result.answers)
  }

  proof history.fits_as_written(book)
  if complete_as_written(book, second) is some(answers) {
    return Findings { slips: 0, answers: answers.map(answer => findings.without_doubt(answer)) }
  }

  slips.Explained { slips: count, clock, times } = explain(book, max_slips)
  Findings { slips: count, answers: findings_on(book, clock.for_answers(second), count, times) }
}

// Finds the fewest slips in a logbook that doesn't fit, or else says where its contradiction is.
fn explain(book: Logbook, max_slips: Allowance) -> slips.Explained fails Problem {
  proved require book.is_well_formed()
    and bounds.is_impossible(book)
    and history.needs_more_than(book, 0)

  found = if max_slips > 0 { slips.explain(book, min(max_slips, book.records.size)) } else { none }
  found else fail :contradiction(blame.run_with_place(book))
}

// Gives each record's times under the explanations as they're written on `clock`.
fn findings_on(
  book: Logbook,
  clock: WallClock,
  count: Size,
  all_times: [slips.Times],
) -> List<Finding> fails Problem {
  proved require all_times.size == book.records.size
  proved require every record, times in all_times {
    times.are_exact(book, count, record, clock.period)
  }

  claim never panics
  claim if fails {
    fails :too_many_alternatives(_) and book.max_alternatives is not none
  }

  claim if succeeds { are_right_with_slips(book, clock.zone, count, result) }
  claim if succeeds {
    every record, answer in result {
      (answer is :suspect(_)) == (all_times[record].wrong.spans.size > 0)
    }
  }

  var answers = List<Finding>()
  for record, times in all_times {
    // Each answer is settled by its own record's times.
    invariant every i, answer in answers { is_right_with_slips(book, clock.zone, count, i, answer) }

    answer = findings.finding_of(clock, book.records[record], times)
    proof finding_is_right(book, clock.zone, count, record, answer, times, clock.period)
    if answer is not :certain(_) and logbook.is_too_many(book, answer.readings().size) {
      fail :too_many_alternatives(record)
    }

    answers.push(answer)
  }

  answers
}

// Returns none if there's a contradiction, since it can take far longer to say where that is.
fn complete_as_written(book: Logbook, second: Zone?) -> List<Completion>? fails Problem {
  claim never panics
  claim never fails :contradiction(_)
  claim if fails :no_such_record(record) { book.is_stray_anchor(record) }
  claim if fails :no_such_gap(record) { book.is_stray_gap(record) }
  claim if fails :open_start { not book.records.is_empty() and not book.has_start() }
  claim if fails :open_end {
    not book.records.is_empty() and book.has_start() and not book.has_end()
  }

  claim if fails :too_many_alternatives(record) {
    book.max_alternatives is not none and (second is not none or book.is_over_limit(record))
  }

  claim if succeeds {
    book.has_no_strays() and (book.records.is_empty() or book.has_start() and book.has_end())
  }

  claim if succeeds and result is none { book.is_well_formed() and bounds.is_impossible(book) }
  claim if succeeds and result is some(answers) { are_right(book, second else book.clock, answers) }

  if book.records.is_empty() and book.anchors.is_empty() and book.gaps_before.is_empty() {
    return []
  }

  // With no records, any anchor or gap is for one that isn't there.
  prove not book.records.is_empty() or not book.has_no_strays() by {
    if book.anchors.first() is some(anchor) {
      prove not book.records.is_empty() or book.is_stray_anchor(anchor.record)
    } else if book.gaps_before.keys().first() is some(record) {
      prove not book.records.is_empty() or book.is_stray_gap(record)
    }
  }

  narrowing.Narrowed { clock, sets } = try narrowing.narrow(book)
  completions_on(book, clock.for_answers(second), sets)
}

// Gives each record's possible instants as they're written on `clock`.
fn completions_on(book: Logbook, clock: WallClock, sets: [spans.SpanSet]) -> List<Completion>
    fails Problem {
  proved require sets.size == book.records.size
  proved require narrowing.keep_every_fit(book, sets) and narrowing.are_all_possible(book, sets)
  proved require every set in sets { clock.period.holds_all(set.spans) }
  claim never panics
  claim if fails {
    fails :too_many_alternatives(record)
      and book.max_alternatives is not none
      and (not identical(clock.zone, book.clock) or book.is_over_limit(record))
  }

  claim if succeeds { are_right(book, clock.zone, result) }

  var answers = List<Completion>()
  for record, set in sets {
    // Each answer is settled by its own record's set.
    invariant answers.size == record
    invariant every i, answer in answers { is_right(book, clock.zone, i, answer) }
    invariant every i, answer in answers { has_no_needless_range(book, i, answer.readings()) }
    invariant every answer in answers { is_within_limit(book, answer) }

    answer = completion.completion_of(clock, book.records[record], set)

    // Without this step, the proof is only found by a long search.
    proof completion_is_right(book, clock.zone, record, answer, set)

    // A span is more than one reading if the clocks change in it.
    if answer is :ambiguous(readings) and logbook.is_too_many(book, readings.size) {
      proof readings_are_over_limit(book, clock.zone, record, answer)
      fail :too_many_alternatives(record)
    }

    answers.push(answer)
  }

  proof earliest_times_fit(book, clock.zone, answers)
  answers
}

spec fn are_right(book: Logbook, clock: Zone, answers: [Completion]) -> Bool {
  answers.size == book.records.size
    and book.fits(earliest_times(answers))
    and (every record, answer in answers { is_right(book, clock, record, answer) })
    and (every record, answer in answers { has_no_needless_range(book, record, answer.readings()) })
    and every answer in answers { is_within_limit(book, answer) }
}

// What's possible goes by the logbook's own clock, and how it's written goes by `clock`.
spec fn is_right(book: Logbook, clock: Zone, record: Int, answer: Completion) -> Bool {
  readings = answer.readings()

  // Each time that's offered is possible, so it agrees with the written parts and the anchors.
  (every reading in readings {
    is_possible(book, clock, record, reading.earliest)
      and is_possible(book, clock, record, reading.latest)
      and reading.earliest.moment <= reading.latest.moment
  })
    // That goes for what's between a reading's ends too.
    and (every reading in readings { offers_only_possible(book, clock, record, reading) })
    // One time isn't offered twice in a row.
    and (every i in 1..readings.size {
      not readings[i - 1].earliest.is_written_like(readings[i].latest)
        or is_range(readings[i - 1])
        or is_range(readings[i])
    })
    // A range isn't cut in two for no reason.
    and (every reading in readings {
      can_begin_at(book, clock, record, instant_of(reading.earliest))
    })
    // They're in order, and don't overlap.
    and (every j in 0..readings.size {
      every i in 0..j { readings[i].latest.moment < readings[j].earliest.moment }
    })
    // No possible time is left out.
    and (every instant: Instant {
      if book.can_be_at(record, instant) {
        any reading in readings { reading.has(instant) }
      }
    })
    // It's certain exactly when all the possible times are written the same way.
    and (answer is :certain(_)) == every instant: Instant {
      if book.can_be_at(record, instant) {
        readings[0].earliest.is_written_like(written_at(book, clock, record, instant))
      }
    }
}

// A reading begins just after an impossible instant, or at a clock change. Only on a second clock
// may it also begin with a new date or time.
spec fn can_begin_at(book: Logbook, clock: Zone, record: Int, instant: Instant) -> Bool {
  instant == spans.first_instant
    or not book.can_be_at(record, instant - 1)
    or wall_clock.changes_at(clock, instant)
    or not identical(clock, book.clock)
      and timestamp.ticks_at(clock, book.records.get(record) else Partial {}, instant)
}

spec fn is_possible(book: Logbook, clock: Zone, record: Int, stamp: Timestamp) -> Bool {
  instant = stamp.moment.micros()
  spans.calendar.has(instant)
    and book.can_be_at(record, instant)
    and stamp == written_at(book, clock, record, instant)
}

// A range offers every instant in it, so they all have to be possible. Any other reading offers one
// written time, so it can't stand for a possible time that's written another way.
spec fn offers_only_possible(book: Logbook, clock: Zone, record: Int, reading: Reading) -> Bool {
  every instant: Instant {
    if reading.has(instant) {
      if is_range(reading) {
        book.can_be_at(record, instant)
      } else {
        not book.can_be_at(record, instant)
          or reading.earliest.is_written_like(written_at(book, clock, record, instant))
      }
    }
  }
}

spec fn has_no_needless_range(book: Logbook, record: Int, readings: [Reading]) -> Bool {
  not timestamp.has_day_or_time(book.records.get(record) else Partial {})
    or every reading in readings { not is_range(reading) }
}

spec fn is_within_limit(book: Logbook, answer: Completion) -> Bool {
  book.max_alternatives is not some(limit)
    or answer is not :ambiguous(readings)
    or readings.size <= limit
}

spec fn is_range(reading: Reading) -> Bool { not reading.earliest.is_written_like(reading.latest) }

spec fn written_at(book: Logbook, clock: Zone, record: Int, instant: Instant) -> Timestamp {
  timestamp_at(clock, precision_of(book.records.get(record) else Partial {}), instant)
}

// Whether a timestamp is in the years 0 to 9999 on its own clock.
spec fn has_date(stamp: Timestamp) -> Bool {
  spans.calendar.has(stamp.moment.micros() + stamp.offset_seconds * 1_000_000)
}

spec fn all_have_dates(readings: [Reading]) -> Bool {
  every reading in readings { has_date(reading.earliest) and has_date(reading.latest) }
}

spec fn is_off_calendar(clock: Zone, instant: Instant) -> Bool {
  not spans.calendar.has(instant + wall_clock.offset_seconds_at(clock, instant) * 1_000_000)
}

// Whether a record can be at this instant as the logbook is written, or under some explanation.
spec fn can_be_explained_at(book: Logbook, record: Int, instant: Instant) -> Bool {
  book.can_be_at(record, instant) or any count: Int {
    history.is_fewest(book, count)
      and (can_be_right_at(book, count, record, instant)
        or can_be_wrong_at(book, count, record, instant))
  }
}

spec fn needs_search(book: Logbook, max_slips: Int) -> Bool {
  max_slips > 0 and bounds.is_impossible(book)
}

spec fn is_same(finding: Finding, answer: Completion) -> Bool {
  match finding {
    :certain(reading) => answer == :certain(reading)
    :ambiguous(readings) => answer == :ambiguous(readings)
    :suspect(_) => false
  }
}

spec fn are_right_with_slips(book: Logbook, clock: Zone, count: Int, answers: [Finding]) -> Bool {
  answers.size == book.records.size
    and (every record, answer in answers {
      is_right_with_slips(book, clock, count, record, answer)
    })
    and every answer in answers { is_finding_within_limit(book, answer) }
}

// Like `is_right`, but over all the explanations, which have `count` records each.
spec fn is_right_with_slips(
  book: Logbook,
  clock: Zone,
  count: Int,
  record: Int,
  answer: Finding,
) -> Bool {
  readings = answer.readings()

  // It's a suspect exactly when some explanation has it.
  (answer is :suspect(_))
      == (any instant: Instant { can_be_wrong_at(book, count, record, instant) })
    and (answer is not :suspect(suspect) or is_extent(book, clock, count, record, suspect.if_wrong))
    // Each reading is possible under an explanation that leaves the record as it's written.
    and (every reading in readings { is_explained(book, clock, count, record, reading) })
    // A record that has a day or a time of day is only offered full times.
    and has_no_needless_range(book, record, readings)
    // They're in order, and don't overlap.
    and (every j in 0..readings.size {
      every i in 0..j { readings[i].latest.moment < readings[j].earliest.moment }
    })
    // No time that an explanation allows is left out.
    and (every instant: Instant {
      if can_be_right_at(book, count, record, instant) {
        any reading in readings { reading.has(instant) }
      }
    })
    // Any other record is certain exactly when all those times are written the same way.
    and (answer is :suspect(_)
      or (answer is :certain(_)) == every instant: Instant {
        if can_be_right_at(book, count, record, instant) {
          readings[0].earliest.is_written_like(written_at(book, clock, record, instant))
        }
      })
}

// Both ends are possible. So is all of a range, and any other reading is only one written time.
spec fn is_explained(
  book: Logbook,
  clock: Zone,
  count: Int,
  record: Int,
  reading: Reading,
) -> Bool {
  (first, last) = (instant_of(reading.earliest), instant_of(reading.latest))

  first <= last
    and can_be_right_at(book, count, record, first)
    and can_be_right_at(book, count, record, last)
    and reading.earliest == written_at(book, clock, record, first)
    and reading.latest == written_at(book, clock, record, last)
    and every instant: Instant {
      if reading.has(instant) {
        if can_be_right_at(book, count, record, instant) {
          is_range(reading)
            or reading.earliest.is_written_like(written_at(book, clock, record, instant))
        } else {
          not is_range(reading)
        }
      }
    }
}

// Whether these are the earliest and the latest moment under the explanations that have the record.
spec fn is_extent(book: Logbook, clock: Zone, count: Int, record: Int, extent: Extent) -> Bool {
  (first, last) = (instant_of(extent.earliest), instant_of(extent.latest))

  can_be_wrong_at(book, count, record, first)
    and can_be_wrong_at(book, count, record, last)
    and extent.earliest == timestamp_at(clock, :microsecond, first)
    and extent.latest == timestamp_at(clock, :microsecond, last)
    and every instant: Instant {
      if can_be_wrong_at(book, count, record, instant) { first <= instant <= last }
    }
}

spec fn is_finding_within_limit(book: Logbook, answer: Finding) -> Bool {
  book.max_alternatives is not some(limit)
    or answer is :certain(_)
    or answer.readings().size <= limit
}

spec fn earliest_times(answers: [Completion]) -> [Instant] {
  answers.map(answer => instant_of(answer.earliest()))
}

spec fn instant_of(stamp: Timestamp) -> Instant { Instant.of(stamp.moment.micros()) else 0 }

proof fn earliest_times_fit(book: Logbook, clock: Zone, answers: [Completion]) {
  require answers.size == book.records.size
  require every record, answer in answers { is_right(book, clock, record, answer) }
  claim book.fits(earliest_times(answers))

  times = earliest_times(answers)
  logbook.earliest_instants_fit(book, times)
}

proof fn completion_is_right(
  book: Logbook,
  clock: Zone,
  record: Int,
  answer: Completion,
  set: spans.SpanSet,
) {
  require 0 <= record < book.records.size
  require completion.describes(answer, clock, book.records[record], set)
  require every instant: Instant { set.has(instant) == book.can_be_at(record, instant) }
  claim is_right(book, clock, record, answer)
    and has_no_needless_range(book, record, answer.readings())

  prove every reading in answer.readings() {
    can_begin_at(book, clock, record, instant_of(reading.earliest))
  } by {
    own_clock_only_ticks_at_breaks(book, record, instant_of(reading.earliest))
  }
}

proof fn own_clock_only_ticks_at_breaks(book: Logbook, record: Int, instant: Instant) {
  require 0 <= record < book.records.size and book.can_be_at(record, instant)
  claim if timestamp.ticks_at(book.clock, book.records[record], instant) {
    book.has_break_before(record, instant)
  }

  if timestamp.has_day_or_time(book.records[record])
      and not book.has_break_before(record, instant) {
    timestamp.steady_times_read_alike(book.clock, book.records[record], instant - 1, instant)
  }
}

proof fn readings_are_over_limit(book: Logbook, clock: Zone, record: Int, answer: Completion) {
  require is_right(book, clock, record, answer) and not is_within_limit(book, answer)
  claim if identical(clock, book.clock) { book.is_over_limit(record) }

  starts = answer.readings().map(reading => instant_of(reading.earliest))
  prove every times: List<Instant> {
    if book.fits(times) { book.run_fits(0, record, times) }
  }

  prove if identical(clock, book.clock) { book.are_starts(record, starts) }
}

proof fn finding_is_right(
  book: Logbook,
  clock: Zone,
  count: Int,
  record: Int,
  answer: Finding,
  times: slips.Times,
  period: spans.Span,
) {
  require 0 <= record < book.records.size and times.are_exact(book, count, record, period)
  require findings.describes(answer, clock, book.records[record], times)
  claim is_right_with_slips(book, clock, count, record, answer)

  prove every reading in answer.readings() { is_explained(book, clock, count, record, reading) }
}

proof fn answer_is_off_calendar(book: Logbook, clock: Zone, record: Int, answer: Completion) {
  require is_right(book, clock, record, answer) and not all_have_dates(answer.readings())
  claim not identical(clock, book.clock) and any instant: Instant {
    book.can_be_at(record, instant) and is_off_calendar(clock, instant)
  }
}

proof fn finding_is_off_calendar(
  book: Logbook,
  clock: Zone,
  count: Int,
  record: Int,
  answer: Finding,
) {
  require history.is_fewest(book, count) and not findings.is_all_on_calendar(answer)
  require is_right_with_slips(book, clock, count, record, answer)
    or answer is not :suspect(_) and every reading in answer.readings() {
      is_possible(book, clock, record, reading.earliest)
        and is_possible(book, clock, record, reading.latest)
    }

  claim not identical(clock, book.clock) and any instant: Instant {
    is_off_calendar(clock, instant) and can_be_explained_at(book, record, instant)
  }

  own_clock_is_on_calendar(book, record)
  prove every reading in answer.readings() {
    is_written_from(book, clock, record, reading.earliest)
      and is_written_from(book, clock, record, reading.latest)
  }
}

spec fn is_written_from(book: Logbook, clock: Zone, record: Int, stamp: Timestamp) -> Bool {
  can_be_explained_at(book, record, instant_of(stamp))
    and has_date(stamp) != is_off_calendar(clock, instant_of(stamp))
}

proof fn own_clock_is_on_calendar(book: Logbook, record: Int) {
  claim every instant: Instant {
    if can_be_explained_at(book, record, instant) { not is_off_calendar(book.clock, instant) }
  }
}

// The search is the same on any clock, so only the limit on readings can tell two clocks apart.
internal proof fn carrying_on_fails_alike(
  book: Logbook,
  max_slips: Allowance,
  clock: Zone,
  problem: Problem,
) {
  require problem is not :too_many_alternatives(_) or identical(clock, book.clock)
  claim (carry_on(book, max_slips, clock) fails Problem(theirs) and identical(theirs, problem))
    == (carry_on(book, max_slips, none) fails Problem(own) and identical(own, problem))

  prove (complete_as_written(book, clock) fails Problem(theirs) and identical(theirs, problem))
    == (complete_as_written(book, none) fails Problem(own) and identical(own, problem))
  prove (complete_as_written(book, clock) returns none)
    == (complete_as_written(book, none) returns none)

  if complete_as_written(book, none) returns none { history.fits_as_written(book) }
}
