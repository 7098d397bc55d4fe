// Why the answers that the steps write out keep the promises.

part of solving

proof fn earliest_times_fit(book: Logbook, clock: Zone, answers: [Completion]) {
  require answers.size == book.records.size
  require every record, answer in answers { is_right(book, clock, record, answer) }
  claim book.fits(earliest_times(answers))

  times = earliest_times(answers)
  logbook.earliest_instants_fit(book, times)
}

proof fn completion_is_right(
  book: Logbook,
  clock: Zone,
  record: Int,
  answer: Completion,
  set: spans.SpanSet,
) {
  require 0 <= record < book.records.size
  require completion.describes(answer, clock, book.records[record], set)
  require every instant: Instant { set.has(instant) == book.can_be_at(record, instant) }
  claim is_right(book, clock, record, answer)

  prove every reading in answer.readings() {
    can_begin_at(book, clock, record, instant_of(reading.earliest))
  } by {
    own_clock_only_ticks_at_breaks(book, record, instant_of(reading.earliest))
  }
}

proof fn own_clock_only_ticks_at_breaks(book: Logbook, record: Int, instant: Instant) {
  require 0 <= record < book.records.size and book.can_be_at(record, instant)
  claim if timestamp.ticks_at(book.clock, book.records[record], instant) {
    book.has_break_before(record, instant)
  }

  if timestamp.has_day_or_time(book.records[record])
      and not book.has_break_before(record, instant) {
    timestamp.steady_times_read_alike(book.clock, book.records[record], instant - 1, instant)
  }
}

proof fn readings_are_over_limit(book: Logbook, clock: Zone, record: Int, answer: Completion) {
  require is_right(book, clock, record, answer) and not are_within_limit(book, answer.readings())
  claim if identical(clock, book.clock) { book.is_over_limit(record) }

  starts = answer.readings().map(reading => instant_of(reading.earliest))
  prove every times: List<Instant> {
    if book.fits(times) { book.run_fits(0, record, times) }
  }

  prove if identical(clock, book.clock) { book.are_starts(record, starts) }
}

proof fn finding_is_right(
  book: Logbook,
  clock: Zone,
  slips: Int,
  record: Int,
  answer: Finding,
  times: slips.Times,
  period: spans.Span,
) {
  require slips > 0
  require 0 <= record < book.records.size and times.are_exact(book, slips, record, period)
  require findings.describes(answer, clock, book.records[record], times)
  claim is_right_with_slips(book, clock, slips, record, answer)

  prove every reading in answer.readings() {
    offers_only_possible(book, clock, slips, record, reading)
  }
}

pub proof fn answer_is_off_calendar(book: Logbook, clock: Zone, record: Int, answer: Completion) {
  require is_right(book, clock, record, answer) and not all_stay_on_calendar(answer.readings())
  claim not identical(clock, book.clock) and any instant: Instant {
    book.can_be_at(record, instant) and is_off_calendar(clock, instant)
  }
}

pub proof fn finding_is_off_calendar(
  book: Logbook,
  clock: Zone,
  slips: Int,
  record: Int,
  answer: Finding,
) {
  require history.is_fewest(book, slips) and not findings.is_all_on_calendar(answer)
  require every reading in answer.readings() {
    offers_only_possible(book, clock, slips, record, reading)
  }

  require answer is not :suspect(suspect) or is_extent(book, clock, slips, record, suspect.if_wrong)

  claim not identical(clock, book.clock) and any instant: Instant {
    is_off_calendar(clock, instant) and can_be_explained_at(book, record, instant)
  }

  own_clock_is_on_calendar(book, record)
  prove every reading in answer.readings() {
    is_written_from(book, clock, record, reading.earliest)
      and is_written_from(book, clock, record, reading.latest)
  }
}

spec fn is_written_from(book: Logbook, clock: Zone, record: Int, stamp: Timestamp) -> Bool {
  can_be_explained_at(book, record, instant_of(stamp))
    and stays_on_calendar(stamp) != is_off_calendar(clock, instant_of(stamp))
}

proof fn own_clock_is_on_calendar(book: Logbook, record: Int) {
  claim every instant: Instant {
    if can_be_explained_at(book, record, instant) { not is_off_calendar(book.clock, instant) }
  }
}

// The search is the same on any clock, so only the limit on readings can tell two clocks apart.
pub proof fn carrying_on_fails_alike(book: Logbook, max_slips: Int, clock: Zone, problem: Problem) {
  require problem is not :too_many_alternatives(_) or identical(clock, book.clock)
  claim (carry_on(book, max_slips, clock) fails Problem(theirs) and identical(theirs, problem))
    == (carry_on(book, max_slips, none) fails Problem(own) and identical(own, problem))

  prove (complete_as_written(book, clock) fails Problem(theirs) and identical(theirs, problem))
    == (complete_as_written(book, none) fails Problem(own) and identical(own, problem))
  prove (complete_as_written(book, clock) returns none)
    == (complete_as_written(book, none) returns none)

  if complete_as_written(book, none) returns none { history.fits_as_written(book) }
}
