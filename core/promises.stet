// What makes an answer right, in the words of the claims in timestamps.stet. Nothing here runs.
//
// What's possible goes by the logbook's own clock, and how it's written goes by `clock`.

import zone { Zone }
import ./bounds
import ./completion { Completion, Reading }
import ./findings { Extent, Finding }
import ./history { can_be_right_at, can_be_wrong_at }
import ./logbook { Logbook }
import ./partial { Partial }
import ./spans { Instant }
import ./timestamp { Timestamp, precision_of, timestamp_at }
import ./wall_clock

// What every answer promises, with or without slips.

// `slips` is the number of records in each explanation, or 0 for a logbook that fits as it's
// written.
spec fn is_possible(book: Logbook, slips: Int, record: Int, instant: Instant) -> Bool {
  if slips == 0 {
    book.can_be_at(record, instant)
  } else {
    can_be_right_at(book, slips, record, instant)
  }
}

// Whether the readings have all of a record's possible times, and offer no others.
spec fn are_exact(
  book: Logbook,
  clock: Zone,
  slips: Int,
  record: Int,
  readings: [Reading],
) -> Bool {
  (every reading in readings { offers_only_possible(book, clock, slips, record, reading) })
    // No possible time is left out.
    and (every instant: Instant {
      if is_possible(book, slips, record, instant) {
        any reading in readings { reading.has(instant) }
      }
    })
    // They're in order, and don't overlap.
    and (every j in 0..readings.size {
      every i in 0..j { readings[i].latest.moment < readings[j].earliest.moment }
    })
    // A record that has a day or a time of day is only offered full times, and never a range.
    and (not timestamp.has_day_or_time(book.records.get(record) else Partial {})
      or every reading in readings { not is_range(reading) })
}

// Both ends are possible, so they agree with the written parts and the anchors. A range offers
// every instant in it, so they all have to be possible too. Any other reading offers one written
// time, so it can't stand for a possible time that's written another way.
pub spec fn offers_only_possible(
  book: Logbook,
  clock: Zone,
  slips: Int,
  record: Int,
  reading: Reading,
) -> Bool {
  (first, last) = (instant_of(reading.earliest), instant_of(reading.latest))

  first <= last
    and is_possible(book, slips, record, first)
    and is_possible(book, slips, record, last)
    and reading.earliest == written_at(book, clock, record, first)
    and reading.latest == written_at(book, clock, record, last)
    and every instant: Instant {
      if reading.has(instant) {
        if is_range(reading) {
          is_possible(book, slips, record, instant)
        } else {
          not is_possible(book, slips, record, instant)
            or reading.earliest.is_written_like(written_at(book, clock, record, instant))
        }
      }
    }
}

// A record is certain when all its possible times are written as its first reading is.
spec fn is_certain(book: Logbook, clock: Zone, slips: Int, record: Int, first: Reading) -> Bool {
  every instant: Instant {
    if is_possible(book, slips, record, instant) {
      first.earliest.is_written_like(written_at(book, clock, record, instant))
    }
  }
}

// This is asked of every answer that isn't certain.
pub spec fn are_within_limit(book: Logbook, readings: [Reading]) -> Bool {
  book.max_alternatives is not some(limit) or readings.size <= limit
}

spec fn is_range(reading: Reading) -> Bool { not reading.earliest.is_written_like(reading.latest) }

spec fn written_at(book: Logbook, clock: Zone, record: Int, instant: Instant) -> Timestamp {
  timestamp_at(clock, precision_of(book.records.get(record) else Partial {}), instant)
}

pub spec fn earliest_times(answers: [Completion]) -> [Instant] {
  answers.map(answer => instant_of(answer.earliest()))
}

pub spec fn instant_of(stamp: Timestamp) -> Instant { Instant.of(stamp.moment.micros()) else 0 }

// The answers for a logbook that fits as it's written.

pub spec fn are_right(book: Logbook, clock: Zone, answers: [Completion]) -> Bool {
  answers.size == book.records.size
    and (every record, answer in answers { is_right(book, clock, record, answer) })
    and (every answer in answers {
      answer is :certain(_) or are_within_limit(book, answer.readings())
    })
    // Only without slips: taking each record's earliest time keeps the order, and every other
    // limit.
    and book.fits(earliest_times(answers))
}

pub spec fn is_right(book: Logbook, clock: Zone, record: Int, answer: Completion) -> Bool {
  readings = answer.readings()

  are_exact(book, clock, 0, record, readings)
    and (answer is :certain(_)) == is_certain(book, clock, 0, record, readings[0])
    // Only without slips: one time isn't offered twice in a row, and a range isn't cut for no
    // reason.
    and (every i in 1..readings.size {
      not readings[i - 1].earliest.is_written_like(readings[i].latest)
        or is_range(readings[i - 1])
        or is_range(readings[i])
    })
    and every reading in readings {
      can_begin_at(book, clock, record, instant_of(reading.earliest))
    }
}

// A reading begins just after an impossible instant, or at a clock change. Only on a second clock
// may it also begin with a new date or time.
pub spec fn can_begin_at(book: Logbook, clock: Zone, record: Int, instant: Instant) -> Bool {
  instant == spans.first_instant
    or not book.can_be_at(record, instant - 1)
    or wall_clock.changes_at(clock, instant)
    or not identical(clock, book.clock)
      and timestamp.ticks_at(clock, book.records.get(record) else Partial {}, instant)
}

pub spec fn is_same(finding: Finding, answer: Completion) -> Bool {
  match finding {
    :certain(reading) => answer == :certain(reading)
    :ambiguous(readings) => answer == :ambiguous(readings)
    :suspect(_) => false
  }
}

// The answers for a logbook that needs slips.

pub spec fn needs_search(book: Logbook, max_slips: Int) -> Bool {
  max_slips > 0 and bounds.is_impossible(book)
}

pub spec fn are_right_with_slips(
  book: Logbook,
  clock: Zone,
  slips: Int,
  answers: [Finding],
) -> Bool {
  answers.size == book.records.size
    and (every record, answer in answers {
      is_right_with_slips(book, clock, slips, record, answer)
    })
    and every answer in answers {
      answer is :certain(_) or are_within_limit(book, answer.readings())
    }
}

pub spec fn is_right_with_slips(
  book: Logbook,
  clock: Zone,
  slips: Int,
  record: Int,
  answer: Finding,
) -> Bool {
  readings = answer.readings()

  are_exact(book, clock, slips, record, readings)
    and (answer is :suspect(_)
      or (answer is :certain(_)) == is_certain(book, clock, slips, record, readings[0]))
    // Only with slips: it's a suspect exactly when some explanation has it.
    and (answer is :suspect(_))
      == (any instant: Instant { can_be_wrong_at(book, slips, record, instant) })
    and (answer is not :suspect(suspect) or is_extent(book, clock, slips, record, suspect.if_wrong))
}

// Whether these are the earliest and the latest moment under the explanations that have the record.
pub spec fn is_extent(book: Logbook, clock: Zone, slips: Int, record: Int, extent: Extent) -> Bool {
  (first, last) = (instant_of(extent.earliest), instant_of(extent.latest))

  can_be_wrong_at(book, slips, record, first)
    and can_be_wrong_at(book, slips, record, last)
    and extent.earliest == timestamp_at(clock, :microsecond, first)
    and extent.latest == timestamp_at(clock, :microsecond, last)
    and every instant: Instant {
      if can_be_wrong_at(book, slips, record, instant) { first <= instant <= last }
    }
}

// The ends of the calendar, on a second clock.

// Whether a timestamp is in the years 0 to 9999 on its own clock.
pub spec fn stays_on_calendar(stamp: Timestamp) -> Bool {
  spans.calendar.has(stamp.moment.micros() + stamp.offset_seconds * 1_000_000)
}

pub spec fn all_stay_on_calendar(readings: [Reading]) -> Bool {
  every reading in readings {
    stays_on_calendar(reading.earliest) and stays_on_calendar(reading.latest)
  }
}

pub spec fn is_off_calendar(clock: Zone, instant: Instant) -> Bool {
  not spans.calendar.has(instant + wall_clock.offset_seconds_at(clock, instant) * 1_000_000)
}

// Whether a record can be at this instant as the logbook is written, or under some explanation.
pub spec fn can_be_explained_at(book: Logbook, record: Int, instant: Instant) -> Bool {
  book.can_be_at(record, instant) or any slips: Int {
    history.is_fewest(book, slips)
      and (can_be_right_at(book, slips, record, instant)
        or can_be_wrong_at(book, slips, record, instant))
  }
}
