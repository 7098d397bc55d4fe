// What makes an answer right, in the words of the claims in timestamps.stet. Nothing here runs.

import zone { Zone }
import ./bounds
import ./completion { Completion, Reading }
import ./findings { Extent, Finding }
import ./history { can_be_right_at, can_be_wrong_at }
import ./logbook { Logbook }
import ./partial { Partial }
import ./spans { Instant }
import ./timestamp { Timestamp, precision_of, timestamp_at }
import ./wall_clock

pub spec fn are_right(book: Logbook, clock: Zone, answers: [Completion]) -> Bool {
  answers.size == book.records.size
    and book.fits(earliest_times(answers))
    and (every record, answer in answers { is_right(book, clock, record, answer) })
    and (every record, answer in answers { has_no_needless_range(book, record, answer.readings()) })
    and every answer in answers { is_within_limit(book, answer) }
}

// What's possible goes by the logbook's own clock, and how it's written goes by `clock`.
pub spec fn is_right(book: Logbook, clock: Zone, record: Int, answer: Completion) -> Bool {
  readings = answer.readings()

  // Each time that's offered is possible, so it agrees with the written parts and the anchors.
  (every reading in readings {
    is_possible(book, clock, record, reading.earliest)
      and is_possible(book, clock, record, reading.latest)
      and reading.earliest.moment <= reading.latest.moment
  })
    // That goes for what's between a reading's ends too.
    and (every reading in readings { offers_only_possible(book, clock, record, reading) })
    // One time isn't offered twice in a row.
    and (every i in 1..readings.size {
      not readings[i - 1].earliest.is_written_like(readings[i].latest)
        or is_range(readings[i - 1])
        or is_range(readings[i])
    })
    // A range isn't cut in two for no reason.
    and (every reading in readings {
      can_begin_at(book, clock, record, instant_of(reading.earliest))
    })
    // They're in order, and don't overlap.
    and (every j in 0..readings.size {
      every i in 0..j { readings[i].latest.moment < readings[j].earliest.moment }
    })
    // No possible time is left out.
    and (every instant: Instant {
      if book.can_be_at(record, instant) {
        any reading in readings { reading.has(instant) }
      }
    })
    // It's certain exactly when all the possible times are written the same way.
    and (answer is :certain(_)) == every instant: Instant {
      if book.can_be_at(record, instant) {
        readings[0].earliest.is_written_like(written_at(book, clock, record, instant))
      }
    }
}

// A reading begins just after an impossible instant, or at a clock change. Only on a second clock
// may it also begin with a new date or time.
pub spec fn can_begin_at(book: Logbook, clock: Zone, record: Int, instant: Instant) -> Bool {
  instant == spans.first_instant
    or not book.can_be_at(record, instant - 1)
    or wall_clock.changes_at(clock, instant)
    or not identical(clock, book.clock)
      and timestamp.ticks_at(clock, book.records.get(record) else Partial {}, instant)
}

pub spec fn is_possible(book: Logbook, clock: Zone, record: Int, stamp: Timestamp) -> Bool {
  instant = stamp.moment.micros()
  spans.calendar.has(instant)
    and book.can_be_at(record, instant)
    and stamp == written_at(book, clock, record, instant)
}

// A range offers every instant in it, so they all have to be possible. Any other reading offers one
// written time, so it can't stand for a possible time that's written another way.
spec fn offers_only_possible(book: Logbook, clock: Zone, record: Int, reading: Reading) -> Bool {
  every instant: Instant {
    if reading.has(instant) {
      if is_range(reading) {
        book.can_be_at(record, instant)
      } else {
        not book.can_be_at(record, instant)
          or reading.earliest.is_written_like(written_at(book, clock, record, instant))
      }
    }
  }
}

pub spec fn has_no_needless_range(book: Logbook, record: Int, readings: [Reading]) -> Bool {
  not timestamp.has_day_or_time(book.records.get(record) else Partial {})
    or every reading in readings { not is_range(reading) }
}

pub spec fn is_within_limit(book: Logbook, answer: Completion) -> Bool {
  book.max_alternatives is not some(limit)
    or answer is not :ambiguous(readings)
    or readings.size <= limit
}

spec fn is_range(reading: Reading) -> Bool { not reading.earliest.is_written_like(reading.latest) }

spec fn written_at(book: Logbook, clock: Zone, record: Int, instant: Instant) -> Timestamp {
  timestamp_at(clock, precision_of(book.records.get(record) else Partial {}), instant)
}

// Whether a timestamp is in the years 0 to 9999 on its own clock.
pub spec fn has_date(stamp: Timestamp) -> Bool {
  spans.calendar.has(stamp.moment.micros() + stamp.offset_seconds * 1_000_000)
}

pub spec fn all_have_dates(readings: [Reading]) -> Bool {
  every reading in readings { has_date(reading.earliest) and has_date(reading.latest) }
}

pub spec fn is_off_calendar(clock: Zone, instant: Instant) -> Bool {
  not spans.calendar.has(instant + wall_clock.offset_seconds_at(clock, instant) * 1_000_000)
}

// Whether a record can be at this instant as the logbook is written, or under some explanation.
pub spec fn can_be_explained_at(book: Logbook, record: Int, instant: Instant) -> Bool {
  book.can_be_at(record, instant) or any count: Int {
    history.is_fewest(book, count)
      and (can_be_right_at(book, count, record, instant)
        or can_be_wrong_at(book, count, record, instant))
  }
}

pub spec fn needs_search(book: Logbook, max_slips: Int) -> Bool {
  max_slips > 0 and bounds.is_impossible(book)
}

pub spec fn is_same(finding: Finding, answer: Completion) -> Bool {
  match finding {
    :certain(reading) => answer == :certain(reading)
    :ambiguous(readings) => answer == :ambiguous(readings)
    :suspect(_) => false
  }
}

pub spec fn are_right_with_slips(
  book: Logbook,
  clock: Zone,
  count: Int,
  answers: [Finding],
) -> Bool {
  answers.size == book.records.size
    and (every record, answer in answers {
      is_right_with_slips(book, clock, count, record, answer)
    })
    and every answer in answers { is_finding_within_limit(book, answer) }
}

// Like `is_right`, but over all the explanations, which have `count` records each.
pub spec fn is_right_with_slips(
  book: Logbook,
  clock: Zone,
  count: Int,
  record: Int,
  answer: Finding,
) -> Bool {
  readings = answer.readings()

  // It's a suspect exactly when some explanation has it.
  (answer is :suspect(_))
      == (any instant: Instant { can_be_wrong_at(book, count, record, instant) })
    and (answer is not :suspect(suspect) or is_extent(book, clock, count, record, suspect.if_wrong))
    // Each reading is possible under an explanation that leaves the record as it's written.
    and (every reading in readings { is_explained(book, clock, count, record, reading) })
    // A record that has a day or a time of day is only offered full times.
    and has_no_needless_range(book, record, readings)
    // They're in order, and don't overlap.
    and (every j in 0..readings.size {
      every i in 0..j { readings[i].latest.moment < readings[j].earliest.moment }
    })
    // No time that an explanation allows is left out.
    and (every instant: Instant {
      if can_be_right_at(book, count, record, instant) {
        any reading in readings { reading.has(instant) }
      }
    })
    // Any other record is certain exactly when all those times are written the same way.
    and (answer is :suspect(_)
      or (answer is :certain(_)) == every instant: Instant {
        if can_be_right_at(book, count, record, instant) {
          readings[0].earliest.is_written_like(written_at(book, clock, record, instant))
        }
      })
}

// Both ends are possible. So is all of a range, and any other reading is only one written time.
pub spec fn is_explained(
  book: Logbook,
  clock: Zone,
  count: Int,
  record: Int,
  reading: Reading,
) -> Bool {
  (first, last) = (instant_of(reading.earliest), instant_of(reading.latest))

  first <= last
    and can_be_right_at(book, count, record, first)
    and can_be_right_at(book, count, record, last)
    and reading.earliest == written_at(book, clock, record, first)
    and reading.latest == written_at(book, clock, record, last)
    and every instant: Instant {
      if reading.has(instant) {
        if can_be_right_at(book, count, record, instant) {
          is_range(reading)
            or reading.earliest.is_written_like(written_at(book, clock, record, instant))
        } else {
          not is_range(reading)
        }
      }
    }
}

// Whether these are the earliest and the latest moment under the explanations that have the record.
spec fn is_extent(book: Logbook, clock: Zone, count: Int, record: Int, extent: Extent) -> Bool {
  (first, last) = (instant_of(extent.earliest), instant_of(extent.latest))

  can_be_wrong_at(book, count, record, first)
    and can_be_wrong_at(book, count, record, last)
    and extent.earliest == timestamp_at(clock, :microsecond, first)
    and extent.latest == timestamp_at(clock, :microsecond, last)
    and every instant: Instant {
      if can_be_wrong_at(book, count, record, instant) { first <= instant <= last }
    }
}

pub spec fn is_finding_within_limit(book: Logbook, answer: Finding) -> Bool {
  book.max_alternatives is not some(limit)
    or answer is :certain(_)
    or answer.readings().size <= limit
}

pub spec fn earliest_times(answers: [Completion]) -> [Instant] {
  answers.map(answer => instant_of(answer.earliest()))
}

pub spec fn instant_of(stamp: Timestamp) -> Instant { Instant.of(stamp.moment.micros()) else 0 }
