// What the claims mean by slips and explanations. Nothing here runs.

import ./logbook { Logbook }
import ./partial { Partial }
import ./spans { Instant, Span }
import ./wall_clock { shows }

// When one record happened, and whether it's left blank. A history has one for each record.
pub data Entry { instant: Instant, is_blank: Bool }

// Whether the logbook fits at a history's times, with no more than so many records left blank. If
// that's the fewest that will do, those records are an explanation.
pub spec fn fits(book: Logbook, max_slips: Int, history: [Entry]) -> Bool {
  part_fits(book, Part { from: 0, until: history.size }, history)
    and blanks_before(history, history.size) <= max_slips
}

// The part of a logbook from record `from` until just before record `until`.
pub spec data Part { from: Int, until: Int }

// Only looks at a part's records, and the gaps between them.
pub spec fn part_fits(book: Logbook, part: Part, history: [Entry]) -> Bool {
  history.size == book.records.size
    and (every i in 0..history.size {
      if part.from <= i < part.until { suits(book, i, history[i]) }
    })
    and every i in 1..history.size {
      if part.from < i < part.until {
        book.limits_before(i).allows(history[i].instant - history[i - 1].instant)
      }
    }
}

// A record that's left blank keeps its anchors.
pub spec fn suits(book: Logbook, record: Int, entry: Entry) -> Bool {
  book.records.get(record) is some(written)
    and shows(book.clock, if entry.is_blank { Partial {} } else { written }, entry.instant)
    and book.anchors_allow(record, entry.instant)
}

pub spec fn blanks_before(history: [Entry], record: Int) -> Int {
  claim 0 <= result <= max(record, 0)
  decreases record

  if record <= 0 { return 0 }
  blanks_before(history, record - 1)
    + (if history.get(record - 1)?.is_blank == true { 1 } else { 0 })
}

pub spec fn blanks_from(history: [Entry], record: Int) -> Int {
  blanks_before(history, history.size) - blanks_before(history, record)
}

pub spec fn needs_more_than(book: Logbook, max_slips: Int) -> Bool {
  every history: List<Entry> { not fits(book, max_slips, history) }
}

pub spec fn is_fewest(book: Logbook, slips: Int) -> Bool {
  not needs_more_than(book, slips) and needs_more_than(book, slips - 1)
}

// Whether some explanation leaves a record out, and lets it be at this instant.
pub spec fn can_be_right_at(book: Logbook, slips: Int, record: Int, instant: Instant) -> Bool {
  any history: List<Entry> {
    fits(book, slips, history) and history.get(record) == Entry { instant, is_blank: false }
  }
}

// Whether some explanation has a record, and lets it be at this instant.
pub spec fn can_be_wrong_at(book: Logbook, slips: Int, record: Int, instant: Instant) -> Bool {
  any history: List<Entry> {
    fits(book, slips, history) and history.get(record) == Entry { instant, is_blank: true }
  }
}

// Whether the windows leave out no history that's within `max_slips`.
pub spec fn lose_nothing(book: Logbook, max_slips: Int, windows: [Span]) -> Bool {
  windows.size == book.records.size and every history: List<Entry> {
    if fits(book, max_slips, history) {
      every i in 0..history.size { windows[i].has(history[i].instant) }
    }
  }
}

// Whether a part fits by itself with no more than so many slips, and one record at this instant.
pub spec fn part_can_have(
  book: Logbook,
  part: Part,
  max_slips: Int,
  record: Int,
  instant: Instant,
) -> Bool {
  any history: List<Entry> { part_has(book, part, max_slips, record, instant, history) }
}

spec fn part_has(
  book: Logbook,
  part: Part,
  max_slips: Int,
  record: Int,
  instant: Instant,
  history: [Entry],
) -> Bool {
  part_fits(book, part, history)
    and blanks_before(history, part.until) - blanks_before(history, part.from) <= max_slips
    and 0 <= record < history.size
    and history[record].instant == instant
}

pub spec fn slips_at(book: Logbook, record: Int, instant: Instant) -> Int {
  if book.records.get(record) is some(written) and shows(book.clock, written, instant) {
    0
  } else {
    1
  }
}

// A record that the clock doesn't show at its time has to be one of the blanks.
pub proof fn counts_record(book: Logbook, max_slips: Int, history: [Entry], record: Int) {
  require fits(book, max_slips, history) and 0 <= record < history.size
  claim blanks_before(history, record) + slips_at(book, record, history[record].instant)
    <= blanks_before(history, record + 1)
}

pub proof fn one_record_fits(book: Logbook, record: Int, instant: Instant) {
  require suits(book, record, Entry { instant, is_blank: true })
  claim part_can_have(
    book,
    Part { from: record, until: record + 1 },
    slips_at(book, record, instant),
    record,
    instant,
  )

  slips = slips_at(book, record, instant)
  history = book.records.map(_ => Entry { instant, is_blank: slips == 1 })
  prove part_has(book, Part { from: record, until: record + 1 }, slips, record, instant, history)
}

// Two parts that meet make one, if the gap between them is allowed.
pub proof fn parts_join(
  book: Logbook,
  whole: Part,
  cut: Int,
  earlier: Instant,
  max_before: Int,
  later: Instant,
  max_after: Int,
) {
  require 0 <= whole.from < cut < whole.until <= book.records.size
  require part_can_have(book, Part { from: whole.from, until: cut }, max_before, cut - 1, earlier)
  require part_can_have(book, Part { from: cut, until: whole.until }, max_after, cut, later)
  require book.limits_before(cut).allows(later - earlier)
  claim part_can_have(book, whole, max_before + max_after, cut - 1, earlier)
  claim part_can_have(book, whole, max_before + max_after, cut, later)

  max_slips = max_before + max_after
  prove every start: List<Entry> {
    every end: List<Entry> {
      if part_has(book, Part { from: whole.from, until: cut }, max_before, cut - 1, earlier, start)
          and part_has(book, Part { from: cut, until: whole.until }, max_after, cut, later, end) {
        part_can_have(book, whole, max_slips, cut - 1, earlier)
          and part_can_have(book, whole, max_slips, cut, later)
      }
    }
  } by {
    joined = start[..cut] + end[cut..]
    same_blanks(joined, end, cut, whole.until)
  }
}

proof fn same_blanks(a: [Entry], b: [Entry], from: Int, until: Int) {
  require 0 <= from <= until <= a.size and a.size == b.size
  require every i in from..until { a[i].is_blank == b[i].is_blank }
  claim blanks_before(a, until) - blanks_before(a, from)
    == blanks_before(b, until) - blanks_before(b, from)
  decreases until

  if from < until { same_blanks(a, b, from, until - 1) }
}

// An explanation has just the records that the clock doesn't show at their times.
pub proof fn no_blank_is_spare(book: Logbook, slips: Int, history: [Entry], record: Int) {
  require needs_more_than(book, slips - 1)
    and fits(book, slips, history)
    and 0 <= record < history.size
  claim history[record].is_blank == (slips_at(book, record, history[record].instant) == 1)

  if history[record].is_blank and slips_at(book, record, history[record].instant) == 0 {
    kept = history.with_item_at(record, Entry { instant: history[record].instant, is_blank: false })
    same_blanks(history, kept, 0, record)
    same_blanks(history, kept, record + 1, history.size)
  }
}

// A history with no slips is a list of times that fits.
pub proof fn fits_as_written(book: Logbook) {
  claim needs_more_than(book, 0) == every times: List<Instant> { not book.fits(times) }

  prove every times: List<Instant> {
    if book.fits(times) { not needs_more_than(book, 0) }
  } by {
    history = times.map(instant => Entry { instant, is_blank: false })
    none_blank(history, history.size)
    prove fits(book, 0, history)
  }

  prove every history: List<Entry> {
    if fits(book, 0, history) {
      any times: List<Instant> { book.fits(times) }
    }
  } by {
    none_blank(history, history.size)
    prove book.fits(history.map(entry => entry.instant))
  }
}

proof fn none_blank(history: [Entry], until: Int) {
  require 0 <= until <= history.size
  claim (blanks_before(history, until) == 0) == every i in 0..until { not history[i].is_blank }
  decreases until

  if until > 0 { none_blank(history, until - 1) }
}

// A history's times would fit if every record were left blank.
pub proof fn times_fit_when_blank(book: Logbook) {
  claim every history: List<Entry> {
    if part_fits(book, Part { from: 0, until: history.size }, history) {
      any times: List<Instant> {
        book.fits_when_blank(times)
          and every i in 0..history.size { times[i] == history[i].instant }
      }
    }
  } by {
    prove book.fits_when_blank(history.map(entry => entry.instant))
  }
}
