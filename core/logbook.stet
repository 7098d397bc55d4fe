// What the caller knows. The words that the claims use for it are in this module's parts, of which
// logbook/fit.stet comes first.

import zone { Zone }
import ./partial { Partial }
import ./spans { Distance, Instant, Span }
import ./wall_clock { changes_at, shows }

part logbook/fit, logbook/loose_fit, logbook/well_formed, logbook/alternatives, logbook/periods

pub data Logbook {
  records: List<Partial>,  // In the order in which they happened.
  clock: Zone,             // The table of changes to the clock that the times were read from.
  anchors: List<Anchor> = [],
  gap: Gap = Gap {},                   // The limits between each record and the next.
  gaps_before: Map<Int, Gap> = Map(),  // Takes the place of `gap` just before these records.

  // Gives up if one record has more alternatives than this at any point in the search. Loose
  // anchors or gaps can leave enough to fill memory, so set it for input that you don't control.
  max_alternatives: Size? = none,
}

// What's known about when one record happened. Records count from 0, and both ends are included.
pub data Anchor { record: Int, earliest: Moment? = none, latest: Moment? = none }

pub fn Anchor.at(record: Int, moment: Moment) -> Anchor {
  Anchor { record, earliest: moment, latest: moment }
}

// Limits on the time that really passed between two records. Both are included.
pub data Gap { min: Duration = 0s, max: Duration? = none }
  where 0s <= min and (max is not some(longest) or min <= longest)

// This is longer than the calendar, so it's the same as having no limit.
pub const forever = 1 << 60

internal fn Gap.least(self) -> Distance { @min.micros() }

internal fn Gap.most(self) -> Distance {
  if @max is some(longest) { longest.micros() } else { forever }
}

// Returns the part of `window` that can come this gap after some time in `earlier`.
internal fn Gap.after(self, earlier: Span, window: Span) -> Span? {
  window.clip(earlier.first + @least(), earlier.last + @most())
}

// Returns the part of `window` that can come this gap before some time in `later`.
internal fn Gap.before(self, later: Span, window: Span) -> Span? {
  window.clip(later.first - @most(), later.last - @least())
}

pub fn Logbook.gap_before(self, record: Int) -> Gap {
  claim result == @limits_before(record)

  @gaps_before.get(record) else @gap
}

// Returns the logbook with all its written parts left blank but the years, and no limit to search.
internal fn Logbook.with_only_years(self) -> Logbook {
  claim every times: List<Instant> { result.fits(times) == @roughly_fits(times) }
  claim if @is_well_formed() { result.is_well_formed() }
  claim result.records.size == @records.size and result.max_alternatives is none

  records = @records.map(record => Partial { year: record.year })
  Logbook { ..self, records, max_alternatives: none }
}

// Returns the logbook with nothing written in any record, and no limit to search.
internal fn Logbook.left_blank(self) -> Logbook {
  claim every times: List<Instant> { result.fits(times) == @fits_when_blank(times) }
  claim result.has_no_strays() == @has_no_strays()
  claim result.has_start() == @anchors_limit_start() and result.has_end() == @anchors_limit_end()
  claim result.records.size == @records.size and result.max_alternatives is none
  claim identical(result.clock, @clock)

  Logbook { ..self, records: @records.map(_ => Partial {}), max_alternatives: none }
}

pub fn is_too_many(book: Logbook, alternatives: Size) -> Bool {
  book.max_alternatives is some(limit) and alternatives > limit
}
