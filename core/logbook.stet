// What the caller knows, and what it means for a list of times to fit it.

import zone { Zone }
import ./partial { Partial }
import ./spans { Distance, Instant, Span }
import ./wall_clock { changes_at, shows }

pub data Logbook {
  records: List<Partial>,  // In the order in which they happened.
  clock: Zone,             // The table of changes to the clock that the times were read from.
  anchors: List<Anchor> = [],
  gap: Gap = Gap {},                   // The limits between each record and the next.
  gaps_before: Map<Int, Gap> = Map(),  // Takes the place of `gap` just before these records.

  // Gives up if one record has more alternatives than this at any point in the search. Loose
  // anchors or gaps can leave enough to fill memory, so set it for input that you don't control.
  max_alternatives: Size? = none,
}

// What's known about when one record happened. Records count from 0, and both ends are included.
pub data Anchor { record: Int, earliest: Moment? = none, latest: Moment? = none }

pub fn Anchor.at(record: Int, moment: Moment) -> Anchor {
  Anchor { record, earliest: moment, latest: moment }
}

// Limits on the time that really passed between two records. Both are included.
pub data Gap { min: Duration = 0s, max: Duration? = none }
  where 0s <= min and (max is not some(longest) or min <= longest)

// This is longer than the calendar, so it's the same as having no limit.
pub const forever = 1 << 60

internal fn Gap.least(self) -> Distance { @min.micros() }

internal fn Gap.most(self) -> Distance {
  if @max is some(longest) { longest.micros() } else { forever }
}

// Returns the part of `window` that can come this gap after some time in `earlier`.
internal fn Gap.after(self, earlier: Span, window: Span) -> Span? {
  window.clip(earlier.first + @least(), earlier.last + @most())
}

// Returns the part of `window` that can come this gap before some time in `later`.
internal fn Gap.before(self, later: Span, window: Span) -> Span? {
  window.clip(later.first - @most(), later.last - @least())
}

pub fn Logbook.gap_before(self, record: Int) -> Gap {
  claim result == @limits_before(record)

  @gaps_before.get(record) else @gap
}

// Returns the logbook with all its written parts left blank but the years, and no limit to search.
internal fn Logbook.with_only_years(self) -> Logbook {
  claim every times: List<Instant> { result.fits(times) == @roughly_fits(times) }
  claim if @is_well_formed() { result.is_well_formed() }
  claim result.records.size == @records.size and result.max_alternatives is none

  records = @records.map(record => Partial { year: record.year })
  Logbook { ..self, records, max_alternatives: none }
}

// Returns the logbook with nothing written in any record, and no limit to search.
internal fn Logbook.left_blank(self) -> Logbook {
  claim every times: List<Instant> { result.fits(times) == @keeps_limits(times) }
  claim result.has_no_strays() == @has_no_strays()
  claim result.has_start() == @anchors_limit_start() and result.has_end() == @anchors_limit_end()
  claim result.records.size == @records.size and result.max_alternatives is none
  claim identical(result.clock, @clock)

  Logbook { ..self, records: @records.map(_ => Partial {}), max_alternatives: none }
}

pub fn is_too_many(book: Logbook, alternatives: Size) -> Bool {
  book.max_alternatives is some(limit) and alternatives > limit
}

// What the caller said of the gap before a record. It's kept apart from `gap_before`, so that a
// slip there can't change what fits.
pub spec fn Logbook.limits_before(self, record: Int) -> Gap {
  if @gaps_before.has(record) { @gaps_before[record] } else { @gap }
}

// Whether the records could have happened at these instants. The package's claims rest on this.
pub spec fn Logbook.fits(self, times: [Instant]) -> Bool {
  times.size == @records.size
    and (every i in 0..times.size {
      shows(@clock, @records[i], times[i]) and @anchors_allow(i, times[i])
    })
    and (every i in 1..times.size { @limits_before(i).allows(times[i] - times[i - 1]) })
}

// Whether a record is at this instant in some list of times that fits.
pub spec fn Logbook.can_be_at(self, record: Int, instant: Instant) -> Bool {
  any times: List<Instant> {
    @fits(times) and 0 <= record < times.size and times[record] == instant
  }
}

// Like `fits`, but only for the records from `first` to `last` and the gaps between them.
pub spec fn Logbook.run_fits(self, first: Int, last: Int, times: [Instant]) -> Bool {
  times.size == @records.size
    and (every i in 0..times.size {
      if first <= i <= last { @suits(i, times[i]) }
    })
    and (every i in 1..times.size {
      if first < i <= last { @limits_before(i).allows(times[i] - times[i - 1]) }
    })
}

// Whether a record could be at this instant, if it were the only one.
pub spec fn Logbook.suits(self, record: Int, instant: Instant) -> Bool {
  @records.get(record) is some(written)
    and shows(@clock, written, instant)
    and @anchors_allow(record, instant)
}

// Whether a run of records could all be right, and be within a period. An empty run always can.
internal spec fn Logbook.run_can_fit(self, first: Int, last: Int, period: Span) -> Bool {
  first > last or any times: List<Instant> { @run_fits_within(first, last, period, times) }
}

internal spec fn Logbook.run_fits_within(
  self,
  first: Int,
  last: Int,
  period: Span,
  times: [Instant],
) -> Bool {
  @run_fits(first, last, times) and every i in 0..times.size {
    if first <= i <= last { period.has(times[i]) }
  }
}

// Whether a record could be at this instant, going by just its anchors and its written year.
internal spec fn Logbook.roughly_suits(self, record: Int, instant: Instant) -> Bool {
  @records.get(record) is some(written)
    and shows(@clock, Partial { year: written.year }, instant)
    and @anchors_allow(record, instant)
}

// Like `fits`, but of the written parts it only looks at the years.
internal spec fn Logbook.roughly_fits(self, times: [Instant]) -> Bool {
  times.size == @records.size
    and (every i in 0..times.size { @roughly_suits(i, times[i]) })
    and (every i in 1..times.size { @limits_before(i).allows(times[i] - times[i - 1]) })
}

// Like `fits`, but with every record left blank.
internal spec fn Logbook.keeps_limits(self, times: [Instant]) -> Bool {
  times.size == @records.size
    and (every i in 0..times.size {
      shows(@clock, Partial {}, times[i]) and @anchors_allow(i, times[i])
    })
    and (every i in 1..times.size { @limits_before(i).allows(times[i] - times[i - 1]) })
}

// Whether the anchors, written years and gap limits agree with each other.
internal spec fn Logbook.can_roughly_fit(self) -> Bool {
  any times: List<Instant> { @roughly_fits(times) }
}

// Whether this is just the period that the anchors, written years and gap limits allow.
internal spec fn Logbook.has_period(self, period: Span) -> Bool {
  (any times: List<Instant> { @roughly_fits(times) and times.first() == period.first })
    and (any times: List<Instant> { @roughly_fits(times) and times.last() == period.last })
    and every times: List<Instant> {
      if @roughly_fits(times) {
        every instant in times { period.has(instant) }
      }
    }
}

// Whether the anchors, years and gap limits allow some record to be at this instant. They may
// contradict each other, so what a record's own anchor or year points to counts as well.
internal spec fn Logbook.points_to(self, instant: Instant) -> Bool {
  (any times: List<Instant> { @roughly_fits(times) and times.has(instant) })
    or any record, written in @records {
      @roughly_suits(record, instant)
        and (written.year is not none
          or any anchor in @anchors { anchor.record == record and anchor.ends_at(instant) })
    }
}

internal spec fn Anchor.ends_at(self, instant: Instant) -> Bool {
  @earliest?.micros() == instant or @latest?.micros() == instant
}

// Whether a record can be at this instant, if the records after it are left out.
pub spec fn Logbook.can_reach(self, record: Int, instant: Instant) -> Bool {
  any times: List<Instant> {
    @run_fits(0, record, times) and 0 <= record < times.size and times[record] == instant
  }
}

// Whether the instant before this one is impossible, or the clocks change between the two.
pub spec fn Logbook.has_break_before(self, record: Int, instant: Instant) -> Bool {
  instant == spans.first_instant
    or not @can_be_at(record, instant - 1)
    or changes_at(@clock, instant)
}

// Whether the records so far leave one in more separate stretches of time than the caller allows.
pub spec fn Logbook.is_over_limit(self, record: Int) -> Bool {
  @max_alternatives is some(limit)
    and any starts: List<Instant> { starts.size > limit and @are_starts(record, starts) }
}

pub spec fn Logbook.are_starts(self, record: Int, starts: [Instant]) -> Bool {
  (every start in starts {
    @can_reach(record, start) and @has_break_before(record, start)
  }) and every i in 1..starts.size { starts[i - 1] < starts[i] }
}

pub spec fn Logbook.anchors_allow(self, record: Int, instant: Instant) -> Bool {
  every anchor in @anchors { anchor.record != record or anchor.allows(instant) }
}

pub spec fn Anchor.allows(self, instant: Instant) -> Bool {
  (@earliest is not some(earliest) or earliest.micros() <= instant)
    and (@latest is not some(latest) or instant <= latest.micros())
}

pub spec fn Gap.allows(self, elapsed: Int) -> Bool {
  @min.micros() <= elapsed and (@max is not some(longest) or elapsed <= longest.micros())
}

// Whether `gaps_before` has a key that isn't a record that follows another.
pub spec fn Logbook.is_stray_gap(self, record: Int) -> Bool {
  @gaps_before.has(record) and not (1 <= record < @records.size)
}

// Whether an anchor names a record that isn't there.
pub spec fn Logbook.is_stray_anchor(self, record: Int) -> Bool {
  (any anchor in @anchors { anchor.record == record }) and not (0 <= record < @records.size)
}

pub spec fn Logbook.has_no_strays(self) -> Bool {
  every record: Int { not @is_stray_gap(record) and not @is_stray_anchor(record) }
}

// Whether some record has a year or an earliest time, and every gap before it has a `max`.
pub spec fn Logbook.has_start(self) -> Bool {
  any record in 0..@records.size {
    @has_earliest(record) and every i in 1..record + 1 { @limits_before(i).max is not none }
  }
}

// Whether some record has a year or a latest time, and every gap after it has a `max`.
pub spec fn Logbook.has_end(self) -> Bool {
  any record in 0..@records.size {
    @has_latest(record)
      and every i in record + 1..@records.size { @limits_before(i).max is not none }
  }
}

// Like `has_start`, but a written year doesn't count.
pub spec fn Logbook.anchors_limit_start(self) -> Bool {
  any anchor in @anchors {
    0 <= anchor.record < @records.size
      and anchor.earliest is not none
      and every i in 1..anchor.record + 1 { @limits_before(i).max is not none }
  }
}

// Like `has_end`, but a written year doesn't count.
pub spec fn Logbook.anchors_limit_end(self) -> Bool {
  any anchor in @anchors {
    0 <= anchor.record < @records.size
      and anchor.latest is not none
      and every i in anchor.record + 1..@records.size { @limits_before(i).max is not none }
  }
}

pub spec fn Logbook.has_earliest(self, record: Int) -> Bool {
  @records.get(record)?.year is not none
    or any anchor in @anchors { anchor.record == record and anchor.earliest is not none }
}

pub spec fn Logbook.has_latest(self, record: Int) -> Bool {
  @records.get(record)?.year is not none
    or any anchor in @anchors { anchor.record == record and anchor.latest is not none }
}

// Whether the logbook can be searched, whatever that then finds.
pub spec fn Logbook.is_well_formed(self) -> Bool {
  @has_no_strays() and @has_start() and @has_end()
}

pub spec fn Logbook.is_earliest(self, record: Int, instant: Instant) -> Bool {
  @can_be_at(record, instant) and every other: Instant {
    if @can_be_at(record, other) { instant <= other }
  }
}

// The gap between two earliest instants is no longer than in a list of times that has the first of
// them, and no shorter than in one that has the second.
pub proof fn earliest_instants_fit(book: Logbook, earliest: [Instant]) {
  require earliest.size == book.records.size
  require every record, instant in earliest { book.is_earliest(record, instant) }
  claim book.fits(earliest)

  prove every times: List<Instant> {
    if book.fits(times) {
      every i in 0..times.size { book.can_be_at(i, times[i]) }
    }
  }
}

internal proof fn rough_times_are_in_order(book: Logbook) {
  claim every times: List<Instant> {
    if book.roughly_fits(times) {
      every i in 0..times.size { times[0] <= times[i] <= times[times.size - 1] }
    }
  } by {
    prove every i in 0..times.size { times[0] <= times[i] <= times[times.size - 1] } by {
      is_in_order(book, times, 0, i)
    }
  }
}

proof fn is_in_order(book: Logbook, times: [Instant], earlier: Int, later: Int) {
  require book.roughly_fits(times) and 0 <= earlier <= later < times.size
  claim times[earlier] <= times[later]
  decreases later

  if earlier < later { is_in_order(book, times, earlier, later - 1) }
}
