// What it means for a list of times to fit a logbook. All of the package's claims rest on `fits`.

part of logbook

// Whether the records could have happened at these instants.
pub spec fn Logbook.fits(self, times: [Instant]) -> Bool {
  times.size == @records.size
    and (every i in 0..times.size { @suits(i, times[i]) })
    and @keeps_gaps(times)
}

// Whether a record could be at this instant, if it were the only one.
pub spec fn Logbook.suits(self, record: Int, instant: Instant) -> Bool {
  @records.get(record) is some(written)
    and shows(@clock, written, instant)
    and @anchors_allow(record, instant)
}

pub spec fn Logbook.anchors_allow(self, record: Int, instant: Instant) -> Bool {
  every anchor in @anchors { anchor.record != record or anchor.allows(instant) }
}

pub spec fn Anchor.allows(self, instant: Instant) -> Bool {
  (@earliest is not some(earliest) or earliest.micros() <= instant)
    and (@latest is not some(latest) or instant <= latest.micros())
}

spec fn Logbook.keeps_gaps(self, times: [Instant]) -> Bool {
  every i in 1..times.size { @limits_before(i).allows(times[i] - times[i - 1]) }
}

// What the caller said of the gap before a record. It's kept apart from `gap_before`, so that a
// slip there can't change what fits.
pub spec fn Logbook.limits_before(self, record: Int) -> Gap {
  if @gaps_before.has(record) { @gaps_before[record] } else { @gap }
}

pub spec fn Gap.allows(self, elapsed: Int) -> Bool {
  @min.micros() <= elapsed and (@max is not some(longest) or elapsed <= longest.micros())
}

// Whether a record is at this instant in some list of times that fits.
pub spec fn Logbook.can_be_at(self, record: Int, instant: Instant) -> Bool {
  any times: List<Instant> {
    @fits(times) and 0 <= record < times.size and times[record] == instant
  }
}

// Like `fits`, but only for the records from `first` to `last` and the gaps between them.
pub spec fn Logbook.run_fits(self, first: Int, last: Int, times: [Instant]) -> Bool {
  times.size == @records.size
    and (every i in 0..times.size {
      if first <= i <= last { @suits(i, times[i]) }
    })
    and (every i in 1..times.size {
      if first < i <= last { @limits_before(i).allows(times[i] - times[i - 1]) }
    })
}

pub spec fn Logbook.is_earliest(self, record: Int, instant: Instant) -> Bool {
  @can_be_at(record, instant) and every other: Instant {
    if @can_be_at(record, other) { instant <= other }
  }
}

// The gap between two earliest instants is no longer than in a list of times that has the first of
// them, and no shorter than in one that has the second.
pub proof fn earliest_instants_fit(book: Logbook, earliest: [Instant]) {
  require earliest.size == book.records.size
  require every record, instant in earliest { book.is_earliest(record, instant) }
  claim book.fits(earliest)

  prove every times: List<Instant> {
    if book.fits(times) {
      every i in 0..times.size { book.can_be_at(i, times[i]) }
    }
  }
}
