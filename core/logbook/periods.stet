// The periods in which a contradiction's run and its place are judged.

part of logbook

// Whether a run of records could all be right, and be within a period. An empty run always can.
internal spec fn Logbook.run_can_fit(self, first: Int, last: Int, period: Span) -> Bool {
  first > last or any times: List<Instant> { @run_fits_within(first, last, period, times) }
}

internal spec fn Logbook.run_fits_within(
  self,
  first: Int,
  last: Int,
  period: Span,
  times: [Instant],
) -> Bool {
  @run_fits(first, last, times) and every i in 0..times.size {
    if first <= i <= last { period.has(times[i]) }
  }
}

// Whether this is just the period that the anchors, written years and gap limits allow.
internal spec fn Logbook.has_period(self, period: Span) -> Bool {
  (any times: List<Instant> { @roughly_fits(times) and times.first() == period.first })
    and (any times: List<Instant> { @roughly_fits(times) and times.last() == period.last })
    and every times: List<Instant> {
      if @roughly_fits(times) {
        every instant in times { period.has(instant) }
      }
    }
}

// Whether the anchors, written years and gap limits agree with each other.
internal spec fn Logbook.can_roughly_fit(self) -> Bool {
  any times: List<Instant> { @roughly_fits(times) }
}

// Whether the anchors, years and gap limits allow some record to be at this instant. They may
// contradict each other, so what a record's own anchor or year points to counts as well.
internal spec fn Logbook.points_to(self, instant: Instant) -> Bool {
  (any times: List<Instant> { @roughly_fits(times) and times.has(instant) })
    or any record, written in @records {
      @roughly_suits(record, instant)
        and (written.year is not none
          or any anchor in @anchors { anchor.record == record and anchor.ends_at(instant) })
    }
}

internal spec fn Anchor.ends_at(self, instant: Instant) -> Bool {
  @earliest?.micros() == instant or @latest?.micros() == instant
}
