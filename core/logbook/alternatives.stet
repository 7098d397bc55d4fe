// What it means for a record to go over `max_alternatives`.

part of logbook

// Whether the records so far leave one in more separate stretches of time than the caller allows.
pub spec fn Logbook.is_over_limit(self, record: Int) -> Bool {
  @max_alternatives is some(limit)
    and any starts: List<Instant> { starts.size > limit and @are_starts(record, starts) }
}

pub spec fn Logbook.are_starts(self, record: Int, starts: [Instant]) -> Bool {
  (every start in starts {
    @can_reach(record, start) and @has_break_before(record, start)
  }) and every i in 1..starts.size { starts[i - 1] < starts[i] }
}

// Whether a record can be at this instant, if the records after it are left out.
pub spec fn Logbook.can_reach(self, record: Int, instant: Instant) -> Bool {
  any times: List<Instant> {
    @run_fits(0, record, times) and 0 <= record < times.size and times[record] == instant
  }
}

// Whether the instant before this one is impossible, or the clocks change between the two.
pub spec fn Logbook.has_break_before(self, record: Int, instant: Instant) -> Bool {
  instant == spans.first_instant
    or not @can_be_at(record, instant - 1)
    or changes_at(@clock, instant)
}
