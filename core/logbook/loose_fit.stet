// Two looser kinds of fit, which leave out written parts. Each only differs from `fits` in what it
// asks of a single record.

part of logbook

// Of the written parts, it only looks at the years. This sets the period that a place is judged in.
internal spec fn Logbook.roughly_fits(self, times: [Instant]) -> Bool {
  times.size == @records.size
    and (every i in 0..times.size { @roughly_suits(i, times[i]) })
    and @keeps_gaps(times)
}

// Whether a record could be at this instant, going by just its anchors and its written year.
internal spec fn Logbook.roughly_suits(self, record: Int, instant: Instant) -> Bool {
  @records.get(record) is some(written)
    and shows(@clock, Partial { year: written.year }, instant)
    and @anchors_allow(record, instant)
}

// It looks at no written part, since any record may be a slip. This bounds the search for slips.
internal spec fn Logbook.fits_when_blank(self, times: [Instant]) -> Bool {
  times.size == @records.size
    and (every i in 0..times.size {
      shows(@clock, Partial {}, times[i]) and @anchors_allow(i, times[i])
    })
    and @keeps_gaps(times)
}

internal proof fn rough_times_are_in_order(book: Logbook) {
  claim every times: List<Instant> {
    if book.roughly_fits(times) {
      every i in 0..times.size { times[0] <= times[i] <= times[times.size - 1] }
    }
  } by {
    prove every i in 0..times.size { times[0] <= times[i] <= times[times.size - 1] } by {
      is_in_order(book, times, 0, i)
    }
  }
}

proof fn is_in_order(book: Logbook, times: [Instant], earlier: Int, later: Int) {
  require book.roughly_fits(times) and 0 <= earlier <= later < times.size
  claim times[earlier] <= times[later]
  decreases later

  if earlier < later { is_in_order(book, times, earlier, later - 1) }
}
