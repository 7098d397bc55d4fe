// Finds 100 slips in long logbooks whose true times are known.

import timestamps { Anchor, Gap, Logbook, Partial, complete_with_slips, complete_with_slips_on }
import zone { LocalTime, Zone }
import /tests/support/logbooks { SteadyLog, without_date, without_year }
import /tests/support/scripts { WrongAnswer, timed }
import /tests/support/times { at, new_york, utc }

const size = 200_000
const log = SteadyLog { lines: size }

fn is_slip(record: Int) -> Bool { record % 2000 == 1000 }

// The suspects have to be each slip and the line before it, and all the others certain and true.
fn check(name: Str, book: Logbook, second_clock: Zone? = none) {
  found = timed(name, () => match second_clock {
    some(clock) => complete_with_slips_on(book, 1000, clock)
    none => complete_with_slips(book, 1000)
  })

  if found.slips != 100 {
    fail WrongAnswer { logbook: name, about: "the number of slips" }
  }

  for record in 0..size {
    moment = log.true_time(record)
    is_expected = match found.answers[record] {
      :suspect(_) => is_slip(record) or is_slip(record + 1)
      :certain(reading) => {
        not is_slip(record)
          and not is_slip(record + 1)
          and reading.earliest.moment <= moment <= reading.latest.moment
      }
      :ambiguous(_) => false
    }

    if not is_expected { fail WrongAnswer { logbook: name, about: "record {record}" } }
  }
}

fn main() {
  var book = log.written(without_year, is_slip)
  book.anchors = [log.anchor(size - 1)]
  book.gap = Gap { max: 30 * 24h }
  check("no years, anchored at the end", book)
  check("the same, in UTC", book, utc())

  // The two passes of a repeated hour are all that the search needs.
  check("the same, with a limit on alternatives", Logbook { ..book, max_alternatives: 2 })

  book.anchors.push(log.anchor(0))
  book.gap = Gap {}
  check("no years or gap limits, anchored at both ends", book)

  book.records = log.written(without_date, is_slip).records
  check("no dates or gap limits, anchored at both ends", book)

  book.anchors = [log.anchor(size / 2)]
  book.gap = Gap { max: 6h }
  check("no dates, anchored in the middle", book)
}
