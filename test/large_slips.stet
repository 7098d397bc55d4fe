// Completes long logbooks that have many slips, and prints how long each one takes.

import timestamps { Anchor, Gap, Logbook, Partial, complete_with_slips, complete_with_slips_on }
import zone { LocalTime, Zone }
import /tests/support/logbooks { without_year }
import /tests/support/times { at, new_york, utc }

const size = 200_000

data WrongAnswer { logbook: Text, record: Int }
data WrongCount { logbook: Text, slips: Int }

fn is_slip(record: Int) -> Bool { record % 2000 == 1000 }

// The suspects have to be each slip and the line before it, and all the others certain and true.
fn check(name: Str, book: Logbook, truth: [Moment], second: Zone? = none) {
  started = Clock.monotonic()
  found = match second {
    some(clock) => complete_with_slips_on(book, 1000, clock)
    none => complete_with_slips(book, 1000)
  }

  took = Clock.monotonic() - started
  if found.slips != 100 { fail WrongCount { logbook: name, slips: found.slips } }

  for record, moment in truth {
    is_expected = match found.answers[record] {
      :suspect(_) => is_slip(record) or is_slip(record + 1)
      :certain(reading) => {
        not is_slip(record)
          and not is_slip(record + 1)
          and reading.earliest.moment <= moment <= reading.latest.moment
      }
      :ambiguous(_) => false
    }

    if not is_expected { fail WrongAnswer { logbook: name, record } }
  }

  Console.print("{name}: {found.slips} slips in {size} records in {took.ms()} ms")
}

fn main() {
  clock = new_york()
  start = at("2022-06-01T00:00:00-04:00")
  truth = List.filled_by(size, record => start + record * 5m)
  last = size - 1

  var log = Logbook {
    records: List.filled_by(size, record => {
      without_year(clock.to_local(truth[record] - (if is_slip(record) { 7m } else { 0m })))
    }),
    clock,
    anchors: [Anchor.at(last, truth[last])],
    gap: Gap { max: 30 * 24h },
  }

  check("no years, anchored at the end", log, truth)
  check("the same, in UTC", log, truth, utc())

  // The two passes of a repeated hour are all that the search needs.
  check("the same, with a limit on alternatives", Logbook { ..log, max_alternatives: 2 }, truth)

  log.anchors.push(Anchor.at(0, start))
  log.gap = Gap {}
  check("no years or gap limits, anchored at both ends", log, truth)

  log.records = log.records.map(record => Partial { ..record, month: none, day: none })
  check("no dates or gap limits, anchored at both ends", log, truth)

  log.anchors = [Anchor.at(size / 2, truth[size / 2])]
  log.gap = Gap { max: 6h }
  check("no dates, anchored in the middle", log, truth)
}
