// Completes long logbooks whose true times are known, and blames a mistake in them, with no slips
// allowed. A search whose work grew with the square of the length would never finish these.

import random
import timestamps { Anchor, Gap, Logbook, Partial, Run, complete, complete_on }
import zone { LocalTime, Zone }
import /tests/support/logbooks { twelve_hour, without_year }
import /tests/support/scripts { WrongAnswer, timed }
import /tests/support/times { load, new_york }

const size = 300_000

// The two passes of a repeated hour. The search shouldn't need more, wherever the anchor is.
const max_alternatives = 2

fn true_times(least: Duration, most: Duration) -> List<Moment> {
  var rng = random.new(1), now = Moment.from_seconds(0), times = List<Moment>()
  for _ in 0..size {
    now += 1s * rng.between(least.seconds(), most.seconds())
    times.push(now)
  }

  times
}

// Nearly every time has to be certain, and the true one always has to be among the readings.
fn check(name: Str, book: Logbook, truth: [Moment], second_clock: Zone? = none) {
  answers = timed(name, () => {
    if second_clock is some(clock) { complete_on(book, clock) } else { complete(book) }
  })

  var ambiguous = 0
  for record, moment in truth {
    readings = answers[record].readings()
    if answers[record] is :ambiguous(_) { ambiguous += 1 }
    has_truth = readings.any(reading => reading.earliest.moment <= moment <= reading.latest.moment)
    if not has_truth or ambiguous > size / 1000 {
      fail WrongAnswer { logbook: name, about: "record {record}" }
    }

    stamp = readings[0].earliest
    if second_clock is some(clock) and stamp.local() != clock.to_local(stamp.moment) {
      fail WrongAnswer { logbook: name, about: "record {record}" }
    }
  }
}

fn check_blame(name: Str, book: Logbook, expected: Run) {
  timed(name, () => {
    _ = complete(book) catch :contradiction(run) {
      if run == expected { return }
    }

    fail WrongAnswer { logbook: name, about: "the run" }
  })
}

fn main() {
  clock = new_york()
  last = size - 1

  logged = true_times(0s, 2h)
  log = Logbook {
    records: logged.map(moment => without_year(clock.to_local(moment))),
    clock,
    anchors: [Anchor.at(last, logged[last])],
    gap: Gap { max: 300 * 24h },
    max_alternatives,
  }

  check("no years, anchored at the end", log, logged)

  london = load("Europe/London")
  check("the same, on London's clock", log, logged, london)

  // Its run has dates, so it's tried in every year.
  var misdated = copy log
  misdated.records[size / 2] = without_year(clock.to_local(logged[size / 2 - 1] - 2h))
  check_blame("a slip in a log with no years", misdated, Run {
    first: size / 2 - 1,
    last: size / 2,
  })

  noted = true_times(70m, 5h)
  var sheet = Logbook {
    records: noted.map(moment => twelve_hour(clock.to_local(moment))),
    clock,
    gap: Gap { max: 6h },
    max_alternatives,
  }

  for record in [0, size / 2, last] {
    sheet.anchors = [Anchor.at(record, noted[record])]
    check("no dates, anchored at record {record}", sheet, noted)
  }

  var slipped = copy sheet
  slip = size - 10
  slipped.records[slip] = twelve_hour(clock.to_local(noted[slip - 1] - 2h))
  check_blame("a slip near the end", slipped, Run { first: slip - 1, last: slip })

  sheet.anchors = [Anchor.at(0, noted[0]), Anchor.at(last, noted[last])]
  sheet.gap = Gap {}
  check("no dates or gap limits, anchored at both ends", sheet, noted)

  sheet.anchors[1] = Anchor.at(last, noted[last] - 24h)
  check_blame("anchors that are a day too close", sheet, Run { first: 0, last })
}
