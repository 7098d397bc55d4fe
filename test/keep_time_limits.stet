// Runs the logbooks that NOTES.md gives a time limit, which could keep a caller waiting for
// minutes. A call is stopped, and the script fails, if it goes over its limit.

import tasks
import timestamps {
  Anchor, Findings, Gap, Logbook, Partial, Problem, Run, complete_with_slips,
  complete_with_slips_on,
}
import zone { Zone }
import /tests/support/logbooks {
  SteadyLog, in_full, one_in_twenty, without_century, without_date, without_year,
}
import /tests/support/scripts { WrongAnswer, timed }
import /tests/support/times { at, new_york, utc }

const size = 200_000
const log = SteadyLog { lines: size }

type Outcome = found(Findings) | blamed(Run)

fn ask(name: Str, book: Logbook, max_slips: Size, limit: Duration, second_clock: Zone?) -> Outcome {
  on = if second_clock is none { "" } else { ", on a second clock" }
  timed("{name}{on}, allowing {max_slips}", () => {
    tasks.isolated(limits: tasks.Limits { cpu: :total(limit) }, () => {
      found = match second_clock {
        some(clock) => complete_with_slips_on(book, max_slips, clock)
        none => complete_with_slips(book, max_slips)
      } catch Problem.contradiction(run) {
        return Outcome.blamed(run)
      }

      Outcome.found(found)
    })
  })
}

fn check_blame(name: Str, book: Logbook, max_slips: Size, run: Run, place: Run) {
  limit = if max_slips > 1 { 10s } else { 5s }
  for second_clock in [none, some(utc())] {
    :blamed(found) = ask(name, book, max_slips, limit, second_clock)
      else fail WrongAnswer { logbook: name, about: "the contradiction" }

    if found != run or found.place() != place {
      fail WrongAnswer { logbook: name, about: "the run or its place" }
    }
  }
}

fn check_too_many_slips() {
  times_of_day = Logbook {
    ..log.written(without_date, one_in_twenty),
    anchors: [log.anchor(size - 1)],
    gap: Gap { max: 12h },
  }

  busy = SteadyLog { ..log, start: at("2024-06-03T00:00:00-04:00"), pace: 10s, early_by: 15s }
  no_years = Logbook {
    ..busy.written(without_year, one_in_twenty),
    anchors: [busy.anchor(0)],
    gap: Gap { max: 30 * 24h },
  }

  run = Run { first: 9, last: 10 }
  for max_slips in [1, 100] {
    check_blame("too many slips in times of day", times_of_day, max_slips, run, run)
    check_blame("too many slips in a log with no years", no_years, max_slips, run, run)
  }
}

fn check_anchor_in_wrong_year() {
  book = Logbook {
    ..SteadyLog { ..log, pace: 10s }.written(in_full, _ => false),
    anchors: [Anchor.at(0, at("2023-06-01T00:00:00-04:00"))],
    gap: Gap { max: 30 * 24h },
  }

  run = Run { first: 0, last: 0 }
  for max_slips in [1, 100] {
    check_blame("an anchor in the wrong year", book, max_slips, run, run)
  }
}

fn check_wide_anchors() {
  book = Logbook {
    ..log.written(in_full, line => line == 100_000),
    anchors: [
      Anchor { record: 0, earliest: at("1970-01-01T00:00:00Z") },
      Anchor { record: size - 1, latest: at("9999-01-01T00:00:00Z") },
    ],
  }

  name = "wide anchors"
  check_suspects(name, ask(name, book, 1, 5s, none), "05", "-04:00")
  check_suspects(name, ask(name, book, 100, 10s, none), "05", "-04:00")
  check_suspects(name, ask(name, book, 1, 10s, utc()), "09", "+00:00")
}

// The suspects have to be the slip and the line before it, and all the others certain and true.
fn check_suspects(name: Str, outcome: Outcome, hour: Str, offset: Str) {
  :found(found) = outcome else fail WrongAnswer { logbook: name, about: "the contradiction" }
  if found.slips != 1 or found.answers.size != size {
    fail WrongAnswer { logbook: name, about: "the number of slips or answers" }
  }

  on = "2023-05-14T{hour}"
  for record, answer in found.answers {
    is_expected = match record {
      99_999 => {
        "{answer}"
          == "{on}:15:00{offset} if right, and "
            + "from {on}:10:00.000000{offset} to {on}:13:00.999999{offset} if wrong"
      }
      100_000 => {
        "{answer}"
          == "{on}:13:00{offset} if right, and "
            + "from {on}:15:00.000000{offset} to {on}:25:00.999999{offset} if wrong"
      }
      else => answer is :certain(reading) and reading.earliest.moment == log.true_time(record)
    }

    if not is_expected { fail WrongAnswer { logbook: name, about: "record {record}" } }
  }
}

fn check_two_digit_years() {
  book = Logbook {
    ..SteadyLog { lines: 300_000 }.written(without_century, line => line == 150_000),
    anchors: [
      Anchor { record: 0, earliest: at("2000-01-01T00:00:00Z") },
      Anchor { record: 299_999, latest: at("2100-01-01T00:00:00Z") },
    ],
  }

  check_blame(
    "two-digit years",
    book,
    0,
    Run { first: 0, last: 299_999 },
    Run { first: 149_999, last: 150_000 },
  )
}

fn check_only_fractions() {
  in_milliseconds = [450, 500, 100].list().map(n => Partial { fraction: :milliseconds(n) })
  in_microseconds = [450, 500, 100].list().map(n => Partial { fraction: :microseconds(n * 1000) })
  for (name, records) in [
    ("only milliseconds", in_milliseconds),
    ("only microseconds", in_microseconds),
  ] {
    book = Logbook {
      records,
      clock: new_york(),
      anchors: [Anchor.at(0, at("2024-06-03T00:00:00.450-04:00"))],
      gap: Gap { max: 100ms },
    }

    check_blame(name, book, 0, Run { first: 1, last: 2 }, Run { first: 2, last: 2 })
  }
}

fn main() {
  check_too_many_slips()
  check_anchor_in_wrong_year()
  check_wide_anchors()
  check_two_digit_years()
  check_only_fractions()
}
