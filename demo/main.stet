// Completes a server's log that has no years, and a nurse's sheet that has no dates or afternoons.

import time
import timestamps { Anchor, Gap, Logbook, Partial }
import tzdata
import zone { Zone }

data Unreadable { text: Text }

// Reads a time such as "Nov 5 01:30:00".
fn parse_log_time(text: Str) -> Partial? {
  [name, day, clock_time] = text.words().list() else return none
  month = try time.month_names.find_where(month_name => month_name.starts_with(name))
  time.TimeOfDay { hour, minute, second, .. } = try time.TimeOfDay.parse(clock_time)
  Partial { month: month + 1, day: try time.Day.of(try day.to_int()), hour, minute, second }
}

// Reads a time such as "4:15".
fn parse_sheet_time(text: Str) -> Partial? {
  [hour, minute] = text.split(':').list() else return none
  Partial {
    hour12: try timestamps.Hour12.of(try hour.to_int()),
    minute: try time.MinuteOrSecond.of(try minute.to_int()),
  }
}

fn moment(text: Str) -> Moment { time.parse(text) else fail Unreadable { text } }

fn print_completed(title: Str, written: [Str], book: Logbook) {
  Console.print(title)
  answers = timestamps.complete(book) catch :contradiction(run) {
    Console.print("  These can't all be right: {written[run.first..=run.last].join(", ")}")
    print_suspects(written, book)
    return
  }

  for record, answer in answers {
    verdict = match answer {
      :certain(reading) => "is {reading}"
      :ambiguous(_) => "could be {answer}"
    }

    Console.print("  {written[record].pad_start(15)} {verdict}")
  }
}

fn print_suspects(written: [Str], book: Logbook) {
  found = timestamps.complete_with_slips(book, max_slips: 3)
  Console.print("  With {found.slips.with_noun("slip", "slips")}, these are the ones to check:")
  for record, answer in found.answers {
    if answer is :suspect(_) {
      Console.print("  {written[record].pad_start(15)} is {answer}")
    }
  }
}

fn print_log(title: Str, clock: Zone, lines: [Str]) {
  // The file was last changed at this time, and its last line is from the week before.
  changed = moment("2024-01-02T00:00:00Z")
  print_completed(title, lines, Logbook {
    records: lines.map(text => parse_log_time(text) else fail Unreadable { text }),
    clock,
    anchors: [Anchor { record: lines.size - 1, earliest: changed - 7 * 24h, latest: changed }],
    gap: Gap { max: 90 * 24h },
  })
}

fn print_sheet(title: Str, clock: Zone, rows: [Str]) {
  print_completed(title, rows, Logbook {
    records: rows.map(text => parse_sheet_time(text) else fail Unreadable { text }),
    clock,
    anchors: [Anchor.at(0, moment("2024-06-03T07:30:00-04:00"))],
    gap: Gap { max: 6h },
  })
}

fn main() {
  clock = tzdata.load("America/New_York") else panic("tzdata has New York")
  print_log("A log over the night when the clocks went back, and into a new year", clock, [
    "Nov 5 01:48:10",
    "Nov 5 01:05:31",
    "Dec 31 23:59:58",
    "Jan 1 00:00:03",
  ])

  print_log("The same log without its second line", clock, [
    "Nov 5 01:48:10",
    "Dec 31 23:59:58",
    "Jan 1 00:00:03",
  ])

  print_sheet("A sheet of rounds", clock, ["7:30", "11:45", "4:15", "9:00", "1:20"])
  print_sheet("The same sheet with a slip", clock, ["7:30", "11:45", "4:15", "3:00", "1:20"])
}
