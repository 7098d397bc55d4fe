# timestamps
A Stet package that recovers missing years, dates, morning or afternoon, and repeated clock hours,
from the order of records and a few known moments.

Add it to a project with `stet add PATH_TO_THIS_FOLDER logs/timestamps`.

```stet
import logs/timestamps { Anchor, Gap, Logbook, Partial }
import time
import tzdata

fn main() {
  book = Logbook {
    records: [
      Partial { hour12: 11, minute: 40 },
      Partial { hour12: 1, minute: 50 },
      Partial { hour12: 1, minute: 55 },
      Partial { hour12: 3, minute: 15 },
    ],
    clock: tzdata.load("America/New_York") else panic("no such zone"),
    anchors: [Anchor.at(3, time.parse("2024-11-03T03:15:00-05:00") else panic("a bad time"))],
    gap: Gap { max: 150m },
  }

  for answer in timestamps.complete(book) {
    match answer {
      :certain(reading) => Console.print("{reading}")
      :ambiguous(readings) => Console.print("one of {readings}")
    }
  }
}
```
```text
2024-11-02T23:40-04:00
2024-11-03T01:50-04:00
one of [2024-11-03T01:55-04:00, 2024-11-03T01:55-05:00]
2024-11-03T03:15-05:00
```
demo/main.stet does the same for lines of text, and shows a contradiction. Build it with
`stet build demo/main.stet -o tmp/demo`.

## What goes in
| Field of `Logbook` | What it holds |
|-|-|
| `records` | A `Partial` for each record, in order. It can have any of `year`, `year_of_century`, `month`, `day`, `weekday`, `hour`, `hour12`, `half_day`, `minute`, `second` and `fraction`, which is `:milliseconds(n)` or `:microseconds(n)`. |
| `clock` | The table of clock changes, as a `zone.Zone`. Load one from `tzdata`, or list your own with `Zone.from_changes`. |
| `anchors` | What you know of single records, which count from 0. `Anchor.at(record, moment)` is exact to the microsecond. `Anchor { record, earliest, latest }` is a range, and either end can be left out. |
| `gap` | The `min` and `max` time that really passed from one record to the next. By default it's anything from zero up. |
| `gaps_before` | Other limits for the gap just before some records, such as a weekend in a day's sheets. |
| `max_alternatives` | Gives up if a record has more than this at any point in the search. There's no limit by default. Loose anchors or gaps can leave enough to fill memory, so set it for input that you don't control. |

Something has to limit how early the first record is, and how late the last is. One exact anchor or
written year is enough if every gap has a `max`. Otherwise, anchor both ends.

## What comes out
`complete` returns a `Completion` for each record: `:certain(reading)`, or `:ambiguous(readings)` in
order of time. A reading is as precise as its record, so "1:50" is certain once it can only be one
minute of one day. Its `earliest` and `latest` say where the record can be within that minute. Each
is a `Timestamp`, with a `moment`, an `offset_seconds` and a `local()` date and time. A record with
no day or time of day gets ranges, unless it's known to the second.

| It fails with | When |
|-|-|
| `:contradiction(run)` | Records `run.first` to `run.last` can't all be right, though they can without either one of those two. Mend or blank a record, or loosen an anchor or a gap, and try again. |
| `:open_start`, `:open_end` | Nothing limits that end of the logbook. |
| `:no_such_record(n)`, `:no_such_gap(n)` | An anchor or a gap is for a record that isn't there. |
| `:too_many_alternatives(n)` | Record `n` went over `max_alternatives`. |

The time that it takes grows with the number of records and alternatives. 300,000 records take 0.2
to 0.7 seconds, and a contradiction that spans them all takes about 4. `max_alternatives` limits
memory and not time: naming a contradiction may try its records at every time that the anchors allow.

## What's proved
A list of times *fits* if the clock shows each record's written parts at its time, and all the
anchors and gap limits hold, with `gaps_before` in place of `gap` where it has an entry.

`complete` always ends and never panics, though it can take very long or run out of memory. Whenever
it returns:
- The earliest and the latest time of each reading are part of a list that fits. So they agree with
  everything that was written down.
- Every instant in a range is part of a list that fits, and only a record with no day or time of day
  gets a range. Any other reading is one written time: the possible instants in it all read alike,
  and the next such reading differs. So "11:40 or 23:40" always comes back as two readings.
- A reading only begins just after an impossible instant, or at a clock change. So a range is never
  cut in two for no reason.
- No time that's part of a list that fits is left out of the readings.
- A record's precision is that of its smallest part, or a second if it has no day or time of day.
- A record is certain exactly when all its possible times *read alike*: the clock shows the same up
  to that precision and, unless it's just a date, has the same offset. So the two passes of a
  repeated hour never count as one time of day.
- No ambiguous record has more readings than `max_alternatives`.
- There's one answer for each record, in the same order. Their `earliest()` times fit as a list, so
  they never run backward.

And whenever it fails:
- It only reports a contradiction if no list fits. The run that it names is within the logbook, and
  can fit without its first record, and without its last.
- That run fits at no time within a year of what the anchors, written years and gap limits allow.
- If it has a year, a month or a day, it fits at no time at all. That leaves out a run in which some
  record has a second with no minute, or a fraction with no second.
- `:no_such_record(n)` and `:no_such_gap(n)` name an anchor or a gap that really is for a missing
  record, and a logbook that has one is always refused.
- `:open_start` means that no record has a year or an earliest time with a `max` on every gap before
  it, and `:open_end` means the same of the other end. Such a logbook is always refused, unless it
  has no records.
- `:too_many_alternatives(n)` means that the records up to `n` leave it more separate stretches of
  time than `max_alternatives`. Later records might still have ruled them out.

The proofs take the calendar and the zone's offsets
from the `time` and `zone` packages.

These are only tested, by examples and against a plain model:
- which run is named if there are several, and that a gap of years isn't blamed for a wrong anchor
- that times read alike just when they're printed the same
- how readings are printed
- that a small `max_alternatives` is enough for a long logbook whose anchor is at the end
