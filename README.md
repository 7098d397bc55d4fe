# timestamps
A Stet package that recovers missing years, dates, morning or afternoon, and repeated clock hours,
from the order of records and a few known moments.

Add it to a project with `stet add PATH_TO_THIS_FOLDER logs/timestamps`.

```stet
import logs/timestamps { Anchor, Gap, Logbook, Partial }
import time
import tzdata

fn main() {
  book = Logbook {
    records: [
      Partial { hour12: 11, minute: 40 },
      Partial { hour12: 1, minute: 50 },
      Partial { hour12: 1, minute: 55 },
      Partial { hour12: 3, minute: 15 },
    ],
    clock: tzdata.load("America/New_York") else panic("no such zone"),
    anchors: [Anchor.at(3, time.parse("2024-11-03T03:15:00-05:00") else panic("a bad time"))],
    gap: Gap { max: 150m },
  }

  for answer in timestamps.complete(book) {
    match answer {
      :certain(reading) => Console.print("{reading}")
      :ambiguous(readings) => Console.print("one of {readings}")
    }
  }
}
```
```text
2024-11-02T23:40-04:00
2024-11-03T01:50-04:00
one of [2024-11-03T01:55-04:00, 2024-11-03T01:55-05:00]
2024-11-03T03:15-05:00
```
demo/main.stet does the same for lines of text, and shows a slip. Build it with
`stet build demo/main.stet -o tmp/demo`.

## What goes in
| Field of `Logbook` | What it holds |
|-|-|
| `records` | A `Partial` for each record, in order. It can have any of `year`, `year_of_century`, `month`, `day`, `weekday`, `hour`, `hour12`, `half_day`, `minute`, `second` and `fraction`, which is `:milliseconds(n)` or `:microseconds(n)`. |
| `clock` | The table of clock changes, as a `zone.Zone`. Load one from `tzdata`, or list your own with `Zone.from_changes`. |
| `anchors` | What you know of single records, which count from 0. `Anchor.at(record, moment)` is exact to the microsecond. `Anchor { record, earliest, latest }` is a range, and either end can be left out. |
| `gap` | The `min` and `max` time that really passed from one record to the next. By default it's anything from zero up. |
| `gaps_before` | Other limits for the gap just before some records, such as a weekend in a day's sheets. |
| `max_alternatives` | Gives up if a record has more than this at any point in the search, or a suspect has more readings. There's no limit by default. Loose anchors or gaps can leave enough to fill memory, so set it for input that you don't control. |

Something has to limit how early the first record is, and how late the last is. One exact anchor or
written year is enough if every gap has a `max`. Otherwise, anchor both ends.

## What comes out
`complete` returns a `Completion` for each record: `:certain(reading)`, or `:ambiguous(readings)` in
order of time. A reading is as precise as its record, so "1:50" is certain once it can only be one
minute of one day. Its `earliest` and `latest` say where the record can be within that minute. Each
is a `Timestamp`, with a `moment`, an `offset_seconds` and a `local()` date and time, which stops at
the millisecond. A record with no day or time of day gets ranges, unless it's known to the second.
`half_day` narrows the times, but isn't a time of day by itself, so "3 June, pm" prints as a date.

| It fails with | When |
|-|-|
| `:contradiction(run)` | Records `run.first` to `run.last` can't all be right, though they can without either one of those two. Times of day are judged by the clock changes within a year of the anchors. Check `run.place()` first. Mend or blank a record, or loosen an anchor or a gap, and try again. |
| `:open_start`, `:open_end` | Nothing limits that end of the logbook. |
| `:no_such_record(n)`, `:no_such_gap(n)` | An anchor or a gap is for a record that isn't there. |
| `:too_many_alternatives(n)` | Record `n` went over `max_alternatives`. |

A run can be long. With two-digit years and no longest gap, two rows that are out of order would fit
a century apart, so the run reaches the anchors at both ends. Its *place* is the part of it that
fits nowhere in the period that the anchors, written years and gap limits allow, which is those two
rows. So a place assumes that the anchors are right. If those limits contradict each other, it's the
whole run. Runs are compared without their places. A run can't be a Map's key, and a pattern for one
needs `..`, as in `Run { first, last, .. }`.

## Carrying on past slips
A *slip* is a record whose written parts are wrong. `complete_with_slips(book, max_slips)` allows up
to that many, and points to the records to check.

```stet
book = Logbook {
  records: [
    Partial { hour: 10, minute: 0, second: 0 },
    Partial { hour: 10, minute: 0, second: 5 },
    Partial { hour: 10, minute: 0, second: 3 },
    Partial { hour: 10, minute: 0, second: 9 },
  ],
  clock: tzdata.load("America/New_York") else panic("no such zone"),
  anchors: [Anchor.at(0, time.parse("2024-06-03T10:00:00-04:00") else panic("a bad time"))],
  gap: Gap { max: 1h },
}

found = timestamps.complete_with_slips(book, max_slips: 3)
Console.print("slips: {found.slips}")
for record, answer in found.answers {
  match answer {
    :certain(reading) => Console.print("{reading}")
    :ambiguous(readings) => Console.print("one of {readings}")
    :suspect(suspect) => {
      Console.print("check record {record}: {suspect.if_right} if it's right")
      Console.print("  or else {suspect.if_wrong}")
    }
  }
}
```
```text
slips: 1
2024-06-03T10:00:00-04:00
check record 1: [2024-06-03T10:00:05-04:00] if it's right
  or else from 2024-06-03T10:00:00.000000-04:00 to 2024-06-03T10:00:03.999999-04:00
check record 2: [2024-06-03T10:00:03-04:00] if it's right
  or else from 2024-06-03T10:00:05.000000-04:00 to 2024-06-03T10:00:09.999999-04:00
2024-06-03T10:00:09-04:00
```

**The answers are wrong if there were really more slips than the fewest, or if an anchor is wrong.**
That goes for the certain ones too. Anchors and gap limits are never doubted, so sound records take
the blame for them. A mistake that causes no contradiction isn't found at all.

An *explanation* is a smallest set of records which, left blank, let the logbook fit. `slips` is its
size, and there may be many of that size.
- A record that's in any explanation is a `:suspect`. `if_right` has its readings under those that
  leave it out, and is empty if none does. `if_wrong` has its `earliest` and `latest` moment under
  those that have it. Suspects' readings needn't be in order with each other.
- Every other record is `:certain` or `:ambiguous`, over all the times that any explanation leaves it.
- A logbook that fits has no slips, and gets the answers that `complete` gives.
- It fails as `complete` does, but only with a contradiction if no explanation is within `max_slips`.
- A written year may be the slip. So if slips are allowed and the logbook doesn't fit, anchors and gap
  limits alone have to limit both ends, or it's an `:open_start` or an `:open_end`.

## Answers on another clock
`complete_on(book, clock)` and `complete_with_slips_on(book, max_slips, clock)` give the answers on a
second clock, which can be any `zone.Zone`. The records are still read on the logbook's own. With the
logbook of the first example, and `import zone { Zone }`:

```stet
for answer in timestamps.complete_on(book, Zone.new_utc()) { Console.print("{answer}") }
```
```text
2024-11-03T03:40+00:00
2024-11-03T05:50+00:00
2024-11-03T05:55+00:00 or 2024-11-03T06:55+00:00
2024-11-03T08:15+00:00
```

Every `Timestamp` has the second clock's date, time and offset, including a suspect's `if_wrong`. The
slips, the suspects and any contradiction are the same as without it.
- A reading is as precise as its record, and is certain if the second clock writes it only one way.
  **So a certain time can become ambiguous.** 3 June in New York is `2024-06-03 or 2024-06-04` in UTC,
  and its hour 21 is hour 6 or 7 in Kolkata. Each reading's `earliest` and `latest` say which part.
- A range is cut at the second clock's changes, and not at the logbook's.
- `max_alternatives` also limits the readings on the second clock, so a date can go over a limit of 1.
- Besides a `Problem`, they fail with `OffCalendar { record }` if the second clock would show one of
  that record's times outside the years 0 to 9999.

## How long it takes
The time grows with the number of records and alternatives, and is much the same on a second clock.
`max_alternatives` limits memory and not time.

| Job | Takes |
|-|-|
| Completing 300,000 records, or blaming a few neighbors among them | up to a second |
| Blaming a run that reaches across them all, as with two-digit years | 1 to 2 seconds |
| Blaming a wrong anchor among them | usually under 3 seconds, and up to 20 for decades of records with no dates |
| Blaming a few records, even if they only have milliseconds | usually under 0.1 seconds |
| Finding up to 100 scattered slips in 200,000 lines, with any allowance | usually 1 to 5 seconds and 100 MB |
| Refusing those lines for too many slips, or for an anchor in the wrong year | usually under a second with one slip allowed, and under 5 with 100 |

If the records have their years in full, it doesn't matter how far apart the anchors are.

It's slower where neighbors' clashes don't reveal the slips one by one, and memory then grows with
the records times the slips, which `max_alternatives` doesn't limit. If those 100 slips come in
bursts of three, or stand in for a wrong anchor, or the records are hours apart with no dates and no
longest gap, it takes up to 40 seconds and 3 GB.

These kinds of logbook are known to take minutes:
- **Thousands of slips, when thousands are allowed.** With 10,000 slips in 200,000 lines that have no
  year, allowing 1,000 takes 2 seconds, 5,000 takes 30, and finding them all takes two minutes. With
  only times of day, finding them all was stopped after four minutes and 16 GB. An anchor in the wrong
  year can make every line a slip, and finding 200,000 of those takes three minutes.
- **A long blamed run that has dates, but no year or anchor.** It's tried in every year. One of 8,600
  records takes a minute, and longer ones take far more.
- **A blamed run that mixes records of different kinds, under anchors that are decades apart.** If it
  only conflicts through records that have a second with no minute and others that have just a
  fraction, it's tried in every minute that the anchors allow. That's most of a second for each year.
- **Loose anchors or gaps that leave tens of millions of alternatives,** even if a later record rules
  them all out. 200,000 times of day with a year to spare take 16 seconds and 7 GB, and records that
  come round more often take far more. Set `max_alternatives` to be refused instead.

## What's proved
A list of times *fits* if the clock shows each record's written parts at its time, and all the
anchors and gap limits hold, with `gaps_before` in place of `gap` where it has an entry. A time is
*possible* for a record if some list that fits has it there. Two times *read alike* if the clock
shows the same up to the record's precision and, unless that's just a date, has the same offset. So
the two passes of a repeated hour never count as one time of day.

All four functions always end and never panic, though they can take very long or run out of memory.
Making their input can panic: a `Gap`'s limits and each written part's range are checked when you
make one, so test those first if they come from outside.

If you set `max_alternatives`, it isn't proved that you only get `:too_many_alternatives` for a record
that really goes over it. That's tested against a model for `complete`, and only by a few examples
with slips or a second clock. If you don't set it, it's proved that you never get that failure.

Whenever `complete` returns:
- There's one answer for each record, in the same order. Their `earliest()` times fit as a list, so
  they never run backward.
- A record's precision is that of its smallest part other than `half_day`, or a second if it has no
  day or time of day.
- A record is certain exactly when all its possible times read alike.
- No possible time is left out of the readings.
- The earliest and the latest time of each reading are possible. So they agree with everything that
  was written down.
- Every instant in a range is possible, and only a record with no day or time of day gets a range.
  In any other reading all the possible times read alike, so "11:40 or 23:40" is always two
  readings. A gap limit or a clock change may still rule out some instants within such a reading.
- The readings are in order and don't overlap. Each begins just after an impossible instant or at a
  clock change, and the same written time isn't offered twice in a row.
- No ambiguous record has more readings than `max_alternatives`.

Whenever it fails for any other reason than that limit, the reason is true:
- `:contradiction(run)`: No list fits. The run is within the logbook, and can fit without its first
  record, and without its last.
  - If it has a year, a month or a day, it fits at no time at all. That leaves out a run in which
    some record has a second with no minute, or a fraction with no second.
  - Any run fits at no time within a year of what the anchors, written years and gap limits allow.
    If those contradict each other, that's within a year of the anchors and years themselves. So
    times of day may be blamed though they'd fit under the clock changes of a distant year.
  - Its place is a part of it that fits nowhere in the period that the anchors, written years and gap
    limits allow, and fits there without its first record, and without its last. If those limits
    contradict each other, it's the whole run.
- `:no_such_record(n)`, `:no_such_gap(n)`: An anchor or a gap really is for that missing record. A
  logbook that has one is always refused.
- `:open_start`: No record has a year or an earliest time, with a `max` on every gap before it.
  `:open_end` is the same for the other end. Such a logbook is always refused, unless it's empty.

Whenever `complete_with_slips` returns:
- `slips` is the fewest records that can be left blank for the logbook to fit, and is within
  `max_slips`. There's one answer for each record, in the same order.
- With no slips, the answers are those of `complete`. The rest of this list is for one or more.
- A record is a suspect exactly when some explanation has it. `if_wrong` is exactly its earliest and
  latest moment under those.
- A record's readings have every time that it can have under an explanation that leaves it out. Both
  ends of each reading are such times, so they agree with all that the record has written. So is every
  instant in a range, and in any other reading all such times read alike.
- Only a record with no day or time of day gets a range.
- A record that's no suspect is certain exactly when all those times read alike.
- The readings are in order and don't overlap. No suspect or ambiguous record has more than
  `max_alternatives`.

Its failures are true in the same way as those of `complete`, with two additions:
- A contradiction also means that no explanation is within `max_slips`.
- If slips are allowed and the logbook doesn't fit, a written year doesn't count as limiting an end.
  Unless anchors and gap limits alone limit both ends, you get neither answers nor a contradiction.

On a second clock:
- All that's listed above for answers holds. The logbook's own clock still decides which times are
  possible. The second decides how they're written, which read alike, and where a range is cut. A
  reading may also begin where it moves on to a new date or time.
- Every timestamp is in the years 0 to 9999 on the second clock.
- If you get answers both with the second clock and without it, they have the same number of slips
  and the same suspects. You may get answers from only one, because of `max_alternatives` or
  `OffCalendar`.
- Every `Problem` but `:too_many_alternatives` is the same with the second clock as without it, down
  to a contradiction's run and place.
- `OffCalendar { record }`: That record really can be at a time, under some explanation if there are
  slips, that the second clock shows outside those years.
- The logbook's own clock gives just the answers, or the problem, that naming none does.

The proofs take the calendar and the zone's offsets from the `time` and `zone` packages. They take
your anchors, gap limits and table of clock changes to be right.

These are only tested, by examples and against plain models:
- how readings, suspects and problems are printed, and that times read alike just when they're
  printed the same
- `Timestamp.local()` and `Anchor.at`
- which run is named if there are several, and that a gap of years isn't blamed for a wrong anchor
- that with slips, a record that has a day or a time of day gets no time twice in a row, and that a
  contradiction has the run and the place that `complete` gives
- that the search for slips keeps to `max_alternatives`, by examples alone
- speed: some long logbooks are quick to complete, to blame, to find up to 100 slips in or to refuse
  for too many, and some of them need only a small `max_alternatives`. The figures above were
  measured by hand.
