# timestamps
Old logs leave out the year, handwritten sheets leave out the afternoon, and local clocks repeat an
hour each fall. This Stet package works out the full times. You give it the records in order, the
clock that they were read from, and a few moments that you know. For each record, it gives you the
one time that's possible or else all the alternatives. If the records can't all be right, it says
which ones to check.

## Completing a logbook
Add the package to your project with `stet add PATH_TO_THIS_FOLDER logs/timestamps`. Then fill in a
`Logbook`, and pass it to `complete`. This sheet was kept on the night that the clocks went back. We
know when its last line was written, and that no two lines are more than 150 minutes apart.

```stet
import logs/timestamps { Anchor, Gap, Logbook, Partial }
import time
import tzdata

fn main() {
  book = Logbook {
    records: [
      Partial { hour12: 11, minute: 40 },
      Partial { hour12: 1, minute: 50 },
      Partial { hour12: 1, minute: 55 },
      Partial { hour12: 3, minute: 15 },
    ],
    clock: tzdata.load("America/New_York") else panic("no such zone"),
    anchors: [Anchor.at(3, time.parse("2024-11-03T03:15:00-05:00") else panic("a bad time"))],
    gap: Gap { max: 150m },
  }

  for answer in timestamps.complete(book) {
    match answer {
      :certain(reading) => Console.print("{reading}")
      :ambiguous(readings) => Console.print("one of {readings}")
    }
  }
}
```
```text
2024-11-02T23:40-04:00
2024-11-03T01:50-04:00
one of [2024-11-03T01:55-04:00, 2024-11-03T01:55-05:00]
2024-11-03T03:15-05:00
```
demo/main.stet does the same for lines of text. Build it with `stet build demo/main.stet -o tmp/demo`.

### What goes in
| Field | What it holds |
|-|-|
| `records` | Each record is a `Partial`, with any of `year`, `year_of_century`, `month`, `day`, `weekday`, `hour`, `hour12`, `half_day`, `minute`, `second` and `fraction`. A fraction is `:milliseconds(n)` or `:microseconds(n)`. |
| `clock` | This `zone.Zone` is the table of clock changes. Load one from `tzdata`, or list your own with `Zone.from_changes`. |
| `anchors` | An anchor says when one record happened, and records count from 0. `Anchor.at(record, moment)` is exact to the microsecond. `Anchor { record, earliest, latest }` is a range, and either end can be left out. |
| `gap` | Its `min` and `max` limit the time that really passed from one record to the next. By default there's no `max`, and two records can be at the same instant. |
| `gaps_before` | This has other limits for the gap just before some records, such as a weekend in a day's sheets. |
| `max_alternatives` | The call gives up if a record has more alternatives than this at any point in the search, or in its answer. There's no limit by default, so set one for input that you don't control. |

Something has to limit how early the first record is, and how late the last is. One exact anchor or
written year is enough if every gap has a `max`. Otherwise, anchor both ends.

It's a panic to make a written part that's out of its range, or a `Gap` with a negative `min` or a
`max` below its `min`. So test those values first if they come from outside.

### What comes out
Each record gets `:certain(reading)`, or `:ambiguous(readings)` in order of time. A *reading* is as
precise as its record, so "1:50" is certain once it can only be one minute of one day. Its `earliest`
and `latest` say where the record can be within that minute. Each is a `Timestamp`, with a `moment`,
an `offset_seconds` and a `local()` date and time, which stops at the millisecond.

A record with no day or time of day gets ranges, unless it's known to the second. `half_day` narrows
the times, but isn't a time of day by itself, so "3 June, pm" prints as a date.

### When it fails
| Problem | What it means |
|-|-|
| `:contradiction(run)` | Records `run.first` to `run.last` can't all be right, though they can without either one of those two. Check `run.place()` first. Mend or blank a record, or loosen an anchor or a gap, and try again. |
| `:open_start`, `:open_end` | Nothing limits that end of the logbook. |
| `:no_such_record(n)`, `:no_such_gap(n)` | An anchor or a gap is for a record that isn't there. |
| `:too_many_alternatives(n)` | Record `n` went over `max_alternatives`. |

A *run* can be long. With two-digit years and no longest gap, two rows that are out of order would
fit a century apart, so the run reaches the anchors at both ends. Its *place* is just those two rows.
That's the part of the run that fits nowhere in the period that the anchors, written years and gap
limits allow, so a place assumes that the anchors are right.

Runs are compared without their places. A run can't be a Map's key, and a pattern for one needs `..`,
as in `Run { first, last, .. }`.

## Carrying on past slips
A *slip* is a record whose written parts are wrong. `complete_with_slips` allows up to `max_slips` of
them, and points to the records to check. Here the middle two lines are out of order.

```stet
import logs/timestamps { Anchor, Gap, Logbook, Partial }
import time
import tzdata

fn main() {
  book = Logbook {
    records: [0, 5, 3, 9].list().map(second => Partial { hour: 10, minute: 0, second }),
    clock: tzdata.load("America/New_York") else panic("no such zone"),
    anchors: [Anchor.at(0, time.parse("2024-06-03T10:00:00-04:00") else panic("a bad time"))],
    gap: Gap { max: 1h },
  }

  found = timestamps.complete_with_slips(book, max_slips: 3)
  Console.print("slips: {found.slips}")
  for record, answer in found.answers {
    if answer is :suspect(suspect) {
      Console.print("check record {record}: {suspect.if_right} if it's right")
      Console.print("  or else {suspect.if_wrong}")
    } else {
      Console.print("{answer}")
    }
  }
}
```
```text
slips: 1
2024-06-03T10:00:00-04:00
check record 1: [2024-06-03T10:00:05-04:00] if it's right
  or else from 2024-06-03T10:00:00.000000-04:00 to 2024-06-03T10:00:03.999999-04:00
check record 2: [2024-06-03T10:00:03-04:00] if it's right
  or else from 2024-06-03T10:00:05.000000-04:00 to 2024-06-03T10:00:09.999999-04:00
2024-06-03T10:00:09-04:00
```
An *explanation* is a smallest set of records which, left blank, let the logbook fit. `slips` is its
size, and there may be many of that size. A record that's in any of them is a `:suspect`. Its
`if_right` has its readings under those that leave it out, and is empty if none does. Its `if_wrong`
has its `earliest` and `latest` moment under those that have it. Every other record is `:certain` or
`:ambiguous`, over all the times that any explanation leaves it.

A logbook that fits gets the answers that `complete` gives. One that doesn't is only a contradiction
if no explanation is within `max_slips`. A written year may be the slip, so anchors and gap limits
alone then have to limit both ends, or you get an `:open_start` or an `:open_end`.

## Answers on a second clock
`complete_on(book, clock)` and `complete_with_slips_on(book, max_slips, clock)` give every `Timestamp`
on another `zone.Zone`. The records are still read on the logbook's own. To get the first example's
answers in UTC, add `import zone`, and call `timestamps.complete_on(book, zone.Zone.new_utc())`.

```text
2024-11-03T03:40+00:00
2024-11-03T05:50+00:00
one of [2024-11-03T05:55+00:00, 2024-11-03T06:55+00:00]
2024-11-03T08:15+00:00
```
A record is then certain if the second clock writes it only one way. So two readings can become one,
and a certain time can become ambiguous: 3 June in New York is `2024-06-03 or 2024-06-04` in UTC, and
its hour 21 is hour 6 or 7 in Kolkata. A range is cut at the second clock's changes, and not at the
logbook's. These two functions can also fail with `OffCalendar { record }`, if the second clock would
show one of that record's times outside the years 0 to 9999.

## Known gaps
**With slips, even the certain answers are wrong if there were really more than the fewest, or if an
anchor is wrong.** Nothing in the answer shows it. A mistake that causes no contradiction isn't found
at all.
- **A wrong anchor can pass for slips,** since anchors and gap limits are never doubted. If 9:00, 9:20
  and 9:40 are anchored at 9:00 and by mistake at 9:10, two sound records are called wrong.
- **A clock that was reset can pass for a few slips.** Take 2,000 lines with no year, five minutes
  apart and with the last anchored, of which 50 in the middle count up from 1 January. With gaps of up
  to 30 days, a dozen blanks can bridge a year. So you get 12 slips, and the lines before them are
  certain in the wrong year. A tight longest gap helps: with gaps of up to a day, the suspects are
  just those 50 lines, and every other line is certain at its true time.
- **Sound records can be blamed for an anchor that's years out.** Times of day are judged by the clock
  changes within a year of the anchors. So "1:50, then 1:10" is blamed, and the anchor isn't, if the
  anchor is years from any night on which the clocks went back.
- **A second clock can refuse what was certain,** since `max_alternatives` also counts the readings on
  that clock. With a limit of 1, 3 June in New York is refused in UTC. A logbook with slips is refused
  in the same way, and you then don't get its suspects.
- **A loose anchor or gap can fill memory.** 2,000 times of day, with the first anchored anywhere in
  25 years, take 1.2 GB. Set `max_alternatives` to be refused instead. It limits memory and not time.
- **Some logbooks take minutes,** such as one whose long dated run has to be tried in every year.

## How long it takes
The time grows with the number of records and alternatives, and is much the same on a second clock.
If the records have their years in full, it doesn't matter how far apart the anchors are.

| Job | Takes |
|-|-|
| Completing 300,000 records, or blaming a few neighbors among them | up to a second |
| Blaming a run that reaches across them all, as with two-digit years | 1 to 2 seconds |
| Blaming a wrong anchor among them | usually under 3 seconds, and up to 20 for decades of records with no dates |
| Blaming a few records, even if they only have milliseconds | usually under 0.1 seconds |
| Finding up to 100 scattered slips in 200,000 lines, with any allowance | usually 1 to 5 seconds and 100 MB |
| Refusing those lines for too many slips, or for an anchor in the wrong year | usually under a second with one slip allowed, and under 5 with 100 |

It's slower where neighbors' clashes don't reveal the slips one by one, and memory then grows with
the records times the slips, which `max_alternatives` doesn't limit. If those 100 slips come in
bursts of three, or stand in for a wrong anchor, or the records are hours apart with no dates and no
longest gap, it takes up to 40 seconds and 3 GB.

These kinds of logbook are known to take minutes:
- **There are thousands of slips, and thousands are allowed.** With 10,000 slips in 200,000 lines that
  have no year, allowing 1,000 takes 2 seconds, 5,000 takes 30, and finding them all takes two minutes.
  With only times of day, finding them all was stopped after four minutes and 16 GB. An anchor in the
  wrong year can make every line a slip, and finding 200,000 of those takes three minutes.
- **A long blamed run has dates, but no year or anchor.** It's tried in every year, however long that
  takes. One of 8,600 records takes a minute, and longer ones take far more.
- **A blamed run mixes records of different kinds, and the anchors are decades apart.** If it only
  conflicts through records that have a second with no minute and others that have just a fraction,
  it's tried in every minute that the anchors allow. That's most of a second for each year.
- **Loose anchors or gaps leave tens of millions of alternatives,** even if a later record rules them
  all out. 200,000 times of day with a year to spare take 16 seconds and 7 GB, and records that come
  round more often take far more.

## What's proved
The proofs take the calendar and the zone's offsets from the `time` and `zone` packages, and take
your anchors, gap limits and table of clock changes to be right. All four functions are proved to end
and never to panic, though they can take very long or run out of memory.

A list of times *fits* if the clock shows each record's written parts at its time, and all the
anchors and gap limits hold. A time is *possible* for a record if some list that fits has it there.
If there are slips, the list has to fit under an explanation that leaves the record out. Two times
*read alike* if the clock shows the same up to the record's precision and, unless that's just a date,
has the same offset. So the two passes of a repeated hour never count as one time of day.

### Answers
- There's one answer for each record, in the same order. Its precision is that of the record's
  smallest part other than `half_day`, or a second if it has no day or time of day.
- No possible time is left out of the readings, which are in order and don't overlap.
- The earliest and the latest time of each reading are possible, so they agree with everything that
  the record has written.
- Only a record with no day or time of day gets a range, and every instant in a range is possible. In
  any other reading all the possible times read alike, so "11:40 or 23:40" is always two readings. A
  gap limit or a clock change may still rule out some instants within such a reading.
- A record that's no suspect is certain exactly when all its possible times read alike.
- No suspect or ambiguous record has more readings than `max_alternatives`.
- If the logbook fits as it's written, the answers' `earliest()` times fit as a list, so they never run
  backward. The same written time isn't offered twice in a row, and each reading begins just after an
  impossible instant or at a clock change. Allowing slips then changes no answer.
- `slips` is the fewest records that can be left blank for the logbook to fit, and is within
  `max_slips`. A record is a suspect exactly when some explanation has it, and `if_wrong` is exactly
  its earliest and latest moment under those. Suspects' readings needn't be in order with each other.

### Failures
- After `:contradiction(run)`, no list fits, and no explanation is within `max_slips`. The run is in
  the logbook, and can fit without its first record, and without its last.
  - It fits at no time within a year of what the anchors, written years and gap limits allow. If those
    contradict each other, that's within a year of the anchors and years themselves.
  - If it has a year, a month or a day, it fits at no time at all. That leaves out a run in which some
    record has a second with no minute, or a fraction with no second. Those come round too often to
    try in every year.
  - Its place is a part of it that fits nowhere in the period that the anchors, written years and gap
    limits allow, and fits there without its first record, and without its last. If those limits
    contradict each other, it's the whole run.
- After `:no_such_record(n)` or `:no_such_gap(n)`, an anchor or a gap really is for that missing
  record. A logbook that has one is always refused.
- After `:open_start`, no record has a year or an earliest time, with a `max` on every gap before it.
  `:open_end` is the same for the other end. Such a logbook is always refused, unless it's empty. If
  slips are allowed and the logbook doesn't fit, a written year doesn't count.
- You never get `:too_many_alternatives` unless you set `max_alternatives`.

### On a second clock
- All that's listed for answers holds. The logbook's own clock still decides which times are possible.
  The second decides how they're written, which read alike, and where a range is cut. A reading may
  also begin where it moves on to a new date or time.
- Every timestamp is in the years 0 to 9999 on the second clock. After `OffCalendar { record }`, that
  record really can be at a time that isn't, under some explanation if there are slips.
- If you get answers both with the second clock and without it, they have the same number of slips and
  the same suspects. You may get answers from only one, because of `max_alternatives` or `OffCalendar`.
- Every `Problem` but `:too_many_alternatives` is the same with the second clock as without it, down to
  a contradiction's run and place.
- Naming the logbook's own clock gives just the answers, or the problem, that naming none does.

## What's only tested
Examples and plain models check the rest.
- A record that's refused for `max_alternatives` really goes over it. That's tested against a model
  for `complete`. Only a few examples test it with slips or a second clock, or test that the search for
  slips keeps to the limit.
- Readings, suspects and problems are printed as shown, and times read alike just when they're printed
  the same. `Timestamp.local()` and `Anchor.at` give the right times.
- The expected run is named if there are several, and a gap of years isn't blamed for a wrong anchor.
- With slips, a record that has a day or a time of day gets no time twice in a row, and a contradiction
  has the run and the place that `complete` gives.
- Some long logbooks are quick to complete, to blame, to find up to 100 slips in or to refuse for too
  many, and some of them need only a small `max_alternatives`. The figures above were measured by hand.
