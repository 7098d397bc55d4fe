# Reviews
The three bugs below have since been fixed, and so have known gaps 4 and 8. README.md has today's
figures on time. The owner has decided that the other gaps stay as they are.

## 2027-01-08: the whole package, at ab95f66
I found one bug, which is in the time taken. I saw no wrong answer and no panic.

### Bug: allowing one slip takes minutes to report a contradiction that `complete` finds at once
**Input.** 200,000 records in New York, each with an hour, a minute and a second. Record `i` is really
at 2022-06-01T00:00-04:00 plus `5 * i` minutes, and is written seven minutes early if `i % 20 == 10`.
The last is anchored at its true time, and gaps are at most 12 hours. Call
`complete_with_slips(book, 1)`. Lines that are slightly out of order are common in a log with several
writers, and a caller doesn't know how many there are before asking.

**The right answer** is a contradiction with run and place 9 to 10, within seconds. `complete` gives
it in 0.3 s, and the first 31 records already need two slips. README.md says that the work follows the
slips that there are, but none is reported here, and the worst time that it gives is 25 seconds.

**What it did.** It gave that contradiction after **351 s**. Others like it, all with one slip allowed:

| Records | Written | Early | Anchor | Longest gap | Took |
|-|-|-|-|-|-|
| 200,000, 5 min apart | time of day | 1 in 100, by 7 min | last | 12 hours | 76 s |
| 50,000, 10 s apart | time of day | 1 in 20, by 15 s | first | 12 hours | 37 s |
| 200,000, 10 s apart | time of day | 1 in 20, by 15 s | first | 12 hours | stopped at 240 s |
| 200,000, 10 s apart | month, day and time | 1 in 100, by 15 s | first | 30 days | 66 s |
| 200,000, 10 s apart | month, day and time | 1 in 20, by 15 s | first | 30 days | stopped at 240 s |

Those 10 s apart begin at 2024-06-03T00:00-04:00. `complete` takes 0.3 s or less on the two that I
stopped. Times are from `stet build`, with up to four runs at once on four cores.

### Known gaps, for the owner to decide
README.md or NOTES.md names each of these. I tried them, and each could hurt a user.
1. **A wrong anchor can pass for slips.** 9:00, 9:20 and 9:40, anchored at 9:00 and by mistake at 9:10,
   give two slips, and both sound records are called wrong. On 200,000 lines, an anchor that was 27
   hours out often gave answers, with as many as 254 slips, in up to 26 s and 1.7 GB.
2. **A second clock can refuse what was certain.** 3 June 2024 in New York, with a `max_alternatives`
   of 1, is certain on its own clock and `:too_many_alternatives(0)` in UTC. A logbook of dates with
   one slip loses its slips and suspects in the same way, which the ticket's first "must hold" may
   rule out. These are NOTES.md's two open questions.
3. **A loose anchor fills memory, and there's no limit by default.** 2,000 times of day, with the first
   anchored anywhere in 25 years, took 1.2 GB. That grows in step with the records.
4. **`max_alternatives` doesn't limit time.** Three records with only milliseconds (450, 500 and 100),
   the first anchored and gaps of at most 100 ms, took 44 s to blame. README.md's slowest figure for
   a short run is a few seconds.
5. **Sound records are blamed for an anchor that's years out.** With a table whose one change is on
   2024-11-03, and 0:30, 1:50, 1:10 anchored in 2021, the run and the place are 1 to 2.

### What I tried
All of it went through a caller that I didn't commit.
- About 14,000 small logbooks made from known times, some with slips, against a model in Python that
  tries every set of records. They were around 14 clock changes and turns of the calendar, such as
  Samoa's lost day and clocks that go back over midnight, on their own clock and on others. Every
  slip count, suspect, reading and printed answer agreed, as did whether there's a contradiction.
- 20,000 exact times in the years 2 to 9997, between random zones. Every printed time parses back to
  its moment. 395 differ from Python's, whose zone data is older (2025b against 2026f). The ones I
  looked at are before 1976 or far in the future. I put them down to the data, but didn't check each.
- The ends of the calendar, the widest offsets, no records, a limit of 0, and 300,000 tied records.
- 559 logbooks of 2,000 records and about 150 of 200,000, changing the written parts, the anchors, the
  gaps, the kind of mistake and the allowance. Each small one took under 3 s. I stopped two large ones
  at 45 s, each with a wrong anchor and 1,000 slips allowed. Two like them took 45 and 48 s to give a
  contradiction, against 6 and 2 s with one slip allowed.

## 2027-01-08: a second look, at 2514dc4
I found two more bugs, both in the time taken when slips are allowed. I saw no panic, and no answer
that the rules forbid. The bug above is still open. All the long logbooks here are in New York, and
those that I describe begin at 2022-06-01T00:00-04:00. Times are from `stet build`, with up to four
runs at once on four cores.

### Bug 1: with an anchor in the wrong year, allowing one slip takes minutes
**Input.** 100,000 sound records, 10 seconds apart, each with its year, month, day, hour, minute and
second. Record 0 is anchored a year late by mistake, at exactly 2023-06-01T00:00-04:00. Gaps are at
most 30 days. Call `complete_with_slips(book, 1)`.

**The right answer** is a contradiction with run and place 0 to 0, within seconds. The first two
records already need two slips. `complete` gives it in 12 ms for 200,000 records, and README.md says
that finding a wrong anchor takes up to 20 seconds.

**What it did.** It gave that contradiction after **199 s**. It took 9 s for 20,000 records and 57 s
for 50,000, and I stopped 200,000 at **500 s**. Unlike in the first review's bug, no line is out of
order. With the last record anchored a year late in place of the first, 200,000 take 0.2 s.

### Bug 2: finding a single slip takes minutes if the anchors are wide
**Input.** 200,000 records, five minutes apart, each with its year, month, day, hour, minute and
second. Record 100,000 is written seven minutes early. There are no gap limits. Record 0 is no earlier
than 1970-01-01T00:00Z, and the last is no later than 9999-01-01T00:00Z. Call
`complete_with_slips(book, 1)`. Without anchors, such a log is refused as having an open start, so a
caller who knows nothing more is led to give bounds like these.

**The right answer** is one slip and two suspects, with all the rest certain, within seconds. The
ticket on slips (c113fa4) asks that even 100 slips in 200,000 lines "take seconds, not minutes". None
of README.md's slow cases applies. With the same anchors, `complete` blames 99999 to 100000 in 0.3 s.

**What it did.** It gave that answer after **384 s**. Just 5,000 records took 10 s. For 200,000, the
time depends on the anchors' years, though the counts of slips, suspects and certain times don't:

| Anchors | 2022 to 2025 | 1900 to 2100 | 1970 to 3000 | 1970 to 9999 |
|-|-|-|-|-|
| Took | 0.5 s | 3.6 s | 38 s | 384 s |

### More known gaps, for the owner to decide
README.md or NOTES.md names each of these, and the numbers go on from the list above.

6. **A clock that's reset for a while makes sound lines certain in the wrong year.** Take 2,000 lines
   with no year, five minutes apart, with the last anchored and gaps of at most 30 days. Lines 1000 to
   1049 count up from 1 January 00:00, as after a reboot. With 1,000 slips allowed, it reports 12, since
   a dozen blanks bridge a year. So 1,031 lines are certain at wrong times, with line 0 in 2021. That
   follows the rule of fewest slips, which README.md warns of, but nothing in the answer shows it.
7. **Trying a dated run in every year can take minutes, with no slips allowed.** Take lines with only a
   month and a day, at a steady pace, with the middle one there three times. The first is anchored, and
   gaps are from that pace up to an hour. `complete` took 59 s on 30,000 lines that were 10 s apart, for a
   run of 8,641 records. README.md gives 20 s for 10,000. I stopped 260,000 lines, 1 s apart, at 500 s.
   The owner chose "however long that takes", so I don't count it as a bug.
8. **A run that reaches both anchors is slow to blame.** Take 300,000 rows with two-digit years, five
   minutes apart, with no longest gap and the middle one seven minutes early. `complete` took 13 s with
   anchors from 2022 to 2026, and 36 s from 2000 to 2100. README.md says that such a run is long, but
   also that finding a slip among 300,000 records takes up to a second.

### What I tried
All of it but the last item went through a separate project that added the package by `stet add`.
- 10,000 small logbooks made from known times, on my own tables of clock changes, with offsets of odd
  seconds or a whole day, and a second clock for two in three. They had random sets of written parts,
  `gaps_before` down to the microsecond, two anchors on one record, and dates from the year 99 to 2100,
  with many around 1970. Half had one impossible date. Every slip count, offset, printed timestamp and
  `local()` was right, and the true time was never missing. With the largest allowance and a
  `max_alternatives` of 1 to 4, each gave the same answers or was refused for that limit.
- 900 logbooks of 5,000 records, for time and panics alone, and 15 of them again at 200,000. They had
  exact and shortest gaps, blank lines, date headings, dropped, repeated and swapped lines, and clocks
  that ignore summer time or are really in UTC. None took over 30 s.
- 160 logbooks of 200,000 with about 100 scattered slips, such as one wrong field, 30 February or a
  time in 1970, also for time and panics. The slowest took 18 s and 1.5 GB, for nine million readings.
- The two scripts in test/ as they were before the second clock (f4feb36). They still compile and pass,
  and take about as long as they did then. The demo builds, and its answers are right.
