# Reviews

## 2027-01-08: the whole package, at ab95f66
I found one bug, which is in the time taken. I saw no wrong answer and no panic.

### Bug: allowing one slip takes minutes to report a contradiction that `complete` finds at once
**Input.** 200,000 records in New York, each with an hour, a minute and a second. Record `i` is really
at 2022-06-01T00:00-04:00 plus `5 * i` minutes, and is written seven minutes early if `i % 20 == 10`.
The last is anchored at its true time, and gaps are at most 12 hours. Call
`complete_with_slips(book, 1)`. Lines that are slightly out of order are common in a log with several
writers, and a caller doesn't know how many there are before asking.

**The right answer** is a contradiction with run and place 9 to 10, within seconds. `complete` gives
it in 0.3 s, and the first 31 records already need two slips. README.md says that the work follows the
slips that there are, but none is reported here, and the worst time that it gives is 25 seconds.

**What it did.** It gave that contradiction after **351 s**. Others like it, all with one slip allowed:

| Records | Written | Early | Anchor | Longest gap | Took |
|-|-|-|-|-|-|
| 200,000, 5 min apart | time of day | 1 in 100, by 7 min | last | 12 hours | 76 s |
| 50,000, 10 s apart | time of day | 1 in 20, by 15 s | first | 12 hours | 37 s |
| 200,000, 10 s apart | time of day | 1 in 20, by 15 s | first | 12 hours | stopped at 240 s |
| 200,000, 10 s apart | month, day and time | 1 in 100, by 15 s | first | 30 days | 66 s |
| 200,000, 10 s apart | month, day and time | 1 in 20, by 15 s | first | 30 days | stopped at 240 s |

Those 10 s apart begin at 2024-06-03T00:00-04:00. `complete` takes 0.3 s or less on the two that I
stopped. Times are from `stet build`, with up to four runs at once on four cores.

### Known gaps, for the owner to decide
README.md or NOTES.md names each of these. I tried them, and each could hurt a user.
1. **A wrong anchor can pass for slips.** 9:00, 9:20 and 9:40, anchored at 9:00 and by mistake at 9:10,
   give two slips, and both sound records are called wrong. On 200,000 lines, an anchor that was 27
   hours out often gave answers, with as many as 254 slips, in up to 26 s and 1.7 GB.
2. **A second clock can refuse what was certain.** 3 June 2024 in New York, with a `max_alternatives`
   of 1, is certain on its own clock and `:too_many_alternatives(0)` in UTC. A logbook of dates with
   one slip loses its slips and suspects in the same way, which the ticket's first "must hold" may
   rule out. These are NOTES.md's two open questions.
3. **A loose anchor fills memory, and there's no limit by default.** 2,000 times of day, with the first
   anchored anywhere in 25 years, took 1.2 GB. That grows in step with the records.
4. **`max_alternatives` doesn't limit time.** Three records with only milliseconds (450, 500 and 100),
   the first anchored and gaps of at most 100 ms, took 44 s to blame. README.md's slowest figure for
   a short run is a few seconds.
5. **Sound records are blamed for an anchor that's years out.** With a table whose one change is on
   2024-11-03, and 0:30, 1:50, 1:10 anchored in 2021, the run and the place are 1 to 2.

### What I tried
All of it went through a caller that I didn't commit.
- About 14,000 small logbooks made from known times, some with slips, against a model in Python that
  tries every set of records. They were around 14 clock changes and turns of the calendar, such as
  Samoa's lost day and clocks that go back over midnight, on their own clock and on others. Every
  slip count, suspect, reading and printed answer agreed, as did whether there's a contradiction.
- 20,000 exact times in the years 2 to 9997, between random zones. Every printed time parses back to
  its moment. 395 differ from Python's, whose zone data is older (2025b against 2026f). The ones I
  looked at are before 1976 or far in the future. I put them down to the data, but didn't check each.
- The ends of the calendar, the widest offsets, no records, a limit of 0, and 300,000 tied records.
- 559 logbooks of 2,000 records and about 150 of 200,000, changing the written parts, the anchors, the
  gaps, the kind of mistake and the allowance. Each small one took under 3 s. I stopped two large ones
  at 45 s, each with a wrong anchor and 1,000 slips allowed. Two like them took 45 and 48 s to give a
  contradiction, against 6 and 2 s with one slip allowed.
