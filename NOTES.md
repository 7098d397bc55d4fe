# Notes

## Open questions
None.

## Rules that must always hold
1. A completed time agrees with every part that I wrote down, and with my anchors. So does each
   reading of a suspect. What I wrote is read on the logbook's clock, whichever the answers are on.
2. A time is called certain only if no other reading fits the order and the gap limits. When I allow
   slips, every explanation has to agree on it, and a suspect is never certain.
3. The true time is never missing from a record's alternatives. When I allow slips, no time that an
   explanation allows is left out.
4. Every alternative that I'm offered is really possible, so a time that can only be one thing is
   called certain. When I allow slips, it's possible under some explanation.
5. My records are never reordered or dropped: each answer is in its record's place, and time never
   runs back. Only suspects' readings may be out of order.
6. I'm told of a contradiction only if there is one, and the records that it names do conflict. When
   I allow slips, it's only if no explanation is within my allowance.
7. A contradiction's place is a part of its run that fits nowhere in the period that my anchors,
   written years and gap limits allow, though it does without either end. If those contradict each
   other, it's the whole run.
8. The number of slips is the fewest that will do, and a record is a suspect exactly when some
   explanation has it. An explanation is a smallest set of records which, left blank, let the logbook
   fit. A slip keeps its place, its anchors and its gap limits.
9. Naming a second clock for the answers never changes the number of slips, which records are
   suspects, or a contradiction's run and place. It may turn answers into a refusal, by the limit on
   alternatives or by a year outside 0 to 9999.
10. If I name the logbook's own clock, I get the answers that I get without naming one.
11. Programs that don't name a second clock keep compiling and working, and are no slower for it.
12. Nothing is refused, guessed or left out to save time, and a logbook that's quick stays quick.

## Other rules
- These get their answer within five seconds on either clock, or ten if I allow 100 slips: 200,000
  lines with more slips than I allow, 200,000 dated lines with an anchor in the wrong year or with
  anchors thousands of years apart, 300,000 rows with two-digit years and one out of order, and a few
  records with only fractions of a second. README.md names any kind that's known to take minutes.
- A written part is cut off and not rounded: "9:15" is any time from 9:15:00 until 9:16.
- A gap limit is on the true times, so "9:00" and "9:02" can be just over a minute apart.
- Two records can be at the same instant, unless the gap has a `min`.
- A time that the clocks skipped, or a date such as 30 February, is a contradiction.
- Dates are Gregorian, and there are no leap seconds. A time has to be in the years 0 to 9999 both
  on the clock and in UTC, so the last evening of 9999 in New York is a contradiction.
- If there are several contradictions, one is reported, and short runs are looked for first.
- A run that's blamed fits at no time within a year of the period that the anchors allow. If it has
  a year, a month or a day, it fits in no year at all, unless one of its records has a second with no
  minute, or a fraction with no second. Those come round too often to try in every year.
- So "1:50, then 1:10" is blamed, and the anchor isn't, if the anchor is years from any night on which
  the clocks went back. A dated run is tried in every year however long that takes.
- `max_alternatives` counts a record's separate stretches of time, and a clock change starts a new
  one in a range. The search may go over it though later records would have left fewer, even if
  every time would have turned out certain.
- A `Gap` with a negative `min`, or a `max` below its `min`, can't be made.
- A logbook with no records has no answers, and isn't an error.
- The period that a place is judged in runs from the earliest time that the anchors, written years
  and gap limits allow the first record, to the latest that they allow the last. If several parts of
  a run could be its place, one is given.
- Allowing no slips is the same as not asking, so a written year can then still limit an end.
- A logbook is first tried as it's written, and any refusal but a contradiction stands. So if nothing
  limits its end, that's an open end, even if only a written year limits its start.
- In the search for slips, `max_alternatives` counts the stretches in which a record could be right.
  It also limits a suspect's readings. The times at which a record would be wrong aren't counted.
  The search may try more slips than there are, within the allowance, so a larger allowance can go
  over the limit where a smaller one doesn't.
- On a second clock, the readings are made afresh from the possible instants. So two readings may become
  one that's certain, and a range is cut at the second clock's changes and not at the logbook's.
- Readings are in order of time, so if the second clock goes back over midnight, a date can be
  offered again after the next one.
- The search counts `max_alternatives` in the same way whichever clock the answers are on. The limit
  on a record's readings is on those that I'm given, so they're counted on the second clock.
- If the second clock would show a time outside the years 0 to 9999 for any reading, or for a
  suspect's earliest or latest moment, the first such record is refused. That's no contradiction, and
  the time isn't left out. Any other refusal comes first.
