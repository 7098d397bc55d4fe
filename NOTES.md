# Notes

## Rules that must always hold
1. A completed time agrees with every part that I wrote down, and with my anchors. So does each
   reading of a suspect. What I wrote is read on the logbook's clock, whichever the answers are on.
2. A time is called certain only if no other reading fits the order and the gap limits. When I allow
   slips, every explanation has to agree on it, and a suspect is never certain.
3. The true time is never missing from a record's alternatives. When I allow slips, no time that an
   explanation allows is left out.
4. Every alternative that I'm offered is really possible, so a time that can only be one thing is
   called certain. When I allow slips, it's possible under some explanation.
5. My records are never reordered or dropped: each answer is in its record's place, and time never
   runs back. Only suspects' readings may be out of order.
6. I'm told of a contradiction only if there is one, and the records that it names do conflict. When
   I allow slips, it's only if no explanation is within my allowance.
7. A contradiction's place is a part of its run that fits nowhere in the period that my anchors,
   written years and gap limits allow, though it does without either end. That period runs from the
   earliest time that they allow the first record, to the latest that they allow the last. If they
   contradict each other, the place is the whole run.
8. The number of slips is the fewest that will do, and a record is a suspect exactly when some
   explanation has it. An explanation is a smallest set of records which, left blank, let the logbook
   fit. A slip keeps its place, its anchors and its gap limits.
9. Naming a second clock for the answers never changes the number of slips, which records are
   suspects, or a contradiction's run and place. It may turn answers into a refusal, by the limit on
   alternatives or by a year outside 0 to 9999. Naming the logbook's own clock changes nothing.
10. Nothing is refused, guessed or left out to save time, and a logbook that's quick stays quick.

## Other rules
- These get their answer within five seconds on either clock, or ten if I allow 100 slips: 200,000
  lines with more slips than I allow, 200,000 dated lines with an anchor in the wrong year or with
  anchors thousands of years apart, 300,000 rows with two-digit years and one out of order, and a few
  records with only fractions of a second. README.md names any kind that's known to take minutes.
- A written part is cut off and not rounded: "9:15" is any time from 9:15:00 until 9:16. A gap limit
  is on the true times, so "9:00" and "9:02" can be just over a minute apart.
- A time that doesn't exist is a contradiction, such as one that the clocks skipped, or 30 February.
  Dates are Gregorian, and there are no leap seconds. A time has to be in the years 0 to 9999 both on
  the clock and in UTC, so the last evening of 9999 in New York is a contradiction too.
- A logbook with no records has no answers, and isn't an error.
- If there are several contradictions, one is reported, and short runs are looked for first. If
  several parts of its run could be the place, one is given.
- `max_alternatives` limits a record twice, in the search and in the answer.
  - The search counts its separate stretches of time, in the same way whichever clock the answers are
    on. It may go over though later records would have left fewer, even if every time would have
    turned out certain.
  - With slips, those are the stretches in which the record could be right, and not those in which it
    would be wrong. The search may try more slips than there are, within the allowance, so a larger
    allowance can go over the limit where a smaller one doesn't.
  - The answer counts the readings that I'm given, a suspect's too. So they're counted on the second
    clock if I name one, and a clock change starts a new one in a range.
- A logbook is first tried as it's written, and any refusal but a contradiction stands. So if nothing
  limits its end, that's an open end, even if only a written year limits its start. If I allow no
  slips, that try is the only one, and a written year can still limit an end.
- Readings are in order of time, so if the second clock goes back over midnight, a date can be
  offered again after the next one.
- `OffCalendar` names the first record that has a reading, or a suspect's earliest or latest moment,
  outside the years 0 to 9999 on the second clock. Any other refusal comes first.
