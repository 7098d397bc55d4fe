# Notes

## Open questions
- **Should a contradiction stop the whole call?** The spec lists it among the things that are
  returned. It's a failure here, with no timestamps beside it, since any of the records around it
  could be the wrong one, and so nothing that depends on them is certain. One is reported at a time.
- **How exact must a certain time be?** The spec doesn't say. Here it's as exact as the record was
  written, so "9:15" is certain once it can only be one minute of one day.
- **What if nothing bounds the first or the last record?** Its alternatives would have no end, so the
  call is refused. It never assumes the present year, or the nearest reading.
- **Do the records that are blamed have to conflict in every year?** A run that has a date does, with
  the one exception under "Other rules". A run that has only times of day or weekdays is just tried
  within a year of the period that the anchors allow, since trying all 10,000 years would take from
  seconds to hours. So "1:50, then 1:10" is blamed in a zone that stopped changing its clocks some
  years before, though it fits back then. The same goes for a table whose one change is in November
  2024, if the anchor says 2021 by mistake: the two sound records are named, and the anchor isn't.
  Trying every year would find that anchor. But where the clocks once changed at that hour, a real
  slip would then be blamed on every record back to a sound anchor.
- **Is it worth the wait to try a long run in every year?** It costs about 2 ms for each record of a
  dated run that has no anchor, so minutes if a slip has 100,000 blank records within it. The
  alternative is to judge a long run within a year of the anchors, and risk blaming sound records.
- **Should `max_alternatives` refuse a logbook whose times are all certain?** It can, since it's
  there to limit the search. "2024, 1:50" and then "1:10" within two hours can only be one night in
  New York, but the first has 365 alternatives until the second is read.

## Rules that must always hold
1. A completed time agrees with every part that I wrote down, and with my anchors.
2. A time is called certain only if no other reading fits the order and the gap limits.
3. The true time is never missing from a record's alternatives.
4. Every alternative that I'm offered is really possible, so a time that can only be one thing is
   called certain.
5. My records are never reordered: each answer is in its record's place, and time never runs back.
6. I'm told of a contradiction only if there is one, and the records that it names do conflict.

## Other rules
- A written part is cut off and not rounded: "9:15" is any time from 9:15:00 until 9:16.
- A gap limit is on the true times, so "9:00" and "9:02" can be just over a minute apart.
- Two records can be at the same instant, unless the gap has a `min`.
- A time that the clocks skipped, or a date such as 30 February, is a contradiction.
- Dates are Gregorian, and there are no leap seconds. A time has to be in the years 0 to 9999 both
  on the clock and in UTC, so the last evening of 9999 in New York is a contradiction.
- If there are several contradictions, one is reported, and short runs are looked for first.
- A run that's blamed fits at no time within a year of the period that the anchors allow. If it has
  a year, a month or a day, it fits in no year at all, unless one of its records has a second with no
  minute, or a fraction with no second. Those come round too often to try in every year.
- `max_alternatives` counts a record's separate stretches of time, and a clock change starts a new
  one in a range. The search may go over it though later records would have left fewer.
- A `Gap` with a negative `min`, or a `max` below its `min`, can't be made.
- A logbook with no records has no answers, and isn't an error.
