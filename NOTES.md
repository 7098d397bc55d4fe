# Notes

## Open questions
- **Should a contradiction stop the whole call?** The spec lists it among the things that are
  returned. It's a failure here, with no timestamps beside it, since any of the records around it
  could be the wrong one, and so nothing that depends on them is certain. One is reported at a time.
- **How exact must a certain time be?** The spec doesn't say. Here it's as exact as the record was
  written, so "9:15" is certain once it can only be one minute of one day.

## Rules that must always hold
1. A completed time agrees with every part that I wrote down, and with my anchors.
2. A time is called certain only if no other reading fits the order and the gap limits.
3. The true time is never missing from a record's alternatives.
4. Every alternative that I'm offered is really possible, so a time that can only be one thing is
   called certain.
5. My records are never reordered: each answer is in its record's place, and time never runs back.
6. I'm told of a contradiction only if there is one, and the records that it names do conflict.
