# timestamps

Completes partial timestamps from the order of records and a few known moments. SPEC.md says what
it's for.
