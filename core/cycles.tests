import /tests/support/logbooks { clock_time }

test "a step back needs a clock change, unless the gap can reach the next day" {
  expect pair_needs_change(clock_time(9, 45), Gap { max: 12h }, clock_time(9, 43))
  expect pair_needs_change(clock_time(9, 45), Gap { max: 23h + 57m }, clock_time(9, 43))
  expect not pair_needs_change(clock_time(9, 45), Gap { max: 23h + 57m + 1us }, clock_time(9, 43))
  expect not pair_needs_change(clock_time(23, 59), Gap { max: 2m }, clock_time(0, 0))
}

fn waits_among(milliseconds: [Int?]) -> Map<Int, Distance> {
  records = milliseconds.map(written => Partial { fraction: written.map(n => :milliseconds(n)) })
  book = Logbook { records, clock: Zone.new_utc(), gap: Gap { max: 100ms } }
  waits_in_run(book, 0, records.size - 1)
}

test "a conflict is seen across blank records, and over the end of a turn" {
  expect waits_among([900, none, none, 200]).is_empty()
  expect waits_among([900, none, none, 201]) == Map.of_pairs([(3, 300_000)])
  expect waits_among([450, 500, 100, 150, 900]) == Map.of_pairs([(2, 100_000), (4, 100_000)])
}
