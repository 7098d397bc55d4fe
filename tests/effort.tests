// Checks that the work of naming a contradiction stays in step with the length of the logbook.

import tasks
import time
import timestamps { Anchor, Gap, Logbook, Partial, Run, complete }
import tzdata

const size = 1000

// A test counts CPU time in steps, so this is the same on every machine. It isn't real time.
const budget = size * 600us

// Fails the test if the call goes over the budget.
fn blamed(book: Logbook) -> Run? {
  tasks.isolated(limits: tasks.Limits { cpu: :total(budget) }, () => {
    _ = complete(book) catch :contradiction(run) { return run }
    none
  })
}

fn at(text: Str) -> Moment { time.parse(text) else panic("a bad time") }

test "a log over the repeated hour is soon blamed with an anchor in the wrong year" {
  clock = tzdata.load("America/New_York") else panic("no such zone")
  records = List.filled_by(size, i => {
    local = clock.to_local(at("2023-11-01T00:00:00Z") + i * 10m)
    time.TimeOfDay { hour, minute, .. } = local.time
    Partial { month: local.date.month, day: local.date.day, hour, minute }
  })

  anchors = [Anchor.at(size - 1, at("2024-11-07T22:30:00Z"))]
  book = Logbook { records, clock, anchors, gap: Gap { max: 300 * 24h } }
  expect blamed(book) == Run { first: 611, last: size - 1 }
}
