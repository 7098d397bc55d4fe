// Checks that the work of naming a contradiction, or of finding slips, stays in step with the
// length of the logbook.

import random
import tasks
import time
import timestamps { Anchor, Gap, Logbook, Partial, Run, Weekday, complete, complete_with_slips }
import zone { LocalTime }
import ./support/logbooks { SteadyLog, one_in_twenty, twelve_hour }
import ./support/times { at, load, new_york }

const size = 1000

// A test counts CPU time in steps, so this is the same on every machine. It isn't real time.
const budget = size * 600us

// Fails the test if the call goes over the budget.
fn blamed(book: Logbook) -> Run? {
  tasks.isolated(limits: tasks.Limits { cpu: :total(budget) }, () => {
    _ = complete(book) catch :contradiction(run) { return run }
    none
  })
}

test "a log over the repeated hour is soon blamed with an anchor in the wrong year" {
  clock = new_york()
  records = List.filled_by(size, i => {
    local = clock.to_local(at("2023-11-01T00:00:00Z") + i * 10m)
    time.TimeOfDay { hour, minute, .. } = local.time
    Partial { month: local.date.month, day: local.date.day, hour, minute }
  })

  anchors = [Anchor.at(size - 1, at("2024-11-07T22:30:00Z"))]
  book = Logbook { records, clock, anchors, gap: Gap { max: 300 * 24h } }
  expect blamed(book) == Run { first: 611, last: size - 1 }
}

// How a logbook is written. Its records don't show a shift of one cycle, and a gap of at most
// `longest` leaves no doubt about which cycle the next one is in.
table Style   | cycle: Duration | longest: Duration {
  no_year     | 366 * 24h       | 300 * 24h
  weekday     | 7 * 24h         | 6 * 24h
  no_date     | 24h             | 20h
  twelve_hour | 12h             | 10h
}

fn Style.write(self, local: LocalTime) -> Partial {
  time.TimeOfDay { hour, minute, .. } = local.time
  match self {
    :no_year => Partial { month: local.date.month, day: local.date.day, hour, minute }
    :weekday => Partial { weekday: Weekday.all[local.date.weekday() - 1], hour, minute }
    :no_date => Partial { hour, minute }
    :twelve_hour => twelve_hour(local)
  }
}

table Region | zone_name: Str        | clocks_go_back: Str {
  new_york   | "America/New_York"    | "2023-11-05T06:00:00Z"
  berlin     | "Europe/Berlin"       | "2023-10-29T01:00:00Z"
  lord_howe  | "Australia/Lord_Howe" | "2023-04-01T15:00:00Z"
}

type Mistake = wrong_anchor | slip_of_the_pen | gap_too_short

fn around(record: Int, moment: Moment) -> Anchor {
  Anchor { record, earliest: moment - 2h, latest: moment + 2h }
}

// Its records come at a steady pace, and the clocks go back somewhere among them.
fn mistaken_logbook(edit rng: random.Rng, style: Style, mistake: Mistake) -> Logbook {
  region = Region.all[rng.below(Region.all.size)]
  clock = load(region.zone_name)
  pace = 1m * rng.between(1, 20)
  start = at(region.clocks_go_back) - pace * rng.between(1, size - 2)
  times = List.filled_by(size, i => start + pace * i)
  records = times.map(moment => style.write(clock.to_local(moment)))
  var book = Logbook { records, clock, gap: Gap { max: style.longest } }

  end = if rng.chance(0.5) { 0 } else { size - 1 }
  match mistake {
    :wrong_anchor => book.anchors = [around(end, times[end] + style.cycle)]
    :slip_of_the_pen => {
      record = rng.between(1, size - 2)
      book.records[record] = style.write(book.clock.to_local(times[record] - 3h))
      book.anchors = [around(end, times[end])]
    }
    // The limit loses a minute over hundreds of records. A run that long is only quick to blame
    // if it has an anchor, as README.md says, and this one begins at the first record.
    :gap_too_short => {
      book.gap = Gap { max: pace - 1m / rng.between(size / 2, size - 2) }
      book.anchors = [around(0, times[0])]
    }
  }

  book
}

test "every kind of mistake is blamed within the budget, however the logbook is written" {
  set_time_limit(120s)
  style = each(Style.all)
  mistake = each(Mistake.all)
  var rng = random.new(1)
  runs = List.filled_by(5, _ => blamed(mistaken_logbook(edit rng, style, mistake)))
  expect runs.any(run => run is not none)
}

fn log_with_slips(style: Style, longest: Duration, anchored: Int, lines: Size = size) -> Logbook {
  log = SteadyLog { lines }
  book = log.written(local => style.write(local), one_in_twenty)
  Logbook { ..book, anchors: [log.anchor(anchored)], gap: Gap { max: longest } }
}

test "a place is soon found, though the gap limit allows centuries of clock changes" {
  book = log_with_slips(:no_year, 300 * 24h, anchored: 0)
  expect blamed(book)?.place() == Run { first: 9, last: 10 }
}

test "slips are found within the budget, however many more are allowed" {
  style = each(Style.all)
  book = log_with_slips(style, style.longest / 10, anchored: each(0, size / 2, size - 1))
  max_slips = each(size / 20, 1_000_000_000)
  found = tasks.isolated(limits: tasks.Limits { cpu: :total(budget) }, () => {
    complete_with_slips(book, max_slips)
  })

  expect found.slips == size / 20
}

// Returns the number of slips, or none for a contradiction. Fails the test if it goes over budget.
fn slips_in(book: Logbook, max_slips: Size) -> Size? {
  tasks.isolated(limits: tasks.Limits { cpu: :total(budget) }, () => {
    found = complete_with_slips(book, max_slips) catch :contradiction(_) { return none }
    found.slips
  })
}

// One line every five minutes, with its year in four digits or two. It has no anchors yet.
fn log_with_years(edit rng: random.Rng, has_century: Bool) -> (Logbook, Moment) {
  clock = load(Region.all[rng.below(Region.all.size)].zone_name)
  start = at("2022-01-01T00:00:00Z") + 1h * rng.below(8760)
  records = List.filled_by(size, i => {
    local = clock.to_local(start + i * 5m)
    year = local.date.year
    line = Style.no_year.write(local)
    if has_century {
      Partial { ..line, year }
    } else {
      Partial { ..line, year_of_century: year % 100 }
    }
  })

  (Logbook { records, clock }, start)
}

test "a slip in a log with years is found within the budget, however far the limits reach" {
  var rng = random.new(each(0..4))
  has_century = each(true, false)
  var (book, start) = log_with_years(edit rng, has_century)
  slip = rng.between(20, size - 1)
  book.records[slip] = book.records[slip - 20]
  if has_century and rng.chance(0.5) {
    book.anchors = [
      Anchor { record: 0, earliest: start - 365 * 24h * rng.between(1000, 2000) },
      Anchor { record: size - 1, latest: start + 365 * 24h * rng.between(1000, 7000) },
    ]
  } else {
    anchored = rng.below(size)
    book.anchors = [around(anchored, start + anchored * 5m)]
    book.gap = Gap { max: 365 * 24h * rng.between(5, 30) }
  }

  expect slips_in(book, each(1, 100)) == 1
}

test "a log with years is blamed within the budget, whichever year its anchor is in" {
  var rng = random.new(each(0..4))
  var (book, start) = log_with_years(edit rng, has_century: true)
  anchored = each(0, size / 2, size - 1)
  error = 365 * 24h * rng.between(1, 3) * (if anchored == 0 { 1 } else { -1 })
  book.anchors = [around(anchored, start + anchored * 5m + error)]
  book.gap = Gap { max: 365 * 24h * rng.between(5, 30) }
  expect slips_in(book, each(1, 100)) is none
}

// The budget is for a log that's a twentieth as long, since the first few lines settle the matter.
test "too many slips are refused within the budget, however many more there are" {
  style = each(Style.all)
  lines = 20 * size
  book = log_with_slips(style, style.longest / 2, anchored: each(0, lines / 2, lines - 1), lines)
  expect slips_in(book, each(1, 5)) is none
}

// The parts that are written if the time comes round after so long.
table Dial     | cycle: Duration {
  microseconds | 1s
  milliseconds | 1s
  seconds      | 1m
  minutes      | 1h
  twelve_hours | 12h
  hours        | 24h
  weekdays     | 7 * 24h
}

// Has the dial's own part, and now and then the smaller ones or the year.
fn Dial.write(self, edit rng: random.Rng, local: LocalTime) -> Partial {
  time.TimeOfDay { hour, minute, second, ms } = local.time
  var line = match self {
    :microseconds => Partial { fraction: :microseconds(1000 * ms) }
    :milliseconds => Partial { fraction: :milliseconds(ms) }
    :seconds => Partial { second }
    :minutes => Partial { minute, second }
    :twelve_hours => twelve_hour(local)
    :hours => Partial { hour, minute }
    :weekdays => Partial { weekday: Weekday.all[local.date.weekday() - 1], hour }
  }

  if line.fraction is none and rng.chance(0.3) { line.fraction = :milliseconds(ms) }
  if @cycle <= 1m and rng.chance(0.1) { line.year = local.date.year }
  line
}

// A few lines that are a twentieth of a turn apart, some of them blank. One is a third of a turn
// late, and so are those after it. The last could be a century away.
fn log_with_jump(edit rng: random.Rng, dial: Dial) -> Logbook {
  clock = new_york()
  start = at("2024-06-03T00:00:00-04:00") + 1s * rng.below(1_000_000)
  (lines, pace) = (rng.between(4, 12), dial.cycle / 20)
  jump = rng.between(2, lines - 2)
  records = List.filled_by(lines, i => {
    moment = start + i * pace + (if i >= jump { dial.cycle / 3 } else { 0s })
    if i == jump - 1 and rng.chance(0.5) {
      Partial {}
    } else {
      dial.write(edit rng, clock.to_local(moment))
    }
  })

  var book = Logbook { records, clock, anchors: [Anchor.at(0, start)], gap: Gap { max: 2 * pace } }
  book.gaps_before[lines - 1] = Gap { max: 100 * 365 * 24h }
  book
}

test "a few records are blamed within the budget, however often their times come round" {
  dial = each(Dial.all)
  var rng = random.new(1)
  for _ in 0..10 { expect blamed(log_with_jump(edit rng, dial)) is not none }
}

test "a large allowance is used up within the budget, though a slip could be on any day for years" {
  style = each(Style.weekday, Style.no_date, Style.twelve_hour)
  lines = 20 * size
  book = log_with_slips(style, style.longest / 2, anchored: lines - 1, lines)
  expect slips_in(book, 20) is none
}

// With no longest gap, a line that's out of order would fit a turn later, but for the anchors.
test "a run that reaches the anchors is blamed in a few passes, wherever it's cut" {
  style = each(Style.all)
  var rng = random.new(each(0..3))
  lines = 16 * size
  log = SteadyLog { lines, pace: 1m }
  slip = rng.between(lines / 4, 3 * lines / 4)
  var book = log.written(local => style.write(local), line => line == slip)

  (first, last) = (rng.below(size), lines - 1 - rng.below(size))
  book.anchors = [
    Anchor { record: 0, earliest: log.start },
    log.anchor(first),
    log.anchor(last),
    Anchor { record: lines - 1, latest: log.true_time(lines) },
  ]

  expect blamed(book) == Run { first, last }
}
