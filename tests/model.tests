// Compares the package with a plain model, on random logbooks in small worlds.
//
// A world is a short stretch of time that's cut into cells. Every written part, anchor, gap limit
// and clock change lines up with the cells, so the model can try them one by one and still be
// exact.

import random
import time
import timestamps {
  Anchor, Gap, Logbook, Partial, Reading, Weekday, complete, complete_on, complete_with_slips,
  complete_with_slips_on,
}
import zone { Zone }
import ./support/times { at, load }

table Place          | zone_name: Str        | start: Str                 | cell: Duration | cells: Int {
  fall_back          | "America/New_York"    | "2024-11-03T04:30:00Z"     | 1m             | 170
  half_hour_back     | "Australia/Lord_Howe" | "2024-04-06T14:00:00Z"     | 1m             | 130
  back_over_midnight | "America/St_Johns"    | "2006-10-29T02:00:00Z"     | 1m             | 120
  spring_forward     | "Europe/Berlin"       | "2024-03-29T12:00:00Z"     | 1h             | 90
  skipped_day        | "Pacific/Apia"        | "2011-12-28T12:00:00Z"     | 1h             | 100
  new_year           | "America/Chicago"     | "1969-12-30T00:00:00Z"     | 1h             | 100
  turn_of_century    | "UTC"                 | "1899-12-01T00:00:00Z"     | 24h            | 470
  midnight           | "UTC"                 | "1999-12-31T23:58:50Z"     | 1s             | 140
  blink              | "UTC"                 | "1999-12-31T23:59:59.990Z" | 1ms            | 30
}

data World { clock: Zone, start: Moment, cell: Duration, cells: Int }

fn World.new(place: Place) -> World {
  clock = load(place.zone_name)
  start = at(place.start)
  World { clock, start, cell: place.cell, cells: place.cells }
}

fn World.start_of(self, cell: Int) -> Moment { @start + @cell * cell }

fn World.end_of(self, cell: Int) -> Moment { @start_of(cell + 1) - 1us }

fn World.anchor(self, record: Int, first: Int, last: Int) -> Anchor {
  Anchor { record, earliest: @start_of(first), latest: @end_of(last) }
}

// Every part that stays the same throughout a cell.
fn World.parts_of(self, cell: Int) -> Partial {
  local = @clock.to_local(@start_of(cell))
  hour = local.time.hour
  var parts = Partial {
    year: local.date.year,
    year_of_century: local.date.year % 100,
    month: local.date.month,
    day: local.date.day,
    weekday: Weekday.all[local.date.weekday() - 1],
  }

  if @cell <= 1h {
    parts.hour = hour
    parts.hour12 = (hour + 11) % 12 + 1
    parts.half_day = if hour < 12 { :am } else { :pm }
  }

  if @cell <= 1m { parts.minute = local.time.minute }
  if @cell <= 1s { parts.second = local.time.second }
  if @cell <= 1ms { parts.fraction = :milliseconds(local.time.ms) }

  parts
}

fn sometimes<T: Copy>(edit rng: random.Rng, part: T?) -> T? {
  if rng.chance(0.3) { part } else { none }
}

fn some_parts(edit rng: random.Rng, all: Partial) -> Partial {
  Partial {
    year: sometimes(edit rng, all.year),
    year_of_century: sometimes(edit rng, all.year_of_century),
    month: sometimes(edit rng, all.month),
    day: sometimes(edit rng, all.day),
    weekday: sometimes(edit rng, all.weekday),
    hour: sometimes(edit rng, all.hour),
    hour12: sometimes(edit rng, all.hour12),
    half_day: sometimes(edit rng, all.half_day),
    minute: sometimes(edit rng, all.minute),
    second: sometimes(edit rng, all.second),
    fraction: sometimes(edit rng, all.fraction),
  }
}

fn World.random_gap(self, edit rng: random.Rng, around: Int) -> Gap {
  least = if rng.chance(0.5) { 0 } else { max(0, around - rng.below(4)) }
  most = around + rng.below(if rng.chance(0.5) { 3 } else { @cells / 3 })
  Gap { min: @cell * least, max: if rng.chance(0.2) { none } else { @cell * most } }
}

// Writes down part of a true history, with now and then a mistake.
fn World.random_logbook(self, edit rng: random.Rng, mistakes: F64 = 0.15) -> Logbook {
  truth = List.filled_by(1 + rng.below(6), _ => rng.below(@cells)).sorted()
  var book = Logbook { records: [], clock: @clock, gap: Gap { max: @cell * (@cells / 2) } }
  for record, cell in truth {
    written = if rng.chance(mistakes) { rng.below(@cells) } else { cell }
    book.records.push(some_parts(edit rng, @parts_of(written)))
    book.anchors.push(@anchor(record, 0, @cells - 1))
    if rng.chance(0.2) {
      book.anchors.push(@anchor(record, cell - rng.below(3), cell + rng.below(3)))
    }

    if record > 0 and rng.chance(0.6) {
      book.gaps_before[record] = @random_gap(edit rng, cell - truth[record - 1])
    }
  }

  rng.shuffle(edit book.anchors)
  book
}

fn is_kept<T: Equal + Copy>(written: T?, actual: T?) -> Bool {
  written is none or written == actual
}

fn World.suits(self, book: Logbook, record: Int, cell: Int) -> Bool {
  agrees(book, record, @start_of(cell), @parts_of(cell))
}

fn agrees(book: Logbook, record: Int, moment: Moment, actual: Partial) -> Bool {
  written = book.records[record]

  is_kept(written.year, actual.year)
    and is_kept(written.year_of_century, actual.year_of_century)
    and is_kept(written.month, actual.month)
    and is_kept(written.day, actual.day)
    and is_kept(written.weekday, actual.weekday)
    and is_kept(written.hour, actual.hour)
    and is_kept(written.hour12, actual.hour12)
    and is_kept(written.half_day, actual.half_day)
    and is_kept(written.minute, actual.minute)
    and is_kept(written.second, actual.second)
    and is_kept(written.fraction, actual.fraction)
    and book.anchors.all(anchor => {
      anchor.record != record
        or (anchor.earliest else moment) <= moment <= (anchor.latest else moment)
    })
}

fn World.can_pass(self, gap: Gap, cells: Int) -> Bool {
  elapsed = @cell * cells
  gap.min <= elapsed <= (gap.max else elapsed)
}

// The cells that a run of records could be in. It crosses out any that a neighbor can't go with,
// until there are no more to cross out.
fn World.possible_cells(self, book: Logbook, first: Int, last: Int) -> List<List<Int>> {
  all = List.filled_by(@cells, cell => cell)
  var possible =
    List.filled_by(last - first + 1, i => all.filter(cell => @suits(book, first + i, cell)))
  loop {
    before = copy possible
    for i in 1..possible.size {
      gap = book.gaps_before.get(first + i) else book.gap
      possible[i].retain(cell => before[i - 1].any(earlier => @can_pass(gap, cell - earlier)))
      possible[i - 1].retain(cell => before[i].any(later => @can_pass(gap, later - cell)))
    }

    if possible == before { return possible }
  }
}

fn World.is_possible(self, book: Logbook, first: Int, last: Int) -> Bool {
  @possible_cells(book, first, last).all(cells => not cells.is_empty())
}

// How a record's time is written in full, or none if it has no day or time of day.
fn full_pattern(record: Partial) -> Str? {
  if record.fraction is not none { return "%FT%T.%3f%:z" }
  if record.second is not none { return "%FT%T%:z" }
  if record.minute is not none { return "%FT%H:%M%:z" }
  if record.hour is not none or record.hour12 is not none { return "%FT%H%:z" }
  if record.day is not none or record.weekday is not none { return "%F" }
  none
}

// `is_certain` is none for a suspect.
fn World.expect_readings(
  self,
  written: Partial,
  readings: [Reading],
  cells: [Int],
  is_certain: Bool?,
) {
  pattern = full_pattern(written) else {
    // A reading that's all in one second is a single time and not a range, so it may have holes.
    listed = List.filled_by(@cells, cell => cell).filter(cell => {
      readings.any(reading => {
        (earliest, latest) = (reading.earliest.moment, reading.latest.moment)
        is_hole = not reading.is_range()
          and earliest < @start_of(cell)
          and @end_of(cell) < latest
          and not cells.has(cell)
        earliest <= @start_of(cell) <= latest and not is_hole
      })
    })

    expect listed == cells
    return
  }

  var expected = List<(Text, Moment, Moment)>()
  for cell in cells {
    text = @clock.format(pattern, @start_of(cell))
    if edit expected.last() is some(previous) and previous.0 == text {
      previous.2 = @end_of(cell)
    } else {
      expected.push((text, @start_of(cell), @end_of(cell)))
    }
  }

  expect readings.map(reading => ("{reading}", reading.earliest.moment, reading.latest.moment))
    == expected
  expect is_certain is none or is_certain == (expected.size == 1)
}

test "the answers are the model's" (seed: u32) {
  world = World.new(each(Place.all))
  var rng = random.new(seed)
  book = world.random_logbook(edit rng)
  last = book.records.size - 1
  if not world.is_possible(book, 0, last) {
    expect complete(book) fails :contradiction(_)
    return
  }

  answers = complete(book)
  expect answers.size == book.records.size
  for record, cells in world.possible_cells(book, 0, last) {
    expect answers[record].earliest().moment == world.start_of(cells[0])
    is_certain = answers[record] is :certain(_)
    world.expect_readings(book.records[record], answers[record].readings(), cells, is_certain)
  }
}

test "the records that are blamed conflict, and both ends are needed" (seed: u32) {
  world = World.new(each(Place.all))
  var rng = random.new(seed)
  for _ in 0..3 {
    book = world.random_logbook(edit rng)
    _ = complete(book) catch :contradiction(run) {
      expect not world.is_possible(book, run.first, run.last)
      expect world.is_possible(book, run.first + 1, run.last)
      expect world.is_possible(book, run.first, run.last - 1)
    }
  }
}

// A new stretch begins after a cell that's left out, and at a clock change.
fn World.count_stretches(self, cells: [Int]) -> Int {
  cells.count(cell => {
    not cells.has(cell - 1)
      or @clock.offset_at(@start_of(cell)) != @clock.offset_at(@end_of(cell - 1))
  })
}

// The claim on this refusal is loose, since it counts each instant that later records rule out as
// a stretch of its own.
test "a record is only refused for stretches of time that it has" (seed: u32) {
  world = World.new(each(Place.all))
  var rng = random.new(seed)
  var book = world.random_logbook(edit rng)
  limit = rng.between(1, 3)
  book.max_alternatives = limit
  _ = complete(book) catch problem {
    :too_many_alternatives(record) = problem else return
    so_far = world.possible_cells(book, 0, record)[record]
    in_the_end = world.possible_cells(book, 0, book.records.size - 1)[record]
    expect max(world.count_stretches(so_far), world.count_stretches(in_the_end)) > limit
  }
}

test "the random logbooks have certain times, alternatives and contradictions" {
  world = World.new(each(Place.all))
  var rng = random.new(1), certain = 0, ambiguous = 0, contradictions = 0
  for _ in 0..200 {
    answers = complete(world.random_logbook(edit rng)) catch :contradiction(_) {
      contradictions += 1
      continue
    }

    certain += answers.count(answer => answer is :certain(_))
    ambiguous += answers.count(answer => answer is :ambiguous(_))
  }

  expect certain > 20 and contradictions > 10

  // Nothing repeats within a second.
  if world.cell >= 1s { expect ambiguous > 20 }
}

// The records that are left blank, and the cells that each record can then be in.
data Explanation { blanks: List<Int>, cells: List<List<Int>> }

// Tries every set of records, smallest first. There are none if no set lets the logbook fit.
fn World.explanations(self, book: Logbook) -> List<Explanation> {
  records = List.filled_by(book.records.size, record => record)
  sets = List.filled_by(1 << records.size, bits => records.filter(i => (bits >> i) % 2 == 1))
  for size in 0..=records.size {
    found = sets.filter(blanks => blanks.size == size).filter_map(blanks => {
      var blanked = copy book
      for record in blanks { blanked.records[record] = Partial {} }
      cells = @possible_cells(blanked, 0, records.size - 1)
      if cells.any(possible => possible.is_empty()) { none } else { Explanation { blanks, cells } }
    })

    if not found.is_empty() { return found }
  }

  []
}

fn cells_under(explanations: [Explanation], record: Int, is_blank: Bool) -> List<Int> {
  var cells = explanations
    .filter(explanation => explanation.blanks.has(record) == is_blank)
    .flat_map(explanation => explanation.cells[record])
    .sorted()
  cells.dedup()
  cells
}

fn refusal(book: Logbook, max_slips: Int) -> Text? {
  _ = complete_with_slips(book, max_slips) catch problem { return "{problem}" }
  none
}

test "the slips, the suspects and their times are the model's" (seed: u32) {
  set_time_limit(120s)
  world = World.new(each(Place.all))
  var rng = random.new(seed)
  book = world.random_logbook(edit rng, mistakes: 0.6)
  explanations = world.explanations(book)
  slips = (explanations.first() else panic("the true times keep the limits")).blanks.size
  if slips > 0 {
    expect complete(book) fails :contradiction(_)
    _ = complete(book) catch problem { expect refusal(book, slips - 1) == "{problem}" }
  }

  found = complete_with_slips(book, slips + rng.below(3))
  expect found.slips == slips and found.answers.size == book.records.size
  for record, answer in found.answers {
    right = cells_under(explanations, record, is_blank: false)
    wrong = cells_under(explanations, record, is_blank: true)
    :suspect(suspect) = answer else {
      expect wrong.is_empty()
      world.expect_readings(book.records[record], answer.readings(), right, answer is :certain(_))
      continue
    }

    world.expect_readings(book.records[record], suspect.if_right, right, none)
    expect suspect.if_wrong.earliest.moment == world.start_of(wrong[0])
    expect suspect.if_wrong.latest.moment == world.end_of(wrong[wrong.size - 1])
  }

  if slips == 0 {
    expect found.answers.map(answer => "{answer.name} {answer}")
      == complete(book).map(answer => "{answer.name} {answer}")
  }
}

test "the random logbooks have several slips, and several explanations" {
  world = World.new(each(Place.all))
  var rng = random.new(1), several_slips = 0, several_explanations = 0
  for _ in 0..500 {
    found = complete_with_slips(world.random_logbook(edit rng, mistakes: 0.6), 6)
    if found.slips > 1 { several_slips += 1 }
    if found.answers.count(answer => answer is :suspect(_)) > found.slips {
      several_explanations += 1
    }
  }

  expect several_slips > 10 and several_explanations > 10
}

// The same cells under a second clock. It may change anywhere, by a little or by many hours.
fn World.on_random_clock(self, edit rng: random.Rng) -> World {
  step = max(@cell, 1m).seconds()
  most = if rng.chance(0.5) { 2 } else { 50_000 / step + 1 }
  offset = zone.Offset { seconds: step * rng.between(-most, most), name: "first" }
  changes = List.filled_by(rng.below(4), i => {
    (
      @start_of(rng.below(@cells)),
      zone.Offset { seconds: step * rng.between(-most, most), name: "{i}" },
    )
  })

  World { ..self, clock: Zone.from_changes(offset, changes) }
}

fn World.expect_on_clock(self, stamp: timestamps.Timestamp) {
  expect stamp.offset_seconds == @clock.offset_at(stamp.moment).seconds
  expect stamp.local() == @clock.to_local(stamp.moment)
}

test "on a second clock, the answers are the model's as that clock writes them" (seed: u32) {
  set_time_limit(120s)
  world = World.new(each(Place.all))
  var rng = random.new(seed)
  book = world.random_logbook(edit rng, mistakes: 0.4)
  second = world.on_random_clock(edit rng)
  explanations = world.explanations(book)
  slips = (explanations.first() else panic("the true times keep the limits")).blanks.size

  found = complete_with_slips_on(book, slips + rng.below(3), second.clock)
  expect found.slips == slips and found.answers.size == book.records.size
  for record, answer in found.answers {
    for reading in answer.readings() {
      second.expect_on_clock(reading.earliest)
      second.expect_on_clock(reading.latest)
    }

    right = cells_under(explanations, record, is_blank: false)
    wrong = cells_under(explanations, record, is_blank: true)
    :suspect(suspect) = answer else {
      expect wrong.is_empty()
      second.expect_readings(book.records[record], answer.readings(), right, answer is :certain(_))
      continue
    }

    second.expect_readings(book.records[record], suspect.if_right, right, none)
    expect suspect.if_wrong.earliest.moment == world.start_of(wrong[0])
    expect suspect.if_wrong.latest.moment == world.end_of(wrong[wrong.size - 1])
    second.expect_on_clock(suspect.if_wrong.earliest)
    second.expect_on_clock(suspect.if_wrong.latest)
  }

  if slips == 0 {
    expect found.answers.map(answer => "{answer.name} {answer}")
      == complete_on(book, second.clock).map(answer => "{answer.name} {answer}")
  }
}

// A problem's text has its run and its place.
fn refusal_on(book: Logbook, max_slips: Int, clock: Zone) -> Text? {
  _ = complete_with_slips_on(book, max_slips, clock) catch problem { return "{problem}" }
  none
}

test "a second clock changes no contradiction, and the logbook's own changes nothing" (seed: u32) {
  world = World.new(each(Place.all))
  var rng = random.new(seed)
  var book = world.random_logbook(edit rng, mistakes: 0.4)
  second = world.on_random_clock(edit rng)
  max_slips = rng.below(3)
  expect refusal_on(book, max_slips, second.clock) == refusal(book, max_slips)
  _ = complete_on(book, second.clock) catch problem { expect refusal(book, 0) == "{problem}" }

  if rng.chance(0.3) { book.max_alternatives = rng.between(1, 3) }
  expect refusal_on(book, max_slips, world.clock) == refusal(book, max_slips)
  if refusal(book, max_slips) is none {
    expect complete_with_slips_on(book, max_slips, world.clock)
      == complete_with_slips(book, max_slips)
  }

  if refusal(book, 0) is none { expect complete_on(book, world.clock) == complete(book) }
}

test "the random second clocks make certain times ambiguous" {
  world = World.new(each(Place.fall_back, Place.spring_forward))
  var rng = random.new(1), split = 0
  for _ in 0..300 {
    book = world.random_logbook(edit rng, mistakes: 0.0)
    own = complete(book) catch :contradiction(_) { continue }
    for record, answer in complete_on(book, world.on_random_clock(edit rng).clock) {
      if own[record] is :certain(_) and answer is :ambiguous(_) { split += 1 }
    }
  }

  expect split > 10
}

// A record with no anchor could be at any time, so it takes a wider world to judge the blame. Each
// of these has everything that its logbooks could meet: every kind of year, or both clock changes.
table Span | zone_name: Str | start: Str | cell: Duration | cells: Int | longest_gap: Int
    | slip: Int {
  leap_years    | "UTC"              | "2004-02-24T00:00:00Z" | 24h | 14_610 | 300 | 6 * 365
  clock_changes | "America/New_York" | "2023-11-08T18:00:00Z" | 1h  | 17_280 | 14  | 48
}

// The middle of it is just before a leap day, or before the clocks go back.
data WideWorld { span: Span, world: World, parts: List<Partial> }

fn WideWorld.new(span: Span) -> WideWorld {
  clock = load(span.zone_name)
  start = at(span.start)
  world = World { clock, start, cell: span.cell, cells: span.cells }
  WideWorld { span, world, parts: List.filled_by(span.cells, cell => world.parts_of(cell)) }
}

// Leaves out the parts that could put a record beyond the world.
fn WideWorld.write(self, edit rng: random.Rng, cell: Int) -> Partial {
  all = Partial { ..@parts[cell], year_of_century: none }
  match @span {
    :leap_years if rng.chance(0.7) => {
      Partial { month: all.month, day: all.day, weekday: sometimes(edit rng, all.weekday) }
    }
    :leap_years => some_parts(edit rng, all)
    :clock_changes => some_parts(edit rng, Partial { ..all, year: none, month: none, day: none })
  }
}

// Has just one or two anchors. Now and then one is wrong, or a record is.
fn WideWorld.random_logbook(self, edit rng: random.Rng) -> Logbook {
  gap = Gap { max: @span.cell * @span.longest_gap }
  var book = Logbook { records: [], clock: @world.clock, gap }
  var truth = List<Int>(), now = @span.cells / 2
  for record in 0..rng.between(2, 8) {
    step = rng.below(if rng.chance(0.8) { 4 } else { @span.longest_gap })
    now += step
    truth.push(now)
    book.records.push(@write(edit rng, now + if rng.chance(0.1) { rng.between(-9, 9) } else { 0 }))
    if record > 0 and rng.chance(0.5) {
      least = max(0, step - rng.below(2))
      book.gaps_before[record] = Gap { min: @span.cell * least, max: @span.cell * (least + 2) }
    }
  }

  for _ in 0..rng.between(1, 2) {
    record = rng.below(truth.size)
    slip = if rng.chance(0.4) { rng.between(-@span.slip, @span.slip) } else { 0 }
    book.anchors.push(@world.anchor(record, truth[record] + slip, truth[record] + slip))
  }

  book
}

// Whether a run of records fits anywhere in the world. It follows every way through them at once.
fn WideWorld.is_possible(self, book: Logbook, first: Int, last: Int) -> Bool {
  @is_possible_in(List.filled_by(@span.cells, cell => cell), book, first, last)
}

fn WideWorld.is_possible_in(self, period: [Int], book: Logbook, first: Int, last: Int) -> Bool {
  var reached = copy period
  for record in first..last + 1 {
    if record > first {
      reached = @cells_after(reached, book.gaps_before.get(record) else book.gap)
    }

    reached.retain(cell => {
      period[0] <= cell <= period[period.size - 1]
        and agrees(book, record, @world.start_of(cell), @parts[cell])
    })
  }

  not reached.is_empty()
}

// The cells that the anchors, years and gap limits allow. Each record's own cells are a range, so
// it's enough to move their ends in until none moves.
fn WideWorld.allowed_period(self, book: Logbook) -> List<Int>? {
  rough = Logbook { ..book, records: book.records.map(record => Partial { year: record.year }) }
  var firsts = List<Int>(), lasts = List<Int>()
  for record in 0..book.records.size {
    cells = List
      .filled_by(@span.cells, cell => cell)
      .filter(cell => agrees(rough, record, @world.start_of(cell), @parts[cell]))
    firsts.push(try cells.first())
    lasts.push(try cells.last())
  }

  for _ in book.records {
    for i in 1..book.records.size {
      (least, most) = @cells_in(book.gaps_before.get(i) else book.gap)
      firsts[i] = max(firsts[i], firsts[i - 1] + least)
      lasts[i] = min(lasts[i], lasts[i - 1] + most)
      firsts[i - 1] = max(firsts[i - 1], firsts[i] - most)
      lasts[i - 1] = min(lasts[i - 1], lasts[i] - least)
      if firsts[i] > lasts[i] or firsts[i - 1] > lasts[i - 1] { return none }
    }
  }

  List.filled_by(lasts[lasts.size - 1] - firsts[0] + 1, i => firsts[0] + i)
}

fn WideWorld.cells_in(self, gap: Gap) -> (Int, Int) {
  longest = gap.max else panic("every gap has a max")
  (gap.min.micros() / @span.cell.micros(), longest.micros() / @span.cell.micros())
}

fn WideWorld.cells_after(self, cells: [Int], gap: Gap) -> List<Int> {
  (least, most) = @cells_in(gap)
  var later = List<Int>()
  for cell in cells {
    unseen = (later.last() else -1) + 1
    for next in max(cell + least, unseen)..min(cell + most + 1, @span.cells) { later.push(next) }
  }

  later
}

test "with few anchors, the records that are blamed conflict, and both ends are needed" {
  set_time_limit(120s)
  wide = WideWorld.new(each(Span.all))
  var rng = random.new(1), anchored = 0, unanchored = 0
  for _ in 0..400 {
    book = wide.random_logbook(edit rng)
    _ = complete(book) catch :contradiction(run) {
      expect 0 <= run.first <= run.last < book.records.size
      expect not wide.is_possible(book, run.first, run.last)
      expect wide.is_possible(book, run.first + 1, run.last)
      expect wide.is_possible(book, run.first, run.last - 1)

      has_anchor = book.anchors.any(anchor => run.first <= anchor.record <= run.last)
      if has_anchor { anchored += 1 } else { unanchored += 1 }
    }
  }

  expect anchored > 20 and unanchored > 10
}

test "a place fits nowhere in the period, and both its ends are needed" {
  set_time_limit(120s)
  wide = WideWorld.new(each(Span.all))
  var rng = random.new(2), narrowed = 0, without_period = 0
  for _ in 0..300 {
    book = wide.random_logbook(edit rng)
    _ = complete(book) catch :contradiction(run) {
      place = run.place()
      period = wide.allowed_period(book) else {
        expect place == run
        without_period += 1
        continue
      }

      expect run.first <= place.first <= place.last <= run.last
      expect not wide.is_possible_in(period, book, place.first, place.last)
      expect wide.is_possible_in(period, book, place.first + 1, place.last)
      expect wide.is_possible_in(period, book, place.first, place.last - 1)
      if place != run { narrowed += 1 }
    }
  }

  expect narrowed > 3 and without_period > 3
}
