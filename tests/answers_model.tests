// Compares the package's answers with a plain model, on random logbooks in small worlds. Every
// record is anchored within its world.

import random
import timestamps {
  Findings, Gap, Logbook, Partial, Reading, Timestamp, complete, complete_on, complete_with_slips,
  complete_with_slips_on,
}
import zone { Zone }
import ./support/times { at, load }
import ./support/world { World, agrees, some_parts }

table Scene          | zone_name: Str        | start: Str                 | cell: Duration | cells: Int {
  fall_back          | "America/New_York"    | "2024-11-03T04:30:00Z"     | 1m             | 170
  half_hour_back     | "Australia/Lord_Howe" | "2024-04-06T14:00:00Z"     | 1m             | 130
  back_over_midnight | "America/St_Johns"    | "2006-10-29T02:00:00Z"     | 1m             | 120
  spring_forward     | "Europe/Berlin"       | "2024-03-29T12:00:00Z"     | 1h             | 90
  skipped_day        | "Pacific/Apia"        | "2011-12-28T12:00:00Z"     | 1h             | 100
  new_year           | "America/Chicago"     | "1969-12-30T00:00:00Z"     | 1h             | 100
  turn_of_century    | "UTC"                 | "1899-12-01T00:00:00Z"     | 24h            | 470
  midnight           | "UTC"                 | "1999-12-31T23:58:50Z"     | 1s             | 140
  blink              | "UTC"                 | "1999-12-31T23:59:59.990Z" | 1ms            | 30
}

fn Scene.world(self) -> World {
  World { clock: load(@zone_name), start: at(@start), cell: @cell, cells: @cells }
}

fn World.random_gap(self, edit rng: random.Rng, around: Int) -> Gap {
  least = if rng.chance(0.5) { 0 } else { max(0, around - rng.below(4)) }
  most = around + rng.below(if rng.chance(0.5) { 3 } else { @cells / 3 })
  Gap { min: @cell * least, max: if rng.chance(0.2) { none } else { @cell * most } }
}

// Writes down part of a true history, with now and then a mistake.
fn World.random_logbook(self, edit rng: random.Rng, mistakes: F64 = 0.15) -> Logbook {
  truth = List.filled_by(1 + rng.below(6), _ => rng.below(@cells)).sorted()
  var book = Logbook { records: [], clock: @clock, gap: Gap { max: @cell * (@cells / 2) } }
  for record, cell in truth {
    written = if rng.chance(mistakes) { rng.below(@cells) } else { cell }
    book.records.push(some_parts(edit rng, @parts_of(written)))
    book.anchors.push(@anchor(record, 0, @cells - 1))
    if rng.chance(0.2) {
      book.anchors.push(@anchor(record, cell - rng.below(3), cell + rng.below(3)))
    }

    if record > 0 and rng.chance(0.6) {
      book.gaps_before[record] = @random_gap(edit rng, cell - truth[record - 1])
    }
  }

  rng.shuffle(edit book.anchors)
  book
}

fn World.suits(self, book: Logbook, record: Int, cell: Int) -> Bool {
  agrees(book, record, @start_of(cell), @parts_of(cell))
}

fn World.can_pass(self, gap: Gap, cells: Int) -> Bool {
  elapsed = @cell * cells
  gap.min <= elapsed <= (gap.max else elapsed)
}

// The cells that a run of records could be in. It crosses out any that a neighbor can't go with,
// until there are no more to cross out.
fn World.possible_cells(self, book: Logbook, first: Int, last: Int) -> List<List<Int>> {
  all = List.filled_by(@cells, cell => cell)
  var possible =
    List.filled_by(last - first + 1, i => all.filter(cell => @suits(book, first + i, cell)))
  loop {
    before = copy possible
    for i in 1..possible.size {
      gap = book.gaps_before.get(first + i) else book.gap
      possible[i].retain(cell => before[i - 1].any(earlier => @can_pass(gap, cell - earlier)))
      possible[i - 1].retain(cell => before[i].any(later => @can_pass(gap, later - cell)))
    }

    if possible == before { return possible }
  }
}

fn World.is_possible(self, book: Logbook, first: Int, last: Int) -> Bool {
  @possible_cells(book, first, last).all(cells => not cells.is_empty())
}

// How a record's time is written in full, or none if it has no day or time of day.
fn full_pattern(record: Partial) -> Str? {
  if record.fraction is not none { return "%FT%T.%3f%:z" }
  if record.second is not none { return "%FT%T%:z" }
  if record.minute is not none { return "%FT%H:%M%:z" }
  if record.hour is not none or record.hour12 is not none { return "%FT%H%:z" }
  if record.day is not none or record.weekday is not none { return "%F" }
  none
}

// `is_certain` is none for a suspect.
fn World.expect_readings(
  self,
  written: Partial,
  readings: [Reading],
  cells: [Int],
  is_certain: Bool?,
) {
  pattern = full_pattern(written) else {
    // A reading that's all in one second is a single time and not a range, so it may have holes.
    listed = List.filled_by(@cells, cell => cell).filter(cell => {
      readings.any(reading => {
        (earliest, latest) = (reading.earliest.moment, reading.latest.moment)
        is_hole = not reading.is_range()
          and earliest < @start_of(cell)
          and @end_of(cell) < latest
          and not cells.has(cell)
        earliest <= @start_of(cell) <= latest and not is_hole
      })
    })

    expect listed == cells
    return
  }

  var expected = List<(Text, Moment, Moment)>()
  for cell in cells {
    text = @clock.format(pattern, @start_of(cell))
    if edit expected.last() is some(previous) and previous.0 == text {
      previous.2 = @end_of(cell)
    } else {
      expected.push((text, @start_of(cell), @end_of(cell)))
    }
  }

  expect readings.map(reading => ("{reading}", reading.earliest.moment, reading.latest.moment))
    == expected
  expect is_certain is none or is_certain == (expected.size == 1)
}

test "the answers are the model's" (seed: u32) {
  world = each(Scene.all).world()
  var rng = random.new(seed)
  book = world.random_logbook(edit rng)
  last = book.records.size - 1
  if not world.is_possible(book, 0, last) {
    expect complete(book) fails :contradiction(_)
    return
  }

  answers = complete(book)
  expect answers.size == book.records.size
  for record, cells in world.possible_cells(book, 0, last) {
    expect answers[record].earliest().moment == world.start_of(cells[0])
    is_certain = answers[record] is :certain(_)
    world.expect_readings(book.records[record], answers[record].readings(), cells, is_certain)
  }
}

test "the records that are blamed conflict, and both ends are needed" (seed: u32) {
  world = each(Scene.all).world()
  var rng = random.new(seed)
  for _ in 0..3 {
    book = world.random_logbook(edit rng)
    _ = complete(book) catch :contradiction(run) {
      expect not world.is_possible(book, run.first, run.last)
      expect world.is_possible(book, run.first + 1, run.last)
      expect world.is_possible(book, run.first, run.last - 1)
    }
  }
}

// A new stretch begins after a cell that's left out, and at a clock change.
fn World.count_stretches(self, cells: [Int]) -> Int {
  cells.count(cell => {
    not cells.has(cell - 1)
      or @clock.offset_at(@start_of(cell)) != @clock.offset_at(@end_of(cell - 1))
  })
}

// The claim on this refusal is loose, since it counts each instant that later records rule out as
// a stretch of its own.
test "a record is only refused for stretches of time that it has" (seed: u32) {
  world = each(Scene.all).world()
  var rng = random.new(seed)
  var book = world.random_logbook(edit rng)
  limit = rng.between(1, 3)
  book.max_alternatives = limit
  _ = complete(book) catch problem {
    :too_many_alternatives(record) = problem else return
    so_far = world.possible_cells(book, 0, record)[record]
    in_the_end = world.possible_cells(book, 0, book.records.size - 1)[record]
    expect max(world.count_stretches(so_far), world.count_stretches(in_the_end)) > limit
  }
}

test "the random logbooks have certain times, alternatives and contradictions" {
  world = each(Scene.all).world()
  var rng = random.new(1), certain = 0, ambiguous = 0, contradictions = 0
  for _ in 0..200 {
    answers = complete(world.random_logbook(edit rng)) catch :contradiction(_) {
      contradictions += 1
      continue
    }

    certain += answers.count(answer => answer is :certain(_))
    ambiguous += answers.count(answer => answer is :ambiguous(_))
  }

  expect certain > 20 and contradictions > 10

  // Nothing repeats within a second.
  if world.cell >= 1s { expect ambiguous > 20 }
}

// The records that are left blank, and the cells that each record can then be in.
data Explanation { blanks: List<Int>, cells: List<List<Int>> }

// Tries every set of records, smallest first. There are none if no set lets the logbook fit.
fn World.explanations(self, book: Logbook) -> List<Explanation> {
  records = List.filled_by(book.records.size, record => record)
  sets = List.filled_by(1 << records.size, bits => records.filter(i => (bits >> i) % 2 == 1))
  for size in 0..=records.size {
    found = sets.filter(blanks => blanks.size == size).filter_map(blanks => {
      var blanked = copy book
      for record in blanks { blanked.records[record] = Partial {} }
      cells = @possible_cells(blanked, 0, records.size - 1)
      if cells.any(possible => possible.is_empty()) { none } else { Explanation { blanks, cells } }
    })

    if not found.is_empty() { return found }
  }

  []
}

fn cells_under(explanations: [Explanation], record: Int, is_blank: Bool) -> List<Int> {
  var cells = explanations
    .filter(explanation => explanation.blanks.has(record) == is_blank)
    .flat_map(explanation => explanation.cells[record])
    .sorted()
  cells.dedup()
  cells
}

fn World.expect_on_clock(self, stamp: Timestamp) {
  expect stamp.offset_seconds == @clock.offset_at(stamp.moment).seconds
  expect stamp.local() == @clock.to_local(stamp.moment)
}

// The findings have to be those of the explanations, as this world's clock writes them.
fn World.expect_findings(self, book: Logbook, found: Findings, explanations: [Explanation]) {
  expect found.slips == explanations[0].blanks.size and found.answers.size == book.records.size
  for record, answer in found.answers {
    for reading in answer.readings() {
      @expect_on_clock(reading.earliest)
      @expect_on_clock(reading.latest)
    }

    right = cells_under(explanations, record, is_blank: false)
    wrong = cells_under(explanations, record, is_blank: true)
    :suspect(suspect) = answer else {
      expect wrong.is_empty()
      @expect_readings(book.records[record], answer.readings(), right, answer is :certain(_))
      continue
    }

    @expect_readings(book.records[record], suspect.if_right, right, none)
    expect suspect.if_wrong.earliest.moment == @start_of(wrong[0])
    expect suspect.if_wrong.latest.moment == @end_of(wrong[wrong.size - 1])
    @expect_on_clock(suspect.if_wrong.earliest)
    @expect_on_clock(suspect.if_wrong.latest)
  }
}

fn refusal(book: Logbook, max_slips: Int) -> Text? {
  _ = complete_with_slips(book, max_slips) catch problem { return "{problem}" }
  none
}

test "the slips, the suspects and their times are the model's" (seed: u32) {
  set_time_limit(120s)
  world = each(Scene.all).world()
  var rng = random.new(seed)
  book = world.random_logbook(edit rng, mistakes: 0.6)
  explanations = world.explanations(book)
  slips = (explanations.first() else panic("the true times keep the limits")).blanks.size
  if slips > 0 {
    expect complete(book) fails :contradiction(_)
    _ = complete(book) catch problem { expect refusal(book, slips - 1) == "{problem}" }
  }

  found = complete_with_slips(book, slips + rng.below(3))
  world.expect_findings(book, found, explanations)
  if slips == 0 {
    expect found.answers.map(answer => "{answer.name} {answer}")
      == complete(book).map(answer => "{answer.name} {answer}")
  }
}

test "the random logbooks have several slips, and several explanations" {
  world = each(Scene.all).world()
  var rng = random.new(1), several_slips = 0, several_explanations = 0
  for _ in 0..500 {
    found = complete_with_slips(world.random_logbook(edit rng, mistakes: 0.6), 6)
    if found.slips > 1 { several_slips += 1 }
    if found.answers.count(answer => answer is :suspect(_)) > found.slips {
      several_explanations += 1
    }
  }

  expect several_slips > 10 and several_explanations > 10
}

// The same cells under a second clock. It may change anywhere, by a little or by many hours.
fn World.on_random_clock(self, edit rng: random.Rng) -> World {
  step = max(@cell, 1m).seconds()
  most = if rng.chance(0.5) { 2 } else { 50_000 / step + 1 }
  offset = zone.Offset { seconds: step * rng.between(-most, most), name: "first" }
  changes = List.filled_by(rng.below(4), i => {
    (
      @start_of(rng.below(@cells)),
      zone.Offset { seconds: step * rng.between(-most, most), name: "{i}" },
    )
  })

  World { ..self, clock: Zone.from_changes(offset, changes) }
}

test "on a second clock, the answers are the model's as that clock writes them" (seed: u32) {
  set_time_limit(120s)
  world = each(Scene.all).world()
  var rng = random.new(seed)
  book = world.random_logbook(edit rng, mistakes: 0.4)
  other_world = world.on_random_clock(edit rng)
  explanations = world.explanations(book)
  slips = (explanations.first() else panic("the true times keep the limits")).blanks.size

  found = complete_with_slips_on(book, slips + rng.below(3), other_world.clock)
  other_world.expect_findings(book, found, explanations)
  if slips == 0 {
    expect found.answers.map(answer => "{answer.name} {answer}")
      == complete_on(book, other_world.clock).map(answer => "{answer.name} {answer}")
  }
}

// A problem's text has its run and its place.
fn refusal_on(book: Logbook, max_slips: Int, clock: Zone) -> Text? {
  _ = complete_with_slips_on(book, max_slips, clock) catch problem { return "{problem}" }
  none
}

test "a second clock changes no contradiction, and the logbook's own changes nothing" (seed: u32) {
  world = each(Scene.all).world()
  var rng = random.new(seed)
  var book = world.random_logbook(edit rng, mistakes: 0.4)
  other_world = world.on_random_clock(edit rng)
  max_slips = rng.below(3)
  expect refusal_on(book, max_slips, other_world.clock) == refusal(book, max_slips)
  _ = complete_on(book, other_world.clock) catch problem { expect refusal(book, 0) == "{problem}" }

  if rng.chance(0.3) { book.max_alternatives = rng.between(1, 3) }
  expect refusal_on(book, max_slips, world.clock) == refusal(book, max_slips)
  if refusal(book, max_slips) is none {
    expect complete_with_slips_on(book, max_slips, world.clock)
      == complete_with_slips(book, max_slips)
  }

  if refusal(book, 0) is none { expect complete_on(book, world.clock) == complete(book) }
}

test "the random second clocks make certain times ambiguous" {
  world = each(Scene.fall_back, Scene.spring_forward).world()
  var rng = random.new(1), split = 0
  for _ in 0..300 {
    book = world.random_logbook(edit rng, mistakes: 0.0)
    own = complete(book) catch :contradiction(_) { continue }
    for record, answer in complete_on(book, world.on_random_clock(edit rng).clock) {
      if own[record] is :certain(_) and answer is :ambiguous(_) { split += 1 }
    }
  }

  expect split > 10
}
