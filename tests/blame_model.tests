// Checks a contradiction's run and place against a plain model, on random logbooks with few
// anchors.

import random
import timestamps { Gap, Logbook, Partial, complete }
import ./support/times { at, load }
import ./support/world { World, agrees, some_parts, sometimes }

// A record with no anchor could be at any time, so it takes a wider world to judge the blame. Each
// of these has everything that its logbooks could meet: every kind of year, or both clock changes.
table Scene | zone_name: Str | start: Str | cell: Duration | cells: Int | longest_gap: Int
    | anchor_error: Int {
  leap_years    | "UTC"              | "2004-02-24T00:00:00Z" | 24h | 14_610 | 300 | 6 * 365
  clock_changes | "America/New_York" | "2023-11-08T18:00:00Z" | 1h  | 17_280 | 14  | 48
}

// The middle of it is just before a leap day, or before the clocks go back.
data WideWorld { scene: Scene, world: World, parts: List<Partial> }

fn WideWorld.new(scene: Scene) -> WideWorld {
  clock = load(scene.zone_name)
  start = at(scene.start)
  world = World { clock, start, cell: scene.cell, cells: scene.cells }
  WideWorld { scene, world, parts: List.filled_by(scene.cells, cell => world.parts_of(cell)) }
}

// Leaves out the parts that could put a record beyond the world.
fn WideWorld.write(self, edit rng: random.Rng, cell: Int) -> Partial {
  all = Partial { ..@parts[cell], year_of_century: none }
  match @scene {
    :leap_years if rng.chance(0.7) => {
      Partial { month: all.month, day: all.day, weekday: sometimes(edit rng, all.weekday) }
    }
    :leap_years => some_parts(edit rng, all)
    :clock_changes => some_parts(edit rng, Partial { ..all, year: none, month: none, day: none })
  }
}

// Has just one or two anchors. Now and then one is wrong, or a record is.
fn WideWorld.random_logbook(self, edit rng: random.Rng) -> Logbook {
  gap = Gap { max: @scene.cell * @scene.longest_gap }
  var book = Logbook { records: [], clock: @world.clock, gap }
  var truth = List<Int>(), now = @scene.cells / 2
  for record in 0..rng.between(2, 8) {
    step = rng.below(if rng.chance(0.8) { 4 } else { @scene.longest_gap })
    now += step
    truth.push(now)
    book.records.push(@write(edit rng, now + if rng.chance(0.1) { rng.between(-9, 9) } else { 0 }))
    if record > 0 and rng.chance(0.5) {
      least = max(0, step - rng.below(2))
      book.gaps_before[record] = Gap { min: @scene.cell * least, max: @scene.cell * (least + 2) }
    }
  }

  for _ in 0..rng.between(1, 2) {
    record = rng.below(truth.size)
    error = if rng.chance(0.4) { rng.between(-@scene.anchor_error, @scene.anchor_error) } else { 0 }
    book.anchors.push(@world.anchor(record, truth[record] + error, truth[record] + error))
  }

  book
}

// Whether a run of records fits anywhere in the world. It follows every way through them at once.
fn WideWorld.is_possible(self, book: Logbook, first: Int, last: Int) -> Bool {
  @is_possible_in(List.filled_by(@scene.cells, cell => cell), book, first, last)
}

fn WideWorld.is_possible_in(self, period: [Int], book: Logbook, first: Int, last: Int) -> Bool {
  var reached = copy period
  for record in first..last + 1 {
    if record > first {
      reached = @cells_after(reached, book.gaps_before.get(record) else book.gap)
    }

    reached.retain(cell => {
      period[0] <= cell <= period[period.size - 1]
        and agrees(book, record, @world.start_of(cell), @parts[cell])
    })
  }

  not reached.is_empty()
}

// The cells that the anchors, years and gap limits allow. Each record's own cells are a range, so
// it's enough to move their ends in until none moves.
fn WideWorld.allowed_period(self, book: Logbook) -> List<Int>? {
  rough = Logbook { ..book, records: book.records.map(record => Partial { year: record.year }) }
  var firsts = List<Int>(), lasts = List<Int>()
  for record in 0..book.records.size {
    cells = List
      .filled_by(@scene.cells, cell => cell)
      .filter(cell => agrees(rough, record, @world.start_of(cell), @parts[cell]))
    firsts.push(try cells.first())
    lasts.push(try cells.last())
  }

  for _ in book.records {
    for i in 1..book.records.size {
      (least, most) = @cells_in(book.gaps_before.get(i) else book.gap)
      firsts[i] = max(firsts[i], firsts[i - 1] + least)
      lasts[i] = min(lasts[i], lasts[i - 1] + most)
      firsts[i - 1] = max(firsts[i - 1], firsts[i] - most)
      lasts[i - 1] = min(lasts[i - 1], lasts[i] - least)
      if firsts[i] > lasts[i] or firsts[i - 1] > lasts[i - 1] { return none }
    }
  }

  List.filled_by(lasts[lasts.size - 1] - firsts[0] + 1, i => firsts[0] + i)
}

fn WideWorld.cells_in(self, gap: Gap) -> (Int, Int) {
  longest = gap.max else panic("every gap has a max")
  (gap.min.micros() / @scene.cell.micros(), longest.micros() / @scene.cell.micros())
}

fn WideWorld.cells_after(self, cells: [Int], gap: Gap) -> List<Int> {
  (least, most) = @cells_in(gap)
  var later = List<Int>()
  for cell in cells {
    unseen = (later.last() else -1) + 1
    for next in max(cell + least, unseen)..min(cell + most + 1, @scene.cells) { later.push(next) }
  }

  later
}

test "with few anchors, the records that are blamed conflict, and both ends are needed" {
  set_time_limit(120s)
  wide = WideWorld.new(each(Scene.all))
  var rng = random.new(1), anchored = 0, unanchored = 0
  for _ in 0..400 {
    book = wide.random_logbook(edit rng)
    _ = complete(book) catch :contradiction(run) {
      expect 0 <= run.first <= run.last < book.records.size
      expect not wide.is_possible(book, run.first, run.last)
      expect wide.is_possible(book, run.first + 1, run.last)
      expect wide.is_possible(book, run.first, run.last - 1)

      has_anchor = book.anchors.any(anchor => run.first <= anchor.record <= run.last)
      if has_anchor { anchored += 1 } else { unanchored += 1 }
    }
  }

  expect anchored > 20 and unanchored > 10
}

test "a place fits nowhere in the period, and both its ends are needed" {
  set_time_limit(120s)
  wide = WideWorld.new(each(Scene.all))
  var rng = random.new(2), narrowed = 0, without_period = 0
  for _ in 0..300 {
    book = wide.random_logbook(edit rng)
    _ = complete(book) catch :contradiction(run) {
      place = run.place()
      period = wide.allowed_period(book) else {
        expect place == run
        without_period += 1
        continue
      }

      expect run.first <= place.first <= place.last <= run.last
      expect not wide.is_possible_in(period, book, place.first, place.last)
      expect wide.is_possible_in(period, book, place.first + 1, place.last)
      expect wide.is_possible_in(period, book, place.first, place.last - 1)
      if place != run { narrowed += 1 }
    }
  }

  expect narrowed > 3 and without_period > 3
}
