// What the two models share.
//
// A world is a stretch of time that's cut into cells. Every written part, anchor, gap limit and
// clock change lines up with the cells, so a model can try them one by one and still be exact.

import random
import timestamps { Anchor, Logbook, Partial, Weekday }
import zone { Zone }

pub data World { clock: Zone, start: Moment, cell: Duration, cells: Int }

pub fn World.start_of(self, cell: Int) -> Moment { @start + @cell * cell }

pub fn World.end_of(self, cell: Int) -> Moment { @start_of(cell + 1) - 1us }

pub fn World.anchor(self, record: Int, first: Int, last: Int) -> Anchor {
  Anchor { record, earliest: @start_of(first), latest: @end_of(last) }
}

// Every part that stays the same throughout a cell.
pub fn World.parts_of(self, cell: Int) -> Partial {
  local = @clock.to_local(@start_of(cell))
  hour = local.time.hour
  var parts = Partial {
    year: local.date.year,
    year_of_century: local.date.year % 100,
    month: local.date.month,
    day: local.date.day,
    weekday: Weekday.all[local.date.weekday() - 1],
  }

  if @cell <= 1h {
    parts.hour = hour
    parts.hour12 = (hour + 11) % 12 + 1
    parts.half_day = if hour < 12 { :am } else { :pm }
  }

  if @cell <= 1m { parts.minute = local.time.minute }
  if @cell <= 1s { parts.second = local.time.second }
  if @cell <= 1ms { parts.fraction = :milliseconds(local.time.ms) }

  parts
}

pub fn sometimes<T: Copy>(edit rng: random.Rng, part: T?) -> T? {
  if rng.chance(0.3) { part } else { none }
}

pub fn some_parts(edit rng: random.Rng, all: Partial) -> Partial {
  Partial {
    year: sometimes(edit rng, all.year),
    year_of_century: sometimes(edit rng, all.year_of_century),
    month: sometimes(edit rng, all.month),
    day: sometimes(edit rng, all.day),
    weekday: sometimes(edit rng, all.weekday),
    hour: sometimes(edit rng, all.hour),
    hour12: sometimes(edit rng, all.hour12),
    half_day: sometimes(edit rng, all.half_day),
    minute: sometimes(edit rng, all.minute),
    second: sometimes(edit rng, all.second),
    fraction: sometimes(edit rng, all.fraction),
  }
}

// Whether a record's written parts and anchors allow a moment, at which the clock shows `actual`.
pub fn agrees(book: Logbook, record: Int, moment: Moment, actual: Partial) -> Bool {
  written = book.records[record]

  is_kept(written.year, actual.year)
    and is_kept(written.year_of_century, actual.year_of_century)
    and is_kept(written.month, actual.month)
    and is_kept(written.day, actual.day)
    and is_kept(written.weekday, actual.weekday)
    and is_kept(written.hour, actual.hour)
    and is_kept(written.hour12, actual.hour12)
    and is_kept(written.half_day, actual.half_day)
    and is_kept(written.minute, actual.minute)
    and is_kept(written.second, actual.second)
    and is_kept(written.fraction, actual.fraction)
    and book.anchors.all(anchor => {
      anchor.record != record
        or (anchor.earliest else moment) <= moment <= (anchor.latest else moment)
    })
}

fn is_kept<T: Equal + Copy>(written: T?, actual: T?) -> Bool {
  written is none or written == actual
}
