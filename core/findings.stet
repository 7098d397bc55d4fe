// What's said of each record when slips are allowed.

import zone { Zone }
import ./completion { Alternatives, Completion, Reading, completion_of }
import ./partial { Partial }
import ./slips { Times }
import ./spans { Instant }
import ./timestamp { Timestamp, is_on_calendar, precision_of, timestamp_at }
import ./wall_clock { WallClock }

// `slips` is the fewest records that have to be wrong. The answers are in the order of the records.
pub data Findings { slips: Size, answers: List<Finding> }

pub type Finding = certain(Reading) | ambiguous(Alternatives) | suspect(Suspect)

// A record that some explanation takes for a slip. It has no readings if they all do.
pub data Suspect { if_right: List<Reading>, if_wrong: Extent }

// Both ends are possible, and exact to the microsecond. What's between them may not all be.
pub data Extent { earliest: Timestamp, latest: Timestamp }

// Returns the ways to read the record if it's right, in order of time.
pub fn Finding.readings(self) -> List<Reading> {
  claim if self is :certain(reading) { result == [reading] }
  claim if self is :ambiguous(alternatives) { result == alternatives }
  claim if self is :suspect(suspect) { result == suspect.if_right }

  match self {
    :certain(reading) => [reading]
    :ambiguous(alternatives) => alternatives
    :suspect(suspect) => suspect.if_right
  }
}

pub Finding is Shown {
  fn text(self) -> Text {
    if_right = @readings().map(reading => "{reading}").join(" or ")
    :suspect(suspect) = self else return if_right
    if suspect.if_right.is_empty() { return "wrong, and {suspect.if_wrong}" }
    "{if_right} if right, and {suspect.if_wrong} if wrong"
  }
}

pub Extent is Shown {
  fn text(self) -> Text { "from {@earliest} to {@latest}" }
}

pub fn is_all_on_calendar(answer: Finding) -> Bool {
  completion.are_on_calendar(answer.readings())
    and (answer is not :suspect(suspect)
      or is_on_calendar(suspect.if_wrong.earliest) and is_on_calendar(suspect.if_wrong.latest))
}

pub fn without_doubt(answer: Completion) -> Finding {
  match answer {
    :certain(reading) => :certain(reading)
    :ambiguous(alternatives) => :ambiguous(alternatives)
  }
}

// Whether a finding says all that a record's times do, and no more.
pub spec fn describes(answer: Finding, clock: Zone, record: Partial, times: Times) -> Bool {
  readings = answer.readings()

  completion.lists(readings, clock, record, times.right)
    and if answer is :suspect(Suspect { if_wrong, .. }) {
      completion.is_from(if_wrong.earliest, clock, :microsecond, times.wrong)
        and completion.is_from(if_wrong.latest, clock, :microsecond, times.wrong)
        and every instant: Instant {
          if times.wrong.has(instant) { if_wrong.has(instant) }
        }
    } else {
      times.wrong.spans.size == 0
        and (answer is :certain(_)) == completion.all_read_like(
          readings[0].earliest,
          clock,
          precision_of(record),
          times.right,
        )
    }
}

spec fn Extent.has(self, instant: Instant) -> Bool {
  @earliest.moment.micros() <= instant <= @latest.moment.micros()
}

pub fn finding_of(clock: WallClock, record: Partial, times: Times) -> Finding {
  proved require times.right.spans.size > 0 or times.wrong.spans.size > 0
  proved require clock.period.holds_all(times.right.spans)
    and clock.period.holds_all(times.wrong.spans)
  claim never panics
  claim describes(result, clock.zone, record, times)

  wrong = times.wrong.hull() else return without_doubt(completion_of(clock, record, times.right))
  :suspect(Suspect {
    if_right: completion.readings_of(clock, record, times.right),
    if_wrong: Extent { earliest: exactly(clock, wrong.first), latest: exactly(clock, wrong.last) },
  })
}

fn exactly(clock: WallClock, instant: Instant) -> Timestamp {
  proved require clock.period.has(instant)
  claim result == timestamp_at(clock.zone, :microsecond, instant)

  offset_seconds = clock.era_at(instant).offset_seconds
  Timestamp { moment: wall_clock.moment(instant), offset_seconds, precision: :microsecond }
}
