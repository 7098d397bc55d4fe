// The reasons why a logbook can't be completed.

// The records from `first` to `last`, with both included. Read `hint` by calling `place()`.
pub data Run { first: Int, last: Int, hint: Place = Place {} }

// The ends of a run's place, if that's been looked for.
pub type Place { ends: (Int, Int)? = none }

// Runs of the same records are equal, so callers can compare one without knowing its place.
Place is Equal {
  fn equals(self, _other: Self) -> Bool { true }
}

// Returns the part of a contradiction's run to check first. It assumes that the anchors are right.
pub fn Run.place(self) -> Run {
  (first, last) = @hint.ends else (@first, @last)
  Run { first, last }
}

internal spec fn Run.is_own_place(self) -> Bool {
  @place().first == @first and @place().last == @last
}

internal fn Run.with_place(self, place: Run) -> Run {
  Run { ..self, hint: Place { ends: (place.first, place.last) } }
}

// The place is left to Problem's text, which says what it assumes.
pub Run is Shown {
  fn text(self) -> Text { "Run \{ first: {@first}, last: {@last} }" }
}

pub type Problem =
  // These records, their anchors and the gaps between them can't all be right. With only times of
  // day, they might still fit under the clock changes of a year that's far from the anchors.
  | contradiction(Run)
  | open_start  // Nothing limits how early the first record is, so its alternatives have no end.
  | open_end  // Nothing limits how late the last record is.
  | too_many_alternatives(Int)  // This record went over `max_alternatives`.
  | no_such_record(Int)  // An anchor names this record.
  | no_such_gap(Int)  // `gaps_before` has this key, which isn't a record that follows another.

Problem is Shown {
  fn text(self) -> Text {
    match self {
      :contradiction(run) => "{conflict_text(run)}; {place_text(run.place())}"
      :open_start =>
        "the first record could be any time ago: give it an earliest time, or limit the gaps"
      :open_end =>
        "the last record could be any time ahead: give it a latest time, or limit the gaps"
      :too_many_alternatives(record) =>
        "record {record} has more alternatives than max_alternatives allows"
      :no_such_record(record) => "an anchor is for record {record}, which doesn't exist"
      :no_such_gap(record) => "there's no gap before record {record} to limit"
    }
  }
}

// The second clock would show a time of this record's outside the years 0 to 9999. This isn't a
// case of Problem, so that callers who name no second clock needn't handle it.
pub data OffCalendar { record: Int }

OffCalendar is Shown {
  fn text(self) -> Text {
    "record {@record} could be outside the years 0 to 9999 on the clock for the answers"
  }
}

fn conflict_text(run: Run) -> Text {
  if run.first == run.last { return "no time fits record {run.first}" }
  "records {run.first} to {run.last} contradict each other"
}

fn place_text(place: Run) -> Text {
  records = if place.first == place.last {
    "record {place.first}"
  } else {
    "records {place.first} to {place.last}"
  }

  "assuming that the anchors are right, the place to check is {records}"
}
