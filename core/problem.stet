// The reasons why a logbook can't be completed.

// The records from `first` to `last`, with both included.
pub data Run { first: Int, last: Int }

pub type Problem =
  // These records, their anchors and the gaps between them can't all be right. With only times of
  // day, they might still fit under the clock changes of a year that's far from the anchors.
  | contradiction(Run)
  | open_start  // Nothing limits how early the first record is, so its alternatives have no end.
  | open_end  // Nothing limits how late the last record is.
  | too_many_alternatives(Int)  // This record went over `max_alternatives`.
  | no_such_record(Int)  // An anchor names this record.
  | no_such_gap(Int)  // `gaps_before` has this key, which isn't a record that follows another.

Problem is Shown {
  fn text(self) -> Text {
    match self {
      :contradiction(run) if run.first == run.last => "no time fits record {run.first}"
      :contradiction(run) => "records {run.first} to {run.last} contradict each other"
      :open_start =>
        "the first record could be any time ago: give it an earliest time, or limit the gaps"
      :open_end =>
        "the last record could be any time ahead: give it a latest time, or limit the gaps"
      :too_many_alternatives(record) =>
        "record {record} has more alternatives than max_alternatives allows"
      :no_such_record(record) => "an anchor is for record {record}, which doesn't exist"
      :no_such_gap(record) => "there's no gap before record {record} to limit"
    }
  }
}
