// When a logbook can be searched: its anchors and gaps are for records that it has, and neither end
// is open.

part of logbook

// Whether the logbook can be searched, whatever that then finds.
pub spec fn Logbook.is_well_formed(self) -> Bool {
  @has_no_strays() and @has_start() and @has_end()
}

pub spec fn Logbook.has_no_strays(self) -> Bool {
  every record: Int { not @is_stray_gap(record) and not @is_stray_anchor(record) }
}

// Whether an anchor names a record that isn't there.
pub spec fn Logbook.is_stray_anchor(self, record: Int) -> Bool {
  (any anchor in @anchors { anchor.record == record }) and not (0 <= record < @records.size)
}

// Whether `gaps_before` has a key that isn't a record that follows another.
pub spec fn Logbook.is_stray_gap(self, record: Int) -> Bool {
  @gaps_before.has(record) and not (1 <= record < @records.size)
}

// Whether some record has a year or an earliest time, and every gap before it has a `max`.
pub spec fn Logbook.has_start(self) -> Bool {
  any record in 0..@records.size {
    @has_earliest(record) and every i in 1..record + 1 { @limits_before(i).max is not none }
  }
}

// Whether some record has a year or a latest time, and every gap after it has a `max`.
pub spec fn Logbook.has_end(self) -> Bool {
  any record in 0..@records.size {
    @has_latest(record)
      and every i in record + 1..@records.size { @limits_before(i).max is not none }
  }
}

pub spec fn Logbook.has_earliest(self, record: Int) -> Bool {
  @records.get(record)?.year is not none
    or any anchor in @anchors { anchor.record == record and anchor.earliest is not none }
}

pub spec fn Logbook.has_latest(self, record: Int) -> Bool {
  @records.get(record)?.year is not none
    or any anchor in @anchors { anchor.record == record and anchor.latest is not none }
}

// Like `has_start`, but a written year doesn't count.
pub spec fn Logbook.anchors_limit_start(self) -> Bool {
  any anchor in @anchors {
    0 <= anchor.record < @records.size
      and anchor.earliest is not none
      and every i in 1..anchor.record + 1 { @limits_before(i).max is not none }
  }
}

// Like `has_end`, but a written year doesn't count.
pub spec fn Logbook.anchors_limit_end(self) -> Bool {
  any anchor in @anchors {
    0 <= anchor.record < @records.size
      and anchor.latest is not none
      and every i in anchor.record + 1..@records.size { @limits_before(i).max is not none }
  }
}
