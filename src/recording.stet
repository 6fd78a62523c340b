// What one meter heard in one quarter hour.
//
// A reading is kept for each second, however long the meter's own intervals are. So it can't matter
// how a meter's log is cut into posts, or how often one is sent again.
import ./sound { Level }
import ./spans { quarter }

// `level` is the average over one of the meter's intervals, which is an hour at most. `continues`
// is true of each second of that interval but its first.
pub data Reading { level: Level, continues: Bool }

pub data Recording { readings: List<Reading?> = List.filled(quarter, none) }
  where readings.size == quarter

// Adds `heard`, which starts `offset` seconds into the quarter hour. Returns none if it contradicts
// what's already there.
pub fn Recording.merged(self, offset: Size, heard: [Reading?]) -> Recording? {
  require offset + heard.size <= quarter
  claim (result is none) == any i in 0..heard.size { disagree(@readings[offset + i], heard[i]) }
  claim if result is some(merged) {
    every at in 0..quarter {
      is_new = offset <= at < offset + heard.size and heard[at - offset] is not none
      merged.readings[at] == if is_new { heard[at - offset] } else { @readings[at] }
    }
  }

  var readings = copy @readings
  for i, reading in heard {
    if reading is none { continue }
    if readings[offset + i] is not none and readings[offset + i] != reading { return none }
    readings[offset + i] = reading
  }

  Recording { readings }
}

pub spec fn disagree(a: Reading?, b: Reading?) -> Bool {
  a is not none and b is not none and a != b
}

// Leaves out the seconds from `from` up to `to`, which count from the start of the quarter hour.
pub fn Recording.without(self, from: Size, to: Size) -> Recording {
  claim every at in 0..quarter {
    result.readings[at] == if from <= at < to { none } else { @readings[at] }
  }

  Recording {
    readings: List.filled_by(quarter, at => if from <= at < to { none } else { @readings[at] }),
  }
}

pub fn Recording.is_empty(self) -> Bool {
  claim result == every at in 0..quarter { @readings[at] is none }

  @readings.all(reading => reading is none)
}

// Returns how far into the quarter hour its last second with a level is, and that level.
pub fn Recording.last_level(self) -> (Size, Level)? {
  claim match result {
    none => every at in 0..quarter { @readings[at] is none }
    some((last, level)) => last < quarter
      and @readings[last]?.level == level
      and every at in last + 1..quarter { @readings[at] is none }
  }

  for at, heard in reverse @readings {
    if heard is some(reading) { return (at, reading.level) }
  }

  none
}

// Whether every reading in `earlier` is still here, unchanged.
pub fn Recording.only_adds_to(self, earlier: Recording) -> Bool {
  claim result == every at in 0..quarter {
    earlier.readings[at] is none or @readings[at] == earlier.readings[at]
  }

  for at, reading in earlier.readings {
    if reading is not none and @readings[at] != reading { return false }
  }

  true
}

// Whether every reading that's here was already in `earlier`, unchanged.
pub fn Recording.only_removes_from(self, earlier: Recording) -> Bool {
  claim result == every at in 0..quarter {
    @readings[at] is none or @readings[at] == earlier.readings[at]
  }

  earlier.only_adds_to(self)
}
