// What one meter heard in one quarter hour.
//
// A level is kept for each second, however long the meter's own intervals are. So it can't matter
// how a meter cuts up its log, or how often it sends a part again.
import ./sound { Level }
import ./spans { quarter }

pub data Recording { levels: List<Level?> = List.filled(quarter, none) }
  where levels.size == quarter

// Adds `heard`, which starts `offset` seconds into the quarter hour. Returns none if it contradicts
// what's already there.
pub fn Recording.merged(self, offset: Size, heard: [Level?]) -> Recording? {
  require offset + heard.size <= quarter
  claim (result is none) == any i in 0..heard.size { disagree(@levels[offset + i], heard[i]) }
  claim if result is some(merged) {
    every at in 0..quarter {
      is_new = offset <= at < offset + heard.size and heard[at - offset] is not none
      merged.levels[at] == if is_new { heard[at - offset] } else { @levels[at] }
    }
  }

  var levels = copy @levels
  for i, level in heard {
    if level is none { continue }
    if levels[offset + i] is not none and levels[offset + i] != level { return none }
    levels[offset + i] = level
  }

  Recording { levels }
}

spec fn disagree(a: Level?, b: Level?) -> Bool { a is not none and b is not none and a != b }

// Whether every level in `earlier` is still here.
pub fn Recording.keeps(self, earlier: Recording) -> Bool {
  for at, level in earlier.levels {
    if level is not none and @levels[at] != level { return false }
  }

  true
}

pub proof fn merging_loses_nothing(recording: Recording, offset: Size, heard: [Level?]) {
  require offset + heard.size <= quarter

  claim if recording.merged(offset, heard) is some(merged) { merged.keeps(recording) }
}
