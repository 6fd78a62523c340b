// Pairs periods from before and after the wall. It's never given a yard's levels, so it can't favor
// pairs that flatter the wall.
import ./conditions { Conditions }
import ./sound { Decibels, Level }

// What pairing knows of a period. `reference` is its level at the reference meter.
pub data Candidate { conditions: Conditions, reference: Level }

// A yard's own noise doesn't follow the road, so the reference can only correct for a small change.
const max_reference_gap: Decibels = 5

pub fn is_like_at_reference(a: Level, b: Level) -> Bool { (a - b).abs() <= max_reference_gap }

fn Candidate.is_similar_to(self, other: Candidate) -> Bool {
  is_like_at_reference(@reference, other.reference) and @conditions.is_similar_to(other.conditions)
}

fn Candidate.difference_from(self, other: Candidate) -> F64 {
  @conditions.difference_from(other.conditions)
}

// Positions in the two lists that were paired.
pub data Pair { before: Size, after: Size }

// Gives each later period in turn the closest earlier one that's similar and still free.
pub fn pair_up(before: [Candidate], after: [Candidate]) -> List<Pair> {
  claim every pair in result {
    pair.before < before.size
      and pair.after < after.size
      and before[pair.before].is_similar_to(after[pair.after])
  }

  claim every i in 0..result.size {
    every j in 0..i {
      result[i].before != result[j].before and result[i].after != result[j].after
    }
  }

  // No two periods are left out that could have been paired with each other.
  claim every b in 0..before.size {
    every a in 0..after.size {
      if before[b].is_similar_to(after[a]) {
        any pair in result { pair.before == b or pair.after == a }
      }
    }
  }

  // The later periods choose in order, and none passes over a closer one that's still free.
  claim every i, pair in result { is_closest(pair, result[..i], before, after) }

  var pairs = List<Pair>(), is_taken = List.filled(before.size, false)
  for at, wanted in after {
    invariant every pair in pairs {
      pair.before < before.size and is_taken[pair.before] and pair.after < at
    }

    invariant every b in 0..before.size {
      if is_taken[b] {
        any pair in pairs { pair.before == b }
      }
    }

    closest = closest_free(before, is_taken, wanted) else continue
    is_taken[closest] = true
    pairs.push(Pair { before: closest, after: at })
  }

  pairs
}

spec fn is_closest(pair: Pair, earlier: [Pair], before: [Candidate], after: [Candidate]) -> Bool {
  wanted = after.get(pair.after) else return false
  chosen = before.get(pair.before) else return false
  (every other in earlier { other.after < pair.after }) and every at, candidate in before {
    if candidate.is_similar_to(wanted)
        and candidate.difference_from(wanted) < chosen.difference_from(wanted) {
      any other in earlier { other.before == at }
    }
  }
}

// The first wins a tie.
fn closest_free(candidates: [Candidate], is_taken: [Bool], wanted: Candidate) -> Size? {
  require is_taken.size == candidates.size
  claim if result is some(at) {
    at < candidates.size and not is_taken[at] and candidates[at].is_similar_to(wanted)
  } else {
    every at in 0..candidates.size { is_taken[at] or not candidates[at].is_similar_to(wanted) }
  }

  claim if result is some(closest) {
    every at, candidate in candidates {
      is_taken[at]
        or not candidate.is_similar_to(wanted)
        or not (candidate.difference_from(wanted) < candidates[closest].difference_from(wanted))
    }
  }

  var closest: Size? = none, least = 0.0
  for at, candidate in candidates {
    invariant if closest is some(best) {
      best < at and identical(least, candidates[best].difference_from(wanted))
    }

    invariant every i in 0..at {
      is_taken[i]
        or not candidates[i].is_similar_to(wanted)
        or (closest is not none and not (candidates[i].difference_from(wanted) < least))
    }

    if is_taken[at] or not candidate.is_similar_to(wanted) { continue }

    difference = candidate.difference_from(wanted)
    if closest is none or difference < least {
      closest = at
      least = difference
    }
  }

  closest
}
