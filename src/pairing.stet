// Pairs periods from before and after the wall. It's never given a yard's levels, so it can't favor
// pairs that flatter the wall.
import time { DayNumber }
import ./similarity { Setting }

// What pairing knows of a period. `date` is the one that it begins on.
pub data Candidate { date: DayNumber, setting: Setting }

fn Candidate.is_similar_to(self, other: Candidate) -> Bool { @setting.is_similar_to(other.setting) }

fn Candidate.difference_from(self, other: Candidate) -> F64 {
  @setting.conditions.difference_from(other.setting.conditions)
}

// Positions in the two lists that were paired.
pub data Pair { before: Size, after: Size }

// Gives each later period in turn the closest earlier one that's similar and still free. Both lists
// are in order of time, and the pairs are in the order that they were chosen.
//
// A margin needs pairs on several dates, so the turns and the ties spread them over the dates.
pub fn pair_up(before: [Candidate], after: [Candidate]) -> List<Pair> {
  claim every pair in result {
    pair.before < before.size
      and pair.after < after.size
      and before[pair.before].is_similar_to(after[pair.after])
  }

  claim every i in 0..result.size {
    every j in 0..i {
      result[i].before != result[j].before and result[i].after != result[j].after
    }
  }

  // No two periods are left out that could have been paired with each other.
  claim every b in 0..before.size {
    every a in 0..after.size {
      if before[b].is_similar_to(after[a]) {
        any pair in result { pair.before == b or pair.after == a }
      }
    }
  }

  // The later periods choose in rounds, and none passes over a closer one that's still free.
  claim every i in 0..result.size {
    every j in 0..i {
      turn_of(result[j].after, after) <= turn_of(result[i].after, after)
    }
  }

  claim every i, pair in result { is_closest(pair, result[..i], before, after) }

  var pairs = List<Pair>(), is_taken = List.filled(before.size, false)
  var pairs_by_date = PairsByDate(before)
  turns = in_rounds(after)
  for done, at in turns {
    invariant every pair in pairs {
      pair.before < before.size and is_taken[pair.before] and turns[..done].has(pair.after)
    }

    invariant every b in 0..before.size {
      if is_taken[b] {
        any pair in pairs { pair.before == b }
      }
    }

    invariant every a in turns[..done] {
      every b in 0..before.size {
        if before[b].is_similar_to(after[a]) {
          is_taken[b] or any pair in pairs { pair.after == a }
        }
      }
    }

    closest = closest_free(before, is_taken, pairs_by_date, after[at]) else continue
    is_taken[closest] = true
    pairs.push(Pair { before: closest, after: at })
    pairs_by_date.add(before[closest].date)
  }

  pairs
}

// How many periods of its date come before the one at `at`, and that date.
spec fn turn_of(at: Int, periods: [Candidate]) -> (Int, Int) {
  date = periods.get(at)?.date else return (0, 0)
  (periods[..at].count(it => it.date == date), date)
}

// Returns the position of each date's first period, in date order, then of each one's second, and
// so on. A date's periods needn't be together, since clocks can go back across midnight.
fn in_rounds(periods: [Candidate]) -> List<Size> {
  claim result.all_distinct(at => at), every at in result { at < periods.size }
  claim every at in 0..periods.size { result.has(at) }
  claim every i in 0..result.size {
    every j in 0..i { turn_of(result[j], periods) <= turn_of(result[i], periods) }
  }

  var seen = Map<DayNumber, Int>(), turns = List<(Int, Int)>()
  for done, period in periods {
    invariant turns.size == done, every at, turn in turns { turn == turn_of(at, periods) }
    invariant every date: DayNumber {
      (seen.get(date) else 0) == periods[..done].count(it => it.date == date)
    }

    turns.push((seen.get(period.date) else 0, period.date))
    seen.increment(period.date)
  }

  List.filled_by(periods.size, at => Size(at)).sorted_by(at => turns[at])
}

spec fn is_closest(pair: Pair, earlier: [Pair], before: [Candidate], after: [Candidate]) -> Bool {
  wanted = after.get(pair.after) else return false
  chosen = before.get(pair.before) else return false
  every at, candidate in before {
    if candidate.is_similar_to(wanted)
        and candidate.difference_from(wanted) < chosen.difference_from(wanted) {
      any other in earlier { other.before == at }
    }
  }
}

// How many pairs each date of the earlier survey has so far. It's read for every two periods, which
// would be slow in a Map.
type PairsByDate { first: DayNumber, counts: List<Int> }

fn PairsByDate.new(periods: [Candidate]) -> PairsByDate {
  dates = periods.map(period => period.date)
  (some(first), some(last)) = (dates.min(), dates.max())
    else return PairsByDate { first: 0, counts: [] }
  PairsByDate { first, counts: List.filled(last - first + 1, 0) }
}

fn PairsByDate.on(self, date: DayNumber) -> Int { @counts[date - @first] }

fn PairsByDate.add(edit self, date: DayNumber) { @counts[date - @first] += 1 }

// An earlier period that a later one could get, and what it's ranked by.
data Choice { at: Size, difference: F64, pairs_on_its_date: Int }

// The closer one wins, and a tie goes to the one whose date has fewer pairs.
fn Choice.beats(self, other: Choice) -> Bool {
  (@difference, @pairs_on_its_date) < (other.difference, other.pairs_on_its_date)
}

// Returns the first of the free, similar candidates that no other beats.
fn closest_free(
  candidates: [Candidate],
  is_taken: [Bool],
  pairs_by_date: PairsByDate,
  wanted: Candidate,
) -> Size? {
  require is_taken.size == candidates.size
  claim if result is some(at) {
    at < candidates.size and not is_taken[at] and candidates[at].is_similar_to(wanted)
  } else {
    every at in 0..candidates.size { is_taken[at] or not candidates[at].is_similar_to(wanted) }
  }

  claim if result is some(closest) {
    every at, candidate in candidates {
      is_taken[at]
        or not candidate.is_similar_to(wanted)
        or not (candidate.difference_from(wanted) < candidates[closest].difference_from(wanted))
    }
  }

  var best: Choice? = none
  for at, candidate in candidates {
    invariant if best is some(chosen) {
      chosen.at < at and identical(chosen.difference, candidates[chosen.at].difference_from(wanted))
    }

    invariant every i in 0..at {
      is_taken[i]
        or not candidates[i].is_similar_to(wanted)
        or (best is some(chosen)
          and not (candidates[i].difference_from(wanted) < chosen.difference))
    }

    if is_taken[at] or not candidate.is_similar_to(wanted) { continue }

    choice = Choice {
      at,
      difference: candidate.difference_from(wanted),
      pairs_on_its_date: pairs_by_date.on(candidate.date),
    }

    if best is not some(chosen) or choice.beats(chosen) { best = choice }
  }

  best?.at
}
