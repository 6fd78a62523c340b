// Decides which seconds count, and sums up a period at one site.
import ./sound { Decibels, Level, Second, Tally }
import ./spans { Span, Time }

// Says how each second counts. `levels` has one item for each second from `start` on, and the
// exclusions may overlap and be in any order.
pub fn screen(start: Time, levels: [Level?], exclusions: [Span]) -> List<Second> {
  claim result.size == levels.size
  claim every i in 0..levels.size {
    result[i] == second_for(levels[i], is_excluded(start + i, exclusions))
  }

  sorted = exclusions.sorted_by(span => span.from)

  // The first `begun` exclusions have begun, and the last of those to end does so at `clear_at`.
  var seconds = List<Second>(), begun = 0, clear_at = 0
  seconds.reserve(levels.size)
  for offset, level in levels {
    invariant every span in sorted[..begun] { span.from <= start + offset and span.to <= clear_at }

    while begun < sorted.size and sorted[begun].from <= start + offset {
      invariant every span in sorted[..begun] {
        span.from <= start + offset and span.to <= clear_at
      }

      invariant clear_at == 0 or any span in sorted[..begun] { span.to == clear_at }

      clear_at = max(clear_at, sorted[begun].to)
      begun += 1
    }

    seconds.push(match level {
      none => :missing
      some(_) if start + offset < clear_at => :excluded
      some(heard) => :used(heard)
    })
  }

  seconds
}

pub spec fn is_excluded(time: Int, exclusions: [Span]) -> Bool {
  any span in exclusions { span.from <= time < span.to }
}

spec fn second_for(level: Level?, excluded: Bool) -> Second {
  heard = level else return :missing
  if excluded { :excluded } else { :used(heard) }
}

// A period's tally, and how many of its used seconds were at each level, by hundredths of a
// decibel.
pub type Summary {
  pub readonly tally: Tally = Tally {},
  seconds_at: List<Int> = List.filled(14_001, 0),
}

pub fn Summary.new() -> Summary { Summary {} }

pub fn Summary.add(edit self, seconds: [Second]) {
  claim @tally == (old @tally).plus(sound.tally(seconds))

  @tally = @tally.plus(sound.tally(seconds))
  for second in seconds {
    if second is :used(level) { @seconds_at[level.units] += 1 }
  }
}

// Returns L90, the highest level that 90% of the used seconds reach, if there are any.
pub fn Summary.background(self) -> Decibels? {
  var quieter = 0
  for hundredths, seconds in @seconds_at {
    quieter += seconds
    if quieter * 10 > @tally.used { return Decibels.units(hundredths) }
  }

  none
}
