// Works out how much of a yard's drop in level is the wall's doing.
import ./sound { Decibels, Level, Tally }
import ./spans { Span }
import ./tracks { Track }

// The average levels at a yard and at the reference, over the same sound.
pub data Heard { yard: Level, reference: Level }

// Three quarters of a quarter hour.
const min_shared_seconds = 675

// README.md's figure has its own copy here.
pub spec fn has_enough(yard: Track, reference: Track, quarter_hour: Span) -> Bool {
  tracks.counted(yard, reference, quarter_hour.from, quarter_hour.to) >= 675
}

// Whether both levels are averages over just those seconds from `from` up to `to` that count.
pub spec fn Heard.is_from(self, yard: Track, reference: Track, from: Int, to: Int) -> Bool {
  opaque
  (any tally: Tally {
    yard.adds_up_to(tally, yard, reference, from, to) and tally.average() == @yard
  })
    and any tally: Tally {
      reference.adds_up_to(tally, yard, reference, from, to) and tally.average() == @reference
    }
}

// Returns none if too few of a quarter hour's seconds can be compared.
pub fn heard_together(yard: Track, reference: Track, quarter_hour: Span) -> Heard? {
  claim (result is not none) == has_enough(yard, reference, quarter_hour)
  claim if result is some(heard) {
    heard.is_from(yard, reference, quarter_hour.from, quarter_hour.to)
  }

  (at_yard, at_reference) = tracks.shared(yard, reference, quarter_hour)
  if at_yard.used < min_shared_seconds { return none }

  Heard {
    yard: at_yard.average() else panic("it has used seconds"),
    reference: at_reference.average() else panic("it has the same used seconds"),
  }
}

// A pair of similar periods.
pub data Comparison { before: Heard, after: Heard }

// What the yard would have heard behind the wall, had the road been as loud as it was before.
pub fn Comparison.adjusted_after(self) -> Decibels {
  @after.yard + (@before.reference - @after.reference)
}

// This is negative if the yard's level fell by less than the reference's.
pub fn Comparison.reduction(self) -> Decibels {
  claim result == (@before.yard - @after.yard) - (@before.reference - @after.reference)

  @before.yard - @adjusted_after()
}

// The result is given in tenths, since no meter is good to a hundredth.
pub type Reduction = Decimal(1)

// A yard's levels over all of its pairs, and the least and most reduction in any one of them.
pub data Effect {
  reduction: Reduction,
  before: Decibels,
  after: Decibels,
  adjusted_after: Decibels,
  least: Decibels,
  most: Decibels,
}

// Each pair is adjusted before the pairs are averaged. Adjusting the averages would credit the wall
// whenever the pairs in which the road got quieter were also those in which its noise carried best.
pub fn effect_of(pairs: [Comparison]) -> Effect? {
  claim (result is none) == pairs.is_empty()
  claim if result is some(effect) {
    every pair in pairs { effect.least <= pair.reduction() <= effect.most }
  }

  if pairs.is_empty() { return none }

  before = sound.average(pairs.map(pair => pair.before.yard))
  adjusted_after = sound.average(pairs.map(pair => pair.adjusted_after()))
  reductions = pairs.map(pair => pair.reduction()).sorted()
  Effect {
    reduction: Reduction.from_decimal(before - adjusted_after, :half_even)
      else panic("it has fewer places"),
    before,
    after: sound.average(pairs.map(pair => pair.after.yard)),
    adjusted_after,
    least: reductions[0],
    most: reductions[reductions.size - 1],
  }
}

// If both meters' averages fell alike in every pair, the wall gets no credit.
pub proof fn equal_drops_earn_nothing(pairs: [Comparison]) {
  require every pair in pairs {
    pair.before.yard - pair.after.yard == pair.before.reference - pair.after.reference
  }

  claim if effect_of(pairs) is some(effect) { effect.reduction == 0 }
}

// Nor does such a drop add to what a wall has really earned. `quieter` is `pairs` with each later
// period changed by an amount of its own, at both meters alike.
pub proof fn equal_drops_change_nothing(pairs: [Comparison], quieter: [Comparison]) {
  require quieter.size == pairs.size
  require every i in 0..pairs.size {
    quieter[i].before == pairs[i].before
      and pairs[i].after.yard - quieter[i].after.yard
        == pairs[i].after.reference - quieter[i].after.reference
  }

  claim if effect_of(pairs) returns original and effect_of(quieter) returns changed {
    changed?.reduction == original?.reduction
      and (changed?.least, changed?.most) == (original?.least, original?.most)
  }

  prove quieter.map(pair => pair.before.yard) == pairs.map(pair => pair.before.yard)
  prove quieter.map(pair => pair.adjusted_after()) == pairs.map(pair => pair.adjusted_after())
  prove quieter.map(pair => pair.reduction()) == pairs.map(pair => pair.reduction())
}
