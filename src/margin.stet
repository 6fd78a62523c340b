// Says how sure a yard's reduction is. One day's pairs share their errors, so it goes by how far
// the reduction moves as each date is left out.
import time { Date }
import ./reduction { Comparison, Reduction }
import ./sound

// A pair, and the dates on which its two quarter hours begin.
pub data DatedPair { before: Date, after: Date, comparison: Comparison }

// The true reduction may be this many decibels more or less.
pub type Margin = Reduction

// How many dates of each survey have pairs, and the margin if those are enough.
pub data Certainty { dates_before: Int, dates_after: Int, margin: Margin? }

const min_dates = 3

// Meters are no better than this.
const min_margin: Margin = 0.5

pub fn certainty_of(pairs: [DatedPair]) -> Certainty {
  claim result.dates_before == Set.of(pairs.map(pair => pair.before)).size
  claim result.dates_after == Set.of(pairs.map(pair => pair.after)).size
  claim (result.margin is none) == (result.dates_before < 3 or result.dates_after < 3)
  claim if result.margin is some(margin) { margin >= 0.5 }

  energies = pairs.map(pair => energy_in(pair.comparison))
  before = totals_by_date(pairs.map(pair => pair.before), energies)
  after = totals_by_date(pairs.map(pair => pair.after), energies)
  Certainty { dates_before: before.size, dates_after: after.size, margin: margin_of(before, after) }
}

// `quieter` is `pairs` with each later period changed by an amount of its own, at both meters
// alike.
pub proof fn equal_drops_change_no_margin(pairs: [DatedPair], quieter: [DatedPair]) {
  require quieter.size == pairs.size
  require every i, pair in pairs {
    (was, now) = (pair.comparison, quieter[i].comparison)
    (quieter[i].before, quieter[i].after) == (pair.before, pair.after)
      and now.before == was.before
      and was.after.yard - now.after.yard == was.after.reference - now.after.reference
  }

  claim if certainty_of(pairs) returns original and certainty_of(quieter) returns changed {
    changed == original
  }

  // These three lists are all that a margin is made from.
  prove quieter.map(pair => pair.before) == pairs.map(pair => pair.before)
  prove quieter.map(pair => pair.after) == pairs.map(pair => pair.after)
  prove identical(
    quieter.map(pair => energy_in(pair.comparison)),
    pairs.map(pair => energy_in(pair.comparison)),
  )
}

// What the yard heard in some pairs.
data Energy { before: F64, adjusted_after: F64 }

fn energy_in(pair: Comparison) -> Energy {
  Energy {
    before: sound.energy_ratio(pair.before.yard),
    adjusted_after: sound.energy_ratio(pair.adjusted_after()),
  }
}

fn total(parts: [Energy]) -> Energy {
  Energy { before: parts.sum(it => it.before), adjusted_after: parts.sum(it => it.adjusted_after) }
}

// `dates` has the date of each of `energies`.
fn totals_by_date(dates: [Date], energies: [Energy]) -> List<Energy> {
  Set.of(dates).keys().map(date => {
    var parts = List<Energy>()
    for at, other in dates {
      if other == date { parts.push(energies[at]) }
    }

    total(parts)
  })
}

// Takes the energy of each date in the two surveys.
fn margin_of(before: [Energy], after: [Energy]) -> Margin? {
  dates = min(before.size, after.size)
  if dates < min_dates { return none }

  margin = students_t(dates - 1) * (variance_of(before) + variance_of(after)).sqrt()
  max(Margin.from_float(margin, :half_even) else panic("energy is positive and finite"), min_margin)
}

// The jackknife's estimate, for one survey.
fn variance_of(dates: [Energy]) -> F64 {
  // The other dates are added afresh. Taking a loud one from the total could leave only rounding.
  reductions = List.filled_by(dates.size, at => {
    others = total(dates[..at] + dates[at + 1..])
    10.0 * (others.before / others.adjusted_after).log10()
  })

  count = F64(dates.size)
  mean = reductions.sum() / count
  (count - 1.0) / count * reductions.sum(it => (it - mean).powi(2))
}

// Student's two-sided 95% t. A survey of 31 days touches 33 dates at most, which it can if the
// clocks go forward in it.
table students_t(degrees_of_freedom: Int) -> F64 {
  2       => 4.30
  3       => 3.18
  4       => 2.78
  5       => 2.57
  6       => 2.45
  7       => 2.36
  8       => 2.31
  9       => 2.26
  10      => 2.23
  11      => 2.20
  12      => 2.18
  13      => 2.16
  14      => 2.14
  15      => 2.13
  16      => 2.12
  17      => 2.11
  18      => 2.10
  19..=20 => 2.09
  21      => 2.08
  22..=23 => 2.07
  24..=26 => 2.06
  27..=29 => 2.05
  30..=32 => 2.04
  else    => panic("a margin is from 3 to 33 dates")
}
