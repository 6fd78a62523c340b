// Sound levels, and their averages.
//
// Decibels are logarithms, so they can't be added. Each level is turned into its energy, which is a
// whole number, and those are added exactly. Nothing else is rounded until a level is reported.

pub type Decibels = Decimal(2)

// What a meter can report, in A-weighted decibels.
pub type Level = Decibels where 0 <= it <= 140

// How one second at one site counts. It's excluded if it has a level that can't be trusted, and
// missing if it has none.
pub type Second = used(Level) | excluded | missing

// Returns how many times as much energy `level` has as 0 dB.
pub fn energy_ratio(level: Decibels) -> F64 { F64(10).pow(F64(level) / 10.0) }

pub fn decibels_of(ratio: F64) -> Decibels {
  Decibels.from_float(10.0 * ratio.log10(), :half_even) else panic("energy is positive and finite")
}

// The energy of a second at 0 dB. That's fine enough to be within 0.0003 dB at the quietest level,
// while the loudest still fits in an Int.
const energy_at_zero = 10_000.0

// The energy of one second, for each level in hundredths of a decibel.
const energies: List<Int> = List.filled_by(14_001, hundredths => {
  energy = energy_at_zero * energy_ratio(Decibels.units(hundredths))
  energy.round().to_int() else panic("140 dB fits in an Int")
})

pub fn Second.energy(self) -> Int {
  if self is :used(level) { energies[level.units] } else { 0 }
}

// What's known about a stretch of time. `energy` is that of the used seconds.
pub data Tally { used: Int = 0, excluded: Int = 0, missing: Int = 0, energy: i128 = 0 }

pub fn Tally.seconds(self) -> Int { @used + @excluded + @missing }

pub fn tally(seconds: [Second]) -> Tally {
  claim result.used + result.excluded + result.missing == seconds.size
  claim result.used == seconds.count(second => second is :used(_))
  claim result.excluded == seconds.count(second => second is :excluded)
  claim result.energy == seconds.sum(second => second.energy())

  var total = Tally {}
  for second in seconds {
    total.energy += second.energy()
    match second {
      :used(_) => total.used += 1
      :excluded => total.excluded += 1
      :missing => total.missing += 1
    }
  }

  total
}

pub fn Tally.plus(self, other: Tally) -> Tally {
  Tally {
    used: @used + other.used,
    excluded: @excluded + other.excluded,
    missing: @missing + other.missing,
    energy: @energy + other.energy,
  }
}

// Wherever a period is cut, its parts add up to exactly the whole.
pub proof fn splitting_changes_nothing(seconds: [Second], cut: Size) {
  require cut <= seconds.size

  claim tally(seconds[..cut]).plus(tally(seconds[cut..])) == tally(seconds)
}

// Returns the energy of the average used second, as a multiple of 0 dB's.
pub fn Tally.mean_energy(self) -> F64? {
  if @used == 0 { none } else { F64(@energy) / F64(@used) / energy_at_zero }
}

// Returns Leq, the steady level that has the same energy as the used seconds, if there are any.
pub fn Tally.average(self) -> Decibels? { decibels_of(try @mean_energy()) }

// Returns the energy average of levels that each lasted as long as the others.
pub fn average(levels: [Decibels]) -> Decibels {
  require not levels.is_empty()

  decibels_of(levels.sum(energy_ratio) / F64(levels.size))
}
