// Plays one drawn road to meters that each log it in their own way. A survey is the middle hour of
// three, and crosses midnight. A time that's a number is in seconds from the start of the three.
import json
import /src/sound { Decibels, Level }
import ./fixture { Fixture }
import ./times { Surveys, time_after }

pub const logged_seconds = 3 * 3_600
pub const log_starts: List<Text> = ["2026-05-01T22:30:00Z", "2026-10-01T22:30:00Z"]

pub const across_midnight = Surveys {
  before: ("2026-05-01T23:30:00Z", "2026-05-02T00:30:00Z"),
  after: ("2026-10-01T23:30:00Z", "2026-10-02T00:30:00Z"),
}

pub table Pace | seconds: Int {
  hourly       | 3_600
  each_minute  | 60
  quarterly    | 900
  each_second  | 1
  five_minute  | 300
  odd_minutes  | 420
  thirds       | 20
}

pub type Minute = Int where 0 <= it < 180

// The meter is switched on at `begins`, and changes its pace once `changes` has come.
// It misses the interval that has `gap`, and a mower is reported at `mower`.
pub data Meter {
  begins: MeterStart,
  early: Pace,
  changes: Minute,
  late: Pace,
  gap: Minute?,
  mower: Minute?,
}

pub table MeterStart | minute: Int {
  at_once            | 0
  on_a_quarter       | 15
  on_the_hour        | 30
  between            | 7
}

// The road's level changes every 130 seconds, which is in step with nothing.
pub type RoadLevel = Int where 50 <= it <= 100
pub data Visit { road: [RoadLevel; 11], yard: Meter, reference: Meter }

// One of a meter's intervals. `energy` is none if it's missing or excluded.
pub data Logged { from: Int, to: Int, energy: F64? }

pub fn energy_of(level: F64) -> F64 { F64(10).pow(level / 10.0) }

// What's reported of a quarter hour. Each is `usual`, or at or just past one of README.md's limits.
pub table Spell | tenths: Int | wind_from: Int | rain: Bool | vehicles: Int | trucks: Int {
  usual         | 20          | 270            | false      | 4_000         | 10
  rainy         | 20          | 270            | true       | 4_000         | 10
  gusty         | 51          | 270            | false      | 4_000         | 10
  breezy        | 50          | 270            | false      | 4_000         | 10
  fresher       | 30          | 300            | false      | 4_000         | 10
  veered        | 20          | 301            | false      | 4_000         | 10
  turned        | 20          | 180            | false      | 4_000         | 10
  calm          | 10          | 90             | false      | 4_000         | 10
  still         | 0           | 270            | false      | 4_000         | 10
  lighter       | 20          | 270            | false      | 3_200         | 15
  too_light     | 20          | 270            | false      | 3_199         | 10
  freight       | 20          | 270            | false      | 4_000         | 16
  no_weather    | 20          | 270            | false      | 4_000         | 10
  no_traffic    | 20          | 270            | false      | 4_000         | 10
}

pub fn Spell.is_bad(self) -> Bool { self is :rainy | :gusty }

// Whether the wind, reported or not, blows the road's noise away from the yard.
pub fn Spell.shelters_yard(self) -> Bool { self is :turned | :no_weather }

pub fn Spell.has_wind_like(self, other: Spell) -> Bool {
  (@tenths - other.tenths).abs() <= 10
    and (max(@tenths, other.tenths) <= 10 or (@wind_from - other.wind_from).abs() <= 30)
}

pub fn Spell.is_like(self, other: Spell) -> Bool {
  @has_wind_like(other)
    and (@trucks - other.trucks).abs() <= 5
    and 10 * min(@vehicles, other.vehicles) >= 8 * max(@vehicles, other.vehicles)
}

// One for each quarter hour of the three hours.
pub type Spells = [Spell; 12]

// A few quarter hours that aren't usual. Were all of them drawn, few would be usable or alike.
pub type QuarterOfLog = Int where 0 <= it < 12
pub type OddSpells = [(QuarterOfLog, Spell); 4]

// Reports them, and returns the whole of the three hours' spells.
fn report_spells(study: Fixture, start: Str, odd: [(QuarterOfLog, Spell)]) -> Spells {
  // A long level that reaches past a survey needs the wind there too.
  expect study.post_weather(start, time_after(start, logged_seconds), 2.0, 270).status() == 204

  var spells = [Spell.usual; 12]
  for (index, spell) in odd {
    spells[index] = spell
    (from, to) = (time_after(start, 900 * index), time_after(start, 900 * index + 900))
    speed = F64(spell.tenths) / 10.0

    // An earlier spell's rain would stay.
    expect study.engineer.delete("{study.path}/weather?from={from}&to={to}").status() == 204
    expect study.post_weather(from, to, speed, spell.wind_from, spell.rain).status() == 204
    expect study.post_traffic(from, to, spell.vehicles, spell.trucks).status() == 204
    if spell is :no_weather | :no_traffic {
      notes = spell.name.trim_prefix("no_")
      expect study.engineer.delete("{study.path}/{notes}?from={from}&to={to}").status() == 204
    }
  }

  spells
}

// Posts what the meter makes of `heard`, which has each second's energy, with a clock that's `lag`
// seconds out of step. Returns the interval that each second is in.
fn Meter.post(
  self,
  study: Fixture,
  site: Str,
  start: Str,
  heard: [F64],
  lag: Int,
  spells: Spells,
) -> List<Logged> {
  var at = 60 * @begins.minute + lag
  var intervals = List.filled_by(at, from => Logged { from, to: from + 1, energy: none })
  for (pace, until) in [(@early, 60 * @changes + lag), (@late, logged_seconds)] {
    first = time_after(start, at)
    var levels = List<Level?>()
    while at < until and at + pace.seconds <= logged_seconds {
      to = at + pace.seconds
      average = 10.0 * (heard[at..to].sum() / F64(pace.seconds)).log10()
      level = Decibels.from_float(average, :half_even) else panic("it's finite")
      is_missed = @gap is some(minute) and at <= 60 * minute < to
      is_mown = @mower is some(minute) and at <= 60 * minute < to
      is_spoiled = is_mown or spells[at / 900..=(to - 1) / 900].any(spell => spell.is_bad())
      levels.push(if is_missed { none } else { level })
      for second in at..to {
        intervals.push(
          if is_missed {
            Logged { from: second, to: second + 1, energy: none }
          } else {
            Logged { from: at, to, energy: if is_spoiled { none } else { energy_of(F64(level)) } }
          }
        )
      }

      at = to
    }

    if levels.is_empty() { continue }

    sent = levels.map(level => json.encode(level)).join(",")
    expect study.post_levels(site, first, pace.seconds, sent).status() == 204
  }

  if @mower is some(minute) {
    (from, to) = (time_after(start, 60 * minute), time_after(start, 60 * minute + 1))
    expect study.disturb(site, from, to).status() == 201
  }

  for from in at..logged_seconds { intervals.push(Logged { from, to: from + 1, energy: none }) }
  intervals
}

// Returns each second's energy at the reference. The road swings by up to 50 dB within a quarter
// hour, but each one is turned up to an average of 95 to 100, so that most can be paired.
fn Visit.road_energies(self) -> List<F64> {
  drawn = List.filled_by(logged_seconds, at => energy_of(F64(@road[at / 130 % @road.size])))
  gains = List.filled_by(logged_seconds / 900, index => {
    average = 10.0 * (drawn[900 * index..900 * index + 900].sum() / 900.0).log10()
    energy_of(90.0 + average / 10.0 - average)
  })

  List.filled_by(logged_seconds, at => drawn[at] * gains[at / 900])
}

// What a visit posted. Each meter's list has the interval that each second is in.
pub data Posted { yard: List<Logged>, reference: List<Logged>, spells: Spells }

// Posts a survey in which the road is `below` the reference at the yard, and 8 dB more while the
// wind shelters it. Bad weather adds a roar of its own there.
pub fn Visit.post(
  self,
  study: Fixture,
  yard: Str,
  start: Str,
  below: Int,
  lag: Int = 0,
  odd: [(QuarterOfLog, Spell)] = [],
) -> Posted {
  spells = report_spells(study, start, odd)
  road = @road_energies()
  shares =
    spells.map(spell => energy_of(F64(-below) - if spell.shelters_yard() { 8.0 } else { 0.0 }))
  at_yard = List.filled_by(logged_seconds, at => {
    road[at] * shares[at / 900] + if spells[at / 900].is_bad() { energy_of(130.0) } else { 0.0 }
  })

  Posted {
    yard: @yard.post(study, yard, start, at_yard, lag, spells),
    reference: @reference.post(study, "reference", start, road, 0, spells),
    spells,
  }
}
