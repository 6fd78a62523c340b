// The weather and the traffic in a quarter hour.
import json { Json }

pub type MetersPerSecond = Decimal(1)
pub type WindSpeed = MetersPerSecond where 0 <= it <= 120

// In degrees clockwise from north, which is both 0 and 360.
pub type Bearing = Int where 0 <= it <= 360

pub data Weather { wind_speed: WindSpeed, wind_from: Bearing, rain: Bool }
pub Weather is Json

// A wet road is louder, and a strong wind roars in the microphone.
pub fn Weather.spoils_levels(self) -> Bool { @rain or @wind_speed > 5 }

pub type Flow = Int where 0 <= it <= 100_000
pub type Percent = Int where 0 <= it <= 100

// A rate, and not a count, so that it holds for each part of a longer period.
pub data Traffic { vehicles_per_hour: Flow, truck_percent: Percent }
pub Traffic is Json

pub data Conditions { weather: Weather, traffic: Traffic }

// In a calm, the wind's direction doesn't matter.
const calm: WindSpeed = 1

const max_speed_gap: WindSpeed = 1
const max_turn = 30
const max_flow_gap_percent = 20  // This is about 1 dB, which the reference meter corrects for.
const max_truck_gap = 5

data TrafficGaps { flow: Int, larger_flow: Int, trucks: Int }

fn gaps_between(a: Traffic, b: Traffic) -> TrafficGaps {
  TrafficGaps {
    flow: (a.vehicles_per_hour - b.vehicles_per_hour).abs(),
    larger_flow: max(a.vehicles_per_hour, b.vehicles_per_hour),
    trucks: (a.truck_percent - b.truck_percent).abs(),
  }
}

fn turn_between(a: Weather, b: Weather) -> Int {
  is_calm = a.wind_speed <= calm and b.wind_speed <= calm
  turn = (a.wind_from - b.wind_from).abs()
  if is_calm { 0 } else { min(turn, 360 - turn) }
}

pub fn Weather.has_wind_like(self, other: Weather) -> Bool {
  claim result == similar_wind(self, other)

  (@wind_speed - other.wind_speed).abs() <= max_speed_gap and turn_between(self, other) <= max_turn
}

// An empty road is like nothing, since there's no noise for the wall to stop.
pub fn Traffic.is_like(self, other: Traffic) -> Bool {
  claim result == similar_traffic(self, other)

  gaps = gaps_between(self, other)
  gaps.trucks <= max_truck_gap
    and gaps.larger_flow > 0
    and 100 * gaps.flow <= max_flow_gap_percent * gaps.larger_flow
}

// These two are README.md's words, with their own copy of its figures.
pub spec fn similar_wind(a: Weather, b: Weather) -> Bool {
  turn = a.wind_from - b.wind_from
  -10 <= a.wind_speed.units - b.wind_speed.units <= 10
    and ((a.wind_speed <= 1 and b.wind_speed <= 1)
      or -30 <= turn <= 30
      or turn >= 330
      or turn <= -330)
}

pub spec fn similar_traffic(a: Traffic, b: Traffic) -> Bool {
  (x, y) = (a.vehicles_per_hour, b.vehicles_per_hour)
  x > 0
    and y > 0
    and 5 * x >= 4 * y
    and 5 * y >= 4 * x
    and -5 <= a.truck_percent - b.truck_percent <= 5
}

// Ranks periods that are similar. Each gap counts by how much of its allowance it uses.
pub fn Conditions.difference_from(self, other: Conditions) -> F64 {
  speed_gap = (@weather.wind_speed - other.weather.wind_speed).abs()
  gaps = gaps_between(@traffic, other.traffic)
  (speeds, flows) = (max_speed_gap.units, max_flow_gap_percent * gaps.larger_flow)

  // The shares are added as exact fractions and divided just once, so that equal totals tie.
  whole = speeds * max_turn * max_truck_gap
  others = speed_gap.units * (whole / speeds)
    + turn_between(@weather, other.weather) * (whole / max_turn)
    + gaps.trucks * (whole / max_truck_gap)
  F64(others * flows + 100 * gaps.flow * whole) / F64(whole * flows)
}
