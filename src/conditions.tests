pub fn period(
  wind_speed: WindSpeed,
  wind_from: Bearing,
  flow: Flow = 1_000,
  trucks: Percent = 10,
) -> Conditions {
  Conditions {
    weather: Weather { wind_speed, wind_from, rain: false },
    traffic: Traffic { vehicles_per_hour: flow, truck_percent: trucks },
  }
}

test "each kind of gap makes a period less close" {
  other = each(period(3.5, 90), period(3, 100), period(3, 90, flow: 900), period(3, 90, trucks: 12))
  expect period(3, 90).difference_from(period(3, 90)) == 0.0
  expect period(3, 90).difference_from(other) > 0.0
}

// A tie decides which date gets a pair, so rounding mustn't break one.
test "gaps that use the same share of their allowances in all are equally close" {
  (tenths, trucks) = (each(0..=10), each(0..=5))
  wanted = period(3, 90)
  for moved in 0..=tenths {
    // A tenth of a meter a second is 3 degrees' worth.
    other = period(3 + MetersPerSecond.units(tenths - moved), 90 + 3 * moved, trucks: 10 + trucks)
    expect other.difference_from(wanted)
      == period(3 + MetersPerSecond.units(tenths), 90, trucks: 10 + trucks).difference_from(wanted)
  }

  expect period(3, 90, flow: 1_000 - 20 * tenths, trucks: 10 + trucks).difference_from(wanted)
    == period(3, 90 + 3 * tenths, trucks: 10 + trucks).difference_from(wanted)
}
