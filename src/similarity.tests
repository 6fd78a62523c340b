import ./conditions { period }

fn likeness(a: Conditions, b: Conditions, at_reference: Level = 76) -> Likeness {
  earlier = Setting { conditions: a, reference: 76 }
  earlier.likeness_to(Setting { conditions: b, reference: at_reference })
}

test "winds are compared across north, and calms have no direction" {
  expect likeness(period(3, 345), period(4, 15)) is :similar
  expect likeness(period(3, 345), period(4.1, 15)) is :other_wind
  expect likeness(period(3, 345), period(4, 16)) is :other_wind
  expect likeness(period(1, 0), period(1, 180)) is :similar
  expect likeness(period(1, 0), period(1.1, 180)) is :other_wind
}

test "traffic is compared by its flow and its trucks" {
  expect likeness(period(0, 0), period(0, 0, flow: 800, trucks: 15)) is :similar
  expect likeness(period(0, 0), period(0, 0, flow: 799)) is :other_traffic
  expect likeness(period(0, 0), period(0, 0, trucks: 16)) is :other_traffic
  expect likeness(period(0, 0, flow: 0), period(0, 0, flow: 0)) is :other_traffic
}

test "periods differ first in their wind, then in their traffic, and then at the reference" {
  expect likeness(period(3, 90), period(3, 180, flow: 100), at_reference: 60) is :other_wind
  expect likeness(period(3, 90), period(3, 90, flow: 100), at_reference: 60) is :other_traffic
  expect likeness(period(3, 90), period(3, 90), at_reference: 60) is :other_reference
}
