// The one rule for whether two periods are similar. Both the pairs and the reasons why the other
// periods have none come from it.
import ./conditions { Conditions }
import ./sound { Decibels, Level }

// All that the rule goes by. `reference` is the period's level at the reference meter.
pub data Setting { conditions: Conditions, reference: Level }

// The first way in which two periods differ, if any. Each case is more alike than those before it.
pub type Likeness = other_wind | other_traffic | other_reference | similar

// A yard's own noise doesn't follow the road, so the reference can only correct for a small change.
const max_reference_gap: Decibels = 5

fn Setting.is_far_at_reference(self, other: Setting) -> Bool {
  (@reference - other.reference).abs() > max_reference_gap
}

pub fn Setting.likeness_to(self, other: Setting) -> Likeness {
  if not @conditions.weather.has_wind_like(other.conditions.weather) { return :other_wind }
  if not @conditions.traffic.is_like(other.conditions.traffic) { return :other_traffic }
  if @is_far_at_reference(other) { return :other_reference }

  :similar
}

pub fn Setting.is_similar_to(self, other: Setting) -> Bool {
  claim result == (@likeness_to(other) is :similar)

  // Pairing asks this of every two periods, so the quickest test goes first.
  not @is_far_at_reference(other) and @likeness_to(other) is :similar
}
