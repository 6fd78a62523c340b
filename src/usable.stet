// What README.md says of usable quarter hours and their pairs, for claims to use.
part of survey

spec fn conditions_at(state: State, study: Str, time: Int) -> Conditions? {
  Conditions {
    weather: try history.weather_at(state, study, time),
    traffic: try history.traffic_at(state, study, time),
  }
}

// Whether a usable quarter hour begins at `start`.
pub spec fn is_usable(state: State, study: Str, yard: Str, start: Int) -> Bool {
  (at_yard, at_reference) =
    (history.track(state, study, yard), history.track(state, study, "reference"))
  start % 900 == 0
    and conditions_at(state, study, start) is not none
    and tracks.counted(at_yard, at_reference, start, start + 900) >= 675
}

// Whether it's a usable quarter hour, with its own weather, traffic and levels.
pub spec fn Sample.is_from(self, state: State, study: Str, yard: Str) -> Bool {
  opaque
  (at_yard, at_reference) =
    (history.track(state, study, yard), history.track(state, study, "reference"))
  is_usable(state, study, yard, @start)
    and conditions_at(state, study, @start) == @conditions
    and @heard.is_from(at_yard, at_reference, @start, @start + 900)
}

spec fn is_in_order(samples: [Sample]) -> Bool {
  every i in 0..samples.size {
    every j in 0..i { samples[j].start < samples[i].start }
  }
}

// Whether `samples` has each usable quarter hour from `from` up to `to` once, and nothing else.
pub spec fn are_all_usable(
  samples: [Sample],
  state: State,
  study: Str,
  yard: Str,
  from: Int,
  to: Int,
) -> Bool {
  opaque
  is_in_order(samples)
    and (every sample in samples {
      from <= sample.start < to and sample.is_from(state, study, yard)
    })
    and every start in from..to {
      if is_usable(state, study, yard, start) {
        any sample in samples { sample.start == start }
      }
    }
}

// README.md's rule for two quarter hours, with its own copy of the figures.
spec fn Sample.is_similar_to(self, later: Sample) -> Bool {
  conditions.similar_wind(@conditions.weather, later.conditions.weather)
    and conditions.similar_traffic(@conditions.traffic, later.conditions.traffic)
    and -500 <= @heard.reference.units - later.heard.reference.units <= 500
}

// Whether it has these samples, and pairs similar ones at most once each, as long as any are
// left.
pub spec fn Findings.is_from(self, before: [Sample], after: [Sample]) -> Bool {
  opaque
  identical(@usable_before, before)
    and identical(@usable_after, after)
    and (every it in @matches {
      before.has(it.before) and after.has(it.after) and it.before.is_similar_to(it.after)
    })
    and (every i, it in @matches {
      every other in @matches[..i] {
        other.before.start != it.before.start and other.after.start != it.after.start
      }
    })
    and every earlier in before {
      every later in after {
        if earlier.is_similar_to(later) {
          any it in @matches { it.before == earlier or it.after == later }
        }
      }
    }
}

// Whether it's from all of the yard's usable quarter hours in each survey.
pub spec fn Findings.is_for(self, state: State, study: Str, yard: Str, surveys: Surveys) -> Bool {
  opaque
  are_all_usable(@usable_before, state, study, yard, surveys.before.from, surveys.before.to)
    and are_all_usable(@usable_after, state, study, yard, surveys.after.from, surveys.after.to)
    and @is_from(@usable_before, @usable_after)
}

// Nothing that was heard in rain or a strong wind is ever paired.
pub proof fn bad_weather_is_never_usable(state: State, study: Str, yard: Str, start: Time) {
  require history.is_wet_or_windy(state, study, start)
  claim not is_usable(state, study, yard, start)

  if start % 900 != 0 { return }

  (at_yard, at_reference) =
    (history.track(state, study, yard), history.track(state, study, "reference"))
  prove every time in start..start + 900 { not tracks.counts(at_yard, at_reference, time) } by {
    if time < history.end_of_time {
      history.reported_noise_is_never_used(state, study, yard, time, time, "")
    }
  }
}

// No level of over a minute is paired if it was measured in unlike or unreported winds. Here `a`
// and `b` are any two seconds of the interval that has `time`, at either meter.
pub proof fn long_levels_have_one_wind(
  state: State,
  study: Str,
  yard: Str,
  site: Str,
  time: Int,
  a: Int,
  b: Int,
) {
  spec at_yard = history.track(state, study, yard)
  spec at_reference = history.track(state, study, "reference")
  spec from = history.track(state, study, site).interval_start(time)
  spec to = history.track(state, study, site).interval_end(time)

  require site == yard or site == "reference"
  require to - from > 60, from <= a < to, from <= b < to

  claim if tracks.counts(at_yard, at_reference, time) {
    history.weather_at(state, study, a) is some(one)
      and history.weather_at(state, study, b) is some(other)
      and conditions.similar_wind(one, other)
  }
}
