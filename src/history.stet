// What README.md says of each second at a site, given all that the study has saved. Only claims use
// this, so it's slow and obvious, reads all of time at once, and has its own copy of the figures.
import server/private_rows
import ./conditions { Traffic, Weather }
import ./recording { Reading }
import ./sound { Level, Second }
import ./spans { Span, Time }
import ./state { Report, State }
import ./tracks { Track }

pub const end_of_time = 253_402_300_799

// The start of the quarter hour that has `time`, which is the key of its rows.
spec fn key_for(time: Int) -> Time? {
  if 0 <= time < end_of_time { time - time % 900 } else { none }
}

pub spec fn weather_at(state: State, study: Str, time: Int) -> Weather? {
  (try state.weather.row((study, try key_for(time)))).read(private_rows.read_as(study))
}

pub spec fn traffic_at(state: State, study: Str, time: Int) -> Traffic? {
  (try state.traffic.row((study, try key_for(time)))).read(private_rows.read_as(study))
}

pub spec fn report(state: State, study: Str) -> Report? {
  (try state.reports.row(study)).read(private_rows.read_as(study))
}

pub spec fn is_wet_or_windy(state: State, study: Str, time: Int) -> Bool {
  weather_at(state, study, time) is some(weather)
    and (weather.rain or weather.wind_speed.units > 50)
}

// When the disturbance with this id was, if there is one and the site heard it.
pub spec fn disturbance_at(state: State, study: Str, site: Str, id: Str) -> Span? {
  disturbance = try (try state.disturbances.row((study, id))).read(private_rows.read_as(study))
  if disturbance.site is some(other) and other != site { none } else { disturbance.span }
}

pub spec fn reading_at(state: State, study: Str, site: Str, time: Int) -> Reading? {
  row = try state.recordings.row((study, site, try key_for(time)))
  (try row.read(private_rows.read_as(study))).readings[time % 900]
}

// Whether the second at `time` is in the same interval as the one before it.
pub spec fn continues(state: State, study: Str, site: Str, time: Int) -> Bool {
  reading_at(state, study, site, time) is some(reading) and reading.continues
}

// Whether the seconds from `from` up to `to` touch the interval that has `time`, which is so if no
// interval begins between them and it.
pub spec fn touches(state: State, study: Str, site: Str, from: Int, to: Int, time: Int) -> Bool {
  (every between in time + 1..from + 1 { continues(state, study, site, between) })
    and every between in to..time + 1 { continues(state, study, site, between) }
}

// Whether the interval that has `time` begins before `limit`.
pub spec fn begins_before(state: State, study: Str, site: Str, time: Int, limit: Int) -> Bool {
  every between in limit..time + 1 { continues(state, study, site, between) }
}

pub spec fn is_spoiled(state: State, study: Str, site: Str, time: Int) -> Bool {
  (any id: Text {
    disturbance_at(state, study, site, id) is some(span)
      and touches(state, study, site, span.from, span.to, time)
  })
    or any other: Time {
      is_wet_or_windy(state, study, other) and touches(state, study, site, other, other + 1, time)
    }
}

pub spec fn second_at(state: State, study: Str, site: Str, time: Int) -> Second {
  reading = reading_at(state, study, site, time) else return :missing
  if is_spoiled(state, study, site, time) { :excluded } else { :used(reading.level) }
}

pub spec fn used_in(state: State, study: Str, site: Str, from: Int, to: Int) -> Int {
  range_list(from, to).count(time => second_at(state, study, site, time) is :used(_))
}

pub spec fn excluded_in(state: State, study: Str, site: Str, from: Int, to: Int) -> Int {
  range_list(from, to).count(time => second_at(state, study, site, time) is :excluded)
}

pub spec fn energy_in(state: State, study: Str, site: Str, from: Int, to: Int) -> Int {
  range_list(from, to).sum(time => second_at(state, study, site, time).energy())
}

// Wherever a period is cut, what's saved for its parts adds up to exactly the whole.
pub proof fn parts_add_up(state: State, study: Str, site: Str, from: Int, cut: Int, to: Int) {
  require from <= cut <= to
  claim used_in(state, study, site, from, to)
    == used_in(state, study, site, from, cut) + used_in(state, study, site, cut, to)
  claim excluded_in(state, study, site, from, to)
    == excluded_in(state, study, site, from, cut) + excluded_in(state, study, site, cut, to)
  claim energy_in(state, study, site, from, to)
    == energy_in(state, study, site, from, cut) + energy_in(state, study, site, cut, to)
}

// No level is used if a mower, rain or strong wind was reported for any second that's in it. Here
// `other` is such a second, and is in one interval with `time`.
pub proof fn reported_noise_is_never_used(
  state: State,
  study: Str,
  site: Str,
  time: Time,
  other: Time,
  id: Str,
) {
  require every between in min(time, other) + 1..max(time, other) + 1 {
    continues(state, study, site, between)
  }

  require is_wet_or_windy(state, study, other)
    or (disturbance_at(state, study, site, id) is some(span) and span.from <= other < span.to)
  claim second_at(state, study, site, time) is not :used(_)
}

// Whether each saved interval has its first second, and lasts an hour at most.
pub spec fn has_short_intervals(state: State, study: Str, site: Str) -> Bool {
  opaque
  every time: Int {
    if continues(state, study, site, time) {
      any first in time - 3_599..time {
        reading_at(state, study, site, first) is some(reading) and not reading.continues
      }
    }
  }
}

// Whether each saved interval has no gap, and only one level.
pub spec fn has_steady_intervals(state: State, study: Str, site: Str) -> Bool {
  opaque
  every time: Int {
    if continues(state, study, site, time) {
      reading_at(state, study, site, time - 1)?.level == reading_at(state, study, site, time)?.level
    }
  }
}

// `State.rules` proves that every change keeps this true.
pub spec fn is_valid(state: State) -> Bool {
  every study: Text {
    (state.studies.row(study)?.surveys is not some(surveys) or surveys.is_in_quarters())
      and (every site: Text { has_short_intervals(state, study, site) })
      and every site: Text { has_steady_intervals(state, study, site) }
  }
}

pub proof fn new_state_is_valid() { claim is_valid(State {}) }

// Whether each saved second has the same level as it had, and its interval begins and ends where it
// did.
pub spec fn keeps_intervals(before: State, after: State) -> Bool {
  every study: Text {
    every site: Text {
      every time: Time { is_kept(before, after, study, site, time) }
    }
  }
}

// The same, except that `member` may have removed whole intervals from a study that they're the
// engineer of. `State.rules` proves this of every change.
pub spec fn keeps_or_deletes_intervals(before: State, after: State, member: Str) -> Bool {
  every study: Text {
    every site: Text {
      every time: Time {
        is_kept(before, after, study, site, time)
          or (before.studies.row(study)?.engineer == member
            and is_deleted_whole(before, after, study, site, time))
      }
    }
  }
}

spec fn is_kept(before: State, after: State, study: Str, site: Str, time: Int) -> Bool {
  reading = reading_at(before, study, site, time) else return true
  reading_at(after, study, site, time) == reading
    and continues(after, study, site, time + 1) == continues(before, study, site, time + 1)
}

// Whether the second at `time` is gone, and so is each neighbor that was in its interval.
spec fn is_deleted_whole(before: State, after: State, study: Str, site: Str, time: Int) -> Bool {
  reading_at(after, study, site, time) is none
    and (not continues(before, study, site, time)
      or reading_at(after, study, site, time - 1) is none)
    and (not continues(before, study, site, time + 1)
      or reading_at(after, study, site, time + 1) is none)
}

// Whether no second from `from` on has a level.
pub spec fn is_silent_from(state: State, study: Str, site: Str, from: Int) -> Bool {
  every time: Int { time < from or reading_at(state, study, site, time) is none }
}

// Whether `level` was saved for an interval that begins at `from` and ends at `to`.
pub spec fn is_interval(
  state: State,
  study: Str,
  site: Str,
  from: Int,
  to: Int,
  level: Level,
) -> Bool {
  from < to and not continues(state, study, site, to) and every time in from..to {
    reading_at(state, study, site, time) == Reading { level, continues: time > from }
  }
}

// The seconds of an interval all have the level that its last one has.
pub proof fn one_level_throughout(state: State, study: Str, site: Str, from: Int, last: Int) {
  require has_steady_intervals(state, study, site), from <= last
  require every time in from + 1..last + 1 { continues(state, study, site, time) }
  claim every time in from..last + 1 {
    reading_at(state, study, site, time)?.level == reading_at(state, study, site, last)?.level
  }

  if from < last { one_level_throughout(state, study, site, from + 1, last) }
}

// An interval can't begin before a time that no interval crosses.
pub proof fn begins_from(state: State, study: Str, site: Str, boundary: Int, time: Int) {
  require has_steady_intervals(state, study, site), not continues(state, study, site, boundary)
  require boundary <= time, reading_at(state, study, site, time) is not none
  claim any first in boundary..time + 1 {
    reading_at(state, study, site, first) is some(reading) and not reading.continues
  }

  if continues(state, study, site, time) { begins_from(state, study, site, boundary, time - 1) }
}

// Whether all of the interval that has `time` is within `span`.
pub spec fn is_whole_in(state: State, study: Str, site: Str, span: Span, time: Int) -> Bool {
  (any from in span.from..time + 1 { not continues(state, study, site, from) })
    and any to in time + 1..span.to + 1 { not continues(state, study, site, to) }
}

// So an hour on each side of a second is enough to see all of its interval.
pub proof fn an_hour_is_enough(state: State, study: Str, site: Str, span: Span, time: Time) {
  require has_short_intervals(state, study, site), time < end_of_time
  require span.from <= max(time - 3_599, 0), min(time + 3_600, end_of_time) <= span.to
  claim is_whole_in(state, study, site, span, time)
}

// A site's track for all of time.
pub spec fn track(state: State, study: Str, site: Str) -> Track {
  opaque

  claim result.start == 0, result.readings.size == end_of_time
  claim every time: Int {
    result.continues(time) == continues(state, study, site, time)
      and result.second_at(time) == second_at(state, study, site, time)
      and result.weather_at(time) == weather_at(state, study, time)
  }

  times = range_list(0, end_of_time)
  Track {
    start: 0,
    readings: times.map(time => reading_at(state, study, site, time)),
    seconds: times.map(time => second_at(state, study, site, time)),
    weather: range_list(0, end_of_time / 900 + 1)
      .map(index => weather_at(state, study, 900 * index)),
  }
}
