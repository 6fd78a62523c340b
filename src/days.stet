// Days and nights by a study's own clocks, and the day-night level.
import time { Date, TimeOfDay }
import zone { LocalTime, Zone }
import ./sound { Decibels, Tally }
import ./spans { Span, Time }

// One date. Its daytime is from 07:00 to 22:00, and the rest of it is night.
pub data Day { start: Time, morning: Time, evening: Time, end: Time }
  where start <= morning <= evening <= end

// Returns none if the date isn't wholly within the range of a Time.
pub fn Day.of(date: Date, clocks: Zone) -> Day? {
  start = try Time.of(clocks.start_of_day(date).seconds())
  end = try Time.of(clocks.start_of_day(try date.plus_days(1)).seconds())

  // A zone that moves across the date line skips a whole date, whose hours then fall in the next.
  morning = min(when_clocks_show(date, 7, clocks), end)
  evening = min(when_clocks_show(date, 22, clocks), end)
  Day { start, morning, evening, end }
}

fn when_clocks_show(date: Date, hour: time.Hour, clocks: Zone) -> Int {
  wall = LocalTime { date, time: TimeOfDay { hour, minute: 0, second: 0, ms: 0 } }
  match clocks.to_moment(wall) {
    :unique(moment) | :ambiguous(moment, _) | :skipped(_, moment) => moment.seconds()
  }
}

pub fn Day.daytime(self) -> Span { Span { from: @morning, to: @evening } }

pub fn Day.night(self) -> List<Span> {
  [Span { from: @start, to: @morning }, Span { from: @evening, to: @end }]
}

// Less than this of a day or a night can't stand for all of it.
const min_used_seconds = 4 * spans.hour

// Returns Ldn, in which the night counts 10 dB louder, or none if too little of either is used.
// Each is weighted by its whole length, so a meter that was off for half the night doesn't lower
// it.
pub fn day_night_level(daytime: Tally, night: Tally) -> Decibels? {
  if min(daytime.used, night.used) < min_used_seconds { return none }

  day_energy = (try daytime.mean_energy()) * F64(daytime.seconds())
  night_energy = (try night.mean_energy()) * F64(night.seconds())
  sound.decibels_of((day_energy + 10.0 * night_energy) / F64(daytime.seconds() + night.seconds()))
}
