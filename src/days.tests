import tzdata
import ./sound { Level, Second }
import ./spans { hour }

fn day_in(zone_name: Str, date: Str) -> Day? {
  clocks = tzdata.load(zone_name) else panic("that's a zone")
  Day.of(Date.parse(date) else panic("that's a date"), clocks)
}

fn hours_in(zone_name: Str, date: Str) -> (Int, Int)? {
  day = try day_in(zone_name, date)
  (day.daytime().seconds() / hour, day.night().sum(part => part.seconds()) / hour)
}

test "days and nights follow the local clocks" {
  day = day_in("America/Chicago", "2026-05-01") else panic("it's in range")
  expect "{spans.timestamp(day.morning)}" == "2026-05-01T12:00:00Z"
  expect hours_in("America/Chicago", "2026-05-01") == (15, 9)
  expect hours_in("America/Chicago", "2026-03-08") == (15, 8)
  expect hours_in("America/Chicago", "2026-11-01") == (15, 10)
  expect hours_in("Pacific/Apia", "2011-12-30") == (0, 0)
  expect hours_in("Europe/Paris", each("1970-01-01", "0000-01-01", "9999-12-31")) is none
}

test "in every zone, the dates around each clock change leave no gap" {
  set_time_limit(120s)
  for name in tzdata.names() {
    clocks = tzdata.load(name) else panic("it's listed")
    var after = Moment.from_seconds(5 * spans.day)
    while clocks.next_change(after) is some(change) and time.date(change).year < 2040 {
      days = [-1, 0, 1].filter_map(n => Day.of(try time.date(change).plus_days(n), clocks))
      expect days.size == 3 and days[0].end == days[1].start and days[1].end == days[2].start
      after = change
    }
  }
}

// A tally of whole hours.
fn heard(level: Level, used: Int, missing: Int = 0) -> Tally {
  energy = i128(Second.used(level).energy()) * used * hour
  Tally { used: used * hour, missing: missing * hour, energy }
}

test "the night counts 10 dB louder, however much of it was measured beyond 4 hours" {
  expect day_night_level(heard(60, 15), heard(50, 9)) == 60
  expect day_night_level(heard(60, 15), heard(60, 9)) == 66.41
  expect day_night_level(heard(60, 15), heard(60, 4, missing: 5)) == 66.41
  expect day_night_level(heard(60, 15), heard(60, 1, missing: 8)) is none
  expect day_night_level(heard(60, 15), heard(60, 0, missing: 9)) is none
}

type Hours = Int where 1 <= it <= 16

test "Ldn is the average of all the hours, with 10 dB added to each at night" (
  daytime: (Level, Hours),
  night: (Level, Hours),
  night_hours_missed: Hours?,
) {
  missed = night_hours_missed else 0
  hours =
    List.filled(daytime.1, F64(daytime.0)) + List.filled(night.1 + missed, F64(night.0) + 10.0)
  mean = hours.sum(level => F64(10).pow(level / 10.0)) / F64(hours.size)
  level = day_night_level(heard(daytime.0, daytime.1), heard(night.0, night.1, missed))
  expect (level is none) == (daytime.1 < 4 or night.1 < 4)
  if level is some(ldn) { expect F64(ldn).is_near(10.0 * mean.log10(), 0.0053) }
}
