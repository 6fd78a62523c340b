// A site's summary, and which of its seconds are used.
import json
import server/scenarios { kill, start }
import /src/main { with_server }
import /src/sound { Decibels, Level }
import ./helpers/fixture { Fixture, new_study, period }
import ./helpers/replies { Seconds, seconds_in }
import ./helpers/times { near_midnight, time_after }

with scenarios

test "a summary leaves out a mower at its own site, and accounts for every second" {
  with_server(() => {
    study = new_study()
    (yard, from, to) = (study.add_yard("12 Elm"), "2026-05-01T23:59:30Z", "2026-05-02T01:00:00Z")
    for site in [yard, "reference"] { _ = study.post_levels(site, from, 600, "60,90,70,null") }
    mower = study.disturb(yard, "2026-05-02T00:09:30Z", "2026-05-02T00:19:30Z").text_at("id")

    kill()
    start([])
    expect study.summary(yard, from, to).body
      == `{"average":67.40,"background":60.00,`
        + `"seconds":{"period":3630,"used":1200,"excluded":600,"missing":1830}}`
    expect study.summary("reference", from, to).json_at("average") == "85.28"

    _ = study.engineer.delete("{study.path}/disturbances/{mower}")
    expect study.summary(yard, from, to).json_at("average") == "85.28"

    _ = study.post("/disturbances", period(from, to).put("cause", "fireworks").finish())
    for site in [yard, "reference"] {
      expect study.summary(site, from, to).body
        == `{"average":null,"background":null,`
          + `"seconds":{"period":3630,"used":0,"excluded":1800,"missing":1830}}`
    }
  })
}

test "a summary may cover a year, but no more" {
  set_time_limit(120s)
  with_server(() => {
    (study, from) = (new_study(), "2024-01-01T00:00:00Z")
    _ = study.post_levels("reference", "2024-12-31T23:59:00Z", 120, "70")
    expect seconds_in(study.summary("reference", from, "2025-01-01T00:00:00Z"))
      == Seconds { used: 60, missing: 366 * 86_400 - 60 }
    expect study.summary("reference", from, "2025-01-01T00:00:01Z").status() == 400
  })
}

test "a mower spoils the whole interval that it's averaged into, whatever period is asked for" {
  with_server(() => {
    study = new_study()
    _ = study.post_levels("reference", "2026-05-01T23:00:01Z", 3_600, "85,60")
    _ = study.disturb("reference", "2026-05-01T23:00:01Z", "2026-05-01T23:00:02Z")

    reply = study.summary("reference", "2026-05-02T00:00:00Z", "2026-05-02T00:01:00Z")
    expect reply.json_at("average") == "60.00"
      and seconds_in(reply) == Seconds { used: 59, excluded: 1 }
  })
}

test "rain and wind over 5 m/s are excluded" {
  with_server(() => {
    study = new_study()
    _ = study.post_levels("reference", "2026-05-01T12:00:00Z", 900, "80,70,80,70")
    _ = study.post_weather("2026-05-01T12:00:00Z", "2026-05-01T12:15:00Z", 0.0, 0, rain: true)
    _ = study.post_weather("2026-05-01T12:15:00Z", "2026-05-01T12:30:00Z", 5.0, 0)
    _ = study.post_weather("2026-05-01T12:30:00Z", "2026-05-01T12:45:00Z", 5.1, 0)

    reply = study.summary("reference", "2026-05-01T12:14:59Z", "2026-05-01T13:00:01Z")
    expect reply.json_at("average") == "70.00"
    expect seconds_in(reply) == Seconds { used: 1_800, excluded: 901, missing: 1 }
  })
}

// The model's times are in steps of 50 seconds from 23:30, so they cross quarter hours and
// midnight, and often coincide.
type Tick = Int where 0 <= it <= 72
type Ticks = Int where 1 <= it <= 40
type QuarterIndex = Int where 0 <= it <= 5
type Place = here | elsewhere | everywhere

type Step =
  | heard(Tick, Ticks, Level?, Level)
  | disturbed(Tick, Ticks, Place)
  | rained(QuarterIndex, Bool)
  | blew(QuarterIndex, is_strong: Bool)
  | weather_deleted(QuarterIndex)
  | levels_deleted(Tick, Ticks)

data Interval { from: Int, seconds: Int, level: Level }

// What the spec says of each second at one site.
type Model {
  intervals: Map<Int, Interval> = Map(),
  disturbed: Set<Int> = Set(),
  rainy_quarters: Set<Int> = Set(),
  is_windy: Map<Int, Bool> = Map(),
}

// Takes the step in the model, and at the server's reference site.
fn Model.apply(edit self, step: Step, study: Fixture, other_site: Str) {
  match step {
    :heard(tick, ticks, first, second) => {
      (from, seconds) = (50 * tick, 50 * ticks)
      var new = Map<Int, Interval>()
      for at in from..from + seconds {
        if first is some(level) { new[at] = Interval { from, seconds, level } }
        new[at + seconds] = Interval { from: from + seconds, seconds, level: second }
      }

      agrees = new.all((at, interval) => (@intervals.get(at) else interval) == interval)
      reply = study.post_levels(
        "reference",
        time_after(near_midnight, from),
        seconds,
        "{json.encode(first)},{second}",
      )
      expect reply.status() == if agrees { 204 } else { 409 }
      if agrees {
        for at, interval in new { @intervals[at] = interval }
      }
    }
    :disturbed(tick, ticks, place) => {
      (from, to) = (50 * tick, 50 * (tick + ticks))
      body =
        period(time_after(near_midnight, from), time_after(near_midnight, to)).put("cause", "dog")
      sent = match place {
        :here => body.put("site", "reference")
        :elsewhere => body.put("site", other_site)
        :everywhere => body
      }

      expect study.post("/disturbances", sent.finish()).status() == 201
      if place is not :elsewhere {
        for at in from..to { @disturbed.add(at) }
      }
    }
    :rained(index, rain) => {
      (from, to) =
        (time_after(near_midnight, 900 * index), time_after(near_midnight, 900 * index + 900))
      expect study.post_weather(from, to, 1.0, 0, rain).status() == 204
      @is_windy[index] = false
      if rain { @rainy_quarters.add(index) }
    }
    :blew(index, is_strong) => {
      (from, to) =
        (time_after(near_midnight, 900 * index), time_after(near_midnight, 900 * index + 900))
      expect study.post_weather(from, to, if is_strong { 5.1 } else { 5.0 }, 0).status() == 204
      @is_windy[index] = is_strong
    }
    :weather_deleted(index) => {
      (from, to) =
        (time_after(near_midnight, 900 * index), time_after(near_midnight, 900 * index + 900))
      expect study.engineer.delete("{study.path}/weather?from={from}&to={to}").status() == 204
      @is_windy[index] = false
      _ = @rainy_quarters.swap_remove(index)
    }
    :levels_deleted(tick, ticks) => {
      (from, to) = (50 * tick, 50 * (tick + ticks))
      expect study.delete_levels(
        "reference",
        time_after(near_midnight, from),
        time_after(near_midnight, to),
      ).status() == 204
      @intervals.retain((_, interval) => not (from <= interval.from < to))
    }
  }
}

fn Model.check_summary(self, study: Fixture, from: Int, to: Int) {
  var spoiled = Set<Int>()
  for at, interval in @intervals {
    has_bad_weather = @rainy_quarters.has(at / 900) or @is_windy.get(at / 900) == true
    if @disturbed.has(at) or has_bad_weather { spoiled.add(interval.from) }
  }

  var used = List<Level>(), excluded = 0, missing = 0
  for at in from..to {
    match @intervals.get(at) {
      none => missing += 1
      some(interval) if spoiled.has(interval.from) => excluded += 1
      some(interval) => used.push(interval.level)
    }
  }

  reply = study.summary("reference", time_after(near_midnight, from), time_after(near_midnight, to))
  expect seconds_in(reply) == Seconds { used: used.size, excluded, missing }
  expect reply.int_at("seconds.period") == to - from
  if used.is_empty() {
    expect reply.json_at("average") == "null" and reply.json_at("background") == "null"
    return
  }

  mean = used.sum(level => F64(10).pow(F64(level) / 10.0)) / F64(used.size)
  average = reply.json_at("average").to_float() else panic("it's a number")
  expect average.is_near(10.0 * mean.log10(), 0.0053)
  expect Decibels.read(reply.json_at("background")) == used.sorted()[used.size / 10]
}

test "a summary and its two parts match a plain model" (steps: [Step; 8], cut: Tick) {
  set_time_limit(120s)
  with_server(() => {
    study = new_study()
    yard = study.add_yard()
    var model = Model {}
    for step in steps { model.apply(step, study, yard) }

    middle = 50 * cut + 7
    for (from, to) in [(0, 8_000), (0, middle), (middle, 8_000)] {
      model.check_summary(study, from, to)
    }
  })
}
