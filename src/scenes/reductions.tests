// A yard's reduction, which has to be the wall's doing and nothing else.
import server/scenarios
import /src/main { with_server }
import /src/sound
import ./helpers/fixture { Fixture, new_study }
import ./helpers/replies { number_at, yard_in }
import ./helpers/road {
  across_midnight, energy_of, log_starts, OddSpells, QuarterOfLog, RoadLevel, Spell, Visit,
}
import ./helpers/times {
  hour_after, hour_before, may_day, october_day, one_hour, one_quarter, time_after,
}

with scenarios

test "a designer sees each yard's reduction, from like periods only" {
  with_server(() => {
    study = new_study()
    (designer, resident) = (study.member("designer"), study.member("resident"))
    (yard, _) = (study.add_yard("12 Elm"), study.add_yard("14 Elm"))
    expect designer.get("{study.path}/reductions").text_at("error") == "no_surveys"
    _ = study.set_surveys(may_day, october_day)

    // Only the first and the last of these are alike and within the surveys.
    for (from, level, at_reference, wind_from, vehicles) in [
      ("2026-05-01T12:00:00Z", "70", "80", 90, 4_000),
      ("2026-05-01T13:00:00Z", "75", "80", 180, 4_000),
      ("2026-05-02T00:00:00Z", "79", "80", 270, 4_000),
      ("2026-10-01T01:00:00Z", "40", "80", 270, 4_000),
      ("2026-10-01T02:00:00Z", "45", "80", 90, 1_000),
      ("2026-10-01T23:00:00Z", "60", "78.5", 100, 3_500),
    ] {
      study.report_conditions(from, time_after(from, 3_600), 3.0, wind_from, vehicles)
      study.log_both(yard, from, 1h, level, at_reference, yard_interval: 60, reference_interval: 60)
    }

    reply = designer.get("{study.path}/reductions")
    expect reply.json_at("yards.0.effect")
      == `{"reduction":8.5,"before":70.00,"after":60.00,`
        + `"adjusted_after":61.50,"least":8.50,"most":8.50}`
    expect yard_in(reply).usable == (8, 12) and yard_in(reply).pairs == 4
    expect reply.int_at("yards.size") == 2 and reply.json_at("yards.1.effect") == "null"

    expect resident.get("{study.path}/sites/{yard}/pairs").status() == 403
    expect study.get("/sites/reference/pairs").status() == 404
    pairs = study.get("/sites/{yard}/pairs")
    expect pairs.text_at("pairs.3.before.from") == "2026-05-01T12:45:00Z"
    expect pairs.text_at("pairs.3.after.from") == "2026-10-01T23:45:00Z"
    expect pairs.json_at("pairs.3.reduction") == "8.50"
  })
}

test "neither a quieter road nor a mower that has gone is credited to the wall" {
  with_server(() => {
    study = new_study()
    yard = study.add_yard()
    _ = study.set_surveys(may_day, october_day)
    for (from, level, at_reference) in [
      ("2026-05-01T12:00:00Z", "null", "80"),
      ("2026-10-01T12:00:00Z", "65", "75"),
    ] {
      study.report_conditions(from, time_after(from, 3_600), wind_speed: 3.0, wind_from: 90)
      study.log_both(yard, from, 1h, level, at_reference, yard_interval: 60, reference_interval: 60)
    }

    _ = study.post_levels(yard, "2026-05-01T12:00:00Z", 180, "95" + ",70".repeat(19))
    _ = study.disturb(yard, "2026-05-01T12:00:00Z", "2026-05-01T12:03:00Z")

    shown = yard_in(study.get("/reductions"))
    expect shown.reduction == "0.0" and shown.pairs == 4

    // Trouble at the reference, rain and unknown traffic each cost a pair.
    _ = study.disturb("reference", "2026-10-01T12:00:00Z", "2026-10-01T12:04:00Z")
    _ = study.post_weather("2026-10-01T12:15:00Z", "2026-10-01T12:30:00Z", 3.0, 90, rain: true)
    _ = study.engineer.delete(
      "{study.path}/traffic?from=2026-10-01T12:30:00Z&to=2026-10-01T12:45:00Z"
    )
    expect yard_in(study.get("/reductions")).pairs == 1
  })
}

// README.md gives this case as a limit of the method.
test "equal drops are judged by a quarter hour's averages, and not by each second" {
  with_server(() => {
    study = new_study(time_zone: "UTC", surveys: one_quarter)
    yard = study.add_yard()
    study.log(yard, hour_before.0, 450, [(1, "70"), (1, "55")])
    study.log("reference", hour_before.0, 450, [(2, "76")])
    study.log(yard, hour_after.0, 450, [(1, "60"), (1, "55")])
    study.log("reference", hour_after.0, 450, [(1, "66"), (1, "76")])

    reply = study.get("/reductions")
    expect reply.json_at("yards.0.effect.before") == "67.12"
    expect reply.json_at("yards.0.effect.after") == "58.18"
    expect reply.json_at("yards.0.effect.adjusted_after") == "60.78"
    expect yard_in(reply).reduction == "6.3"
  })
}

type WallDrop = Int where 0 <= it <= 20

fn Fixture.check_drop(self, yard: Str, wall: WallDrop) {
  // A pair has four levels. Each is rounded as it's logged and as it's reported.
  pairs = @get("/sites/{yard}/pairs")
  for i in 0..pairs.int_at("pairs.size") {
    expect number_at(pairs, "pairs.{i}.reduction").is_near(F64(wall), 8.0 * 0.005)
  }

  shown = yard_in(@get("/reductions"))
  if shown.pairs > 0 { expect shown.reduction == "{wall}.0" }
}

// Paces of a minute or less are always in step here, but longer ones needn't be.
test "a wall gets just its own drop, whatever the road does and however the meters log it" (
  before: Visit,
  after: Visit,
  wall: WallDrop,
) {
  set_time_limit(120s)
  with_server(() => {
    study = new_study(surveys: across_midnight)
    yard = study.add_yard()
    _ = before.post(study, yard, log_starts[0], below: 10)
    _ = after.post(study, yard, log_starts[1], below: 10 + wall)
    study.check_drop(yard, wall)
  })
}

test "a wall gets no more or less for the roar of rain or a strong wind" (
  visits: [(Visit, OddSpells); 2],
  wall: WallDrop,
) {
  set_time_limit(120s)
  with_server(() => {
    study = new_study(surveys: across_midnight)
    yard = study.add_yard()
    for i, (visit, odd) in visits {
      _ = visit.post(study, yard, log_starts[i], below: 10 + i * wall, odd: odd)
    }

    study.check_drop(yard, wall)
  })
}

test "a wall gets no more or less for a wind that shelters only the yard, reported or not" (
  visits: [(Visit, [(QuarterOfLog, Bool); 3]); 2],
  wall: WallDrop,
) {
  set_time_limit(120s)
  with_server(() => {
    study = new_study(surveys: across_midnight)
    yard = study.add_yard()
    for i, (visit, turns) in visits {
      odd = turns.map(
        ((at, is_reported)) => (at, if is_reported { Spell.turned } else { Spell.no_weather })
      )
      _ = visit.post(study, yard, log_starts[i], below: 10 + i * wall, odd: odd)
    }

    study.check_drop(yard, wall)
  })
}

// The yard hears the road 20 dB down, over a steady noise of its own.
test "whatever the road does, a neighborhood's own noise moves no pair by over 5 dB" (
  roads: [[RoadLevel; 4]; 2],
  own_noise: RoadLevel,
) {
  with_server(() => {
    study = new_study(surveys: one_hour)
    yard = study.add_yard()
    for i, from in [hour_before.0, hour_after.0] {
      at_yard = roads[i].map(road => {
        "{sound.decibels_of(energy_of(F64(road - 20)) + energy_of(F64(own_noise)))}"
      })

      expect study.post_levels(yard, from, 900, at_yard.join(",")).status() == 204
      at_reference = roads[i].map(road => "{road}").join(",")
      expect study.post_levels("reference", from, 900, at_reference).status() == 204
    }

    pairs = study.get("/sites/{yard}/pairs")
    for i in 0..pairs.int_at("pairs.size") {
      expect number_at(pairs, "pairs.{i}.reduction").abs() <= 5.0
    }
  })
}
