// Reporting disturbances, weather and traffic.
import tasks
import server/scenarios
import /src/main { with_server }
import ./helpers/fixture { new_study }
import ./helpers/replies { Seconds, seconds_in }
import ./helpers/times { hour_before, time_after }

with scenarios

test "a disturbance is listed until it's removed" {
  with_server(() => {
    (study, from, to) = (new_study(), "2026-05-01T07:00:00-05:00", "2026-05-01T12:10:00Z")
    expect study.disturb("nowhere", from, to).status() == 404
    expect study.disturb("reference", to, from).status() == 400

    id = study.disturb("reference", from, to).text_at("id")
    expect study.get("/disturbances").text_at("disturbances.0.from") == "2026-05-01T12:00:00Z"
    for status in [204, 404] {
      expect study.engineer.delete("{study.path}/disturbances/{id}").status() == status
    }

    expect study.get("/disturbances").int_at("disturbances.size") == 0
  })
}

test "disturbances are listed in the order that they were posted, 200 to a page" {
  with_server(() => {
    study = new_study(time_zone: "UTC")
    yard = study.add_yard()

    // Each begins earlier than the one before it.
    ids = List.filled_by(201, i => {
      study.disturb(yard, time_after(hour_before.0, 200 - i), hour_before.1).text_at("id")
    })

    first = study.get("/disturbances")
    expect first.int_at("disturbances.size") == 200
    for i, id in ids[..200] { expect first.text_at("disturbances.{i}.id") == id }

    second = study.get("/disturbances?cursor={first.text_at("next")}")
    expect second.int_at("disturbances.size") == 1 and second.json_at("next") == "null"
    expect second.text_at("disturbances.0.id") == ids[200]
  })
}

test "a disturbance may last 366 days, but no longer" {
  with_server(() => {
    (study, from) = (new_study(), "2024-01-01T00:00:00Z")
    expect study.disturb("reference", from, "2025-01-01T00:00:00Z").status() == 201
    expect study.disturb("reference", from, "2025-01-01T00:00:01Z").status() == 400
  })
}

test "weather and traffic are kept by the quarter hour, and can be corrected" {
  with_server(() => {
    study = new_study()
    (noon, quarter_past, half_past) =
      ("2026-05-01T12:00:00Z", "2026-05-01T12:15:00Z", "2026-05-01T12:30:00Z")
    expect study.post_weather(noon, "2026-05-01T12:20:00Z", 2.0, 90).status() == 400
    expect study.post_weather(noon, half_past, 2.0, 361).status() == 400
    expect study.post_traffic(noon, "2026-06-01T12:15:00Z", 4_000).status() == 400

    expect study.post_weather(noon, half_past, 2.0, 90).status() == 204
    expect study.post_weather(quarter_past, half_past, 3.5, 100).status() == 204
    expect study.post_traffic(noon, half_past, 4_000).status() == 204
    for route in [
      "weather?from={noon}&to={quarter_past}",
      "traffic?from={quarter_past}&to={half_past}",
    ] {
      expect study.engineer.delete("{study.path}/{route}").status() == 204
    }

    notes = study.get("/conditions?from={noon}&to={half_past}")
    expect notes.json_at("quarters.0.weather") == "null"
    expect notes.json_at("quarters.0.traffic") == `{"vehicles_per_hour":4000,"truck_percent":10}`
    expect notes.json_at("quarters.1.weather") == `{"wind_speed":3.5,"wind_from":100,"rain":false}`
    expect notes.json_at("quarters.1.traffic") == "null"
  })
}

test "reported rain outlasts a later report of the wind, until it's deleted" {
  with_server(() => {
    study = new_study()
    (yard, (from, to)) = (study.add_yard("12 Elm"), hour_before)
    (rain_from, rain_to) = ("2026-05-01T15:15:00Z", "2026-05-01T15:30:00Z")
    _ = study.post_levels(yard, from, 900, "66,80,66,66")
    _ = study.post_weather(rain_from, rain_to, 2.0, 270, rain: true)
    expect study.post_weather(from, to, 3.0, 270).status() == 204

    reply = study.summary(yard, from, to)
    expect reply.json_at("average") == "66.00"
      and seconds_in(reply) == Seconds { used: 2_700, excluded: 900 }
    notes = study.get("/conditions?from={from}&to={to}")
    for i in 0..4 {
      expect notes.json_at("quarters.{i}.weather")
        == "\{\"wind_speed\":3.0,\"wind_from\":270,\"rain\":{i == 1}}"
    }

    _ = study.engineer.delete("{study.path}/weather?from={rain_from}&to={rain_to}")
    expect study.summary(yard, from, to).json_at("average") == "74.47"
  })
}

test "rain stays, whichever of two reports at once is saved first" {
  with_server(() => {
    (study, (from, to)) = (new_study(), hour_before)
    statuses = simulate(only: [], () => {
      tasks.map_index(2, i => study.post_weather(from, to, 2.0, 270, rain: i == 0).status())
    })

    expect statuses == [204, 204]
    expect study.get("/conditions?from={from}&to={to}").json_at("quarters.0.weather.rain") == "true"
  })
}
