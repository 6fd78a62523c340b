// Why the other quarter hours aren't paired.
import server/scenarios
import /src/main { with_server }
import ./helpers/fixture { new_study }
import ./helpers/replies { unpaired_in }
import ./helpers/times { hour_after, hour_before, one_hour, one_week, time_after }

with scenarios

test "each unpaired quarter hour counts under the first reason that applies" {
  with_server(() => {
    study = new_study()
    yard = study.add_yard()
    _ = study.set_surveys(
      (hour_before.0, "2026-05-01T15:30:00Z"),
      (hour_after.0, "2026-10-01T17:00:00Z"),
    )

    // Each has the wind's direction and whether it rained, and the vehicles, if they're reported.
    quarters: List<(Str, (Int, Bool)?, Int?)> = [
      ("05-01T15:00", (270, false), 4_000),
      ("05-01T15:15", (180, false), 4_000),
      ("10-01T15:00", (270, false), 4_000),
      ("10-01T15:15", (270, false), 4_000),
      ("10-01T15:30", (270, false), 2_000),
      ("10-01T15:45", (90, false), 2_000),
      ("10-01T16:00", (270, true), 4_000),
      ("10-01T16:15", (270, true), none),
      ("10-01T16:30", none, 4_000),
      ("10-01T16:45", none, none),
    ]

    for (start, weather, traffic) in quarters {
      from = "2026-{start}:00Z"
      study.log_both(yard, from, 15m, "66", at_reference: "66")
      if weather is some((wind_from, rain)) {
        _ = study.post_weather(from, time_after(from, 900), 2.0, wind_from, rain)
      }

      if traffic is some(vehicles) {
        _ = study.post_traffic(from, time_after(from, 900), vehicles)
      }
    }

    reply = study.get("/sites/{yard}/pairs")
    expect reply.int_at("pairs.size") == 1
    expect unpaired_in(reply, "before") == [("other_wind", 1)]
    expect unpaired_in(reply, "after") == [
      ("no_weather", 2),
      ("no_traffic", 1),
      ("few_seconds", 1),
      ("other_wind", 1),
      ("other_traffic", 1),
      ("taken", 1),
    ]
  })
}

test "the reason is the wind if the other survey has nothing usable, and the traffic on an empty road" {
  with_server(() => {
    study = new_study(surveys: one_hour)
    yard = study.add_yard()
    study.log_both(yard, hour_before.0, 1h, "66", at_reference: "66")
    early = study.get("/sites/{yard}/pairs")
    expect unpaired_in(early, "before") == [("other_wind", 4)]
    expect unpaired_in(early, "after") == [("few_seconds", 4)]

    study.log_both(yard, hour_after.0, 1h, "66", at_reference: "66")
    for (from, to) in [hour_before, hour_after] { _ = study.post_traffic(from, to, 0) }
    empty = study.get("/sites/{yard}/pairs")
    for side in ["before", "after"] { expect unpaired_in(empty, side) == [("other_traffic", 4)] }
  })
}

test "the reason is the reference if those that are close to it have other wind or traffic" {
  with_server(() => {
    study = new_study(time_zone: "UTC", surveys: one_week)
    yard = study.add_yard()
    study.log_both(yard, "2026-05-01T15:00:00Z", 15m, "56", at_reference: "64")
    study.log_both(yard, "2026-05-01T15:15:00Z", 30m, "66")
    _ = study.post_traffic("2026-05-01T15:15:00Z", "2026-05-01T15:30:00Z", 2_000)
    _ = study.post_weather("2026-05-01T15:30:00Z", "2026-05-01T15:45:00Z", 2.0, 90)
    study.log_both(yard, "2026-10-01T15:00:00Z", 15m, "58")

    pairs = study.get("/sites/{yard}/pairs")
    expect unpaired_in(pairs, "before")
      == [("few_seconds", 669), ("other_wind", 1), ("other_traffic", 1), ("other_reference", 1)]
    expect unpaired_in(pairs, "after") == [("few_seconds", 671), ("other_reference", 1)]
  })
}
