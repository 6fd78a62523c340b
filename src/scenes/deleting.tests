// Deleting levels.
import tasks
import server/scenarios { kill, start }
import /src/main { with_server }
import ./helpers/fixture { goal_of, new_study, period, post_three_minutes, series, third_minute }
import ./helpers/replies { level_json, Seconds, seconds_in, yard_in }
import ./helpers/times { hour_after, hour_before, may_day, near_midnight, one_week, time_after }

with scenarios

test "the engineer can replace a log that went to the wrong site, and the report stays" {
  with_server(() => {
    study = new_study(time_zone: "UTC", surveys: one_week)
    yard = study.add_yard()
    expect study.set_goal(goal_of("5")).status() == 200
    (from, to) = hour_before
    for (hour, level) in [(from, "76"), (hour_after.0, "58")] {
      study.log_both(yard, hour, 1h, level, yard_interval: 60, reference_interval: 60)
    }

    report = study.publish()
    expect yard_in(report).reduction == "18.0"
    path = "{study.path}/sites/{yard}/levels?from={from}&to={to}"
    expect study.member("technician").delete(path).status() == 403
    expect study.member("stranger").delete(path).status() == 404
    expect study.new_meter("meter", yard).delete(path).status() == 401
    expect study.post_levels(yard, from, 900, "66,66,66,66").status() == 409
    expect study.engineer.delete(path).status() == 204

    kill()
    start([])
    expect seconds_in(study.summary(yard, from, to)) == Seconds { missing: 3_600 }
    expect seconds_in(study.summary("reference", from, to)) == Seconds { used: 3_600 }
    study.log(yard, from, 900, [(4, "66")])
    expect yard_in(study.get("/reductions")).reduction == "8.0"
    expect study.get("/report").body == report.body
  })
}

test "deleting removes the whole of each interval that begins in the period, and no other" {
  with_server(() => {
    study = new_study(time_zone: "UTC", surveys: one_week)
    yard = study.add_yard()
    (first, second, third) =
      ("2026-05-01T22:30:00Z", "2026-05-01T23:30:00Z", "2026-05-02T00:30:00Z")
    _ = study.post_levels(yard, first, 3_600, "60,61,62")
    expect study.delete_levels(yard, "2026-05-01T23:00:00Z", third).status() == 204
    reply = study.summary(yard, first, "2026-05-02T01:30:00Z")
    expect seconds_in(reply) == Seconds { used: 7_200, missing: 3_600 }
      and reply.json_at("average") == "61.11"

    for _ in 0..2 {
      expect study.delete_levels(yard, third, "2026-05-02T00:30:01Z").status() == 204
      expect study.last_levels() == [level_json(first, second, "60.00"), "null"]
    }
  })
}

test "levels are deleted at a real site, by whole seconds, and up to 31 days at a time" {
  with_server(() => {
    study = new_study()
    yard = study.add_yard()
    post_three_minutes(study, yard)
    expect study.delete_levels("nowhere", may_day.0, may_day.1).status() == 404
    for to in [
      "2026-06-02T00:00:00Z", "2026-06-01T00:00:01Z", "2026-05-02T00:00:00.5Z",
      "2026-05-01T00:00:00Z", "2026-04-30T00:00:00Z", "",
    ] {
      expect (to, study.delete_levels(yard, may_day.0, to).status()) == (to, 400)
    }

    for (from, to) in [
      ("1970-01-01T00:00:00Z", "1970-01-01T00:00:01Z"),
      ("9999-12-31T23:59:58Z", "9999-12-31T23:59:59Z"),
    ] {
      expect study.delete_levels(yard, from, to).status() == 204
    }

    expect study.last_levels() == [third_minute, "null"]
    expect study.delete_levels(yard, may_day.0, "2026-06-01T00:00:00Z").status() == 204
    expect study.last_levels() == ["null", "null"]
  })
}

test "after a deletion, a post is saved again only if it has a new idempotency key" {
  with_server(() => {
    study = new_study(time_zone: "UTC")
    (yard, (from, to)) = (study.add_yard(), hour_before)
    (path, body) = ("{study.path}/sites/{yard}/levels", series(from, 3_600, "66"))
    with_old_key = study.engineer.with_header("idempotency-key", "first")
    expect with_old_key.post(path, body).status() == 204
    expect study.delete_levels(yard, from, to).status() == 204

    expect with_old_key.post(path, body).status() == 204
    expect seconds_in(study.summary(yard, from, to)) == Seconds { missing: 3_600 }

    expect study.engineer.with_header("idempotency-key", "second").post(path, body).status() == 204
    reply = study.summary(yard, from, to)
    expect seconds_in(reply) == Seconds { used: 3_600 } and reply.json_at("average") == "66.00"
  })
}

test "a disturbance outlasts the levels under it, and excludes those that replace them" {
  with_server(() => {
    study = new_study(time_zone: "UTC")
    (yard, (from, to)) = (study.add_yard(), hour_before)
    expect study.post_levels(yard, from, 3_600, "76").status() == 204
    expect study.disturb(yard, "2026-05-01T15:20:00Z", "2026-05-01T15:21:00Z").status() == 201
    expect study.delete_levels(yard, from, to).status() == 204
    expect study.post_levels(yard, from, 900, "60,90,70,70").status() == 204

    reply = study.summary(yard, from, to)
    expect seconds_in(reply) == Seconds { used: 2_700, excluded: 900 }
    expect reply.json_at("average") == "68.45"
  })
}

test "a post that races a deletion is saved whole after it, or refused before it" {
  with_server(() => {
    study = new_study()
    yard = study.add_yard()
    (from, to) = hour_before
    study.log(yard, from, 3_600, [(1, "76")])
    statuses = simulate(only: [], () => {
      tasks.map_index(2, i => {
        if i == 0 {
          return study.delete_levels(yard, from, "2026-05-01T15:00:01Z").status()
        }

        study.post_levels(yard, from, 1_200, "66,66,66").status()
      })
    })

    reply = study.summary(yard, from, to)
    if statuses == [204, 204] {
      expect reply.int_at("seconds.used") == 3_600 and reply.json_at("average") == "66.00"
    } else {
      expect statuses == [204, 409] and reply.int_at("seconds.missing") == 3_600
    }
  })
}

test "whatever fails, an interval is deleted whole or not at all, and its neighbors stay" {
  set_time_limit(5m)
  with_server(() => {
    study = new_study()
    yard = study.add_yard()
    study.log(yard, near_midnight, 1_200, [(3, "70")])
    removal = simulate(
      () => study.delete_levels(
        yard,
        time_after(near_midnight, 1),
        time_after(near_midnight, 1_201),
      )
    )
    used = [0, 1_200, 2_400].map(from => {
      study.summary(yard, time_after(near_midnight, from), time_after(near_midnight, from + 1_200))
        .int_at("seconds.used")
    })

    expect used == [1_200, 0, 1_200]
      or (used == [1_200, 1_200, 1_200] and removal.end is not :status(204))
  })
}
