// Comparing two meters that log different intervals.
import server/scenarios
import /src/main { with_server }
import ./helpers/fixture { new_study }
import ./helpers/replies { yard_in }
import ./helpers/times {
  hour_after, hour_before, one_hour, one_quarter, quarter_past_after, Surveys, time_after,
}

with scenarios

test "a yard's hourly level is compared with the reference's whole hour" {
  (later, reduction) = each(("62.42", "0.0"), ("54.42", "8.0"))
  with_server(() => {
    study = new_study(surveys: one_hour)
    yard = study.add_yard()
    _ = study.post_traffic("2026-10-01T15:15:00Z", hour_after.1, 1_000)
    study.log(yard, hour_before.0, 3_600, [(1, "66")])
    study.log("reference", hour_before.0, 60, [(60, "76")])
    study.log(yard, hour_after.0, 3_600, [(1, later)])
    study.log("reference", hour_after.0, 60, [(15, "76"), (45, "70")])

    shown = yard_in(study.get("/reductions"))
    expect shown.usable == (4, 4) and shown.pairs == 1
    expect shown.reduction == reduction

    pairs = study.get("/sites/{yard}/pairs")
    expect pairs.json_at("pairs.0.after.yard") == later
    expect pairs.json_at("pairs.0.after.reference") == "72.42"
    expect study.summary("reference", hour_after.0, "2026-10-01T15:15:00Z").json_at("average")
      == "76.00"
  })
}

test "the reference's hourly level is compared with a yard's whole hour" {
  with_server(() => {
    study = new_study(surveys: one_hour)
    yard = study.add_yard()
    _ = study.post_traffic("2026-10-01T15:15:00Z", hour_after.1, 1_000)
    study.log(yard, hour_before.0, 60, [(60, "66")])
    study.log("reference", hour_before.0, 3_600, [(1, "76")])
    study.log(yard, hour_after.0, 60, [(15, "66"), (45, "60")])
    study.log("reference", hour_after.0, 3_600, [(1, "72.42")])

    shown = yard_in(study.get("/reductions"))
    expect shown.pairs == 1
    expect shown.reduction == "0.0"
  })
}

test "each quarter of an hourly level gets the same reduction" {
  with_server(() => {
    study = new_study(surveys: one_hour)
    yard = study.add_yard()
    study.log(yard, hour_before.0, 3_600, [(1, "66")])
    study.log("reference", hour_before.0, 60, [(60, "76")])
    study.log(yard, hour_after.0, 3_600, [(1, "65.10")])
    study.log("reference", hour_after.0, 60, [(15, "70"), (45, "76")])

    reply = study.get("/reductions")
    expect yard_in(reply).pairs == 4
    expect ["reduction", "least", "most"].map(it => reply.json_at("yards.0.effect.{it}"))
      == ["0.0", "0.00", "0.00"]
  })
}

test "an hourly level that reaches into both surveys is paired with itself, and earns nothing" {
  with_server(() => {
    ((from, to), half_past) = (hour_before, "2026-05-01T15:30:00Z")
    halves = Surveys { before: (from, half_past), after: (half_past, to) }
    study = new_study(time_zone: "UTC", surveys: halves)
    yard = study.add_yard()
    study.log_both(yard, from, 1h, "66", yard_interval: 3_600, reference_interval: 3_600)

    shown = yard_in(study.get("/reductions"))
    expect shown.pairs == 2 and shown.dates == (1, 1)
    expect shown.reduction == "0.0" and shown.margin == "null"
  })
}

test "a level isn't compared if part of it is missing or excluded at the other meter" {
  is_disturbed = each(false, true)
  with_server(() => {
    study = new_study(surveys: one_quarter)
    yard = study.add_yard()
    (from, to) = (hour_before.0, "2026-05-01T15:15:00Z")
    study.log(yard, from, 900, [(1, "70.47")])
    study.log("reference", from, 60, [(12, "76"), (3, if is_disturbed { "86" } else { "null" })])
    if is_disturbed { _ = study.disturb("reference", "2026-05-01T15:12:00Z", to) }
    study.log(yard, hour_after.0, 900, [(1, "66")])
    study.log("reference", hour_after.0, 60, [(15, "76")])

    shown = yard_in(study.get("/reductions"))
    expect shown.usable == (0, 1) and shown.pairs == 0
    expect shown.reduction == "null"
    expect study.summary(yard, from, to).int_at("seconds.used") == 900
  })
}

test "meters that log each minute get a reduction, though they're out of step" {
  with_server(() => {
    study = new_study(surveys: one_hour)
    yard = study.add_yard()
    study.log(yard, "2026-05-01T14:59:20Z", 60, [(61, "66")])
    study.log(yard, "2026-10-01T14:59:20Z", 60, [(61, "58")])
    for from in [hour_before.0, hour_after.0] { study.log("reference", from, 60, [(60, "76")]) }

    shown = yard_in(study.get("/reductions"))
    expect shown.pairs == 4
    expect shown.reduction == "8.0"
  })
}

test "an hourly level isn't paired if the wind turned in it, or wasn't all reported" {
  (interval, is_reported) = (each(60, 3_600), each(true, false))
  with_server(() => {
    study = new_study(surveys: one_hour)
    yard = study.add_yard()
    for (from, level) in [(hour_before.0, "66"), (hour_after.0, "61.67")] {
      study.log_both(yard, from, 1h, level, yard_interval: 3_600, reference_interval: interval)
    }

    changed = if is_reported {
      study.post_weather(quarter_past_after, hour_after.1, 2.0, 90)
    } else {
      study.engineer.delete("{study.path}/weather?from={quarter_past_after}&to={hour_after.1}")
    }

    expect changed.status() == 204
    shown = yard_in(study.get("/reductions"))
    expect shown.reduction == "null"
    expect shown.usable == (4, 0) and shown.pairs == 0
    expect study.summary(yard, hour_after.0, hour_after.1).int_at("seconds.used") == 3_600
  })
}

test "an hourly level is paired only if every two of its winds are similar" {
  with_server(() => {
    study = new_study(surveys: one_hour)
    yard = study.add_yard()
    for (from, level) in [(hour_before.0, "66"), (hour_after.0, "58")] {
      study.log_both(yard, from, 1h, level, yard_interval: 3_600, reference_interval: 60)
    }

    _ = study.post_weather(quarter_past_after, hour_after.1, 3.0, 300)
    alike = yard_in(study.get("/reductions"))
    expect alike.usable == (4, 4) and alike.pairs == 4 and alike.reduction == "8.0"

    // Each wind is like the next, but the first isn't like the last.
    _ = study.post_weather(quarter_past_after, "2026-10-01T15:45:00Z", 2.0, 285)
    _ = study.post_weather("2026-10-01T15:45:00Z", hour_after.1, 2.0, 301)
    veering = yard_in(study.get("/reductions"))
    expect veering.usable == (4, 0) and veering.pairs == 0 and veering.reduction == "null"
  })
}

test "a level of over a minute needs a like wind outside the survey too" {
  seconds = each(60, 61)
  with_server(() => {
    study = new_study(surveys: one_quarter)
    yard = study.add_yard()

    // The quarter hour has just enough seconds if the one at the end of this first level counts.
    from = time_after(hour_before.0, 1 - seconds)
    for site in [yard, "reference"] {
      study.log(site, from, seconds, [(1, "66")])
      study.log(site, "2026-05-01T15:00:01Z", 674, [(1, "66")])
    }

    usable = if seconds == 60 { 1 } else { 0 }
    unreported = yard_in(study.get("/reductions"))
    expect unreported.usable == (usable, 0) and unreported.pairs == 0
    for (speed, is_like) in [(3.1, false), (3.0, true)] {
      _ = study.post_weather("2026-05-01T14:45:00Z", hour_before.0, speed, 270)
      shown = yard_in(study.get("/reductions"))
      expect shown.usable == (if is_like { 1 } else { usable }, 0) and shown.pairs == 0
    }
  })
}

test "a turn of the wind doesn't cost the levels beside it, or a minute across it" {
  logs_minutes = each(false, true)
  with_server(() => {
    study = new_study(surveys: one_hour)
    yard = study.add_yard()
    _ = study.post_weather(quarter_past_after, hour_after.1, 2.0, 90)
    for (date, last) in [("2026-05-01", "66"), ("2026-10-01", "58")] {
      if logs_minutes {
        study.log(yard, "{date}T14:59:20Z", 60, [(16, "66"), (45, last)])
        study.log("reference", "{date}T14:59:20Z", 60, [(61, "76")])
      } else {
        study.log(yard, "{date}T15:00:00Z", 900, [(1, "66"), (3, last)])
        study.log("reference", "{date}T15:00:00Z", 60, [(60, "76")])
      }
    }

    shown = yard_in(study.get("/reductions"))
    expect shown.usable == (4, 4) and shown.pairs == 1 and shown.reduction == "0.0"
  })
}
