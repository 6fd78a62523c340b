// Whether a yard and the wall met the goal.
import server/scenarios
import /src/main { with_server }
import ./helpers/fixture { Fixture, goal_of, new_study }
import ./helpers/replies { ShownWall, wall_in, yard_in }
import ./helpers/times { hour_after, one_week, quarter_past_after }

with scenarios

// Sets a goal of 7 dB, and returns how the wall then stands.
fn Fixture.wall_at(self, percent: Int, homes: [(Str, Int)]) -> ShownWall {
  goal = @set_goal(goal_of("7", percent, homes)).body
  reply = @get("/reductions")
  expect reply.json_at("goal") == goal
  wall_in(reply)
}

test "the wall's verdict goes by homes, and the unsure ones never decide it" {
  with_server(() => {
    study = new_study(time_zone: "UTC", surveys: one_week)
    expect study.wall_at(50, []) == ShownWall { verdict: "unsure" }

    quiet = study.add_visited_yard(["58", "58", "58"])
    loud = study.add_visited_yard(["63", "63", "63"])
    varied = study.add_visited_yard(["57", "58", "59"])
    homes: List<(Str, Int)> = [(quiet, 4), (loud, 4), (varied, 2)]
    for (percent, verdict) in [(40, "met"), (41, "unsure"), (60, "unsure"), (61, "missed")] {
      expect study.wall_at(percent, homes) == ShownWall { met: 4, missed: 4, unsure: 2, verdict }
    }

    silent = study.add_yard("18 Elm")
    expect study.wall_at(40, homes) == ShownWall { met: 4, missed: 4, unsure: 3, verdict: "unsure" }
    reply = study.get("/reductions")
    expect List.filled_by(4, i => yard_in(reply, i).verdict)
      == ["met", "missed", "unsure", "unsure"]
    expect yard_in(reply, 3).dates == (0, 0) and yard_in(reply, 3).margin == "null"

    expect study.wall_at(40, [(quiet, 0), (loud, 0), (varied, 0), (silent, 0)])
      == ShownWall { verdict: "unsure" }
  })
}

test "a yard is unsure if it's over 30 dB quieter or louder, and keeps its figures" {
  (before, after, reduction, verdict) = each(
    ("66", "0", "66.0", "unsure"),
    ("66", "36", "30.0", "met"),
    ("66", "35.99", "30.0", "unsure"),
    ("0", "58", "-58.0", "unsure"),
    ("28", "58", "-30.0", "missed"),
    ("27.99", "58", "-30.0", "unsure"),
  )
  with_server(() => {
    study = new_study(time_zone: "UTC", surveys: one_week)
    yard = study.add_yard()
    expect study.set_goal(goal_of("5")).status() == 200
    for date in 1..=3 {
      study.log_both(yard, "2026-05-0{date}T15:00:00Z", 1h, before)
      study.log_both(yard, "2026-10-0{date}T15:00:00Z", 1h, after)
    }

    for reply in [study.get("/reductions"), study.publish()] {
      shown = yard_in(reply)
      expect shown.pairs == 12 and shown.dates == (3, 3)
      expect shown.reduction == reduction and shown.margin == "0.5"
      expect shown.verdict == verdict and wall_in(reply).verdict == verdict
      expect reply.int_at("wall.{verdict}") == 1
    }
  })
}

test "one pair from a dead microphone makes a yard unsure, until it's set aside" {
  with_server(() => {
    study = new_study(time_zone: "UTC", surveys: one_week)
    yard = study.add_yard()
    expect study.set_goal(goal_of("5")).status() == 200
    for date in 1..=3 {
      study.log_both(yard, "2026-05-0{date}T15:00:00Z", 1h, "66")
      study.log_both(yard, "2026-10-0{date}T15:00:00Z", 15m, if date == 1 { "0" } else { "58" })
      study.log_both(yard, "2026-10-0{date}T15:15:00Z", 45m, "58")
    }

    reply = study.get("/reductions")
    faulty = yard_in(reply)
    expect faulty.pairs == 12 and faulty.dates == (3, 3)
    expect faulty.reduction == "8.4" and faulty.margin == "2.4"
    expect faulty.verdict == "unsure" and wall_in(reply).verdict == "unsure"

    _ = study.disturb(yard, hour_after.0, quarter_past_after)
    later = study.get("/reductions")
    mended = yard_in(later)
    expect mended.pairs == 11 and mended.dates == (3, 3)
    expect mended.reduction == "8.0" and mended.margin == "0.5"
    expect mended.verdict == "met" and wall_in(later).verdict == "met"
  })
}

test "two more hours of good levels don't take a verdict away" {
  with_server(() => {
    study = new_study(time_zone: "UTC", surveys: one_week)
    yard = study.add_yard()
    expect study.set_goal(goal_of("5")).status() == 200
    for date in 1..=3 {
      study.log_both(yard, "2026-05-0{date}T15:00:00Z", 1h, "66")
      study.log_both(yard, "2026-10-0{date}T15:00:00Z", 1h, "56")
    }

    study.log_both(yard, "2026-05-01T16:00:00Z", 2h, "66")
    reply = study.get("/reductions")
    shown = yard_in(reply)
    expect shown.pairs == 12 and shown.dates == (3, 3)
    expect shown.reduction == "10.0" and shown.margin == "0.5"
    expect shown.verdict == "met" and wall_in(reply).verdict == "met"
  })
}

test "logging the whole of either survey doesn't take a verdict away" {
  whole = each("05", "10")
  with_server(() => {
    study = new_study(time_zone: "UTC", surveys: one_week)
    yard = study.add_yard()
    expect study.set_goal(goal_of("5")).status() == 200
    for (month, level) in [("05", "66"), ("10", "56")] {
      (from, length) = if month == whole { ("00:00", 24h) } else { ("15:00", 1h) }
      for date in 1..=7 {
        study.log_both(yard, "2026-{month}-0{date}T{from}:00Z", length, level)
      }
    }

    reply = study.get("/reductions")
    shown = yard_in(reply)
    expect shown.pairs == 28 and shown.dates == (7, 7)
    expect shown.reduction == "10.0" and shown.margin == "0.5"
    expect shown.verdict == "met" and wall_in(reply).verdict == "met"
  })
}
