// A yard's dates, and the margin that they give.
import server/scenarios
import /src/main { with_server }
import ./helpers/fixture { Fixture, goal_of, new_study }
import ./helpers/replies { yard_in }
import ./helpers/times { one_week, Surveys, time_after }

with scenarios

// Sets each of `goals` in turn, and returns the first yard's verdicts.
fn Fixture.verdicts_at(self, goals: [Str]) -> List<Text> {
  goals.map(reduction => {
    expect @set_goal(goal_of(reduction)).status() == 200
    yard_in(@get("/reductions")).verdict
  })
}

test "dates that agree give the least margin, and a verdict needs all of it" {
  with_server(() => {
    study = new_study(time_zone: "UTC", surveys: one_week)
    _ = study.add_visited_yard(["58", "58", "58"])
    reply = study.get("/reductions")
    shown = yard_in(reply)
    expect shown.dates == (3, 3) and shown.reduction == "8.0" and shown.margin == "0.5"
    for path in ["goal", "wall", "yards.0.verdict"] { expect reply.json_at(path) == "null" }

    expect study.verdicts_at(["7.5", "7.6", "8.5", "8.6"]) == ["met", "unsure", "unsure", "missed"]
  })
}

test "dates that differ widen the margin, but not by a drop that the reference heard too" {
  (at_yard, at_reference) = each(("58", "76"), ("53", "71"))
  with_server(() => {
    study = new_study(time_zone: "UTC", surveys: one_week)
    _ = study.add_visited_yard(["57", at_yard, "59"], ["76", at_reference, "76"])
    shown = yard_in(study.get("/reductions"))
    expect shown.dates == (3, 3) and shown.reduction == "7.9" and shown.margin == "3.5"
    expect study.verdicts_at(["4.4", "4.5"]) == ["met", "unsure"]
  })
}

test "each survey's dates are left out in turn, and the fewer of them choose t" {
  with_server(() => {
    study = new_study(time_zone: "UTC", surveys: one_week)
    yard = study.add_yard()
    for i, (start, level) in [
      ("01T15:00", "56"),
      ("01T15:15", "57"),
      ("02T15:00", "58"),
      ("03T15:00", "60"),
    ] {
      study.log_both(yard, "2026-05-0{i + 1}T15:00:00Z", 15m, "66")
      study.log_both(yard, "2026-10-{start}:00Z", 15m, level)
    }

    shown = yard_in(study.get("/reductions"))
    expect shown.pairs == 4 and shown.dates == (4, 3)
    expect shown.reduction == "8.0" and shown.margin == "6.5"
  })
}

test "dates go by the study's clocks" {
  (time_zone, dates, margin, verdict) =
    each(("UTC", 2, "null", "unsure"), ("America/Chicago", 3, "0.5", "met"))
  with_server(() => {
    study = new_study(time_zone: time_zone, surveys: one_week)
    yard = study.add_yard()
    for start in ["01T03:00", "01T15:00", "02T15:00"] {
      study.log_both(yard, "2026-05-{start}:00Z", 15m, "66")
      study.log_both(yard, "2026-10-{start}:00Z", 15m, "58")
    }

    shown = yard_in(study.get("/reductions"))
    expect shown.dates == (dates, dates) and shown.reduction == "8.0" and shown.margin == margin
    expect study.verdicts_at(["7"]) == [verdict]
  })
}

test "a date counts only if a quarter hour that's paired begins on it" {
  with_server(() => {
    study = new_study(time_zone: "UTC", surveys: one_week)
    yard = study.add_visited_yard(["58", "58"])
    study.log_both(yard, "2026-05-02T23:45:00Z", 15m, "66")
    study.log_both(yard, "2026-05-03T15:00:00Z", 15m, "66")
    study.log_both(yard, "2026-10-03T15:00:00Z", 15m, "58")
    _ = study.post_traffic("2026-05-03T15:00:00Z", "2026-05-03T15:15:00Z", 4_400)

    shown = yard_in(study.get("/reductions"))
    expect shown.usable == (4, 3) and shown.pairs == 3 and shown.dates == (2, 3)
    expect shown.reduction == "8.0" and shown.margin == "null"
  })
}

test "surveys in which the clocks go forward can have pairs on 33 dates" {
  with_server(() => {
    // Each runs from 23:45 in Chicago to 00:45.
    before = ("2025-03-01T05:45:00Z", "2025-04-01T05:45:00Z")
    after = ("2026-03-01T05:45:00Z", "2026-04-01T05:45:00Z")
    study = new_study(surveys: Surveys { before, after })
    yard = study.add_yard()
    for ((from, _), level) in [(before, "66"), (after, "58")] {
      for offset in [0s] + List.filled_by(31, i => 24h * i + 12h) + [31 * 24h - 15m] {
        study.log_both(yard, time_after(from, offset.seconds()), 15m, level)
      }
    }

    shown = yard_in(study.get("/reductions"))
    expect shown.dates == (33, 33) and shown.reduction == "8.0" and shown.margin == "0.5"
  })
}
