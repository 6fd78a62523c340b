// Publishing a report.
import tasks
import time
import server/scenarios { day, kill, start, wait }
import /src/main { with_server }
import ./helpers/fixture { goal_of, new_study }
import ./helpers/replies { wall_in, yard_in }
import ./helpers/times { hour_after, hour_before, may_day, october_day, one_hour, one_week }

with scenarios

test "a resident sees the reductions as they were when the engineer last published" {
  with_server(() => {
    study = new_study(surveys: one_hour)
    yard = study.add_yard()
    for (from, level) in [(hour_before.0, "66"), (hour_after.0, "58")] {
      study.log_both(yard, from, 1h, level, yard_interval: 3_600, reference_interval: 60)
    }

    (resident, designer) = (study.member("resident"), study.member("designer"))
    (report, reductions) = ("{study.path}/report", "{study.path}/reductions")
    expect resident.get(reductions).status() == 403
    expect study.member("technician").post(report, "").status() == 403
    expect resident.get(report).status() == 409

    first = study.publish()
    expect first.status() == 200 and resident.get(report).body == first.body
    expect yard_in(first).pairs == 4 and yard_in(first).reduction == "8.0"
    expect first.json_at("yards") == designer.get(reductions).json_at("yards")

    _ = study.disturb(yard, hour_after.0, "2026-10-01T15:01:00Z")
    _ = study.add_yard("14 Elm")
    kill()
    start([])
    expect resident.get(report).body == first.body
    latest = designer.get(reductions)
    expect latest.int_at("yards.size") == 2
    for i in 0..2 { expect latest.json_at("yards.{i}.effect") == "null" }

    expect study.publish().status() == 200
    expect resident.get(report).json_at("yards") == latest.json_at("yards")
  })
}

test "a report needs surveys, and keeps the ones that it had and its time" {
  with_server(() => {
    study = new_study()
    refused = study.publish()
    expect refused.status() == 409 and refused.text_at("error") == "no_surveys"
    expect not refused.contains("x-partly-done")
    expect study.get("/report").text_at("error") == "no_report"

    _ = study.set_surveys(may_day, october_day)
    (surveys, earliest) = (study.get("").json_at("surveys"), Clock.now().seconds())
    expect study.publish().status() == 200
    latest = Clock.now().seconds()

    wait(day)
    _ = study.set_surveys(hour_before, hour_after)
    report = study.get("/report")
    expect report.json_at("surveys") == surveys and report.json_at("yards") == "[]"
    published = time.parse(report.text_at("published")) else panic("it's a time")
    expect Moment.from_seconds(earliest) <= published <= Moment.from_seconds(latest)
  })
}

test "of reports that are published at once, the one that stays has all that came before each" {
  with_server(() => {
    study = new_study(surveys: one_hour)
    _ = study.add_yard()
    statuses = simulate(only: [], () => {
      tasks.map_index(3, i => {
        _ = study.add_yard("Yard {i}")
        study.publish().status()
      })
    })

    expect statuses == [200, 200, 200] and study.get("/report").int_at("yards.size") == 4
  })
}

test "a report keeps its goal and its verdicts until the engineer publishes again" {
  with_server(() => {
    study = new_study(time_zone: "UTC", surveys: one_week)
    (resident, designer) = (study.member("resident"), study.member("designer"))
    _ = study.add_visited_yard(["58", "58", "58"])
    _ = study.set_goal(goal_of("7"))
    expect study.publish().status() == 200
    _ = study.set_goal(goal_of("9"))

    kill()
    start([])
    expect resident.get(study.path).json_at("goal") == goal_of("9.0")
    (kept, latest) = (resident.get("{study.path}/report"), designer.get("{study.path}/reductions"))
    for (reply, goal, verdict) in [(kept, "7.0", "met"), (latest, "9.0", "missed")] {
      expect reply.json_at("goal.reduction") == goal and yard_in(reply).margin == "0.5"
      expect yard_in(reply).verdict == verdict and wall_in(reply).verdict == verdict
    }

    expect study.publish().status() == 200
    report = resident.get("{study.path}/report")
    for path in ["goal", "wall", "yards"] { expect report.json_at(path) == latest.json_at(path) }
  })
}
