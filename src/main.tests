// These tests run the real server on a simulated network, disk and clock.
import tasks
import time
import server/access_test { Customer }
import server/request_search
import server/scenarios { day, kill, Reply, start, TestClient, wait }
import ./scenes/helpers/fixture {
  change_password, Fixture, goal_of, log_in, new_study, period, series, sign_up,
}
import ./scenes/helpers/replies { ShownWall, wall_in, yard_in }
import ./scenes/helpers/times {
  hour_after, hour_before, may_day, october_day, one_hour, one_week, quarter_past_after, Surveys,
  time_after,
}

pub fn with_server(scenario: fn()) { scenarios.run(main, scenario) }

test "a resident sees the reductions as they were when the engineer last published" with scenarios {
  with_server(() => {
    study = new_study(surveys: one_hour)
    yard = study.add_yard()
    for (from, level) in [(hour_before.0, "66"), (hour_after.0, "58")] {
      study.log_both(yard, from, 1h, level, yard_interval: 3_600, reference_interval: 60)
    }

    (resident, designer) = (study.member("resident"), study.member("designer"))
    (report, reductions) = ("{study.path}/report", "{study.path}/reductions")
    expect resident.get(reductions).status() == 403
    expect study.member("technician").post(report, "").status() == 403
    expect resident.get(report).status() == 409

    first = study.publish()
    expect first.status() == 200 and resident.get(report).body == first.body
    expect yard_in(first).pairs == 4 and yard_in(first).reduction == "8.0"
    expect first.json_at("yards") == designer.get(reductions).json_at("yards")

    _ = study.disturb(yard, hour_after.0, "2026-10-01T15:01:00Z")
    _ = study.add_yard("14 Elm")
    kill()
    start([])
    expect resident.get(report).body == first.body
    latest = designer.get(reductions)
    expect latest.int_at("yards.size") == 2
    for i in 0..2 { expect latest.json_at("yards.{i}.effect") == "null" }

    expect study.publish().status() == 200
    expect resident.get(report).json_at("yards") == latest.json_at("yards")
  })
}

test "a report needs surveys, and keeps the ones that it had and its time" with scenarios {
  with_server(() => {
    study = new_study()
    refused = study.publish()
    expect refused.status() == 409 and refused.text_at("error") == "no_surveys"
    expect not refused.contains("x-partly-done")
    expect study.get("/report").text_at("error") == "no_report"

    _ = study.set_surveys(may_day, october_day)
    (surveys, earliest) = (study.get("").json_at("surveys"), Clock.now().seconds())
    expect study.publish().status() == 200
    latest = Clock.now().seconds()

    wait(day)
    _ = study.set_surveys(hour_before, hour_after)
    report = study.get("/report")
    expect report.json_at("surveys") == surveys and report.json_at("yards") == "[]"
    published = time.parse(report.text_at("published")) else panic("it's a time")
    expect Moment.from_seconds(earliest) <= published <= Moment.from_seconds(latest)
  })
}

test "of reports that are published at once, the one that stays has all that came before each"
    with scenarios {
  with_server(() => {
    study = new_study(surveys: one_hour)
    _ = study.add_yard()
    statuses = simulate(only: [], () => {
      tasks.map_index(3, i => {
        _ = study.add_yard("Yard {i}")
        study.publish().status()
      })
    })

    expect statuses == [200, 200, 200] and study.get("/report").int_at("yards.size") == 4
  })
}

// Sets each of `goals` in turn, and returns the first yard's verdicts.
fn Fixture.verdicts_at(self, goals: [Str]) -> List<Text> {
  goals.map(reduction => {
    expect @set_goal(goal_of(reduction)).status() == 200
    yard_in(@get("/reductions")).verdict
  })
}

test "dates that agree give the least margin, and a verdict needs all of it" with scenarios {
  with_server(() => {
    study = new_study(time_zone: "UTC", surveys: one_week)
    _ = study.add_visited_yard(["58", "58", "58"])
    reply = study.get("/reductions")
    shown = yard_in(reply)
    expect shown.dates == (3, 3) and shown.reduction == "8.0" and shown.margin == "0.5"
    for path in ["goal", "wall", "yards.0.verdict"] { expect reply.json_at(path) == "null" }

    expect study.verdicts_at(["7.5", "7.6", "8.5", "8.6"]) == ["met", "unsure", "unsure", "missed"]
  })
}

test "dates that differ widen the margin, but not by a drop that the reference heard too"
    with scenarios {
  (at_yard, at_reference) = each(("58", "76"), ("53", "71"))
  with_server(() => {
    study = new_study(time_zone: "UTC", surveys: one_week)
    _ = study.add_visited_yard(["57", at_yard, "59"], ["76", at_reference, "76"])
    shown = yard_in(study.get("/reductions"))
    expect shown.dates == (3, 3) and shown.reduction == "7.9" and shown.margin == "3.5"
    expect study.verdicts_at(["4.4", "4.5"]) == ["met", "unsure"]
  })
}

test "each survey's dates are left out in turn, and the fewer of them choose t" with scenarios {
  with_server(() => {
    study = new_study(time_zone: "UTC", surveys: one_week)
    yard = study.add_yard()
    for i, (start, level) in [
      ("01T15:00", "56"),
      ("01T15:15", "57"),
      ("02T15:00", "58"),
      ("03T15:00", "60"),
    ] {
      study.log_both(yard, "2026-05-0{i + 1}T15:00:00Z", 15m, "66")
      study.log_both(yard, "2026-10-{start}:00Z", 15m, level)
    }

    shown = yard_in(study.get("/reductions"))
    expect shown.pairs == 4 and shown.dates == (4, 3)
    expect shown.reduction == "8.0" and shown.margin == "6.5"
  })
}

test "dates go by the study's clocks" with scenarios {
  (time_zone, dates, margin, verdict) =
    each(("UTC", 2, "null", "unsure"), ("America/Chicago", 3, "0.5", "met"))
  with_server(() => {
    study = new_study(time_zone: time_zone, surveys: one_week)
    yard = study.add_yard()
    for start in ["01T03:00", "01T15:00", "02T15:00"] {
      study.log_both(yard, "2026-05-{start}:00Z", 15m, "66")
      study.log_both(yard, "2026-10-{start}:00Z", 15m, "58")
    }

    shown = yard_in(study.get("/reductions"))
    expect shown.dates == (dates, dates) and shown.reduction == "8.0" and shown.margin == margin
    expect study.verdicts_at(["7"]) == [verdict]
  })
}

test "a date counts only if a quarter hour that's paired begins on it" with scenarios {
  with_server(() => {
    study = new_study(time_zone: "UTC", surveys: one_week)
    yard = study.add_visited_yard(["58", "58"])
    study.log_both(yard, "2026-05-02T23:45:00Z", 15m, "66")
    study.log_both(yard, "2026-05-03T15:00:00Z", 15m, "66")
    study.log_both(yard, "2026-10-03T15:00:00Z", 15m, "58")
    _ = study.post_traffic("2026-05-03T15:00:00Z", "2026-05-03T15:15:00Z", 4_400)

    shown = yard_in(study.get("/reductions"))
    expect shown.usable == (4, 3) and shown.pairs == 3 and shown.dates == (2, 3)
    expect shown.reduction == "8.0" and shown.margin == "null"
  })
}

test "surveys in which the clocks go forward can have pairs on 33 dates" with scenarios {
  with_server(() => {
    // Each runs from 23:45 in Chicago to 00:45.
    before = ("2025-03-01T05:45:00Z", "2025-04-01T05:45:00Z")
    after = ("2026-03-01T05:45:00Z", "2026-04-01T05:45:00Z")
    study = new_study(surveys: Surveys { before, after })
    yard = study.add_yard()
    for ((from, _), level) in [(before, "66"), (after, "58")] {
      for offset in [0s] + List.filled_by(31, i => 24h * i + 12h) + [31 * 24h - 15m] {
        study.log_both(yard, time_after(from, offset.seconds()), 15m, level)
      }
    }

    shown = yard_in(study.get("/reductions"))
    expect shown.dates == (33, 33) and shown.reduction == "8.0" and shown.margin == "0.5"
  })
}

// Sets a goal of 7 dB, and returns how the wall then stands.
fn Fixture.wall_at(self, percent: Int, homes: [(Str, Int)]) -> ShownWall {
  goal = @set_goal(goal_of("7", percent, homes)).body
  reply = @get("/reductions")
  expect reply.json_at("goal") == goal
  wall_in(reply)
}

test "the wall's verdict goes by homes, and the unsure ones never decide it" with scenarios {
  with_server(() => {
    study = new_study(time_zone: "UTC", surveys: one_week)
    expect study.wall_at(50, []) == ShownWall { verdict: "unsure" }

    quiet = study.add_visited_yard(["58", "58", "58"])
    loud = study.add_visited_yard(["63", "63", "63"])
    varied = study.add_visited_yard(["57", "58", "59"])
    homes: List<(Str, Int)> = [(quiet, 4), (loud, 4), (varied, 2)]
    for (percent, verdict) in [(40, "met"), (41, "unsure"), (60, "unsure"), (61, "missed")] {
      expect study.wall_at(percent, homes) == ShownWall { met: 4, missed: 4, unsure: 2, verdict }
    }

    silent = study.add_yard("18 Elm")
    expect study.wall_at(40, homes) == ShownWall { met: 4, missed: 4, unsure: 3, verdict: "unsure" }
    reply = study.get("/reductions")
    expect List.filled_by(4, i => yard_in(reply, i).verdict)
      == ["met", "missed", "unsure", "unsure"]
    expect yard_in(reply, 3).dates == (0, 0) and yard_in(reply, 3).margin == "null"

    expect study.wall_at(40, [(quiet, 0), (loud, 0), (varied, 0), (silent, 0)])
      == ShownWall { verdict: "unsure" }
  })
}

test "a report keeps its goal and its verdicts until the engineer publishes again" with scenarios {
  with_server(() => {
    study = new_study(time_zone: "UTC", surveys: one_week)
    (resident, designer) = (study.member("resident"), study.member("designer"))
    _ = study.add_visited_yard(["58", "58", "58"])
    _ = study.set_goal(goal_of("7"))
    expect study.publish().status() == 200
    _ = study.set_goal(goal_of("9"))

    kill()
    start([])
    expect resident.get(study.path).json_at("goal") == goal_of("9.0")
    (kept, latest) = (resident.get("{study.path}/report"), designer.get("{study.path}/reductions"))
    for (reply, goal, verdict) in [(kept, "7.0", "met"), (latest, "9.0", "missed")] {
      expect reply.json_at("goal.reduction") == goal and yard_in(reply).margin == "0.5"
      expect yard_in(reply).verdict == verdict and wall_in(reply).verdict == verdict
    }

    expect study.publish().status() == 200
    report = resident.get("{study.path}/report")
    for path in ["goal", "wall", "yards"] { expect report.json_at(path) == latest.json_at(path) }
  })
}

test "a yard is unsure if it's over 30 dB quieter or louder, and keeps its figures" with scenarios {
  (before, after, reduction, verdict) = each(
    ("66", "0", "66.0", "unsure"),
    ("66", "36", "30.0", "met"),
    ("66", "35.99", "30.0", "unsure"),
    ("0", "58", "-58.0", "unsure"),
    ("28", "58", "-30.0", "missed"),
    ("27.99", "58", "-30.0", "unsure"),
  )
  with_server(() => {
    study = new_study(time_zone: "UTC", surveys: one_week)
    yard = study.add_yard()
    expect study.set_goal(goal_of("5")).status() == 200
    for date in 1..=3 {
      study.log_both(yard, "2026-05-0{date}T15:00:00Z", 1h, before)
      study.log_both(yard, "2026-10-0{date}T15:00:00Z", 1h, after)
    }

    for reply in [study.get("/reductions"), study.publish()] {
      shown = yard_in(reply)
      expect shown.pairs == 12 and shown.dates == (3, 3)
      expect shown.reduction == reduction and shown.margin == "0.5"
      expect shown.verdict == verdict and wall_in(reply).verdict == verdict
      expect reply.int_at("wall.{verdict}") == 1
    }
  })
}

test "one pair from a dead microphone makes a yard unsure, until it's set aside" with scenarios {
  with_server(() => {
    study = new_study(time_zone: "UTC", surveys: one_week)
    yard = study.add_yard()
    expect study.set_goal(goal_of("5")).status() == 200
    for date in 1..=3 {
      study.log_both(yard, "2026-05-0{date}T15:00:00Z", 1h, "66")
      study.log_both(yard, "2026-10-0{date}T15:00:00Z", 15m, if date == 1 { "0" } else { "58" })
      study.log_both(yard, "2026-10-0{date}T15:15:00Z", 45m, "58")
    }

    reply = study.get("/reductions")
    faulty = yard_in(reply)
    expect faulty.pairs == 12 and faulty.dates == (3, 3)
    expect faulty.reduction == "8.4" and faulty.margin == "2.4"
    expect faulty.verdict == "unsure" and wall_in(reply).verdict == "unsure"

    _ = study.disturb(yard, hour_after.0, quarter_past_after)
    later = study.get("/reductions")
    mended = yard_in(later)
    expect mended.pairs == 11 and mended.dates == (3, 3)
    expect mended.reduction == "8.0" and mended.margin == "0.5"
    expect mended.verdict == "met" and wall_in(later).verdict == "met"
  })
}

test "two more hours of good levels don't take a verdict away" with scenarios {
  with_server(() => {
    study = new_study(time_zone: "UTC", surveys: one_week)
    yard = study.add_yard()
    expect study.set_goal(goal_of("5")).status() == 200
    for date in 1..=3 {
      study.log_both(yard, "2026-05-0{date}T15:00:00Z", 1h, "66")
      study.log_both(yard, "2026-10-0{date}T15:00:00Z", 1h, "56")
    }

    study.log_both(yard, "2026-05-01T16:00:00Z", 2h, "66")
    reply = study.get("/reductions")
    shown = yard_in(reply)
    expect shown.pairs == 12 and shown.dates == (3, 3)
    expect shown.reduction == "10.0" and shown.margin == "0.5"
    expect shown.verdict == "met" and wall_in(reply).verdict == "met"
  })
}

test "logging the whole of either survey doesn't take a verdict away" with scenarios {
  whole = each("05", "10")
  with_server(() => {
    study = new_study(time_zone: "UTC", surveys: one_week)
    yard = study.add_yard()
    expect study.set_goal(goal_of("5")).status() == 200
    for (month, level) in [("05", "66"), ("10", "56")] {
      (from, length) = if month == whole { ("00:00", 24h) } else { ("15:00", 1h) }
      for date in 1..=7 {
        study.log_both(yard, "2026-{month}-0{date}T{from}:00Z", length, level)
      }
    }

    reply = study.get("/reductions")
    shown = yard_in(reply)
    expect shown.pairs == 28 and shown.dates == (7, 7)
    expect shown.reduction == "10.0" and shown.margin == "0.5"
    expect shown.verdict == "met" and wall_in(reply).verdict == "met"
  })
}

// server/two_worlds would ask this of every route, but it tries every two words of a scene as the
// study and the site, and doesn't finish.
test "a stranger can't tell a real study from a made-up one" with scenarios {
  with_server(() => {
    (study, bo) = (new_study(), sign_up("bo"))
    yard = study.add_yard()
    query = "?from={may_day.0}&to={may_day.1}&first=2026-05-01&last=2026-05-01"
    routes = [
      "", "/people", "/sites", "/disturbances", "/conditions", "/reductions", "/report",
    ].map(it => Text(it)) + ["summary", "days", "pairs"].map(it => "/sites/{yard}/{it}")

    for route in routes {
      (real, made_up) = (bo.get("{study.path}{route}{query}"), bo.get("/studies/0{route}{query}"))
      expect real.status() == 404 and made_up.status() == 404 and real.body == made_up.body
    }
  })
}

// A request that works for the role `least`, and then gets `status`. `path` follows the study's.
data Attempt { least: Text, method: Text, path: Text, body: Text, status: Int }

const roles: List<Text> = ["stranger", "resident", "designer", "technician", "engineer"]

// Gives the study something for each of its routes to work on, such as pairs at the yard, and
// returns a request for each. Its surveys have to be `one_hour`.
fn prepare_attempts(study: Fixture, yard: Str) -> List<Attempt> {
  for (from, level) in [(hour_before.0, "66"), (hour_after.0, "58")] {
    study.log_both(yard, from, 1h, level)
  }

  goal = study.set_goal(goal_of("7", 50, [(yard, 4)])).body
  expect study.publish().status() == 200
  _ = sign_up("lee")
  person = study.set_role("lee", "resident").text_at("id")
  (from, to) = ("2026-06-01T12:00:00Z", "2026-06-01T13:00:00Z")
  mower = study.disturb(yard, from, to).text_at("id")
  (site, june, may) = ("/sites/{yard}", "?from={from}&to={to}", "?from={may_day.0}&to={may_day.1}")
  weather = period(from, to).put("wind_speed", 1).put("wind_from", 0).put("rain", true).finish()
  traffic = period(from, to).put("vehicles_per_hour", 100).put("truck_percent", 0).finish()
  dog = period(from, to).put("cause", "dog").finish()
  surveys = study.get("").json_at("surveys")
  attempts = [
    ("resident", "GET", "", "", 200),
    ("resident", "GET", "/sites", "", 200),
    ("resident", "GET", "/report", "", 200),
    ("designer", "GET", "/reductions", "", 200),
    ("designer", "GET", "{site}/pairs", "", 200),
    ("designer", "GET", "{site}/summary{may}", "", 200),
    ("designer", "GET", "{site}/days?first=2026-05-01&last=2026-05-01", "", 200),
    ("designer", "GET", "/conditions{may}", "", 200),
    ("designer", "GET", "/disturbances", "", 200),
    ("technician", "POST", "{site}/levels", series(from, 60, "70"), 204),
    ("technician", "POST", "/weather", weather, 204),
    ("technician", "POST", "/traffic", traffic, 204),
    ("technician", "DELETE", "/weather{june}", "", 204),
    ("technician", "DELETE", "/traffic{june}", "", 204),
    ("technician", "POST", "/disturbances", dog, 201),
    ("technician", "DELETE", "/disturbances/{mower}", "", 204),
    ("engineer", "DELETE", "{site}/levels{june}", "", 204),
    ("engineer", "POST", "/sites", `{"name":"14 Elm"}`, 201),
    ("engineer", "PUT", "/surveys", surveys, 204),
    ("engineer", "PUT", "/goal", goal, 200),
    ("engineer", "POST", "/report", "", 200),
    ("engineer", "POST", "{site}/key", "\{}", 201),
    ("engineer", "DELETE", "{site}/key", "", 204),
    ("engineer", "GET", "/people", "", 200),
    ("engineer", "POST", "/people", `{"name":"lee","role":"designer"}`, 200),
    ("engineer", "DELETE", "/people/{person}", "", 204),
  ]

  attempts.map(((least, method, path, body, status)) => Attempt {
    least,
    method,
    path,
    body,
    status,
  })
}

fn Attempt.send(self, client: TestClient, study_path: Str) -> Reply {
  client.call(@method, "{study_path}{@path}", @body)
}

// The proofs say who's refused, which a server that refused everyone would pass.
test "each role may use just the routes that README.md gives it" with scenarios {
  rank = each(0..5)
  with_server(() => {
    study = new_study(surveys: one_hour)
    yard = study.add_yard()
    attempts = prepare_attempts(study, yard)
    client = study.member(roles[rank])
    for attempt in attempts {
      is_allowed = roles[..=rank].has(attempt.least)
      status = if is_allowed { attempt.status } else if rank == 0 { 404 } else { 403 }
      expect (attempt.method, attempt.path, attempt.send(client, study.path).status())
        == (attempt.method, attempt.path, status)
    }
  })
}

// All that `client` is told by each of the routes at `study_path`, and by its own list of studies.
fn told(client: TestClient, study_path: Str, attempts: [Attempt]) -> List<(Int, Text)> {
  replies = attempts.map(it => it.send(client, study_path)) + [client.get("/studies")]
  replies.map(reply => (reply.status(), reply.body))
}

test "no change that a resident or a stranger may not see shows in what they're told"
    with scenarios {
  with_server(() => {
    study = new_study(surveys: one_hour)
    yard = study.add_yard()
    attempts = prepare_attempts(study, yard)
    (resident, stranger) = (study.member("resident"), study.member("stranger"))
    at_first = told(resident, study.path, attempts)
    of_nothing = told(stranger, "/studies/0", attempts)
    expect yard_in(resident.get("{study.path}/report")).reduction == "8.0"

    // A resident may see a new yard, and a new report.
    for attempt in attempts.filter(
      it => it.method != "GET" and it.path is not "/sites" | "/report"
    ) {
      expect attempt.send(study.engineer, study.path).status() == attempt.status
      expect told(resident, study.path, attempts) == at_first
      expect told(stranger, study.path, attempts) == of_nothing
    }

    // Nor do they learn of levels beside a survey, or of what spoils the pairs within one.
    study.log(yard, hour_before.1, 60, [(60, "95")])
    expect study.disturb(yard, hour_before.0, may_day.1).status() == 201
    expect study.post_weather(hour_after.0, hour_after.1, 9.0, 0).status() == 204
    expect study.post_traffic(hour_after.0, hour_after.1, 0).status() == 204
    expect yard_in(study.get("/reductions")).reduction == "null"
    expect told(resident, study.path, attempts) == at_first

    expect study.publish().status() == 200
    expect told(resident, study.path, attempts) != at_first
    _ = study.add_yard("14 Elm")
    expect told(stranger, study.path, attempts) == of_nothing
  })
}

test "a resident can't follow a yard's levels by asking as they arrive" with scenarios {
  with_server(() => {
    study = new_study(surveys: one_hour)
    yard = study.add_yard()
    (resident, path) = (study.member("resident"), "{study.path}/reductions")
    study.log(yard, hour_before.0, 900, [(4, "66")])
    for from in [hour_before.0, hour_after.0] { study.log("reference", from, 900, [(4, "76")]) }

    at_first = resident.get(path)
    study.log(yard, hour_after.0, 900, [(1, "81")])
    expect resident.get(path).body == at_first.body
    expect at_first.status() == 403
  })
}

// The tests below find each route by themselves, and start from the requests that are sent here.
fn set_up_customer(name: Str) -> Customer {
  study = new_study(name)
  people = ["technician", "designer", "resident"].map(role => {
    person = sign_up("{name}-{role}")
    _ = study.set_role("{name}-{role}", role)
    person
  })

  (technician, designer, resident) = (people[0], people[1], people[2])
  (leaver, spare) = (sign_up("{name}-leaver"), log_in(name))
  _ = change_password(sign_up("{name}-careful"), "{name}-careful password", "{name}'s new password")
  leaver_id = study.set_role("{name}-leaver", "technician").text_at("id")

  yard = study.add_yard("{name}'s yard")

  // Each customer's numbers differ, so that a leak of them can be recognized.
  own = Int(name[0]) % 50
  for site in [yard, "reference"] {
    _ = study.post_levels(site, "2026-05-01T12:00:00Z", 900, "70.{own},null,60")
  }

  _ = study.disturb(yard, "2026-05-01T12:00:00Z", "2026-05-01T12:01:00Z")
  (from, to) = ("2026-05-01T12:00:00Z", "2026-05-01T13:00:00Z")
  _ = study.post_weather(from, to, 2.0, 90)
  _ = study.post_traffic(from, to, 4_000 + own)
  _ = study.get("/conditions?from={from}&to={to}")
  _ = study.summary(yard, from, to)
  _ = study.set_surveys(may_day, october_day)
  _ = study.get("/sites/{yard}/days?first=2026-05-01&last=2026-05-01")
  later = "2026-10-01T12:00:00Z"
  study.report_conditions(later, time_after(later, 3_600), wind_speed: 3.0, wind_from: 90)
  study.log_both(yard, later, 1h, "60", "70", yard_interval: 60, reference_interval: 60)
  _ = study.get("/sites/{yard}/pairs")
  next_door = study.add_yard("{name}'s other yard")
  _ = study.set_goal(goal_of("7", 1 + own, [(yard, 100 + own), (next_door, 0)]))
  _ = study.publish()
  for notes in ["weather", "traffic"] {
    _ = study.engineer.delete("{study.path}/{notes}?from=2026-05-01T12:45:00Z&to={to}")
  }

  _ = study.delete_levels(yard, "2026-05-01T12:30:00Z", to)
  meter = study.new_meter("{name}-meter", yard)
  _ = meter.post("{study.path}/sites/{yard}/levels", series("2026-05-02T12:00:00Z", 900, "65"))

  Customer {
    people: [study.engineer] + people + [meter],
    refused: [
      (technician, "/studies/:study/people/*"),
      (technician, "POST /studies/:study/sites"),
      (technician, "PUT /studies/:study/surveys"),
      (technician, "PUT /studies/:study/goal"),
      (technician, "POST /studies/:study/report"),
      (technician, "DELETE /studies/:study/sites/:site/levels"),
      (technician, "/studies/:study/sites/:site/key"),
      (meter, "/studies/* except /studies/:study/sites/:site/levels"),
      (meter, "DELETE /studies/:study/sites/:site/levels"),
      (designer, "/studies/:study/people/*"),
      (designer, "POST PUT DELETE /studies/:study/*"),
      (resident, "POST PUT DELETE /studies/:study/*"),
      (
        resident,
        "GET /studies/:study/* except /studies/:study /studies/:study/sites /studies/:study/report",
      ),
    ],
    leavers: [
      (leaver, study.engineer.new_request("DELETE", "{study.path}/people/{leaver_id}", "")),
      (spare, spare.new_request("POST", "/logout", "")),
    ],
  }
}

test "each route keeps studies apart" with scenarios {
  set_time_limit(5m)

  // An engineer may invite any member, and then sees them in the list.
  access_test.run(with_server, set_up_customer, [
    :shared_input("POST /studies/:study/people", "name"),
  ])
}

test "no sequence of requests breaks a rule" (seed: request_search.Seed) with scenarios {
  set_time_limit(5m)
  request_search.run(with_server, seed, set_up_customer)
}
