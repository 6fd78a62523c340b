// These tests run the real server on a simulated network, disk and clock.
import server/access_test { Customer }
import server/request_search
import server/scenarios { Reply, TestClient }
import ./scenes/helpers/fixture {
  change_password, Fixture, goal_of, log_in, new_study, period, series, sign_up,
}
import ./scenes/helpers/replies { yard_in }
import ./scenes/helpers/times {
  hour_after, hour_before, may_day, october_day, one_hour, time_after,
}

pub fn with_server(scenario: fn()) { scenarios.run(main, scenario) }

// server/two_worlds would ask this of every route, but it tries every two words of a scene as the
// study and the site, and doesn't finish.
test "a stranger can't tell a real study from a made-up one" with scenarios {
  with_server(() => {
    (study, bo) = (new_study(), sign_up("bo"))
    yard = study.add_yard()
    query = "?from={may_day.0}&to={may_day.1}&first=2026-05-01&last=2026-05-01"
    routes = [
      "", "/people", "/sites", "/disturbances", "/conditions", "/reductions", "/report",
    ].map(it => Text(it)) + ["summary", "days", "pairs"].map(it => "/sites/{yard}/{it}")

    for route in routes {
      (real, made_up) = (bo.get("{study.path}{route}{query}"), bo.get("/studies/0{route}{query}"))
      expect real.status() == 404 and made_up.status() == 404 and real.body == made_up.body
    }
  })
}

// A request that works for the role `least`, and then gets `status`. `path` follows the study's.
data Attempt { least: Text, method: Text, path: Text, body: Text, status: Int }

const roles: List<Text> = ["stranger", "resident", "designer", "technician", "engineer"]

// Gives the study something for each of its routes to work on, such as pairs at the yard, and
// returns a request for each. Its surveys have to be `one_hour`.
fn prepare_attempts(study: Fixture, yard: Str) -> List<Attempt> {
  for (from, level) in [(hour_before.0, "66"), (hour_after.0, "58")] {
    study.log_both(yard, from, 1h, level)
  }

  goal = study.set_goal(goal_of("7", 50, [(yard, 4)])).body
  expect study.publish().status() == 200
  _ = sign_up("lee")
  person = study.set_role("lee", "resident").text_at("id")
  (from, to) = ("2026-06-01T12:00:00Z", "2026-06-01T13:00:00Z")
  mower = study.disturb(yard, from, to).text_at("id")
  (site, june, may) = ("/sites/{yard}", "?from={from}&to={to}", "?from={may_day.0}&to={may_day.1}")
  weather = period(from, to).put("wind_speed", 1).put("wind_from", 0).put("rain", true).finish()
  traffic = period(from, to).put("vehicles_per_hour", 100).put("truck_percent", 0).finish()
  dog = period(from, to).put("cause", "dog").finish()
  surveys = study.get("").json_at("surveys")
  attempts = [
    ("resident", "GET", "", "", 200),
    ("resident", "GET", "/sites", "", 200),
    ("resident", "GET", "/report", "", 200),
    ("designer", "GET", "/reductions", "", 200),
    ("designer", "GET", "{site}/pairs", "", 200),
    ("designer", "GET", "{site}/summary{may}", "", 200),
    ("designer", "GET", "{site}/days?first=2026-05-01&last=2026-05-01", "", 200),
    ("designer", "GET", "/conditions{may}", "", 200),
    ("designer", "GET", "/disturbances", "", 200),
    ("technician", "POST", "{site}/levels", series(from, 60, "70"), 204),
    ("technician", "POST", "/weather", weather, 204),
    ("technician", "POST", "/traffic", traffic, 204),
    ("technician", "DELETE", "/weather{june}", "", 204),
    ("technician", "DELETE", "/traffic{june}", "", 204),
    ("technician", "POST", "/disturbances", dog, 201),
    ("technician", "DELETE", "/disturbances/{mower}", "", 204),
    ("engineer", "DELETE", "{site}/levels{june}", "", 204),
    ("engineer", "POST", "/sites", `{"name":"14 Elm"}`, 201),
    ("engineer", "PUT", "/surveys", surveys, 204),
    ("engineer", "PUT", "/goal", goal, 200),
    ("engineer", "POST", "/report", "", 200),
    ("engineer", "POST", "{site}/key", "\{}", 201),
    ("engineer", "DELETE", "{site}/key", "", 204),
    ("engineer", "GET", "/people", "", 200),
    ("engineer", "POST", "/people", `{"name":"lee","role":"designer"}`, 200),
    ("engineer", "DELETE", "/people/{person}", "", 204),
  ]

  attempts.map(((least, method, path, body, status)) => Attempt {
    least,
    method,
    path,
    body,
    status,
  })
}

fn Attempt.send(self, client: TestClient, study_path: Str) -> Reply {
  client.call(@method, "{study_path}{@path}", @body)
}

// The proofs say who's refused, which a server that refused everyone would pass.
test "each role may use just the routes that README.md gives it" with scenarios {
  rank = each(0..5)
  with_server(() => {
    study = new_study(surveys: one_hour)
    yard = study.add_yard()
    attempts = prepare_attempts(study, yard)
    client = study.member(roles[rank])
    for attempt in attempts {
      is_allowed = roles[..=rank].has(attempt.least)
      status = if is_allowed { attempt.status } else if rank == 0 { 404 } else { 403 }
      expect (attempt.method, attempt.path, attempt.send(client, study.path).status())
        == (attempt.method, attempt.path, status)
    }
  })
}

// All that `client` is told by each of the routes at `study_path`, and by its own list of studies.
fn told(client: TestClient, study_path: Str, attempts: [Attempt]) -> List<(Int, Text)> {
  replies = attempts.map(it => it.send(client, study_path)) + [client.get("/studies")]
  replies.map(reply => (reply.status(), reply.body))
}

test "no change that a resident or a stranger may not see shows in what they're told"
    with scenarios {
  with_server(() => {
    study = new_study(surveys: one_hour)
    yard = study.add_yard()
    attempts = prepare_attempts(study, yard)
    (resident, stranger) = (study.member("resident"), study.member("stranger"))
    at_first = told(resident, study.path, attempts)
    of_nothing = told(stranger, "/studies/0", attempts)
    expect yard_in(resident.get("{study.path}/report")).reduction == "8.0"

    // A resident may see a new yard, and a new report.
    for attempt in attempts.filter(
      it => it.method != "GET" and it.path is not "/sites" | "/report"
    ) {
      expect attempt.send(study.engineer, study.path).status() == attempt.status
      expect told(resident, study.path, attempts) == at_first
      expect told(stranger, study.path, attempts) == of_nothing
    }

    // Nor do they learn of levels beside a survey, or of what spoils the pairs within one.
    study.log(yard, hour_before.1, 60, [(60, "95")])
    expect study.disturb(yard, hour_before.0, may_day.1).status() == 201
    expect study.post_weather(hour_after.0, hour_after.1, 9.0, 0).status() == 204
    expect study.post_traffic(hour_after.0, hour_after.1, 0).status() == 204
    expect yard_in(study.get("/reductions")).reduction == "null"
    expect told(resident, study.path, attempts) == at_first

    expect study.publish().status() == 200
    expect told(resident, study.path, attempts) != at_first
    _ = study.add_yard("14 Elm")
    expect told(stranger, study.path, attempts) == of_nothing
  })
}

test "a resident can't follow a yard's levels by asking as they arrive" with scenarios {
  with_server(() => {
    study = new_study(surveys: one_hour)
    yard = study.add_yard()
    (resident, path) = (study.member("resident"), "{study.path}/reductions")
    study.log(yard, hour_before.0, 900, [(4, "66")])
    for from in [hour_before.0, hour_after.0] { study.log("reference", from, 900, [(4, "76")]) }

    at_first = resident.get(path)
    study.log(yard, hour_after.0, 900, [(1, "81")])
    expect resident.get(path).body == at_first.body
    expect at_first.status() == 403
  })
}

// The tests below find each route by themselves, and start from the requests that are sent here.
fn set_up_customer(name: Str) -> Customer {
  study = new_study(name)
  people = ["technician", "designer", "resident"].map(role => {
    person = sign_up("{name}-{role}")
    _ = study.set_role("{name}-{role}", role)
    person
  })

  (technician, designer, resident) = (people[0], people[1], people[2])
  (leaver, spare) = (sign_up("{name}-leaver"), log_in(name))
  _ = change_password(sign_up("{name}-careful"), "{name}-careful password", "{name}'s new password")
  leaver_id = study.set_role("{name}-leaver", "technician").text_at("id")

  yard = study.add_yard("{name}'s yard")

  // Each customer's numbers differ, so that a leak of them can be recognized.
  own = Int(name[0]) % 50
  for site in [yard, "reference"] {
    _ = study.post_levels(site, "2026-05-01T12:00:00Z", 900, "70.{own},null,60")
  }

  _ = study.disturb(yard, "2026-05-01T12:00:00Z", "2026-05-01T12:01:00Z")
  (from, to) = ("2026-05-01T12:00:00Z", "2026-05-01T13:00:00Z")
  _ = study.post_weather(from, to, 2.0, 90)
  _ = study.post_traffic(from, to, 4_000 + own)
  _ = study.get("/conditions?from={from}&to={to}")
  _ = study.summary(yard, from, to)
  _ = study.set_surveys(may_day, october_day)
  _ = study.get("/sites/{yard}/days?first=2026-05-01&last=2026-05-01")
  later = "2026-10-01T12:00:00Z"
  study.report_conditions(later, time_after(later, 3_600), wind_speed: 3.0, wind_from: 90)
  study.log_both(yard, later, 1h, "60", "70", yard_interval: 60, reference_interval: 60)
  _ = study.get("/sites/{yard}/pairs")
  next_door = study.add_yard("{name}'s other yard")
  _ = study.set_goal(goal_of("7", 1 + own, [(yard, 100 + own), (next_door, 0)]))
  _ = study.publish()
  for notes in ["weather", "traffic"] {
    _ = study.engineer.delete("{study.path}/{notes}?from=2026-05-01T12:45:00Z&to={to}")
  }

  _ = study.delete_levels(yard, "2026-05-01T12:30:00Z", to)
  meter = study.new_meter("{name}-meter", yard)
  _ = meter.post("{study.path}/sites/{yard}/levels", series("2026-05-02T12:00:00Z", 900, "65"))

  Customer {
    people: [study.engineer] + people + [meter],
    refused: [
      (technician, "/studies/:study/people/*"),
      (technician, "POST /studies/:study/sites"),
      (technician, "PUT /studies/:study/surveys"),
      (technician, "PUT /studies/:study/goal"),
      (technician, "POST /studies/:study/report"),
      (technician, "DELETE /studies/:study/sites/:site/levels"),
      (technician, "/studies/:study/sites/:site/key"),
      (meter, "/studies/* except /studies/:study/sites/:site/levels"),
      (meter, "DELETE /studies/:study/sites/:site/levels"),
      (designer, "/studies/:study/people/*"),
      (designer, "POST PUT DELETE /studies/:study/*"),
      (resident, "POST PUT DELETE /studies/:study/*"),
      (
        resident,
        "GET /studies/:study/* except /studies/:study /studies/:study/sites /studies/:study/report",
      ),
    ],
    leavers: [
      (leaver, study.engineer.new_request("DELETE", "{study.path}/people/{leaver_id}", "")),
      (spare, spare.new_request("POST", "/logout", "")),
    ],
  }
}

test "each route keeps studies apart" with scenarios {
  set_time_limit(5m)

  // An engineer may invite any member, and then sees them in the list.
  access_test.run(with_server, set_up_customer, [
    :shared_input("POST /studies/:study/people", "name"),
  ])
}

test "no sequence of requests breaks a rule" (seed: request_search.Seed) with scenarios {
  set_time_limit(5m)
  request_search.run(with_server, seed, set_up_customer)
}
