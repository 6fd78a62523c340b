// What each role may do, and what residents and strangers are told.
import server/scenarios { Reply, TestClient }
import /src/main { with_server }
import ./helpers/fixture { Fixture, goal_of, new_study, period, series, sign_up }
import ./helpers/replies { yard_in }
import ./helpers/times { hour_after, hour_before, may_day, one_hour }

with scenarios

// server/two_worlds would ask this of every route, but it tries every two words of a scene as the
// study and the site, and doesn't finish.
test "a stranger can't tell a real study from a made-up one" {
  with_server(() => {
    (study, bo) = (new_study(), sign_up("bo"))
    yard = study.add_yard()
    query = "?from={may_day.0}&to={may_day.1}&first=2026-05-01&last=2026-05-01"
    routes = [
      "", "/people", "/sites", "/disturbances", "/conditions", "/reductions", "/report",
    ].map(it => Text(it)) + ["summary", "days", "pairs"].map(it => "/sites/{yard}/{it}")

    for route in routes {
      (real, made_up) = (bo.get("{study.path}{route}{query}"), bo.get("/studies/0{route}{query}"))
      expect real.status() == 404 and made_up.status() == 404 and real.body == made_up.body
    }
  })
}

// A request that works for the role `least`, and then gets `status`. `path` follows the study's.
data Attempt { least: Text, method: Text, path: Text, body: Text, status: Int }

const roles: List<Text> = ["stranger", "resident", "designer", "technician", "engineer"]

// Gives the study something for each of its routes to work on, such as pairs at the yard, and
// returns a request for each. Its surveys have to be `one_hour`.
fn prepare_attempts(study: Fixture, yard: Str) -> List<Attempt> {
  for (from, level) in [(hour_before.0, "66"), (hour_after.0, "58")] {
    study.log_both(yard, from, 1h, level)
  }

  goal = study.set_goal(goal_of("7", 50, [(yard, 4)])).body
  expect study.publish().status() == 200
  _ = sign_up("lee")
  person = study.set_role("lee", "resident").text_at("id")
  (from, to) = ("2026-06-01T12:00:00Z", "2026-06-01T13:00:00Z")
  mower = study.disturb(yard, from, to).text_at("id")
  (site, june, may) = ("/sites/{yard}", "?from={from}&to={to}", "?from={may_day.0}&to={may_day.1}")
  weather = period(from, to).put("wind_speed", 1).put("wind_from", 0).put("rain", true).finish()
  traffic = period(from, to).put("vehicles_per_hour", 100).put("truck_percent", 0).finish()
  dog = period(from, to).put("cause", "dog").finish()
  surveys = study.get("").json_at("surveys")
  attempts = [
    ("resident", "GET", "", "", 200),
    ("resident", "GET", "/sites", "", 200),
    ("resident", "GET", "/report", "", 200),
    ("designer", "GET", "/reductions", "", 200),
    ("designer", "GET", "{site}/pairs", "", 200),
    ("designer", "GET", "{site}/summary{may}", "", 200),
    ("designer", "GET", "{site}/days?first=2026-05-01&last=2026-05-01", "", 200),
    ("designer", "GET", "/conditions{may}", "", 200),
    ("designer", "GET", "/disturbances", "", 200),
    ("technician", "POST", "{site}/levels", series(from, 60, "70"), 204),
    ("technician", "POST", "/weather", weather, 204),
    ("technician", "POST", "/traffic", traffic, 204),
    ("technician", "DELETE", "/weather{june}", "", 204),
    ("technician", "DELETE", "/traffic{june}", "", 204),
    ("technician", "POST", "/disturbances", dog, 201),
    ("technician", "DELETE", "/disturbances/{mower}", "", 204),
    ("engineer", "DELETE", "{site}/levels{june}", "", 204),
    ("engineer", "POST", "/sites", `{"name":"14 Elm"}`, 201),
    ("engineer", "PUT", "/surveys", surveys, 204),
    ("engineer", "PUT", "/goal", goal, 200),
    ("engineer", "POST", "/report", "", 200),
    ("engineer", "POST", "{site}/key", "\{}", 201),
    ("engineer", "DELETE", "{site}/key", "", 204),
    ("engineer", "GET", "/people", "", 200),
    ("engineer", "POST", "/people", `{"name":"lee","role":"designer"}`, 200),
    ("engineer", "DELETE", "/people/{person}", "", 204),
  ]

  attempts.map(((least, method, path, body, status)) => Attempt {
    least,
    method,
    path,
    body,
    status,
  })
}

fn Attempt.send(self, client: TestClient, study_path: Str) -> Reply {
  client.call(@method, "{study_path}{@path}", @body)
}

// The proofs say who's refused, which a server that refused everyone would pass.
test "each role may use just the routes that README.md gives it" {
  rank = each(0..5)
  with_server(() => {
    study = new_study(surveys: one_hour)
    yard = study.add_yard()
    attempts = prepare_attempts(study, yard)
    client = study.member(roles[rank])
    for attempt in attempts {
      is_allowed = roles[..=rank].has(attempt.least)
      status = if is_allowed { attempt.status } else if rank == 0 { 404 } else { 403 }
      expect (attempt.method, attempt.path, attempt.send(client, study.path).status())
        == (attempt.method, attempt.path, status)
    }
  })
}

// All that `client` is told by each of the routes at `study_path`, and by its own list of studies.
fn told(client: TestClient, study_path: Str, attempts: [Attempt]) -> List<(Int, Text)> {
  replies = attempts.map(it => it.send(client, study_path)) + [client.get("/studies")]
  replies.map(reply => (reply.status(), reply.body))
}

test "no change that a resident or a stranger may not see shows in what they're told" {
  with_server(() => {
    study = new_study(surveys: one_hour)
    yard = study.add_yard()
    attempts = prepare_attempts(study, yard)
    (resident, stranger) = (study.member("resident"), study.member("stranger"))
    at_first = told(resident, study.path, attempts)
    of_nothing = told(stranger, "/studies/0", attempts)
    expect yard_in(resident.get("{study.path}/report")).reduction == "8.0"

    // A resident may see a new yard, and a new report.
    for attempt in attempts.filter(
      it => it.method != "GET" and it.path is not "/sites" | "/report"
    ) {
      expect attempt.send(study.engineer, study.path).status() == attempt.status
      expect told(resident, study.path, attempts) == at_first
      expect told(stranger, study.path, attempts) == of_nothing
    }

    // Nor do they learn of levels beside a survey, or of what spoils the pairs within one.
    study.log(yard, hour_before.1, 60, [(60, "95")])
    expect study.disturb(yard, hour_before.0, may_day.1).status() == 201
    expect study.post_weather(hour_after.0, hour_after.1, 9.0, 0).status() == 204
    expect study.post_traffic(hour_after.0, hour_after.1, 0).status() == 204
    expect yard_in(study.get("/reductions")).reduction == "null"
    expect told(resident, study.path, attempts) == at_first

    expect study.publish().status() == 200
    expect told(resident, study.path, attempts) != at_first
    _ = study.add_yard("14 Elm")
    expect told(stranger, study.path, attempts) == of_nothing
  })
}
