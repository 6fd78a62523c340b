// These tests run the real server on a simulated network, disk and clock.
import json
import server/access_test { Customer }
import server/request_search
import server/scenarios { Reply, TestClient, anonymous, as_user, day, wait }

fn with_server(scenario: fn()) { scenarios.run(main, scenario) }

fn sign_up(name: Str) -> TestClient {
  as_user(name).with_login(anonymous().post("/join", "name={name}&password={name}+password", :form))
}

fn log_in(name: Str) -> TestClient {
  as_user(name)
    .with_login(anonymous().post("/login", "name={name}&password={name}+password", :form))
}

// A study as its engineer sees it. `path` is the start of each of its routes.
data Fixture { engineer: TestClient, path: Text }

fn new_study(name: Str) -> Fixture {
  engineer = sign_up(name)
  body = json.object().put("name", "{name}'s wall").put("time_zone", "America/Chicago").finish()
  Fixture { engineer, path: "/studies/{engineer.post("/studies", body).text_at("id")}" }
}

fn Fixture.get(self, path: Str) -> Reply { @engineer.get("{@path}{path}") }

fn Fixture.post(self, path: Str, body: Str) -> Reply { @engineer.post("{@path}{path}", body) }

fn Fixture.set_role(self, name: Str, role: Str) -> Reply {
  @post("/people", json.object().put("name", name).put("role", role).finish())
}

fn Fixture.add_yard(self, name: Str) -> Text {
  @post("/sites", json.object().put("name", name).finish()).text_at("id")
}

// `levels` is the inside of a JSON list.
fn series(start: Str, seconds_each: Int, levels: Str) -> Text {
  "\{\"start\":\"{start}\",\"seconds_each\":{seconds_each},\"levels\":[{levels}]}"
}

fn Fixture.post_levels(self, site: Str, start: Str, seconds_each: Int, levels: Str) -> Reply {
  @post("/sites/{site}/levels", series(start, seconds_each, levels))
}

fn Fixture.new_meter(self, name: Str, site: Str) -> TestClient {
  key = @post("/sites/{site}/key", "\{}").text_at("key")
  as_user(name).with_header("authorization", "Bearer {key}")
}

test "a study needs a member and a real time zone" with scenarios {
  with_server(() => {
    ann = sign_up("ann")
    body = `{"name":"Elm Street","time_zone":"America/Chicago"}`
    expect anonymous().post("/studies", body).status() == 401
    expect ann.post("/studies", body).text_at("name") == "Elm Street"
    expect ann.post("/studies", body.replace("Chicago", "Elm")).text_at("field") == "time_zone"
  })
}

test "a member sees a study only while its engineer lets them" with scenarios {
  with_server(() => {
    (study, bo) = (new_study("ann"), sign_up("bo"))
    expect bo.get(study.path).status() == 404

    id = study.set_role("bo", "resident").text_at("id")
    expect bo.get("/studies").text_at("studies.0.role") == "resident"
    expect study.get("/people").text_at("people.0.name") == "bo"
    expect bo.post("{study.path}/people", `{"name":"bo","role":"designer"}`).status() == 403

    expect study.set_role("bo", "engineer").status() == 400
    expect study.set_role("nobody", "resident").status() == 400
    expect study.set_role("ann", "resident").status() == 409

    expect study.engineer.delete("{study.path}/people/{id}").status() == 204
    expect bo.get(study.path).status() == 404
    expect bo.get("/studies").int_at("studies.size") == 0
  })
}

test "a study has its yards and a reference point" with scenarios {
  with_server(() => {
    study = new_study("ann")
    ids = [study.add_yard("12 Elm"), study.add_yard("14 Elm"), "reference"]
    sites = study.get("/sites")
    expect sites.int_at("sites.size") == 3
    for i, id in ids { expect sites.text_at("sites.{i}.id") == id }
  })
}

test "levels may be sent again, but a post that contradicts one saves nothing" with scenarios {
  with_server(() => {
    study = new_study("ann")
    for _ in 0..2 {
      expect study.post_levels("reference", "2026-05-01T12:15:00Z", 60, "70,71.25").status() == 204
    }

    expect study.post_levels("reference", "2026-05-01T12:14:00Z", 60, "50,51").status() == 409
    expect study.post_levels("reference", "2026-05-01T12:14:00Z", 30, "69,69,70").status() == 204
  })
}

test "levels that can't be right are refused" with scenarios {
  with_server(() => {
    (study, start) = (new_study("ann"), "2026-05-01T12:00:00Z")
    expect study.post_levels("reference", start, 1, "0,140,null").status() == 204
    expect study.post_levels("nowhere", start, 1, "60").status() == 404
    for levels in ["", "-0.01", "140.01", "60.001", "1e400", "60,".repeat(48) + "60"] {
      expect study.post_levels("reference", start, 3_600, levels).status() == 400
    }

    for seconds_each in [-1, 0, 3_601] {
      expect study.post_levels("reference", start, seconds_each, "60").status() == 400
    }

    // The scene begins just after 09:00 on that day.
    expect study.post_levels("reference", "2027-03-01T09:00:00Z", 240, "60").status() == 204
    for late in ["2027-03-01T09:06:00Z", "9999-12-31T23:59:59Z"] {
      expect study.post_levels("reference", late, 60, "60").text_at("error") == "future"
    }
  })
}

test "a meter's key only posts its own site's levels, until it's replaced or revoked"
    with scenarios {
  with_server(() => {
    (study, other_study) = (new_study("ann"), new_study("bo"))
    yard = study.add_yard("12 Elm")
    (path, body) = ("{study.path}/sites/reference", series("2026-05-01T12:00:00Z", 1, "60"))
    first = study.new_meter("first", "reference")
    expect first.post("{path}/levels", body).status() == 204
    expect first.post("{study.path}/sites/{yard}/levels", body).status() == 404
    expect first.post("{other_study.path}/sites/reference/levels", body).status() == 404
    expect first.get(study.path).status() == 401

    // A stranger's attempt doesn't end the key.
    expect other_study.engineer.post("{path}/key", "\{}").status() == 404
    expect first.post("{path}/levels", body).status() == 204

    second = study.new_meter("second", "reference")
    expect first.post("{path}/levels", body).status() == 401
    expect second.post("{path}/levels", body).status() == 204

    expect study.engineer.delete("{path}/key").status() == 204
    expect second.post("{path}/levels", body).status() == 401
  })
}

test "an old session needs the password to issue a key" with scenarios {
  with_server(() => {
    study = new_study("ann")
    wait(day)
    expect study.post("/sites/reference/key", "\{}").status() == 403
    expect study.post("/sites/reference/key", `{"password":"ann password"}`).status() == 201
  })
}

// The tests below find each route by themselves, and start from the requests that are sent here.
fn set_up_customer(name: Str) -> Customer {
  study = new_study(name)
  people = ["technician", "designer", "resident"].map(role => {
    person = sign_up("{name}-{role}")
    _ = study.set_role("{name}-{role}", role)
    person
  })

  (technician, designer, resident) = (people[0], people[1], people[2])
  (leaver, spare) = (sign_up("{name}-leaver"), log_in(name))
  leaver_id = study.set_role("{name}-leaver", "technician").text_at("id")

  yard = study.add_yard("{name}'s yard")
  for site in [yard, "reference"] {
    _ = study.post_levels(site, "2026-05-01T12:00:00Z", 900, "70,null,60")
  }

  meter = study.new_meter("{name}-meter", yard)
  _ = meter.post("{study.path}/sites/{yard}/levels", series("2026-05-02T12:00:00Z", 900, "65"))

  Customer {
    people: [study.engineer] + people + [meter],
    refused: [
      (technician, "/studies/:study/people/*"),
      (technician, "POST /studies/:study/sites"),
      (technician, "/studies/:study/sites/:site/key"),
      (meter, "/studies/* except /studies/:study/sites/:site/levels"),
      (designer, "/studies/:study/people/*"),
      (designer, "POST PUT DELETE /studies/:study/*"),
      (resident, "POST PUT DELETE /studies/:study/*"),
      (resident, "GET /studies/:study/* except /studies/:study /studies/:study/sites"),
    ],
    leavers: [
      (leaver, study.engineer.new_request("DELETE", "{study.path}/people/{leaver_id}", "")),
      (spare, spare.new_request("POST", "/logout", "")),
    ],
  }
}

test "each route keeps studies apart" with scenarios {
  set_time_limit(5m)

  // An engineer may invite any member, and then sees them in the list.
  access_test.run(with_server, set_up_customer, [
    :shared_input("POST /studies/:study/people", "name"),
  ])
}

test "no sequence of requests breaks a rule" (seed: request_search.Seed) with scenarios {
  set_time_limit(5m)
  request_search.run(with_server, seed, set_up_customer)
}
