// Setting up a study: its people, sites, surveys and goal.
import tasks
import server/scenarios { anonymous, as_user }
import /src/main { with_server }
import ./helpers/fixture { goal_of, new_study, sign_up }
import ./helpers/times { may_day, october_day }

with scenarios

test "a study needs a member and a real time zone" {
  with_server(() => {
    ann = sign_up("ann")
    body = `{"name":"Elm Street","time_zone":"America/Chicago"}`
    expect anonymous().post("/studies", body).status() == 401
    expect ann.post("/studies", body).text_at("name") == "Elm Street"
    expect ann.post("/studies", body.replace("Chicago", "Elm")).text_at("field") == "time_zone"
  })
}

test "a member sees a study only while its engineer lets them" {
  with_server(() => {
    (study, bo) = (new_study(), sign_up("bo"))
    expect bo.get(study.path).status() == 404

    id = study.set_role("bo", "resident").text_at("id")
    expect bo.get("/studies").text_at("studies.0.role") == "resident"
    expect study.get("/people").text_at("people.0.name") == "bo"
    expect bo.post("{study.path}/people", `{"name":"bo","role":"designer"}`).status() == 403

    expect study.set_role("bo", "engineer").status() == 400
    expect study.set_role("nobody", "resident").status() == 400
    expect study.set_role("ann", "resident").status() == 409

    expect study.engineer.delete("{study.path}/people/{id}").status() == 204
    expect bo.get(study.path).status() == 404
    expect bo.get("/studies").int_at("studies.size") == 0
  })
}

test "a member whose name is an email address can't be added to a study" {
  with_server(() => {
    study = new_study(time_zone: "UTC")
    joined = anonymous().post("/join", `{"name":"bo@example.com","password":"a long password"}`)
    expect as_user("bo").with_login(joined).get("/studies").status() == 200

    expect study.set_role("bo@example.com", "resident").status() == 400
    expect study.get("/people").int_at("people.size") == 0
  })
}

test "a study has its yards and a reference point" {
  with_server(() => {
    study = new_study()
    ids = [study.add_yard("12 Elm"), study.add_yard("14 Elm"), "reference"]
    sites = study.get("/sites")
    expect sites.int_at("sites.size") == 3
    for i, id in ids { expect sites.text_at("sites.{i}.id") == id }
  })
}

test "the survey before the wall has to come first" {
  with_server(() => {
    study = new_study()
    expect study.set_surveys(october_day, may_day).status() == 400
    expect study.set_surveys(may_day, may_day).status() == 400
    expect study.set_surveys(may_day, ("2026-10-01T00:00:01Z", october_day.1)).status() == 400
    expect study.get("").json_at("surveys") == "null"

    expect study.set_surveys(may_day, october_day).status() == 204
    expect study.get("").text_at("surveys.after.from") == october_day.0
  })
}

test "a goal replaces the last one whole, and is kept with the study's settings" {
  with_server(() => {
    study = new_study()
    yard = study.add_yard()
    expect study.get("").json_at("goal") == "null"
    for goal in [goal_of("0.1", 1, [(yard, 0)]), goal_of("30.0", 100, [(yard, 1_000)])] {
      reply = study.set_goal(goal)
      expect reply.status() == 200 and reply.body == goal
    }

    expect study.set_goal(`{"reduction":7,"percent":50}`).body == goal_of("7.0")
    _ = study.set_surveys(may_day, october_day)
    expect study.get("").json_at("goal") == goal_of("7.0")
  })
}

test "a goal's reduction may be sent in quotes, but its homes can't be null" {
  with_server(() => {
    study = new_study(time_zone: "UTC")
    _ = study.add_yard()
    quoted = study.set_goal(`{"reduction":"7.5","percent":50}`)
    expect quoted.status() == 200 and quoted.body == `{"reduction":7.5,"percent":50,"homes":{}}`

    expect study.set_goal(`{"reduction":8,"percent":50,"homes":null}`).status() == 400
    expect study.get("").json_at("goal") == quoted.body
  })
}

test "a goal is refused unless it's the engineer's, in range and about the study's yards" {
  with_server(() => {
    study = new_study()
    yard = study.add_yard()
    elsewhere = new_study("bo").add_yard("1 Oak")
    _ = study.set_goal(goal_of("7"))
    expect study.member("technician").put("{study.path}/goal", goal_of("8")).status() == 403
    expect study.member("stranger").put("{study.path}/goal", goal_of("8")).status() == 404

    for goal in [
      goal_of("0"),
      goal_of("7.25"),
      goal_of("30.1"),
      goal_of("8", 0),
      goal_of("8", 101),
      goal_of("8", 50, [(yard, 1_001)]),
      goal_of("8", 50, [(yard, -1)]),
      goal_of("8", 50, [("reference", 1)]),
      goal_of("8", 50, [(yard, 1), (elsewhere, 1)]),
      goal_of("8", 50, [(yard, 1), (yard, 2)]),
      `{"reduction":8}`,
      `{"percent":50}`,
      `{"reduction":8,"percent":50.5}`,
      `{"reduction":8,"percent":50,"homes":[]}`,
    ] {
      expect (goal, study.set_goal(goal).status()) == (goal, 400)
    }

    expect study.get("").json_at("goal") == goal_of("7.0")
  })
}

test "a goal and surveys that are set at once are both kept" {
  with_server(() => {
    study = new_study()
    statuses = simulate(only: [], () => {
      tasks.map_index(2, i => {
        if i == 0 { return study.set_goal(goal_of("7")).status() }
        study.set_surveys(may_day, october_day).status()
      })
    })

    settings = study.get("")
    expect statuses == [200, 204] and settings.json_at("goal") == goal_of("7.0")
    expect settings.text_at("surveys.after.from") == october_day.0
  })
}
