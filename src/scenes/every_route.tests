// These tests find each route by themselves, and start from the requests that are sent here.
import server/access_test { Customer }
import server/request_search
import server/scenarios
import /src/main { with_server }
import ./helpers/fixture { change_password, goal_of, log_in, new_study, series, sign_up }
import ./helpers/times { may_day, october_day, time_after }

with scenarios

fn set_up_customer(name: Str) -> Customer {
  study = new_study(name)
  people = ["technician", "designer", "resident"].map(role => {
    person = sign_up("{name}-{role}")
    _ = study.set_role("{name}-{role}", role)
    person
  })

  (technician, designer, resident) = (people[0], people[1], people[2])
  (leaver, spare) = (sign_up("{name}-leaver"), log_in(name))
  _ = change_password(sign_up("{name}-careful"), "{name}-careful password", "{name}'s new password")
  leaver_id = study.set_role("{name}-leaver", "technician").text_at("id")

  yard = study.add_yard("{name}'s yard")

  // Each customer's numbers differ, so that a leak of them can be recognized.
  own = Int(name[0]) % 50
  for site in [yard, "reference"] {
    _ = study.post_levels(site, "2026-05-01T12:00:00Z", 900, "70.{own},null,60")
  }

  _ = study.disturb(yard, "2026-05-01T12:00:00Z", "2026-05-01T12:01:00Z")
  (from, to) = ("2026-05-01T12:00:00Z", "2026-05-01T13:00:00Z")
  _ = study.post_weather(from, to, 2.0, 90)
  _ = study.post_traffic(from, to, 4_000 + own)
  _ = study.get("/conditions?from={from}&to={to}")
  _ = study.summary(yard, from, to)
  _ = study.set_surveys(may_day, october_day)
  _ = study.get("/sites/{yard}/days?first=2026-05-01&last=2026-05-01")
  later = "2026-10-01T12:00:00Z"
  study.report_conditions(later, time_after(later, 3_600), wind_speed: 3.0, wind_from: 90)
  study.log_both(yard, later, 1h, "60", "70", yard_interval: 60, reference_interval: 60)
  _ = study.get("/sites/{yard}/pairs")
  next_door = study.add_yard("{name}'s other yard")
  _ = study.set_goal(goal_of("7", 1 + own, [(yard, 100 + own), (next_door, 0)]))
  _ = study.publish()
  for notes in ["weather", "traffic"] {
    _ = study.engineer.delete("{study.path}/{notes}?from=2026-05-01T12:45:00Z&to={to}")
  }

  _ = study.delete_levels(yard, "2026-05-01T12:30:00Z", to)
  meter = study.new_meter("{name}-meter", yard)
  _ = meter.post("{study.path}/sites/{yard}/levels", series("2026-05-02T12:00:00Z", 900, "65"))

  Customer {
    people: [study.engineer] + people + [meter],
    refused: [
      (technician, "/studies/:study/people/*"),
      (technician, "POST /studies/:study/sites"),
      (technician, "PUT /studies/:study/surveys"),
      (technician, "PUT /studies/:study/goal"),
      (technician, "POST /studies/:study/report"),
      (technician, "DELETE /studies/:study/sites/:site/levels"),
      (technician, "/studies/:study/sites/:site/key"),
      (meter, "/studies/* except /studies/:study/sites/:site/levels"),
      (meter, "DELETE /studies/:study/sites/:site/levels"),
      (designer, "/studies/:study/people/*"),
      (designer, "POST PUT DELETE /studies/:study/*"),
      (resident, "POST PUT DELETE /studies/:study/*"),
      (
        resident,
        "GET /studies/:study/* except /studies/:study /studies/:study/sites /studies/:study/report",
      ),
    ],
    leavers: [
      (leaver, study.engineer.new_request("DELETE", "{study.path}/people/{leaver_id}", "")),
      (spare, spare.new_request("POST", "/logout", "")),
    ],
  }
}

test "each route keeps studies apart" {
  set_time_limit(5m)

  // An engineer may invite any member, and then sees them in the list.
  access_test.run(with_server, set_up_customer, [
    :shared_input("POST /studies/:study/people", "name"),
  ])
}

test "no sequence of requests breaks a rule" (seed: request_search.Seed) {
  set_time_limit(5m)
  request_search.run(with_server, seed, set_up_customer)
}
