// Sets up a study on the server, and sends the requests that the scenes share.
import json
import server/scenarios { anonymous, as_user, Reply, TestClient }
import ./replies { last_levels_in }
import ./times { Surveys }

pub fn sign_up(name: Str) -> TestClient {
  as_user(name).with_login(anonymous().post("/join", "name={name}&password={name}+password", :form))
}

pub fn log_in(name: Str) -> TestClient {
  as_user(name)
    .with_login(anonymous().post("/login", "name={name}&password={name}+password", :form))
}

pub fn change_password(client: TestClient, password: Str, new_password: Str) -> Reply {
  body = json.object().put("password", password).put("new_password", new_password)
  client.post("/password", body.finish())
}

// A study as its engineer sees it. `path` is the start of each of its routes.
pub data Fixture { engineer: TestClient, path: Text }

// Signs up an engineer, who makes a study that has no yards. If it's given `surveys`, it has the
// same wind and traffic throughout them. Unless a test says so, its clocks aren't UTC's.
pub fn new_study(
  name: Str = "ann",
  time_zone: Str = "America/Chicago",
  surveys: Surveys? = none,
) -> Fixture {
  engineer = sign_up(name)
  body = json.object().put("name", "{name}'s wall").put("time_zone", time_zone).finish()
  study = Fixture { engineer, path: "/studies/{engineer.post("/studies", body).text_at("id")}" }
  if surveys is some(Surveys { before, after }) {
    expect study.set_surveys(before, after).status() == 204
    for (from, to) in [before, after] { study.report_conditions(from, to) }
  }

  study
}

pub fn Fixture.get(self, path: Str) -> Reply { @engineer.get("{@path}{path}") }

pub fn Fixture.post(self, path: Str, body: Str) -> Reply { @engineer.post("{@path}{path}", body) }

pub fn Fixture.set_role(self, name: Str, role: Str) -> Reply {
  @post("/people", json.object().put("name", name).put("role", role).finish())
}

// Signs up someone who has `role` in the study, and is named for it.
pub fn Fixture.member(self, role: Str) -> TestClient {
  if role == "engineer" { return @engineer }

  client = sign_up(role)
  if role != "stranger" { expect @set_role(role, role).status() == 200 }
  client
}

pub fn Fixture.add_yard(self, name: Str = "12 Elm") -> Text {
  @post("/sites", json.object().put("name", name).finish()).text_at("id")
}

pub fn Fixture.new_meter(self, name: Str, site: Str) -> TestClient {
  key = @post("/sites/{site}/key", "\{}").text_at("key")
  as_user(name).with_header("authorization", "Bearer {key}")
}

pub fn Fixture.set_surveys(self, before: (Str, Str), after: (Str, Str)) -> Reply {
  body = json
    .object()
    .object("before", period(before.0, before.1))
    .object("after", period(after.0, after.1))
  @engineer.put("{@path}/surveys", body.finish())
}

// `homes` has the ids of yards, and how many each stands for.
pub fn goal_of(reduction: Str, percent: Int = 50, homes: [(Str, Int)] = []) -> Text {
  listed = homes.map(((yard, count)) => "\"{yard}\":{count}").join(",")
  "\{\"reduction\":{reduction},\"percent\":{percent},\"homes\":\{{listed}}}"
}

pub fn Fixture.set_goal(self, body: Str) -> Reply { @engineer.put("{@path}/goal", body) }

pub fn Fixture.publish(self) -> Reply { @post("/report", "") }

pub fn period(from: Str, to: Str) -> json.Writer { json.object().put("from", from).put("to", to) }

pub fn Fixture.disturb(self, site: Str, from: Str, to: Str) -> Reply {
  @post("/disturbances", period(from, to).put("site", site).put("cause", "mower").finish())
}

pub fn Fixture.post_weather(
  self,
  from: Str,
  to: Str,
  speed: F64,
  bearing: Int,
  rain: Bool = false,
) -> Reply {
  body = period(from, to).put("wind_speed", speed).put("wind_from", bearing).put("rain", rain)
  @post("/weather", body.finish())
}

pub fn Fixture.post_traffic(self, from: Str, to: Str, vehicles: Int, trucks: Int = 10) -> Reply {
  body = period(from, to).put("vehicles_per_hour", vehicles).put("truck_percent", trucks)
  @post("/traffic", body.finish())
}

// Reports both the weather and the traffic. Two periods that get the defaults are alike.
pub fn Fixture.report_conditions(
  self,
  from: Str,
  to: Str,
  wind_speed: F64 = 2.0,
  wind_from: Int = 270,
  vehicles: Int = 4_000,
) {
  expect @post_weather(from, to, wind_speed, wind_from).status() == 204
  expect @post_traffic(from, to, vehicles).status() == 204
}

// `levels` is the inside of a JSON list.
pub fn series(from: Str, seconds_each: Int, levels: Str) -> Text {
  "\{\"start\":\"{from}\",\"seconds_each\":{seconds_each},\"levels\":[{levels}]}"
}

pub fn Fixture.post_levels(self, site: Str, from: Str, seconds_each: Int, levels: Str) -> Reply {
  @post("/sites/{site}/levels", series(from, seconds_each, levels))
}

// Posts each of `runs` in turn, which is a count of intervals and their level.
pub fn Fixture.log(self, site: Str, from: Str, seconds_each: Int, runs: [(Int, Str)]) {
  levels = runs.flat_map(((count, level)) => List.filled(count, level)).join(",")
  expect @post_levels(site, from, seconds_each, levels).status() == 204
}

// Logs a steady `level` at the yard, and another at the reference. Each meter's intervals are in
// seconds.
pub fn Fixture.log_both(
  self,
  yard: Str,
  from: Str,
  length: Duration,
  level: Str,
  at_reference: Str = "76",
  yard_interval: Int = 900,
  reference_interval: Int = 900,
) {
  @log(yard, from, yard_interval, [(length.seconds() / yard_interval, level)])
  @log("reference", from, reference_interval, [
    (length.seconds() / reference_interval, at_reference),
  ])
}

// Has the yard's own meter post three minutes from 15:00.
pub fn post_three_minutes(study: Fixture, yard: Str) {
  body = series("2026-05-01T15:00:00Z", 60, "61.5,62,63.25")
  meter = study.new_meter("meter", yard)
  expect meter.post("{study.path}/sites/{yard}/levels", body).status() == 204
}

// The last level that `post_three_minutes` leaves.
pub const third_minute: Str =
  `{"from":"2026-05-01T15:02:00Z","to":"2026-05-01T15:03:00Z","level":63.25}`

// Adds a yard, and visits it at 15:00 on the first dates of each survey. It hears 66 before the
// wall.
pub fn Fixture.add_visited_yard(
  self,
  later: [Str],
  later_at_reference: [Str] = ["76", "76", "76"],
) -> Text {
  yard = @add_yard("A yard")
  for i, level in later {
    @log_both(yard, "2026-05-0{i + 1}T15:00:00Z", 15m, "66")
    @log_both(yard, "2026-10-0{i + 1}T15:00:00Z", 15m, level, later_at_reference[i])
  }

  yard
}

pub fn Fixture.delete_levels(self, site: Str, from: Str, to: Str) -> Reply {
  @engineer.delete("{@path}/sites/{site}/levels?from={from}&to={to}")
}

pub fn Fixture.summary(self, site: Str, from: Str, to: Str) -> Reply {
  @get("/sites/{site}/summary?from={from}&to={to}")
}

pub fn Fixture.last_levels(self) -> List<Text> { last_levels_in(@get("/sites")) }
