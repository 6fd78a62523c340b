// Fills a study on the built server to its limits, kills the server, and asks for the largest
// replies. That takes about 200 MB of disk.
import error
import exec
import json
import settings
import tasks
import time
import web

const quarter = 900
const day = 86_400

// Midnight in UTC on 2022-01-01, and 200 days later.
const first_survey = 1_640_995_200
const second_survey = first_survey + 200 * day

// Starts the server, and waits until it says that it's ready.
fn start() -> exec.Child {
  program = settings.program("PROGRAM") else panic("PROGRAM isn't set")
  options = exec.Start { output: :pipe, overrides: exec.any_environment() }
  :started(server) = exec.start(program, options) else panic("the server didn't start")
  if Exec.stream(server, :output)?.next() is none { panic("the server didn't start") }
  server
}

// It has no milliseconds, as in a reply.
fn at(seconds: Int) -> Text {
  time.format(Moment.from_seconds(seconds)).replace(".000Z", "Z")
}

fn period(from: Int, seconds: Int) -> json.Writer {
  json.object().put("from", at(from)).put("to", at(from + seconds))
}

data Study { api: web.Client, id: Text }

fn Study.create() -> Study {
  url = settings.url("URL") else panic("URL isn't set")
  var api = web.Client { site: web.site(url), timeout: 90s }
  joined = api.post_json<json.Tree>("/join", `{"name":"ann","password":"a long password"}`)
  api.auth = web.bearer_from_secret(joined.at("token").text(), url)
  created = api.post_json<json.Tree>("/studies", `{"name":"Elm Street","time_zone":"UTC"}`)
  Study { api, id: created.at("id").text() }
}

// Posts two days of one-second levels, which take turns to be `low` and 10 dB more.
fn Study.post_levels(self, site: Str, from: Int, low: Int) {
  levels = "{low}.01,{low + 10}.01,".repeat(day).trim_suffix(",")
  body = "\{\"start\":\"{at(from)}\",\"seconds_each\":1,\"levels\":[{levels}]}"
  _ = @api.post("/studies/{@id}/sites/{site}/levels", :bytes("application/json", copy body.bytes))
}

fn Study.post_weather(self, from: Int, seconds: Int, wind_from: Int = 90) {
  body = period(from, seconds).put("wind_speed", 2).put("wind_from", wind_from).put("rain", false)
  _ = @api.post("/studies/{@id}/weather", :json(body.finish()))
}

fn Study.post_traffic(self, from: Int, seconds: Int) {
  body = period(from, seconds).put("vehicles_per_hour", 4_000).put("truck_percent", 10)
  _ = @api.post("/studies/{@id}/traffic", :json(body.finish()))
}

// Fills two surveys of 31 days, in which the road falls by 2 dB and each yard by 9. Returns the
// yards.
fn Study.fill_surveys(self, yard_count: Int) -> List<Text> {
  var yards = List<Text>()
  for _ in 0..yard_count {
    yards.push(
      @api.post_json<json.Tree>("/studies/{@id}/sites", `{"name":"A yard"}`).at("id").text()
    )
  }

  for (from, road, yard_level) in [(first_survey, 110, 100), (second_survey, 108, 91)] {
    @post_weather(from, 31 * day)
    @post_traffic(from, 31 * day)
    for days in 0..32 by 2 {
      @post_levels("reference", from + days * day, road)
      for yard in yards { @post_levels(yard, from + days * day, yard_level) }
    }
  }

  surveys = json
    .object()
    .object("before", period(first_survey, 31 * day))
    .object("after", period(second_survey, 31 * day))
  _ = @api.request("/studies/{@id}/surveys", web.Request {
    method: "PUT",
    body: :json(surveys.finish()),
  })

  var homes = json.object()
  for yard in yards { homes = homes.put(yard, 1_000) }
  goal = json.object().put("reduction", 6.5).put("percent", 100).object("homes", homes)
  _ = @api.request("/studies/{@id}/goal", web.Request { method: "PUT", body: :json(goal.finish()) })

  yards
}

fn insist(holds: Bool, what: Str) {
  if not holds { fail error.other("wrong: {what}") }
}

// Asks each route for as much as it allows, after `fill_surveys`.
fn Study.check_largest_replies(self, yards: [Text]) {
  results = @api.get_json<json.Tree>("/studies/{@id}/reductions")
  for index in 0..yards.size {
    result = results.at("yards").item(index)
    insist(result.at("pairs").int() == 31 * 96, "the number of pairs")
    insist(result.at("effect").at("reduction").float() == 7.0, "the reduction")
    insist(["dates_before", "dates_after"].all(it => result.at(it).int() == 31), "the dates")
    insist(result.at("margin").float() == 0.5, "the margin")
  }

  insist(results.at("wall").at("met").int() == 1_000 * yards.size, "the homes")
  insist(results.at("wall").at("verdict").text() == "met", "the wall's verdict")

  _ = @api.request("/studies/{@id}/report", web.Request { method: "POST" })
  opened = tasks.map_index(100, _ => @api.get_json<json.Tree>("/studies/{@id}/report"))
  insist(
    opened.all(
      report => ["yards", "goal", "wall"].all(it => report.at(it).json() == results.at(it).json())
    ),
    "the report",
  )

  (yard, from) = (yards[0], at(first_survey))
  pairs = @api.get_json<json.Tree>("/studies/{@id}/sites/{yard}/pairs")
  insist(pairs.at("pairs").item(31 * 96 - 1).at("reduction").float() == 7.0, "the last pair")

  year = @api.get_json<json.Tree>(
    "/studies/{@id}/sites/{yard}/summary?from={from}&to={at(first_survey + 366 * day)}"
  )
  insist(year.at("seconds").at("used").int() == 64 * day, "the used seconds")
  insist(year.at("seconds").at("missing").int() == 302 * day, "the missing seconds")

  month =
    @api.get_json<json.Tree>("/studies/{@id}/sites/{yard}/days?first=2022-01-01&last=2022-01-31")
  insist(month.at("total").at("night").at("average").float() == 107.41, "the nights' average")

  notes = @api.get_json<json.Tree>(
    "/studies/{@id}/conditions?from={from}&to={at(first_survey + 31 * day)}"
  )
  insist(
    notes.at("quarters").item(31 * 96 - 1).at("weather").at("wind_from").int() == 90,
    "the wind",
  )
}

// With the wind turned, each quarter hour is compared with all of the other survey's, in vain.
fn Study.check_unpaired(self, yard: Str) {
  @post_weather(second_survey, 31 * day, wind_from: 270)
  unpaired = @api.get_json<json.Tree>("/studies/{@id}/sites/{yard}/pairs").at("unpaired")
  for side in ["before", "after"] {
    insist(unpaired.at(side).at("other_wind").int() == 31 * 96, "the unpaired quarter hours")
  }
}

fn is_refused(post: fn() fails error.Error) -> Bool {
  post() catch e { return e.code == "409" }
  false
}

// Posts one level for each of `count` quarter hours.
fn Study.post_quarters(self, site: Str, from: Int, count: Int) {
  body = json.object()
    .put("start", at(from))
    .put("seconds_each", quarter)
    .put("levels", List.filled(count, 60))
  _ = @api.post("/studies/{@id}/sites/{site}/levels", :json(body.finish()))
}

fn Study.used_seconds(self, site: Str, from: Int) -> Int {
  path: Url = "/studies/{@id}/sites/{site}/summary?from={at(from)}&to={at(from + day)}"
  @api.get_json<json.Tree>(path).at("seconds").at("used").int()
}

// The surveys hold 64 days of levels and 62 of conditions. Each may have 732 in all.
const later = first_survey + 400 * day
const beyond = later + 700 * day

// Fills the reference to one quarter hour short of its limit, and then tries the limit itself.
fn Study.check_limit_on_levels(self, yard: Str) {
  for days in 0..666 by 2 { @post_levels("reference", later + days * day, 60) }
  @post_quarters("reference", later + 666 * day, 2 * 96 - 1)

  insist(is_refused(() => @post_quarters("reference", beyond, 2)), "the limit on levels")
  insist(@used_seconds("reference", beyond) == 0, "what a refused post saved")
  @post_quarters("reference", beyond, 1)
  insist(is_refused(() => @post_quarters("reference", beyond + quarter, 1)), "the limit on levels")
  insist(@used_seconds("reference", beyond) == quarter, "the last levels that fit")

  // A full site still takes a repeat, and doesn't hold up another.
  @post_quarters("reference", beyond, 1)
  @post_quarters(yard, beyond, 2)
}

// Lists the sites after `check_limit_on_levels`, which leaves the reference with two years of them.
fn Study.check_last_levels(self, yards: [Text]) {
  asked = Clock.monotonic()
  sites = @api.get_json<json.Tree>("/studies/{@id}/sites").at("sites")
  insist(Clock.monotonic() - asked < 1s, "the time that the list of sites took")

  for index in 0..=yards.size {
    (end, seconds, level) = if index == 0 {
      (beyond + 2 * quarter, quarter, 60.0)
    } else if index < yards.size {
      (second_survey + 32 * day, 1, 101.01)
    } else {
      (beyond + quarter, quarter, 60.0)
    }

    last = sites.item(index).at("last_level")
    insist(last.at("from").text() == at(end - seconds), "the start of a last level")
    insist(last.at("to").text() == at(end), "the end of a last level")
    insist(last.at("level").float() == level, "a last level")
  }
}

fn Study.delete_levels(self, site: Str, from: Int, seconds: Int) {
  path: Url = "/studies/{@id}/sites/{site}/levels?from={at(from)}&to={at(from + seconds)}"
  _ = @api.request(path, web.Request { method: "DELETE" })
}

// Makes room at the reference, which `check_limit_on_levels` left full.
fn Study.check_deleting_levels(self) {
  next = beyond + day
  insist(is_refused(() => @post_quarters("reference", next, 96)), "the limit on levels")
  @delete_levels("reference", later, day)
  @post_quarters("reference", next, 96)

  // This empties no quarter hour, since each keeps a second.
  @delete_levels("reference", later + day + 1, 2 * quarter - 2)
  insist(is_refused(() => @post_quarters("reference", next + day, 1)), "the room after deleting")

  @delete_levels("reference", first_survey + 1, 31 * day)
  for (days, used) in [(0, 1), (15, 0), (30, 0), (31, day - 1)] {
    insist(@used_seconds("reference", first_survey + days * day) == used, "what was deleted")
  }
}

// `route` is "weather" or "traffic", which `post` reports for some seconds from a time.
fn Study.check_limit_on(self, route: Str, post: fn(Int, Int) fails error.Error) {
  for days in 0..670 by 10 { post(later + days * day, 10 * day) }
  insist(is_refused(() => post(beyond, quarter)), "the limit on {route}")

  // A report can still be corrected, and removing one makes room for just one.
  post(later, quarter)
  path: Url = "/studies/{@id}/{route}?from={at(later)}&to={at(later + quarter)}"
  _ = @api.request(path, web.Request { method: "DELETE" })
  insist(is_refused(() => post(beyond, 2 * quarter)), "the limit on {route}")
  post(beyond + 2 * quarter, quarter)
}

fn main() {
  var server = start()
  study = Study.create()
  yards = study.fill_surveys(24)

  _ = exec.stop(server, :kill, 0s)
  server = start()
  study.check_largest_replies(yards)
  study.check_unpaired(yards[0])

  study.check_limit_on_levels(yards[0])
  study.check_last_levels(yards)
  study.check_deleting_levels()
  study.check_limit_on("weather", (from, seconds) => study.post_weather(from, seconds))
  study.check_limit_on("traffic", (from, seconds) => study.post_traffic(from, seconds))
  insist(exec.stop(server, :term, 10s) is :exited(0), "how the server stopped")
}
