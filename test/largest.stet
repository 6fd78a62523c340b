// Fills a study on the built server to its limits, kills the server, and asks for the largest
// reports. That takes about 200 MB of disk.
import error
import exec
import json
import settings
import time
import web

const day = 86_400

// Midnight in UTC on 2022-01-01, and 200 days later.
const first_survey = 1_640_995_200
const second_survey = first_survey + 200 * day

// Starts the server, and waits until it says that it's ready.
fn start() -> exec.Child {
  program = settings.program("PROGRAM") else panic("PROGRAM isn't set")
  options = exec.Start { output: :pipe, overrides: exec.any_environment() }
  :started(server) = exec.start(program, options) else panic("the server didn't start")
  if Exec.stream(server, :output)?.next() is none { panic("the server didn't start") }
  server
}

fn at(seconds: Int) -> Text { time.format(Moment.from_seconds(seconds)) }

fn period(from: Int, days: Int) -> json.Writer {
  json.object().put("from", at(from)).put("to", at(from + days * day))
}

data Study { api: web.Client, id: Text }

fn Study.create() -> Study {
  url = settings.url("URL") else panic("URL isn't set")
  var api = web.Client { site: web.site(url), timeout: 90s }
  joined = api.post_json<json.Tree>("/join", `{"name":"ann","password":"a long password"}`)
  api.auth = web.bearer_from_secret(joined.at("token").text(), url)
  created = api.post_json<json.Tree>("/studies", `{"name":"Elm Street","time_zone":"UTC"}`)
  Study { api, id: created.at("id").text() }
}

// Posts two days of one-second levels, which take turns to be `low` and 10 dB more.
fn Study.post_levels(self, site: Str, from: Int, low: Int) {
  levels = "{low}.01,{low + 10}.01,".repeat(day).trim_suffix(",")
  body = "\{\"start\":\"{at(from)}\",\"seconds_each\":1,\"levels\":[{levels}]}"
  _ = @api.post("/studies/{@id}/sites/{site}/levels", :bytes("application/json", copy body.bytes))
}

fn Study.post_weather(self, from: Int, days: Int) {
  body = period(from, days).put("wind_speed", 2).put("wind_from", 90).put("rain", false)
  _ = @api.post("/studies/{@id}/weather", :json(body.finish()))
}

fn Study.post_traffic(self, from: Int, days: Int) {
  body = period(from, days).put("vehicles_per_hour", 4_000).put("truck_percent", 10)
  _ = @api.post("/studies/{@id}/traffic", :json(body.finish()))
}

// Fills two surveys of 31 days, in which the road falls by 2 dB and each yard by 9. Returns the
// yards.
fn Study.fill_surveys(self, yard_count: Int) -> List<Text> {
  var yards = List<Text>()
  for _ in 0..yard_count {
    yards.push(
      @api.post_json<json.Tree>("/studies/{@id}/sites", `{"name":"A yard"}`).at("id").text()
    )
  }

  for (from, road, yard_level) in [(first_survey, 110, 100), (second_survey, 108, 91)] {
    @post_weather(from, 31)
    @post_traffic(from, 31)
    for days in 0..32 by 2 {
      @post_levels("reference", from + days * day, road)
      for yard in yards { @post_levels(yard, from + days * day, yard_level) }
    }
  }

  surveys = json
    .object()
    .object("before", period(first_survey, 31))
    .object("after", period(second_survey, 31))
  _ = @api.request("/studies/{@id}/surveys", web.Request {
    method: "PUT",
    body: :json(surveys.finish()),
  })

  yards
}

fn insist(holds: Bool, what: Str) {
  if not holds { fail error.other("wrong: {what}") }
}

// Asks each route for as much as it allows, after `fill_surveys`.
fn Study.check_reports(self, yards: [Text]) {
  results = @api.get_json<json.Tree>("/studies/{@id}/reductions")
  for index in 0..yards.size {
    result = results.at("yards").item(index)
    insist(result.at("pairs").int() == 31 * 96, "the number of pairs")
    insist(result.at("effect").at("reduction").float() == 7.0, "the reduction")
  }

  (yard, from) = (yards[0], at(first_survey))
  pairs = @api.get_json<json.Tree>("/studies/{@id}/sites/{yard}/pairs")
  insist(pairs.at("pairs").item(31 * 96 - 1).at("reduction").float() == 7.0, "the last pair")

  year = @api.get_json<json.Tree>(
    "/studies/{@id}/sites/{yard}/summary?from={from}&to={at(first_survey + 366 * day)}"
  )
  insist(year.at("seconds").at("used").int() == 64 * day, "the used seconds")
  insist(year.at("seconds").at("missing").int() == 302 * day, "the missing seconds")

  month =
    @api.get_json<json.Tree>("/studies/{@id}/sites/{yard}/days?first=2022-01-01&last=2022-01-31")
  insist(month.at("total").at("night").at("average").float() == 107.41, "the nights' average")

  notes = @api.get_json<json.Tree>(
    "/studies/{@id}/conditions?from={from}&to={at(first_survey + 31 * day)}"
  )
  insist(
    notes.at("quarters").item(31 * 96 - 1).at("weather").at("wind_from").int() == 90,
    "the wind",
  )
}

fn is_refused(post: fn() fails error.Error) -> Bool {
  post() catch e { return e.code == "409" }
  false
}

fn main() {
  var server = start()
  study = Study.create()
  yards = study.fill_surveys(24)

  _ = exec.stop(server, :kill, 0s)
  server = start()
  study.check_reports(yards)

  // The surveys hold 64 days of levels and 62 of conditions. Each may have 732 in all.
  later = first_survey + 400 * day
  for days in 0..668 by 2 { study.post_levels("reference", later + days * day, 60) }
  for days in 0..670 by 10 {
    study.post_weather(later + days * day, 10)
    study.post_traffic(later + days * day, 10)
  }

  beyond = later + 700 * day
  insist(is_refused(() => study.post_levels("reference", beyond, 60)), "the limit on levels")
  insist(is_refused(() => study.post_weather(beyond, 1)), "the limit on weather")
  insist(is_refused(() => study.post_traffic(beyond, 1)), "the limit on traffic")
  insist(exec.stop(server, :term, 10s) is :exited(0), "how the server stopped")
}
