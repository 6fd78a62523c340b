// These tests break each rule in `State.rules` on purpose. The routes never do, so nothing else
// would notice if a rule were weakened or removed.

import ./recording { Reading }
import ./sound { Level }

const anns_study = Study { engineer: "ann", name: "Elm Street", time_zone: "UTC" }

// Returns whether the rules let `user_id` make this edit, in a State where Ann has the study "elm",
// Tess is its technician and Dee is its designer. It has a level at 0, rain at 900 and a report.
fn is_allowed(user_id: Str, make_edit: fn(edit State)) -> Bool {
  var before = State {}
  before.studies.put("elm", anns_study)
  before.roles.put(("elm", "tess"), :technician)
  before.roles.put(("elm", "dee"), :designer)
  add_site(edit before, reference)
  record(edit before, reference, 0, [60])
  before.weather.put(("elm", 900), Private("elm", drizzle))
  publish(edit before, 0)
  var after = copy before, tx = saved_state.fake_tx(user_id, Moment.epoch())
  make_edit(edit after)
  saved_state.run_rules(before, after, edit tx)
  tx.broken_rule is none
}

fn add_site(edit state: State, id: Str) {
  state.sites.put(("elm", id), Private("elm", Site { name: "A site" }))
}

fn record(edit state: State, site: Str, start: Time, heard: [Level?]) {
  readings = heard.map(it => it.map(level => Reading { level, continues: false }))
  recording = Recording {}.merged(0, readings) else panic("it was empty")
  state.recordings.put(("elm", site, start), Private("elm", recording))
}

test "only its engineer changes a study" {
  expect is_allowed("ann", state => state.studies.put("elm", Study { ..anns_study, name: "Oak" }))
  expect not is_allowed("bo", state => state.studies.remove("elm"))
  expect not is_allowed("bo", state => state.studies.put("oak", anns_study))
  expect not is_allowed("bo", state => {
    state.studies.put("elm", Study { ..anns_study, engineer: "bo" })
  })
}

test "an engineer has at most 200 studies" {
  expect is_allowed("ann", state => for i in 1..200 { state.studies.put("{i}", anns_study) })
  expect not is_allowed("ann", state => for i in 1..201 { state.studies.put("{i}", anns_study) })
}

test "only its engineer lets people into a study" {
  expect is_allowed("ann", state => state.roles.put(("elm", "bo"), :resident))
  expect not is_allowed(each("bo", "tess"), state => state.roles.put(("elm", "bo"), :resident))
}

test "a study has at most 2,000 people" {
  size = each(2_000, 2_001)  // Tess and Dee are the first two.
  allowed =
    is_allowed("ann", state => for i in 2..size { state.roles.put(("elm", "{i}"), :resident) })
  expect allowed == (size == 2_000)
}

test "only its engineer adds a site to a study, and it stays there" {
  expect is_allowed("ann", state => add_site(edit state, "yard"))
  expect not is_allowed("tess", state => add_site(edit state, "yard"))
  expect not is_allowed("ann", state => state.sites.remove(("elm", reference)))
  expect not is_allowed("ann", state => {
    state.sites.put(("elm", "yard"), Private("oak", Site { name: "A site" }))
  })
}

test "a study has at most 24 yards" {
  expect is_allowed("ann", state => for i in 0..24 { add_site(edit state, "{i}") })
  expect not is_allowed("ann", state => for i in 0..25 { add_site(edit state, "{i}") })
}

test "a level is saved at a real site and never changed, and only the engineer removes it" {
  expect is_allowed("tess", state => record(edit state, reference, 0, [60, 61]))

  member = each("ann", "tess", "dee", "bo", "")
  expect not is_allowed(member, state => record(edit state, reference, 0, [59, 61]))
  expect not is_allowed(member, state => record(edit state, reference, 0, [none, 61]))
  expect not is_allowed(member, state => record(edit state, "nowhere", 0, [60]))

  is_engineer = member == "ann"
  expect is_allowed(member, state => record(edit state, reference, 0, [none])) == is_engineer
  expect is_allowed(member, state => state.recordings.remove(("elm", reference, 0))) == is_engineer
}

const calm = Weather { wind_speed: 0, wind_from: 0, rain: false }
const drizzle = Weather { ..calm, rain: true }
const busy = Traffic { vehicles_per_hour: 4_000, truck_percent: 10 }

fn disturb(edit state: State, id: Str, owner: Str = "elm") {
  mower = Disturbance { span: Span { from: 0, to: 60 }, site: none, cause: "mower" }
  state.disturbances.put(("elm", id), Private(owner, mower))
}

test "only its engineer and technicians change a study's field notes" {
  member = each("ann", "tess", "dee", "bo")
  is_crew = member is "ann" | "tess"
  expect is_allowed(member, state => disturb(edit state, "1")) == is_crew
  expect is_allowed(member, state => state.weather.put(("elm", 0), Private("elm", calm))) == is_crew
  expect is_allowed(member, state => state.traffic.put(("elm", 0), Private("elm", busy))) == is_crew
  expect not is_allowed(member, state => disturb(edit state, "1", owner: "oak"))
}

test "reported rain stays until its weather is deleted" {
  rain = each(true, false)
  windy = Private("elm", Weather { wind_speed: 3, wind_from: 90, rain })
  expect is_allowed("tess", state => state.weather.put(("elm", 900), windy)) == rain
  expect is_allowed("tess", state => state.weather.remove(("elm", 900)))
}

test "a study has at most 10,000 disturbances" {
  expect is_allowed("tess", state => for i in 0..10_000 { disturb(edit state, "{i}") })
  expect not is_allowed("tess", state => for i in 0..10_001 { disturb(edit state, "{i}") })
}

const surveys = Surveys { before: Span { from: 0, to: 900 }, after: Span { from: 900, to: 1_800 } }

fn publish(edit state: State, seconds: Int, owner: Str = "elm") {
  report = Report { turn: "{seconds}", published: Moment.from_seconds(seconds), surveys, yards: [] }
  state.reports.put("elm", Private(owner, report))
}

test "only its engineer replaces a study's report, and it's never removed" {
  member = each("ann", "tess", "dee", "bo")
  expect is_allowed(member, state => publish(edit state, 1)) == (member == "ann")
  expect not is_allowed(member, state => publish(edit state, 1, owner: "oak"))
  expect not is_allowed(member, state => state.reports.remove("elm"))
}

// 732 days of 96.
const two_years_of_quarters = 70_272

test "a study has at most two years of weather, and of traffic" {
  set_time_limit(120s)
  size = each(two_years_of_quarters, two_years_of_quarters + 1)
  fits = size == two_years_of_quarters
  expect fits == is_allowed("tess", state => {
    for i in 0..size { state.weather.put(("elm", 900 * i), Private("elm", drizzle)) }
  })

  expect fits == is_allowed("tess", state => {
    for i in 0..size { state.traffic.put(("elm", 900 * i), Private("elm", busy)) }
  })
}

// Two years of levels are too large to hold here, so test/largest.stet tries that limit.
