// The routes for weather and traffic. Each is kept by the quarter hour, and a later report replaces
// an earlier one, apart from its rain.
import json { Json }
import time { Timestamp }
import server/http { Request, Response, SignedIn }
import server/private_rows { Private }
import server/saved_state { Tx }
import server/verbs { Verbs }
import ./access
import ./conditions { Bearing, Flow, Percent, Traffic, Weather, WindSpeed }
import ./spans { quarter, Period, Time }
import ./state { database, State }

pub fn add_routes(edit router: http.Router<Text>) {
  router.read("GET /studies/:study/conditions", list)
  router.write("POST /studies/:study/weather", post_weather)
  router.write("POST /studies/:study/traffic", post_traffic)
  router.write("DELETE /studies/:study/weather", remove_weather)
  router.write("DELETE /studies/:study/traffic", remove_traffic)
}

// Returns the start of each quarter hour in a period that a caller sent.
fn quarters(from: Timestamp, to: Timestamp) -> List<Time> {
  spans.read_quarters(from, to).pieces(quarter).map(piece => piece.from)
}

pub data NewWeather is Json {
  from: Timestamp,
  to: Timestamp,
  wind_speed: WindSpeed,
  wind_from: Bearing,
  rain: Bool,
}

fn post_weather(caller: SignedIn<Text>, request: Request, study: Str, new: NewWeather) -> Response {
  database.write(request, caller, (state, tx) => save_weather(edit state, tx, study, new))
}

pub fn save_weather(edit state: State, tx: Tx, study: Str, new: NewWeather) -> Response {
  permit = access.permit(state, tx.user_id, study, :record)
  id = permit.study_id
  for start in quarters(new.from, new.to) {
    invariant every time: Time {
      if has_rain(old state, id, time) { has_rain(state, id, time) }
    }

    // A report of the whole day's wind mustn't clear a shower.
    has_rained = state.weather.get((id, start)) is some(row) and permit.open(row).rain
    weather = Weather {
      wind_speed: new.wind_speed,
      wind_from: new.wind_from,
      rain: new.rain or has_rained,
    }

    state.weather.put((id, start), Private(id, weather))
  }

  http.empty(204)
}

spec fn has_rain(state: State, study: Str, start: Time) -> Bool {
  state.weather.row((study, start))?.read(private_rows.read_as(study))?.rain == true
}

pub data NewTraffic is Json {
  from: Timestamp,
  to: Timestamp,
  vehicles_per_hour: Flow,
  truck_percent: Percent,
}

fn post_traffic(caller: SignedIn<Text>, request: Request, study: Str, new: NewTraffic) -> Response {
  database.write(request, caller, (state, tx) => save_traffic(edit state, tx, study, new))
}

pub fn save_traffic(edit state: State, tx: Tx, study: Str, new: NewTraffic) -> Response {
  traffic = Traffic { vehicles_per_hour: new.vehicles_per_hour, truck_percent: new.truck_percent }
  id = access.permit(state, tx.user_id, study, :record).study_id
  for start in quarters(new.from, new.to) { state.traffic.put((id, start), Private(id, traffic)) }
  http.empty(204)
}

fn remove_weather(
  caller: SignedIn<Text>,
  request: Request,
  study: Str,
  period: Period,
) -> Response {
  database.write(request, caller, (state, tx) => erase_weather(edit state, tx, study, period))
}

pub fn erase_weather(edit state: State, tx: Tx, study: Str, period: Period) -> Response {
  id = access.permit(state, tx.user_id, study, :record).study_id
  for start in quarters(period.from, period.to) { state.weather.remove((id, start)) }
  http.empty(204)
}

fn remove_traffic(
  caller: SignedIn<Text>,
  request: Request,
  study: Str,
  period: Period,
) -> Response {
  database.write(request, caller, (state, tx) => erase_traffic(edit state, tx, study, period))
}

pub fn erase_traffic(edit state: State, tx: Tx, study: Str, period: Period) -> Response {
  id = access.permit(state, tx.user_id, study, :record).study_id
  for start in quarters(period.from, period.to) { state.traffic.remove((id, start)) }
  http.empty(204)
}

data QuarterNotes { from: Timestamp, weather: Weather?, traffic: Traffic? }
QuarterNotes is Json { writes_null = true }
pub data NotesList is Json { quarters: List<QuarterNotes> }

fn list(caller: SignedIn<Text>, request: Request, study: Str, period: Period) -> NotesList {
  database.read(request, state => notes_for(state, caller.id, study, period))
}

pub fn notes_for(state: State, member: Str, study: Str, period: Period) -> NotesList {
  permit = access.permit(state, member, study, :see_measurements)
  notes = quarters(period.from, period.to).map(start => QuarterNotes {
    from: spans.timestamp(start),
    weather: state.weather.get((permit.study_id, start)).map(row => permit.open(row)),
    traffic: state.traffic.get((permit.study_id, start)).map(row => permit.open(row)),
  })

  NotesList { quarters: notes }
}
