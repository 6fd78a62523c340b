// The routes for disturbances, such as lawn mowers. The levels stay saved, so removing a
// disturbance brings them back into the results.
import error
import json { Json }
import time { Timestamp }
import server/http { Created, Reply, Request, Response, SignedIn }
import server/private_rows { Private }
import server/saved_state { Tx }
import server/verbs { Verbs }
import ./access
import ./spans
import ./state { database, Disturbance, Name, State }

pub fn add_routes(edit router: http.Router<Text>) {
  router.read("GET /studies/:study/disturbances", list)
  router.write("POST /studies/:study/disturbances", add)
  router.write("DELETE /studies/:study/disturbances/:disturbance", remove)
}

pub data NewDisturbance is Json { from: Timestamp, to: Timestamp, site: Text?, cause: Name }

data DisturbanceReply { id: Text, from: Timestamp, to: Timestamp, site: Text?, cause: Text }
pub data Disturbances { disturbances: List<DisturbanceReply>, next: Text? }
DisturbanceReply is Json { writes_null = true }
Disturbances is Json { writes_null = true }

fn reply_for(id: Str, disturbance: Disturbance) -> DisturbanceReply {
  DisturbanceReply {
    id,
    from: spans.timestamp(disturbance.span.from),
    to: spans.timestamp(disturbance.span.to),
    site: disturbance.site,
    cause: disturbance.cause,
  }
}

data Wanted is http.Query { cursor: Text = "" }

fn list(caller: SignedIn<Text>, request: Request, study: Str, wanted: Wanted) -> Disturbances {
  database.read(request, state => page_for(state, caller.id, study, wanted.cursor))
}

pub fn page_for(state: State, member: Str, study: Str, cursor: Str) -> Disturbances {
  permit = access.permit(state, member, study, :see_measurements)
  rows = state.disturbances.all().under(permit.study_id)
  page = rows.page(cursor, 200, ((_, id), stored) => reply_for(id, permit.open(stored)))
  Disturbances { disturbances: page.items, next: page.next }
}

fn add(caller: SignedIn<Text>, request: Request, study: Str, new: NewDisturbance) -> Response {
  database.write(request, caller, (state, tx) => save(edit state, edit tx, study, new))
}

pub fn save(edit state: State, edit tx: Tx, study: Str, new: NewDisturbance) -> Response {
  permit = access.permit(state, tx.user_id, study, :record)
  if new.site is some(site) { permit.check_site(state, site) }

  span = spans.read(new.from, new.to, max_days: 366)
  (id, disturbance) = (tx.new_id(), Disturbance { span, site: new.site, cause: new.cause })
  state.disturbances.insert((permit.study_id, id), Private(permit.study_id, disturbance))
  Created(reply_for(id, disturbance)).respond()
}

fn remove(caller: SignedIn<Text>, request: Request, study: Str, disturbance: Str) -> Response {
  database.write(request, caller, (state, tx) => erase(edit state, tx, study, disturbance))
}

pub fn erase(edit state: State, tx: Tx, study: Str, disturbance: Str) -> Response {
  permit = access.permit(state, tx.user_id, study, :record)
  if not state.disturbances.has((permit.study_id, disturbance)) { fail error.not_found() }
  state.disturbances.remove((permit.study_id, disturbance))
  http.empty(204)
}
