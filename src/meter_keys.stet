// The routes that give a site's meter its key. A key can only post that site's levels.
import server/account
import server/api_keys
import server/http { Request, Response, SignedIn }
import server/members
import server/saved_state { Tx }
import server/verbs { Verbs }
import ./access
import ./state { database, State }

pub fn add_routes(edit router: http.Router<Text>) {
  router.write("DELETE /studies/:study/sites/:site/key", revoke)
  router.with(members.slow, group => group.write("POST /studies/:study/sites/:site/key", issue))
}

// Ends the site's earlier key, if it has one. A key outlasts the session that issues it, so this
// needs the password unless the engineer has just logged in.
fn issue(caller: SignedIn<Text>, request: Request, study: Str, site: Str) -> Response {
  meter = access.meter_id(study, site)
  password = account.password_if_sent(request)
  api_keys.create(
    request,
    caller,
    password,
    "meter",
    database,
    password_grace: 10m,
    (state, tx, key) => keep_only(state, edit tx, study, site, key.id),
    rights: :team(meter),
  )
}

// Ends each of the site's keys but the new one. If this fails, the new one isn't saved either.
pub fn keep_only(state: State, edit tx: Tx, study: Str, site: Str, key_id: Str) -> Response {
  check_manages(state, tx.user_id, study, site)
  meter = access.meter_id(study, site)
  for earlier in api_keys.list(tx.members, :team(meter)) {
    if earlier.id != key_id { api_keys.revoke(edit tx, :team(meter), earlier.id) }
  }

  http.json(201, "\{}")
}

fn revoke(caller: SignedIn<Text>, request: Request, study: Str, site: Str) -> Response {
  database.write(request, caller, (state, tx) => end_keys(state, edit tx, study, site))
}

pub fn end_keys(state: State, edit tx: Tx, study: Str, site: Str) -> Response {
  check_manages(state, tx.user_id, study, site)
  api_keys.revoke_team_keys(edit tx, access.meter_id(study, site))
  http.empty(204)
}

fn check_manages(state: State, member: Str, study: Str, site: Str) {
  access.permit(state, member, study, :manage).check_site(state, site)
}
