// The routes for a study's sites, which are its reference point and its yards.
import json { Json }
import time { Timestamp }
import server/http { Created, Reply, Request, Response, SignedIn }
import server/private_rows { Private }
import server/saved_state { Tx }
import server/verbs { Verbs }
import ./access { Permit }
import ./site_log
import ./sound { Level }
import ./spans
import ./state { database, Name, Site, State }

pub fn add_routes(edit router: http.Router<Text>) {
  router.read("GET /studies/:study/sites", list)
  router.write("POST /studies/:study/sites", add_yard)
}

pub data NamedSite is Json { id: Text, name: Text }

// Returns the study's yards in the order that they were added, and then its reference point.
pub fn all(state: State, permit: Permit) -> List<NamedSite> {
  rows = state.sites.all().under(permit.study_id).to_list()
  rows.map((((_, id), stored)) => NamedSite { id, name: permit.open(stored).name })
}

pub data LastLevel { from: Timestamp, to: Timestamp, level: Level }

// `last_level` is null if the site has no levels, and is left out if the caller may not see them.
pub data ListedSite { id: Text, name: Text, last_level: LastLevel?? }
pub data Sites is Json { sites: List<ListedSite> }

fn last_level_at(state: State, permit: Permit, site_id: Str) -> LastLevel? {
  (span, level) = try site_log.last_level(state, permit, site_id)
  LastLevel { from: spans.timestamp(span.from), to: spans.timestamp(span.to), level }
}

fn listed(state: State, permit: Permit, site: NamedSite) -> ListedSite {
  is_shown = permit.allows(:see_measurements)
  last_level = if is_shown { some(last_level_at(state, permit, site.id)) } else { none }
  ListedSite { id: site.id, name: site.name, last_level }
}

fn list(caller: SignedIn<Text>, request: Request, study: Str) -> Sites {
  database.read(request, state => sites_for(state, caller.id, study))
}

pub fn sites_for(state: State, member: Str, study: Str) -> Sites {
  permit = access.permit_for_anyone_in(state, member, study)
  Sites { sites: all(state, permit).map(site => listed(state, permit, site)) }
}

pub data NewYard is Json { name: Name }

fn add_yard(caller: SignedIn<Text>, request: Request, study: Str, new: NewYard) -> Response {
  database.write(request, caller, (state, tx) => save_yard(edit state, edit tx, study, new))
}

pub fn save_yard(edit state: State, edit tx: Tx, study: Str, new: NewYard) -> Response {
  permit = access.permit(state, tx.user_id, study, :manage)
  id = tx.new_id()
  state.sites.insert((permit.study_id, id), Private(permit.study_id, Site { name: new.name }))
  Created(NamedSite { id, name: new.name }).respond()
}
