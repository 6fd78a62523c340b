// The routes for a study's sites, which are its reference point and its yards.
import json { Json }
import time { Timestamp }
import server/http { Created, Reply, Request, Response, SignedIn }
import server/private_rows { Private }
import server/saved_state { Tx }
import server/verbs { Verbs }
import ./access { Permit }
import ./history
import ./site_log
import ./sound { Level }
import ./spans
import ./state { database, Name, Site, State }

pub fn add_routes(edit router: http.Router<Text>) {
  router.read("GET /studies/:study/sites", list)
  router.write("POST /studies/:study/sites", add_yard)
}

pub data NamedSite is Json { id: Text, name: Text }

// Returns the study's yards in the order that they were added, and then its reference point.
pub fn all(state: State, permit: Permit) -> List<NamedSite> {
  rows = state.sites.all().under(permit.study_id).to_list()
  rows.map((((_, id), stored)) => NamedSite { id, name: permit.open(stored).name })
}

pub data LastLevel { from: Timestamp, to: Timestamp, level: Level }

// `last_level` is null if the site has no levels, and is left out if the caller may not see them.
pub data ListedSite { id: Text, name: Text, last_level: LastLevel?? }
pub data Sites is Json { sites: List<ListedSite> }

// Whether `shown` was saved for the site with that start and end, and no saved level ends later. It
// may be none only if the site has no levels.
spec fn is_last_level(shown: LastLevel?, state: State, study: Str, site: Str) -> Bool {
  last = shown else return history.is_silent_from(state, study, site, 0)
  (from, to) = (last.from.to_parts().0, last.to.to_parts().0)
  history.is_interval(state, study, site, from, to, last.level)
    and history.is_silent_from(state, study, site, to)
}

fn last_level_at(state: State, permit: Permit, site_id: Str) -> LastLevel? {
  claim if history.is_valid(state) { is_last_level(result, state, permit.study_id, site_id) }

  (span, level) = try site_log.last_level(state, permit, site_id)
  LastLevel { from: spans.timestamp(span.from), to: spans.timestamp(span.to), level }
}

fn with_last_levels(state: State, permit: Permit, sites: [NamedSite]) -> List<ListedSite> {
  claim identical(result.map(site => NamedSite { id: site.id, name: site.name }), sites)
  claim if history.is_valid(state) {
    every site in result {
      site.last_level is some(shown) and is_last_level(shown, state, permit.study_id, site.id)
    }
  }

  sites.map(site => ListedSite {
    id: site.id,
    name: site.name,
    last_level: some(last_level_at(state, permit, site.id)),
  })
}

fn without_last_levels(sites: [NamedSite]) -> List<ListedSite> {
  sites.map(site => ListedSite { id: site.id, name: site.name, last_level: none })
}

fn list(caller: SignedIn<Text>, request: Request, study: Str) -> Sites {
  database.read(request, state => sites_for(state, caller.id, study))
}

pub fn sites_for(state: State, member: Str, study: Str) -> Sites {
  claim if succeeds and history.is_valid(state) {
    every site in result.sites {
      match site.last_level {
        none => state.role(member, study) == :resident
        some(shown) => is_last_level(shown, state, study, site.id)
      }
    }
  }

  permit = access.permit_for_anyone_in(state, member, study)
  named = all(state, permit)
  if not permit.allows(:see_measurements) { return Sites { sites: without_last_levels(named) } }

  Sites { sites: with_last_levels(state, permit, named) }
}

pub data NewYard is Json { name: Name }

fn add_yard(caller: SignedIn<Text>, request: Request, study: Str, new: NewYard) -> Response {
  database.write(request, caller, (state, tx) => save_yard(edit state, edit tx, study, new))
}

pub fn save_yard(edit state: State, edit tx: Tx, study: Str, new: NewYard) -> Response {
  permit = access.permit(state, tx.user_id, study, :manage)
  id = tx.new_id()
  state.sites.insert((permit.study_id, id), Private(permit.study_id, Site { name: new.name }))
  Created(NamedSite { id, name: new.name }).respond()
}
