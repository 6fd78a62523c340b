// Proves what each route tells someone who may not use it, and what a resident's replies depend on.
// Nothing calls this code. Each handler only passes its caller and its inputs to a function that's
// named here, so put any new logic in that function.
import error
import ./disturbances
import ./field_notes
import ./people
import ./results
import ./sites
import ./spans { Period }
import ./state { GuestRole, Role, State }
import ./studies
import ./summaries { Dates }

// Each route that reads a study, with its inputs.
pub type Read =
  | study
  | sites
  | reductions
  | pairs(site: Text)
  | summary(site: Text, period: Period)
  | days(site: Text, dates: Dates)
  | conditions(Period)
  | disturbances(cursor: Text)
  | people

// This and `least_to_read` are README.md's table of routes. They don't use access.stet, or a
// mistake there would change the rule along with the code.
table rank(role: Role) -> Int {
  :resident   => 1
  :designer   => 2
  :technician => 3
  :engineer   => 4
}

fn least_to_read(route: Read) -> Role {
  match route {
    :study | :sites | :reductions => :resident
    :pairs(_) | :summary(_, _) | :days(_, _) | :conditions(_) | :disturbances(_) => :designer
    :people => :engineer
  }
}

// The refusal that's due, if any. It's made from nothing but the caller's own role.
fn refusal_for(state: State, member: Str, study: Str, least: Role) -> error.Error? {
  saved = state.studies.get(study) else return error.not_found()
  if saved.engineer == member { return none }

  role = state.roles.get((study, member)) else return error.not_found()
  if rank(role) >= rank(least) { return none }

  error.forbidden("your role doesn't allow that", code: "role")
}

fn run_read(state: State, member: Str, study: Str, route: Read) {
  match route {
    :study => _ = studies.study_for(state, member, study)
    :sites => _ = sites.sites_for(state, member, study)
    :reductions => _ = results.reductions_for(state, member, study)
    :pairs(site) => _ = results.pairs_for(state, member, study, site)
    :summary(site, period) => _ = summaries.summary_for(state, member, study, site, period)
    :days(site, dates) => _ = summaries.days_for(state, member, study, site, dates)
    :conditions(period) => _ = field_notes.notes_for(state, member, study, period)
    :disturbances(cursor) => _ = disturbances.page_for(state, member, study, cursor)
    :people => _ = people.roles_for(state, member, study)
  }
}

// Whatever is saved and whatever they ask, a stranger gets the 404 that a made-up study does, and
// too low a role gets one and the same 403.
pub fn refused_reads_tell_nothing(
  state: State,
  member: Str,
  study: Str,
  route: Read,
) -> ProofOnly<Bool> fails nothing {
  claim result

  due = refusal_for(state, member, study, least_to_read(route)) else return proof_only(true)
  run_read(state, member, study, route) catch refusal { return proof_only(identical(refusal, due)) }
  proof_only(false)
}

type Outcome<T> = replied(T) | refused(error.Error)

fn outcome<T>(reply: fn() -> T fails error.Error) -> Outcome<T> {
  :replied(reply() catch refusal { return :refused(refusal) })
}

// Apart from the reductions, these are all the replies that a resident gets. None depends on any
// level, field note or disturbance, and those about a study don't depend on who else is in it.
pub fn settings_tell_nothing_more(
  edit state: State,
  member: Str,
  study: Str,
  take other: State,
  someone: Text,
  role: GuestRole?,
) -> ProofOnly<Bool> fails nothing {
  claim result

  if someone == member { return proof_only(true) }

  listed = outcome(() => studies.studies_for(state, member))
  shown = outcome(() => studies.study_for(state, member, study))
  named = outcome(() => sites.sites_for(state, member, study))

  state = State {
    ..other,
    studies: copy state.studies,
    roles: copy state.roles,
    sites: copy state.sites,
  }

  listed_again = outcome(() => studies.studies_for(state, member))

  if role is some(new) {
    state.roles.put((study, someone), new)
  } else {
    state.roles.remove((study, someone))
  }

  shown_again = outcome(() => studies.study_for(state, member, study))
  named_again = outcome(() => sites.sites_for(state, member, study))
  proof_only(
    identical(listed, listed_again)
      and identical(shown, shown_again)
      and identical(named, named_again)
  )
}
