// Proves what each route tells someone who may not use it, and what a resident's replies depend on.
// Nothing calls this code. Each handler only passes its caller and its inputs to a function that's
// named here, so put any new logic in that function.
import error
import server/saved_state { Tx }
import ./deleting
import ./disturbances { NewDisturbance }
import ./field_notes { NewTraffic, NewWeather }
import ./goal { Goal }
import ./history
import ./meter_keys
import ./pair_list
import ./people { NewPerson }
import ./posting { Series }
import ./reports { Draft }
import ./results
import ./sites { ListedSite, NewYard }
import ./spans { Period }
import ./state { GuestRole, Role, State }
import ./studies { SurveyPeriods }
import ./summaries { Dates }

// main.stet claims that these are all of the routes that name a study. Give a new one a case in
// `Read` or `Write`, and a row in the table below that.
pub spec fn covers(route: Str) -> Bool { is_read(route) or is_write(route) }

// Each route that reads a study, with its inputs. Publishing reads a `draft` between two changes.
pub type Read =
  | study
  | sites
  | report
  | draft
  | reductions
  | pairs(site: Text)
  | summary(site: Text, period: Period)
  | days(site: Text, dates: Dates)
  | conditions(Period)
  | disturbances(cursor: Text)
  | people

// The route of each case of `Read`, in the same order.
table is_read(route: Str) -> Bool {
  "GET /studies/:study"                     => true  // study
  "GET /studies/:study/sites"               => true  // sites
  "GET /studies/:study/report"              => true  // report
  "POST /studies/:study/report"             => true  // draft
  "GET /studies/:study/reductions"          => true  // reductions
  "GET /studies/:study/sites/:site/pairs"   => true  // pairs
  "GET /studies/:study/sites/:site/summary" => true  // summary
  "GET /studies/:study/sites/:site/days"    => true  // days
  "GET /studies/:study/conditions"          => true  // conditions
  "GET /studies/:study/disturbances"        => true  // disturbances
  "GET /studies/:study/people"              => true  // people
  else                                      => false
}

// Each route that changes a study. `meter` is the owner of the caller's key, if they used one.
pub type Write =
  | post_levels(meter: Text?, site: Text, series: Series)
  | remove_levels(site: Text, period: Period)
  | post_weather(NewWeather)
  | post_traffic(NewTraffic)
  | remove_weather(Period)
  | remove_traffic(Period)
  | add_disturbance(NewDisturbance)
  | remove_disturbance(id: Text)
  | add_yard(NewYard)
  | set_surveys(SurveyPeriods)
  | set_goal(Goal)
  | begin_publishing
  | publish(turn: Text, draft: Draft)
  | issue_key(site: Text, key_id: Text)
  | revoke_key(site: Text)
  | set_role(NewPerson)
  | remove_person(id: Text)

// The route of each case of `Write`, in the same order.
table is_write(route: Str) -> Bool {
  "POST /studies/:study/sites/:site/levels"   => true         // post_levels
  "DELETE /studies/:study/sites/:site/levels" => true         // remove_levels
  "POST /studies/:study/weather"              => true         // post_weather
  "POST /studies/:study/traffic"              => true         // post_traffic
  "DELETE /studies/:study/weather"            => true         // remove_weather
  "DELETE /studies/:study/traffic"            => true         // remove_traffic
  "POST /studies/:study/disturbances"         => true         // add_disturbance
  "DELETE /studies/:study/disturbances/:disturbance" => true  // remove_disturbance
  "POST /studies/:study/sites"                => true         // add_yard
  "PUT /studies/:study/surveys"               => true         // set_surveys
  "PUT /studies/:study/goal"                  => true         // set_goal
  "POST /studies/:study/report"               => true         // begin_publishing, publish
  "POST /studies/:study/sites/:site/key"      => true         // issue_key
  "DELETE /studies/:study/sites/:site/key"    => true         // revoke_key
  "POST /studies/:study/people"               => true         // set_role
  "DELETE /studies/:study/people/:member"     => true         // remove_person
  else                                        => false
}

// This and the next two are README.md's table of routes. They don't use access.stet, or a
// mistake there would change the rule along with the code.
table rank(role: Role) -> Int {
  :resident   => 1
  :designer   => 2
  :technician => 3
  :engineer   => 4
}

fn least_to_read(route: Read) -> Role {
  match route {
    :study | :sites | :report => :resident
    :reductions | :pairs(_) | :summary(_, _) | :days(_, _) => :designer
    :conditions(_) | :disturbances(_) => :designer
    :people | :draft => :engineer
  }
}

fn least_to_write(route: Write) -> Role {
  match route {
    :post_levels(_, _, _) | :add_disturbance(_) | :remove_disturbance(_) => :technician
    :post_weather(_) | :post_traffic(_) | :remove_weather(_) | :remove_traffic(_) => :technician
    :add_yard(_) | :set_surveys(_) | :set_goal(_) | :issue_key(_, _) | :revoke_key(_) => :engineer
    :set_role(_) | :remove_person(_) | :begin_publishing | :publish(_, _) => :engineer
    :remove_levels(_, _) => :engineer
  }
}

// The refusal that's due, if any. It's made from nothing but the caller's own role.
fn refusal_for(state: State, member: Str, study: Str, least: Role) -> error.Error? {
  saved = state.studies.get(study) else return error.not_found()
  if saved.engineer == member { return none }

  role = state.roles.get((study, member)) else return error.not_found()
  if rank(role) >= rank(least) { return none }

  error.forbidden("your role doesn't allow that", code: "role")
}

type Answer =
  | study(studies.StudyReply)
  | sites(sites.Sites)
  | report(reports.ReportReply)
  | draft(Draft)
  | reductions(results.Results)
  | pairs(pair_list.Pairs)
  | summary(summaries.SummaryReply)
  | days(summaries.DaysReply)
  | conditions(field_notes.NotesList)
  | disturbances(disturbances.Disturbances)
  | people(List<((Text, Text), GuestRole)>)

fn run_read(state: State, member: Str, study: Str, route: Read) -> Answer {
  match route {
    :study => :study(studies.study_for(state, member, study))
    :sites => :sites(sites.sites_for(state, member, study))
    :report => :report(reports.report_for(state, member, study))
    :draft => :draft(reports.draft_for(state, member, study))
    :reductions => :reductions(results.reductions_for(state, member, study))
    :pairs(site) => :pairs(pair_list.pairs_for(state, member, study, site))
    :summary(site, period) => :summary(summaries.summary_for(state, member, study, site, period))
    :days(site, dates) => :days(summaries.days_for(state, member, study, site, dates))
    :conditions(period) => :conditions(field_notes.notes_for(state, member, study, period))
    :disturbances(cursor) => :disturbances(disturbances.page_for(state, member, study, cursor))
    :people => :people(people.roles_for(state, member, study))
  }
}

// Whatever is saved and whatever they ask, a stranger gets the 404 that a made-up study does, and
// too low a role gets one and the same 403.
pub fn refused_reads_tell_nothing(
  state: State,
  member: Str,
  study: Str,
  route: Read,
) -> ProofOnly<Bool> fails nothing {
  claim result

  due = refusal_for(state, member, study, least_to_read(route)) else return proof_only(true)
  _ = run_read(state, member, study, route) catch refusal {
    return proof_only(identical(refusal, due))
  }

  proof_only(false)
}

fn run_write(edit state: State, edit tx: Tx, study: Str, route: Write) {
  // Only publishing changes a report.
  claim route is :publish(_, _) or identical(state.reports, (old state).reports)

  // And only the route that deletes levels takes one away, even for the engineer.
  claim if succeeds and route is not :remove_levels(_, _) {
    history.keeps_intervals(old state, state)
  }

  _ = match route {
    :post_levels(meter, site, series) =>
      posting.save_post(edit state, tx, meter, study, site, series)
    :remove_levels(site, period) => deleting.delete_if_engineer(edit state, tx, study, site, period)
    :post_weather(new) => field_notes.save_weather(edit state, tx, study, new)
    :post_traffic(new) => field_notes.save_traffic(edit state, tx, study, new)
    :remove_weather(period) => field_notes.erase_weather(edit state, tx, study, period)
    :remove_traffic(period) => field_notes.erase_traffic(edit state, tx, study, period)
    :add_disturbance(new) => disturbances.save(edit state, edit tx, study, new)
    :remove_disturbance(id) => disturbances.erase(edit state, tx, study, id)
    :add_yard(new) => sites.save_yard(edit state, edit tx, study, new)
    :set_surveys(sent) => studies.save_surveys(edit state, tx, study, sent)
    :set_goal(goal) => studies.save_goal(edit state, tx, study, goal)
    :begin_publishing => {
      _ = reports.take_turn(state, edit tx, study)
      return
    }
    :publish(turn, draft) => reports.save(edit state, tx, study, turn, draft)
    :issue_key(site, key_id) => meter_keys.keep_only(state, edit tx, study, site, key_id)
    :revoke_key(site) => meter_keys.end_keys(state, edit tx, study, site)
    :set_role(new) => people.save_role(edit state, edit tx, study, new)
    :remove_person(id) => people.erase_role(edit state, edit tx, study, id)
  }
}

// The same goes for a change, and the store discards one that's refused. A key is let in only to
// post its own site's levels.
pub fn refused_writes_tell_nothing(
  edit state: State,
  edit tx: Tx,
  study: Str,
  route: Write,
) -> ProofOnly<Bool> fails nothing {
  claim result

  if route is :post_levels(some(meter), site, _) and meter == "{study}/{site}" {
    return proof_only(true)
  }

  due = refusal_for(state, tx.user_id, study, least_to_write(route)) else return proof_only(true)
  run_write(edit state, edit tx, study, route) catch refusal {
    return proof_only(identical(refusal, due))
  }

  proof_only(false)
}

type Outcome<T> = replied(T) | refused(error.Error)

fn outcome<T>(reply: fn() -> T fails error.Error) -> Outcome<T> {
  :replied(reply() catch refusal { return :refused(refusal) })
}

// Whichever route a resident reads, they're told the same whatever levels, weather, traffic and
// disturbances have been saved since the last report. This doesn't go by the table of roles, so it
// covers a mistake there too.
pub fn residents_see_no_measurements(
  edit state: State,
  member: Str,
  study: Str,
  route: Read,
  take other: State,
) -> ProofOnly<Bool> fails nothing {
  claim result

  if refusal_for(state, member, study, :designer) is none { return proof_only(true) }

  told = outcome(() => run_read(state, member, study, route))
  state.recordings = copy other.recordings
  state.weather = copy other.weather
  state.traffic = copy other.traffic
  state.disturbances = copy other.disturbances
  told_again = outcome(() => run_read(state, member, study, route))
  proof_only(identical(told, told_again))
}

// What a member is told of how a study is set up, which is its settings and its sites. With the
// report and the list of studies, that's every reply that a resident gets.
data Setup { settings: Outcome<studies.StudyReply>, sites: Outcome<List<ListedSite>> }

// This leaves out the last levels of anyone who may see them, but has all of a resident's list.
fn setup_told_to(state: State, member: Str, study: Str) -> Setup {
  sees_levels = refusal_for(state, member, study, :designer) is none
  Setup {
    settings: outcome(() => studies.study_for(state, member, study)),
    sites: outcome(() => {
      listed = sites.sites_for(state, member, study).sites
      if sees_levels { listed.map(site => ListedSite { ..site, last_level: none }) } else { listed }
    }),
  }
}

// `residents_see_no_measurements` is only about residents and strangers, and leaves the report as
// it is. This adds that for every role, the setup and the list of studies depend on no measurement
// and no report.
pub fn setup_shows_no_measurements(
  edit state: State,
  member: Str,
  study: Str,
  take other: State,
) -> ProofOnly<Bool> fails nothing {
  claim result

  told = setup_told_to(state, member, study)
  listed = outcome(() => studies.studies_for(state, member))
  state = State {
    ..other,
    studies: copy state.studies,
    roles: copy state.roles,
    sites: copy state.sites,
  }

  told_again = setup_told_to(state, member, study)
  listed_again = outcome(() => studies.studies_for(state, member))
  proof_only(identical(told, told_again) and identical(listed, listed_again))
}

// And this adds that the setup doesn't depend on who else is in the study.
pub fn setup_shows_nobody_else(
  edit state: State,
  member: Str,
  study: Str,
  someone: Text,
  role: GuestRole?,
) -> ProofOnly<Bool> fails nothing {
  claim result

  if someone == member { return proof_only(true) }

  told = setup_told_to(state, member, study)
  if role is some(new) {
    state.roles.put((study, someone), new)
  } else {
    state.roles.remove((study, someone))
  }

  told_again = setup_told_to(state, member, study)
  proof_only(identical(told, told_again))
}
