// The rules for each table, which `State.rules` checks on every change. A `keeps_rule` is also
// proved of every route, and a `guard_rule` here is a quota, which gives 409.
part of state

// Two years' worth.
const max_quarters = 2 * 366 * 96

fn check_studies(before: State, after: State, edit tx: Tx) {
  studies = after.studies
  by_engineer = studies.all_old_rows(before.studies, study => study.engineer == tx.user_id)
    and studies.all_new_values(before.studies, study => study.engineer, id => id == tx.user_id)
  kept_studies = tx.keeps_rule("only its engineer changes a study", by_engineer)
  proved require kept_studies

  tx.guard_rule(
    "an engineer has at most 200 studies",
    studies.count_by(it => it.engineer, tx.user_id) <= 200,
    message: "You have too many studies.",
  )
}

fn check_people(before: State, after: State, edit tx: Tx) {
  roles = after.roles
  invited =
    roles.all_changes(before.roles, ((id, _), _, _) => before.role(tx.user_id, id) == :engineer)
  kept_people = tx.keeps_rule("only its engineer lets people into a study", invited)
  proved require kept_people

  tx.guard_rule(
    "a study has at most 2,000 people",
    roles.all_changes(before.roles, ((id, _), _, _) => roles.count_under(id) <= 2_000),
    message: "The study has too many people.",
  )
}

fn check_sites(before: State, after: State, edit tx: Tx) {
  sites = after.sites
  sites_added = sites.all_changes(before.sites, ((id, _), old_site, new_site) => {
    old_site is none and new_site?.owner == id and after.role(tx.user_id, id) == :engineer
  })

  kept_sites =
    tx.keeps_rule("only its engineer adds a site to a study, and it stays there", sites_added)
  proved require kept_sites

  tx.guard_rule(
    "a study has at most 24 yards",
    sites.all_changes(before.sites, ((id, _), _, _) => sites.count_under(id) <= 1 + 24),
    message: "The study has too many yards.",
  )
}

fn check_levels(before: State, after: State, edit tx: Tx) {
  recordings = after.recordings
  levels_kept = recordings.all_changes(before.recordings, ((id, site, _), old_row, new_row) => {
    is_engineer = before.role(tx.user_id, id) == :engineer
    if new_row is none { return is_engineer }
    if not after.sites.has((id, site)) { return false }

    reader = private_rows.read_as(id)
    later = new_row?.read(reader) else return false   // It has to belong to the study in its key.
    earlier = old_row?.read(reader) else return true  // A new row has no levels to lose.
    later.only_adds_to(earlier) or (is_engineer and later.only_removes_from(earlier))
  })

  kept_levels = tx.keeps_rule(
    "a level is saved at a real site and never changed, and only the engineer removes it",
    levels_kept,
  )
  proved require kept_levels

  tx.guard_rule(
    "a site has at most two years of levels",
    recordings.all_changes(before.recordings, ((id, site, _), _, _) => {
      recordings.count_under((id, site)) <= max_quarters
    }),
    message: "The site has too many levels.",
  )
}

fn check_field_notes(before: State, after: State, edit tx: Tx) {
  State { disturbances, weather, traffic, .. } = after
  by_crew = is_by_crew(before, tx.user_id, before.disturbances, disturbances)
    and is_by_crew(before, tx.user_id, before.weather, weather)
    and is_by_crew(before, tx.user_id, before.traffic, traffic)
  kept_notes =
    tx.keeps_rule("only its engineer and technicians change a study's field notes", by_crew)
  proved require kept_notes

  rain_stays = weather.all_changes(before.weather, ((id, _), old_row, new_row) => {
    reader = private_rows.read_as(id)
    old_row?.read(reader)?.rain != true or new_row is none or new_row?.read(reader)?.rain == true
  })

  kept_rain = tx.keeps_rule("reported rain stays until its weather is deleted", rain_stays)
  proved require kept_rain

  tx.guard_rule(
    "a study has at most 10,000 disturbances",
    is_within(10_000, before.disturbances, disturbances),
    message: "The study has too many disturbances.",
  )

  tx.guard_rule(
    "a study has at most two years of weather, and of traffic",
    is_within(max_quarters, before.weather, weather)
      and is_within(max_quarters, before.traffic, traffic),
    message: "The study has too many reports of weather or traffic.",
  )
}

// Whether `member` may record in each study whose notes changed, and that study owns each new row.
fn is_by_crew<K: store.SavedKey, V: store.Row + Copy + Owned + Equal>(
  state: State,
  member: Str,
  before: Notes<K, V>,
  after: Notes<K, V>,
) -> Bool {
  after.all_changes(before, ((id, _), _, row) => {
    state.role(member, id) is some(:engineer | :technician) and (row is none or row?.owner == id)
  })
}

fn is_within<K: store.SavedKey, V: store.Row + Copy + Owned + Equal>(
  limit: Int,
  before: Notes<K, V>,
  after: Notes<K, V>,
) -> Bool {
  after.all_changes(before, ((id, _), _, _) => after.count_under(id) <= limit)
}

fn check_reports(before: State, after: State, edit tx: Tx) {
  by_publisher = after.reports.all_changes(before.reports, (id, _, report) => {
    report?.owner == id and before.role(tx.user_id, id) == :engineer
  })

  kept_reports = tx.keeps_rule(
    "only its engineer replaces a study's report, and it's never removed",
    by_publisher,
  )
  proved require kept_reports
}
