// The stored data, and the rules that every change to it has to pass.
import tzdata
import zone { Zone }
import server/private_rows { Private }
import server/saved_state { Tx }
import server/store
import ./conditions { Traffic, Weather }
import ./goal { Goal, Wall }
import ./history
import ./recording { Recording }
import ./results { YardResult }
import ./spans { Span, Time }

pub type Name = Text where 1 <= it.size <= 200

// The times to compare. The wall was built between them.
pub data Surveys { before: Span, after: Span } where before.to <= after.from

pub spec fn Surveys.is_in_quarters(self) -> Bool {
  @before.is_in_quarters() and @after.is_in_quarters()
}

// The measurements for one wall. `engineer` is the member who created it, and `time_zone` is an
// IANA name, which says when its days and nights begin.
pub data Study {
  engineer: Text,
  name: Name,
  time_zone: Text,
  surveys: Surveys? = none,
  goal: Goal? = none,
}

pub fn Study.clocks(self) -> Zone {
  tzdata.load(@time_zone) else panic("it was checked when the study was made")
}

pub data StudyIndexes { engineer: store.Index<Text> }

pub StudyIndexes is store.Indexes<Text, Study> {
  fn add_keys(edit self, _id: Text, study: Study) { @engineer.add(study.engineer) }
}

pub type Role = engineer | technician | designer | resident

// A role that the engineer can give to someone else.
pub type GuestRole = Role where it is not :engineer

pub data RoleIndexes { member: store.Index<Text> }

pub RoleIndexes is store.Indexes<(Text, Text), GuestRole> {
  fn add_keys(edit self, key: (Text, Text), _role: GuestRole) { @member.add(key.1) }
}

// A place where a meter stands.
pub data Site { name: Name }

// The id of the site that the wall doesn't shield. Each study has one, and its other sites are
// yards.
pub const reference: Str = "reference"

// A noise that isn't the road's. It spoils the levels at one site, or at all if `site` is none.
pub data Disturbance { span: Span, site: Text?, cause: Name }

// The reductions as they stood when the engineer published them, and the surveys that they're from.
// `turn` puts the requests to publish in order.
pub data Report {
  turn: Text,
  published: Moment,
  surveys: Surveys,
  yards: List<YardResult>,
  goal: Goal? = none,
  wall: Wall? = none,
}

// A table of what technicians report.
pub type Notes<K: store.SavedKey, V: store.Row + Copy + Owned> =
  store.Table<(Text, K), Private<V>, store.OnDisk>

// Every key is or begins with a study's id, and that study owns each Private row.
pub type State {
  pub studies: store.Table<Text, Study, store.InMemory, StudyIndexes> = store.Table(),
  pub roles: store.Table<(Text, Text), GuestRole, store.InMemory, RoleIndexes> = store.Table(),
  pub sites: store.Table<(Text, Text), Private<Site>> = store.Table(),

  // By study, site and the start of a quarter hour.
  pub recordings: store.Table<(Text, Text, Time), Private<Recording>, store.OnDisk> = store.Table(),

  pub disturbances: Notes<Text, Disturbance> = store.Table(),

  // By study and the start of a quarter hour.
  pub weather: Notes<Time, Weather> = store.Table(),
  pub traffic: Notes<Time, Traffic> = store.Table(),

  // Each study's last report.
  pub reports: store.Table<Text, Private<Report>> = store.Table(),
}

pub State is store.Tables

pub const database = saved_state.Database<State>.new()

// Returns none if there's no such study, or the member has no part in it.
pub fn State.role(self, member: Str, study_id: Str) -> Role? {
  study = try @studies.get(study_id)
  if study.engineer == member { return :engineer }
  try @roles.get((study_id, member))
}

// Whether `member` may record in each study whose notes changed, and that study owns each new row.
fn is_by_crew<K: store.SavedKey, V: store.Row + Copy + Owned + Equal>(
  state: State,
  member: Str,
  before: Notes<K, V>,
  after: Notes<K, V>,
) -> Bool {
  after.all_changes(before, ((id, _), _, row) => {
    state.role(member, id) is some(:engineer | :technician) and (row is none or row?.owner == id)
  })
}

fn is_within<K: store.SavedKey, V: store.Row + Copy + Owned + Equal>(
  limit: Int,
  before: Notes<K, V>,
  after: Notes<K, V>,
) -> Bool {
  after.all_changes(before, ((id, _), _, _) => after.count_under(id) <= limit)
}

// Two years' worth.
const max_quarters = 2 * 366 * 96

pub State is saved_state.Stored {
  keeps_members = true

  fn rules(before: State, after: State, edit tx: Tx) {
    // A new table won't compile until it's listed here.
    State { studies, roles, sites, recordings, disturbances, weather, traffic, reports } = after

    by_engineer = studies.all_old_rows(before.studies, study => study.engineer == tx.user_id)
      and studies.all_new_values(before.studies, study => study.engineer, id => id == tx.user_id)
    kept_studies = tx.keeps_rule("only its engineer changes a study", by_engineer)
    proved require kept_studies

    tx.guard_rule(
      "an engineer has at most 200 studies",
      studies.count_by(it => it.engineer, tx.user_id) <= 200,
      message: "You have too many studies.",
    )

    invited =
      roles.all_changes(before.roles, ((id, _), _, _) => before.role(tx.user_id, id) == :engineer)
    kept_people = tx.keeps_rule("only its engineer lets people into a study", invited)
    proved require kept_people

    tx.guard_rule(
      "a study has at most 2,000 people",
      roles.all_changes(before.roles, ((id, _), _, _) => roles.count_under(id) <= 2_000),
      message: "The study has too many people.",
    )

    sites_added = sites.all_changes(before.sites, ((id, _), old_site, new_site) => {
      old_site is none and new_site?.owner == id and after.role(tx.user_id, id) == :engineer
    })

    kept_sites =
      tx.keeps_rule("only its engineer adds a site to a study, and it stays there", sites_added)
    proved require kept_sites

    tx.guard_rule(
      "a study has at most 24 yards",
      sites.all_changes(before.sites, ((id, _), _, _) => sites.count_under(id) <= 1 + 24),
      message: "The study has too many yards.",
    )

    levels_kept = recordings.all_changes(before.recordings, ((id, site, _), old_row, new_row) => {
      reader = private_rows.read_as(id)
      may_remove = before.role(tx.user_id, id) == :engineer
      if new_row is none { return may_remove }

      recording = new_row?.read(reader) else return false
      sites.has((id, site))
        and (old_row?.read(reader) is not some(earlier)
          or recording.keeps(earlier)
          or (may_remove and earlier.keeps(recording)))
    })

    kept_levels = tx.keeps_rule(
      "a level is saved at a real site and never changed, and only the engineer removes it",
      levels_kept,
    )
    proved require kept_levels

    tx.guard_rule(
      "a site has at most two years of levels",
      recordings.all_changes(before.recordings, ((id, site, _), _, _) => {
        recordings.count_under((id, site)) <= max_quarters
      }),
      message: "The site has too many levels.",
    )

    by_crew = is_by_crew(before, tx.user_id, before.disturbances, disturbances)
      and is_by_crew(before, tx.user_id, before.weather, weather)
      and is_by_crew(before, tx.user_id, before.traffic, traffic)
    kept_notes =
      tx.keeps_rule("only its engineer and technicians change a study's field notes", by_crew)
    proved require kept_notes

    rain_stays = weather.all_changes(before.weather, ((id, _), old_row, new_row) => {
      reader = private_rows.read_as(id)
      old_row?.read(reader)?.rain != true or new_row is none or new_row?.read(reader)?.rain == true
    })

    kept_rain = tx.keeps_rule("reported rain stays until its weather is deleted", rain_stays)
    proved require kept_rain

    tx.guard_rule(
      "a study has at most 10,000 disturbances",
      is_within(10_000, before.disturbances, disturbances),
      message: "The study has too many disturbances.",
    )

    tx.guard_rule(
      "a study has at most two years of weather, and of traffic",
      is_within(max_quarters, before.weather, weather)
        and is_within(max_quarters, before.traffic, traffic),
      message: "The study has too many reports of weather or traffic.",
    )

    by_publisher = reports.all_changes(before.reports, (id, _, report) => {
      report?.owner == id and before.role(tx.user_id, id) == :engineer
    })

    kept_reports = tx.keeps_rule(
      "only its engineer replaces a study's report, and it's never removed",
      by_publisher,
    )
    proved require kept_reports

    if not tx.skips_proof {
      // A saved level and its interval stay as they are until the engineer deletes all of it.
      proved require history.keeps_or_deletes_intervals(before, after, tx.user_id)

      // The proofs about results rely on this: each saved interval has one level and lasts an hour
      // at most, and surveys go by whole quarter hours.
      proved require if history.is_valid(before) { history.is_valid(after) }
    }
  }
}
