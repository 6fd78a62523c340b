// The stored data, and the rules that every change to it has to pass.
part rules

import tzdata
import zone { Zone }
import server/private_rows { Private }
import server/saved_state { Tx }
import server/store
import ./conditions { Traffic, Weather }
import ./goal { Goal, Wall }
import ./history
import ./recording { Recording }
import ./results { YardResult }
import ./spans { Span, Time }

pub type Name = Text where 1 <= it.size <= 200

// The times to compare. The wall was built between them.
pub data Surveys { before: Span, after: Span } where before.to <= after.from

pub spec fn Surveys.is_in_quarters(self) -> Bool {
  @before.is_in_quarters() and @after.is_in_quarters()
}

// The measurements for one wall. `engineer` is the member who created it, and `time_zone` is an
// IANA name, which says when its days and nights begin.
pub data Study {
  engineer: Text,
  name: Name,
  time_zone: Text,
  surveys: Surveys? = none,
  goal: Goal? = none,
}

pub fn Study.clocks(self) -> Zone {
  tzdata.load(@time_zone) else panic("it was checked when the study was made")
}

pub data StudyIndexes { engineer: store.Index<Text> }

pub StudyIndexes is store.Indexes<Text, Study> {
  fn add_keys(edit self, _id: Text, study: Study) { @engineer.add(study.engineer) }
}

pub type Role = engineer | technician | designer | resident

// A role that the engineer can give to someone else.
pub type GuestRole = Role where it is not :engineer

pub data RoleIndexes { member: store.Index<Text> }

pub RoleIndexes is store.Indexes<(Text, Text), GuestRole> {
  fn add_keys(edit self, key: (Text, Text), _role: GuestRole) { @member.add(key.1) }
}

// A place where a meter stands.
pub data Site { name: Name }

// The id of the site that the wall doesn't shield. Each study has one, and its other sites are
// yards.
pub const reference: Str = "reference"

// A noise that isn't the road's. It spoils the levels at one site, or at all if `site` is none.
pub data Disturbance { span: Span, site: Text?, cause: Name }

// The reductions as they stood when the engineer published them, and the surveys that they're from.
// `turn` puts the requests to publish in order.
pub data Report {
  turn: Text,
  published: Moment,
  surveys: Surveys,
  yards: List<YardResult>,
  goal: Goal? = none,
  wall: Wall? = none,
}

// A table of what technicians report.
pub type Notes<K: store.SavedKey, V: store.Row + Copy + Owned> =
  store.Table<(Text, K), Private<V>, store.OnDisk>

// Every key is or begins with a study's id, and that study owns each Private row.
pub type State {
  pub studies: store.Table<Text, Study, store.InMemory, StudyIndexes> = store.Table(),
  pub roles: store.Table<(Text, Text), GuestRole, store.InMemory, RoleIndexes> = store.Table(),
  pub sites: store.Table<(Text, Text), Private<Site>> = store.Table(),

  // By study, site and the start of a quarter hour.
  pub recordings: store.Table<(Text, Text, Time), Private<Recording>, store.OnDisk> = store.Table(),

  pub disturbances: Notes<Text, Disturbance> = store.Table(),

  // By study and the start of a quarter hour.
  pub weather: Notes<Time, Weather> = store.Table(),
  pub traffic: Notes<Time, Traffic> = store.Table(),

  // Each study's last report.
  pub reports: store.Table<Text, Private<Report>> = store.Table(),
}

pub State is store.Tables

pub const database = saved_state.Database<State>.new()

// Returns none if there's no such study, or the member has no part in it.
pub fn State.role(self, member: Str, study_id: Str) -> Role? {
  study = try @studies.get(study_id)
  if study.engineer == member { return :engineer }
  try @roles.get((study_id, member))
}

pub State is saved_state.Stored {
  keeps_members = true

  fn rules(before: State, after: State, edit tx: Tx) {
    // A new table won't compile until it's listed here. Give it its rules in rules.stet.
    State {
      studies: _,
      roles: _,
      sites: _,
      recordings: _,
      disturbances: _,
      weather: _,
      traffic: _,
      reports: _,
    } = after

    check_studies(before, after, edit tx)
    check_people(before, after, edit tx)
    check_sites(before, after, edit tx)
    check_levels(before, after, edit tx)
    check_field_notes(before, after, edit tx)
    check_reports(before, after, edit tx)

    if not tx.skips_proof {
      // A saved level and its interval stay as they are until the engineer deletes all of it.
      proved require history.keeps_or_deletes_intervals(before, after, tx.user_id)

      // The proofs about results rely on this: each saved interval has one level and lasts an hour
      // at most, and surveys go by whole quarter hours.
      proved require if history.is_valid(before) { history.is_valid(after) }
    }
  }
}
