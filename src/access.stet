// Who may do what. A handler reaches a study only through a Permit from this module.
import error
import server/private_rows { Private, Reader }
import ./recording { Recording }
import ./state { Role, State, Study }

pub type Action = see_study | see_measurements | record | manage

table may(role: Role, action: Action) -> Bool {
  :engineer   | _                            => true
  _           | :see_study                   => true
  :technician | :see_measurements or :record => true
  :designer   | :see_measurements            => true
  _           | _                            => false
}

// Leave to work on one study. Only this module can make one, and it can't be saved, so each read or
// change looks the caller up afresh.
pub check Permit {
  pub readonly study_id: Text,
  pub readonly study: Study,
  pub readonly role: Role,
  reader: Reader,
} where reader.owner == study_id

// A stranger gets 404, as if the study didn't exist, and the wrong role gets 403.
pub fn permit(state: State, member: Str, study_id: Str, action: Action) -> Permit {
  proved require action is not :see_study
  claim if succeeds { result.role is not :resident }

  admit(state, member, study_id, action)
}

// The only permit that a resident can get. main.stet lists the functions that may ask for one.
pub fn permit_for_anyone_in(state: State, member: Str, study_id: Str) -> Permit {
  admit(state, member, study_id, :see_study)
}

fn admit(state: State, member: Str, study_id: Str, action: Action) -> Permit {
  claim succeeds == (state.role(member, study_id) is some(held) and may(held, action))
  claim if succeeds {
    result.study_id == study_id and result.reader.owner == study_id
  }

  claim if succeeds { state.studies.row(study_id) == result.study }

  role = error.found(state.role(member, study_id))
  if not may(role, action) {
    fail error.forbidden("your role doesn't allow that", code: "role")
  }

  study = error.found(state.studies.get(study_id))
  Permit { study_id, study, role, reader: private_rows.read_as(study_id) }
}

pub fn Permit.allows(self, action: Action) -> Bool { may(@role, action) }

pub fn Permit.open<T>(self, stored: Private<T>) -> read T {
  stored.read(@reader) else panic("a row belongs to the study in its key")
}

// Fails with 404 unless the study has this site.
pub fn Permit.check_site(self, state: State, site_id: Str) {
  if not state.sites.has((@study_id, site_id)) { fail error.not_found() }
}

// Leave to read one site's levels, which either kind of permit can give.
pub check SiteReader { pub readonly study_id: Text, pub readonly site_id: Text, reader: Reader }
  where reader.owner == study_id

pub fn SiteReader.open(self, stored: Private<Recording>) -> read Recording {
  stored.read(@reader) else panic("a row belongs to the study in its key")
}

pub fn Permit.reader_at(self, site_id: Str) -> SiteReader {
  SiteReader { study_id: @study_id, site_id, reader: @reader }
}

// Leave to add or remove levels at one site.
pub check SitePermit { pub readonly study_id: Text, pub readonly site_id: Text, reader: Reader }
  where reader.owner == study_id

// The owner of a site's key. The ids of real studies and sites have no slash, so no two share one.
pub fn meter_id(study_id: Str, site_id: Str) -> Text { "{study_id}/{site_id}" }

// Levels come from the site's own meter, or from a person who uploads its log. `meter` is the owner
// of the caller's key, if they used one.
pub fn permit_to_post(
  state: State,
  member: Str,
  meter: Str?,
  study_id: Str,
  site_id: Str,
) -> SitePermit {
  claim if succeeds {
    result.study_id == study_id and result.site_id == site_id and result.reader.owner == study_id
  }

  claim if succeeds {
    meter == meter_id(study_id, site_id)
      or state.role(member, study_id) is some(:engineer | :technician)
  }

  if meter != meter_id(study_id, site_id) { _ = permit(state, member, study_id, :record) }
  if not state.sites.has((study_id, site_id)) { fail error.not_found() }
  SitePermit { study_id, site_id, reader: private_rows.read_as(study_id) }
}

pub fn permit_to_remove(state: State, member: Str, study_id: Str, site_id: Str) -> SitePermit {
  claim if succeeds {
    result.study_id == study_id and result.site_id == site_id and result.reader.owner == study_id
  }

  claim if succeeds {
    state.role(member, study_id) == :engineer and state.sites.row((study_id, site_id)) is not none
  }

  granted = permit(state, member, study_id, :manage)
  granted.check_site(state, site_id)
  SitePermit { study_id, site_id, reader: granted.reader }
}

pub fn SitePermit.site_reader(self) -> SiteReader {
  SiteReader { study_id: @study_id, site_id: @site_id, reader: @reader }
}
