// The routes that set up a study.
import error
import json { Json }
import tzdata
import server/http { Created, Reply, Request, Response, SignedIn }
import server/private_rows { Private }
import server/saved_state { Tx }
import server/verbs { Verbs }
import ./access { Permit }
import ./goal { Goal }
import ./spans { Period, Span }
import ./state { database, Name, reference, Role, Site, State, Study, Surveys }

pub fn add_routes(edit router: http.Router<Text>) {
  router.write("POST /studies", create)
  router.read("GET /studies", list)
  router.read("GET /studies/:study", show)
  router.write("PUT /studies/:study/surveys", set_surveys)
  router.write("PUT /studies/:study/goal", set_goal)
}

data NewStudy is Json { name: Name, time_zone: Text }
pub data SurveyPeriods is Json { before: Period, after: Period }

pub data StudyReply {
  id: Text,
  name: Text,
  time_zone: Text,
  role: Role,
  surveys: SurveyPeriods?,
  goal: Goal?,
}

StudyReply is Json { writes_null = true }
pub data Studies is Json { studies: List<StudyReply> }

fn period_of(span: Span) -> Period {
  Period { from: spans.timestamp(span.from), to: spans.timestamp(span.to) }
}

pub fn periods_of(surveys: Surveys) -> SurveyPeriods {
  SurveyPeriods { before: period_of(surveys.before), after: period_of(surveys.after) }
}

fn reply_for(permit: Permit) -> StudyReply {
  study = permit.study
  StudyReply {
    id: permit.study_id,
    name: study.name,
    time_zone: study.time_zone,
    role: permit.role,
    surveys: study.surveys.map(periods_of),
    goal: study.goal,
  }
}

fn create(caller: SignedIn<Text>, request: Request, new: NewStudy) -> Response {
  _ = error.check_field("time_zone", tzdata.load(new.time_zone), "must be an IANA time zone")
  database.write(request, caller, (state, tx) => {
    id = tx.new_id()
    study = Study { engineer: tx.user_id, name: new.name, time_zone: new.time_zone }
    state.studies.insert(id, study)
    state.sites.insert((id, reference), Private(id, Site { name: "Reference" }))
    Created(reply_for(access.permit(state, tx.user_id, id, :manage))).respond()
  })
}

fn list(caller: SignedIn<Text>, request: Request) -> Studies {
  database.read(request, state => studies_for(state, caller.id))
}

pub fn studies_for(state: State, member: Str) -> Studies {
  own = state.studies.all_with_key(it => it.engineer, member).keys()
  joined = state.roles.all_with_key(it => it.member, member).keys().map(((id, _)) => id)
  permits = (own + joined).map(id => access.permit_for_anyone_in(state, member, id))
  Studies { studies: permits.map(reply_for) }
}

fn show(caller: SignedIn<Text>, request: Request, study: Str) -> StudyReply {
  database.read(request, state => study_for(state, caller.id, study))
}

pub fn study_for(state: State, member: Str, study: Str) -> StudyReply {
  reply_for(access.permit_for_anyone_in(state, member, study))
}

fn set_surveys(
  caller: SignedIn<Text>,
  request: Request,
  study: Str,
  sent: SurveyPeriods,
) -> Response {
  database.write(request, caller, (state, tx) => save_surveys(edit state, tx, study, sent))
}

pub fn save_surveys(edit state: State, tx: Tx, study: Str, sent: SurveyPeriods) -> Response {
  permit = access.permit(state, tx.user_id, study, :manage)
  before = spans.read_quarters(sent.before.from, sent.before.to)
  after = spans.read_quarters(sent.after.from, sent.after.to)
  error.check(
    before.to <= after.from,
    "the first survey has to end before the second begins",
    code: "bad_period",
  )

  state.studies.put(permit.study_id, Study { ..permit.study, surveys: Surveys { before, after } })
  http.empty(204)
}

fn set_goal(caller: SignedIn<Text>, request: Request, study: Str, goal: Goal) -> Response {
  database.write(request, caller, (state, tx) => save_goal(edit state, tx, study, goal))
}

pub fn save_goal(edit state: State, tx: Tx, study: Str, goal: Goal) -> Response {
  permit = access.permit(state, tx.user_id, study, :manage)
  are_yards = goal.homes.all((id, _) => id != reference and state.sites.has((permit.study_id, id)))
  error.check(are_yards, "`homes` may only name this study's yards", code: "not_a_yard")

  state.studies.put(permit.study_id, Study { ..permit.study, goal })
  http.json_of(200, goal)
}
