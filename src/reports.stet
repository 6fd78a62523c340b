// The routes for a study's report, which is all that its residents see of the measurements. If they
// saw the reductions move as levels arrive, they could work out when a neighbor's yard is loud.
import error
import json { Json }
import time { Timestamp }
import server/http { Request, Response, SignedIn }
import server/private_rows { Private }
import server/saved_state { Tx }
import server/verbs { Verbs }
import ./access
import ./goal { Goal, Wall }
import ./history
import ./request_limits
import ./results { Results, YardResult }
import ./spans
import ./state { database, Report, State, Surveys }
import ./studies { SurveyPeriods }
import ./survey

pub fn add_routes(edit router: http.Router<Text>) {
  router.read("GET /studies/:study/report", show)
  router.with(
    request_limits.long_read,
    group => group.write("POST /studies/:study/report", publish),
  )
}

pub data ReportReply {
  published: Timestamp,
  surveys: SurveyPeriods,
  yards: List<YardResult>,
  goal: Goal?,
  wall: Wall?,
}

pub ReportReply is Json { writes_null = true }

fn reply_for(report: Report) -> ReportReply {
  ReportReply {
    published: spans.timestamp(report.published.seconds()),
    surveys: studies.periods_of(report.surveys),
    yards: report.yards,
    goal: report.goal,
    wall: report.wall,
  }
}

fn show(caller: SignedIn<Text>, request: Request, study: Str) -> ReportReply {
  database.read(request, state => report_for(state, caller.id, study))
}

pub fn report_for(state: State, member: Str, study: Str) -> ReportReply {
  claim if succeeds {
    history.report(state, study) is some(saved)
      and (result.yards, result.goal, result.wall) == (saved.yards, saved.goal, saved.wall)
  }

  permit = access.permit_for_anyone_in(state, member, study)
  row = state.reports.get(permit.study_id)
    else fail error.conflict("the engineer hasn't published a report yet", code: "no_report")
  reply_for(permit.open(row))
}

// The reductions can take seconds, and every other write would wait for a change that long. So
// they're worked out between two quick changes.
fn publish(caller: SignedIn<Text>, request: Request, study: Str) -> Response {
  turn = database.change(caller, (state, tx) => take_turn(state, edit tx, study))
  draft = database.read(request, state => draft_for(state, caller.id, study))
  database.write(request, caller, (state, tx) => save(edit state, tx, study, turn, draft))
}

// Returns an id that sorts after that of each earlier request. The clock can't say which came
// first, since it may show both the same time, or be set back.
pub fn take_turn(state: State, edit tx: Tx, study: Str) -> Text {
  // A refusal after this change would be marked as partly done.
  _ = survey.surveys_of(access.permit(state, tx.user_id, study, :manage))
  tx.new_id()
}

pub data Draft { surveys: Surveys, results: Results }

pub fn draft_for(state: State, member: Str, study: Str) -> Draft {
  claim if succeeds { state.studies.row(study)?.surveys == result.surveys }
  claim if succeeds and history.is_valid(state) {
    every yard in result.results.yards { yard.is_for(state, study) }
  }

  claim if succeeds { result.results.is_judged_by(state.studies.row(study)?.goal) }

  permit = access.permit(state, member, study, :manage)
  Draft { surveys: survey.surveys_of(permit), results: results.results_for(state, permit) }
}

pub fn save(edit state: State, tx: Tx, study: Str, turn: Text, draft: Draft) -> Response {
  claim if succeeds {
    if history.report(old state, study) is some(last) and last.turn > turn {
      history.report(state, study) == last
    } else {
      history.report(state, study) == Report {
        turn,
        published: tx.now,
        surveys: draft.surveys,
        yards: draft.results.yards,
        goal: draft.results.goal,
        wall: draft.results.wall,
      }
    }
  }

  claim state.reports.differs_only_at((old state).reports, study)

  permit = access.permit(state, tx.user_id, study, :manage)

  // A report that was asked for later has all that this request could expect, so it stays.
  if state.reports.get(permit.study_id) is some(row) and permit.open(row).turn > turn {
    return http.json_of(200, reply_for(permit.open(row)))
  }

  Results { yards, goal, wall } = draft.results
  report = Report { turn, published: tx.now, surveys: draft.surveys, yards, goal, wall }
  state.reports.put(permit.study_id, Private(permit.study_id, report))
  http.json_of(200, reply_for(report))
}
