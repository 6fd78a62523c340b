// The routes for a study's report, which is all that its residents see of the measurements. If they
// saw the reductions move as levels arrive, they could work out when a neighbor's yard is loud.
import error
import json { Json }
import time { Timestamp }
import server/http { Request, Response, SignedIn }
import server/private_rows { Private }
import server/saved_state { Tx }
import server/verbs { Verbs }
import ./access
import ./history
import ./results { YardResult }
import ./spans
import ./state { database, Report, State }
import ./studies { SurveyPeriods }
import ./summaries

pub fn add_routes(edit router: http.Router<Text>) {
  router.read("GET /studies/:study/report", show)
  router.with(summaries.long_read, group => group.write("POST /studies/:study/report", publish))
}

pub data ReportReply is Json {
  published: Timestamp,
  surveys: SurveyPeriods,
  yards: List<YardResult>,
}

fn reply_for(report: Report) -> ReportReply {
  ReportReply {
    published: spans.timestamp(report.published.seconds()),
    surveys: studies.periods_of(report.surveys),
    yards: report.yards,
  }
}

fn show(caller: SignedIn<Text>, request: Request, study: Str) -> ReportReply {
  database.read(request, state => report_for(state, caller.id, study))
}

pub fn report_for(state: State, member: Str, study: Str) -> ReportReply {
  claim if succeeds {
    history.report(state, study) is some(saved) and result.yards == saved.yards
  }

  permit = access.permit_for_anyone_in(state, member, study)
  row = state.reports.get(permit.study_id)
    else fail error.conflict("the engineer hasn't published a report yet", code: "no_report")
  reply_for(permit.open(row))
}

// The reductions can take seconds, and every other write would wait for a change that long. So
// they're worked out first.
fn publish(caller: SignedIn<Text>, request: Request, study: Str) -> Response {
  now = Clock.now()
  draft = database.read(request, state => draft_for(state, caller.id, study, now))
  database.write(request, caller, (state, tx) => save(edit state, tx, study, draft))
}

pub fn draft_for(state: State, member: Str, study: Str, now: Moment) -> Report {
  claim if succeeds { state.studies.row(study)?.surveys == result.surveys }
  claim if succeeds and history.is_valid(state) {
    every yard in result.yards { yard.is_for(state, study) }
  }

  permit = access.permit(state, member, study, :manage)
  yards = results.results_for(state, permit).yards
  surveys = permit.study.surveys else panic("there are no results without surveys")
  Report { published: now, surveys, yards }
}

pub fn save(edit state: State, tx: Tx, study: Str, draft: Report) -> Response {
  claim if succeeds {
    history.report(state, study)
      == if history.report(old state, study) is some(last)
          and draft.published < last.published <= tx.now {
            last
          } else {
            draft
          }
  }

  claim state.reports.differs_only_at((old state).reports, study)

  permit = access.permit(state, tx.user_id, study, :manage)

  // A report that was begun after this draft has fresher results, so it stays. One from the future
  // only shows that the clock was set back.
  last = state.reports.get(permit.study_id).map(row => permit.open(row))
  if last is some(report) and draft.published < report.published <= tx.now {
    return http.json_of(200, reply_for(report))
  }

  state.reports.put(permit.study_id, Private(permit.study_id, draft))
  http.json_of(200, reply_for(draft))
}
