// The routes that say how much the wall helped.
import error
import json { Json }
import time { Timestamp }
import server/http { Request, SignedIn }
import server/verbs { Verbs }
import ./access
import ./conditions { Traffic, Weather }
import ./reduction { Effect }
import ./sites
import ./sound { Decibels }
import ./spans
import ./state { database, reference }
import ./summaries
import ./survey { Sample }

pub fn add_routes(edit router: http.Router<Text>) {
  router.with(summaries.long_read, group => {
    group.read("GET /studies/:study/reductions", list_reductions)
    group.read("GET /studies/:study/sites/:site/pairs", list_pairs)
  })
}

data YardResult {
  site: Text,
  name: Text,
  usable_before: Int,
  usable_after: Int,
  pairs: Int,
  effect: Effect?,
}

YardResult is Json { writes_null = true }
data Results is Json { yards: List<YardResult> }

fn list_reductions(caller: SignedIn<Text>, request: Request, study: Str) -> Results {
  database.read(request, state => {
    permit = access.permit(state, caller.id, study, :see_reductions)
    yards = sites.all(state, permit).filter(site => site.id != reference)
    findings = survey.findings(state, permit, yards.map(yard => yard.id))
    results = List.filled_by(yards.size, at => YardResult {
      site: yards[at].id,
      name: yards[at].name,
      usable_before: findings[at].usable_before,
      usable_after: findings[at].usable_after,
      pairs: findings[at].matches.size,
      effect: reduction.effect_of(findings[at].matches.map(it => it.comparison())),
    })

    Results { yards: results }
  })
}

data SampleReply {
  from: Timestamp,
  yard: Decibels,
  reference: Decibels,
  weather: Weather,
  traffic: Traffic,
}

data PairReply { reduction: Decibels, before: SampleReply, after: SampleReply }
data Pairs is Json { pairs: List<PairReply> }

fn reply_for(sample: Sample) -> SampleReply {
  SampleReply {
    from: spans.timestamp(sample.start),
    yard: sample.heard.yard,
    reference: sample.heard.reference,
    weather: sample.conditions.weather,
    traffic: sample.conditions.traffic,
  }
}

// Shows the working behind one yard's reduction.
fn list_pairs(caller: SignedIn<Text>, request: Request, study: Str, site: Str) -> Pairs {
  database.read(request, state => {
    permit = access.permit(state, caller.id, study, :see_measurements)
    if site == reference { fail error.not_found("only a yard has pairs") }

    pairs = survey.findings(state, permit, [site])[0].matches.map(it => PairReply {
      reduction: it.comparison().reduction(),
      before: reply_for(it.before),
      after: reply_for(it.after),
    })

    Pairs { pairs }
  })
}
