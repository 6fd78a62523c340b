// The route that shows the working behind one yard's reduction.
import error
import json { Json }
import time { Timestamp }
import server/http { Request, SignedIn }
import server/verbs { Verbs }
import ./access
import ./conditions { Traffic, Weather }
import ./history
import ./request_limits
import ./sound { Decibels }
import ./spans
import ./state { database, reference, State }
import ./survey { Sample }
import ./unpaired { Unpaired }

pub fn add_routes(edit router: http.Router<Text>) {
  router.with(request_limits.long_read, group => {
    group.read("GET /studies/:study/sites/:site/pairs", list_pairs)
  })
}

data SampleReply {
  from: Timestamp,
  yard: Decibels,
  reference: Decibels,
  weather: Weather,
  traffic: Traffic,
}

data PairReply { reduction: Decibels, before: SampleReply, after: SampleReply }
pub data Pairs is Json { pairs: List<PairReply>, unpaired: Unpaired }

fn reply_for(sample: Sample) -> SampleReply {
  SampleReply {
    from: spans.timestamp(sample.start),
    yard: sample.heard.yard,
    reference: sample.heard.reference,
    weather: sample.conditions.weather,
    traffic: sample.conditions.traffic,
  }
}

fn list_pairs(caller: SignedIn<Text>, request: Request, study: Str, site: Str) -> Pairs {
  database.read(request, state => pairs_for(state, caller.id, study, site))
}

pub fn pairs_for(state: State, member: Str, study: Str, site: Str) -> Pairs {
  claim if succeeds and history.is_valid(state) {
    state.studies.row(study)?.surveys is some(surveys)
      and unpaired.add_up_to(result.unpaired.before, result.pairs.size, surveys.before)
      and unpaired.add_up_to(result.unpaired.after, result.pairs.size, surveys.after)
  }

  claim if succeeds and history.is_valid(state) {
    every pair in result.pairs { -5 <= pair.before.reference - pair.after.reference <= 5 }
  }

  permit = access.permit(state, member, study, :see_measurements)
  if site == reference { fail error.not_found("only a yard has pairs") }

  found = survey.findings(state, permit, [site])[0]
  pairs = found.matches.map(it => PairReply {
    reduction: it.comparison().reduction(),
    before: reply_for(it.before),
    after: reply_for(it.after),
  })

  surveys = survey.surveys_of(permit)
  prove if history.is_valid(state) { unpaired.has_pairs_within(found, surveys) } by {
    unpaired.pairs_are_within(found, state, permit.study_id, site, surveys)
  }

  Pairs { pairs, unpaired: unpaired.explain(state, permit, surveys, found) }
}
