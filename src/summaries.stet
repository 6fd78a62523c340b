// The routes that sum up the sound at one site.
import json { Json }
import server/http { Request, SignedIn }
import server/verbs { Verbs }
import ./access
import ./site_log
import ./sound { Decibels }
import ./spans { Period, Span }
import ./state { database }
import ./summary { Summary }

pub fn add_routes(edit router: http.Router<Text>) {
  router.with(http.Options { time_limit: 60s }, group => {
    group.read("GET /studies/:study/sites/:site/summary", summarize)
  })
}

data Seconds { period: Int, used: Int, excluded: Int, missing: Int }
data SummaryReply { average: Decibels?, background: Decibels?, seconds: Seconds }
SummaryReply is Json { writes_null = true }

fn reply_for(summary: Summary, parts: [Span]) -> SummaryReply {
  claim result.seconds.period == parts.sum(part => part.to - part.from)
  claim result.seconds.used == summary.tally.used, result.seconds.excluded == summary.tally.excluded
  claim result.seconds.missing == summary.tally.missing

  (tally, period) = (summary.tally, parts.sum(part => part.to - part.from))
  SummaryReply {
    average: tally.average(),
    background: summary.background(),
    seconds: Seconds { period, used: tally.used, excluded: tally.excluded, missing: tally.missing },
  }
}

fn summarize(
  caller: SignedIn<Text>,
  request: Request,
  study: Str,
  site: Str,
  period: Period,
) -> SummaryReply {
  database.read(request, state => {
    permit = access.permit(state, caller.id, study, :see_measurements)
    log = site_log.open(state, permit, site)
    span = spans.read(period.from, period.to, max_days: 366)
    reply_for(log.summarize(state, permit, [span]), [span])
  })
}
