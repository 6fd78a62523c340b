// The routes that sum up the sound at one site.
import error
import json { Json }
import time { Date }
import server/http { Request, SignedIn }
import server/verbs { Verbs }
import ./access { Permit }
import ./days { Day }
import ./request_limits
import ./site_log { SiteLog }
import ./sound { Decibels }
import ./spans { Period, Span }
import ./state { database, State }
import ./summary { Summary }

pub fn add_routes(edit router: http.Router<Text>) {
  router.with(request_limits.long_read, group => {
    group.read("GET /studies/:study/sites/:site/summary", summarize)
    group.read("GET /studies/:study/sites/:site/days", list_days)
  })
}

data Seconds { period: Int, used: Int, excluded: Int, missing: Int }
pub data SummaryReply { average: Decibels?, background: Decibels?, seconds: Seconds }
SummaryReply is Json { writes_null = true }

fn reply_for(summary: Summary, parts: [Span]) -> SummaryReply {
  claim result.seconds.period == parts.sum(part => part.to - part.from)
  claim result.seconds.used == summary.tally.used, result.seconds.excluded == summary.tally.excluded
  claim result.seconds.missing == summary.tally.missing, result.average == summary.tally.average()

  (tally, period) = (summary.tally, parts.sum(part => part.to - part.from))
  SummaryReply {
    average: tally.average(),
    background: summary.background(),
    seconds: Seconds { period, used: tally.used, excluded: tally.excluded, missing: tally.missing },
  }
}

fn summarize(
  caller: SignedIn<Text>,
  request: Request,
  study: Str,
  site: Str,
  period: Period,
) -> SummaryReply {
  database.read(request, state => summary_for(state, caller.id, study, site, period))
}

pub fn summary_for(
  state: State,
  member: Str,
  study: Str,
  site: Str,
  period: Period,
) -> SummaryReply {
  permit = access.permit(state, member, study, :see_measurements)
  log = site_log.open(state, permit, site)
  span = spans.read(period.from, period.to, max_days: 366)
  reply_for(log.summarize(state, permit, [span]), [span])
}

// The totals for the dates from `first` through `last`.
data Totals {
  first: Date,
  last: Date,
  day: SummaryReply,
  night: SummaryReply,
  day_night: Decibels?,
}

Totals is Json { writes_null = true }

pub data Dates is http.Query { first: Date, last: Date }

fn totals_for(state: State, permit: Permit, log: SiteLog, dates: Dates) -> Totals {
  proved require log.is_from(state, permit.study_id)

  // There's an Ldn exactly if the reply shows 4 used hours of day and 4 of night.
  claim if succeeds {
    (result.day_night is not none)
      == (result.day.seconds.used >= 14_400 and result.night.seconds.used >= 14_400)
  }

  clocks = permit.study.clocks()
  each_day = dates.first.through(dates.last).map(date => {
    Day.of(date, clocks) else fail error.bad_request("a date is out of range", code: "bad_period")
  })

  (daytimes, nights) = (each_day.map(day => day.daytime()), each_day.flat_map(day => day.night()))
  (by_day, by_night) =
    (log.summarize(state, permit, daytimes), log.summarize(state, permit, nights))
  Totals {
    first: dates.first,
    last: dates.last,
    day: reply_for(by_day, daytimes),
    night: reply_for(by_night, nights),
    day_night: days.day_night_level(by_day.tally, by_night.tally),
  }
}

pub data DaysReply is Json { total: Totals, days: List<Totals> }

fn list_days(
  caller: SignedIn<Text>,
  request: Request,
  study: Str,
  site: Str,
  dates: Dates,
) -> DaysReply {
  database.read(request, state => days_for(state, caller.id, study, site, dates))
}

pub fn days_for(state: State, member: Str, study: Str, site: Str, dates: Dates) -> DaysReply {
  permit = access.permit(state, member, study, :see_measurements)
  log = site_log.open(state, permit, site)
  is_allowed = 0 <= time.days_between(dates.first, dates.last) < 31
  error.check(is_allowed, "ask for 1 to 31 dates", code: "bad_period")

  DaysReply {
    total: totals_for(state, permit, log, dates),
    days: dates.first.through(dates.last).map(date => {
      totals_for(state, permit, log, Dates { first: date, last: date })
    }),
  }
}
