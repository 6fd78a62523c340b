// Says why each of a survey's other quarter hours has no pair.
import ./access { Permit }
import ./spans { quarter, Span, Time }
import ./state { State, Surveys }
import ./survey { Findings, Sample }

// How many of one survey's quarter hours are unpaired, by the first of these reasons that applies.
pub data Reasons {
  no_weather: Int,
  no_traffic: Int,
  few_seconds: Int,
  other_wind: Int,
  other_traffic: Int,
  taken: Int,
}

pub data Unpaired { before: Reasons, after: Reasons }

type Fate = paired | no_weather | no_traffic | few_seconds | other_wind | other_traffic | taken

// One survey of a yard. `others` are the other survey's usable quarter hours.
data Side { paired: List<Time>, usable: [Sample], others: [Sample] }

pub fn explain(state: State, permit: Permit, surveys: Surveys, found: Findings) -> Unpaired {
  before = Side {
    paired: found.matches.map(it => it.before.start),
    usable: found.usable_before,
    others: found.usable_after,
  }

  after = Side {
    paired: found.matches.map(it => it.after.start),
    usable: found.usable_after,
    others: found.usable_before,
  }

  Unpaired {
    before: before.reasons_in(state, permit, surveys.before),
    after: after.reasons_in(state, permit, surveys.after),
  }
}

fn Side.reasons_in(self, state: State, permit: Permit, span: Span) -> Reasons {
  fates = span.pieces(quarter).map(piece => @fate_of(state, permit, piece.from))
  Reasons {
    no_weather: fates.count(it => it is :no_weather),
    no_traffic: fates.count(it => it is :no_traffic),
    few_seconds: fates.count(it => it is :few_seconds),
    other_wind: fates.count(it => it is :other_wind),
    other_traffic: fates.count(it => it is :other_traffic),
    taken: fates.count(it => it is :taken),
  }
}

fn Side.fate_of(self, state: State, permit: Permit, start: Time) -> Fate {
  if @paired.has(start) { return :paired }
  if not state.weather.has((permit.study_id, start)) { return :no_weather }
  if not state.traffic.has((permit.study_id, start)) { return :no_traffic }

  own = @usable.first_where(it => it.start == start)?.conditions else return :few_seconds
  if not @others.any(it => it.conditions.weather.has_wind_like(own.weather)) { return :other_wind }
  if @others.any(it => it.conditions.is_similar_to(own)) { :taken } else { :other_traffic }
}
