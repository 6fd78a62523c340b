// Says why each of a survey's other quarter hours has no pair.
part proofs/unpaired

import ./access { Permit }
import ./similarity { Likeness }
import ./spans { quarter, Span, Time }
import ./state { State, Surveys }
import ./survey { Findings, Sample }

// How many of one survey's quarter hours are unpaired, by the first of these reasons that applies.
pub data Reasons {
  no_weather: Int,
  no_traffic: Int,
  few_seconds: Int,
  other_wind: Int,
  other_traffic: Int,
  other_reference: Int,
  taken: Int,
}

// Whether these quarter hours and the paired ones add up to exactly the survey.
pub spec fn Reasons.complete(self, pairs: Int, span: Span) -> Bool {
  unpaired = @no_weather
    + @no_traffic
    + @few_seconds
    + @other_wind
    + @other_traffic
    + @other_reference
    + @taken
  900 * (pairs + unpaired) == span.to - span.from
}

pub data Unpaired { before: Reasons, after: Reasons }

type Fate =
  | paired
  | no_weather
  | no_traffic
  | few_seconds
  | other_wind
  | other_traffic
  | other_reference
  | taken

// One survey of a yard. `others` are the other survey's usable quarter hours.
data Side { paired: List<Time>, usable: [Sample], others: [Sample] }

pub fn explain(state: State, permit: Permit, surveys: Surveys, found: Findings) -> Unpaired {
  claim if surveys.is_in_quarters() and has_pairs_within(found, surveys) {
    result.before.complete(found.matches.size, surveys.before)
      and result.after.complete(found.matches.size, surveys.after)
  }

  before = Side {
    paired: found.matches.map(it => it.before.start),
    usable: found.usable_before,
    others: found.usable_after,
  }

  after = Side {
    paired: found.matches.map(it => it.after.start),
    usable: found.usable_after,
    others: found.usable_before,
  }

  Unpaired {
    before: before.reasons_in(state, permit, surveys.before),
    after: after.reasons_in(state, permit, surveys.after),
  }
}

fn Side.reasons_in(self, state: State, permit: Permit, span: Span) -> Reasons {
  claim if span.is_in_quarters() and are_quarters_of(@paired, span) {
    result.complete(@paired.size, span)
  }

  fates = List.filled_by(
    span.seconds() / quarter,
    at => @fate_of(state, permit, span.from + at * quarter),
  )
  prove if span.is_in_quarters() and are_quarters_of(@paired, span) {
    fates.count(it => it is :paired) == @paired.size
  } by {
    each_is_counted_once(fates, @paired, span)
  }

  tally(fates)
}

fn tally(fates: [Fate]) -> Reasons {
  claim result.no_weather
      + result.no_traffic
      + result.few_seconds
      + result.other_wind
      + result.other_traffic
      + result.other_reference
      + result.taken
      + fates.count(it => it is :paired)
    == fates.size

  Reasons {
    no_weather: fates.count(it => it is :no_weather),
    no_traffic: fates.count(it => it is :no_traffic),
    few_seconds: fates.count(it => it is :few_seconds),
    other_wind: fates.count(it => it is :other_wind),
    other_traffic: fates.count(it => it is :other_traffic),
    other_reference: fates.count(it => it is :other_reference),
    taken: fates.count(it => it is :taken),
  }
}

fn Side.fate_of(self, state: State, permit: Permit, start: Time) -> Fate {
  claim (result is :paired) == @paired.has(start)

  if @paired.has(start) { return :paired }
  if not state.weather.has((permit.study_id, start)) { return :no_weather }
  if not state.traffic.has((permit.study_id, start)) { return :no_traffic }

  own = @usable.first_where(it => it.start == start) else return :few_seconds
  match best_likeness(own, @others) {
    :other_wind => :other_wind
    :other_traffic => :other_traffic
    :other_reference => :other_reference
    :similar => :taken
  }
}

// How near any of `others` comes to being similar. If there are none, then none has a like wind.
fn best_likeness(own: Sample, others: [Sample]) -> Likeness {
  var best = Likeness.other_wind
  for other in others {
    likeness = other.setting().likeness_to(own.setting())
    if likeness is :similar { return likeness }
    if Int(likeness) > Int(best) { best = likeness }
  }

  best
}
