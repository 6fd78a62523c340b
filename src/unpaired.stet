// Says why each of a survey's other quarter hours has no pair.
part proofs/unpaired

import ./access { Permit }
import ./similarity { Likeness }
import ./spans { quarter, Span, Time }
import ./state { State, Surveys }
import ./survey { Findings, Sample }

// A quarter hour counts under the first of these that applies.
type Reason =
  | no_weather
  | no_traffic
  | few_seconds
  | other_wind
  | other_traffic
  | other_reference
  | taken

// How many of one survey's quarter hours are unpaired, by the name of each `Reason`.
pub type Counts = Map<Text, Int>

// Whether these quarter hours and the paired ones add up to exactly the survey.
pub spec fn add_up_to(counts: Counts, pairs: Int, span: Span) -> Bool {
  900 * (pairs + counts.values().sum()) == span.to - span.from
}

pub data Unpaired { before: Counts, after: Counts }

type Fate = paired | unpaired(Reason)

// One survey of a yard. `others` are the other survey's usable quarter hours.
data Side { paired: List<Time>, usable: [Sample], others: [Sample] }

pub fn explain(state: State, permit: Permit, surveys: Surveys, found: Findings) -> Unpaired {
  claim if surveys.is_in_quarters() and has_pairs_within(found, surveys) {
    add_up_to(result.before, found.matches.size, surveys.before)
      and add_up_to(result.after, found.matches.size, surveys.after)
  }

  before = Side {
    paired: found.matches.map(it => it.before.start),
    usable: found.usable_before,
    others: found.usable_after,
  }

  after = Side {
    paired: found.matches.map(it => it.after.start),
    usable: found.usable_after,
    others: found.usable_before,
  }

  Unpaired {
    before: before.count_in(state, permit, surveys.before),
    after: after.count_in(state, permit, surveys.after),
  }
}

fn Side.count_in(self, state: State, permit: Permit, span: Span) -> Counts {
  claim if span.is_in_quarters() and are_quarters_of(@paired, span) {
    add_up_to(result, @paired.size, span)
  }

  fates = List.filled_by(
    span.seconds() / quarter,
    at => @fate_of(state, permit, span.from + at * quarter),
  )
  prove if span.is_in_quarters() and are_quarters_of(@paired, span) {
    fates.count(it => it is :paired) == @paired.size
  } by {
    each_is_counted_once(fates, @paired, span)
  }

  tally(fates)
}

fn tally(fates: [Fate]) -> Counts {
  claim result.values().sum() + fates.count(it => it is :paired) == fates.size

  var counts = Counts()
  for reason in Reason.all {
    invariant counts.values().sum() == 0, every _, count in counts { count == 0 }

    counts[reason.name] = 0
  }

  for done, fate in fates {
    invariant counts.values().sum() + fates[..done].count(it => it is :paired) == done

    if fate is :unpaired(reason) { counts.increment(reason.name) }
  }

  counts
}

fn Side.fate_of(self, state: State, permit: Permit, start: Time) -> Fate {
  claim (result is :paired) == @paired.has(start)

  if @paired.has(start) { :paired } else { :unpaired(@reason_for(state, permit, start)) }
}

fn Side.reason_for(self, state: State, permit: Permit, start: Time) -> Reason {
  if not state.weather.has((permit.study_id, start)) { return :no_weather }
  if not state.traffic.has((permit.study_id, start)) { return :no_traffic }

  own = @usable.first_where(it => it.start == start) else return :few_seconds
  match best_likeness(own, @others) {
    :other_wind => :other_wind
    :other_traffic => :other_traffic
    :other_reference => :other_reference
    :similar => :taken
  }
}

// How near any of `others` comes to being similar. If there are none, then none has a like wind.
fn best_likeness(own: Sample, others: [Sample]) -> Likeness {
  var best = Likeness.other_wind
  for other in others {
    likeness = other.setting().likeness_to(own.setting())
    if likeness is :similar { return likeness }
    if Int(likeness) > Int(best) { best = likeness }
  }

  best
}
