// Finds each yard's usable quarter hours in the two surveys, and pairs them.
part usable, proofs/survey

import error
import zone { Zone }
import ./access { Permit }
import ./conditions { Conditions }
import ./history
import ./margin { DatedPair }
import ./pairing { Candidate }
import ./reduction { Comparison, Heard }
import ./similarity { Setting }
import ./site_log { SiteLog }
import ./spans { day, quarter, Span, Time }
import ./state { reference, State, Surveys }
import ./tracks { Track }

// A quarter hour whose weather and traffic are known, and which both meters heard enough of.
pub data Sample { start: Time, conditions: Conditions, heard: Heard }

pub fn Sample.setting(self) -> Setting {
  Setting { conditions: @conditions, reference: @heard.reference }
}

fn Sample.candidate(self, clocks: Zone) -> Candidate {
  Candidate { date: spans.date_of(@start, clocks).day_number(), setting: @setting() }
}

pub data Match { before: Sample, after: Sample }

pub fn Match.comparison(self) -> Comparison {
  Comparison { before: @before.heard, after: @after.heard }
}

pub fn Match.dated(self, clocks: Zone) -> DatedPair {
  DatedPair {
    before: spans.date_of(@before.start, clocks),
    after: spans.date_of(@after.start, clocks),
    comparison: @comparison(),
  }
}

// One yard's pairs, in the order of their later times, and the quarter hours that they were chosen
// from.
pub data Findings { usable_before: List<Sample>, usable_after: List<Sample>, matches: List<Match> }

// Fails with 409 until they're set.
pub fn surveys_of(permit: Permit) -> Surveys {
  permit.study.surveys
    else fail error.conflict("the engineer hasn't set the surveys yet", code: "no_surveys")
}

// Returns the findings for each of `yard_ids`, in the same order.
pub fn findings(state: State, permit: Permit, yard_ids: [Text]) -> List<Findings> {
  proved require state.studies.row(permit.study_id) == permit.study
  claim succeeds
    == (permit.study.surveys is not none
      and (state.sites.row((permit.study_id, reference)) is not none)
      and every id in yard_ids { (state.sites.row((permit.study_id, id)) is not none) })
  claim if succeeds and history.is_valid(state) and permit.study.surveys is some(surveys) {
    result.size == yard_ids.size
      and every i, id in yard_ids { result[i].is_for(state, permit.study_id, id, surveys) }
  }

  surveys = surveys_of(permit)
  yards = yard_ids.map(id => site_log.open(state, permit, id))
  prove yards.size == yard_ids.size and every i, id in yard_ids { yards[i].site_id == id }
  before = samples_in(state, permit, yards, surveys.before)
  after = samples_in(state, permit, yards, surveys.after)
  clocks = permit.study.clocks()
  found = List.filled_by(yards.size, at => match_up(before[at], after[at], clocks))
  prove if history.is_valid(state) {
    every i, id in yard_ids { found[i].is_for(state, permit.study_id, id, surveys) }
  } by {
    prove every i, id in yard_ids { found[i].is_for(state, permit.study_id, id, surveys) } by {
      found[i].pairs_the_usable(before, after, yards, i, state, permit.study_id, id, surveys)
    }
  }

  found
}

fn match_up(before: [Sample], after: [Sample], clocks: Zone) -> Findings {
  claim if is_in_order(before) and is_in_order(after) { result.is_from(before, after) }

  pairs =
    pairing.pair_up(before.map(it => it.candidate(clocks)), after.map(it => it.candidate(clocks)))
  matches = pairs
    .sorted_by(pair => pair.after)
    .map(pair => Match { before: before[pair.before], after: after[pair.after] })
  Findings { usable_before: before, usable_after: after, matches }
}

// Returns each yard's samples, earliest first. It goes a day at a time, so that the reference is
// read just once for all of the yards.
fn samples_in(state: State, permit: Permit, yards: [SiteLog], survey: Span) -> List<List<Sample>> {
  proved require every yard in yards { yard.is_from(state, permit.study_id) }
  spec study = permit.study_id
  spec is_sound = history.is_valid(state) and survey.is_in_quarters()
  claim succeeds == (state.sites.row((study, reference)) is not none)
  claim if succeeds { result.size == yards.size }
  claim if succeeds and is_sound { are_for(result, yards, state, study, survey.from, survey.to) }

  reference_log = site_log.open(state, permit, reference)
  var samples = List.filled(yards.size, List<Sample>())
  days = survey.pieces(day)
  for done, span in days {
    spec reached = if done == 0 { survey.from } else { days[done - 1].to }

    invariant if is_sound { are_for(samples, yards, state, study, survey.from, reached) }

    prove reached == span.from and survey.from <= span.from <= span.to
    found = samples_on(state, permit, yards, reference_log, span)
    spec earlier = samples
    append_each(edit samples, found)
    prove if is_sound { are_for(samples, yards, state, study, survey.from, span.to) } by {
      days_join(earlier, found, samples, yards, state, study, survey.from, span.from, span.to)
    }
  }

  samples
}

// Returns each yard's samples in `span`, which is a day at most.
fn samples_on(
  state: State,
  permit: Permit,
  yards: [SiteLog],
  reference_log: SiteLog,
  span: Span,
) -> List<List<Sample>> {
  proved require every yard in yards { yard.is_from(state, permit.study_id) }
  proved require reference_log.is_from(state, permit.study_id), reference_log.site_id == "reference"
  spec study = permit.study_id
  spec is_sound = history.is_valid(state) and span.is_in_quarters()
  claim result.size == yards.size
  claim if is_sound { are_for(result, yards, state, study, span.from, span.to) }

  described = described_quarters(state, permit, span)
  if described.is_empty() { return List.filled(yards.size, List<Sample>()) }

  at_reference = reference_log.track(state, permit, span)
  var samples = List<List<Sample>>()
  for done, yard in yards {
    invariant samples.size == done
    invariant if is_sound { are_for(samples, yards, state, study, span.from, span.to) }

    found = samples_at(state, permit, yard, span, described, at_reference)
    spec earlier = samples
    spec added = found
    samples.push(found)
    prove if is_sound { are_for(samples, yards, state, study, span.from, span.to) } by {
      one_more_yard(earlier, added, samples, yards, state, study, span.from, span.to)
    }
  }

  samples
}

fn append_each(edit lists: [List<Sample>], more: [List<Sample>]) {
  require lists.size == more.size
  claim every i in 0..lists.size { identical(lists[i], (old lists)[i] + more[i]) }

  for i, samples in more { lists[i].extend(samples) }
}

// A quarter hour whose weather and traffic are known.
data Described { quarter_hour: Span, conditions: Conditions }

// Returns a sample for each of `described` that both meters heard enough of. Those are the span's.
fn samples_at(
  state: State,
  permit: Permit,
  yard: SiteLog,
  span: Span,
  described: [Described],
  at_reference: Track,
) -> List<Sample> {
  proved require yard.is_from(state, permit.study_id)
  spec study = permit.study_id
  spec is_sound = history.is_valid(state)
    and are_all_described(described, state, study, span.from, span.to)
    and at_reference.stands_for(history.track(state, study, "reference"), span)
  claim if is_sound {
    are_all_usable(result, state, study, yard.site_id, span.from, span.to)
  }

  at_yard = yard.track(state, permit, span)
  var samples = List<Sample>()
  for done, it in described {
    invariant are_heard_in(samples, described[..done], at_yard, at_reference)

    heard = reduction.heard_together(at_yard, at_reference, it.quarter_hour) else continue
    samples.push(Sample { start: it.quarter_hour.from, conditions: it.conditions, heard })
  }

  prove if is_sound {
    are_all_usable(samples, state, study, yard.site_id, span.from, span.to)
  } by {
    finds_all_usable(state, study, yard.site_id, span, described, at_yard, at_reference, samples)
  }

  samples
}

fn described_quarters(state: State, permit: Permit, span: Span) -> List<Described> {
  claim if span.is_in_quarters() {
    are_all_described(result, state, permit.study_id, span.from, span.to)
  }

  var described = List<Described>()
  pieces = span.pieces(quarter)
  for done, quarter_hour in pieces {
    spec reached = if done == 0 { span.from } else { pieces[done - 1].to }

    invariant if span.is_in_quarters() {
      are_all_described(described, state, permit.study_id, span.from, reached)
    }

    weather = state.weather.get((permit.study_id, quarter_hour.from)) else continue
    traffic = state.traffic.get((permit.study_id, quarter_hour.from)) else continue
    conditions = Conditions { weather: permit.open(weather), traffic: permit.open(traffic) }
    described.push(Described { quarter_hour, conditions })
  }

  described
}
