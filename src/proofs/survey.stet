// The steps by which survey.stet is proved to find what usable.stet describes.
part of survey

spec fn is_described_in_order(described: [Described]) -> Bool {
  every i in 0..described.size {
    every j in 0..i {
      described[j].quarter_hour.from < described[i].quarter_hour.from
    }
  }
}

spec fn are_all_described(
  described: [Described],
  state: State,
  study: Str,
  from: Int,
  to: Int,
) -> Bool {
  opaque
  is_described_in_order(described)
    and (every it in described {
      start = it.quarter_hour.from
      start % 900 == 0
        and from <= start
        and it.quarter_hour.to == start + 900
        and start + 900 <= to
        and conditions_at(state, study, start) == it.conditions
    })
    and every start in from..to {
      if start % 900 == 0 and conditions_at(state, study, start) is not none {
        any it in described { it.quarter_hour.from == start }
      }
    }
}

spec fn are_heard_in(
  samples: [Sample],
  described: [Described],
  at_yard: Track,
  at_reference: Track,
) -> Bool {
  (not is_described_in_order(described) or is_in_order(samples))
    and (every sample in samples {
      any it in described {
        sample.start == it.quarter_hour.from
          and sample.conditions == it.conditions
          and reduction.has_enough(at_yard, at_reference, it.quarter_hour)
          and sample.heard.is_from(at_yard, at_reference, it.quarter_hour.from, it.quarter_hour.to)
      }
    })
    and every it in described {
      if reduction.has_enough(at_yard, at_reference, it.quarter_hour) {
        any sample in samples { sample.start == it.quarter_hour.from }
      }
    }
}

proof fn finds_all_usable(
  state: State,
  study: Str,
  yard: Str,
  span: Span,
  described: [Described],
  at_yard: Track,
  at_reference: Track,
  found: [Sample],
) {
  spec whole_yard = history.track(state, study, yard)
  spec whole_reference = history.track(state, study, "reference")

  require at_yard.stands_for(history.track(state, study, yard), span)
  require at_reference.stands_for(history.track(state, study, "reference"), span)
  require are_all_described(described, state, study, span.from, span.to)
  require are_heard_in(found, described, at_yard, at_reference)

  claim are_all_usable(found, state, study, yard, span.from, span.to)

  prove every it in described {
    reduction.has_enough(at_yard, at_reference, it.quarter_hour)
      == is_usable(state, study, yard, it.quarter_hour.from)
  } by {
    tracks.parts_compare_alike(
      at_yard, whole_yard, at_reference, whole_reference, span, it.quarter_hour.from,
      it.quarter_hour.to,
    )
  }

  prove every sample in found { sample.is_from(state, study, yard) } by {
    tracks.parts_compare_alike(
      at_yard,
      whole_yard,
      at_reference,
      whole_reference,
      span,
      sample.start,
      sample.start + 900,
    )
  }
}

// Whether `samples` has a list of all the usable quarter hours for each of the first `yards`.
spec fn are_for(
  samples: [List<Sample>],
  yards: [SiteLog],
  state: State,
  study: Str,
  from: Int,
  to: Int,
) -> Bool {
  opaque
  samples.size <= yards.size and every i in 0..samples.size {
    are_all_usable(samples[i], state, study, yards[i].site_id, from, to)
  }
}

proof fn days_join(
  first: [List<Sample>],
  second: [List<Sample>],
  both: [List<Sample>],
  yards: [SiteLog],
  state: State,
  study: Str,
  from: Int,
  cut: Int,
  to: Int,
) {
  require from <= cut <= to,
    are_for(first, yards, state, study, from, cut),
    are_for(second, yards, state, study, cut, to)
  require first.size == yards.size, second.size == yards.size
  require both.size == yards.size,
    every i in 0..both.size { identical(both[i], first[i] + second[i]) }
  claim are_for(both, yards, state, study, from, to)

  prove every i in 0..yards.size {
    are_all_usable(both[i], state, study, yards[i].site_id, from, to)
  } by {
    lists_join(first[i], second[i], both[i], state, study, yards[i].site_id, from, cut, to)
  }
}

proof fn lists_join(
  first: [Sample],
  second: [Sample],
  both: [Sample],
  state: State,
  study: Str,
  yard: Str,
  from: Int,
  cut: Int,
  to: Int,
) {
  require from <= cut <= to, identical(both, first + second)
  require are_all_usable(first, state, study, yard, from, cut)
  require are_all_usable(second, state, study, yard, cut, to)
  claim are_all_usable(both, state, study, yard, from, to)
}

proof fn one_more_yard(
  samples: [List<Sample>],
  found: [Sample],
  all: [List<Sample>],
  yards: [SiteLog],
  state: State,
  study: Str,
  from: Int,
  to: Int,
) {
  require samples.size < yards.size, are_for(samples, yards, state, study, from, to)
  require are_all_usable(found, state, study, yards[samples.size].site_id, from, to)
  require all.size == samples.size + 1,
    identical(all[..samples.size], samples),
    identical(all[samples.size], found)
  claim are_for(all, yards, state, study, from, to)

  prove every i in 0..all.size {
    are_all_usable(all[i], state, study, yards[i].site_id, from, to)
  } by {
    if i < samples.size {
      lists_join(samples[i], [], all[i], state, study, yards[i].site_id, from, to, to)
    }
  }
}

proof fn Findings.pairs_the_usable(
  self,
  before: [List<Sample>],
  after: [List<Sample>],
  yards: [SiteLog],
  i: Int,
  state: State,
  study: Str,
  yard: Str,
  surveys: Surveys,
) {
  require 0 <= i < yards.size,
    before.size == yards.size,
    after.size == yards.size,
    yards[i].site_id == yard
  require before[i].size <= Size.max_items(), after[i].size <= Size.max_items()
  require are_for(before, yards, state, study, surveys.before.from, surveys.before.to)
  require are_for(after, yards, state, study, surveys.after.from, surveys.after.to)
  require not is_in_order(before[i]) or not is_in_order(after[i]) or @is_from(before[i], after[i])
  claim @is_for(state, study, yard, surveys)

  prove are_all_usable(
    before[i],
    state,
    study,
    yards[i].site_id,
    surveys.before.from,
    surveys.before.to,
  )
  prove are_all_usable(
    after[i],
    state,
    study,
    yards[i].site_id,
    surveys.after.from,
    surveys.after.to,
  )
  prove are_all_usable(before[i], state, study, yard, surveys.before.from, surveys.before.to)
  prove are_all_usable(after[i], state, study, yard, surveys.after.from, surveys.after.to)
}
