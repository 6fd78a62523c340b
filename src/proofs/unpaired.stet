// The steps by which a survey's paired and unpaired quarter hours are proved to add up to it.
part of unpaired

// Whether each of `starts` begins a different quarter hour of `span`.
spec fn are_quarters_of(starts: [Time], span: Span) -> Bool {
  starts.all_distinct(it => it)
    and every start in starts { span.from <= start < span.to and start % 900 == 0 }
}

pub spec fn has_pairs_within(found: Findings, surveys: Surveys) -> Bool {
  are_quarters_of(found.matches.map(it => it.before.start), surveys.before)
    and are_quarters_of(found.matches.map(it => it.after.start), surveys.after)
}

pub proof fn pairs_are_within(
  found: Findings,
  state: State,
  study: Str,
  yard: Str,
  surveys: Surveys,
) {
  require found.is_for(state, study, yard, surveys)
  claim has_pairs_within(found, surveys)
}

proof fn each_is_counted_once(fates: [Fate], paired: [Time], span: Span) {
  require span.is_in_quarters(),
    900 * fates.size == span.to - span.from,
    are_quarters_of(paired, span)
  require every at, fate in fates { (fate is :paired) == paired.has(span.from + 900 * at) }
  claim fates.count(it => it is :paired) == paired.size

  last = paired.last() else return
  at = (last - span.from) / 900
  each_is_counted_once(fates.with_item_at(at, :unpaired(:taken)), paired[..paired.size - 1], span)
}
