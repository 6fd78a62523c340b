// What README.md says of a yard's result and of the verdicts, for claims to use. It has its own
// copy of the figures.
part of results

// Whether the next two rules hold of that yard's own pairs.
pub spec fn YardResult.is_for(self, state: State, study: Str) -> Bool {
  opaque
  saved = state.studies.row(study) else return false
  surveys = saved.surveys else return false
  any id: Text {
    id == @site and any found: Findings {
      found.is_for(state, study, id, surveys)
        and @sums_up(found, saved.clocks())
        and @doubts_wild_pairs(found)
    }
  }
}

// Whether its counts, its effect and its margin are those of `found`.
spec fn YardResult.sums_up(self, found: Findings, clocks: Zone) -> Bool {
  opaque
  compared = found.matches.map(it => Comparison { before: it.before.heard, after: it.after.heard })
  dated = found.matches.map(it => DatedPair {
    before: clocks.to_local(Moment.from_seconds(it.before.start)).date,
    after: clocks.to_local(Moment.from_seconds(it.after.start)).date,
    comparison: Comparison { before: it.before.heard, after: it.after.heard },
  })

  (@usable_before, @usable_after, @pairs)
      == (found.usable_before.size, found.usable_after.size, compared.size)
    and @effect == reduction.effect_of(compared)
    and @dates_before == Set.of(dated.map(pair => pair.before)).size
    and @dates_after == Set.of(dated.map(pair => pair.after)).size
    and @margin == margin.certainty_of(dated).margin
}

// Whether it has neither met nor missed the goal if one of the pairs is beyond 30 dB either way.
spec fn YardResult.doubts_wild_pairs(self, found: Findings) -> Bool {
  opaque
  compared = found.matches.map(it => Comparison { before: it.before.heard, after: it.after.heard })
  @verdict is not some(:met | :missed) or are_believable(compared)
}

spec fn are_believable(pairs: [Comparison]) -> Bool {
  opaque
  every it in pairs {
    -30 <= (it.before.yard - it.after.yard) - (it.before.reference - it.after.reference) <= 30
  }
}

// README.md's rule for a yard's verdict. Only one with three dates of each survey has a margin.
spec fn YardResult.is_judged_by(self, goal: Goal?) -> Bool {
  target = goal?.reduction else return @verdict is none
  margin = @margin else return @verdict == :unsure
  effect = @effect else return false
  (shown, is_believable) = (effect.reduction, effect.least >= -30 and effect.most <= 30)
  (@dates_before is some(before) and before >= 3)
    and (@dates_after is some(after) and after >= 3)
    and @verdict is not none
    and (@verdict == :met) == (is_believable and shown.units - margin.units >= target.units)
    and (@verdict == :missed) == (is_believable and shown.units + margin.units < target.units)
}

// Whether it shows `goal`, each verdict goes by that, and the wall counts each yard's homes once.
pub spec fn Results.is_judged_by(self, goal: Goal?) -> Bool {
  opaque
  @goal == goal and (every yard in @yards { yard.is_judged_by(goal) }) and match (goal, @wall) {
    (some(set), some(wall)) => wall.is_judged_by(set)
      and wall.met == @homes_that(:met, set)
      and wall.missed == @homes_that(:missed, set)
      and wall.unsure == @homes_that(:unsure, set)
    (none, none) => true
    else => false
  }
}

spec fn Results.homes_that(self, verdict: Verdict, goal: Goal) -> Int {
  @yards.sum(yard => if yard.verdict == verdict {
    Int(goal.homes.get(yard.site) else 1)
  } else {
    0
  })
}

// `quieter` has the same pairs as `found`, with each one's later levels changed by an amount of its
// own, at both meters alike.
pub proof fn equal_drops_change_no_verdict(
  yard: NamedSite,
  found: Findings,
  quieter: Findings,
  clocks: Zone,
  goal: Goal?,
) {
  require quieter.matches.size == found.matches.size
  require every i, was in found.matches {
    now = quieter.matches[i]
    now.before == was.before
      and now.after.start == was.after.start
      and was.after.heard.yard - now.after.heard.yard
        == was.after.heard.reference - now.after.heard.reference
  }

  claim if result_for(yard, found, clocks, goal) returns original
      and result_for(yard, quieter, clocks, goal) returns changed {
    (changed.margin, changed.verdict) == (original.margin, original.verdict)
  }

  reduction.equal_drops_change_nothing(
    found.matches.map(it => it.comparison()),
    quieter.matches.map(it => it.comparison()),
  )
  margin.equal_drops_change_no_margin(
    found.matches.map(it => it.dated(clocks)),
    quieter.matches.map(it => it.dated(clocks)),
  )
}
