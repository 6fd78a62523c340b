// The route that says how much the wall helped each yard.
import json { Json }
import zone { Zone }
import server/http { Request, SignedIn }
import server/verbs { Verbs }
import ./access { Permit }
import ./goal { Goal, Verdict, Wall }
import ./history
import ./margin { DatedPair, Margin }
import ./reduction { Comparison, Effect }
import ./request_limits
import ./sites { NamedSite }
import ./state { database, reference, State }
import ./survey { Findings }

pub fn add_routes(edit router: http.Router<Text>) {
  router.with(request_limits.long_read, group => {
    group.read("GET /studies/:study/reductions", list_reductions)
  })
}

// A report saves these. One from before there were margins has none of the fields after `effect`.
pub data YardResult {
  site: Text,
  name: Text,
  usable_before: Int,
  usable_after: Int,
  pairs: Int,
  effect: Effect?,
  dates_before: Int? = none,
  dates_after: Int? = none,
  margin: Margin? = none,
  verdict: Verdict? = none,
}

pub YardResult is Json { writes_null = true }
pub data Results { yards: List<YardResult>, goal: Goal?, wall: Wall? }
pub Results is Json { writes_null = true }

// Whether it has just the counts, the effect and the margin of that yard's own pairs, and has
// neither met nor missed the goal if one of those is beyond 30 dB either way.
pub spec fn YardResult.is_for(self, state: State, study: Str) -> Bool {
  opaque
  saved = state.studies.row(study) else return false
  surveys = saved.surveys else return false
  any id: Text {
    id == @site and any found: Findings {
      found.is_for(state, study, id, surveys) and @sums_up(found, saved.clocks())
    }
  }
}

spec fn YardResult.sums_up(self, found: Findings, clocks: Zone) -> Bool {
  opaque
  compared = found.matches.map(it => Comparison { before: it.before.heard, after: it.after.heard })
  dated = found.matches.map(it => DatedPair {
    before: clocks.to_local(Moment.from_seconds(it.before.start)).date,
    after: clocks.to_local(Moment.from_seconds(it.after.start)).date,
    comparison: Comparison { before: it.before.heard, after: it.after.heard },
  })

  (@usable_before, @usable_after, @pairs)
      == (found.usable_before.size, found.usable_after.size, compared.size)
    and @effect == reduction.effect_of(compared)
    and @dates_before == Set.of(dated.map(pair => pair.before)).size
    and @dates_after == Set.of(dated.map(pair => pair.after)).size
    and @margin == margin.certainty_of(dated).margin
    and (@verdict is not some(:met | :missed) or are_believable(compared))
}

spec fn are_believable(pairs: [Comparison]) -> Bool {
  opaque
  every it in pairs {
    -30 <= (it.before.yard - it.after.yard) - (it.before.reference - it.after.reference) <= 30
  }
}

// README.md's rule for a yard's verdict. Only one with three dates of each survey has a margin.
spec fn YardResult.is_judged_by(self, goal: Goal?) -> Bool {
  target = goal?.reduction else return @verdict is none
  margin = @margin else return @verdict == :unsure
  effect = @effect else return false
  (shown, is_believable) = (effect.reduction, effect.least >= -30 and effect.most <= 30)
  (@dates_before is some(before) and before >= 3)
    and (@dates_after is some(after) and after >= 3)
    and @verdict is not none
    and (@verdict == :met) == (is_believable and shown.units - margin.units >= target.units)
    and (@verdict == :missed) == (is_believable and shown.units + margin.units < target.units)
}

// Whether it shows `goal`, each verdict goes by that, and the wall counts each yard's homes once.
pub spec fn Results.is_judged_by(self, goal: Goal?) -> Bool {
  opaque
  @goal == goal and (every yard in @yards { yard.is_judged_by(goal) }) and match (goal, @wall) {
    (some(set), some(wall)) => wall.is_judged_by(set)
      and wall.met == @homes_that(:met, set)
      and wall.missed == @homes_that(:missed, set)
      and wall.unsure == @homes_that(:unsure, set)
    (none, none) => true
    else => false
  }
}

spec fn Results.homes_that(self, verdict: Verdict, goal: Goal) -> Int {
  @yards.sum(yard => if yard.verdict == verdict {
    Int(goal.homes.get(yard.site) else 1)
  } else {
    0
  })
}

fn list_reductions(caller: SignedIn<Text>, request: Request, study: Str) -> Results {
  database.read(request, state => reductions_for(state, caller.id, study))
}

pub fn reductions_for(state: State, member: Str, study: Str) -> Results {
  results_for(state, access.permit(state, member, study, :see_measurements))
}

pub fn results_for(state: State, permit: Permit) -> Results {
  proved require state.studies.row(permit.study_id) == permit.study
  claim if succeeds and history.is_valid(state) {
    every yard in result.yards { yard.is_for(state, permit.study_id) }
  }

  claim if succeeds { result.is_judged_by(permit.study.goal) }

  yards = sites.all(state, permit).filter(site => site.id != reference)
  ids = yards.map(yard => yard.id)
  findings = survey.findings(state, permit, ids)
  (clocks, goal) = (permit.study.clocks(), permit.study.goal)
  results = List.filled_by(yards.size, at => result_for(yards[at], findings[at], clocks, goal))
  prove if history.is_valid(state)
      and state.studies.row(permit.study_id)?.surveys is some(surveys) {
    every at, yard in results {
      findings[at].is_for(state, permit.study_id, ids[at], surveys)
        and ids[at] == yard.site
        and yard.sums_up(findings[at], clocks)
    }
  }

  with_wall(results, goal)
}

fn with_wall(take yards: List<YardResult>, goal: Goal?) -> Results {
  proved require every yard in yards { yard.is_judged_by(goal) }
  claim identical(result.yards, old yards), result.is_judged_by(goal)

  wall = goal.map(
    it => it.wall_with(
      met: homes_with(:met, yards, it),
      missed: homes_with(:missed, yards, it),
      unsure: homes_with(:unsure, yards, it),
    )
  )

  Results { yards, goal, wall }
}

fn homes_with(verdict: Verdict, yards: [YardResult], goal: Goal) -> Int {
  yards.sum(yard => if yard.verdict == verdict { Int(goal.homes_at(yard.site)) } else { 0 })
}

fn result_for(yard: NamedSite, found: Findings, clocks: Zone, goal: Goal?) -> YardResult {
  claim result.site == yard.id, result.sums_up(found, clocks), result.is_judged_by(goal)

  (compared, dated) =
    (found.matches.map(it => it.comparison()), found.matches.map(it => it.dated(clocks)))
  effect = reduction.effect_of(compared)
  certainty = margin.certainty_of(dated)
  prove dated == found.matches.map(it => DatedPair {
    before: clocks.to_local(Moment.from_seconds(it.before.start)).date,
    after: clocks.to_local(Moment.from_seconds(it.after.start)).date,
    comparison: Comparison { before: it.before.heard, after: it.after.heard },
  })

  prove if effect is some(shown) and shown.least >= -30 and shown.most <= 30 {
    are_believable(compared)
  }

  YardResult {
    site: yard.id,
    name: yard.name,
    usable_before: found.usable_before.size,
    usable_after: found.usable_after.size,
    pairs: found.matches.size,
    effect,
    dates_before: certainty.dates_before,
    dates_after: certainty.dates_after,
    margin: certainty.margin,
    verdict: goal.map(it => it.verdict_on(effect, certainty.margin)),
  }
}

// `quieter` has the same pairs as `found`, with each one's later levels changed by an amount of its
// own, at both meters alike.
pub proof fn equal_drops_change_no_verdict(
  yard: NamedSite,
  found: Findings,
  quieter: Findings,
  clocks: Zone,
  goal: Goal?,
) {
  require quieter.matches.size == found.matches.size
  require every i, was in found.matches {
    now = quieter.matches[i]
    now.before == was.before
      and now.after.start == was.after.start
      and was.after.heard.yard - now.after.heard.yard
        == was.after.heard.reference - now.after.heard.reference
  }

  claim if result_for(yard, found, clocks, goal) returns original
      and result_for(yard, quieter, clocks, goal) returns changed {
    (changed.margin, changed.verdict) == (original.margin, original.verdict)
  }

  reduction.equal_drops_change_nothing(
    found.matches.map(it => it.comparison()),
    quieter.matches.map(it => it.comparison()),
  )
  margin.equal_drops_change_no_margin(
    found.matches.map(it => it.dated(clocks)),
    quieter.matches.map(it => it.dated(clocks)),
  )
}
