// The route that says how much the wall helped each yard.
part judging

import json { Json }
import zone { Zone }
import server/http { Request, SignedIn }
import server/verbs { Verbs }
import ./access { Permit }
import ./goal { Goal, Verdict, Wall }
import ./history
import ./homes
import ./margin { DatedPair, Margin }
import ./reduction { Comparison, Effect }
import ./request_limits
import ./sites { NamedSite }
import ./state { database, reference, State }
import ./survey { Findings }

pub fn add_routes(edit router: http.Router<Text>) {
  router.with(request_limits.long_read, group => {
    group.read("GET /studies/:study/reductions", list_reductions)
  })
}

// A report saves these. One from before there were margins has none of the fields after `effect`.
pub data YardResult {
  site: Text,
  name: Text,
  usable_before: Int,
  usable_after: Int,
  pairs: Int,
  effect: Effect?,
  dates_before: Int? = none,
  dates_after: Int? = none,
  margin: Margin? = none,
  verdict: Verdict? = none,
}

pub YardResult is Json { writes_null = true }
pub data Results { yards: List<YardResult>, goal: Goal?, wall: Wall? }
pub Results is Json { writes_null = true }

fn list_reductions(caller: SignedIn<Text>, request: Request, study: Str) -> Results {
  database.read(request, state => reductions_for(state, caller.id, study))
}

pub fn reductions_for(state: State, member: Str, study: Str) -> Results {
  results_for(state, access.permit(state, member, study, :see_measurements))
}

pub fn results_for(state: State, permit: Permit) -> Results {
  proved require state.studies.row(permit.study_id) == permit.study
  claim if succeeds and history.is_valid(state) {
    every yard in result.yards { yard.is_for(state, permit.study_id) }
  }

  claim if succeeds { result.is_judged_by(permit.study.goal) }

  yards = sites.all(state, permit).filter(site => site.id != reference)
  ids = yards.map(yard => yard.id)
  findings = survey.findings(state, permit, ids)
  (clocks, goal) = (permit.study.clocks(), permit.study.goal)
  results = List.filled_by(yards.size, at => result_for(yards[at], findings[at], clocks, goal))
  prove if history.is_valid(state)
      and state.studies.row(permit.study_id)?.surveys is some(surveys) {
    every at, yard in results {
      findings[at].is_for(state, permit.study_id, ids[at], surveys)
        and ids[at] == yard.site
        and yard.sums_up(findings[at], clocks)
        and yard.doubts_wild_pairs(findings[at])
    }
  }

  with_wall(results, goal)
}

fn with_wall(take yards: List<YardResult>, goal: Goal?) -> Results {
  proved require every yard in yards { yard.is_judged_by(goal) }
  claim identical(result.yards, old yards), result.is_judged_by(goal)

  wall = goal.map(it => homes.wall_for(yards, it))
  Results { yards, goal, wall }
}

fn result_for(yard: NamedSite, found: Findings, clocks: Zone, goal: Goal?) -> YardResult {
  claim result.site == yard.id, result.sums_up(found, clocks)
  claim result.doubts_wild_pairs(found), result.is_judged_by(goal)

  (compared, dated) =
    (found.matches.map(it => it.comparison()), found.matches.map(it => it.dated(clocks)))
  effect = reduction.effect_of(compared)
  certainty = margin.certainty_of(dated)
  prove dated == found.matches.map(it => DatedPair {
    before: clocks.to_local(Moment.from_seconds(it.before.start)).date,
    after: clocks.to_local(Moment.from_seconds(it.after.start)).date,
    comparison: Comparison { before: it.before.heard, after: it.after.heard },
  })

  YardResult {
    site: yard.id,
    name: yard.name,
    usable_before: found.usable_before.size,
    usable_after: found.usable_after.size,
    pairs: found.matches.size,
    effect,
    dates_before: certainty.dates_before,
    dates_after: certainty.dates_after,
    margin: certainty.margin,
    verdict: goal.map(it => it.verdict_on(effect, certainty.margin)),
  }
}
