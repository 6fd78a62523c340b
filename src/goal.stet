// A wall's design goal, and whether it was met.
import json { Json }
import ./margin { Margin }
import ./reduction { Effect, Reduction }
import ./sound { Decibels }

pub type Target = Reduction where 0.1 <= it <= 30
pub type Share = Int where 1 <= it <= 100
pub type Homes = Int where 0 <= it <= 1_000

// The wall should give `reduction` to `percent` of the homes. `homes` has how many a yard stands
// for, by its id.
pub data Goal { reduction: Target, percent: Share, homes: Map<Text, Homes> = Map() }
pub Goal is Json

pub fn Goal.homes_at(self, yard: Str) -> Homes { @homes.get(yard) else 1 }

pub type Verdict = met | missed | unsure

// No wall changes a level by more than this, so a pair that does is from a faulty meter.
const max_change: Decibels = 30

// Takes a yard's effect and margin as they're shown, so that anyone can check the answer.
pub fn Goal.verdict_on(self, shown: Effect?, shown_margin: Margin?) -> Verdict {
  claim if shown is some(effect)
      and effect.least >= -30
      and effect.most <= 30
      and shown_margin is some(margin) {
    if margin >= 0 {
      (result is :met) == (effect.reduction.units - margin.units >= @reduction.units)
        and (result is :missed) == (effect.reduction.units + margin.units < @reduction.units)
    }
  } else {
    result is :unsure
  }

  effect = shown else return :unsure
  margin = shown_margin else return :unsure
  if effect.most > max_change or effect.least < -max_change { return :unsure }
  if effect.reduction - margin >= @reduction { return :met }
  if effect.reduction + margin < @reduction { :missed } else { :unsure }
}

// How many homes have each verdict, and the wall's own.
pub data Wall { met: Int, missed: Int, unsure: Int, verdict: Verdict }

pub fn Goal.wall_with(self, met: Int, missed: Int, unsure: Int) -> Wall {
  claim (result.met, result.missed, result.unsure) == (met, missed, unsure)
  claim if met >= 0 and missed >= 0 and unsure >= 0 { result.is_judged_by(self) }

  all = met + missed + unsure
  verdict: Verdict = if all > 0 and 100 * met >= @percent * all {
    :met
  } else if 100 * (met + unsure) < @percent * all {
    :missed
  } else {
    :unsure
  }

  Wall { met, missed, unsure, verdict }
}

// README.md's rule for the wall's verdict.
pub spec fn Wall.is_judged_by(self, goal: Goal) -> Bool {
  all = @met + @missed + @unsure
  if all == 0 { return @verdict is :unsure }

  (@verdict is :met) == (100 * @met >= goal.percent * all)
    and (@verdict is :missed) == (100 * (@met + @unsure) < goal.percent * all)
}

// However many of the unsure homes turn out to have met the goal, a wall that was said to have met
// or missed it still has.
pub proof fn unsure_homes_never_decide(
  goal: Goal,
  met: Size,
  missed: Size,
  unsure: Size,
  lucky: Size,
) {
  require lucky <= unsure

  spec verdict = goal.wall_with(met, missed, unsure).verdict
  claim verdict is :unsure
    or goal.wall_with(met + lucky, missed + unsure - lucky, 0).verdict == verdict
}
