// A wall's design goal.
import json { Json }
import ./reduction { Reduction }

pub type Target = Reduction where 0.1 <= it <= 30
pub type Share = Int where 1 <= it <= 100
pub type Homes = Int where 0 <= it <= 1_000

// The wall should give `reduction` to `percent` of the homes. `homes` has how many a yard stands
// for, by its id.
pub data Goal { reduction: Target, percent: Share, homes: Map<Text, Homes> = Map() }
pub Goal is Json
