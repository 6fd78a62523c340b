// Counts the homes that have each verdict, which decide the wall's own.
import ./goal { Goal, Verdict, Wall }
import ./results { YardResult }

pub fn wall_for(yards: [YardResult], goal: Goal) -> Wall {
  goal.wall_with(
    met: homes_with(:met, yards, goal),
    missed: homes_with(:missed, yards, goal),
    unsure: homes_with(:unsure, yards, goal),
  )
}

fn homes_with(verdict: Verdict, yards: [YardResult], goal: Goal) -> Int {
  yards.sum(yard => if yard.verdict == verdict { Int(goal.homes_at(yard.site)) } else { 0 })
}
