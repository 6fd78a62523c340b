fn compare(yard: (Level, Level), reference: (Level, Level)) -> Comparison {
  Comparison {
    before: Heard { yard: yard.0, reference: reference.0 },
    after: Heard { yard: yard.1, reference: reference.1 },
  }
}

test "the wall gets the yard's drop less the reference's" {
  expect effect_of([compare(yard: (70, 60), reference: (80, 78))])?.reduction == 8
  expect effect_of([compare(yard: (70, 70), reference: (80, 81))])?.reduction == 1
  expect effect_of([compare(yard: (70, 69), reference: (80, 77))])?.reduction == -2
  expect effect_of([compare(yard: (0, 140), reference: (140, 0))])?.reduction == -280
  expect effect_of([]) is none
}

test "pairs are averaged as energy" {
  pairs = [
    compare(yard: (70, 60), reference: (80, 80)),
    compare(yard: (60, 59), reference: (70, 69)),
  ]
  expect effect_of(pairs) == Effect {
    reduction: 7.4,
    before: 67.40,
    after: 59.53,
    adjusted_after: 60,
    least: 0,
    most: 10,
  }
}

// Averaging each meter first would give the wall 2.2 dB here.
test "a drop in just one pair isn't credited" {
  pairs = [
    compare(yard: (75, 65), reference: (80, 70)),
    compare(yard: (55, 55), reference: (70, 70)),
  ]
  expect effect_of(pairs)?.reduction == 0
}

test "the wall never gets more than in its best pair, or less than in its worst" (
  levels: List<[Level; 4]>,
) {
  effect = effect_of(levels.map(it => compare((it[0], it[1]), (it[2], it[3])))) else return
  expect F64(effect.least) - 0.061 <= F64(effect.reduction) <= F64(effect.most) + 0.061
}

fn repeated(second: Second, count: Int) -> List<Second> { List.filled(count, second) }

test "a truck that only one meter was listening to counts at neither" {
  gap = each(Second.missing, Second.excluded)
  (steady, truck) = (repeated(:used(60), 675), repeated(:used(90), 225))
  expect heard_together(steady + repeated(gap, 225), steady + truck)
    == Heard { yard: 60, reference: 60 }
  expect heard_together(steady + truck, steady + repeated(gap, 225))
    == Heard { yard: 60, reference: 60 }
}

test "a quarter hour needs 675 seconds that both meters used" {
  yard = repeated(:missing, 113) + repeated(:used(60), 787)
  expect heard_together(yard, yard.reversed()) is none
}

// The proofs start from each period's averages, and this starts from its seconds.
test "a drop in every second at both meters earns nothing" (
  seconds: List<(Level, Level)>,
  drop: Level,
) {
  if seconds.is_empty() { return }

  room = seconds.map(((a, b)) => min(a, b)).min() else panic("it isn't empty")
  heard = [Decibels(0), min(drop, room)].map(by => {
    yard = List.filled_by(900, i => Second.used(seconds[i % seconds.size].0 - by))
    reference = List.filled_by(900, i => Second.used(seconds[i % seconds.size].1 - by))
    heard_together(yard, reference) else panic("every second is used")
  })

  expect effect_of([Comparison { before: heard[0], after: heard[1] }])?.reduction == 0
}
