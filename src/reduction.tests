import ./conditions { Weather }
import ./recording { Reading }
import ./sound { Second }

fn compare(yard: (Level, Level), reference: (Level, Level)) -> Comparison {
  Comparison {
    before: Heard { yard: yard.0, reference: reference.0 },
    after: Heard { yard: yard.1, reference: reference.1 },
  }
}

test "the wall gets the yard's drop less the reference's" {
  expect effect_of([compare(yard: (70, 60), reference: (80, 78))])?.reduction == 8
  expect effect_of([compare(yard: (70, 70), reference: (80, 81))])?.reduction == 1
  expect effect_of([compare(yard: (70, 69), reference: (80, 77))])?.reduction == -2
  expect effect_of([compare(yard: (0, 140), reference: (140, 0))])?.reduction == -280
  expect effect_of([]) is none
}

test "pairs are averaged as energy" {
  pairs = [
    compare(yard: (70, 60), reference: (80, 80)),
    compare(yard: (60, 59), reference: (70, 69)),
  ]
  expect effect_of(pairs) == Effect {
    reduction: 7.4,
    before: 67.40,
    after: 59.53,
    adjusted_after: 60,
    least: 0,
    most: 10,
  }
}

// Averaging each meter first would give the wall 2.2 dB here.
test "a drop in just one pair isn't credited" {
  pairs = [
    compare(yard: (75, 65), reference: (80, 70)),
    compare(yard: (55, 55), reference: (70, 70)),
  ]
  expect effect_of(pairs)?.reduction == 0
}

test "the wall never gets more than in its best pair, or less than in its worst" (
  levels: List<[Level; 4]>,
) {
  effect = effect_of(levels.map(it => compare((it[0], it[1]), (it[2], it[3])))) else return
  expect F64(effect.least) - 0.061 <= F64(effect.reduction) <= F64(effect.most) + 0.061
}

test "an effect matches the formulas in README.md" (levels: List<[Level; 4]>) {
  effect = effect_of(levels.map(it => compare((it[0], it[1]), (it[2], it[3])))) else return
  before = energy_average(levels.map(it => F64(it[0])))
  after = energy_average(levels.map(it => F64(it[1])))
  adjusted = energy_average(levels.map(it => F64(it[1]) + F64(it[2]) - F64(it[3])))
  expect F64(effect.before).is_near(before, 0.0051)
  expect F64(effect.after).is_near(after, 0.0051)
  expect F64(effect.adjusted_after).is_near(adjusted, 0.0051)

  // Both averages are rounded to a hundredth, and then their difference to a tenth.
  expect F64(effect.reduction).is_near(before - adjusted, 0.0601)

  drops = levels.map(it => (it[0] - it[1]) - (it[2] - it[3]))
  expect drops.min() == effect.least and drops.max() == effect.most
}

fn energy_average(levels: [F64]) -> F64 {
  10.0 * (levels.sum(level => F64(10).pow(level / 10.0)) / F64(levels.size)).log10()
}

fn repeated(second: Second, count: Int) -> List<Second> { List.filled(count, second) }

// A meter that logs each of `intervals` in turn from time 0, as its length and how it counts.
// There's no wind.
fn track_of(intervals: [(Int, Second)]) -> Track {
  var readings = List<Reading?>(), seconds = List<Second>()
  for (length, second) in intervals {
    level = if second is :used(heard) { heard } else { Level(0) }
    for i in 0..length {
      readings.push(if second is :missing { none } else { Reading { level, continues: i > 0 } })
      seconds.push(second)
    }
  }

  calm = Weather { wind_speed: 0, wind_from: 0, rain: false }
  Track { start: 0, readings, seconds, weather: List.filled(seconds.size.ceil_div(900), calm) }
}

const first_quarter = Span { from: 0, to: 900 }

// Compares a quarter hour of two meters that both log every second.
fn each_second_together(yard: [Second], reference: [Second]) -> Heard? {
  (at_yard, at_reference) = (yard.map(it => (1, it)), reference.map(it => (1, it)))
  heard_together(track_of(at_yard), track_of(at_reference), first_quarter)
}

test "a truck that only one meter was listening to counts at neither" {
  gap = each(Second.missing, Second.excluded)
  (steady, truck) = (repeated(:used(60), 675), repeated(:used(90), 225))
  expect each_second_together(steady + repeated(gap, 225), steady + truck)
    == Heard { yard: 60, reference: 60 }
  expect each_second_together(steady + truck, steady + repeated(gap, 225))
    == Heard { yard: 60, reference: 60 }
}

test "a quarter hour needs 675 seconds that both meters used" {
  yard = repeated(:missing, 113) + repeated(:used(60), 787)
  expect each_second_together(yard, yard.reversed()) is none
}

fn steady(length: Int, count: Int, level: Level) -> List<(Int, Second)> {
  List.filled(count, (length, Second.used(level)))
}

// Compares the first quarter hour, and expects the same answer with the meters swapped.
fn either_way(yard: [(Int, Second)], reference: [(Int, Second)]) -> Heard? {
  heard = heard_together(track_of(yard), track_of(reference), first_quarter)
  expect heard_together(track_of(reference), track_of(yard), first_quarter)
    == heard.map(it => Heard { yard: it.reference, reference: it.yard })
  heard
}

test "one lost second costs the whole of the other meter's interval, even in another quarter hour" {
  gap = [(1, each(Second.missing, Second.excluded))]
  expect either_way(steady(3_600, 1, 60), steady(1, 3_599, 70) + gap) is none

  truck = gap + steady(1, 224, 90)
  expect either_way(steady(225, 3, 60) + steady(225, 1, 80), steady(1, 675, 70) + truck)
    == Heard { yard: 60, reference: 70 }
  expect either_way(steady(674, 1, 60) + steady(226, 1, 60), steady(1, 899, 70) + gap) is none
}

test "an interval that reaches past the quarter hour counts for just its seconds inside it" {
  yard = steady(600, 1, 60) + steady(600, 1, 67.40)
  reference = steady(300, 3, 70) + steady(300, 1, 80)
  expect either_way(yard, reference) == Heard { yard: 63.98, reference: 73.98 }

  // Here those are 300, and the other 600 are missing.
  expect either_way([(600, :missing)] + steady(3_000, 1, 60), steady(60, 60, 70)) is none
}

test "intervals that are out of step are compared only if both are a minute or less" {
  late = steady(1, 1, 70) + steady(60, 60, 70)
  expect either_way(steady(60, 60, 60), late) == Heard { yard: 60, reference: 70 }
  expect either_way(steady(7, 200, 60), late) == Heard { yard: 60, reference: 70 }
  expect either_way(steady(3_600, 1, 60), late) is none
  expect either_way(steady(61, 20, 60), steady(60, 21, 70)) is none
}

// The proofs start from each period's averages, and this starts from its seconds.
test "a drop in every second at both meters earns nothing" (
  seconds: List<(Level, Level)>,
  drop: Level,
) {
  if seconds.is_empty() { return }

  room = seconds.map(((a, b)) => min(a, b)).min() else panic("it isn't empty")
  heard = [Decibels(0), min(drop, room)].map(by => {
    yard = List.filled_by(900, i => Second.used(seconds[i % seconds.size].0 - by))
    reference = List.filled_by(900, i => Second.used(seconds[i % seconds.size].1 - by))
    each_second_together(yard, reference) else panic("every second is used")
  })

  expect effect_of([Comparison { before: heard[0], after: heard[1] }])?.reduction == 0
}
