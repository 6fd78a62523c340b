fn steady(level: Level, seconds: Int) -> List<Second> { List.filled(seconds, Second.used(level)) }

test "levels are averaged as energy" {
  expect tally([:used(60), :used(70)]).average() == 67.40
  expect tally(steady(50, 3_599) + steady(100, 1)).average() == 64.59
}

test "a steady sound averages to its own level, at every level" {
  for hundredths in 0..=14_000 {
    level = Decibels.units(hundredths)
    expect tally(steady(level, 3)).average() == level
  }
}

test "excluded and missing seconds aren't taken for silence" {
  total = tally([:excluded, :used(70), :missing, :missing])
  expect (total.used, total.excluded, total.missing) == (1, 1, 2)
  expect total.average() == 70
  expect tally([:excluded, :missing]).average() is none
  expect tally([]).average() is none
}

test "the average matches the textbook formula" (first: Level, others: List<Level>) {
  levels = others + [first]
  mean = levels.sum(level => (F64(level) * F64(10).ln() / 10.0).exp()) / F64(levels.size)
  average = tally(levels.map(level => Second.used(level))).average() else panic("there's a level")
  expect F64(average).is_near(10.0 * mean.log10(), 0.0053)
}
