// One-second readings.
fn each_second(levels: [Level?]) -> List<Reading?> {
  levels.map(heard => heard.map(level => Reading { level, continues: false }))
}

test "a recording takes repeats and fills gaps, but refuses a contradiction" {
  first = Recording {}.merged(10, each_second([60, none, 62])) else panic("it was empty")
  expect first.merged(10, each_second([60, none, 62])) == first
  expect first.merged(12, each_second([62.01])) is none
  expect first.merged(12, [Reading { level: 62, continues: true }]) is none

  second = first.merged(10, each_second([none, 61, 62, 63])) else panic("they agree")
  expect second.readings[9..15] == each_second([none, 60, 61, 62, 63, none])
  expect second.keeps(first) and not first.keeps(second)
}
