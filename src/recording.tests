// One-second readings.
fn each_second(levels: [Level?]) -> List<Reading?> {
  levels.map(heard => heard.map(level => Reading { level, continues: false }))
}

test "a recording takes repeats and fills gaps, but refuses a contradiction" {
  first = Recording {}.merged(10, each_second([60, none, 62])) else panic("it was empty")
  expect first.merged(10, each_second([60, none, 62])) == first
  expect first.merged(12, each_second([62.01])) is none
  expect first.merged(12, [Reading { level: 62, continues: true }]) is none

  second = first.merged(10, each_second([none, 61, 62, 63])) else panic("they agree")
  expect second.readings[9..15] == each_second([none, 60, 61, 62, 63, none])
  expect second.only_adds_to(first) and not first.only_adds_to(second)
  expect first.only_removes_from(second) and not second.only_removes_from(first)
}
