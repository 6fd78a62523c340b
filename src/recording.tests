test "a recording takes repeats and fills gaps, but refuses a contradiction" {
  first = Recording {}.merged(10, [60, none, 62]) else panic("it was empty")
  expect first.merged(10, [60, none, 62]) == first
  expect first.merged(12, [62.01]) is none

  second = first.merged(10, [none, 61, 62, 63]) else panic("they agree")
  expect second.levels[9..15] == [none, 60, 61, 62, 63, none]
  expect second.keeps(first) and not first.keeps(second)
}
