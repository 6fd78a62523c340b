test "a second is excluded once, however many exclusions have it, and only if it was measured" {
  levels: List<Level?> = [60, 61, none, 63, 64, 65]
  exclusions = [Span { from: 103, to: 104 }, Span { from: 101, to: 105 }, Span { from: 0, to: 100 }]
  expect screen(100, levels, exclusions)
    == [:used(60), :excluded, :missing, :excluded, :excluded, :used(65)]
}

fn summary_of(levels: [Level]) -> Summary {
  var summary = Summary {}
  summary.add(levels.map(level => Second.used(level)) + [:excluded, :missing])
  summary
}

test "the background ignores passing trucks, and brief lulls" {
  expect summary_of(List.filled(2, Level(45)) + List.filled(8, Level(85))).background() == 45
  expect summary_of(List.filled(1, Level(45)) + List.filled(9, Level(85))).background() == 85
  expect summary_of([]).background() is none
}

test "the background is the highest level that 90% of seconds reach" (
  first: Level,
  others: List<Level>,
) {
  levels = others + [first]
  reached = levels.filter(level => levels.count(other => other >= level) * 10 >= levels.size * 9)
  expect summary_of(levels).background() == reached.max()
}

test "a summary is the same wherever its period is split" (
  early: List<Second>,
  late: List<Second>,
) {
  var whole = Summary {}, in_parts = Summary {}
  whole.add(early + late)
  in_parts.add(early)
  in_parts.add(late)
  expect in_parts == whole
}
