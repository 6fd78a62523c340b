test "a span grows to the intervals that it touches, and no further" {
  // Three intervals of three seconds each, from 100.
  readings = List.filled_by(9, i => some(Reading { level: 60, continues: i % 3 > 0 }))
  for (from, to, wider) in [
    (104, 105, (103, 106)),
    (103, 106, (103, 106)),
    (50, 104, (50, 106)),
    (102, 200, (100, 200)),
  ] {
    span = to_whole_intervals(Span { from, to }, 100, readings)
    expect (span.from, span.to) == wider
  }
}
