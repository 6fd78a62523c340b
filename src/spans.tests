test "a span is cut at the multiples of a size" {
  expect Span { from: 5, to: 25 }.pieces(10).map(piece => (piece.from, piece.to))
    == [(5, 10), (10, 20), (20, 25)]
  expect Span { from: 10, to: 20 }.pieces(10) == [Span { from: 10, to: 20 }]
  expect Span { from: 7, to: 7 }.pieces(10).is_empty()
}

fn read_day(from: Str, to: Str) -> Span { read(Timestamp.parse(from), Timestamp.parse(to), 1) }

test "a period is in whole seconds, and isn't empty, backward or too long" {
  from = "1970-01-01T01:00:10+01:00"
  expect read_day(from, "1970-01-02T00:00:10Z") == Span { from: 10, to: day + 10 }

  to = each(
    from,
    "1970-01-01T00:00:09Z",
    "1970-01-01T00:00:11.5Z",
    "1970-01-02T00:00:11Z",
    "1969-12-31T00:00:00Z",
  )
  expect read_day(from, to) fails error.Error { status: 400, .. }
}
