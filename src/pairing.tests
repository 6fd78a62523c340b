import ./conditions { Flow, period }

fn flows(vehicles: [Flow]) -> List<Candidate> {
  vehicles.map(flow => Candidate {
    date: 0,
    setting: Setting { conditions: period(2, 90, flow), reference: 76 },
  })
}

fn paired(before: [Flow], after: [Flow]) -> List<(Int, Int)> {
  pair_up(flows(before), flows(after)).map(pair => (Int(pair.before), Int(pair.after)))
}

test "each later period gets the closest earlier one that's free" {
  expect paired([900, 3_000, 1_000], [1_010, 1_000, 1_000, 3_100]) == [(2, 0), (0, 1), (1, 3)]
}

test "ties are paired in order" {
  expect paired([500, 500, 500], [500, 500]) == [(0, 0), (1, 1)]
}

test "there may be no pairs" {
  expect paired([], [500]).is_empty() and paired([500], []).is_empty()
  expect paired([500], [5_000]).is_empty()
}
