// Publishing reads and then writes. These tests put those steps in orders that a simulation seldom
// finds, and at times of their own choosing.
import server/saved_state
import ./spans { Span }
import ./state { reference, Site, Study, Surveys }

fn surveyed_study() -> State {
  surveys = Surveys { before: Span { from: 0, to: 900 }, after: Span { from: 900, to: 1_800 } }
  var state = State {}
  state.studies.put("elm", Study { engineer: "ann", name: "Elm Street", time_zone: "UTC", surveys })
  add_site(edit state, reference)
  state
}

fn add_site(edit state: State, id: Str) {
  state.sites.put(("elm", id), Private("elm", Site { name: "A site" }))
}

// Takes a turn and works out a draft, as the route does.
fn begin(state: State, edit tx: Tx) -> (Text, Draft) {
  (take_turn(state, edit tx, "elm"), draft_for(state, "ann", "elm"))
}

// Returns how many yards the report has afterwards.
fn save_at(edit state: State, second: Int, begun: (Text, Draft)) -> Int {
  tx = saved_state.fake_tx("ann", Moment.from_seconds(second))
  _ = save(edit state, tx, "elm", begun.0, begun.1)
  report_for(state, "ann", "elm").yards.size
}

test "of two reports begun at the same instant, the later stays, whichever is done first" {
  is_overtaken = each(false, true)
  var state = surveyed_study(), tx = saved_state.fake_tx("ann", Moment.from_seconds(100))
  first = begin(state, edit tx)
  add_site(edit state, "yard")
  second = begin(state, edit tx)

  _ = save_at(edit state, 102, if is_overtaken { second } else { first })
  expect save_at(edit state, 103, if is_overtaken { first } else { second }) == 1
}

test "a report can be replaced at once, or after the clock is set back" {
  now = each(100, 50)
  var state = surveyed_study(), tx = saved_state.fake_tx("ann", Moment.from_seconds(100))
  first = begin(state, edit tx)
  expect save_at(edit state, 100, first) == 0
  add_site(edit state, "yard")
  second = begin(state, edit tx)
  expect save_at(edit state, now, second) == 1
}

test "a goal that's set while a report is worked out isn't shown beside the old goal's verdicts" {
  var state = surveyed_study(), tx = saved_state.fake_tx("ann", Moment.from_seconds(100))
  _ = studies.save_goal(edit state, tx, "elm", Goal { reduction: 7, percent: 50 })
  begun = begin(state, edit tx)
  _ = studies.save_goal(edit state, tx, "elm", Goal { reduction: 9, percent: 50 })
  _ = save_at(edit state, 101, begun)
  expect report_for(state, "ann", "elm").goal?.reduction == 7
}

// The store gives an older row's missing fields their defaults, as these records get here.
test "a report from before there were goals has null for each new field" {
  yard = YardResult {
    site: "1",
    name: "12 Elm",
    usable_before: 0,
    usable_after: 0,
    pairs: 0,
    effect: none,
  }

  surveys = Surveys { before: Span { from: 0, to: 900 }, after: Span { from: 900, to: 1_800 } }
  report = Report { turn: "1", published: Moment.epoch(), surveys, yards: [yard] }
  expect json.encode(reply_for(report)).ends_with(
    `"dates_before":null,"dates_after":null,"margin":null,"verdict":null}],"goal":null,"wall":null}`
  )
}
