// Publishing reads and then writes. These tests put those steps in orders that a simulation seldom
// finds, and at times of their own choosing.
import server/saved_state
import ./spans { Span }
import ./state { reference, Site, Study, Surveys }

fn surveyed_study() -> State {
  surveys = Surveys { before: Span { from: 0, to: 900 }, after: Span { from: 900, to: 1_800 } }
  var state = State {}
  state.studies.put("elm", Study { engineer: "ann", name: "Elm Street", time_zone: "UTC", surveys })
  add_site(edit state, reference)
  state
}

fn add_site(edit state: State, id: Str) {
  state.sites.put(("elm", id), Private("elm", Site { name: "A site" }))
}

fn draft_at(state: State, second: Int) -> Report {
  draft_for(state, "ann", "elm", Moment.from_seconds(second))
}

// Returns how many yards the report has afterwards.
fn save_at(edit state: State, second: Int, draft: Report) -> Int {
  _ = save(edit state, saved_state.fake_tx("ann", Moment.from_seconds(second)), "elm", draft)
  report_for(state, "ann", "elm").yards.size
}

test "of two reports that overlap, the one that began later stays, whichever is done first" {
  is_overtaken = each(false, true)
  var state = surveyed_study()
  first = draft_at(state, 100)
  add_site(edit state, "yard")
  second = draft_at(state, 101)

  _ = save_at(edit state, 102, if is_overtaken { second } else { first })
  expect save_at(edit state, 103, if is_overtaken { first } else { second }) == 1
}

test "a report can be replaced at once, or after the clock is set back" {
  now = each(100, 50)
  var state = surveyed_study()
  expect save_at(edit state, 100, draft_at(state, 100)) == 0
  add_site(edit state, "yard")
  expect save_at(edit state, now, draft_at(state, now)) == 1
}
