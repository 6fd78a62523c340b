// Finds each yard's usable quarter hours in the two surveys, and pairs them.
import error
import ./access { Permit }
import ./conditions { Conditions }
import ./pairing
import ./reduction { Comparison, Heard }
import ./site_log { SiteLog }
import ./spans { day, quarter, Span, Time }
import ./state { reference, State }

// A quarter hour whose weather and traffic are known, and which both meters heard enough of.
pub data Sample { start: Time, conditions: Conditions, heard: Heard }

pub data Match { before: Sample, after: Sample }

pub fn Match.comparison(self) -> Comparison {
  Comparison { before: @before.heard, after: @after.heard }
}

// One yard's pairs, and how many quarter hours they were chosen from.
pub data Findings { usable_before: Int, usable_after: Int, matches: List<Match> }

// Returns the findings for each of `yard_ids`, in the same order.
pub fn findings(state: State, permit: Permit, yard_ids: [Text]) -> List<Findings> {
  surveys = permit.study.surveys
    else fail error.conflict("the engineer hasn't set the surveys yet", code: "no_surveys")

  yards = yard_ids.map(id => site_log.open(state, permit, id))
  before = samples_in(state, permit, yards, surveys.before)
  after = samples_in(state, permit, yards, surveys.after)
  List.filled_by(yards.size, at => match_up(before[at], after[at]))
}

fn match_up(before: [Sample], after: [Sample]) -> Findings {
  pairs = pairing.pair_up(before.map(it => it.conditions), after.map(it => it.conditions))
  matches = pairs.map(pair => Match { before: before[pair.before], after: after[pair.after] })
  Findings { usable_before: before.size, usable_after: after.size, matches }
}

// Returns each yard's samples, earliest first. It goes a day at a time, so that the reference is
// read just once for all of the yards.
fn samples_in(state: State, permit: Permit, yards: [SiteLog], survey: Span) -> List<List<Sample>> {
  proved require every yard in yards { yard.is_from(state, permit.study_id) }

  reference_log = site_log.open(state, permit, reference)
  var samples = List.filled(yards.size, List<Sample>())
  for span in survey.pieces(day) {
    described = described_quarters(state, permit, span)
    if described.is_empty() { continue }

    at_reference = reference_log.track(state, permit, span)
    for at, yard in yards {
      at_yard = yard.track(state, permit, span)
      for (start, conditions) in described {
        quarter_hour = Span { from: start, to: start + quarter }
        heard = reduction.heard_together(at_yard, at_reference, quarter_hour) else continue
        samples[at].push(Sample { start, conditions, heard })
      }
    }
  }

  samples
}

// Returns the start and the conditions of each quarter hour that has both weather and traffic.
fn described_quarters(state: State, permit: Permit, span: Span) -> List<(Time, Conditions)> {
  span.pieces(quarter).filter_map(piece => {
    weather = try state.weather.get((permit.study_id, piece.from))
    traffic = try state.traffic.get((permit.study_id, piece.from))
    (piece.from, Conditions { weather: permit.open(weather), traffic: permit.open(traffic) })
  })
}
