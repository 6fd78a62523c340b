// Reads a site's saved levels, screened against the disturbances and the weather.
import ./access { Permit }
import ./recording { Reading }
import ./sound { Second }
import ./spans { day, hour, quarter, Span }
import ./state { State }
import ./summary { Summary }
import ./tracks { Track }

// A site, with the disturbances that reached it.
pub type SiteLog { site_id: Text, disturbed: List<Span> }

// Fails with 404 unless the study has this site.
pub fn open(state: State, permit: Permit, site_id: Str) -> SiteLog {
  permit.check_site(state, site_id)
  var disturbed = List<Span>()
  for row in state.disturbances.all().under(permit.study_id) {
    disturbance = permit.open(row.value())
    if disturbance.site is none or disturbance.site == site_id { disturbed.push(disturbance.span) }
  }

  SiteLog { site_id, disturbed }
}

// Returns the saved reading, if there is one, for each second of `span`.
fn SiteLog.readings(self, state: State, permit: Permit, span: Span) -> List<Reading?> {
  claim result.size == span.seconds()

  var readings = List<Reading?>()
  readings.reserve(span.seconds())
  for piece in span.pieces(quarter) {
    start = spans.start_of_quarter(piece.from)
    if state.recordings.get((permit.study_id, @site_id, start)) is some(row) {
      readings.extend(permit.open(row).readings[piece.from - start..piece.to - start])
    } else {
      readings.grow_by(piece.seconds(), none)
    }
  }

  readings
}

// Returns the disturbances and the quarter hours of bad weather that overlap `span`, each widened
// to whole intervals of `readings`, which are the span's.
fn SiteLog.exclusions(
  self,
  state: State,
  permit: Permit,
  span: Span,
  readings: [Reading?],
) -> List<Span> {
  var exclusions = @disturbed.filter(other => other.from < span.to and span.from < other.to)
  for piece in span.pieces(quarter) {
    row = state.weather.get((permit.study_id, spans.start_of_quarter(piece.from))) else continue
    if permit.open(row).spoils_levels() { exclusions.push(piece) }
  }

  exclusions.map(it => summary.to_whole_intervals(it, span.from, readings))
}

// Says how each second of `span` counts. This holds them all at once, so ask for a day at a time.
fn SiteLog.seconds(self, state: State, permit: Permit, span: Span) -> List<Second> {
  claim result.size == span.seconds()

  // An interval that overlaps the span may be spoiled by something up to an hour outside it.
  around = span.with_margin(hour)
  readings = @readings(state, permit, around)
  exclusions = @exclusions(state, permit, around, readings)
  levels = readings[span.from - around.from..span.to - around.from].map(reading => reading?.level)
  summary.screen(span.from, levels, exclusions)
}

// Returns a track that has the whole of any meter's interval that overlaps `span`. Ask for a day at
// a time here too.
pub fn SiteLog.track(self, state: State, permit: Permit, span: Span) -> Track {
  around = span.with_margin(hour)
  readings = @readings(state, permit, around)
  exclusions = @exclusions(state, permit, around, readings)
  seconds = summary.screen(around.from, readings.map(reading => reading?.level), exclusions)
  Track { start: around.from, readings, seconds }
}

// Sums up the spans together.
pub fn SiteLog.summarize(self, state: State, permit: Permit, parts: [Span]) -> Summary {
  claim result.tally.used + result.tally.excluded + result.tally.missing
    == parts.sum(part => part.to - part.from)

  var total = Summary()
  for done, part in parts {
    invariant total.tally.used + total.tally.excluded + total.tally.missing
      == parts[..done].sum(each => each.to - each.from)

    pieces = part.pieces(day)
    for at, piece in pieces {
      invariant total.tally.used + total.tally.excluded + total.tally.missing
        == parts[..done].sum(each => each.to - each.from) + pieces[..at].sum(each => each.seconds())

      total.add(@seconds(state, permit, piece))
    }
  }

  total
}
