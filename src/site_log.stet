// Reads a site's saved levels, and screens them against the disturbances and the weather.
import ./access { Permit }
import ./conditions { Weather }
import ./history
import ./intervals
import ./recording { Reading }
import ./saved_levels
import ./sound { Level, Second, Tally }
import ./spans { day, hour, quarter, Span }
import ./state { State }
import ./summary { Summary }
import ./tracks { Track }

// A site, with the disturbances that reached it.
pub type SiteLog { pub readonly site_id: Text, disturbed: List<Span> }

// Whether it has each saved disturbance that reached the site, and no other.
pub spec fn SiteLog.is_from(self, state: State, study: Str) -> Bool {
  opaque
  (every id: Text {
    if history.disturbance_at(state, study, @site_id, id) is some(span) { @disturbed.has(span) }
  })
    and every span in @disturbed {
      any id: Text { history.disturbance_at(state, study, @site_id, id) == span }
    }
}

// Fails with 404 unless the study has this site.
pub fn open(state: State, permit: Permit, site_id: Str) -> SiteLog {
  claim succeeds == (state.sites.row((permit.study_id, site_id)) is not none)
  claim if succeeds {
    result.site_id == site_id and result.is_from(state, permit.study_id)
  }

  permit.check_site(state, site_id)
  var disturbed = List<Span>()
  for row in state.disturbances.all().under(permit.study_id) {
    invariant every id: Text {
      if history.disturbance_at(state, permit.study_id, site_id, id) is some(span) {
        _rest.rows_left().has((permit.study_id, id)) or disturbed.has(span)
      }
    }

    disturbance = permit.open(row.value())
    if disturbance.site is none or disturbance.site == site_id {
      prove history.disturbance_at(state, permit.study_id, site_id, row.key().1) == disturbance.span
      disturbed.push(disturbance.span)
    }
  }

  SiteLog { site_id, disturbed }
}

// Returns the site's latest second that has a level, and that level.
fn last_second(state: State, permit: Permit, site_id: Str) -> (Span, Level)? {
  spec study = permit.study_id
  claim match result {
    none => history.is_silent_from(state, study, site_id, 0)
    some((second, level)) => second.seconds() == 1
      and history.reading_at(state, study, site_id, second.from)?.level == level
      and history.is_silent_from(state, study, site_id, second.to)
  }

  for row in state.recordings.all().under((permit.study_id, site_id)).reversed() {
    invariant every time: Int {
      history.reading_at(state, study, site_id, time) is none
        or _rest.rows_left().has((study, site_id, time - time % 900))
    }

    start = row.key().2
    if start % quarter != 0 { panic("a recording starts on a quarter hour") }
    (at, level) = permit.open(row.value()).last_level() else continue
    return (Span { from: start + at, to: start + at + 1 }, level)
  }

  none
}

// Returns the site's latest interval that has a level, and that level, even if it's excluded.
pub fn last_level(state: State, permit: Permit, site_id: Str) -> (Span, Level)? {
  spec study = permit.study_id
  claim (result is none) == history.is_silent_from(state, study, site_id, 0)
  spec is_valid = history.has_short_intervals(state, study, site_id)
    and history.has_steady_intervals(state, study, site_id)
  claim if is_valid and result is some((span, level)) {
    history.is_interval(state, study, site_id, span.from, span.to, level)
      and history.is_silent_from(state, study, site_id, span.to)
  }

  (second, level) = try last_second(state, permit, site_id)
  around = second.with_margin(hour)
  readings = saved_levels.readings_in(state, permit.reader_at(site_id), around)
  span = intervals.to_whole_intervals(second, around.from, readings)

  prove if is_valid {
    history.is_interval(state, study, site_id, span.from, span.to, level)
  } by {
    // No interval is over an hour, so `around` has all of this one.
    history.an_hour_is_enough(state, study, site_id, around, second.from)
    history.one_level_throughout(state, study, site_id, span.from, second.from)
  }

  (span, level)
}

// Returns what was reported for each quarter hour that `span` touches.
fn weather_in(state: State, permit: Permit, span: Span) -> List<Weather?> {
  claim every time in span.from..span.to {
    result.get(time / 900 - span.from / 900)
      == some(history.weather_at(state, permit.study_id, time))
  }

  first = span.from / quarter
  List.filled_by(span.to.ceil_div(quarter) - first, i => {
    state.weather.get((permit.study_id, quarter * (first + i))).map(row => permit.open(row))
  })
}

// Returns each part of `span` that had bad weather.
fn bad_weather(state: State, permit: Permit, span: Span) -> List<Span> {
  claim every part in result {
    part.from < part.to
      and every time in part.from..part.to { history.is_wet_or_windy(state, permit.study_id, time) }
  }

  claim every time in span.from..span.to {
    if history.is_wet_or_windy(state, permit.study_id, time) { summary.is_excluded(time, result) }
  }

  var parts = List<Span>()
  pieces = span.pieces(quarter)
  for done, piece in pieces {
    invariant every time in span.from..(if done == 0 { span.from } else { pieces[done - 1].to }) {
      if history.is_wet_or_windy(state, permit.study_id, time) { summary.is_excluded(time, parts) }
    }

    row = state.weather.get((permit.study_id, spans.start_of_quarter(piece.from))) else continue
    if permit.open(row).spoils_levels() { parts.push(piece) }
  }

  parts
}

// Returns the disturbances and the quarter hours of bad weather that overlap `span`. Each is
// widened to whole intervals of `readings`, which are the span's, since a mower in one minute of an
// interval is in the average that the rest of it has too.
fn SiteLog.exclusions(
  self,
  state: State,
  permit: Permit,
  span: Span,
  readings: [Reading?],
) -> List<Span> {
  spec study = permit.study_id
  proved require @is_from(state, permit.study_id), readings.size == span.seconds()
  proved require every i, reading in readings {
    reading == history.reading_at(state, permit.study_id, @site_id, span.from + i)
  }

  claim every time in span.from..span.to {
    if history.is_whole_in(state, study, @site_id, span, time) {
      summary.is_excluded(time, result) == history.is_spoiled(state, study, @site_id, time)
    }
  }

  disturbed = @disturbed.filter(other => other.from < span.to and span.from < other.to)
  exclusions = disturbed + bad_weather(state, permit, span)
  widened = exclusions.map(it => intervals.to_whole_intervals(it, span.from, readings))
  prove every time in span.from..span.to {
    intervals.cuts_interval(time, span.from, readings)
      == history.continues(state, study, @site_id, time)
  }

  prove every time in span.from..span.to {
    if history.is_whole_in(state, study, @site_id, span, time) {
      every i, it in exclusions {
        (widened[i].from <= time < widened[i].to)
          == history.touches(state, study, @site_id, it.from, it.to, time)
      }
    }
  }

  prove every time in span.from..span.to {
    if history.is_whole_in(state, study, @site_id, span, time) {
      history.is_spoiled(state, study, @site_id, time) == any it in exclusions {
        history.touches(state, study, @site_id, it.from, it.to, time)
      }
    }
  }

  widened
}

// Says how each second of `span` counts. This holds them all at once, so ask for a day at a time.
fn SiteLog.seconds(self, state: State, permit: Permit, span: Span) -> List<Second> {
  proved require @is_from(state, permit.study_id)
  claim result.size == span.seconds()
  claim if history.has_short_intervals(state, permit.study_id, @site_id) {
    every i, second in result {
      second == history.second_at(state, permit.study_id, @site_id, span.from + i)
    }
  }

  // An interval that overlaps the span may be spoiled by something up to an hour outside it.
  around = span.with_margin(hour)
  prove if history.has_short_intervals(state, permit.study_id, @site_id) {
    every time in span.from..span.to {
      history.is_whole_in(state, permit.study_id, @site_id, around, time)
    }
  }

  readings = saved_levels.readings_in(state, permit.reader_at(@site_id), around)
  exclusions = @exclusions(state, permit, around, readings)
  levels = readings[span.from - around.from..span.to - around.from].map(reading => reading?.level)
  summary.screen(span.from, levels, exclusions)
}

// Whether `track` has what's saved for `span`. An interval that's cut by an end of the span may be
// spoiled by something outside it, so this doesn't say how its seconds count.
spec fn is_track_of(track: Track, state: State, study: Str, site: Str, span: Span) -> Bool {
  track.start == span.from
    and track.readings.size == span.seconds()
    and every time in span.from..span.to {
      track.readings[time - span.from] == history.reading_at(state, study, site, time)
        and track.weather_at(time) == history.weather_at(state, study, time)
        and (not history.is_whole_in(state, study, site, span, time)
          or track.seconds[time - span.from] == history.second_at(state, study, site, time))
    }
}

// Returns a track that has the whole of any meter's interval that overlaps `span`. Ask for a day at
// a time here too.
pub fn SiteLog.track(self, state: State, permit: Permit, span: Span) -> Track {
  proved require @is_from(state, permit.study_id)
  claim if history.has_short_intervals(state, permit.study_id, @site_id) {
    result.stands_for(history.track(state, permit.study_id, @site_id), span)
  }

  around = span.with_margin(hour)
  readings = saved_levels.readings_in(state, permit.reader_at(@site_id), around)
  exclusions = @exclusions(state, permit, around, readings)
  seconds = summary.screen(around.from, readings.map(reading => reading?.level), exclusions)
  track = Track {
    start: around.from,
    readings,
    seconds,
    weather: weather_in(state, permit, around),
  }

  proof stands_for_history(track, state, permit.study_id, @site_id, span)
  track
}

proof fn stands_for_history(track: Track, state: State, study: Str, site: Str, span: Span) {
  spec around = span.with_margin(3_600)

  require is_track_of(track, state, study, site, span.with_margin(3_600))

  claim if history.has_short_intervals(state, study, site) {
    track.stands_for(history.track(state, study, site), span)
  }

  if not history.has_short_intervals(state, study, site) { return }

  whole = history.track(state, study, site)
  prove not whole.continues(0) and not whole.continues(history.end_of_time)
  prove every time in span.from..span.to {
    time - 3_600 < whole.interval_start(time) and whole.interval_end(time) <= time + 3_600
  } by {
    history.an_hour_is_enough(
      state,
      study,
      site,
      Span { from: max(time - 3_599, 0), to: min(time + 3_600, history.end_of_time) },
      time,
    )
  }

  // So each interval that lies within the margin is all there, and its seconds count as they
  // should.
  prove every time in around.from..around.to {
    if span.from - 3_600 < whole.interval_start(time)
        and whole.interval_end(time) < span.to + 3_600 {
      history.is_whole_in(state, study, site, around, time)
    }
  }
}

// Whether `tally` has each saved second of `parts` just once.
spec fn SiteLog.adds_up_to(self, tally: Tally, state: State, study: Str, parts: [Span]) -> Bool {
  tally.used == parts.sum(it => history.used_in(state, study, @site_id, it.from, it.to))
    and tally.excluded
      == parts.sum(it => history.excluded_in(state, study, @site_id, it.from, it.to))
    and tally.energy == parts.sum(it => history.energy_in(state, study, @site_id, it.from, it.to))
}

// Sums up the spans together.
pub fn SiteLog.summarize(self, state: State, permit: Permit, parts: [Span]) -> Summary {
  proved require @is_from(state, permit.study_id)
  claim result.tally.used + result.tally.excluded + result.tally.missing
    == parts.sum(part => part.to - part.from)
  spec study = permit.study_id
  spec is_short = history.has_short_intervals(state, study, @site_id)
  claim if is_short { @adds_up_to(result.tally, state, study, parts) }

  var total = Summary()
  for done, part in parts {
    invariant total.tally.used + total.tally.excluded + total.tally.missing
      == parts[..done].sum(each => each.to - each.from)
    invariant if is_short { @adds_up_to(total.tally, state, study, parts[..done]) }

    spec earlier = total.tally
    pieces = part.pieces(day)
    for at, piece in pieces {
      spec reached = if at == 0 { part.from } else { pieces[at - 1].to }

      invariant total.tally.used + total.tally.excluded + total.tally.missing
        == parts[..done].sum(each => each.to - each.from) + pieces[..at].sum(each => each.seconds())
      invariant if is_short {
        total.tally.used
            == earlier.used + history.used_in(state, study, @site_id, part.from, reached)
          and total.tally.excluded
            == earlier.excluded + history.excluded_in(state, study, @site_id, part.from, reached)
          and total.tally.energy
            == earlier.energy + history.energy_in(state, study, @site_id, part.from, reached)
      }

      seconds = @seconds(state, permit, piece)
      proof history.parts_add_up(state, study, @site_id, part.from, piece.from, piece.to)
      prove if is_short {
        seconds == range_list(piece.from, piece.to)
          .map(time => history.second_at(state, study, @site_id, time))
      }

      prove if is_short {
        seconds.count(second => second is :used(_))
            == history.used_in(state, study, @site_id, piece.from, piece.to)
          and seconds.count(second => second is :excluded)
            == history.excluded_in(state, study, @site_id, piece.from, piece.to)
          and seconds.sum(second => second.energy())
            == history.energy_in(state, study, @site_id, piece.from, piece.to)
      }

      total.add(seconds)
    }
  }

  total
}
