// The route that saves the levels that meters post.
import error
import json { Json }
import time { Timestamp }
import server/api_keys
import server/http { Request, Response, SignedIn }
import server/private_rows { Private }
import server/saved_state { Tx }
import server/verbs { Verbs }
import ./access { SitePermit }
import ./history
import ./intervals
import ./recording { Reading }
import ./saved_levels
import ./sound { Level }
import ./spans { day, hour, quarter, Span, Time }
import ./state { database, State }

pub fn add_routes(edit router: http.Router<Text>) {
  router.with(
    http.Options { max_body: 2_000_000, cpu: 1s, caller_kinds: ["_", "team_key"] },
    group => { group.write("POST /studies/:study/sites/:site/levels", post) },
  )
}

type Interval = Int where 1 <= it <= hour

// A run of a meter's log: the energy average of each interval in turn, or null where it has none.
pub data Series is Json { start: Timestamp, seconds_each: Interval, levels: List<Level?> }

// A meter can't replace a saved level, so one whose clock is far ahead mustn't fill the seconds to
// come.
const max_clock_lead = 5m

fn Series.span(self, now: Moment) -> Span {
  from = spans.read_time("start", @start)
  seconds = @levels.size * @seconds_each
  error.check(
    1 <= seconds <= 2 * day,
    "the levels have to cover 1 second to 2 days",
    code: "bad_period",
  )
  error.check(
    from + seconds <= (now + max_clock_lead).seconds(),
    "the levels end in the future",
    code: "future",
  )
  Span { from, to: from + seconds }
}

// The reading for the second that's `offset` into the series, if there is one.
spec fn Series.reading_at(self, offset: Int) -> Reading? {
  if offset < 0 { return none }

  Reading {
    level: try (try @levels.get(offset / @seconds_each)),
    continues: offset % @seconds_each > 0,
  }
}

fn Series.by_second(self) -> List<Reading?> {
  claim result.size == @levels.size * @seconds_each
  claim every offset, reading in result { reading == @reading_at(offset) }

  var readings = List<Reading?>()
  for heard in @levels {
    for second in 0..@seconds_each {
      readings.push(heard.map(level => Reading { level, continues: second > 0 }))
    }
  }

  readings
}

// Whether the permit's site has `readings` from `start` on, and otherwise just what it had.
spec fn is_saved(
  before: State,
  after: State,
  permit: SitePermit,
  start: Int,
  readings: [Reading?],
) -> Bool {
  every time: Int {
    history.reading_at(after, permit.study_id, permit.site_id, time)
      == if readings.get(time - start) is some(some(reading)) {
        some(reading)
      } else {
        history.reading_at(before, permit.study_id, permit.site_id, time)
      }
  }
}

// Whether each row that changed is a recording at the permit's site, and has lost nothing.
spec fn only_adds(before: State, after: State, permit: SitePermit) -> Bool {
  identical(after, State { ..before, recordings: after.recordings })
    and every key: (Text, Text, Time) {
      (earlier, later) = (before.recordings.row(key), after.recordings.row(key))
      reader = private_rows.read_as(permit.study_id)
      identical(later, earlier)
        or (key.0 == permit.study_id
          and key.1 == permit.site_id
          and later?.read(reader) is some(added)
          and (earlier?.read(reader) is not some(saved) or every at in 0..quarter {
            saved.readings[at] is none or added.readings[at] == saved.readings[at]
          }))
    }
}

proof fn additions_add_up(first: State, second: State, third: State, permit: SitePermit) {
  require only_adds(first, second, permit), only_adds(second, third, permit)
  claim only_adds(first, third, permit)
}

// Whether each of `readings` that repeats a saved second ends its interval just if the saved one
// does.
spec fn has_saved_lengths(
  state: State,
  permit: SitePermit,
  start: Int,
  readings: [Reading?],
) -> Bool {
  every i, reading in readings {
    if reading is not none
        and history.reading_at(state, permit.study_id, permit.site_id, start + i) is not none {
      history.continues(state, permit.study_id, permit.site_id, start + i + 1)
        == (readings.get(i + 1) is some(some(next)) and next.continues)
    }
  }
}

// Fails if `readings`, which are the span's, would give a saved interval another length.
fn check_lengths(state: State, permit: SitePermit, span: Span, readings: [Reading?]) {
  require readings.size == span.seconds()
  claim succeeds == has_saved_lengths(state, permit, span.from, readings)

  // Only the second after an interval shows that it has ended.
  with_next = Span { from: span.from, to: span.to + 1 }
  saved = saved_levels.readings_in(state, permit.site_reader(), with_next)
  for i, reading in readings {
    if reading is none or saved[i] is none { continue }
    if intervals.cuts_interval(i + 1, 0, saved) != intervals.cuts_interval(i + 1, 0, readings) {
      fail overlap()
    }
  }
}

fn overlap() -> error.Error {
  error.conflict("some of those seconds already have other levels or intervals", code: "overlap")
}

// Saves a reading for each second of `span`, or fails if one contradicts a saved reading.
fn save(edit state: State, permit: SitePermit, span: Span, readings: [Reading?]) {
  require readings.size == span.seconds()
  spec study = permit.study_id
  spec site = permit.site_id
  claim fails == any i, reading in readings {
    recording.disagree(history.reading_at(old state, study, site, span.from + i), reading)
  }

  claim if succeeds { is_saved(old state, state, permit, span.from, readings) }
  claim if succeeds { only_adds(old state, state, permit) }

  pieces = span.pieces(quarter)
  for done, piece in pieces {
    spec reached = if done == 0 { span.from } else { pieces[done - 1].to }

    invariant only_adds(old state, state, permit)
    invariant is_saved(old state, state, permit, span.from, readings[..reached - span.from])

    key = (permit.study_id, permit.site_id, spans.start_of_quarter(piece.from))
    saved = saved_levels.recording_at(state, permit.site_reader(), key.2)
    prove every time in key.2..min(key.2 + 900, history.end_of_time) {
      saved.readings[time - key.2] == history.reading_at(state, study, site, time)
    }

    spec earlier = state
    heard = readings[piece.from - span.from..piece.to - span.from]
    merged = saved.merged(piece.from % quarter, heard) else fail overlap()
    spec wanted = merged.readings
    if merged != saved { state.recordings.put(key, Private(permit.study_id, merged)) }
    prove every time in key.2..min(key.2 + 900, history.end_of_time) {
      wanted[time - key.2] == history.reading_at(state, study, site, time)
    }

    proof additions_add_up(old state, earlier, state, permit)
  }
}

fn save_series(edit state: State, permit: SitePermit, series: Series, now: Moment) {
  spec study = permit.study_id
  spec site = permit.site_id
  claim if succeeds {
    is_saved(old state, state, permit, series.start.to_parts().0, series.by_second())
  }

  claim if succeeds { only_adds(old state, state, permit) }
  claim if succeeds and history.is_valid(old state) { history.is_valid(state) }
  claim if succeeds { history.keeps_intervals(old state, state) }

  (span, readings) = (series.span(now), series.by_second())
  prove every offset, reading in readings {
    if reading is some(heard) and heard.continues {
      first = offset - offset % series.seconds_each
      offset - 3_600 < first < offset
        and first >= 0
        and readings[first] is some(other)
        and not other.continues
    }
  }

  check_lengths(state, permit, span, readings)
  save(edit state, permit, span, readings)
  prove every time: Int {
    if history.reading_at(old state, study, site, time) is some(reading) {
      history.reading_at(state, study, site, time) == reading
    }
  }

  proof saved_levels.other_sites_are_untouched(old state, state, study, site)
}

fn post(
  caller: SignedIn<Text>,
  request: Request,
  study: Str,
  site: Str,
  series: Series,
) -> Response {
  database.write(request, caller, (state, tx) => {
    save_post(edit state, tx, api_keys.team_of(tx.members, caller), study, site, series)
  })
}

// `meter` is the owner of the caller's key, if they used one.
pub fn save_post(
  edit state: State,
  tx: Tx,
  meter: Str?,
  study: Str,
  site: Str,
  series: Series,
) -> Response {
  permit = access.permit_to_post(state, tx.user_id, meter, study, site)
  save_series(edit state, permit, series, tx.now)
  http.empty(204)
}
