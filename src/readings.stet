// Saves the levels that meters post.
import error
import json { Json }
import time { Timestamp }
import server/api_keys
import server/http { Request, Response, SignedIn }
import server/private_rows { Private }
import server/verbs { Verbs }
import ./access { SitePermit }
import ./recording { Reading, Recording }
import ./sound { Level }
import ./spans { day, hour, quarter, Span }
import ./state { database, State }

pub fn add_routes(edit router: http.Router<Text>) {
  router.with(
    http.Options { max_body: 2_000_000, cpu: 1s, caller_kinds: ["_", "team_key"] },
    group => { group.write("POST /studies/:study/sites/:site/levels", post) },
  )
}

type Interval = Int where 1 <= it <= hour

// A run of a meter's log: the energy average of each interval in turn, or null where it has none.
data Series is Json { start: Timestamp, seconds_each: Interval, levels: List<Level?> }

// A saved level is final, so a meter whose clock is far ahead mustn't fill the seconds to come.
const max_clock_lead = 5m

fn Series.span(self, now: Moment) -> Span {
  from = spans.read_time("start", @start)
  seconds = @levels.size * @seconds_each
  error.check(
    1 <= seconds <= 2 * day,
    "the levels have to cover 1 second to 2 days",
    code: "bad_period",
  )
  error.check(
    from + seconds <= (now + max_clock_lead).seconds(),
    "the levels end in the future",
    code: "future",
  )
  Span { from, to: from + seconds }
}

fn Series.by_second(self) -> List<Reading?> {
  var readings = List<Reading?>()
  for heard in @levels {
    for second in 0..@seconds_each {
      readings.push(heard.map(level => Reading { level, continues: second > 0 }))
    }
  }

  readings
}

// Saves a reading for each second of `span`, or fails if one contradicts a saved reading.
fn save(edit state: State, permit: SitePermit, span: Span, readings: [Reading?]) {
  require readings.size == span.seconds()

  for piece in span.pieces(quarter) {
    key = (permit.study_id, permit.site_id, spans.start_of_quarter(piece.from))
    saved = if state.recordings.get(key) is some(row) { permit.open(row) } else { Recording {} }
    heard = readings[piece.from - span.from..piece.to - span.from]
    merged = saved.merged(piece.from % quarter, heard) else fail error.conflict(
      "some of those seconds already have other levels or intervals",
      code: "overlap",
    )
    if merged != saved { state.recordings.put(key, Private(permit.study_id, merged)) }
  }
}

fn post(
  caller: SignedIn<Text>,
  request: Request,
  study: Str,
  site: Str,
  series: Series,
) -> Response {
  database.write(request, caller, (state, tx) => {
    meter = api_keys.team_of(tx.members, caller)
    permit = access.permit_to_post(state, tx.user_id, meter, study, site)
    save(edit state, permit, series.span(tx.now), series.by_second())
    http.empty(204)
  })
}
