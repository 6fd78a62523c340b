// The route that deletes a site's levels.
import server/http { Request, Response, SignedIn }
import server/private_rows { Private }
import server/saved_state { Tx }
import server/verbs { Verbs }
import ./access { SitePermit }
import ./history
import ./intervals
import ./saved_levels
import ./spans { quarter, Period, Span, Time }
import ./state { database, State }

pub fn add_routes(edit router: http.Router<Text>) {
  router.with(http.Options { cpu: 1s }, group => {
    group.write("DELETE /studies/:study/sites/:site/levels", handle_delete)
  })
}

fn handle_delete(
  caller: SignedIn<Text>,
  request: Request,
  study: Str,
  site: Str,
  period: Period,
) -> Response {
  database.write(
    request,
    caller,
    (state, tx) => delete_if_engineer(edit state, tx, study, site, period),
  )
}

pub fn delete_if_engineer(
  edit state: State,
  tx: Tx,
  study: Str,
  site: Str,
  period: Period,
) -> Response {
  permit = access.permit_to_remove(state, tx.user_id, study, site)
  remove_whole_intervals(edit state, permit, spans.read(period.from, period.to, max_days: 31))
  http.empty(204)
}

// Removes the whole of each interval that begins in `span`.
fn remove_whole_intervals(edit state: State, permit: SitePermit, span: Span) {
  spec study = permit.study_id
  spec site = permit.site_id
  claim every time: Int {
    is_named = history.begins_before(old state, study, site, time, span.to)
      and not history.begins_before(old state, study, site, time, span.from)
    history.reading_at(state, study, site, time)
      == if is_named { none } else { history.reading_at(old state, study, site, time) }
  }

  claim only_removes(old state, state, permit)
  claim if history.is_valid(old state) { history.is_valid(state) }
  claim if (old state).studies.row(study)?.engineer is some(engineer) {
    history.keeps_or_deletes_intervals(old state, state, engineer)
  }

  whole = Span {
    from: next_boundary(state, permit, span.from),
    to: next_boundary(state, permit, span.to),
  }

  clear_seconds(edit state, permit, whole)
  prove if history.is_valid(old state) { history.has_short_intervals(state, study, site) } by {
    prove every time: Int {
      if history.continues(state, study, site, time) {
        any first in time - 3_599..time {
          history.reading_at(state, study, site, first) is some(reading) and not reading.continues
        }
      }
    } by {
      if whole.to <= time and history.continues(state, study, site, time) {
        history.begins_from(old state, study, site, whole.to, time)
      }
    }
  }

  proof saved_levels.other_sites_are_untouched(old state, state, study, site)
}

// Returns the first time from `time` on that doesn't cut one of the site's intervals.
fn next_boundary(state: State, permit: SitePermit, time: Time) -> Time {
  spec study = permit.study_id
  spec site = permit.site_id
  claim time <= result, not history.continues(state, study, site, result)
  claim every cut in time..result { history.continues(state, study, site, cut) }

  var at = time
  loop {
    invariant time <= at, every cut in time..at { history.continues(state, study, site, cut) }

    // An interval may run on into the next quarter hour's row.
    start = spans.start_of_quarter(at)
    readings = saved_levels.recording_at(state, permit.site_reader(), start).readings
    at = intervals.boundary_at_or_after(at, start, readings)
    if at < start + quarter { return at }
  }
}

// Whether the permit's site has no readings from `from` up to `to`, and otherwise just what it had.
spec fn is_cleared(before: State, after: State, permit: SitePermit, from: Int, to: Int) -> Bool {
  every time: Int {
    history.reading_at(after, permit.study_id, permit.site_id, time)
      == if from <= time < to {
        none
      } else {
        history.reading_at(before, permit.study_id, permit.site_id, time)
      }
  }
}

// Whether each row that changed is a recording at the permit's site, and has gained nothing. One
// that has no levels left has to be gone, or it would count toward the quota.
spec fn only_removes(before: State, after: State, permit: SitePermit) -> Bool {
  identical(after, State { ..before, recordings: after.recordings })
    and every key: (Text, Text, Time) {
      (earlier, later) = (before.recordings.row(key), after.recordings.row(key))
      reader = private_rows.read_as(permit.study_id)
      identical(later, earlier)
        or (key.0 == permit.study_id
          and key.1 == permit.site_id
          and (later is none
            or (later?.read(reader) is some(left)
              and earlier?.read(reader) is some(saved)
              and (any at in 0..quarter { left.readings[at] is not none })
              and every at in 0..quarter {
                left.readings[at] is none or left.readings[at] == saved.readings[at]
              })))
    }
}

// Removes the reading for each second of `span`, even if that cuts an interval.
fn clear_seconds(edit state: State, permit: SitePermit, span: Span) {
  claim is_cleared(old state, state, permit, span.from, span.to)
  claim only_removes(old state, state, permit)

  pieces = span.pieces(quarter)
  for done, piece in pieces {
    spec reached = if done == 0 { span.from } else { pieces[done - 1].to }

    invariant only_removes(old state, state, permit)
    invariant is_cleared(old state, state, permit, span.from, reached)

    start = spans.start_of_quarter(piece.from)
    left = saved_levels.recording_at(state, permit.site_reader(), start)
      .without(piece.from - start, piece.to - start)
    key = (permit.study_id, permit.site_id, start)
    if left.is_empty() {
      state.recordings.remove(key)
    } else {
      state.recordings.put(key, Private(permit.study_id, left))
    }
  }
}
