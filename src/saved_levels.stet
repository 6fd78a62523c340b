// Reads one site's saved levels, which are stored by the quarter hour.
import ./access { SiteReader }
import ./history
import ./recording { Reading, Recording }
import ./spans { quarter, Span, Time }
import ./state { State }

// Returns what the site has for the quarter hour from `start`.
pub fn recording_at(state: State, site: SiteReader, start: Time) -> Recording {
  row = state.recordings.get((site.study_id, site.site_id, start)) else return Recording {}
  site.open(row)
}

// Returns the saved reading, if there is one, for each second of `span`.
pub fn readings_in(state: State, site: SiteReader, span: Span) -> List<Reading?> {
  claim result.size == span.seconds()
  claim every i, reading in result {
    reading == history.reading_at(state, site.study_id, site.site_id, span.from + i)
  }

  var readings = List<Reading?>()
  readings.reserve(span.seconds())
  pieces = span.pieces(quarter)
  for done, piece in pieces {
    invariant span.from + readings.size == (if done == 0 { span.from } else { pieces[done - 1].to })

    start = spans.start_of_quarter(piece.from)
    if state.recordings.get((site.study_id, site.site_id, start)) is some(row) {
      readings.extend(site.open(row).readings[piece.from - start..piece.to - start])
    } else {
      readings.grow_by(piece.seconds(), none)
    }
  }

  readings
}

// If only one site's rows have changed, every other site has the readings that it had.
pub proof fn other_sites_are_untouched(before: State, after: State, study: Str, site: Str) {
  require every key: (Text, Text, Time) {
    (key.0 == study and key.1 == site)
      or identical(after.recordings.row(key), before.recordings.row(key))
  }

  claim every other_study: Text {
    every other_site: Text {
      every time: Int {
        (other_study == study and other_site == site)
          or history.reading_at(after, other_study, other_site, time)
            == history.reading_at(before, other_study, other_site, time)
      }
    }
  }
}
