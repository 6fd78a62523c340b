// Stretches of time, in whole seconds.
import error
import time { Date, Timestamp }
import zone { Zone }
import server/http

// Seconds since the start of 1970 in UTC, up to the end of the year 9999.
pub type Time = Int where 0 <= it <= end_of_time
const end_of_time = 253_402_300_799

// Levels are stored, conditions are reported and periods are paired by the quarter hour.
pub const quarter = 900
pub const hour = 3_600
pub const day = 24 * hour

pub fn start_of_quarter(time: Time) -> Time { time - time % quarter }

// The seconds from `from` up to `to`, which isn't one of them.
pub data Span { from: Time, to: Time } where from <= to

pub fn Span.seconds(self) -> Int { @to - @from }

pub spec fn Span.is_in_quarters(self) -> Bool { @from % 900 == 0 and @to % 900 == 0 }

// Adds `seconds` at each end, as far as Times go.
pub fn Span.with_margin(self, seconds: Size) -> Span {
  Span { from: max(@from - seconds, 0), to: min(@to + seconds, end_of_time) }
}

// Cuts the span at each multiple of `size` seconds. No piece is empty.
pub fn Span.pieces(self, size: Int) -> List<Span> {
  require 1 <= size <= day
  claim result.sum(piece => piece.seconds()) == @seconds()
  claim @is_cut_into(result, size)

  var pieces = List<Span>(), from = @from
  while from < @to {
    invariant @from <= from <= @to and (from == @from or from == @to or from % size == 0)
    invariant Span { from: @from, to: from }.is_cut_into(pieces, size)

    to = min(from - from % size + size, @to)
    pieces.push(Span { from, to })
    from = to
  }

  pieces
}

// Whether `pieces` follow each other from one end of the span to the other, and meet at just the
// multiples of `size`.
pub spec fn Span.is_cut_into(self, pieces: [Span], size: Int) -> Bool {
  size > 0 and (pieces.last()?.to else @from) == @to and every i, piece in pieces {
    piece.from == (if i == 0 { @from } else { pieces[i - 1].to })
      and (i == 0 or piece.from % size == 0)
      and @from <= piece.from < piece.to
      and piece.to == min(piece.from - piece.from % size + size, @to)
  }
}

pub fn timestamp(time: Time) -> Timestamp { Timestamp.of(Moment.from_seconds(time)) }

pub fn date_of(time: Time, clocks: Zone) -> Date { clocks.to_local(Moment.from_seconds(time)).date }

// Reads a time that a caller sent as `field`.
pub fn read_time(field: Str, sent: Timestamp) -> Time {
  (seconds, nanos) = sent.to_parts()
  time = if nanos == 0 { Time.of(seconds) } else { none }
  error.check_field(field, time, "must be a whole second, in 1970 or later")
}

// A span as callers send it and see it, in a query or in JSON.
pub data Period { from: Timestamp, to: Timestamp }
pub Period is http.Query

// Reads a span that a caller sent, which can't be empty or longer than `max_days`.
pub fn read(from: Timestamp, to: Timestamp, max_days: Int) -> Span {
  (start, end) = (read_time("from", from), read_time("to", to))
  error.check(start < end, "a period has to end after it begins", code: "bad_period")
  error.check(
    end - start <= max_days * day,
    "a period has at most {max_days} days here",
    code: "long_period",
  )
  Span { from: start, to: end }
}

// Reads a span of whole quarter hours, up to a month long.
pub fn read_quarters(from: Timestamp, to: Timestamp) -> Span {
  span = read(from, to, max_days: 31)
  is_whole = span.from % quarter == 0 and span.to % quarter == 0
  error.check(is_whole, "this period has to begin and end on a quarter hour", code: "bad_period")
  span
}
