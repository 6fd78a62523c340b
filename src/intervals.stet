// Finds where a meter's intervals begin and end. In each function here, `readings` has one item for
// each second from `start` on.
import ./recording { Reading }
import ./spans { Span, Time }

// Whether one of the meter's intervals has the seconds on both sides of `time`. Any other time is a
// boundary.
pub fn cuts_interval(time: Int, start: Time, readings: [Reading?]) -> Bool {
  readings.get(time - start) is some(some(reading)) and reading.continues
}

fn boundary_at_or_before(time: Time, start: Time, readings: [Reading?]) -> Time {
  claim result <= time, not cuts_interval(result, start, readings)
  claim every cut in result + 1..time + 1 { cuts_interval(cut, start, readings) }

  var at = time
  while cuts_interval(at, start, readings) { at -= 1 }
  at
}

pub fn boundary_at_or_after(time: Time, start: Time, readings: [Reading?]) -> Time {
  claim time <= result, not cuts_interval(result, start, readings)
  claim every cut in time..result { cuts_interval(cut, start, readings) }

  var at = time
  while cuts_interval(at, start, readings) { at += 1 }
  at
}

// Widens `span` to the whole of each interval that it touches.
pub fn to_whole_intervals(span: Span, start: Time, readings: [Reading?]) -> Span {
  claim result.from <= span.from and span.to <= result.to
  claim not cuts_interval(result.from, start, readings),
    not cuts_interval(result.to, start, readings)
  claim every time in result.from + 1..span.from + 1 { cuts_interval(time, start, readings) }
  claim every time in span.to..result.to { cuts_interval(time, start, readings) }

  Span {
    from: boundary_at_or_before(span.from, start, readings),
    to: boundary_at_or_after(span.to, start, readings),
  }
}
