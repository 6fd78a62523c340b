// Lines up two meters' intervals, so that they're compared over the same sound.
//
// A level says nothing about any part of its interval. Set against just a part of that time at the
// other meter, a truck in the rest of it would look like the work of the wall.
part counting, proofs/tracks

import ./conditions { Weather }
import ./history
import ./intervals
import ./recording { Reading }
import ./sound { Second, Tally }
import ./spans { quarter, Span, Time }

// One meter's reading for each second from `start` on, and how that second counts. `weather`
// has what was reported for each quarter hour, from the one that has `start`.
pub data Track {
  start: Time,
  readings: List<Reading?>,
  seconds: List<Second>,
  weather: List<Weather?>,
} where readings.size == seconds.size

// Whether the second at `time` is in the same interval as the one before it.
pub spec fn Track.continues(self, time: Int) -> Bool {
  @readings.get(time - @start) is some(some(reading)) and reading.continues
}

spec fn Track.is_whole(self, span: Span) -> Bool {
  not @continues(span.from) and not @continues(span.to)
}

spec fn Track.has_interval(self, span: Span) -> Bool {
  @is_whole(span) and every time in span.from + 1..span.to { @continues(time) }
}

// A second that has no reading is an interval of its own.
fn Track.interval_at(self, time: Time) -> Span {
  claim result.from <= time < result.to, @has_interval(result)

  intervals.to_whole_intervals(Span { from: time, to: time + 1 }, @start, @readings)
}

// Whether `span` is exactly made up of this meter's intervals.
fn Track.makes_up(self, span: Span) -> Bool {
  not intervals.cuts_interval(span.from, @start, @readings)
    and not intervals.cuts_interval(span.to, @start, @readings)
}

// Intervals that are out of step are still compared if neither is longer than this.
const max_out_of_step = 60

// Takes an interval of each meter that overlap. Returns the stretch over which to compare the
// meters for the seconds of that overlap, or none if those are left out.
fn stretch_for(yard: Track, at_yard: Span, reference: Track, at_reference: Span) -> Span? {
  proved require yard.has_interval(at_yard), reference.has_interval(at_reference)
  proved require max(at_yard.from, at_reference.from) < min(at_yard.to, at_reference.to)
  spec longer = if at_yard.seconds() >= at_reference.seconds() { at_yard } else { at_reference }
  claim if yard.is_whole(longer) and reference.is_whole(longer) {
    result == longer
  } else {
    (result is none) == (longer.seconds() > 60)
  }

  // No part of a level for over a minute ever stands in for the whole of it.
  claim if result is some(stretch) and longer.seconds() > 60 {
    yard.is_whole(stretch) and reference.is_whole(stretch)
  }

  // Each second from the overlap's start to the stretch's end has this same stretch.
  spec first = max(at_yard.from, at_reference.from)
  spec end = min(at_yard.to, at_reference.to)
  claim if result is some(stretch) {
    stretch.from <= first and end <= stretch.to and every time in first..stretch.to {
      stretch_at(yard, reference, time) == Stretch { from: stretch.from, to: stretch.to }
    }
  } else {
    every time in first..end { stretch_at(yard, reference, time) is none }
  }

  if reference.makes_up(at_yard) { return at_yard }
  if yard.makes_up(at_reference) { return at_reference }
  if max(at_yard.seconds(), at_reference.seconds()) > max_out_of_step { return none }

  Span { from: max(at_yard.from, at_reference.from), to: min(at_yard.to, at_reference.to) }
}

// A level for longer than this is compared only in a steady wind. The reference corrects for a
// change in traffic, but it doesn't hear what a turn of the wind does to a yard.
const max_in_any_wind = 60

// Whether the wind lets the meters be compared over `stretch`.
fn Track.allows_wind(self, stretch: Span) -> Bool {
  claim result == @is_short_or_steady(Stretch { from: stretch.from, to: stretch.to })

  if stretch.seconds() <= max_in_any_wind { return true }

  first = @start / quarter
  touched = @weather[stretch.from / quarter - first..=(stretch.to - 1) / quarter - first]
  prove every i, report in touched {
    time = max(stretch.from, 900 * (stretch.from / 900 + i))
    stretch.from <= time < stretch.to and @weather_at(time) == report
  }

  touched.all(
    a => touched.all(b => a is some(one) and b is some(other) and one.has_wind_like(other))
  )
}

// Returns the energy of `count` seconds at the average over `stretch`, if all of that is used.
fn Track.energy(self, stretch: Span, count: Int) -> i128? {
  spec heard = @seconds[stretch.from - @start..stretch.to - @start]
  claim (result is not none) == heard.all(second => second is :used(_))
  claim if result is some(energy) and not heard.is_empty() {
    energy == heard.sum(second => second.energy()) * count / heard.size
  }

  spec all = Stretch { from: stretch.from, to: stretch.to }
  claim (result is not none) == @uses_all(all)
  claim if result is some(energy) and count >= 0 and stretch.from < stretch.to {
    0 <= energy - count * (@energy_in(all) / (stretch.to - stretch.from)) <= count
  }

  whole = sound.tally(@seconds[stretch.from - @start..stretch.to - @start])
  prove heard == range_list(all.from, all.to).map(time => @second_at(time))
  prove heard.sum(second => second.energy()) == @energy_in(all)
  if whole.used < stretch.seconds() { return none }

  if count == whole.used { whole.energy } else { whole.energy * count / whole.used }
}

// Tallies the seconds of `span` that can be compared, at the yard and at the reference. Each track
// has to hold the whole of every interval, at either meter, that overlaps `span`.
pub fn shared(yard: Track, reference: Track, span: Span) -> (Tally, Tally) {
  claim yard.adds_up_to(result.0, yard, reference, span.from, span.to)
  claim reference.adds_up_to(result.1, yard, reference, span.from, span.to)

  var used = 0, yard_energy: i128 = 0, reference_energy: i128 = 0
  var at = span.from, at_yard = yard.interval_at(at), at_reference = reference.interval_at(at)
  while at < span.to {
    invariant span.from <= at, at_yard.from <= at, at_reference.from <= at
    invariant used == counted(yard, reference, span.from, min(at, span.to))
    invariant 0 <= yard_energy - yard.shares(yard, reference, span.from, min(at, span.to)) <= used
    invariant 0
      <= reference_energy - reference.shares(yard, reference, span.from, min(at, span.to))
      <= used

    if at >= at_yard.to { at_yard = yard.interval_at(at) }
    if at >= at_reference.to { at_reference = reference.interval_at(at) }

    stretch = stretch_for(yard, at_yard, reference, at_reference) else {
      proof yard.one_stretch(
        yard,
        reference,
        span.from,
        at,
        min(min(at_yard.to, at_reference.to), span.to),
      )
      proof reference.one_stretch(
        yard,
        reference,
        span.from,
        at,
        min(min(at_yard.to, at_reference.to), span.to),
      )
      at = min(at_yard.to, at_reference.to)
      continue
    }

    count = min(stretch.to, span.to) - at
    proof yard.one_stretch(yard, reference, span.from, at, at + count)
    proof reference.one_stretch(yard, reference, span.from, at, at + count)
    at = stretch.to
    if not yard.allows_wind(stretch) { continue }

    from_yard = yard.energy(stretch, count) else continue
    from_reference = reference.energy(stretch, count) else continue
    used += count
    yard_energy += from_yard
    reference_energy += from_reference
  }

  (Tally { used, energy: yard_energy }, Tally { used, energy: reference_energy })
}
