// What README.md says of a single second at two meters, for claims to use. It knows nothing of how
// `shared` steps from one stretch to the next, and has its own copy of the figures.
part of tracks

pub spec data Stretch { from: Int, to: Int }

pub spec fn Track.interval_start(self, time: Int) -> Int {
  decreases time - @start + 1
  claim result <= time and not @continues(result)
  claim every later in result + 1..time + 1 { @continues(later) }

  if @continues(time) { @interval_start(time - 1) } else { time }
}

pub spec fn Track.interval_end(self, time: Int) -> Int {
  decreases @start + @readings.size - time
  claim time < result and not @continues(result)
  claim every earlier in time + 1..result { @continues(earlier) }

  if @continues(time + 1) { @interval_end(time + 1) } else { time + 1 }
}

// The stretch over which the meters are compared for the second at `time`, if they are.
pub spec fn stretch_at(yard: Track, reference: Track, time: Int) -> Stretch? {
  (from, to) = (yard.interval_start(time), yard.interval_end(time))
  (other_from, other_to) = (reference.interval_start(time), reference.interval_end(time))
  if not reference.continues(from) and not reference.continues(to) { return Stretch { from, to } }
  if not yard.continues(other_from) and not yard.continues(other_to) {
    return Stretch { from: other_from, to: other_to }
  }

  if to - from > 60 or other_to - other_from > 60 { return none }

  Stretch { from: max(from, other_from), to: min(to, other_to) }
}

pub spec fn Track.second_at(self, time: Int) -> Second { @seconds.get(time - @start) else :missing }

pub spec fn Track.uses_all(self, stretch: Stretch) -> Bool {
  every time in stretch.from..stretch.to { @second_at(time) is :used(_) }
}

pub spec fn Track.weather_at(self, time: Int) -> Weather? {
  if time < 0 or time >= history.end_of_time { return none }

  try @weather.get(time / 900 - @start / 900)
}

// Whether it's a minute at most, or else the wind of each of its seconds was reported, and every
// two of those are similar.
pub spec fn Track.is_short_or_steady(self, stretch: Stretch) -> Bool {
  stretch.to - stretch.from <= 60 or every a in stretch.from..stretch.to {
    every b in stretch.from..stretch.to {
      @weather_at(a) is some(one)
        and @weather_at(b) is some(other)
        and conditions.similar_wind(one, other)
    }
  }
}

// The weather is the whole study's, so either track could give it.
pub spec fn counts(yard: Track, reference: Track, time: Int) -> Bool {
  stretch_at(yard, reference, time) is some(stretch)
    and yard.uses_all(stretch)
    and reference.uses_all(stretch)
    and yard.is_short_or_steady(stretch)
}

// How many of the seconds from `from` up to `to` count.
pub spec fn counted(yard: Track, reference: Track, from: Int, to: Int) -> Int {
  range_list(from, to).count(time => counts(yard, reference, time))
}

pub spec fn Track.energy_in(self, stretch: Stretch) -> Int {
  range_list(stretch.from, stretch.to).sum(time => @second_at(time).energy())
}

// What a second adds at this meter, which is one of the two. That's its average energy over the
// second's stretch, rounded down, if the second counts.
pub spec fn Track.share(self, yard: Track, reference: Track, time: Int) -> Int {
  stretch = stretch_at(yard, reference, time) else return 0
  if not counts(yard, reference, time) or stretch.to <= stretch.from { return 0 }

  @energy_in(stretch) / (stretch.to - stretch.from)
}

pub spec fn Track.shares(self, yard: Track, reference: Track, from: Int, to: Int) -> Int {
  range_list(from, to).sum(time => @share(yard, reference, time))
}

// Whether `tally` adds up each second that counts just once, and no other. Rounding may add 1 to
// each, where a second at 0 dB has 10,000.
pub spec fn Track.adds_up_to(
  self,
  tally: Tally,
  yard: Track,
  reference: Track,
  from: Int,
  to: Int,
) -> Bool {
  tally.used == counted(yard, reference, from, to)
    and 0 <= tally.energy - @shares(yard, reference, from, to) <= tally.used
}

// Whichever meter logs the longer intervals, a second counts only if both used it. And neither
// meter's level for it has sound from over a minute outside the stretch that they're compared over.
pub proof fn only_the_same_sound_is_compared(yard: Track, reference: Track, time: Int) {
  claim stretch_at(yard, reference, time) == stretch_at(reference, yard, time)
  claim if counts(yard, reference, time) {
    yard.second_at(time) is :used(_) and reference.second_at(time) is :used(_)
  }

  claim if stretch_at(yard, reference, time) is some(stretch) {
    every meter in [yard, reference] {
      stretch.from - 60 < meter.interval_start(stretch.from)
        and meter.interval_end(stretch.to - 1) < stretch.to + 60
    }
  }
}

// Whether this track shows enough of `whole` to compare it with any other during `span`. It has the
// same intervals and weather for an hour on each side, and the seconds of each interval that's all
// there count alike.
pub spec fn Track.stands_for(self, whole: Track, span: Span) -> Bool {
  opaque
  (every time in span.from..span.to {
    time - 3_600 < whole.interval_start(time) and whole.interval_end(time) <= time + 3_600
  })
    and (every time in span.from - 3_599..span.to + 3_600 {
      @continues(time) == whole.continues(time)
    })
    and (every time in span.from - 3_599..span.to + 3_599 {
      @weather_at(time) == whole.weather_at(time)
    })
    and every time in span.from - 3_599..span.to + 3_599 {
      if span.from - 3_600 < whole.interval_start(time)
          and whole.interval_end(time) < span.to + 3_600 {
        @second_at(time) == whole.second_at(time)
      }
    }
}

// Then the meters compare just as they would if all of both were looked at.
pub proof fn parts_compare_alike(
  yard: Track,
  whole_yard: Track,
  reference: Track,
  whole_reference: Track,
  span: Span,
  from: Int,
  to: Int,
) {
  require yard.stands_for(whole_yard, span), reference.stands_for(whole_reference, span)
  require span.from <= from <= to <= span.to
  claim counted(yard, reference, from, to) == counted(whole_yard, whole_reference, from, to)
  claim yard.shares(yard, reference, from, to)
    == whole_yard.shares(whole_yard, whole_reference, from, to)
  claim reference.shares(yard, reference, from, to)
    == whole_reference.shares(whole_yard, whole_reference, from, to)
  decreases to - from

  if from < to {
    parts_compare_alike(yard, whole_yard, reference, whole_reference, span, from, to - 1)
    second_compares_alike(yard, whole_yard, reference, whole_reference, span, to - 1)
  }
}
