// The steps by which tracks.stet is proved to add up what counting.stet describes.
part of tracks

proof fn second_compares_alike(
  yard: Track,
  whole_yard: Track,
  reference: Track,
  whole_reference: Track,
  span: Span,
  time: Int,
) {
  require yard.stands_for(whole_yard, span), reference.stands_for(whole_reference, span)
  require span.from <= time < span.to
  claim counts(yard, reference, time) == counts(whole_yard, whole_reference, time)
  claim yard.share(yard, reference, time) == whole_yard.share(whole_yard, whole_reference, time)
  claim reference.share(yard, reference, time)
    == whole_reference.share(whole_yard, whole_reference, time)

  // Both meters' intervals are all there, so the stretch is the same.
  yard.has_the_same_interval(whole_yard, span, time)
  reference.has_the_same_interval(whole_reference, span, time)  // The same goes for this meter.
  prove stretch_at(yard, reference, time) == stretch_at(whole_yard, whole_reference, time)

  // So is each second in it, at both meters.
  if stretch_at(whole_yard, whole_reference, time) is some(stretch) {
    yard.has_the_same_stretch(whole_yard, span, stretch)
    reference.has_the_same_stretch(whole_reference, span, stretch)
  }
}

proof fn Track.has_the_same_interval(self, whole: Track, span: Span, time: Int) {
  require @stands_for(whole, span), span.from <= time < span.to
  claim @interval_start(time) == whole.interval_start(time),
    @interval_end(time) == whole.interval_end(time)
}

proof fn Track.has_the_same_stretch(self, whole: Track, span: Span, stretch: Stretch) {
  require @stands_for(whole, span)
  require any from in span.from - 3_599..stretch.from + 1 { not whole.continues(from) }
  require any to in stretch.to..span.to + 3_600 { not whole.continues(to) }
  claim @uses_all(stretch) == whole.uses_all(stretch),
    @energy_in(stretch) == whole.energy_in(stretch)
  claim @is_short_or_steady(stretch) == whole.is_short_or_steady(stretch)

  prove every time in stretch.from..stretch.to { @second_at(time) == whole.second_at(time) }
}

// Seconds that have the same stretch all count or all don't, and each adds as much.
proof fn Track.one_stretch(self, yard: Track, reference: Track, from: Int, at: Int, to: Int) {
  require from <= at < to
  require every time in at..to {
    stretch_at(yard, reference, time) == stretch_at(yard, reference, at)
  }

  claim counted(yard, reference, from, to)
    == counted(yard, reference, from, at) + if counts(yard, reference, at) { to - at } else { 0 }
  claim @shares(yard, reference, from, to)
    == @shares(yard, reference, from, at) + (to - at) * @share(yard, reference, at)
  decreases to - at

  if at + 1 < to { @one_stretch(yard, reference, from, at, to - 1) }
}
