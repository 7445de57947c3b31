// A sensor's usable time is when the detector is live and that sensor isn't busy. It forms a ring.
//
// Listing each sensor's usable spans would cost sensors × blind periods. So blind time is cut out
// once for all of them, and each sensor then cuts only its own busy periods out of what's left.
import ./cuts { Cuts }
import ./detector { Sensor }
import ./hits { Hit, in_time_order }
import ./spans { Span, SpanSet }
import ./times { Time }

data Ring {
  busy: Cuts,    // In time that has had the blind periods cut out.
  places: Span,  // The run, with both cut out.
}

pub type Rings {
  blind: Cuts,
  of_sensor: List<Ring>,
  closed: List<Hit>,  // The hits on the rings, by sensor, with the blind periods cut out.
}

fn close_span(span: Span, cuts: Cuts) -> Span {
  Span { start: cuts.close_up(span.start), end: cuts.close_up(span.end) }
}

fn ring_of(sensor: Sensor, blind: Cuts, run: Span) -> Ring {
  busy = Cuts(SpanSet.of(sensor.busy.map(span => close_span(span, blind))))
  places = close_span(close_span(run, blind), busy)
  Ring { busy, places }
}

// The hits have to be in usable time.
pub fn Rings.new(hits: [Hit], sensors: [Sensor], blind_time: SpanSet, run: Span) -> Rings {
  blind = Cuts(blind_time)
  of_sensor = sensors.map(sensor => ring_of(sensor, blind, run))
  var closed = hits.map(hit => Hit { ..hit, time: blind.close_up(hit.time) })
  closed.sort_by_int(hit => hit.sensor)
  Rings { blind, of_sensor, closed }
}

// This compares before it adds, since a place plus a lap may not fit in 64 bits.
fn go_round(place: Time, shift: Int, places: Span) -> Time {
  (ahead, room) = (shift % places.duration(), places.end - place)
  if ahead < room { place + ahead } else { places.start + (ahead - room) }
}

// The time and the result both have the blind periods cut out.
fn Ring.later(self, time: Time, shift: Int) -> Time {
  @busy.open_out(go_round(@busy.close_up(time), shift, @places))
}

// The hits in time order, once sensor i's have moved i × stride usable nanoseconds round its ring.
//
// Busy periods are looked up a sensor at a time, and blind ones in time order. In any other order,
// cache misses can make a slide slower than the real run.
pub fn Rings.turned(self, stride: Int) -> List<Hit> {
  moved = @closed.map(hit => Hit {
    ..hit,
    time: @of_sensor[hit.sensor].later(hit.time, hit.sensor * stride),
  })

  in_time_order(moved).map(hit => Hit { ..hit, time: @blind.open_out(hit.time) })
}
