// A sensor's usable time is when the detector is live and that sensor isn't busy. It forms a ring.
//
// Listing each sensor's usable spans would cost sensors × blind periods. So blind time is cut out
// once for all of them, and each sensor then cuts only its own busy periods out of what's left.
import ./cuts { Cuts }
import ./detector { Sensor }
import ./hits { Hit }
import ./spans { Span, SpanSet }
import ./times { Time }

data Ring {
  busy: Cuts,    // In time that has had the blind periods cut out.
  places: Span,  // The run, with both cut out.
}

pub type Rings { blind: Cuts, of_sensor: List<Ring> }

fn close_span(span: Span, cuts: Cuts) -> Span {
  Span { start: cuts.close_up(span.start), end: cuts.close_up(span.end) }
}

fn ring_of(sensor: Sensor, blind: Cuts, run: Span) -> Ring {
  busy = Cuts(SpanSet.of(sensor.busy.map(span => close_span(span, blind))))
  places = close_span(close_span(run, blind), busy)
  Ring { busy, places }
}

pub fn Rings.new(sensors: [Sensor], blind_time: SpanSet, run: Span) -> Rings {
  blind = Cuts(blind_time)
  of_sensor = sensors.map(sensor => ring_of(sensor, blind, run))
  Rings { blind, of_sensor }
}

// This compares before it adds, since a place plus a lap may not fit in 64 bits.
fn turned(place: Time, shift: Int, places: Span) -> Time {
  (ahead, room) = (shift % places.duration(), places.end - place)
  if ahead < room { place + ahead } else { places.start + (ahead - room) }
}

// Moves a hit in usable time `shift` usable nanoseconds later round its sensor's ring.
pub fn Rings.moved(self, hit: Hit, shift: Int) -> Hit {
  ring = @of_sensor[hit.sensor]
  place = ring.busy.close_up(@blind.close_up(hit.time))
  Hit { ..hit, time: @blind.open_out(ring.busy.open_out(turned(place, shift, ring.places))) }
}
