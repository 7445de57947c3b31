// A sensor's usable time is when the detector is live and that sensor isn't busy. It forms a ring,
// and a place is a point on that ring.
//
// Listing each sensor's usable spans would cost sensors × blind periods. So blind time is cut out
// once for all of them, and each sensor then cuts only its own busy periods out of what's left.
part proofs/rings

import ./cuts { Cuts, closed_up, closing_keeps_order }
import ./detector { Sensor }
import ./hits { Hit, in_time_order }
import ./run_settings { Settings }
import ./screening { is_blind_time, is_usable }
import ./sliding { has_same_counts, is_slide_of, slides_to, usable_before }
import ./spans { Span, SpanSet }
import ./times { Time }

data Ring {
  busy: Cuts,    // In time that has had the blind periods cut out.
  places: Span,  // The run, with both cut out.
}

pub type Rings {
  blind: Cuts,
  of_sensor: List<Ring>,
  closed: List<Hit>,  // The hits on the rings, by sensor, with the blind periods cut out.

  // What it was made from. The program doesn't keep these.
  pub readonly hits: ProofOnly<List<Hit>>,
  pub readonly sensors: ProofOnly<List<Sensor>>,
  pub readonly settings: ProofOnly<Settings>,
}
  claim is_blind_time(@blind.removed, @sensors, @settings)
  claim @of_sensor.size == @sensors.size
  claim every i, ring in @of_sensor { ring.is_of(@sensors[i], @blind.removed, @settings.run) }
  claim every hit in @hits { is_usable(hit.time, hit.sensor, @sensors, @settings) }
  claim @closed.all_distinct(hit => hit)
  claim is_permutation(@closed, @hits.map(hit => closed_hit(hit, @blind)))

fn close_span(span: Span, cuts: Cuts) -> Span {
  claim result.start == closed_up(span.start, cuts.removed)
    and result.end == closed_up(span.end, cuts.removed)

  Span { start: cuts.close_up(span.start), end: cuts.close_up(span.end) }
}

fn ring_of(sensor: Sensor, blind: Cuts, run: Span) -> Ring {
  claim result.is_of(sensor, blind.removed, run)

  spans = sensor.busy.map(span => close_span(span, blind))
  prove every time: Time {
    every i in 0..spans.size {
      if not blind.removed.covers(time) {
        spans[i].has(closed_up(time, blind.removed)) == sensor.busy[i].has(time)
      }
    }
  }

  busy = Cuts(SpanSet.of(spans))
  places = close_span(close_span(run, blind), busy)
  Ring { busy, places }
}

pub fn Rings.new(hits: [Hit], sensors: [Sensor], blind_time: SpanSet, settings: Settings) -> Rings {
  proved require is_blind_time(blind_time, sensors, settings), hits.all_distinct(hit => hit)
  proved require every hit in hits { is_usable(hit.time, hit.sensor, sensors, settings) }
  claim result.hits == hits
    and identical(result.sensors, sensors)
    and identical(result.settings, settings)

  blind = Cuts(blind_time)
  of_sensor = sensors.map(sensor => ring_of(sensor, blind, settings.run))
  var closed = hits.map(hit => Hit { ..hit, time: blind.close_up(hit.time) })
  prove closed == hits.map(hit => closed_hit(hit, blind))
  prove every j in 0..hits.size {
    every i in 0..j { closed[i] != closed[j] }
  } by {
    closing_keeps_order(hits[i].time, hits[j].time, blind_time)
    closing_keeps_order(hits[j].time, hits[i].time, blind_time)
  }

  closed.sort_by_int(hit => hit.sensor)
  Rings {
    blind,
    of_sensor,
    closed,
    hits: proof_only(hits),
    sensors: proof_only(sensors),
    settings: proof_only(settings),
  }
}

// This compares before it adds, since a place plus a lap may not fit in 64 bits.
fn go_round(place: Time, shift: Int, places: Span) -> Time {
  claim if places.has(place) and shift >= 0 {
    places.has(result)
      and result - places.start == (place - places.start + shift) % (places.end - places.start)
  }

  (ahead, room) = (shift % places.duration(), places.end - place)
  if ahead < room { place + ahead } else { places.start + (ahead - room) }
}

// The time and the result both have the blind periods cut out.
fn Ring.later(self, time: Time, shift: Int) -> Time {
  claim if @has(time) and shift >= 0 { @leads(time, result, shift) }

  @busy.open_out(go_round(@busy.close_up(time), shift, @places))
}

// The hits in time order, once sensor i's have moved i × stride usable nanoseconds round its ring.
//
// Busy periods are looked up a sensor at a time, and blind ones in time order. In any other order,
// cache misses can make a slide slower than the real run.
pub fn Rings.turned(self, stride: Int) -> List<Hit> {
  require stride >= 0
  claim is_slide_of(result, @hits, stride, @sensors, @settings)
  claim has_same_counts(result, @hits)

  proof hits_are_on_their_rings(self)
  moved = @closed.map(hit => Hit {
    ..hit,
    time: @of_sensor[hit.sensor].later(hit.time, hit.sensor * stride),
  })

  spec unsorted = moved
  ordered = in_time_order(moved)
  opened = ordered.map(hit => Hit { ..hit, time: @blind.open_out(hit.time) })
  proof moves_make_a_slide(self, unsorted, ordered, opened, stride)
  proof same_sensors(@hits, @hits.map(hit => closed_hit(hit, @blind)))
  proof same_sensors(@closed, unsorted)
  opened
}
