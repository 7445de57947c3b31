// Why cutting out blind and then busy time counts just a sensor's usable nanoseconds.
part of rings

spec fn closed_hit(hit: Hit, blind: Cuts) -> Hit {
  Hit { ..hit, time: closed_up(hit.time, blind.removed) }
}

// A time with the blind periods cut out has this place.
spec fn Ring.place(self, time: Time) -> Time { closed_up(time, @busy.removed) }

spec fn Ring.has(self, time: Time) -> Bool {
  not @busy.removed.covers(time) and @places.has(@place(time))
}

spec fn Ring.leads(self, from: Time, to: Time, shift: Int) -> Bool {
  @has(to)
    and @place(to) - @places.start
      == (@place(from) - @places.start + shift) % (@places.end - @places.start)
}

spec fn Ring.is_of(self, sensor: Sensor, blind: SpanSet, run: Span) -> Bool {
  opaque
  @places.start == @place(closed_up(run.start, blind))
    and @places.end == @place(closed_up(run.end, blind))
    and every time: Time {
      blind.covers(time) or @busy.removed.covers(closed_up(time, blind)) == sensor.is_busy(time)
    }
}

proof fn spans_keep_their_times(span: Span, time: Time, removed: SpanSet) {
  require not removed.covers(time)
  claim span.has(time)
    == (closed_up(span.start, removed) <= closed_up(time, removed) < closed_up(span.end, removed))
}

proof fn places_count_usable_time(
  time: Time,
  ring: Ring,
  sensor: Size,
  blind: SpanSet,
  sensors: [Sensor],
  settings: Settings,
) {
  decreases time - settings.run.start
  require sensor < sensors.size, ring.is_of(sensors[sensor], blind, settings.run)
  require is_blind_time(blind, sensors, settings), settings.run.start <= time <= settings.run.end
  claim ring.place(closed_up(time, blind)) - ring.places.start
    == usable_before(time, sensor, sensors, settings)

  if time > settings.run.start {
    places_count_usable_time(time - 1, ring, sensor, blind, sensors, settings)
  }
}

proof fn rings_have_usable_time(
  time: Time,
  ring: Ring,
  sensor: Size,
  blind: SpanSet,
  sensors: [Sensor],
  settings: Settings,
) {
  require sensor < sensors.size, ring.is_of(sensors[sensor], blind, settings.run)
  require is_blind_time(blind, sensors, settings)
  claim is_usable(time, sensor, sensors, settings)
    == (not blind.covers(time) and ring.has(closed_up(time, blind)))

  if not blind.covers(time) and not sensors[sensor].is_busy(time) {
    spans_keep_their_times(settings.run, time, blind)
    run = Span {
      start: closed_up(settings.run.start, blind),
      end: closed_up(settings.run.end, blind),
    }

    spans_keep_their_times(run, closed_up(time, blind), ring.busy.removed)
  }
}

proof fn leading_is_sliding(
  from: Hit,
  to: Hit,
  stride: Int,
  ring: Ring,
  blind: SpanSet,
  sensors: [Sensor],
  settings: Settings,
) {
  require is_usable(from.time, from.sensor, sensors, settings), to.sensor == from.sensor
  require ring.is_of(sensors[from.sensor], blind, settings.run),
    is_blind_time(blind, sensors, settings)
  require not blind.covers(to.time)
  require ring.leads(closed_up(from.time, blind), closed_up(to.time, blind), from.sensor * stride)
  claim slides_to(from, to, stride, sensors, settings)

  rings_have_usable_time(to.time, ring, from.sensor, blind, sensors, settings)
  places_count_usable_time(from.time, ring, from.sensor, blind, sensors, settings)
  places_count_usable_time(to.time, ring, from.sensor, blind, sensors, settings)
  places_count_usable_time(settings.run.end, ring, from.sensor, blind, sensors, settings)
}

proof fn remainder_after(at: Int, shift: Int, lap: Int) {
  require 0 <= at < lap, shift >= 0
  claim (at + shift) % lap
    == if at + shift % lap < lap { at + shift % lap } else { at + shift % lap - lap }
}

proof fn no_two_lead_to_one(a: Time, b: Time, to: Time, shift: Int, ring: Ring) {
  require shift >= 0, ring.has(a), ring.has(b), ring.leads(a, to, shift), ring.leads(b, to, shift)
  claim a == b

  remainder_after(ring.place(a) - ring.places.start, shift, ring.places.end - ring.places.start)
}

proof fn hits_are_on_their_rings(rings: Rings) {
  claim every hit in rings.closed {
    hit.sensor < rings.of_sensor.size and rings.of_sensor[hit.sensor].has(hit.time)
  }

  prove every hit in rings.hits {
    rings.of_sensor[hit.sensor].has(closed_hit(hit, rings.blind).time)
  } by {
    rings_have_usable_time(
      hit.time,
      rings.of_sensor[hit.sensor],
      hit.sensor,
      rings.blind.removed,
      rings.sensors,
      rings.settings,
    )
  }
}

spec fn Rings.leads(self, from: Hit, to: Hit, stride: Int) -> Bool {
  opaque
  to.sensor == from.sensor
    and from.sensor < @of_sensor.size
    and @of_sensor[from.sensor].has(from.time)
    and @of_sensor[from.sensor].leads(from.time, to.time, from.sensor * stride)
}

proof fn moves_make_a_slide(
  rings: Rings,
  moved: [Hit],
  ordered: [Hit],
  opened: [Hit],
  stride: Int,
) {
  require stride >= 0, moved.size == rings.closed.size, opened.size == ordered.size
  require every i, hit in moved { rings.leads(rings.closed[i], hit, stride) }
  require is_permutation(ordered, moved), ordered.sorted((a, b) => a < b)
  require every i, hit in opened {
    closed_hit(hit, rings.blind) == ordered[i] and not rings.blind.removed.covers(hit.time)
  }

  claim is_slide_of(opened, rings.hits, stride, rings.sensors, rings.settings)

  prove every j in 0..moved.size {
    every i in 0..j {
      if moved[i] == moved[j] { rings.closed[i] == rings.closed[j] }
    }
  } by {
    no_two_lead_to_one(
      rings.closed[i].time,
      rings.closed[j].time,
      moved[i].time,
      moved[i].sensor * stride,
      rings.of_sensor[moved[i].sensor],
    )
  }

  prove every j in 0..opened.size {
    every i in 0..j { opened[i] < opened[j] }
  } by {
    closing_keeps_order(opened[j].time, opened[i].time, rings.blind.removed)
  }

  prove every from in rings.hits {
    every to in opened {
      if rings.leads(closed_hit(from, rings.blind), closed_hit(to, rings.blind), stride) {
        slides_to(from, to, stride, rings.sensors, rings.settings)
      }
    }
  } by {
    leading_is_sliding(
      from,
      to,
      stride,
      rings.of_sensor[from.sensor],
      rings.blind.removed,
      rings.sensors,
      rings.settings,
    )
  }

  prove every hit in rings.closed {
    any from in rings.hits { hit == closed_hit(from, rings.blind) }
  }

  prove every hit in moved {
    any to in opened { hit == closed_hit(to, rings.blind) }
  }
}

proof fn same_sensors(a: [Hit], b: [Hit]) {
  require a.size == b.size, every i in 0..a.size { a[i].sensor == b[i].sensor }
  claim has_same_counts(a, b)

  if a.size > 0 { same_sensors(a[..a.size - 1], b[..b.size - 1]) }
}
