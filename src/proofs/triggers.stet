// Why more triggers keep the events of the same hits, and don't change where hits slide to.
part of triggers

proof fn events_stay(
  before: [Event],
  after: [Event],
  hits: [Hit],
  positions: [Position],
  fewer: Settings,
  more: Settings,
) {
  require adds_triggers(fewer, more)
  require are_events_of(before, hits, positions, fewer), are_events_of(after, hits, positions, more)
  claim keeps_events(before, after)

  prove every event in before {
    any kept in after { kept.prompt == event.prompt }
  } by {
    prove event.prompt.size > 0 and more.accepts(event.prompt)
  }
}

proof fn moves_are_the_same(stride: Int, sensors: [Sensor], a: Settings, b: Settings) {
  require differ_only_in_triggers(a, b)
  claim every from: Hit {
    every to: Hit {
      slides_to(from, to, stride, sensors, a) == slides_to(from, to, stride, sensors, b)
    }
  }
}

proof fn usable_time_grows(
  early: Time,
  late: Time,
  sensor: Size,
  sensors: [Sensor],
  settings: Settings,
) {
  decreases late - early
  claim if early < late and is_usable(early, sensor, sensors, settings) {
    usable_before(early, sensor, sensors, settings) < usable_before(late, sensor, sensors, settings)
  }

  if early < late {
    usable_time_grows(early, late - 1, sensor, sensors, settings)
  }
}

// A hit can slide to only one time.
proof fn slide_has_every_move(
  to: Hit,
  moved: [Hit],
  hits: [Hit],
  stride: Int,
  sensors: [Sensor],
  settings: Settings,
) {
  require is_slide_of(moved, hits, stride, sensors, settings)
  require any from in hits { slides_to(from, to, stride, sensors, settings) }
  claim moved.has(to)

  prove every from in hits {
    every other in moved {
      if slides_to(from, to, stride, sensors, settings)
          and slides_to(from, other, stride, sensors, settings) {
        other == to
      }
    }
  } by {
    usable_time_grows(to.time, other.time, to.sensor, sensors, settings)
    usable_time_grows(other.time, to.time, to.sensor, sensors, settings)
  }
}

proof fn slid_hits_are_the_same(first: [Hit], second: [Hit], stride: Int, a: Rings, b: Rings) {
  require differ_only_in_triggers(a.settings, b.settings), identical(a.sensors, b.sensors)
  require every hit: Hit { a.hits.count_of(hit) == b.hits.count_of(hit) }
  require is_slide_of(first, a.hits, stride, a.sensors, a.settings)
  require is_slide_of(second, b.hits, stride, b.sensors, b.settings)
  claim identical(first, second)

  moves_are_the_same(stride, a.sensors, a.settings, b.settings)
  prove every hit in a.hits { b.hits.has(hit) }
  prove every hit in b.hits { a.hits.has(hit) }
  prove is_slide_of(second, a.hits, stride, a.sensors, a.settings)
  prove every to in first { second.has(to) } by {
    slide_has_every_move(to, second, a.hits, stride, a.sensors, a.settings)
  }

  prove every to in second { first.has(to) } by {
    slide_has_every_move(to, first, a.hits, stride, a.sensors, a.settings)
  }
}

proof fn slide_events_stay(a: Slides, b: Slides, slide: Int) {
  require adds_triggers(a.settings, b.settings), identical(a.rings.sensors, b.rings.sensors)
  require a.step == b.step, a.count == b.count, 1 <= slide <= a.count
  require every hit: Hit { a.rings.hits.count_of(hit) == b.rings.hits.count_of(hit) }
  claim if a.events(slide) returns before {
    if b.events(slide) returns after { keeps_events(before, after) }
  }

  if a.events(slide) returns before {
    if b.events(slide) returns after {
      (first, second) = (a.hits(slide), b.hits(slide))
      slid_hits_are_the_same(first, second, slide * a.step, a.rings, b.rings)
      events_stay(before, after, first, a.positions, a.settings, b.settings)
    }
  }
}
