// How many events noise should give a run, going by its time slides.
import ./events { Event, sensor_count, sensors_in }
import ./slides { SlideCount, Slides }

// Counts events by their number of sensors, without keeping them.
pub type Tally { counts: List<Int> = [] }  // At index m, the events with at least m sensors.

pub fn Tally.new() -> Tally { Tally {} }

pub fn Tally.at_least(self, sensors: Size) -> Int {
  if sensors < @counts.size { @counts[sensors] } else { 0 }
}

pub fn Tally.exactly(self, sensors: Size) -> Int { @at_least(sensors) - @at_least(sensors + 1) }

pub fn Tally.add(edit self, events: [Event]) {
  claim every least: Size {
    @at_least(least)
      == (old self).at_least(least) + events.count(event => sensors_in(event.prompt).size >= least)
  }

  for event in events {
    sensors = sensor_count(event.prompt)
    @counts.grow_to(sensors + 1, 0)
    for fewer in 0..sensors + 1 { @counts[fewer] += 1 }
  }
}

pub fn Tally.of(events: [Event]) -> Tally {
  var tally = Tally()
  tally.add(events)
  tally
}

pub type EventCount = Decimal(3)

// `tally` has the events of all the slides together.
pub data Chance { slides: SlideCount, tally: Tally }

pub fn Chance.of(slides: Slides) -> Chance {
  var tally = Tally()
  for slide in 1..=slides.count { tally.add(slides.events(slide)) }
  Chance { slides: slides.count, tally }
}

// The events per slide that have at least this many sensors.
pub fn Chance.at_least(self, sensors: Size) -> EventCount {
  // It's within half a thousandth of the exact ratio, and a half rounds up.
  spec exact = 1000 * @tally.at_least(sensors)
  claim if exact >= 0 { -@slides < 2 * (result.units * @slides - exact) <= @slides }

  EventCount.units(1000 * @tally.at_least(sensors)).div(@slides, :half_up)
}

// The real events, and the slides' events, that have at least `min_sensors`.
pub data ChanceRow { min_sensors: Size, events: Int, slide_events: Int, chance: EventCount }

// There's a row for `min_sensors`, and for each other size of event, real or slid, in rising order.
pub fn Chance.rows(self, real_events: [Event], min_sensors: Size) -> List<ChanceRow> {
  real = Tally.of(real_events)
  var sizes: List<Size> = [min_sensors], size = 0
  while real.at_least(size) > 0 or @tally.at_least(size) > 0 {
    has_events = real.exactly(size) > 0 or @tally.exactly(size) > 0
    if has_events and size != min_sensors { sizes.push(size) }
    size += 1
  }

  sizes.sorted().map(sensors => ChanceRow {
    min_sensors: sensors,
    events: real.at_least(sensors),
    slide_events: @tally.at_least(sensors),
    chance: @at_least(sensors),
  })
}
