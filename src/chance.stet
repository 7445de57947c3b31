// How many events noise should give a run, going by its time slides.
import ./events { Event, sensor_count, sensors_in }
import ./slides { SlideCount, Slides }

// Counts events by their number of sensors, without keeping them.
pub type Tally { counts: List<Int> = [] }  // At index m, the events with at least m sensors.

pub fn Tally.new() -> Tally { Tally {} }

pub fn Tally.at_least(self, sensors: Size) -> Int {
  if sensors < @counts.size { @counts[sensors] } else { 0 }
}

pub fn Tally.exactly(self, sensors: Size) -> Int { @at_least(sensors) - @at_least(sensors + 1) }

pub fn Tally.add(edit self, events: [Event]) {
  claim every least: Size {
    @at_least(least)
      == (old self).at_least(least) + events.count(event => sensors_in(event.prompt).size >= least)
  }

  for event in events {
    sensors = sensor_count(event.prompt)
    @counts.grow_to(sensors + 1, 0)
    for fewer in 0..sensors + 1 { @counts[fewer] += 1 }
  }
}

pub type EventCount = Decimal(3)

// `tally` has the events of all the slides together.
pub data Chance { slides: SlideCount, tally: Tally }

pub fn Chance.of(slides: Slides) -> Chance {
  var tally = Tally()
  for slide in 1..=slides.count { tally.add(slides.events(slide)) }
  Chance { slides: slides.count, tally }
}

// The events per slide that have at least this many sensors.
pub fn Chance.at_least(self, sensors: Size) -> EventCount {
  // It's within half a thousandth of the exact ratio, and a half rounds up.
  spec exact = 1000 * @tally.at_least(sensors)
  claim if exact >= 0 { -@slides < 2 * (result.units * @slides - exact) <= @slides }

  EventCount.units(1000 * @tally.at_least(sensors)).div(@slides, :half_up)
}
