// Time slides. Each sensor's hits are shifted by a different amount, so that real coincidences fall
// apart, and the events that still form are chance.
import ./analysis { Analysis }
import ./detector { Sensor }
import ./events { Event, select_events }
import ./groups { group_hits }
import ./hits { Hit, in_time_order }
import ./light { Position }
import ./rings { Rings }
import ./run_settings { Settings }

pub type SlideCount = Int where 1 <= it <= 1000
pub type Step = Int where 1 <= it <= 100_000_000_000_000_000

// The live time has room for only this many slides.
pub data TooManySlides { fit: Int }

// What each slide is made from. They're made one at a time, since each is as large as the run.
pub type Slides {
  pub readonly count: SlideCount,
  step: Step,
  hits: List<Hit>,
  rings: Rings,
  positions: List<Position>,
  settings: Settings,
}

fn sliding_hits(analysis: Analysis) -> List<Hit> {
  var hits = copy analysis.noise
  for event in analysis.events {
    hits.extend(event.prompt)
    hits.extend(event.delayed)
  }

  hits
}

pub fn Slides.new(
  count: SlideCount,
  step: Step,
  analysis: Analysis,
  sensors: [Sensor],
  settings: Settings,
) -> Slides {
  // This divides, since count × sensors × step may not fit in 64 bits.
  fit = analysis.timeline.live.duration() / step / sensors.size
  if count > fit { fail TooManySlides { fit } }

  Slides {
    count,
    step,
    hits: sliding_hits(analysis),
    rings: Rings(sensors, analysis.timeline.blind, settings.run),
    positions: sensors.map(sensor => sensor.position),
    settings,
  }
}

fn Slides.moved_hits(self, slide: Int) -> List<Hit> {
  in_time_order(@hits.map(hit => @rings.moved(hit, slide * hit.sensor * @step)))
}

// Slides are numbered from 1.
pub fn Slides.events(self, slide: Int) -> List<Event> {
  require 1 <= slide <= @count

  groups = group_hits(@moved_hits(slide), @positions, @settings.light)
  select_events(groups, @settings.min_sensors).events
}
