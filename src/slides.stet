// Time slides. Each sensor's hits are shifted by a different amount, so that real coincidences fall
// apart, and the events that still form are chance.
import ./analysis { Analysis }
import ./detector { Sensor }
import ./events { Event, select_events }
import ./groups { group_hits }
import ./hits { Hit }
import ./light { Position }
import ./rings { Rings }
import ./run_settings { Settings }

pub type SlideCount = Int where 1 <= it <= 1000
pub type Step = Int where 1 <= it <= 100_000_000_000_000_000

// The live time has room for only this many slides.
pub data TooManySlides { fit: Int }

// What each slide is made from. They're made one at a time, since each is as large as the run.
pub type Slides {
  pub readonly count: SlideCount,
  step: Step,
  rings: Rings,
  positions: List<Position>,
  settings: Settings,
}

fn sliding_hits(analysis: Analysis) -> List<Hit> {
  var hits = copy analysis.noise
  for event in analysis.events {
    hits.extend(event.prompt)
    hits.extend(event.delayed)
  }

  hits
}

pub fn Slides.new(
  count: SlideCount,
  step: Step,
  analysis: Analysis,
  sensors: [Sensor],
  settings: Settings,
) -> Slides {
  // This divides, since count × sensors × step may not fit in 64 bits.
  fit = analysis.timeline.live.duration() / step / sensors.size
  if count > fit { fail TooManySlides { fit } }

  Slides {
    count,
    step,
    rings: Rings(sliding_hits(analysis), sensors, analysis.timeline.blind, settings.run),
    positions: sensors.map(sensor => sensor.position),
    settings,
  }
}

// Slides are numbered from 1.
pub fn Slides.events(self, slide: Int) -> List<Event> {
  require 1 <= slide <= @count

  groups = group_hits(@rings.turned(slide * @step), @positions, @settings.light)
  select_events(groups, @settings.min_sensors).events
}
