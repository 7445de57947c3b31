// Time slides. Each sensor's hits are shifted by a different amount, so that real coincidences fall
// apart, and the events that still form are chance.
import ./analysis { Analysis }
import ./detector { Sensor }
import ./event_rule { are_events_of, events_are_accepted_groups }
import ./events { Event, appearances, select_events }
import ./groups { group_hits }
import ./hits { Hit }
import ./light { Position }
import ./rings { Rings }
import ./run_settings { Settings }
import ./screening { is_blind_time, is_usable }
import ./sliding { has_same_counts, is_slide_of }
import ./zones { Zones }

pub type SlideCount = Int where 1 <= it <= 1000
pub type Step = Int where 1 <= it <= 100_000_000_000_000_000

// The live time has room for only this many slides.
pub data TooManySlides { fit: Int }

// What each slide is made from. They're made one at a time, since each is as large as the run.
pub type Slides {
  pub readonly count: SlideCount,
  pub readonly step: Step,
  pub readonly rings: Rings,
  pub readonly positions: List<Position>,
  pub readonly settings: Settings,
  zones: Zones,
}
  claim identical(@settings, @rings.settings)
  claim @positions == @rings.sensors.map(sensor => sensor.position)
  claim @zones.hide_nothing(@positions, @settings.light)

fn sliding_hits(analysis: Analysis) -> List<Hit> {
  claim every hit: Hit { result.count_of(hit) == analysis.times_kept(hit) }

  var hits = copy analysis.noise
  for at, event in analysis.events {
    invariant every hit: Hit {
      hits.count_of(hit) == appearances(hit, analysis.events[..at]) + analysis.noise.count_of(hit)
    }

    hits.extend(event.prompt)
    hits.extend(event.delayed)
  }

  hits
}

pub fn Slides.new(
  count: SlideCount,
  step: Step,
  analysis: Analysis,
  sensors: [Sensor],
  settings: Settings,
) -> Slides uses nothing {
  proved require sensors.size > 0, is_blind_time(analysis.timeline.blind, sensors, settings)
  proved require every hit: Hit {
    if analysis.times_kept(hit) > 0 {
      analysis.times_kept(hit) == 1 and is_usable(hit.time, hit.sensor, sensors, settings)
    }
  }

  // They're refused just when they don't fit, with the most that would.
  spec live = analysis.timeline.live.duration()
  claim fails == (count * sensors.size * step > live)
  claim if fails TooManySlides(refusal) {
    refusal.fit * sensors.size * step <= live < (refusal.fit + 1) * sensors.size * step
  }

  // The hits that slide are the prompt, delayed and noise ones.
  claim if succeeds {
    result.count == count
      and result.step == step
      and identical(result.settings, settings)
      and identical(result.rings.sensors, sensors)
      and every hit: Hit { result.rings.hits.count_of(hit) == analysis.times_kept(hit) }
  }

  // This divides, since count × sensors × step may not fit in 64 bits.
  fit = analysis.timeline.live.duration() / step / sensors.size
  if count > fit { fail TooManySlides { fit } }

  hits = sliding_hits(analysis)
  positions = sensors.map(sensor => sensor.position)
  Slides {
    count,
    step,
    rings: Rings(hits, sensors, analysis.timeline.blind, settings),
    zones: Zones(positions, hits, settings.light),
    positions,
    settings,
  }
}

// Slides are numbered from 1.
pub fn Slides.hits(self, slide: Int) -> List<Hit> {
  require 1 <= slide <= @count
  claim is_slide_of(result, @rings.hits, slide * @step, @rings.sensors, @settings)

  // No sensor gains or loses a hit, and none is outside the run, in blind time or in busy time.
  claim has_same_counts(result, @rings.hits)
  claim every hit in result { is_usable(hit.time, hit.sensor, @rings.sensors, @settings) }

  @rings.turned(slide * @step)
}

pub fn Slides.events(self, slide: Int) -> List<Event> uses nothing {
  require 1 <= slide <= @count
  claim if @hits(slide) returns hits { are_events_of(result, hits, @positions, @settings) }
  claim every event in result { event.has_two_sensors() and event.delayed.is_empty() }

  moved = @hits(slide)
  groups = group_hits(moved, @zones, @positions, @settings.light)
  spec all_groups = groups
  selected = select_events(groups, @settings.min_sensors, @settings.triggers)
  proof events_are_accepted_groups(selected.events, all_groups, moved, @positions, @settings)
  take selected.events
}
