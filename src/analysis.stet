// The whole analysis of a run, from its hits to its events.
import ./delayed { link_delayed }
import ./detector { Sensor }
import ./events { Event, MinSensors, appearances, select_events }
import ./groups { group_hits }
import ./hits { Hit, is_echo_of, remove_echoes, sift }
import ./light { Light }
import ./live_time { Timeline, divide_run }
import ./spans { Span, SpanSet }
import ./times { Time, Window }

pub data Settings {
  run: Span,
  light: Light,
  min_sensors: MinSensors,
  min_listening: Int,
  echo_window: Window,
  delayed_window: Window,
}

// A hit that's in no event is in the first of the other lists that applies to it.
pub data Analysis {
  timeline: Timeline,
  events: List<Event>,
  echoes: List<Hit>,
  outside_run: List<Hit>,
  while_busy: List<Hit>,
  while_blind: List<Hit>,
  noise: List<Hit>,
}

spec fn Analysis.count_of(self, hit: Hit) -> Int {
  appearances(hit, @events)
    + @echoes.count_of(hit)
    + @outside_run.count_of(hit)
    + @while_busy.count_of(hit)
    + @while_blind.count_of(hit)
    + @noise.count_of(hit)
}

spec fn is_live(time: Time, sensors: [Sensor], settings: Settings) -> Bool {
  settings.run.start <= time < settings.run.end
    and sensors.size - sensors.count(sensor => sensor.is_busy(time)) >= settings.min_listening
}

pub fn analyze(hits: [Hit], sensors: [Sensor], settings: Settings) -> Analysis uses nothing {
  require sensors.size > 0, hits.all(hit => hit.sensor < sensors.size)

  // There's only one such order, so nothing here can depend on how the hits were split into files.
  proved require hits.sorted((a, b) => a < b)

  // Each hit belongs to at most one event, and none is lost or made up.
  claim every hit: Hit { appearances(hit, result.events) <= 1 }
  claim every hit: Hit { result.count_of(hit) == hits.count_of(hit) }

  // One sensor alone never makes an event.
  claim every event in result.events { event.has_two_sensors() }

  // Live and blind time total the run, and it's live just when enough sensors were listening.
  claim result.timeline.live.duration() + result.timeline.blind.duration()
    == settings.run.end - settings.run.start
  claim every time: Time {
    result.timeline.live.covers(time) == is_live(time, sensors, settings)
  }

  // Events have only hits from live time, on sensors that were listening.
  claim every hit: Hit {
    if appearances(hit, result.events) > 0 {
      is_live(hit.time, sensors, settings)
        and sensors.get(hit.sensor) is some(sensor)
        and not sensor.is_busy(hit.time)
    }
  }

  // A hit and its echo are never both in events.
  claim every hit: Hit {
    every other: Hit {
      if hit != other
          and appearances(hit, result.events) > 0
          and appearances(other, result.events) > 0 {
        not is_echo_of(hit, other, settings.echo_window)
      }
    }
  }

  positions = sensors.map(sensor => sensor.position)
  busy = sensors.map(sensor => SpanSet.of(sensor.busy))
  timeline = divide_run(settings.run, busy, settings.min_listening)

  // Echoes go first, because a hit that's dropped for another reason still has them.
  real = remove_echoes(hits, settings.echo_window)
  in_run = sift(real.kept, hit => settings.run.has(hit.time))
  heard = sift(in_run.kept, hit => not busy[hit.sensor].has(hit.time))
  live = sift(heard.kept, hit => timeline.live.has(hit.time))

  groups = group_hits(live.kept, positions, settings.light)
  selected = select_events(groups, settings.min_sensors)
  found = link_delayed(selected, positions, settings.light, settings.delayed_window)
  Analysis {
    timeline,
    events: found.events,
    echoes: real.dropped,
    outside_run: in_run.dropped,
    while_busy: heard.dropped,
    while_blind: live.dropped,
    noise: found.noise,
  }
}
