// The whole analysis of a run, from its hits to its events.
part proofs/analysis

import ./chains { are_linked, group_around }
import ./delay_rule { are_links_right }
import ./delayed { link_delayed }
import ./detector { Sensor }
import ./event_rule { are_events_of, events_are_accepted_groups }
import ./events { Event, appearances, select_events }
import ./groups { group_hits }
import ./hits { Hit, is_echo_of, without_echoes }
import ./light { Light, Position }
import ./live_time { Timeline }
import ./run_settings { Settings }
import ./screening { is_blind_time, is_live, is_usable, screen, screened_as }
import ./times { Time }
import ./zones { Zones }

// A hit that's in no event is in the first of the other lists that applies to it.
pub data Analysis {
  timeline: Timeline,
  events: List<Event>,
  echoes: List<Hit>,
  outside_run: List<Hit>,
  while_busy: List<Hit>,
  while_blind: List<Hit>,
  noise: List<Hit>,
}

spec fn Analysis.count_of(self, hit: Hit) -> Int {
  appearances(hit, @events)
    + @echoes.count_of(hit)
    + @outside_run.count_of(hit)
    + @while_busy.count_of(hit)
    + @while_blind.count_of(hit)
    + @noise.count_of(hit)
}

// How many times this is a prompt, delayed or noise hit.
pub spec fn Analysis.times_kept(self, hit: Hit) -> Int {
  appearances(hit, @events) + @noise.count_of(hit)
}

// This speaks only of direct links, so it would catch a mistake in what a chain is taken to be.
spec fn holds_together(event: Event, usable: [Hit], positions: [Position], light: Light) -> Bool {
  opaque
  every hit in event.prompt {
    (any other in event.prompt { are_linked(hit, other, positions, light) })
      and every other in usable {
        event.prompt.has(other) or not are_linked(hit, other, positions, light)
      }
  }
}

pub fn analyze(hits: [Hit], sensors: [Sensor], settings: Settings) -> Analysis uses nothing {
  require sensors.size > 0, hits.all(hit => hit.sensor < sensors.size)

  // There's only one such order, so nothing here can depend on how the hits were split into files.
  proved require hits.sorted((a, b) => a < b)

  // Each hit belongs to at most one event, and none is lost or made up.
  claim every hit: Hit { appearances(hit, result.events) <= 1 }
  claim every hit: Hit { result.count_of(hit) == hits.count_of(hit) }

  // One sensor alone never makes an event.
  claim every event in result.events { event.has_two_sensors() }

  // Live and blind time total the run, and it's live just when enough sensors were listening.
  claim result.timeline.live.duration() + result.timeline.blind.duration()
    == settings.run.end - settings.run.start
  claim every time: Time {
    result.timeline.live.covers(time) == is_live(time, sensors, settings)
  }

  claim is_blind_time(result.timeline.blind, sensors, settings)

  // Events and noise have only hits from live time, on sensors that were listening, and none twice.
  claim every hit: Hit {
    if result.times_kept(hit) > 0 {
      result.times_kept(hit) == 1 and is_usable(hit.time, hit.sensor, sensors, settings)
    }
  }

  // A hit and its echo are never both in events.
  claim every hit: Hit {
    every other: Hit {
      if hit != other
          and appearances(hit, result.events) > 0
          and appearances(other, result.events) > 0 {
        not is_echo_of(hit, other, settings.echo_window)
      }
    }
  }

  // A hit is set aside just when a rule says so, and is filed under that rule.
  claim every hit: Hit {
    result.echoes.count_of(hit)
      == hits.count_of(hit) - without_echoes(hits, settings.echo_window).count_of(hit)
  }

  claim result.outside_run == screened_as(:outside_run, hits, sensors, settings)
  claim result.while_busy == screened_as(:while_busy, hits, sensors, settings)
  claim result.while_blind == screened_as(:while_blind, hits, sensors, settings)

  // No good hit is set aside.
  spec usable = screened_as(:usable, hits, sensors, settings)
  claim every hit: Hit {
    appearances(hit, result.events) + result.noise.count_of(hit) == usable.count_of(hit)
  }

  // The events are just the groups of usable hits that the settings accept, in order.
  spec positions = sensors.map(sensor => sensor.position)
  claim are_events_of(result.events, usable, positions, settings)

  // No event is cut in two, or has a prompt hit that's linked to none of its others.
  claim every event in result.events { holds_together(event, usable, positions, settings.light) }

  // Each delayed flash goes to the event before it, and none is left in the noise.
  claim are_links_right(
    result.events, result.noise, positions, settings.light, settings.delayed_window,
  )

  screened = screen(hits, sensors, settings)
  sensor_positions = sensors.map(sensor => sensor.position)
  zones = Zones(sensor_positions, screened.usable, settings.light)
  groups = group_hits(screened.usable, zones, sensor_positions, settings.light)
  spec all_groups = groups
  selected = select_events(groups, settings.min_sensors, settings.triggers)
  proof events_are_accepted_groups(selected.events, all_groups, usable, positions, settings)
  found = link_delayed(selected, zones, sensor_positions, settings.light, settings.delayed_window)
  prove every event in found.events {
    holds_together(event, usable, positions, settings.light)
  } by {
    links_stay_inside(event, usable, positions, settings.light)
  }

  Analysis {
    timeline: screened.timeline,
    events: found.events,
    echoes: screened.echoes,
    outside_run: screened.outside_run,
    while_busy: screened.while_busy,
    while_blind: screened.while_blind,
    noise: found.noise,
  }
}
