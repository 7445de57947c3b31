// What a run's triggers can't change. Each claim compares two runs that differ only in them.
part proofs/triggers

import ./analysis { analyze }
import ./detector { Sensor }
import ./event_rule { are_events_of }
import ./events { Event }
import ./hits { Hit }
import ./light { Position }
import ./rings { Rings }
import ./run_settings { Settings }
import ./screening { is_usable, screened_as }
import ./slides { SlideCount, Slides, Step }
import ./sliding { is_slide_of, slides_to, usable_before }
import ./times { Time }

spec fn differ_only_in_triggers(a: Settings, b: Settings) -> Bool {
  identical(b, Settings { ..a, triggers: b.triggers })
}

spec fn adds_triggers(fewer: Settings, more: Settings) -> Bool {
  differ_only_in_triggers(fewer, more)
    and every sensor in fewer.triggers { more.triggers.has(sensor) }
}

// Each event is still there, with just the same prompt hits.
spec fn keeps_events(before: [Event], after: [Event]) -> Bool {
  every event in before {
    any kept in after { kept.prompt == event.prompt }
  }
}

// Triggers never change the live time, or which hits are set aside.
pub proof fn triggers_leave_screening(hits: [Hit], sensors: [Sensor], a: Settings, b: Settings) {
  require sensors.size > 0, hits.all(hit => hit.sensor < sensors.size), hits.sorted((x, y) => x < y)
  require differ_only_in_triggers(a, b)
  claim if analyze(hits, sensors, a) returns first {
    if analyze(hits, sensors, b) returns second {
      (every time: Time {
        first.timeline.live.covers(time) == second.timeline.live.covers(time)
      })
        and (every hit: Hit { first.echoes.count_of(hit) == second.echoes.count_of(hit) })
        and first.outside_run == second.outside_run
        and first.while_busy == second.while_busy
        and first.while_blind == second.while_blind
        and every hit: Hit { first.times_kept(hit) == second.times_kept(hit) }
    }
  }
}

// Adding triggers never loses an event, or changes an event's prompt hits.
pub proof fn more_triggers_keep_events(
  hits: [Hit],
  sensors: [Sensor],
  fewer: Settings,
  more: Settings,
) {
  require sensors.size > 0, hits.all(hit => hit.sensor < sensors.size), hits.sorted((x, y) => x < y)
  require adds_triggers(fewer, more)
  claim if analyze(hits, sensors, fewer) returns before {
    if analyze(hits, sensors, more) returns after { keeps_events(before.events, after.events) }
  }

  events_stay(
    analyze(hits, sensors, fewer).events,
    analyze(hits, sensors, more).events,
    screened_as(:usable, hits, sensors, fewer),
    sensors.map(sensor => sensor.position),
    fewer,
    more,
  )
}

// Adding triggers never loses a slide's event, or changes its prompt hits.
pub proof fn more_triggers_keep_slide_events(
  hits: [Hit],
  sensors: [Sensor],
  fewer: Settings,
  more: Settings,
  count: SlideCount,
  step: Step,
  slide: Int,
) {
  require sensors.size > 0, hits.all(hit => hit.sensor < sensors.size), hits.sorted((x, y) => x < y)
  require adds_triggers(fewer, more), 1 <= slide <= count
  claim if Slides(count, step, analyze(hits, sensors, fewer), sensors, fewer) returns a {
    if Slides(count, step, analyze(hits, sensors, more), sensors, more) returns b {
      if a.events(slide) returns before {
        if b.events(slide) returns after { keeps_events(before, after) }
      }
    }
  }

  triggers_leave_screening(hits, sensors, fewer, more)
  if Slides(count, step, analyze(hits, sensors, fewer), sensors, fewer) returns a {
    if Slides(count, step, analyze(hits, sensors, more), sensors, more) returns b {
      slide_events_stay(a, b, slide)
    }
  }
}
