// Tells events from noise.
import ./hits { Hit }

pub type MinSensors = Int where it >= 2, "must be at least 2, since one sensor never makes an event"

pub data Event {
  prompt: List<Hit>,        // The coincidence itself, in time order.
  delayed: List<Hit> = [],  // Stray hits that were linked to it afterward, in time order.
  follows: Size? = none,    // If this event is itself a delayed flash, the index of the one before.
}

pub fn Event.start(self) -> Int { @prompt[0].time }
pub fn Event.end(self) -> Int { @prompt[@prompt.size - 1].time }

pub spec fn Event.has_two_sensors(self) -> Bool {
  any a in @prompt {
    any b in @prompt { a.sensor != b.sensor }
  }
}

pub data Found { events: List<Event> = [], noise: List<Hit> = [] }

// How many times `hit` appears in these events, as a prompt or a delayed hit.
pub spec fn appearances(hit: Hit, events: [Event]) -> Int {
  events.sum(event => event.prompt.count_of(hit) + event.delayed.count_of(hit))
}

pub spec fn Found.count_of(self, hit: Hit) -> Int {
  appearances(hit, @events) + @noise.count_of(hit)
}

// Each sensor that has one of these hits, once.
pub spec fn sensors_in(hits: [Hit]) -> [Size] {
  claim result.all_distinct(sensor => sensor)
  claim every hit in hits { result.has(hit.sensor) }
  claim every sensor in result {
    any hit in hits { hit.sensor == sensor }
  }

  last = hits.last() else return []
  before = sensors_in(hits[..hits.size - 1])
  if before.has(last.sensor) { before } else { before + [last.sensor] }
}

pub fn sensor_count(hits: [Hit]) -> Size {
  claim result == sensors_in(hits).size
  claim if result >= 2 {
    any a in hits {
      any b in hits { a.sensor != b.sensor }
    }
  }

  var sensors = hits.map(hit => hit.sensor)
  sensors.sort()
  sensors.dedup()
  proof pigeonhole(sensors, sensor => sensor, sensors_in(hits))
  proof pigeonhole(sensors_in(hits), sensor => sensor, sensors)
  sensors.size
}

// The rule, as the claims state it.
pub spec fn makes_event(group: [Hit], min_sensors: MinSensors, triggers: Set<Size>) -> Bool {
  sensors_in(group).size >= min_sensors
    or (sensors_in(group).size >= 2 and any hit in group { triggers.has(hit.sensor) })
}

// Even a trigger needs a second sensor, since one sensor alone never makes an event.
fn is_event(group: [Hit], min_sensors: MinSensors, triggers: Set<Size>) -> Bool {
  claim result == makes_event(group, min_sensors, triggers)

  sensors = sensor_count(group)
  sensors >= min_sensors or (sensors >= 2 and group.any(hit => triggers.has(hit.sensor)))
}

pub fn select_events(
  take groups: List<List<Hit>>,
  min_sensors: MinSensors,
  triggers: Set<Size>,
) -> Found {
  claim result.events.map(event => event.prompt)
    == (old groups).filter(group => makes_event(group, min_sensors, triggers))
  claim every event in result.events { event.has_two_sensors() and event.delayed.is_empty() }
  claim every hit: Hit {
    result.count_of(hit) == (old groups).sum(group => group.count_of(hit))
  }

  var found = Found {}
  for group in take groups {
    if is_event(group, min_sensors, triggers) {
      found.events.push(Event { prompt: group })
    } else {
      found.noise.append(group)
    }
  }

  found
}
