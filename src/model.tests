// A slow model of the rules in README.md. It calls none of the program's code: it compares every
// pair of hits, in floating point, and looks at the run a nanosecond at a time.
import random

// Every length is in millimeters.
data Sensor { name: Text, x: Int, y: Int, z: Int, delay: Int }

// These times are as recorded.
data Busy { sensor: Int, start: Int, end: Int }

// This time is corrected. Events are numbered from 1, and 0 is none.
data Flash { time: Int, sensor: Int, fate: Text = "", group: Int = 0, event: Int = 0 }

pub data World {
  sensors: List<Sensor>,
  busy: List<Busy>,
  flashes: List<Flash>,
  end: Int,
  min_sensors: Int,
  triggers: List<Int> = [],
  min_listening: Int,
  index_millionths: Int,
  tolerance: Int,
  reach: Int?,
  echo: Int,
  delayed: Int,
}

const start = 10

// The world is small and crowded, so that ties and hits at the edge of a window are common.
pub fn World.crowded(edit rng: random.Rng) -> World {
  (count, span, min_sensors) = (3 + rng.below(5), 40 + rng.below(500), 2 + rng.below(2))
  World {
    sensors: List.filled_by(count, i => Sensor {
      name: "s{i}",
      x: 1000 * rng.below(3),
      y: 1000 * (rng.below(3) - 1),
      z: -1000 * rng.below(6),
      delay: rng.below(40) - 5,
    }),
    busy: List.filled_by(rng.below(12), _ => {
      from = rng.below(span)
      Busy { sensor: rng.below(count), start: from, end: from + rng.below(span / 4) }
    }),
    flashes: List.filled_by(rng.below(80), _ => Flash {
      time: rng.below(span),
      sensor: rng.below(count),
    }),
    end: span - 10,
    min_sensors,
    min_listening: max(min_sensors, count - rng.below(4)),
    index_millionths: 100_000 * (10 + rng.below(10)),
    tolerance: rng.below(4),
    reach: if rng.below(2) == 0 { none } else { 1000 * (1 + rng.below(4)) },
    echo: rng.below(12),
    delayed: rng.below(60),
  }
}

// Up to 40 sensors, anywhere in the range of coordinates. They fill a box of up to 300 m a side,
// which is often flat or a single string, where light takes the longest that the box allows.
fn wide_detector(edit rng: random.Rng) -> List<Sensor> {
  corner = List.filled_by(3, _ => rng.below(19_000_000_000) - 10_000_000_000)
  sides = List.filled_by(3, _ => if rng.below(2) == 0 { 1 } else { 1 + rng.below(300_000) })
  List.filled_by(3 + rng.below(38), i => Sensor {
    name: "s{i}",
    x: corner[0] + rng.below(sides[0]),
    y: corner[1] + rng.below(sides[1]),
    z: corner[2] + rng.below(sides[2]),
    delay: rng.below(3000) - 500,
  })
}

// Half of this world's hits are on the last nanosecond that connects to the hit before, or the
// next.
pub fn World.wide(edit rng: random.Rng) -> World {
  (sensors, span, min_sensors) = (wide_detector(edit rng), 500 + rng.below(8000), 2 + rng.below(4))
  var world = World {
    sensors,
    busy: List.filled_by(rng.below(8), _ => {
      from = rng.below(span)
      Busy { sensor: rng.below(sensors.size), start: from, end: from + rng.below(span / 4) }
    }),
    flashes: [],
    end: span - 10,
    min_sensors,
    min_listening: max(min_sensors, sensors.size - rng.below(4)),
    index_millionths: 1_000_000 + rng.below(1_000_000),
    tolerance: rng.below(20),
    reach: if rng.below(2) == 0 { none } else { rng.below(150_000) },
    echo: rng.below(100),
    delayed: rng.below(1000),
  }

  for _ in 0..rng.below(60) {
    var flash = Flash { time: rng.below(span), sensor: rng.below(sensors.size) }
    if world.flashes.last() is some(before) and rng.below(2) == 0 {
      travel = world.travel_ns(before, flash).floor().to_int() else panic("the box is small")
      flash.time = before.time + travel + world.tolerance + rng.below(2)
    }

    world.flashes.push(flash)
  }

  world
}

// Names up to four triggers, which may repeat, and often asks for more sensors so that they matter.
pub fn World.with_triggers(self, edit rng: random.Rng) -> World {
  World {
    ..self,
    min_sensors: min(@min_sensors + rng.below(4), @min_listening),
    triggers: List.filled_by(1 + rng.below(4), _ => rng.below(@sensors.size)),
  }
}

fn decimal(units: Int, places: Size) -> Text {
  (sign, one) = (if units < 0 { "-" } else { "" }, 10.pow(places))
  "{sign}{units.abs() / one}.{(units.abs() % one).zero_pad(places)}"
}

pub fn World.options(self) -> Text {
  "--start-ns {start} --end-ns {@end} --min-sensors {@min_sensors} --min-listening {@min_listening}"
    + " --refractive-index {decimal(@index_millionths, 6)} --tolerance-ns {@tolerance}"
    + " --echo-ns {@echo} --delayed-ns {@delayed}"
    + @triggers.map(sensor => " --trigger s{sensor}").join("")
    + if @reach is some(reach) { " --reach-m {decimal(reach, 3)}" } else { "" }
}

pub fn World.sensor_lines(self) -> List<Text> {
  @sensors.map(s => "{s.name},{decimal(s.x, 3)},{decimal(s.y, 3)},{decimal(s.z, 3)},{s.delay}")
}

pub fn World.busy_lines(self) -> List<Text> {
  @busy.map(busy => "s{busy.sensor},{busy.start},{busy.end}")
}

fn World.hit_line(self, flash: Flash) -> Text {
  "s{flash.sensor},{flash.time + @sensors[flash.sensor].delay}"
}

pub fn World.hit_lines(self) -> List<Text> { @flashes.map(flash => @hit_line(flash)) }

fn World.is_busy(self, sensor: Int, time: Int) -> Bool {
  @busy.any(
    busy => busy.sensor == sensor and busy.start <= time + @sensors[sensor].delay < busy.end
  )
}

fn World.is_live(self, time: Int) -> Bool {
  var listening = 0
  for sensor in 0..@sensors.size {
    if not @is_busy(sensor, time) { listening += 1 }
  }

  listening >= @min_listening
}

fn World.millimeters(self, a: Flash, b: Flash) -> F64 {
  (p, q) = (@sensors[a.sensor], @sensors[b.sensor])
  F64((p.x - q.x).pow(2) + (p.y - q.y).pow(2) + (p.z - q.z).pow(2)).sqrt()
}

fn World.is_near(self, a: Flash, b: Flash) -> Bool {
  if @reach is some(reach) { @millimeters(a, b) <= F64(reach) } else { true }
}

fn World.travel_ns(self, a: Flash, b: Flash) -> F64 {
  @millimeters(a, b) / (299.792458 / (F64(@index_millionths) / 1_000_000.0))
}

fn World.connects(self, a: Flash, b: Flash) -> Bool {
  a.sensor != b.sensor
    and @is_near(a, b)
    and F64((a.time - b.time).abs()) <= @travel_ns(a, b) + F64(@tolerance)
}

// Every hit that isn't set aside starts as noise, in a group of its own.
fn World.screened(self) -> List<Flash> {
  var done = List<Flash>()
  for flash in @flashes.sorted_by(each => (each.time, @sensors[each.sensor].name[..])) {
    is_echo = done.any(
      other => other.sensor == flash.sensor
        and other.fate != "echo"
        and flash.time - other.time <= @echo
    )
    fate = if is_echo {
      "echo"
    } else if not (start <= flash.time < @end) {
      "outside_run"
    } else if @is_busy(flash.sensor, flash.time) {
      "while_busy"
    } else if not @is_live(flash.time) {
      "while_blind"
    } else {
      "noise"
    }

    done.push(Flash { ..flash, fate, group: done.size })
  }

  done
}

fn World.event_before(self, flash: Flash, flashes: [Flash]) -> Int {
  flashes.last_where(
    other => other.fate == "prompt"
      and 0 < flash.time - other.time <= @delayed
      and @is_near(flash, other)
  )?.event else 0
}

fn sensors_in(flashes: [Flash]) -> Int { Set.of(flashes.map(flash => flash.sensor)).size }

fn World.grouped(self, take all: List<Flash>) -> List<Flash> {
  for i in 0..all.size {
    for j in 0..i {
      (a, b) = (all[i], all[j])
      if a.fate != "noise" or b.fate != "noise" or not @connects(a, b) { continue }
      for edit flash in all {
        if flash.group == max(a.group, b.group) { flash.group = min(a.group, b.group) }
      }
    }
  }

  var events = 0
  for group in 0..all.size {
    members = all.filter(flash => flash.group == group)
    needed = if members.any(flash => @triggers.has(flash.sensor)) { 2 } else { @min_sensors }
    if sensors_in(members) < needed { continue }
    events += 1
    for edit flash in all {
      if flash.group == group { flash = Flash { ..flash, fate: "prompt", event: events } }
    }
  }

  all
}

fn World.judged(self) -> List<Flash> {
  all = @grouped(@screened())
  all.map(flash => {
    event = @event_before(flash, all)
    if flash.fate == "noise" and event > 0 {
      Flash { ..flash, fate: "delayed", event }
    } else {
      flash
    }
  })
}

fn cell(event: Int) -> Text {
  if event == 0 { "" } else { "{event}" }
}

pub fn World.expected_hits(self) -> Text {
  var text = "sensor,time_ns,corrected_ns,fate,event\n"
  for flash in @judged() {
    text += "{@hit_line(flash)},{flash.time},{flash.fate},{cell(flash.event)}\n"
  }

  text
}

pub fn World.expected_events(self) -> Text {
  all = @judged()
  var text = "event,start_ns,duration_ns,sensors,prompt_hits,delayed_hits,follows\n"
  for event in 1..=all.size {
    prompt = all.filter(flash => flash.event == event and flash.fate == "prompt")
    last = prompt.last() else break
    delayed = all.count(flash => flash.event == event and flash.fate == "delayed")
    text += "{event},{prompt[0].time},{last.time - prompt[0].time},{sensors_in(prompt)},"
    text += "{prompt.size},{delayed},{cell(@event_before(prompt[0], all))}\n"
  }

  text
}

pub fn World.expected_periods(self) -> Text {
  var text = "start_ns,end_ns,duration_ns,state\n", from = start
  for time in start + 1..=@end {
    if time < @end and @is_live(time) == @is_live(from) { continue }
    state = if @is_live(from) { "live" } else { "blind" }
    text += "{from},{time},{time - from},{state}\n"
    from = time
  }

  text
}

// The lines of the report that follow its events, with single spaces between the words.
pub fn World.expected_totals(self) -> List<Text> {
  var live = 0, blind = 0
  for time in start..@end {
    if @is_live(time) { live += 1 } else { blind += 1 }
  }

  all = @judged()
  var lines: List<Text> = [
    "run time (ns) {@end - start}",
    "live {live}",
    "blind {blind}",
    "",
    "hits {@flashes.size}",
  ]
  for fate in ["prompt", "delayed", "noise", "echo", "outside_run", "while_busy", "while_blind"] {
    lines.push("{fate} {all.count(flash => flash.fate == fate)}")
  }

  lines
}

pub fn World.live_times(self) -> List<Int> {
  List.filled_by(@end - start, i => start + i).filter(time => @is_live(time))
}

pub data SlideEvent { slide: Int, start: Int, duration: Int, sensors: Int, hits: Int }

// Each ring is written out, as a list of its nanoseconds.
pub fn World.slide_events(self, slides: Int, step: Int) -> List<SlideEvent> {
  live = @live_times()
  rings = List.filled_by(@sensors.size, sensor => live.filter(time => not @is_busy(sensor, time)))
  sliding = @judged().filter(flash => flash.fate is "prompt" | "delayed" | "noise")
  var events = List<SlideEvent>()
  for slide in 1..=slides {
    var moved = sliding.map(flash => {
      number = @sensors.count(other => other.name < @sensors[flash.sensor].name)
      ring = rings[flash.sensor]
      from = ring.find(flash.time) else panic("a sliding hit is in usable time")
      Flash { time: ring[(from + slide * number * step) % ring.size], sensor: flash.sensor }
    })

    moved.sort_by(flash => (flash.time, @sensors[flash.sensor].name[..]))
    all = @grouped(List.filled_by(moved.size, i => Flash { ..moved[i], fate: "noise", group: i }))
    for event in 1..=all.size {
      prompt = all.filter(flash => flash.event == event)
      last = prompt.last() else break
      events.push(SlideEvent {
        slide,
        start: prompt[0].time,
        duration: last.time - prompt[0].time,
        sensors: sensors_in(prompt),
        hits: prompt.size,
      })
    }
  }

  events
}

pub fn expected_slides(events: [SlideEvent]) -> Text {
  "slide,start_ns,duration_ns,sensors,prompt_hits\n"
    + events.map(e => "{e.slide},{e.start},{e.duration},{e.sensors},{e.hits}\n").join("")
}

fn chance_of(sensors: Int, events: [SlideEvent], slides: Int) -> Text {
  thousandths = 1000 * events.count(event => event.sensors >= sensors)
  decimal(thousandths / slides + Int(2 * (thousandths % slides) >= slides), 3)
}

// Each real event's number of sensors.
fn World.event_sizes(self) -> List<Int> {
  prompt = @judged().filter(flash => flash.fate == "prompt")
  List
    .filled_by(prompt.size, i => sensors_in(prompt.filter(flash => flash.event == i + 1)))
    .filter(sensors => sensors > 0)
}

pub fn World.expected_chance(self, events: [SlideEvent], slides: Int) -> Text {
  (real, slid) = (@event_sizes(), events.map(event => event.sensors))
  var text = "min_sensors,events,slide_events,chance\n"
  for least in 1..=@sensors.size {
    if least != @min_sensors and not real.has(least) and not slid.has(least) { continue }
    text += "{least},{real.count(size => size >= least)},{slid.count(size => size >= least)},"
    text += "{chance_of(least, events, slides)}\n"
  }

  text
}

pub fn World.expected_events_with_chance(self, events: [SlideEvent], slides: Int) -> Text {
  plain = @expected_events()
  lines = plain.lines()
  var text = "{lines[0]},chance\n"
  for index, sensors in @event_sizes() {
    text += "{lines[index + 1]},{chance_of(sensors, events, slides)}\n"
  }

  text
}

pub fn World.expected_totals_with_chance(self, events: [SlideEvent], slides: Int) -> List<Text> {
  @expected_totals() + [
    "",
    "slides {slides}",
    "events of {@min_sensors} or more sensors {@event_sizes().count(size => size >= @min_sensors)}",
    "expected by chance {chance_of(@min_sensors, events, slides)}",
  ]
}
