// The results as CSV, for other programs to read.
import csv
import io
import ./analysis { Analysis }
import ./chance { Chance, ChanceRow }
import ./detector { Sensor }
import ./event_table { event_header, event_number, event_rows }
import ./events { Event, sensor_count }
import ./hits { Hit }
import ./live_time { Timeline }
import ./slides { Slides }

const piece_rows = 4096

// Prints a piece at a time, because a run's hits take several times more memory as text.
fn print_rows<T>(items: [T], cells: fn(T) -> List<Text>) {
  var writer = csv.Writer.for_programs(',', line_ending: :lf)
  for piece in items.chunks(piece_rows) {
    for item in piece { writer.write_row(cells(item)) }
    io.write_stdout(writer.take_text())
  }
}

fn print_header(names: List<Text>) { print_rows([names], row => row) }

fn print_table<T>(header: List<Text>, items: [T], cells: fn(T) -> List<Text>) {
  print_header(header)
  print_rows(items, cells)
}

pub fn print_events(events: [Event], chance: Chance?) {
  print_table(event_header(chance), event_rows(events, chance), row => row)
}

pub fn print_chance(rows: [ChanceRow]) {
  print_table(["min_sensors", "events", "slide_events", "chance"], rows, row => [
    "{row.min_sensors}",
    "{row.events}",
    "{row.slide_events}",
    "{row.chance}",
  ])
}

pub fn print_slides(slides: Slides) {
  print_header(["slide", "start_ns", "duration_ns", "sensors", "prompt_hits"])
  for slide in 1..=slides.count {
    print_rows(slides.events(slide), event => [
      "{slide}",
      "{event.start()}",
      "{event.end() - event.start()}",
      "{sensor_count(event.prompt)}",
      "{event.prompt.size}",
    ])
  }
}

pub fn print_periods(timeline: Timeline) {
  var periods = timeline.live.spans.map(span => (span, "live"))
    + timeline.blind.spans.map(span => (span, "blind"))
  periods.sort_by(((span, _)) => span.start)
  print_table(["start_ns", "end_ns", "duration_ns", "state"], periods, ((span, state)) => [
    "{span.start}",
    "{span.end}",
    "{span.duration()}",
    state,
  ])
}

type Fate = prompt | delayed | noise | outside_run | while_busy | while_blind | echo
data Entry { hit: Hit, fate: Fate, event: Size? }

fn add_entries(edit entries: List<Entry>, hits: [Hit], fate: Fate, event: Size? = none) {
  for hit in hits { entries.push(Entry { hit, fate, event }) }
}

pub fn print_hits(analysis: Analysis, sensors: [Sensor]) {
  var entries = List<Entry>()
  for index, event in analysis.events {
    add_entries(edit entries, event.prompt, :prompt, index)
    add_entries(edit entries, event.delayed, :delayed, index)
  }

  add_entries(edit entries, analysis.noise, :noise)
  add_entries(edit entries, analysis.outside_run, :outside_run)
  add_entries(edit entries, analysis.while_busy, :while_busy)
  add_entries(edit entries, analysis.while_blind, :while_blind)
  add_entries(edit entries, analysis.echoes, :echo)  // Last, so a repeat follows its original.
  entries.sort_by(entry => entry.hit)

  print_table(["sensor", "time_ns", "corrected_ns", "fate", "event"], entries, entry => {
    sensor = sensors[entry.hit.sensor]
    [
      sensor.name,
      "{entry.hit.time + sensor.cable_delay}",
      "{entry.hit.time}",
      entry.fate.name,
      event_number(entry.event),
    ]
  })
}
