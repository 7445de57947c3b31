// The cells of the table of events, which the report and the CSV each lay out in their own way.
import ./chance { Chance }
import ./events { Event, sensor_count }

const event_columns: List<Text> = [
  "event", "start_ns", "duration_ns", "sensors", "prompt_hits", "delayed_hits", "follows",
]

pub fn event_header(chance: Chance?) -> List<Text> {
  if chance is none { event_columns } else { event_columns + ["chance"] }
}

// Events are numbered from 1.
pub fn event_number(index: Size?) -> Text {
  if index is some(known) { "{known + 1}" } else { "" }
}

pub fn event_rows(events: [Event], chance: Chance?) -> List<List<Text>> {
  var rows = List<List<Text>>()
  for index, event in events {
    sensors = sensor_count(event.prompt)
    rows.push([
      event_number(index),
      "{event.start()}",
      "{event.end() - event.start()}",
      "{sensors}",
      "{event.prompt.size}",
      "{event.delayed.size}",
      event_number(event.follows),
    ])

    if chance is some(known) { rows[index].push("{known.at_least(sensors)}") }
  }

  rows
}
