// The report for people to read.
import unicode
import ./analysis { Analysis }
import ./chance { Chance }
import ./events { Event, sensor_count }
import ./run_settings { Settings }

const event_columns: List<Text> = [
  "event", "start_ns", "duration_ns", "sensors", "prompt_hits", "delayed_hits", "follows",
]

pub fn event_header(chance: Chance?) -> List<Text> {
  if chance is none { event_columns } else { event_columns + ["chance"] }
}

// Events are numbered from 1.
pub fn event_number(index: Size?) -> Text {
  if index is some(known) { "{known + 1}" } else { "" }
}

pub fn event_rows(events: [Event], chance: Chance?) -> List<List<Text>> {
  var rows = List<List<Text>>()
  for index, event in events {
    sensors = sensor_count(event.prompt)
    rows.push([
      event_number(index),
      "{event.start()}",
      "{event.end() - event.start()}",
      "{sensors}",
      "{event.prompt.size}",
      "{event.delayed.size}",
      event_number(event.follows),
    ])

    if chance is some(known) { rows[index].push("{known.at_least(sensors)}") }
  }

  rows
}

fn event_list(events: [Event], chance: Chance?) -> Text {
  if events.is_empty() { return "no events\n" }
  var rows = event_rows(events, chance)
  rows.insert(0, event_header(chance))
  unicode.format_table(rows, rows[0].map(_ => unicode.Align.right))
}

fn totals(lines: [(Str, Int)]) -> Text {
  var rows = List<List<Text>>()
  for (label, total) in lines { rows.push([label, "{total}"]) }
  unicode.format_table(rows, [:left, :right])
}

fn slide_totals(chance: Chance, events: [Event], min_sensors: Size) -> Text {
  // A triggered event may have fewer sensors, and then it isn't counted here.
  real_events = events.count(event => sensor_count(event.prompt) >= min_sensors)
  rows: List<List<Text>> = [
    ["slides", "{chance.slides}"],
    ["events of {min_sensors} or more sensors", "{real_events}"],
    ["  expected by chance", "{chance.at_least(min_sensors)}"],
  ]
  unicode.format_table(rows, [:left, :right])
}

pub fn report(analysis: Analysis, settings: Settings, hits_read: Int, chance: Chance?) -> Text {
  times = totals([
    ("run time (ns)", settings.run.duration()),
    ("  live", analysis.timeline.live.duration()),
    ("  blind", analysis.timeline.blind.duration()),
  ])

  hits = totals([
    ("hits", hits_read),
    ("  prompt", analysis.events.sum(event => event.prompt.size)),
    ("  delayed", analysis.events.sum(event => event.delayed.size)),
    ("  noise", analysis.noise.size),
    ("  echo", analysis.echoes.size),
    ("  outside_run", analysis.outside_run.size),
    ("  while_busy", analysis.while_busy.size),
    ("  while_blind", analysis.while_blind.size),
  ])

  var text = "{event_list(analysis.events, chance)}\n{times}\n{hits}"
  if chance is some(known) {
    text += "\n{slide_totals(known, analysis.events, settings.min_sensors)}"
  }

  text
}
