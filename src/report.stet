// The report for people to read.
import unicode
import ./analysis { Analysis }
import ./events { Event, sensor_count }
import ./spans { Span }

pub const event_columns: List<Text> = [
  "event", "start_ns", "duration_ns", "sensors", "prompt_hits", "delayed_hits", "follows",
]

// Events are numbered from 1.
pub fn event_number(index: Size?) -> Text {
  if index is some(known) { "{known + 1}" } else { "" }
}

pub fn event_rows(events: [Event]) -> List<List<Text>> {
  var rows = List<List<Text>>()
  for index, event in events {
    rows.push([
      event_number(index),
      "{event.start()}",
      "{event.end() - event.start()}",
      "{sensor_count(event.prompt)}",
      "{event.prompt.size}",
      "{event.delayed.size}",
      event_number(event.follows),
    ])
  }

  rows
}

fn event_list(events: [Event]) -> Text {
  if events.is_empty() { return "no events\n" }
  var rows = event_rows(events)
  rows.insert(0, event_columns)
  unicode.format_table(rows, event_columns.map(_ => unicode.Align.right))
}

fn totals(lines: [(Str, Int)]) -> Text {
  var rows = List<List<Text>>()
  for (label, total) in lines { rows.push([label, "{total}"]) }
  unicode.format_table(rows, [:left, :right])
}

pub fn report(analysis: Analysis, run: Span, hits_read: Int) -> Text {
  times = totals([
    ("run time (ns)", run.duration()),
    ("  live", analysis.timeline.live.duration()),
    ("  blind", analysis.timeline.blind.duration()),
  ])

  hits = totals([
    ("hits", hits_read),
    ("  prompt", analysis.events.sum(event => event.prompt.size)),
    ("  delayed", analysis.events.sum(event => event.delayed.size)),
    ("  noise", analysis.noise.size),
    ("  echo", analysis.echoes.size),
    ("  outside_run", analysis.outside_run.size),
    ("  while_busy", analysis.while_busy.size),
    ("  while_blind", analysis.while_blind.size),
  ])

  "{event_list(analysis.events)}\n{times}\n{hits}"
}
