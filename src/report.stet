// The report for people to read. Events are numbered from 1.
import unicode
import ./analysis { Analysis }
import ./events { Event, sensor_count }
import ./spans { Span }

// The first row is the header.
pub fn event_rows(events: [Event]) -> List<List<Text>> {
  var rows: List<List<Text>> = [
    ["event", "start_ns", "duration_ns", "sensors", "prompt_hits", "delayed_hits", "follows"],
  ]

  for index, event in events {
    rows.push([
      "{index + 1}",
      "{event.start()}",
      "{event.end() - event.start()}",
      "{sensor_count(event.prompt)}",
      "{event.prompt.size}",
      "{event.delayed.size}",
      if event.follows is some(earlier) { "{earlier + 1}" } else { "" },
    ])
  }

  rows
}

fn event_list(events: [Event]) -> Text {
  if events.is_empty() { return "no events\n" }
  rows = event_rows(events)
  unicode.format_table(rows, rows[0].map(_ => unicode.Align.right))
}

fn totals(lines: [(Str, Int)]) -> Text {
  var rows = List<List<Text>>()
  for (label, total) in lines { rows.push([label, "{total}"]) }
  unicode.format_table(rows, [:left, :right])
}

pub fn report(analysis: Analysis, run: Span, hits_read: Int) -> Text {
  times = totals([
    ("run time (ns)", run.duration()),
    ("  live", analysis.timeline.live.duration()),
    ("  blind", analysis.timeline.blind.duration()),
  ])

  hits = totals([
    ("hits", hits_read),
    ("  prompt", analysis.events.sum(event => event.prompt.size)),
    ("  delayed", analysis.events.sum(event => event.delayed.size)),
    ("  noise", analysis.noise.size),
    ("  echo", analysis.echoes.size),
    ("  outside_run", analysis.outside_run.size),
    ("  while_busy", analysis.while_busy.size),
    ("  while_blind", analysis.while_blind.size),
  ])

  "{event_list(analysis.events)}\n{times}\n{hits}"
}
