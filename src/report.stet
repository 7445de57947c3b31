// The report for people to read.
import unicode
import ./analysis { Analysis }
import ./chance { Chance, Tally }
import ./event_table { event_header, event_rows }
import ./events { Event }
import ./run_settings { Settings }

fn event_list(events: [Event], chance: Chance?) -> Text {
  if events.is_empty() { return "no events\n" }
  var rows = event_rows(events, chance)
  rows.insert(0, event_header(chance))
  unicode.format_table(rows, rows[0].map(_ => unicode.Align.right))
}

fn totals(lines: [(Str, Int)]) -> Text {
  var rows = List<List<Text>>()
  for (label, total) in lines { rows.push([label, "{total}"]) }
  unicode.format_table(rows, [:left, :right])
}

fn slide_totals(chance: Chance, events: [Event], min_sensors: Size) -> Text {
  // A triggered event may have fewer sensors, and then it isn't counted here.
  real_events = Tally.of(events).at_least(min_sensors)
  rows: List<List<Text>> = [
    ["slides", "{chance.slides}"],
    ["events of {min_sensors} or more sensors", "{real_events}"],
    ["  expected by chance", "{chance.at_least(min_sensors)}"],
  ]
  unicode.format_table(rows, [:left, :right])
}

pub fn report(analysis: Analysis, settings: Settings, hits_read: Int, chance: Chance?) -> Text {
  times = totals([
    ("run time (ns)", settings.run.duration()),
    ("  live", analysis.timeline.live.duration()),
    ("  blind", analysis.timeline.blind.duration()),
  ])

  hits = totals([
    ("hits", hits_read),
    ("  prompt", analysis.events.sum(event => event.prompt.size)),
    ("  delayed", analysis.events.sum(event => event.delayed.size)),
    ("  noise", analysis.noise.size),
    ("  echo", analysis.echoes.size),
    ("  outside_run", analysis.outside_run.size),
    ("  while_busy", analysis.while_busy.size),
    ("  while_blind", analysis.while_blind.size),
  ])

  var text = "{event_list(analysis.events, chance)}\n{times}\n{hits}"
  if chance is some(known) {
    text += "\n{slide_totals(known, analysis.events, settings.min_sensors)}"
  }

  text
}
