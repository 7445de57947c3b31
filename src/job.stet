// Analyzes a run, and prints the one output that was asked for.
import io
import ./analysis { Analysis, analyze }
import ./chance { Chance }
import ./input { Input }
import ./report { report }
import ./run_settings { Settings }
import ./slides { SlideCount, Slides, Step }
import ./tables

pub data SlidePlan { count: SlideCount, step: Step }

// The outputs that are about the real run. With slides, the first two also give the chance.
pub type RunOutput = report | events | hits | periods

pub type Job = run(RunOutput, SlidePlan?) | chance(SlidePlan) | slides(SlidePlan)

fn chance_of(slides: read Slides?) -> Chance? { Chance.of(try slides) }

fn print_run(
  output: RunOutput,
  analysis: Analysis,
  slides: Slides?,
  input: Input,
  settings: Settings,
) {
  match output {
    :report => io.write_stdout(report(analysis, settings, input.hits.size, chance_of(slides)))
    :events => tables.print_events(analysis.events, chance_of(slides))
    :hits => tables.print_hits(analysis, input.sensors)
    :periods => tables.print_periods(analysis.timeline)
  }
}

// If the slides don't fit, this fails before it prints anything, whatever the output is.
pub fn Job.carry_out(self, input: Input, settings: Settings) {
  analysis = analyze(input.hits, input.sensors, settings)
  match self {
    :run(output, wanted) => {
      slides = wanted.map(plan => Slides(plan.count, plan.step, analysis, input.sensors, settings))
      print_run(output, analysis, slides, input, settings)
    }
    :chance(plan) => {
      slides = Slides(plan.count, plan.step, analysis, input.sensors, settings)
      tables.print_chance(Chance.of(slides).rows(analysis.events, settings.min_sensors))
    }
    :slides(plan) =>
      tables.print_slides(Slides(plan.count, plan.step, analysis, input.sensors, settings))
  }
}
