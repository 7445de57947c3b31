// The command line. It exits with 1 for bad input, 2 for a bad option and 3 if output was lost.
import cli
import io
import system
import ./detector { sensors_named }
import ./events { MinSensors }
import ./input { read_input }
import ./job { Job, SlidePlan }
import ./light { Distance, Light, RefractiveIndex }
import ./run_settings { Settings }
import ./slides { SlideCount, Step, TooManySlides }
import ./spans { Span }
import ./times { Timestamp, Window }

// This is prime. A round step would line one pulse of a steady lamp up with another.
const default_step = 9973

type Files = List<cli.FileOrDash> where it.size > 0
type Output = report | events | hits | periods | chance | slides

// Builds particle events from light sensors' hits, and measures the detector's live time.
data Options {
  hits: Files,  // CSV of sensor,time_ns
  sensors: Files,  // CSV of sensor,x_m,y_m,z_m,cable_delay_ns
  busy: List<cli.FileOrDash>,  // CSV of sensor,start_ns,end_ns
  start_ns: Timestamp,  // the run's first nanosecond
  end_ns: Timestamp,  // the first nanosecond after the run
  print: Output = :report,  // all but the report are CSV
  min_sensors: MinSensors = 2,  // different sensors that an event needs
  trigger: List<Text>,  // a sensor that needs only one other to make an event
  min_listening: Int?,  // listening sensors that live time needs (default: --min-sensors)
  refractive_index: RefractiveIndex = 1.35,  // group index of the water or ice
  tolerance_ns: Window = 10,  // added to light's travel time
  reach_m: Distance?,  // never link sensors that are farther apart than this
  echo_ns: Window = 100,  // how long after a hit its sensor may echo
  delayed_ns: Window = 10_000,  // how long after an event a flash is linked to it
  slides: SlideCount?,  // make this many time slides, to count the events that are chance
  slide_ns: Step?,  // the slides' step (default: {default_step})
}
  where start_ns < end_ns, "--end-ns must be after --start-ns",
    (min_listening else min_sensors) >= min_sensors, "--min-listening can't be below --min-sensors",
    slides is not none or slide_ns is none, "--slide-ns needs --slides"

Options is cli.Cli {
  hits as "HITS", print as "--print", trigger as "--trigger NAME"
}

fn Options.settings(self, take triggers: Set<Size>) -> Settings {
  Settings {
    run: Span { start: @start_ns, end: @end_ns },
    light: Light { refractive_index: @refractive_index, tolerance: @tolerance_ns, reach: @reach_m },
    min_sensors: @min_sensors,
    triggers,
    min_listening: @min_listening else @min_sensors,
    echo_window: @echo_ns,
    delayed_window: @delayed_ns,
  }
}

fn bad_option(message: LogLine) -> cli.Error { cli.invalid("flashes", message) }

fn Options.job(self) -> Job {
  plan = @slides.map(count => SlidePlan { count, step: @slide_ns else default_step })
  match @print {
    :report => :run(:report, plan)
    :events => :run(:events, plan)
    :hits => :run(:hits, plan)
    :periods => :run(:periods, plan)
    :chance => :chance(plan else fail bad_option("--print chance needs --slides"))
    :slides => :slides(plan else fail bad_option("--print slides needs --slides"))
  }
}

// The help comes from the comments in Options, where a constant isn't filled in. And --slide-ns
// can't have an ordinary default, since it's refused if it's given without --slides.
fn print_help(lines: [LogLine]) -> u8 {
  for line in lines {
    Console.print(line.unquoted().replace(`{default_step}`, "{default_step}"))
  }

  0
}

fn main() -> u8 {
  options = cli.read<Options>("flashes", prints_help: false) catch e {
    return if e.reason is :help { print_help(e.help) } else { cli.report(e) }
  }

  job = options.job() catch e { return cli.report(e) }
  input = read_input(options.sensors, options.busy, options.hits) catch e {
    return io.report(1, "flashes: {system.unquoted_line(e.message)}")
  }

  triggers = sensors_named(options.trigger, input.sensors) catch e {
    names = e.names.keys().sorted().map(name => "\"{name}\"").join(" or ")
    return cli.report(bad_option("--trigger: there's no sensor {system.unquoted_line(names)}"))
  }

  job.carry_out(input, options.settings(triggers)) catch e {
    return match e {
      TooManySlides { fit } => cli.report(
        bad_option(
          "--slides * sensors * --slide-ns is more than the live time. Slides that fit: {fit}"
        )
      )
      io.Error(error) => io.report(3, "flashes: the output is incomplete: {error}")
    }
  }

  0
}
