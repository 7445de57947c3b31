// The options: their defaults, and what's refused. The other tests of the whole program are in
// scenes/, with a file for each subject.
import server/scenarios { CommandResult, run_command }
import ./scenes/helpers {
  in_a_row, run_rows, slide_header, too_many_slides, usual, with_tool, with_usual_files,
}

// Runs with only the required options, and returns each hit's fate. A and B share a position, and C
// is as far from them as light goes in a millisecond in a vacuum.
fn default_fates(hits: Str) -> List<Text> {
  run = run_rows("--end-ns 2000000 --print hits", "A,0,0,0,0 B,0,0,0,0 C,0,0,299792.458,0", hits)
  run.stdout.lines()[1..].map(line => "{line.split(',').get(3) else panic("a row has a fate")}")
}

test "each default is the one that README.md gives, to the nanosecond" with scenarios {
  with_tool(() => {
    // Two sensors make an event, and the tolerance is 10 ns.
    expect default_fates("A,0 B,10") == ["prompt", "prompt"]
    expect default_fates("A,0 B,11") == ["noise", "noise"]

    // The index is 1.35, and there's no limit on the reach.
    expect default_fates("A,0 C,1350010") == ["prompt", "prompt"]
    expect default_fates("A,0 C,1350011") == ["noise", "noise"]

    expect default_fates("A,0 A,100") == ["noise", "echo"]
    expect default_fates("A,0 A,101") == ["noise", "noise"]

    expect default_fates("A,0 B,0 A,10000") == ["prompt", "prompt", "delayed"]
    expect default_fates("A,0 B,0 A,10001") == ["prompt", "prompt", "noise"]
  })
}

test "--min-listening defaults to --min-sensors" with scenarios {
  (min_sensors, blind) = each((2, "300,400,100"), (3, "200,400,200"), (4, "100,400,300"))
  with_tool(() => {
    periods = run_rows(
      "--end-ns 100000 --min-sensors {min_sensors} --print periods",
      "A,0,0,0,0 B,0,0,0,0 C,0,0,0,0 D,0,0,0,0",
      "B,1600 A,600",
      busy: "A,100,400 B,200,400 C,300,400",
    ).stdout
    expect periods.lines().filter(line => line.ends_with("blind")) == ["{blind},blind"]
  })
}

test "the default step is 9973 ns, both in a slide and in what fits" with scenarios {
  hits = "A,10000 B,37 C,20000"
  with_tool(() => {
    expect run_rows("--end-ns 29919 --slides 1 --print slides", in_a_row, hits)
      == CommandResult { stdout: "{slide_header}1,10000,27,3,3\n" }
    expect run_rows("--end-ns 29918 --slides 1", in_a_row, hits) == too_many_slides(0)
  })
}

test "the help gives the default step" with scenarios {
  with_tool(() => {
    help = run_command(each("--help", "-h"))
    expect help.exit_code == 0 and help.stderr == "" and help.stdout.starts_with("usage: flashes")
    expect help.stdout.contains("--slide-ns N          the slides' step (default: 9973) (1 to ")
  })
}

test "settings that make no sense are refused" with scenarios {
  (option, message) = each(
    ("--min-sensors 1", "--min-sensors: must be at least 2, since one sensor never makes an event"),
    ("--min-sensors 3 --min-listening 2", "--min-listening can't be below --min-sensors"),
    (
      "--min-sensors 3 --min-listening 2 --trigger A",
      "--min-listening can't be below --min-sensors",
    ),
    ("--end-ns 0", "--end-ns must be after --start-ns"),
    ("--refractive-index 0.9", "--refractive-index must be 1 to 10"),
    ("--slides 0", "--slides must be 1 to 1000"),
    ("--slides 1001", "--slides must be 1 to 1000"),
    ("--slides 1 --slide-ns 0", "--slide-ns must be 1 to 100000000000000000"),
    ("--slides 1 --slide-ns 100000000000000001", "--slide-ns must be 1 to 100000000000000000"),
    ("--slide-ns 10000", "--slide-ns needs --slides"),
    ("--print chance", "--print chance needs --slides"),
    ("--print slides", "--print slides needs --slides"),
  )

  with_usual_files(() => {
    expect run_command("{usual} {option} hits")
      == CommandResult { exit_code: 2, stderr: "flashes: {message} (see --help)\n" }
  })
}

test "an output that needs --slides is refused before the input is read" with scenarios {
  print = each("chance", "slides")
  with_tool(() => {
    expect run_command("{usual} --print {print} missing") == CommandResult {
      exit_code: 2,
      stderr: "flashes: --print {print} needs --slides (see --help)\n",
    }
  })
}

test "slides may just fill the live time, whatever is printed" with scenarios {
  print = each(Output.all).name
  options = "--end-ns 10000 --slides 3 --slide-ns 1000 --print {print}"
  with_tool(() => {
    expect run_rows(options, in_a_row, "A,5000 B,5010", "A,0,1000 B,0,1000").exit_code == 0
    expect run_rows(options, in_a_row, "A,5000 B,5010", "A,0,1001 B,0,1001") == too_many_slides(2)
    expect run_rows(options, in_a_row, "A,5000 B,5010", "A,0,10000 B,0,10000") == too_many_slides(0)
  })
}
