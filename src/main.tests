// These tests run the real main on a simulated machine.
import server/scenarios { CommandResult, run_command, write_file }
import ./scenes/helpers {
  in_a_row, run_rows, slide_header, too_many_slides, usual, with_tool, with_usual_files,
}

// Runs with only the required options, and returns each hit's fate. A and B share a position, and C
// is as far from them as light goes in a millisecond in a vacuum.
fn default_fates(hits: Str) -> List<Text> {
  run = run_rows("--end-ns 2000000 --print hits", "A,0,0,0,0 B,0,0,0,0 C,0,0,299792.458,0", hits)
  run.stdout.lines()[1..].map(line => "{line.split(',').get(3) else panic("a row has a fate")}")
}

test "each default is the one that README.md gives, to the nanosecond" with scenarios {
  with_tool(() => {
    // Two sensors make an event, and the tolerance is 10 ns.
    expect default_fates("A,0 B,10") == ["prompt", "prompt"]
    expect default_fates("A,0 B,11") == ["noise", "noise"]

    // The index is 1.35, and there's no limit on the reach.
    expect default_fates("A,0 C,1350010") == ["prompt", "prompt"]
    expect default_fates("A,0 C,1350011") == ["noise", "noise"]

    expect default_fates("A,0 A,100") == ["noise", "echo"]
    expect default_fates("A,0 A,101") == ["noise", "noise"]

    expect default_fates("A,0 B,0 A,10000") == ["prompt", "prompt", "delayed"]
    expect default_fates("A,0 B,0 A,10001") == ["prompt", "prompt", "noise"]
  })
}

test "--min-listening defaults to --min-sensors" with scenarios {
  (min_sensors, blind) = each((2, "300,400,100"), (3, "200,400,200"), (4, "100,400,300"))
  with_tool(() => {
    periods = run_rows(
      "--end-ns 100000 --min-sensors {min_sensors} --print periods",
      "A,0,0,0,0 B,0,0,0,0 C,0,0,0,0 D,0,0,0,0",
      "B,1600 A,600",
      busy: "A,100,400 B,200,400 C,300,400",
    ).stdout
    expect periods.lines().filter(line => line.ends_with("blind")) == ["{blind},blind"]
  })
}

const example = embed "../example/"

test "the example run prints what README.md shows" with scenarios {
  with_tool(() => {
    for (name, contents) in example { write_file(name, contents) }
    command = "--sensors sensors.csv --busy busy.csv --start-ns 0 --end-ns 100000"
      + " --min-listening 3 string-a.csv string-b.csv"
    expect run_command(command).stdout.starts_with("""
      event  start_ns  duration_ns  sensors  prompt_hits  delayed_hits  follows
          1      1000          130        4            4             0
          2      3300           20        2            2             1        1
          3     80000           60        3            3             0

      run time (ns)  100000
        live          95000
        blind          5000

      """)
  })
}

test "settings that make no sense are refused" with scenarios {
  (option, message) = each(
    ("--min-sensors 1", "--min-sensors: must be at least 2, since one sensor never makes an event"),
    ("--min-sensors 3 --min-listening 2", "--min-listening can't be below --min-sensors"),
    (
      "--min-sensors 3 --min-listening 2 --trigger A",
      "--min-listening can't be below --min-sensors",
    ),
    ("--end-ns 0", "--end-ns must be after --start-ns"),
    ("--refractive-index 0.9", "--refractive-index must be 1 to 10"),
    ("--slides 0", "--slides must be 1 to 1000"),
    ("--slides 1001", "--slides must be 1 to 1000"),
    ("--slides 1 --slide-ns 0", "--slide-ns must be 1 to 100000000000000000"),
    ("--slides 1 --slide-ns 100000000000000001", "--slide-ns must be 1 to 100000000000000000"),
    ("--slide-ns 10000", "--slide-ns needs --slides"),
    ("--print chance", "--print chance needs --slides"),
    ("--print slides", "--print slides needs --slides"),
  )

  with_usual_files(() => {
    expect run_command("{usual} {option} hits")
      == CommandResult { exit_code: 2, stderr: "flashes: {message} (see --help)\n" }
  })
}

test "README.md's busy row for a dead sensor has to allow for the cable delay" with scenarios {
  (busy, periods) = each(
    ("A,5000,105000", "0,100000,100000,blind"),
    ("A,0,100000", "0,95000,95000,blind\n95000,100000,5000,live"),
  )

  with_tool(() => {
    expect run_rows("--end-ns 100000 --print periods", "A,0,0,0,5000 B,10,0,0,5000", "B,6000", busy)
      == CommandResult { stdout: "start_ns,end_ns,duration_ns,state\n{periods}\n" }
  })
}

test "a long delayed window ends on the nanosecond, and the reach on the millimeter"
    with scenarios {
  expected = """
    sensor,time_ns,corrected_ns,fate,event
    A,500,500,prompt,1
    B,510,510,prompt,1
    E,2000,2000,prompt,2
    F,2010,2010,prompt,2
    D,5000,5000,noise,
    C,20000,20000,delayed,1
    G,700000000,700000000,delayed,2
    C,1000000510,1000000510,delayed,1
    A,1000000511,1000000511,noise,
    G,1000002010,1000002010,delayed,2
    E,1000002011,1000002011,noise,

    """
  with_tool(() => {
    expect run_rows(
      "--end-ns 2000000000 --reach-m 100 --delayed-ns 1000000000 --print hits",
      "A,0,0,0,0 B,10,0,0,0 C,110,0,0,0 D,110.001,0,0,0 E,300,0,0,0 F,310,0,0,0 G,410,0,0,0",
      "A,500 B,510 E,2000 F,2010 D,5000 C,20000 G,700000000 C,1000000510 A,1000000511"
        + " G,1000002010 E,1000002011",
    ) == CommandResult { stdout: expected }
  })
}

test "a hit on a far sensor joins all that's within light's travel time" with scenarios {
  expected = """
    sensor,time_ns,corrected_ns,fate,event
    A,1000,1000,noise,
    A,4968841,4968841,noise,
    B,20000000,20000000,prompt,1
    lamp,50000000,50000000,prompt,1
    B,95031608,95031608,prompt,1
    B,95032000,95032000,delayed,1
    A,99000000,99000000,noise,

    """
  with_tool(() => {
    expect run_rows(
      "--end-ns 100000000 --print hits",
      "A,0,0,0,0 B,0,0,100,0 lamp,0,0,-9999999,0",
      "A,1000 lamp,50000000 A,4968841 B,20000000 B,95031608 B,95032000 A,99000000",
    ) == CommandResult { stdout: expected }
  })
}

test "the default step is 9973 ns, both in a slide and in what fits" with scenarios {
  hits = "A,10000 B,37 C,20000"
  with_tool(() => {
    expect run_rows("--end-ns 29919 --slides 1 --print slides", in_a_row, hits)
      == CommandResult { stdout: "{slide_header}1,10000,27,3,3\n" }
    expect run_rows("--end-ns 29918 --slides 1", in_a_row, hits) == too_many_slides(0)
  })
}

test "slides may just fill the live time, whatever is printed" with scenarios {
  print = each(Output.all).name
  options = "--end-ns 10000 --slides 3 --slide-ns 1000 --print {print}"
  with_tool(() => {
    expect run_rows(options, in_a_row, "A,5000 B,5010", "A,0,1000 B,0,1000").exit_code == 0
    expect run_rows(options, in_a_row, "A,5000 B,5010", "A,0,1001 B,0,1001") == too_many_slides(2)
    expect run_rows(options, in_a_row, "A,5000 B,5010", "A,0,10000 B,0,10000") == too_many_slides(0)
  })
}
