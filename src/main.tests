// These tests run the real main on a simulated machine.
import server/scenarios { CommandResult, run_command, write_file }
import ./scenes/helpers {
  chance_header, event_header, in_a_row, run_rows, slide_header, too_many_slides, usual, with_tool,
  with_usual_files,
}

// Runs with only the required options, and returns each hit's fate. A and B share a position, and C
// is as far from them as light goes in a millisecond in a vacuum.
fn default_fates(hits: Str) -> List<Text> {
  run = run_rows("--end-ns 2000000 --print hits", "A,0,0,0,0 B,0,0,0,0 C,0,0,299792.458,0", hits)
  run.stdout.lines()[1..].map(line => "{line.split(',').get(3) else panic("a row has a fate")}")
}

test "each default is the one that README.md gives, to the nanosecond" with scenarios {
  with_tool(() => {
    // Two sensors make an event, and the tolerance is 10 ns.
    expect default_fates("A,0 B,10") == ["prompt", "prompt"]
    expect default_fates("A,0 B,11") == ["noise", "noise"]

    // The index is 1.35, and there's no limit on the reach.
    expect default_fates("A,0 C,1350010") == ["prompt", "prompt"]
    expect default_fates("A,0 C,1350011") == ["noise", "noise"]

    expect default_fates("A,0 A,100") == ["noise", "echo"]
    expect default_fates("A,0 A,101") == ["noise", "noise"]

    expect default_fates("A,0 B,0 A,10000") == ["prompt", "prompt", "delayed"]
    expect default_fates("A,0 B,0 A,10001") == ["prompt", "prompt", "noise"]
  })
}

test "--min-listening defaults to --min-sensors" with scenarios {
  (min_sensors, blind) = each((2, "300,400,100"), (3, "200,400,200"), (4, "100,400,300"))
  with_tool(() => {
    periods = run_rows(
      "--end-ns 100000 --min-sensors {min_sensors} --print periods",
      "A,0,0,0,0 B,0,0,0,0 C,0,0,0,0 D,0,0,0,0",
      "B,1600 A,600",
      busy: "A,100,400 B,200,400 C,300,400",
    ).stdout
    expect periods.lines().filter(line => line.ends_with("blind")) == ["{blind},blind"]
  })
}

const example = embed "../example/"

test "the example run prints what README.md shows" with scenarios {
  with_tool(() => {
    for (name, contents) in example { write_file(name, contents) }
    command = "--sensors sensors.csv --busy busy.csv --start-ns 0 --end-ns 100000"
      + " --min-listening 3 string-a.csv string-b.csv"
    expect run_command(command).stdout.starts_with("""
      event  start_ns  duration_ns  sensors  prompt_hits  delayed_hits  follows
          1      1000          130        4            4             0
          2      3300           20        2            2             1        1
          3     80000           60        3            3             0

      run time (ns)  100000
        live          95000
        blind          5000

      """)
  })
}

test "settings that make no sense are refused" with scenarios {
  (option, message) = each(
    ("--min-sensors 1", "--min-sensors: must be at least 2, since one sensor never makes an event"),
    ("--min-sensors 3 --min-listening 2", "--min-listening can't be below --min-sensors"),
    (
      "--min-sensors 3 --min-listening 2 --trigger A",
      "--min-listening can't be below --min-sensors",
    ),
    ("--end-ns 0", "--end-ns must be after --start-ns"),
    ("--refractive-index 0.9", "--refractive-index must be 1 to 10"),
    ("--slides 0", "--slides must be 1 to 1000"),
    ("--slides 1001", "--slides must be 1 to 1000"),
    ("--slides 1 --slide-ns 0", "--slide-ns must be 1 to 100000000000000000"),
    ("--slides 1 --slide-ns 100000000000000001", "--slide-ns must be 1 to 100000000000000000"),
    ("--slide-ns 10000", "--slide-ns needs --slides"),
    ("--print chance", "--print chance needs --slides"),
    ("--print slides", "--print slides needs --slides"),
  )

  with_usual_files(() => {
    expect run_command("{usual} {option} hits")
      == CommandResult { exit_code: 2, stderr: "flashes: {message} (see --help)\n" }
  })
}

test "README.md's busy row for a dead sensor has to allow for the cable delay" with scenarios {
  (busy, periods) = each(
    ("A,5000,105000", "0,100000,100000,blind"),
    ("A,0,100000", "0,95000,95000,blind\n95000,100000,5000,live"),
  )

  with_tool(() => {
    expect run_rows("--end-ns 100000 --print periods", "A,0,0,0,5000 B,10,0,0,5000", "B,6000", busy)
      == CommandResult { stdout: "start_ns,end_ns,duration_ns,state\n{periods}\n" }
  })
}

test "a long delayed window ends on the nanosecond, and the reach on the millimeter"
    with scenarios {
  expected = """
    sensor,time_ns,corrected_ns,fate,event
    A,500,500,prompt,1
    B,510,510,prompt,1
    E,2000,2000,prompt,2
    F,2010,2010,prompt,2
    D,5000,5000,noise,
    C,20000,20000,delayed,1
    G,700000000,700000000,delayed,2
    C,1000000510,1000000510,delayed,1
    A,1000000511,1000000511,noise,
    G,1000002010,1000002010,delayed,2
    E,1000002011,1000002011,noise,

    """
  with_tool(() => {
    expect run_rows(
      "--end-ns 2000000000 --reach-m 100 --delayed-ns 1000000000 --print hits",
      "A,0,0,0,0 B,10,0,0,0 C,110,0,0,0 D,110.001,0,0,0 E,300,0,0,0 F,310,0,0,0 G,410,0,0,0",
      "A,500 B,510 E,2000 F,2010 D,5000 C,20000 G,700000000 C,1000000510 A,1000000511"
        + " G,1000002010 E,1000002011",
    ) == CommandResult { stdout: expected }
  })
}

test "a hit on a far sensor joins all that's within light's travel time" with scenarios {
  expected = """
    sensor,time_ns,corrected_ns,fate,event
    A,1000,1000,noise,
    A,4968841,4968841,noise,
    B,20000000,20000000,prompt,1
    lamp,50000000,50000000,prompt,1
    B,95031608,95031608,prompt,1
    B,95032000,95032000,delayed,1
    A,99000000,99000000,noise,

    """
  with_tool(() => {
    expect run_rows(
      "--end-ns 100000000 --print hits",
      "A,0,0,0,0 B,0,0,100,0 lamp,0,0,-9999999,0",
      "A,1000 lamp,50000000 A,4968841 B,20000000 B,95031608 B,95032000 A,99000000",
    ) == CommandResult { stdout: expected }
  })
}

test "the default step is 9973 ns, both in a slide and in what fits" with scenarios {
  hits = "A,10000 B,37 C,20000"
  with_tool(() => {
    expect run_rows("--end-ns 29919 --slides 1 --print slides", in_a_row, hits)
      == CommandResult { stdout: "{slide_header}1,10000,27,3,3\n" }
    expect run_rows("--end-ns 29918 --slides 1", in_a_row, hits) == too_many_slides(0)
  })
}

test "slides may just fill the live time, whatever is printed" with scenarios {
  print = each(Output.all).name
  options = "--end-ns 10000 --slides 3 --slide-ns 1000 --print {print}"
  with_tool(() => {
    expect run_rows(options, in_a_row, "A,5000 B,5010", "A,0,1000 B,0,1000").exit_code == 0
    expect run_rows(options, in_a_row, "A,5000 B,5010", "A,0,1001 B,0,1001") == too_many_slides(2)
    expect run_rows(options, in_a_row, "A,5000 B,5010", "A,0,10000 B,0,10000") == too_many_slides(0)
  })
}

const with_tagger = "{in_a_row} D,30,0,0,0 T,40,0,0,0"
const with_lamp = "tagger,40,0,0,500 {in_a_row} D,30,0,0,0 lamp,0,10,0,200"
const triggered = "--end-ns 100000 --min-sensors 3 --trigger T"

test "a dim group is an event only if a trigger is in it" with scenarios {
  with_tool(() => {
    expect run_rows(
      "{triggered} --print events",
      with_tagger,
      "D,1000 T,1020 A,30000 B,30010 A,60000 B,60020 C,60040 T,90000 C,90010 D,90030",
    )
      == CommandResult {
        stdout: "{event_header}1,1000,20,2,2,0,\n2,60000,40,3,3,0,\n3,90000,30,3,3,0,\n",
      }
  })
}

test "a triggered event takes delayed hits, follows and is followed" with scenarios {
  with_tool(() => {
    expect run_rows(
      "{triggered} --print events",
      with_tagger,
      "A,1000 B,1010 C,1020 B,3000 T,5000 D,5030 A,7000 A,14000 B,14010 C,14020",
    )
      == CommandResult {
        stdout: "{event_header}1,1000,20,3,3,1,\n2,5000,30,2,2,1,1\n3,14000,20,3,3,0,2\n",
      }
  })
}

test "a hit that's set aside triggers nothing" with scenarios {
  expected = """
    sensor,time_ns,corrected_ns,fate,event
    D,990,990,prompt,1
    T,1000,1000,prompt,1
    T,1100,1100,echo,
    A,1270,1270,delayed,1
    B,1280,1280,delayed,1
    T,20500,20500,while_busy,
    D,20510,20510,noise,
    C,20520,20520,noise,
    T,40500,40500,while_blind,
    D,40510,40510,while_blind,
    D,99990,99990,noise,
    T,100000,100000,outside_run,

    """
  with_tool(() => {
    expect run_rows(
      "{triggered} --print hits",
      with_tagger,
      "D,990 T,1000 T,1100 A,1270 B,1280 T,20500 D,20510 C,20520 T,40500 D,40510 D,99990 T,100000",
      busy: "T,20000,21000 A,40000,41000 B,40000,41000 C,40000,41000",
    ) == CommandResult { stdout: expected }
  })
}

test "a trigger alone never makes an event" with scenarios {
  expected = """
    sensor,time_ns,corrected_ns,fate,event
    T,1000,1000,noise,
    T,5000,5000,prompt,1
    D,5030,5030,prompt,1
    T,7000,7000,delayed,1

    """
  with_tool(() => {
    expect run_rows("{triggered} --print hits", with_tagger, "T,1000 T,5000 D,5030 T,7000")
      == CommandResult { stdout: expected }
  })
}

test "triggers may be named twice, and in any order" with scenarios {
  triggers = each("tagger --trigger lamp --trigger tagger", "lamp --trigger tagger")
  with_tool(() => {
    write_file("more", "sensor,time_ns\nC,1000\nD,1040\nA,30055\n")
    expect run_rows(
      "--end-ns 100000 --min-sensors 4 --reach-m 10 --trigger {triggers} --print events more",
      with_lamp,
      "tagger,1580 lamp,30200 A,60000 B,60010 C,60020",
    ) == CommandResult { stdout: "{event_header}1,1000,80,3,3,0,\n2,30000,55,2,2,0,\n" }
  })
}

test "a trigger that isn't a listed sensor is refused, once the input is read" with scenarios {
  (triggers, unknown) = each(
    ("--trigger lamp --trigger Tagger", `"Tagger"`),
    ("--trigger tag --trigger lamps --trigger tag", `"lamps" or "tag"`),
    ("--trigger lamp,tagger", `"lamp,tagger"`),
    ("--trigger=", `""`),
    ("--trigger µ --slides 1000", `"µ"`),
  )

  options = "--end-ns 100000 --min-sensors 3 {triggers} --print events"
  with_tool(() => {
    expect run_rows(options, with_lamp, "D,1040 tagger,1580") == CommandResult {
      exit_code: 2,
      stderr: "flashes: --trigger: there's no sensor {unknown} (see --help)\n",
    }

    expect run_rows(options, with_lamp, "D,1040 E,1580")
      == CommandResult { exit_code: 1, stderr: "flashes: hits:3: there's no sensor E\n" }
  })
}

fn run_triggered_slides(options: Str) -> CommandResult {
  run_rows(
    "--end-ns 10000 --trigger A --slides 2 --slide-ns 1000 {options}",
    "{in_a_row} D,30,0,0,0",
    "D,2030 C,3020 B,3030 A,5000 B,5010 B,8000 C,8010 D,8020",
  )
}

test "slides use the triggers, and the chance table has rows for dim events" with scenarios {
  with_tool(() => {
    expect run_triggered_slides("--min-sensors 4 --print slides")
      == CommandResult { stdout: "{slide_header}1,5000,30,3,3\n2,5000,30,2,2\n" }
    expect run_triggered_slides("--min-sensors 4 --print chance")
      == CommandResult { stdout: "{chance_header}2,1,2,1.000\n3,0,1,0.500\n4,0,0,0.000\n" }
  })
}

test "a trigger alone never makes an event in a slide" with scenarios {
  with_tool(() => {
    expect run_rows(
      "--end-ns 100000 --trigger T --slides 2 --print chance",
      "A,0,0,0,0 B,10,0,0,0 T,200,0,0,0",
      "A,500 B,510 T,50000 T,50200",
    ) == CommandResult { stdout: "{chance_header}2,1,0,0.000\n" }
  })
}

test "the report lists dim events, but leaves them out of its closing count" with scenarios {
  expected = """
    event  start_ns  duration_ns  sensors  prompt_hits  delayed_hits  follows  chance
        1      5000           10        2            2             0            1.000
        2      8000           20        3            3             0        1   0.500

    run time (ns)  10000
      live         10000
      blind            0

    hits           8
      prompt       5
      delayed      0
      noise        3
      echo         0
      outside_run  0
      while_busy   0
      while_blind  0

    slides                           2
    events of 3 or more sensors      1
      expected by chance         0.500

    """
  with_tool(() => {
    expect run_triggered_slides("--min-sensors 3") == CommandResult { stdout: expected }
  })
}
