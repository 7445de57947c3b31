// What --trigger does, in the run and in its slides.
import server/scenarios { CommandResult, write_file }
import ./helpers { chance_header, event_header, in_a_row, run_rows, slide_header, with_tool }

const with_tagger = "{in_a_row} D,30,0,0,0 T,40,0,0,0"
const with_lamp = "tagger,40,0,0,500 {in_a_row} D,30,0,0,0 lamp,0,10,0,200"
const triggered = "--end-ns 100000 --min-sensors 3 --trigger T"

fn run_triggered_slides(options: Str) -> CommandResult {
  run_rows(
    "--end-ns 10000 --trigger A --slides 2 --slide-ns 1000 {options}",
    "{in_a_row} D,30,0,0,0",
    "D,2030 C,3020 B,3030 A,5000 B,5010 B,8000 C,8010 D,8020",
  )
}

test "a dim group is an event only if a trigger is in it" with scenarios {
  with_tool(() => {
    expect run_rows(
      "{triggered} --print events",
      with_tagger,
      "D,1000 T,1020 A,30000 B,30010 A,60000 B,60020 C,60040 T,90000 C,90010 D,90030",
    )
      == CommandResult {
        stdout: "{event_header}1,1000,20,2,2,0,\n2,60000,40,3,3,0,\n3,90000,30,3,3,0,\n",
      }
  })
}

test "a triggered event takes delayed hits, follows and is followed" with scenarios {
  with_tool(() => {
    expect run_rows(
      "{triggered} --print events",
      with_tagger,
      "A,1000 B,1010 C,1020 B,3000 T,5000 D,5030 A,7000 A,14000 B,14010 C,14020",
    )
      == CommandResult {
        stdout: "{event_header}1,1000,20,3,3,1,\n2,5000,30,2,2,1,1\n3,14000,20,3,3,0,2\n",
      }
  })
}

test "a hit that's set aside triggers nothing" with scenarios {
  expected = """
    sensor,time_ns,corrected_ns,fate,event
    D,990,990,prompt,1
    T,1000,1000,prompt,1
    T,1100,1100,echo,
    A,1270,1270,delayed,1
    B,1280,1280,delayed,1
    T,20500,20500,while_busy,
    D,20510,20510,noise,
    C,20520,20520,noise,
    T,40500,40500,while_blind,
    D,40510,40510,while_blind,
    D,99990,99990,noise,
    T,100000,100000,outside_run,

    """
  with_tool(() => {
    expect run_rows(
      "{triggered} --print hits",
      with_tagger,
      "D,990 T,1000 T,1100 A,1270 B,1280 T,20500 D,20510 C,20520 T,40500 D,40510 D,99990 T,100000",
      busy: "T,20000,21000 A,40000,41000 B,40000,41000 C,40000,41000",
    ) == CommandResult { stdout: expected }
  })
}

test "a trigger alone never makes an event" with scenarios {
  expected = """
    sensor,time_ns,corrected_ns,fate,event
    T,1000,1000,noise,
    T,5000,5000,prompt,1
    D,5030,5030,prompt,1
    T,7000,7000,delayed,1

    """
  with_tool(() => {
    expect run_rows("{triggered} --print hits", with_tagger, "T,1000 T,5000 D,5030 T,7000")
      == CommandResult { stdout: expected }
  })
}

test "triggers may be named twice, and in any order" with scenarios {
  triggers = each("tagger --trigger lamp --trigger tagger", "lamp --trigger tagger")
  with_tool(() => {
    write_file("more", "sensor,time_ns\nC,1000\nD,1040\nA,30055\n")
    expect run_rows(
      "--end-ns 100000 --min-sensors 4 --reach-m 10 --trigger {triggers} --print events more",
      with_lamp,
      "tagger,1580 lamp,30200 A,60000 B,60010 C,60020",
    ) == CommandResult { stdout: "{event_header}1,1000,80,3,3,0,\n2,30000,55,2,2,0,\n" }
  })
}

test "a trigger that isn't a listed sensor is refused, once the input is read" with scenarios {
  (triggers, unknown) = each(
    ("--trigger lamp --trigger Tagger", `"Tagger"`),
    ("--trigger tag --trigger lamps --trigger tag", `"lamps" or "tag"`),
    ("--trigger lamp,tagger", `"lamp,tagger"`),
    ("--trigger=", `""`),
    ("--trigger µ --slides 1000", `"µ"`),
  )

  options = "--end-ns 100000 --min-sensors 3 {triggers} --print events"
  with_tool(() => {
    expect run_rows(options, with_lamp, "D,1040 tagger,1580") == CommandResult {
      exit_code: 2,
      stderr: "flashes: --trigger: there's no sensor {unknown} (see --help)\n",
    }

    expect run_rows(options, with_lamp, "D,1040 E,1580")
      == CommandResult { exit_code: 1, stderr: "flashes: hits:3: there's no sensor E\n" }
  })
}

test "slides use the triggers, and the chance table has rows for dim events" with scenarios {
  with_tool(() => {
    expect run_triggered_slides("--min-sensors 4 --print slides")
      == CommandResult { stdout: "{slide_header}1,5000,30,3,3\n2,5000,30,2,2\n" }
    expect run_triggered_slides("--min-sensors 4 --print chance")
      == CommandResult { stdout: "{chance_header}2,1,2,1.000\n3,0,1,0.500\n4,0,0,0.000\n" }
  })
}

test "a trigger alone never makes an event in a slide" with scenarios {
  with_tool(() => {
    expect run_rows(
      "--end-ns 100000 --trigger T --slides 2 --print chance",
      "A,0,0,0,0 B,10,0,0,0 T,200,0,0,0",
      "A,500 B,510 T,50000 T,50200",
    ) == CommandResult { stdout: "{chance_header}2,1,0,0.000\n" }
  })
}

test "the report lists dim events, but leaves them out of its closing count" with scenarios {
  expected = """
    event  start_ns  duration_ns  sensors  prompt_hits  delayed_hits  follows  chance
        1      5000           10        2            2             0            1.000
        2      8000           20        3            3             0        1   0.500

    run time (ns)  10000
      live         10000
      blind            0

    hits           8
      prompt       5
      delayed      0
      noise        3
      echo         0
      outside_run  0
      while_busy   0
      while_blind  0

    slides                           2
    events of 3 or more sensors      1
      expected by chance         0.500

    """
  with_tool(() => {
    expect run_triggered_slides("--min-sensors 3") == CommandResult { stdout: expected }
  })
}
