// The real run's echoes, live time, events and delayed flashes.
import server/scenarios { CommandResult, write_file }
import ./helpers { event_header, run_rows, with_tool }

test "an echo follows any hit but an echo, and a repeated hit is one" with scenarios {
  expected = """
    sensor,time_ns,corrected_ns,fate,event
    A,-20,-20,outside_run,
    A,30,30,echo,
    B,40,40,noise,
    A,20000,20000,noise,
    A,20040,20040,echo,
    A,20080,20080,prompt,1
    B,20130,20130,prompt,1
    B,20130,20130,echo,

    """
  with_tool(() => {
    expect run_rows(
      "--end-ns 100000 --echo-ns 50 --print hits",
      "A,0,0,0,0 B,10,0,0,0",
      "B,20130 A,-20 A,30 B,40 A,20000 A,20040 A,20080 B,20130",
    ) == CommandResult { stdout: expected }
  })
}

test "busy periods may overlap, be empty, outlast the run and be in several files" with scenarios {
  expected = """
    start_ns,end_ns,duration_ns,state
    0,3500,3500,live
    3500,4000,500,blind
    4000,4500,500,live
    4500,5500,1000,blind
    5500,9800,4300,live
    9800,10000,200,blind

    """
  with_tool(() => {
    write_file(
      "more",
      "sensor,start_ns,end_ns\nC,4950,5950\nA,2000,4000\nD,4500,5500\nC,9750,10500\n",
    )
    expect run_rows(
      "--busy more --end-ns 10000 --min-listening 3 --print periods",
      "A,0,0,0,0 B,10,0,0,100 C,20,0,0,-50 D,30,0,0,0",
      "",
      busy: "A,1000,3000 B,3600,5100 D,9000,20000 A,9500,9500",
    ) == CommandResult { stdout: expected }
  })
}

test "README.md's busy row for a dead sensor has to allow for the cable delay" with scenarios {
  (busy, periods) = each(
    ("A,5000,105000", "0,100000,100000,blind"),
    ("A,0,100000", "0,95000,95000,blind\n95000,100000,5000,live"),
  )

  with_tool(() => {
    expect run_rows("--end-ns 100000 --print periods", "A,0,0,0,5000 B,10,0,0,5000", "B,6000", busy)
      == CommandResult { stdout: "start_ns,end_ns,duration_ns,state\n{periods}\n" }
  })
}

test "hits connect up to light's travel time plus the tolerance" with scenarios {
  with_tool(() => {
    expect run_rows(
      "--end-ns 100000 --refractive-index 1.5 --tolerance-ns 3 --print events",
      "A,0,0,0,0 B,30,40,0,0 C,60,80,0,0",
      "A,1000 B,1253 C,1506 A,30000 B,30254 A,60000 C,60503 A,90000 C,90504",
    ) == CommandResult { stdout: "{event_header}1,1000,506,3,3,0,\n2,60000,503,2,2,0,\n" }
  })
}

test "one sensor's burst is no event" with scenarios {
  expected = """
    no events

    run time (ns)  100000
      live         100000
      blind             0

    hits           5
      prompt       0
      delayed      0
      noise        5
      echo         0
      outside_run  0
      while_busy   0
      while_blind  0

    """
  with_tool(() => {
    expect run_rows(
      "--end-ns 100000 --echo-ns 0",
      "A,0,0,0,0 B,10,0,0,0",
      "A,500 A,501 A,502 A,503 B,559",
    ) == CommandResult { stdout: expected }
  })
}

test "a hit on a far sensor joins all that's within light's travel time" with scenarios {
  expected = """
    sensor,time_ns,corrected_ns,fate,event
    A,1000,1000,noise,
    A,4968841,4968841,noise,
    B,20000000,20000000,prompt,1
    lamp,50000000,50000000,prompt,1
    B,95031608,95031608,prompt,1
    B,95032000,95032000,delayed,1
    A,99000000,99000000,noise,

    """
  with_tool(() => {
    expect run_rows(
      "--end-ns 100000000 --print hits",
      "A,0,0,0,0 B,0,0,100,0 lamp,0,0,-9999999,0",
      "A,1000 lamp,50000000 A,4968841 B,20000000 B,95031608 B,95032000 A,99000000",
    ) == CommandResult { stdout: expected }
  })
}

test "a group and a delayed link reach across blind time" with scenarios {
  expected = """
    sensor,time_ns,corrected_ns,fate,event
    A,1000,1000,prompt,1
    D,1030,1030,delayed,1
    B,1140,1140,prompt,1
    B,2500,2500,while_blind,
    A,3500,3500,delayed,1
    C,4000,4000,noise,

    """
  with_tool(() => {
    expect run_rows(
      "--end-ns 100000 --min-listening 4 --reach-m 30 --print hits",
      "A,0,0,0,0 B,30,0,0,0 C,100,0,0,0 D,-1,0,0,0",
      "A,1000 D,1030 B,1140 B,2500 A,3500 C,4000",
      busy: "C,1050,1100 C,2000,3000",
    ) == CommandResult { stdout: expected }
  })
}

test "a long delayed window ends on the nanosecond, and the reach on the millimeter"
    with scenarios {
  expected = """
    sensor,time_ns,corrected_ns,fate,event
    A,500,500,prompt,1
    B,510,510,prompt,1
    E,2000,2000,prompt,2
    F,2010,2010,prompt,2
    D,5000,5000,noise,
    C,20000,20000,delayed,1
    G,700000000,700000000,delayed,2
    C,1000000510,1000000510,delayed,1
    A,1000000511,1000000511,noise,
    G,1000002010,1000002010,delayed,2
    E,1000002011,1000002011,noise,

    """
  with_tool(() => {
    expect run_rows(
      "--end-ns 2000000000 --reach-m 100 --delayed-ns 1000000000 --print hits",
      "A,0,0,0,0 B,10,0,0,0 C,110,0,0,0 D,110.001,0,0,0 E,300,0,0,0 F,310,0,0,0 G,410,0,0,0",
      "A,500 B,510 E,2000 F,2010 D,5000 C,20000 G,700000000 C,1000000510 A,1000000511"
        + " G,1000002010 E,1000002011",
    ) == CommandResult { stdout: expected }
  })
}
