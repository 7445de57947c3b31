// The real run's live time, events and delayed flashes.
import server/scenarios { CommandResult }
import ./helpers { run_rows, with_tool }

test "README.md's busy row for a dead sensor has to allow for the cable delay" with scenarios {
  (busy, periods) = each(
    ("A,5000,105000", "0,100000,100000,blind"),
    ("A,0,100000", "0,95000,95000,blind\n95000,100000,5000,live"),
  )

  with_tool(() => {
    expect run_rows("--end-ns 100000 --print periods", "A,0,0,0,5000 B,10,0,0,5000", "B,6000", busy)
      == CommandResult { stdout: "start_ns,end_ns,duration_ns,state\n{periods}\n" }
  })
}

test "a hit on a far sensor joins all that's within light's travel time" with scenarios {
  expected = """
    sensor,time_ns,corrected_ns,fate,event
    A,1000,1000,noise,
    A,4968841,4968841,noise,
    B,20000000,20000000,prompt,1
    lamp,50000000,50000000,prompt,1
    B,95031608,95031608,prompt,1
    B,95032000,95032000,delayed,1
    A,99000000,99000000,noise,

    """
  with_tool(() => {
    expect run_rows(
      "--end-ns 100000000 --print hits",
      "A,0,0,0,0 B,0,0,100,0 lamp,0,0,-9999999,0",
      "A,1000 lamp,50000000 A,4968841 B,20000000 B,95031608 B,95032000 A,99000000",
    ) == CommandResult { stdout: expected }
  })
}

test "a long delayed window ends on the nanosecond, and the reach on the millimeter"
    with scenarios {
  expected = """
    sensor,time_ns,corrected_ns,fate,event
    A,500,500,prompt,1
    B,510,510,prompt,1
    E,2000,2000,prompt,2
    F,2010,2010,prompt,2
    D,5000,5000,noise,
    C,20000,20000,delayed,1
    G,700000000,700000000,delayed,2
    C,1000000510,1000000510,delayed,1
    A,1000000511,1000000511,noise,
    G,1000002010,1000002010,delayed,2
    E,1000002011,1000002011,noise,

    """
  with_tool(() => {
    expect run_rows(
      "--end-ns 2000000000 --reach-m 100 --delayed-ns 1000000000 --print hits",
      "A,0,0,0,0 B,10,0,0,0 C,110,0,0,0 D,110.001,0,0,0 E,300,0,0,0 F,310,0,0,0 G,410,0,0,0",
      "A,500 B,510 E,2000 F,2010 D,5000 C,20000 G,700000000 C,1000000510 A,1000000511"
        + " G,1000002010 E,1000002011",
    ) == CommandResult { stdout: expected }
  })
}
