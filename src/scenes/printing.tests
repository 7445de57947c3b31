// The report and the tables of a run without slides.
import server/scenarios { CommandResult, run_command, start_command, write_file }
import ./helpers { usual, with_usual_files }

// Rows for `count` hits on sensor A, which are `step` ns apart.
fn hits_on_a(count: Size, from: Int, step: Int) -> Text {
  List.filled_by(count, i => "A,{from + i * step}\n").join("")
}

test "the report has the events, the live time and a count of every kind of hit" with scenarios {
  expected = """
    event  start_ns  duration_ns  sensors  prompt_hits  delayed_hits  follows
        1       500          100        2            2             0

    run time (ns)  100000
      live          99000
      blind          1000

    hits           2
      prompt       2
      delayed      0
      noise        0
      echo         0
      outside_run  0
      while_busy   0
      while_blind  0

    """
  with_usual_files(() => {
    expect run_command("{usual} hits") == CommandResult { stdout: expected }

    untidy = "\u{feff}charge, time_ns, sensor\r\n\r\n1.5, 1600, B\r\n0.7,600,\"A\""
    expect run_command("{usual} -", input: untidy) == CommandResult { stdout: expected }
    expect run_command("{usual} -", input: "sensor,time_ns\n").stdout.starts_with("no events\n")
  })
}

test "each kind of hit is counted on its own line of the report" with scenarios {
  with_usual_files(() => {
    write_file("busy", "sensor,start_ns,end_ns\nA,40000,50000\nB,61000,71000\n")
    write_file(
      "more",
      [
        "sensor,time_ns\n",
        hits_on_a(3, 2000, 200),     // delayed
        hits_on_a(4, 20_000, 200),   // noise
        hits_on_a(5, 601, 1),        // echo
        hits_on_a(6, 200_000, 200),  // outside_run
        hits_on_a(7, 41_000, 200),   // while_busy
        hits_on_a(8, 61_000, 200),   // while_blind
      ].join(""),
    )
    expect run_command("{usual} hits more").stdout.ends_with("""
      hits           35
        prompt        2
        delayed       3
        noise         4
        echo          5
        outside_run   6
        while_busy    7
        while_blind   8

      """)
  })
}

test "each table is CSV" with scenarios {
  with_usual_files(() => {
    expect run_command("{usual} --print events hits").stdout
      == "event,start_ns,duration_ns,sensors,prompt_hits,delayed_hits,follows\n1,500,100,2,2,0,\n"
    expect run_command("{usual} --print hits hits").stdout
      == "sensor,time_ns,corrected_ns,fate,event\nA,600,500,prompt,1\nB,1600,600,prompt,1\n"
    expect run_command("{usual} --print periods hits").stdout == """
      start_ns,end_ns,duration_ns,state
      0,50000,50000,live
      50000,51000,1000,blind
      51000,100000,49000,live

      """
  })
}

test "lost output is an error" with scenarios {
  with_usual_files(() => {
    process = start_command("{usual} {each("", "--slides 2 --print slides ")}hits")
    process.close_output()
    expect process.wait_for_exit(1m) == 3
  })
}
