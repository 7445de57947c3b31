// The chance that's printed for a run with time slides.
import server/scenarios { CommandResult }
import ./helpers { chance_header, in_a_row, run_rows, with_tool }

// Ten sensors, a meter apart, see each pulse of a lamp. There's no noise.
fn run_lamp(pulses: Size, period: Int) -> CommandResult {
  run_rows(
    "--end-ns {pulses * period} --slides 100 --print chance",
    List.filled_by(10, i => "s{i},{i},0,0,0").join(" "),
    List.filled_by(10 * pulses, n => "s{n % 10},{n / 10 * period + n % 10 * 4}").join(" "),
  )
}

test "the chance table has a row for each size of event, real or slid" with scenarios {
  with_tool(() => {
    expect run_rows(
      "--end-ns 10000 --slides 3 --slide-ns 500 --print chance",
      "{in_a_row} D,30,0,0,0",
      "A,100 B,110 C,120 D,130 A,5000 B,4510 C,4020 D,2030",
    ) == CommandResult { stdout: "{chance_header}2,1,2,0.667\n3,1,1,0.333\n4,1,0,0.000\n" }
  })
}

test "a run with no events still has a chance" with scenarios {
  options = "--end-ns 10000 --slides 16 --slide-ns 100 --print chance"
  with_tool(() => {
    expect run_rows(options, in_a_row, "B,1000 B,1090 A,1500 A,2740")
      == CommandResult { stdout: "{chance_header}2,0,1,0.063\n" }
    expect run_rows(options, in_a_row, "")
      == CommandResult { stdout: "{chance_header}2,0,0,0.000\n" }
  })
}

test "each event has the chance for its number of sensors" with scenarios {
  options = "--end-ns 10000 --slides 2 --slide-ns 1000"
  hits = "A,500 B,520 C,540 A,5000 B,5010 B,7000 A,8000"
  with_tool(() => {
    expect run_rows("{options} --print events", in_a_row, hits).stdout == """
      event,start_ns,duration_ns,sensors,prompt_hits,delayed_hits,follows,chance
      1,500,40,3,3,0,,0.000
      2,5000,10,2,2,2,1,0.500

      """

    report = run_rows(options, in_a_row, hits).stdout
    expect report.starts_with("""
      event  start_ns  duration_ns  sensors  prompt_hits  delayed_hits  follows  chance
          1       500           40        3            3             0            0.000
          2      5000           10        2            2             2        1   0.500

      """)
    expect report.ends_with("""
        while_blind  0

      slides                           2
      events of 2 or more sensors      2
        expected by chance         0.500

      """)
  })
}

test "a lamp that pulses at 1 kHz doesn't count as chance" with scenarios {
  with_tool(() => {
    expect run_lamp(1000, 1_000_000)
      == CommandResult { stdout: "{chance_header}2,1000,0,0.000\n10,1000,0,0.000\n" }
  })
}

test "the default step parts lamps with round periods, but for one slide at 10 kHz" with scenarios {
  period = each(10, 20, 25, 40, 50) * each(10_000, 100_000, 1_000_000, 100_000_000)

  // No step suits every run. Slide 53 moves the three pairs of sensors that are seven apart by
  // 53 × 7 × 9973 ns, which is 17 ns short of 37 of this lamp's periods.
  pairs = if period == 100_000 { "300,3.000" } else { "0,0.000" }
  with_tool(() => {
    expect run_lamp(100, period)
      == CommandResult { stdout: "{chance_header}2,100,{pairs}\n10,100,0,0.000\n" }
  })
}

test "a step that's given is used, even if it lines a lamp's pulses up" with scenarios {
  (step, rows) =
    each(("", "2,5,0,0.000\n3,5,0,0.000\n"), ("--slide-ns 10000", "2,5,15,5.000\n3,5,5,1.667\n"))

  pulses = [1, 21, 41, 61, 81].map(us => "A,{us}000 B,{us}004 C,{us}008")
  with_tool(() => {
    expect run_rows(
      "--end-ns 100000 --slides 3 --print chance {step}",
      "A,0,0,0,0 B,1,0,0,0 C,2,0,0,0",
      pulses.join(" "),
    ) == CommandResult { stdout: "{chance_header}{rows}" }
  })
}
