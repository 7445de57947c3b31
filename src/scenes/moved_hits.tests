// Where time slides move the hits to, and which events they then make.
import server/scenarios { CommandResult }
import ./helpers { in_a_row, run_rows, slide_header, too_many_slides, with_tool }

test "hits slide in corrected time, by their names' order and the step" with scenarios {
  (step, events) =
    each(("--slide-ns 10000", "1,5000,20,2,2\n"), ("", "1,4993,7,2,2\n1,29978,12,2,2\n"))

  with_tool(() => {
    expect run_rows(
      "--end-ns 30000 --slides 1 --print slides {step}",
      "9,10,0,0,300 X,20,0,0,0 10,0,0,0,40",
      "10,5040 9,25320 10,30030 9,20305",
    ) == CommandResult { stdout: "{slide_header}{events}" }
  })
}

test "a slide skips blind and busy time, and leaves out their hits" with scenarios {
  with_tool(() => {
    expect run_rows(
      "--end-ns 10000 --slides 1 --slide-ns 1000 --print slides",
      in_a_row,
      "B,1800 A,2800 A,3800 A,4320 B,3600 A,5000",
      busy: "A,2000,3000 C,2000,3000 B,3500,4000",
    ) == CommandResult { stdout: "{slide_header}1,4300,20,2,2\n" }
  })
}

test "a sensor that's mostly busy slides several laps" with scenarios {
  with_tool(() => {
    expect run_rows(
      "--end-ns 10000 --slides 2 --slide-ns 1000 --print slides",
      in_a_row,
      "C,6100 A,5950 A,6650",
      busy: "C,0,6000 C,6700,10000",
    ) == CommandResult { stdout: "{slide_header}1,5950,50,2,2\n2,6600,50,2,2\n" }
  })
}

test "hits that a slide brings together aren't echoes" with scenarios {
  with_tool(() => {
    expect run_rows(
      "--end-ns 10000 --slides 1 --slide-ns 1000 --print slides",
      in_a_row,
      "B,0 B,9999 A,1000",
    ) == CommandResult { stdout: "{slide_header}1,999,1,2,3\n" }
  })
}

test "the longest run takes the longest step" with scenarios {
  (last, step) = (4_000_000_000_000_000_000, 100_000_000_000_000_000)
  options = "--start-ns -{last} --end-ns {last} --slide-ns {step} --print slides --slides"
  hits = "C,{last - 1} A,{52 * step - last}"
  with_tool(() => {
    expect run_rows("{options} 26", in_a_row, hits)
      == CommandResult { stdout: "{slide_header}26,{52 * step - last - 1},1,2,2\n" }
    expect run_rows("{options} {each(27, 1000)}", in_a_row, hits) == too_many_slides(26)
  })
}
