// The example in README.md.
import server/scenarios { CommandResult, run_command, write_file }
import ./helpers { with_tool }

const example = embed "../../example/"

test "the example run prints what README.md shows" with scenarios {
  expected = """
    event  start_ns  duration_ns  sensors  prompt_hits  delayed_hits  follows
        1      1000          130        4            4             0
        2      3300           20        2            2             1        1
        3     80000           60        3            3             0

    run time (ns)  100000
      live          95000
      blind          5000

    hits           15
      prompt        9
      delayed       1
      noise         1
      echo          1
      outside_run   0
      while_busy    1
      while_blind   2

    """
  with_tool(() => {
    for (name, contents) in example { write_file(name, contents) }
    command = "--sensors sensors.csv --busy busy.csv --start-ns 0 --end-ns 100000"
      + " --min-listening 3 string-a.csv string-b.csv"
    expect run_command(command) == CommandResult { stdout: expected }
  })
}
