// The input files that are accepted, and those that are refused.
import random
import server/scenarios { CommandResult, run_command, write_file }
import ./helpers { run_rows, sensor_header, usual, with_tool, with_usual_files }

// Puts the columns in a random order, among up to five others with all sorts of names and cells.
fn among_other_columns(take columns: List<List<Text>>, edit rng: random.Rng) -> Text {
  names: List<Text> = ["error", "error", " error", "", "time", "\"a, b\""]
  cells: List<Text> = ["", "7", "sensor", "µs", "\"a, b\"", "\"12\"\"\"", "\"two\nlines\""]
  height = columns[0].size
  for _ in 0..rng.below(6) {
    columns.push(List.filled_by(height, row => {
      if row == 0 { names[rng.below(names.size)] } else { cells[rng.below(cells.size)] }
    }))
  }

  rng.shuffle(edit columns)
  List.filled_by(height, row => columns.map(column => column[row]).join(",")).join("\n")
}

fn expect_refused(file: Str, contents: Str, message: Str) {
  write_file(file, contents)
  expect run_command("{usual} hits")
    == CommandResult { exit_code: 1, stderr: "flashes: {message}\n" }
}

test "columns that are ignored may share a name" with scenarios {
  with_usual_files(() => {
    expected = run_command("{usual} hits")
    write_file(
      "sensors",
      "sensor,x_m,error,y_m,error,z_m,error,cable_delay_ns\nB,0,1,0,1,30,2,1000\nA,0,1,0,1,0,2,100\n",
    )
    expect run_command("{usual} hits") == expected
  })
}

test "other columns, and the order of the columns, change nothing" (seed: u64) with scenarios {
  var rng = random.new(seed)
  with_usual_files(() => {
    expected = run_command("{usual} hits")
    hits = among_other_columns([["sensor", "B", "A"], ["time_ns", "1600", "600"]], edit rng)
    busy =
      among_other_columns([["sensor", "B"], ["start_ns", "51000"], ["end_ns", "52000"]], edit rng)
    write_file("hits", hits)
    write_file("busy", busy)
    expect run_command("{usual} hits") == expected
  })
}

test "files may differ in their columns, and hold odd sensor names and Unix times" with scenarios {
  expected = """
    sensor,time_ns,corrected_ns,fate,event
    "string 1, top",1800000000000000119,1799999999999999999,outside_run,
    "string 1, top",1800000000000001121,1800000000000001001,prompt,1
    10,1800000000000001041,1800000000000001041,prompt,1
    9,1800000000000001048,1800000000000001041,prompt,1

    """
  with_tool(() => {
    write_file("top", "{sensor_header}\"string 1, top\",0,0,0,120\n")
    write_file("rest", "cable_delay_ns,z_m,y_m,x_m,sensor,note\n7,-10,0,0,9,new\n0,-20,0,0,10,\n")
    hits = [
      `time_ns,charge,sensor`,
      `1800000000000001048,0.7,9`,
      `1800000000000001121,1.5,"string 1, top"`,
      `1800000000000001041,1.1,10`,
      `1800000000000000119,0.4,"string 1, top"`,
    ].join("\r\n")
    command = "--sensors top --sensors rest --start-ns 1800000000000000000"
      + " --end-ns 1800000000000100000 --print hits -"
    expect run_command(command, input: hits) == CommandResult { stdout: expected }
  })
}

test "giving a file twice doesn't change the events" with scenarios {
  with_usual_files(() => {
    expect run_command("{usual} --busy busy --print events hits hits")
      == run_command("{usual} --print events hits")
  })
}

test "times at the ends of their range stay exact" with scenarios {
  (last, delay) = (4_000_000_000_000_000_000, 100_000_000_000_000_000)
  with_tool(() => {
    write_file(
      "sensors",
      "{sensor_header}A,0,0,0,{delay}\nB,0,0,0,-{delay}\nC,0,0,0,1\nD,0,0,0,2\n",
    )
    write_file("busy", "sensor,start_ns,end_ns\nA,-{last},{last}\n")
    write_file("early", "sensor,time_ns\nA,-{last}\nB,-{last}\n")
    write_file("late", "sensor,time_ns\nA,{last}\nB,{last}\nC,{last}\nD,{last}\n")
    command = "--sensors sensors --busy busy --start-ns -{last} --end-ns {last} early late"
    expect run_command("{command} --print events").stdout
      .ends_with("follows\n1,{last - 2},1,2,2,0,\n")
    expect run_command("{command} --min-listening 4").stdout.contains(" {2 * last - delay}\n")
  })
}

test "a mistake in a file is reported with its line, and nothing is printed" with scenarios {
  with_usual_files(() => {
    expect run_command("{usual} gone")
      == CommandResult { exit_code: 1, stderr: "flashes: gone: no such file or folder\n" }

    expect_refused("hits", "", "hits: there's no header")
    expect_refused("hits", "A,600\n", "hits:1: the header has no column sensor")
    expect_refused(
      "hits",
      "sensor,time_ns,{each("", " ")}time_ns\nA,5,6\n",
      "hits:1: the header has more than one column time_ns",
    )
    expect_refused("hits", "sensor,time_ns\n\nC,5\n", "hits:3: there's no sensor C")
    expect_refused("hits", "sensor,time_ns\nA,1.5\n", "hits:2: time_ns: must be a whole number")
    expect_refused("hits", "sensor,time_ns\n\"A,5\nB,6\n", "hits:2: a quote isn't closed")
    expect_refused(
      "hits",
      "sensor,time_ns\nA",
      "hits:2: a row has a different number of cells than the header",
    )
    expect_refused(
      "hits",
      "sensor,time_ns\nA,4000000000000000001\n",
      "hits:2: time_ns: must be -4000000000000000000 to 4000000000000000000",
    )

    expect_refused("busy", "sensor,start_ns,end_ns\nA,5,4\n", "busy:2: end_ns is before start_ns")
    expect_refused("busy", "sensor,start_ns,end_ns\nC,4,5\n", "busy:2: there's no sensor C")

    expect_refused("sensors", sensor_header, "no sensors are listed")
    expect_refused(
      "sensors",
      "{sensor_header}A,0,0,0,0\nA,1,0,0,0",
      "sensors:3: sensor A is listed twice",
    )
  })
}

test "a mistake in a later file keeps an earlier one's events from being printed" with scenarios {
  with_tool(() => {
    write_file("first", "sensor,time_ns\nA,500\nB,510\n")
    expect run_rows(
      "--end-ns 100000 --print events first",
      "A,0,0,0,0 B,10,0,0,0",
      "A,9000 ghost,9010",
    ) == CommandResult { exit_code: 1, stderr: "flashes: hits:3: there's no sensor ghost\n" }
  })
}

test "a mistake in a row of several lines is reported at the row's first line" with scenarios {
  (header, note) = ("sensor,time_ns,note\n", "\"one\ntwo\"\n")
  with_usual_files(() => {
    expect_refused("hits", "{header}A,5,{note}\nC,5,{note}", "hits:5: there's no sensor C")
    expect_refused("hits", "{header}A,x,{note}", "hits:2: time_ns: must be a whole number")

    // A quote that's left open takes in the rest of the file, until the row is too long.
    rest = "B,6,{"x".repeat(1000)}\n".repeat(1100)
    expect_refused("hits", "{header}A,5,\"open\n{rest}", "hits:2: a row is too long")
  })
}
