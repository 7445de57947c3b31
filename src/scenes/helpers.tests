// What the scenes share. A scene is a test that runs the real main on a simulated machine.
import server/scenarios { CommandResult, run_command, write_file }
import ../main

pub const sensor_header = "sensor,x_m,y_m,z_m,cable_delay_ns\n"
pub const event_header = "event,start_ns,duration_ns,sensors,prompt_hits,delayed_hits,follows\n"
pub const slide_header = "slide,start_ns,duration_ns,sensors,prompt_hits\n"
pub const chance_header = "min_sensors,events,slide_events,chance\n"

// The options for the usual files.
pub const usual = "--sensors sensors --busy busy --start-ns 0 --end-ns 100000"

// Three sensors, for run_rows.
pub const in_a_row = "A,0,0,0,0 B,10,0,0,0 C,20,0,0,0"

// The machine starts with no files.
pub fn with_tool(scene: fn()) { scenarios.run(main.main, autostart: false, scene) }

// The hits are 1000 ns apart as recorded, and 100 ns apart at the sensors.
pub fn with_usual_files(scene: fn()) {
  with_tool(() => {
    write_file("sensors", "{sensor_header}B,0,0,30,1000\nA,0,0,0,100\n")
    write_file("busy", "sensor,start_ns,end_ns\nB,51000,52000\n")
    write_file("hits", "sensor,time_ns\nB,1600\nA,600\n")
    scene()
  })
}

// Each file's rows are given with spaces between them. The run starts at 0, and only has the option
// --busy if there are rows for it.
pub fn run_rows(options: Str, sensors: Str, hits: Str, busy: Str = "") -> CommandResult {
  write_file("sensors", "{sensor_header}{sensors.replace(" ", "\n")}\n")
  write_file("hits", "sensor,time_ns\n{hits.replace(" ", "\n")}\n")
  command = "--sensors sensors --start-ns 0 {options} hits"
  if busy.is_empty() { return run_command(command) }

  write_file("busy", "sensor,start_ns,end_ns\n{busy.replace(" ", "\n")}\n")
  run_command("--busy busy {command}")
}

pub fn too_many_slides(fit: Int) -> CommandResult {
  message = "--slides * sensors * --slide-ns is more than the live time. Slides that fit: {fit}"
  CommandResult { exit_code: 2, stderr: "flashes: {message} (see --help)\n" }
}
