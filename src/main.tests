// The tests that need an archive are in scenes/.
import server/scenarios { CommandResult, run_command, write_file }

const header = "satellite,wraps_at,frame_interval,time_tolerance\n"
const paced_header = "satellite,wraps_at,frame_interval,time_tolerance,pace\n"

// Runs a scene on a simulated machine that has the real main, and no files.
pub fn with_program(scene: fn()) { scenarios.run(main, autostart: false, scene) }

test "an archive needs a sound satellites.csv" with scenarios {
  with_program(() => {
    expect run_command("in")
      == CommandResult { exit_code: 2, stderr: "downprune: in: no such file or folder\n" }

    write_file("in/satellites.csv", header + "AURORA,256,0s,2s\n")
    expect run_command("in") == CommandResult {
      exit_code: 2,
      stderr: "downprune: satellites.csv: line 2: frame_interval has to be more than 0\n",
    }

    write_file("in/satellites.csv", paced_header + "AURORA,256,1s,1s,bursty\n")
    complaint = "pace: must be one of the allowed values (steady, varying), on line 2"
    expect run_command("in")
      == CommandResult { exit_code: 2, stderr: "downprune: satellites.csv: {complaint}\n" }
  })
}
