// These tests run the real main on a simulated machine.
import server/scenarios { CommandResult, run_command, write_file }

const header = "satellite,wraps_at,frame_interval,time_tolerance\n"

test "an archive needs a sound satellites.csv" with scenarios {
  scenarios.run(main, autostart: false, () => {
    expect run_command("in")
      == CommandResult { exit_code: 2, stderr: "downprune: in: no such file or folder\n" }

    write_file("in/satellites.csv", header + "AURORA,256,0s,2s\n")
    expect run_command("in") == CommandResult {
      exit_code: 2,
      stderr: "downprune: satellites.csv: line 2: frame_interval has to be more than 0\n",
    }

    write_file("in/satellites.csv", header + "AURORA,256,1s,2s\n")
    expect run_command("in") == CommandResult { stdout: "AURORA: 0 good copies\n" }
  })
}
