// The tests in this folder run the real main on a simulated machine, with a file for each subject.
// These helpers set that machine up and look at it. Its archive is the folder `in`.
import file_details
import system
import server/scenarios { main_host, run_command, write_file }
import ../main { with_program }

pub const prune_command = "in --move-to out"
pub const companions_command = "in --move-to out --companions"

pub const satellite_columns = "satellite,wraps_at,frame_interval,time_tolerance"

// A steady satellite that sends a frame each second.
pub const usual_satellites = "{satellite_columns}\nA,256,1s,2s\n"

pub fn with_archive(scene: fn()) {
  with_program(() => {
    write_file("in/satellites.csv", usual_satellites)
    scene()
  })
}

// These rows take the usual satellite's place. Each ends with a cell for its pace.
pub fn write_satellites(rows: Str) {
  write_file("in/satellites.csv", "{satellite_columns},pace\n{rows}")
}

// What the command prints for a sound archive, with each time cut down to minutes and seconds.
pub fn short_output(command: Str = "in") -> Text {
  result = run_command(command)
  expect result.exit_code == 0 and result.stderr.is_empty()
  result.stdout.replace("1970-01-01T00:", "").replace(".000Z", "").trim_suffix("\n")
}

pub fn set_mode(path: Str, mode: Int) {
  main_host().edit_disk(disk => {
    with Fs, Disk, FileInfo, FileControl = edit disk {
      file_details.chmod(system.any_path(path), mode)
    }
  })
}

// Every file on the machine, with its contents.
pub fn all_files() -> Map<Text, List<u8>> { main_host().edit_disk(disk => disk.files) }

// Those files, once these downloads or companions have been moved.
pub fn after_moving(files: Map<Text, List<u8>>, moved: [Str]) -> Map<Text, List<u8>> {
  Map.of_pairs(files.map((name, contents) => {
    is_moved = moved.any(file => name.trim_suffix(".index.csv") == "in/{file}")
    (if is_moved { "out/{name.trim_prefix("in/")}" } else { name }, contents)
  }))
}
