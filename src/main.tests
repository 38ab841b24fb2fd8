// These tests run the real main on a simulated machine.
import time
import server/scenarios { CommandResult, run_command, write_file }

const header = "satellite,wraps_at,frame_interval,time_tolerance\n"

// Writes a download with a frame for each letter, one a second. A `?` arrived damaged.
fn write_download(name: Str, first_counter: Int, first_second: Int, letters: Str) {
  var rows = "satellite,counter,time,status,offset,length\n"
  for at, letter in letters.bytes {
    heard_at = time.format(Moment.from_seconds(first_second + at))
    status = if letter == '?' { "damaged" } else { "good" }
    rows.add("AURORA,{(first_counter + at) % 256},{heard_at},{status},{at},1\n")
  }

  write_file("in/{name}", letters)
  write_file("in/{name}.index.csv", rows)
}

fn with_archive(scene: fn()) {
  scenarios.run(main, autostart: false, () => {
    write_file("in/satellites.csv", header + "AURORA,256,1s,2s\n")
    scene()
  })
}

// Two of these are redundant. Nobody received the frame between `g` and `i`.
fn write_overlapping_passes() {
  write_download("east/1", 253, 0, "abcd?")
  write_download("north/1", 254, 2, "bcde")
  write_download("west/1", 1, 3, "efg?i")
  write_download("west/2", 9, 12, "??")
}

test "the preview shows keepers, redundant files, runs and gaps" with scenarios {
  with_archive(() => {
    write_overlapping_passes()
    write_download("east/2", 0, 60, "ab")
    stdout = """
      Keep: 3 files, 12 bytes
        east/1: needed for 4 frames
        east/2: needed for 2 frames
        west/1: needed for 4 frames
      Redundant: 2 files, 6 bytes
        north/1
        west/2

      AURORA: 10 distinct good frames
        run 1: 8 frames, counter 253 to 5 with 1 wrap, from 1970-01-01T00:00:00.000Z to 1970-01-01T00:00:07.000Z
          gap: 1 frame, counter 4 to 4, between 1970-01-01T00:00:05.000Z and 1970-01-01T00:00:07.000Z
        run 2: 2 frames, counter 0 to 1 with 0 wraps, from 1970-01-01T00:01:00.000Z to 1970-01-01T00:01:01.000Z

      """
    expect run_command("in") == CommandResult { stdout }
  })
}

test "the preview says which files disagree, and on what" with scenarios {
  with_archive(() => {
    write_download("a", 0, 0, "abcd")
    write_download("b", 1, 1, "bXY")
    stdout = run_command("in").stdout
    expect stdout.starts_with(
      "Keep: 2 files, 7 bytes\n  a: needed for 1 frame, in a disagreement\n  b: in a disagreement\n"
    )
    expect stdout.ends_with(
      "  disagreement: different bytes for 2 frames, first for counter 2 at 1970-01-01T00:00:02.000Z, in a, b\n"
    )
  })
}

test "the preview says which files are near an unclear restart" with scenarios {
  with_archive(() => {
    write_download("a", 0, 10, "a")
    write_file("in/b", "aa")
    row = "AURORA,0,1970-01-01T00:00:10Z,good"
    write_file(
      "in/b.index.csv",
      "satellite,counter,time,status,offset,length\n{row},0,1\n{row},1,1",
    )
    stdout = run_command("in").stdout
    expect stdout.contains("  a: near an unclear restart\n  b: near an unclear restart\n")
    expect stdout.ends_with(
      "  unclear restart: between 1970-01-01T00:00:04.000Z and 1970-01-01T00:00:16.000Z, in a, b\n"
    )
  })
}

test "a download that was cut short stands in for nothing" with scenarios {
  with_archive(() => {
    write_download("long", 0, 0, "abcd")
    write_download("short", 0, 0, "ab")
    write_file("in/long", "abc")
    write_file("in/two\nlines", "")
    result = run_command("in")
    expect result.exit_code == 1 and result.stderr == "downprune: 1 file couldn't be checked\n"
    expect result.stdout.starts_with("""
      Keep: 1 file, 2 bytes
        short: needed for 2 frames
      Redundant: 0 files, 0 bytes
      Left alone: 2 files
        long: its index is unsound: line 5: the frame runs past the end of the download
        two\u{fffd}lines: it has no index
      """)
  })
}

test "an archive needs a sound satellites.csv" with scenarios {
  scenarios.run(main, autostart: false, () => {
    expect run_command("in")
      == CommandResult { exit_code: 2, stderr: "downprune: in: no such file or folder\n" }

    write_file("in/satellites.csv", header + "AURORA,256,0s,2s\n")
    expect run_command("in") == CommandResult {
      exit_code: 2,
      stderr: "downprune: satellites.csv: line 2: frame_interval has to be more than 0\n",
    }
  })
}
