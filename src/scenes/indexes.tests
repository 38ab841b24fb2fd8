// Which indexes are sound, and what becomes of a download whose index isn't.
import server/scenarios { CommandResult, run_command, write_file }
import ./downloads { Part, good, in_step, index_header, junk, unlisted, write_download }
import ./machine { after_moving, all_files, prune_command, with_archive }

test "a download that was cut short stands in for nothing" with scenarios {
  with_archive(() => {
    write_download("long", in_step([0, 1, 2, 3]))
    write_download("short", in_step([0, 1]))
    write_file("in/long", "A000A001A002")
    write_file("in/two\nlines", "")
    result = run_command("in")
    expect result.exit_code == 1 and result.stderr == "downprune: 1 file couldn't be checked\n"
    expect result.stdout.starts_with("""
      Keep: 1 file, 8 bytes
        short: needed for 2 frames
      Redundant: 0 files, 0 bytes
      Left alone: 2 files
        long: its index is unsound: line 5: the frame runs past the end of the download
        two\u{fffd}lines: it has no index
      """)
  })
}

test "a download whose index has lost rows from its middle is left alone" with scenarios {
  with_archive(() => {
    write_download("a", in_step([0, 4, 5]))
    write_download("b", [good(0, 0s), unlisted("A001A002A003"), good(4, 4s)])
    stdout = """
      Keep: 1 file, 12 bytes
        a: needed for 3 frames
      Redundant: 0 files, 0 bytes
      Left alone: 1 file
        b: its index is unsound: it leaves out 12 bytes at offset 4

      A: 3 distinct good frames
        run 1: 3 frames, counter 0 to 5 with 0 wraps, from 1970-01-01T00:00:00.000Z to 1970-01-01T00:00:05.000Z
          gap: 3 frames, counter 1 to 3, between 1970-01-01T00:00:00.000Z and 1970-01-01T00:00:04.000Z

      """
    expect run_command("in")
      == CommandResult { exit_code: 1, stdout, stderr: "downprune: 1 file couldn't be checked\n" }
  })
}

test "a download whose index has lost its first row stays, and stands in for nothing"
    with scenarios {
  with_archive(() => {
    write_download("a", in_step([1, 2]))
    write_download("b", [unlisted("A000"), good(1, 1s), good(2, 2s), good(3, 3s)])
    write_download("c", in_step([2]))
    before = all_files()
    stdout = """
      Keep: 1 file, 8 bytes
        a: needed for 2 frames
      Redundant: 1 file, 4 bytes
        c
      Left alone: 1 file
        b: its index is unsound: it leaves out 4 bytes at offset 0

      A: 2 distinct good frames
        run 1: 2 frames, counter 1 to 2 with 0 wraps, from 1970-01-01T00:00:01.000Z to 1970-01-01T00:00:02.000Z

      Moved 1 file.

      """
    expect run_command(prune_command)
      == CommandResult { exit_code: 1, stdout, stderr: "downprune: 1 file couldn't be checked\n" }
    expect all_files() == after_moving(before, ["c"])
  })
}

test "short headers, listed headers and rows in any order are sound" with scenarios {
  with_archive(() => {
    write_download("a", in_step([0, 1, 2, 3]))
    write_download("b", [unlisted("hdr"), good(0, 0s), unlisted("hdr"), good(1, 1s)])
    write_download("c", [junk("longheader"), good(1, 1s), good(2, 2s)])
    write_file("in/d", "A002A003A001")
    write_file(
      "in/d.index.csv",
      index_header + """
        A,1,1970-01-01T00:00:01Z,good,8,4
        A,2,1970-01-01T00:00:02Z,good,0,4
        A,3,1970-01-01T00:00:03Z,good,4,4
        """,
    )
    stdout = """
      Keep: 1 file, 16 bytes
        a: needed for 4 frames
      Redundant: 3 files, 44 bytes
        b
        c
        d

      A: 4 distinct good frames
        run 1: 4 frames, counter 0 to 3 with 0 wraps, from 1970-01-01T00:00:00.000Z to 1970-01-01T00:00:03.000Z

      """
    expect run_command("in") == CommandResult { stdout }
  })
}

test "the preview names the first stretch that can't be a header" with scenarios {
  with_archive(() => {
    write_download("a", in_step([0, 1, 2, 3]))
    write_file("in/b", "A000????A002")
    write_file(
      "in/b.index.csv",
      index_header + """
        A,0,1970-01-01T00:00:00Z,good,0,4
        ,,,damaged,,
        A,2,1970-01-01T00:00:02Z,good,8,4
        """,
    )
    write_download("c", [unlisted("h"), junk("????")])
    write_download("d", [good(0, 0s), unlisted("A001"), good(2, 2s), unlisted("A003")])
    short_frame = good(4, 4s).with_bytes("A4")
    write_download("e", [
      unlisted("h"),
      good(0, 0s),
      unlisted("hdr"),
      good(1, 1s),
      unlisted("header"),
      short_frame,
    ])
    stdout = """
      Keep: 1 file, 16 bytes
        a: needed for 4 frames
      Redundant: 0 files, 0 bytes
      Left alone: 4 files
        b: its index is unsound: it leaves out 4 bytes at offset 4
        c: its index is unsound: it leaves out 1 byte at offset 0
        d: its index is unsound: it leaves out the download's last 4 bytes
        e: its index is unsound: it leaves out 3 bytes at offset 5

      A: 4 distinct good frames
        run 1: 4 frames, counter 0 to 3 with 0 wraps, from 1970-01-01T00:00:00.000Z to 1970-01-01T00:00:03.000Z

      """
    expect run_command("in")
      == CommandResult { exit_code: 1, stdout, stderr: "downprune: 4 files couldn't be checked\n" }
  })
}

test "the preview says what's wrong with a good frame's row" with scenarios {
  with_archive(() => {
    write_download("a.raw", in_step([0, 1]))
    write_download("b.raw", [good(0, 0s), good(1, 1s, satellite: "B")])
    write_download("c.raw", [good(256, 0s), good(1, 1s)])
    write_download("d.raw", [good(0, 0s), Part { bytes: "A001", cells: "A,1,noon,good" }])
    write_download("e.raw", [good(0, 0s), good(1, 1s).with_bytes("A001+")])
    write_file("in/e.raw", "A000A001")
    stdout = """
      Keep: 1 file, 8 bytes
        a.raw: needed for 2 frames
      Redundant: 0 files, 0 bytes
      Left alone: 4 files
        b.raw: its index is unsound: line 3: the satellite isn't in satellites.csv
        c.raw: its index is unsound: line 2: the counter has to be a whole number below the satellite's wraps_at
        d.raw: its index is unsound: line 3: the time has to look like 2027-01-07T12:00:00.250Z
        e.raw: its index is unsound: line 3: the frame runs past the end of the download

      A: 2 distinct good frames
        run 1: 2 frames, counter 0 to 1 with 0 wraps, from 1970-01-01T00:00:00.000Z to 1970-01-01T00:00:01.000Z

      """
    expect run_command("in")
      == CommandResult { exit_code: 1, stdout, stderr: "downprune: 4 files couldn't be checked\n" }
  })
}
