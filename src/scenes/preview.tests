// What the preview says of keepers, disagreements and unclear restarts.
import server/scenarios { CommandResult, run_command }
import ./downloads { good, in_step, write_download, write_overlapping_passes }
import ./machine { prune_command, short_output, with_archive }

test "the preview shows keepers, redundant files, runs and gaps" with scenarios {
  with_archive(() => {
    write_overlapping_passes()
    write_download("east/2", in_step([0, 1], zero: 60s))
    stdout = """
      Keep: 3 files, 48 bytes
        east/1: needed for 4 frames
        east/2: needed for 2 frames
        west/1: needed for 4 frames
      Redundant: 2 files, 24 bytes
        north/1
        west/2

      A: 10 distinct good frames
        run 1: 8 frames, counter 253 to 5 with 1 wrap, from 1970-01-01T00:00:00.000Z to 1970-01-01T00:00:07.000Z
          gap: 1 frame, counter 4 to 4, between 1970-01-01T00:00:05.000Z and 1970-01-01T00:00:07.000Z
        run 2: 2 frames, counter 0 to 1 with 0 wraps, from 1970-01-01T00:01:00.000Z to 1970-01-01T00:01:01.000Z

      """
    expect run_command("in") == CommandResult { stdout }
  })
}

test "the preview says which files disagree, and on what" with scenarios {
  with_archive(() => {
    write_download("a", in_step([0, 1, 2, 3]))
    write_download("b", [
      good(1, 1s),
      good(2, 2s).with_bytes("XXXX"),
      good(3, 3s).with_bytes("YYYY"),
    ])
    stdout = run_command("in").stdout
    expect stdout.starts_with(
      "Keep: 2 files, 28 bytes\n  a: needed for 1 frame, in a disagreement\n  b: in a disagreement\n"
    )
    expect stdout.ends_with(
      "  disagreement: different bytes for 2 frames, first for counter 2 at 1970-01-01T00:00:02.000Z, in a, b\n"
    )
  })
}

test "the preview gives the earliest of the frames whose times are too far apart" with scenarios {
  with_archive(() => {
    for (name, late) in [("a", 0s), ("b", 2s), ("c", 4s)] {
      write_download(name, [good(255, late), good(0, late + 1s)])
    }

    expect run_command("in").stdout.ends_with(
      "  disagreement: times too far apart for 2 frames, first for counter 255 at 1970-01-01T00:00:00.000Z, in a, b, c\n"
    )
  })
}

test "the preview says which files are near an unclear restart" with scenarios {
  with_archive(() => {
    write_download("a", [good(0, 10s)])
    write_download("b", [good(0, 10s), good(0, 10s)])
    stdout = run_command("in").stdout
    expect stdout.contains("  a: near an unclear restart\n  b: near an unclear restart\n")
    expect stdout.ends_with(
      "  unclear restart: between 1970-01-01T00:00:04.000Z and 1970-01-01T00:00:16.000Z, in a, b\n"
    )
  })
}

test "every file stays if a chain of close times links two that are too far apart" with scenarios {
  with_archive(() => {
    write_download("a.raw", in_step([7, 8], zero: 3s))
    write_download("b.raw", in_step([7, 8], zero: 5s))
    write_download("c.raw", in_step([7], zero: 7s))
    expect short_output() == """
      Keep: 3 files, 20 bytes
        a.raw: in a disagreement
        b.raw: in a disagreement
        c.raw: in a disagreement
      Redundant: 0 files, 0 bytes

      A: 2 distinct good frames
        run 1: 2 frames, counter 7 to 8 with 0 wraps, from 00:10 to 00:11
        disagreement: times too far apart for 1 frame, first for counter 7 at 00:10, in a.raw, b.raw, c.raw
      """
  })
}

test "a repeated row keeps the files within three tolerances of it, and no others" with scenarios {
  with_archive(() => {
    write_download("a.raw", in_step([10, 10, 11, 12, 13, 14, 15, 16, 17]))
    write_download("b.raw", in_step([16]))
    write_download("c.raw", in_step([17]))
    expect short_output(prune_command) == """
      Keep: 2 files, 40 bytes
        a.raw: needed for 7 frames, near an unclear restart
        b.raw: near an unclear restart
      Redundant: 1 file, 4 bytes
        c.raw

      A: 8 distinct good frames
        run 1: 8 frames, counter 10 to 17 with 0 wraps, from 00:10 to 00:17
        unclear restart: between 00:04 and 00:16, in a.raw, b.raw

      Moved 1 file.
      """
  })
}
