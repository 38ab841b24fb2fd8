// The runs and gaps that the preview shows for a steady satellite.
import server/scenarios
import ./downloads { good, in_step, timed, write_download }
import ./machine { short_output, with_archive, write_satellites }

test "stray frames during a silence don't hide its gap" with scenarios {
  with_archive(() => {
    write_download("a", timed([(0, 0s), (1, 1s), (100, 6s), (200, 16s), (20, 20s), (21, 21s)]))
    write_download("b", timed([(10, 10s), (11, 11s)]))
    expect short_output() == """
      Keep: 2 files, 32 bytes
        a: needed for 6 frames
        b: needed for 2 frames
      Redundant: 0 files, 0 bytes

      A: 8 distinct good frames
        run 1: 6 frames, counter 0 to 21 with 0 wraps, from 00:00 to 00:21
          gap: 8 frames, counter 2 to 9, between 00:01 and 00:10
          gap: 8 frames, counter 12 to 19, between 00:11 and 00:20
        run 2: 1 frame, counter 100 to 100 with 0 wraps, from 00:06 to 00:06
        run 3: 1 frame, counter 200 to 200 with 0 wraps, from 00:16 to 00:16
      """
  })
}

test "runs aren't joined across a silence that no download spans" with scenarios {
  with_archive(() => {
    write_download("a", timed([(0, 0s), (1, 1s)]))
    write_download("b", timed([(100, 6s)]))
    write_download("c", timed([(10, 10s), (11, 11s)]))
    expect short_output() == """
      Keep: 3 files, 20 bytes
        a: needed for 2 frames
        b: needed for 1 frame
        c: needed for 2 frames
      Redundant: 0 files, 0 bytes

      A: 5 distinct good frames
        run 1: 2 frames, counter 0 to 1 with 0 wraps, from 00:00 to 00:01
        run 2: 1 frame, counter 100 to 100 with 0 wraps, from 00:06 to 00:06
        run 3: 2 frames, counter 10 to 11 with 0 wraps, from 00:10 to 00:11
      """
  })
}

test "a run joins another if it's out by the tolerance, but not by more" with scenarios {
  with_archive(() => {
    write_download("a", timed([
      (0, 0s),
      (1, 1s),
      (100, 6s),
      (10, 12s),
      (11, 13s),
      (200, 18s),
      (20, 25s),
      (21, 26s),
    ]))
    expect short_output() == """
      Keep: 1 file, 32 bytes
        a: needed for 8 frames
      Redundant: 0 files, 0 bytes

      A: 8 distinct good frames
        run 1: 4 frames, counter 0 to 11 with 0 wraps, from 00:00 to 00:13
          gap: 8 frames, counter 2 to 9, between 00:01 and 00:12
        run 2: 1 frame, counter 100 to 100 with 0 wraps, from 00:06 to 00:06
        run 3: 1 frame, counter 200 to 200 with 0 wraps, from 00:18 to 00:18
        run 4: 2 frames, counter 20 to 21 with 0 wraps, from 00:25 to 00:26
      """
  })
}

test "16 strays at a wrap don't hide a steady satellite's gap" with scenarios {
  with_archive(() => {
    write_satellites("A,65536,1ms,1s,")
    write_download("a", timed([(65500, 0s), (50, 0s)]))
    write_download("b", List.filled_by(16, at => good(3500 * (at + 1), 0s)))
    shown = short_output()
    expect shown.count("  run ") == 17
    expect shown.contains("""
      A: 18 distinct good frames
        run 1: 2 frames, counter 65500 to 50 with 1 wrap, from 00:00 to 00:00
          gap: 85 frames, counter 65501 to 49, between 00:00 and 00:00
        run 2: 1 frame, counter 3500 to 3500 with 0 wraps, from 00:00 to 00:00
      """)
  })
}

test "a station whose clock is 18 seconds out doesn't hide a gap" with scenarios {
  with_archive(() => {
    write_download("a", timed([(250, 0s), (251, 1s), (24, 30s), (25, 31s)]))
    write_download("b", timed([(250, 18s), (251, 19s), (24, 48s), (25, 49s)]))
    expect short_output() == """
      Keep: 2 files, 32 bytes
        a: needed for 4 frames
        b: needed for 4 frames
      Redundant: 0 files, 0 bytes

      A: 8 distinct good frames
        run 1: 4 frames, counter 250 to 25 with 1 wrap, from 00:00 to 00:31
          gap: 28 frames, counter 252 to 23, between 00:01 and 00:30
        run 2: 4 frames, counter 250 to 25 with 1 wrap, from 00:18 to 00:49
          gap: 28 frames, counter 252 to 23, between 00:19 and 00:48
      """
  })
}

test "a clock that's just beyond the tolerance doesn't hide a gap" with scenarios {
  with_archive(() => {
    write_satellites("A,256,1s,2s,")
    write_download("a", timed([(0, 10s), (1, 11.5s), (52, 62.5s), (53, 64.5s)]))
    write_download("b", timed([(0, 12.5s), (1, 14s), (52, 65s), (53, 67s)]))
    expect short_output().ends_with("""
      A: 8 distinct good frames
        run 1: 4 frames, counter 0 to 53 with 0 wraps, from 00:10 to 01:04.500Z
          gap: 50 frames, counter 2 to 51, between 00:11.500Z and 01:02.500Z
        run 2: 4 frames, counter 0 to 53 with 0 wraps, from 00:12.500Z to 01:07
          gap: 50 frames, counter 2 to 51, between 00:14 and 01:05
      """)
  })
}

test "a clock that's just beyond the tolerance makes no gap up" with scenarios {
  with_archive(() => {
    write_satellites("A,256,1s,2s,")
    write_download("a", timed([(0, 0s), (1, 1s), (2, 3s)]))
    write_download("b", timed([(0, 3s), (1, 5s), (2, 6s)]))
    expect short_output().ends_with("""
      A: 6 distinct good frames
        run 1: 3 frames, counter 0 to 2 with 0 wraps, from 00:00 to 00:03
        run 2: 3 frames, counter 0 to 2 with 0 wraps, from 00:03 to 00:06
      """)
  })
}

test "two clocks show as one run if a station fills its own gap from another download"
    with scenarios {
  with_archive(() => {
    write_download("a.raw", in_step([0, 1, 2, 3, 4, 5, 6, 7]))
    write_download("b1.raw", in_step([1, 2, 5, 6], zero: 3s))
    write_download("b2.raw", in_step([3, 4], zero: 2s))
    expect short_output() == """
      Keep: 2 files, 48 bytes
        a.raw: needed for 8 frames
        b1.raw: needed for 4 frames
      Redundant: 1 file, 8 bytes
        b2.raw

      A: 12 distinct good frames
        run 1: 12 frames, counter 0 to 7 with 0 wraps, from 00:00 to 00:07
      """
  })
}

test "a run ends where it would call another run's download missing" with scenarios {
  with_archive(() => {
    write_download("a1.raw", timed([(0, 0s), (1, 2s)]))
    write_download("a2.raw", timed([(2, 3s)]))
    write_download("b1.raw", timed([(0, 3s)]))
    write_download("b2.raw", timed([(1, 4s), (2, 6s)]))
    expect short_output() == """
      Keep: 4 files, 24 bytes
        a1.raw: needed for 1 frame
        a2.raw: needed for 1 frame
        b1.raw: needed for 1 frame
        b2.raw: needed for 1 frame
      Redundant: 0 files, 0 bytes

      A: 5 distinct good frames
        run 1: 3 frames, counter 0 to 2 with 0 wraps, from 00:00 to 00:06
        run 2: 1 frame, counter 0 to 0 with 0 wraps, from 00:03 to 00:03
        run 3: 1 frame, counter 2 to 2 with 0 wraps, from 00:03 to 00:03
      """
  })
}

test "a download's own times join its frames across a stray, whatever the preview's times"
    with scenarios {
  with_archive(() => {
    write_download("a.raw", in_step([0, 1]))
    write_download("b.raw", timed([(1, 3s), (100, 10s), (20, 23s), (21, 24s)]))
    expect short_output() == """
      Keep: 2 files, 24 bytes
        a.raw: needed for 1 frame
        b.raw: needed for 3 frames
      Redundant: 0 files, 0 bytes

      A: 5 distinct good frames
        run 1: 4 frames, counter 0 to 21 with 0 wraps, from 00:00 to 00:24
          gap: 18 frames, counter 2 to 19, between 00:01 and 00:23
        run 2: 1 frame, counter 100 to 100 with 0 wraps, from 00:10 to 00:10
      """
  })
}
