// The preview and the prune of a satellite whose pace varies.
import server/scenarios { read_file }
import ./downloads { damaged, good, in_step, timed, write_download }
import ./machine { prune_command, short_output, with_archive, write_satellites }

test "a varying satellite's pauses make one run, and its extras are moved" with scenarios {
  with_archive(() => {
    write_satellites("A,256,1s,1s,varying")
    before_gap = timed([(0, 0s), (1, 1s), (2, 5s), (3, 6s)])
    write_download("a", before_gap + [damaged(4, 9s), good(7, 20s), good(8, 23s)])
    write_download("b", timed([(1, 1.5s), (2, 5.5s), (3, 6.5s)]))
    write_download("c", timed([(8, 23.5s), (9, 60s)]))
    expect short_output(prune_command) == """
      Keep: 2 files, 36 bytes
        a: needed for 5 frames
        c: needed for 1 frame
      Redundant: 1 file, 12 bytes
        b

      A: 7 distinct good frames
        run 1: 7 frames, counter 0 to 9 with 0 wraps, from 00:00 to 01:00
          gap: 3 frames, counter 4 to 6, between 00:06 and 00:20

      Moved 1 file.
      """
    expect read_file("in/b") is none and read_file("out/b") == "A001A002A003"
  })
}

test "each satellite has its own pace, and copies disagree at either" with scenarios {
  with_archive(() => {
    write_satellites("A,256,1s,1s,varying\nB,256,1s,1s,steady\nC,256,1s,1s,")
    pausing = [(0, 0s), (1, 1s), (2, 30s)]
    write_download("a", timed(pausing, "A") + timed(pausing, "B") + timed(pausing, "C"))
    write_download("b", [good(2, 30.5s).with_bytes("XXXX")])
    write_download("c", timed([(1, 1.5s)]))
    expect short_output() == """
      Keep: 2 files, 40 bytes
        a: needed for 8 frames, in a disagreement
        b: in a disagreement
      Redundant: 1 file, 4 bytes
        c

      A: 3 distinct good frames
        run 1: 3 frames, counter 0 to 2 with 0 wraps, from 00:00 to 00:30
        disagreement: different bytes for 1 frame, first for counter 2 at 00:30, in a, b

      B: 3 distinct good frames
        run 1: 2 frames, counter 0 to 1 with 0 wraps, from 00:00 to 00:01
        run 2: 1 frame, counter 2 to 2 with 0 wraps, from 00:30 to 00:30

      C: 3 distinct good frames
        run 1: 2 frames, counter 0 to 1 with 0 wraps, from 00:00 to 00:01
        run 2: 1 frame, counter 2 to 2 with 0 wraps, from 00:30 to 00:30
      """
  })
}

test "a gap says when there was time for more laps" with scenarios {
  with_archive(() => {
    write_satellites("A,16,1s,1s,varying")
    write_download("a", timed([
      (0, 0s),
      (3, 17.999s),
      (6, 35.999s),
      (7, 51.998s),
      (8, 67.998s),
      (8, 90s),
    ]))
    write_download("b", timed([(8, 200s)]))
    expect short_output() == """
      Keep: 2 files, 28 bytes
        a: needed for 6 frames
        b: needed for 1 frame
      Redundant: 0 files, 0 bytes

      A: 7 distinct good frames
        run 1: 7 frames, counter 0 to 8 with at least 2 wraps, from 00:00 to 03:20
          gap: 2 frames, counter 1 to 2, between 00:00 and 00:17.999Z
          gap: at least 2 frames, counter 4 to 5, between 00:17.999Z and 00:35.999Z
          possible gap: whole laps, between 00:51.998Z and 01:07.998Z
          gap: 15 frames, counter 9 to 7, between 01:07.998Z and 01:30
          gap: at least 15 frames, counter 9 to 7, between 01:30 and 03:20
      """
  })
}

test "a clear restart of a varying satellite keeps no more files" with scenarios {
  with_archive(() => {
    write_satellites("A,256,1s,1s,varying")
    write_download("a", timed([(0, 0s), (99, 200s), (100, 204s), (0, 210s), (1, 215s)]))
    write_download("b", timed([(100, 204.5s), (0, 210.5s)]))
    write_download("c", timed([(1, 4s)]))
    expect short_output() == """
      Keep: 2 files, 24 bytes
        a: needed for 5 frames
        c: needed for 1 frame
      Redundant: 1 file, 8 bytes
        b

      A: 6 distinct good frames
        run 1: 4 frames, counter 0 to 100 with 0 wraps, from 00:00 to 03:24
          gap: 97 frames, counter 2 to 98, between 00:04 and 03:20
        run 2: 2 frames, counter 0 to 1 with 0 wraps, from 03:30 to 03:35
      """
  })
}

test "an unclear restart of a varying satellite keeps the files near it" with scenarios {
  with_archive(() => {
    write_satellites("A,256,1s,1s,varying")
    write_download("a", timed([(4, 10s), (5, 20s), (0, 22s), (1, 40s)]))
    write_download("b", timed([(0, 22.5s)]))
    write_download("c", timed([(1, 40.5s)]))
    expect short_output() == """
      Keep: 2 files, 20 bytes
        a: needed for 3 frames, near an unclear restart
        b: near an unclear restart
      Redundant: 1 file, 4 bytes
        c

      A: 4 distinct good frames
        run 1: 2 frames, counter 4 to 5 with 0 wraps, from 00:10 to 00:20
        run 2: 2 frames, counter 0 to 1 with 0 wraps, from 00:22 to 00:40
        unclear restart: between 00:17 and 00:25, in a, b
      """
  })
}

test "rough times don't split a varying satellite's run" with scenarios {
  with_archive(() => {
    write_satellites("A,256,1s,3s,varying")
    write_download("a", timed([(253, 2s), (254, 2s), (255, 12s), (0, 12s), (3, 32s)]))
    write_download("b", timed([(254, 1s), (1, 11s), (4, 31s)]))
    expect short_output() == """
      Keep: 2 files, 32 bytes
        a: needed for 4 frames
        b: needed for 2 frames
      Redundant: 0 files, 0 bytes

      A: 7 distinct good frames
        run 1: 7 frames, counter 253 to 4 with 1 wrap, from 00:02 to 00:31
          gap: 1 frame, counter 2 to 2, between 00:11 and 00:32
      """
  })
}

test "stray frames that no others fit don't split a varying satellite's run" with scenarios {
  with_archive(() => {
    write_satellites("A,256,1s,1s,varying")
    write_download("a", timed([
      (10, 0s),
      (11, 4s),
      (200, 8s),
      (15, 20s),
      (12, 25s),
      (16, 40s),
      (17, 41s),
    ]))
    expect short_output() == """
      Keep: 1 file, 28 bytes
        a: needed for 7 frames, near an unclear restart
      Redundant: 0 files, 0 bytes

      A: 7 distinct good frames
        run 1: 5 frames, counter 10 to 17 with 0 wraps, from 00:00 to 00:41
          gap: 3 frames, counter 12 to 14, between 00:04 and 00:20
        run 2: 1 frame, counter 200 to 200 with 0 wraps, from 00:08 to 00:08
        run 3: 1 frame, counter 12 to 12 with 0 wraps, from 00:25 to 00:25
        unclear restart: between 00:17 and 00:28, in a
      """
  })
}

fn counters(first: Int, last: Int) -> List<Int> {
  List.filled_by(last - first + 1, at => first + at)
}

test "a varying satellite's restart doesn't hide a later gap" with scenarios {
  with_archive(() => {
    write_satellites("A,16384,1s,2s,varying")
    restarted = in_step(counters(0, 49) + counters(100, 149), zero: 110s)
    write_download("a", in_step(counters(0, 99)) + restarted)
    expect short_output().ends_with("""
      A: 200 distinct good frames
        run 1: 100 frames, counter 0 to 99 with 0 wraps, from 00:00 to 01:39
        run 2: 100 frames, counter 0 to 149 with 0 wraps, from 01:50 to 04:19
          gap: 50 frames, counter 50 to 99, between 02:39 and 03:30
      """)
  })
}

test "a varying satellite's restart makes no gap up when a frame is late" with scenarios {
  with_archive(() => {
    write_satellites("A,16384,1s,2s,varying")
    var restarted = in_step(counters(0, 149), zero: 110s)
    restarted[100] = good(100, 211.5s)
    write_download("a", in_step(counters(0, 99)) + restarted)
    expect short_output().ends_with("""
      A: 250 distinct good frames
        run 1: 100 frames, counter 0 to 99 with 0 wraps, from 00:00 to 01:39
        run 2: 150 frames, counter 0 to 149 with 0 wraps, from 01:50 to 04:19
      """)
  })
}

test "an advance of 1 still tells two stations' clocks apart" with scenarios {
  with_archive(() => {
    write_satellites("A,16384,10ms,1s,varying")
    for (name, late) in [("a", 0s), ("b", 18s)] {
      bursts = in_step([0, 1], late) + in_step([2, 3], late + 8s) + in_step([4, 5], late + 16s)
      write_download(name, bursts)
    }

    expect short_output().ends_with("""
      A: 12 distinct good frames
        run 1: 6 frames, counter 0 to 5 with 0 wraps, from 00:00 to 00:21
        run 2: 6 frames, counter 0 to 5 with 0 wraps, from 00:18 to 00:39
      """)
  })
}
