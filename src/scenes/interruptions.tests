// Prunes that are cut off, and the runs that finish them.
import server/scenarios { CommandResult, read_file, remove_file, run_command, write_file }
import ./downloads { in_step, write_download, write_overlapping_passes }
import ./machine { after_moving, all_files, prune_command, set_mode, with_archive }

test "an index that was left behind follows its download, and no other does" with scenarios {
  with_archive(() => {
    for name in ["halfway", "lost", "reused"] {
      write_download(name, in_step([0, 1]))
      remove_file("in/{name}")
    }

    for name in ["halfway", "reused", "reused.index.csv", ".index.csv"] {
      write_file("out/{name}", "ab")
    }

    write_file("in/.index.csv", "")
    before = all_files()
    result = run_command(prune_command)
    expect result.stdout.starts_with("Finished an earlier move of 1 file.\n")
    expect result.stderr == "downprune: 3 files couldn't be checked\n"
    expect all_files() == after_moving(before, ["halfway"])
  })
}

test "an index that can't follow its download is a move that stopped early" with scenarios {
  with_archive(() => {
    for name in ["east/1", "west/1"] {
      write_download(name, in_step([0, 1]))
      remove_file("in/{name}")
      write_file("out/{name}", "ab")
    }

    set_mode("out/west", 0o555)
    result = run_command(prune_command)
    expect read_file("out/east/1.index.csv") is not none
    expect result.exit_code == 3
    expect result.stderr.starts_with("downprune: stopped while finishing any earlier move: ")
  })
}

test "after a kill, a power cut or a failing disk, nothing is lost and a second run finishes"
    with scenarios {
  with_archive(() => {
    write_overlapping_passes()
    before = all_files()
    simulate(() => { _ = run_command(prune_command) })

    // A redundant file may be in its old place, its new one, or both.
    now = all_files()
    after = after_moving(before, ["north/1", "west/2"])
    for name, contents in before {
      expect now.get(name) == contents or now.get("out/{name.trim_prefix("in/")}") == contents
    }

    for name, contents in now {
      expect before.get(name) == contents or after.get(name) == contents
    }

    expect run_command(prune_command).exit_code == 0
    expect all_files() == after
  })
}

test "a prune finishes an earlier move first, and reports an index whose download is lost"
    with scenarios {
  with_archive(() => {
    write_download("a.raw", in_step([0, 1]))
    write_download("b.raw", in_step([1]))
    write_download("c.raw", in_step([2]))
    for name in ["b.raw", "c.raw"] { remove_file("in/{name}") }
    write_file("out/b.raw", "A001")
    stdout = """
      Finished an earlier move of 1 file.

      Keep: 1 file, 8 bytes
        a.raw: needed for 2 frames
      Redundant: 0 files, 0 bytes
      Left alone: 1 file
        c.raw.index.csv: its download is missing

      A: 2 distinct good frames
        run 1: 2 frames, counter 0 to 1 with 0 wraps, from 1970-01-01T00:00:00.000Z to 1970-01-01T00:00:01.000Z

      Moved 0 files.

      """
    expect run_command(prune_command)
      == CommandResult { exit_code: 1, stdout, stderr: "downprune: 1 file couldn't be checked\n" }
  })
}
