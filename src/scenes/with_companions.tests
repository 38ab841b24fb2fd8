// What --companions lists and moves.
import server/scenarios { CommandResult, check_concurrent, read_file, run_command, write_file }
import ./downloads { good, in_step, junk, unlisted, write_download }
import ./machine {
  after_moving, all_files, companions_command, prune_command, set_mode, with_archive,
}

fn write_logged_passes() {
  write_download("kiruna/pass7.raw", in_step([0, 1, 2]))
  write_download("troll/pass7.raw", in_step([1, 2]))
  write_file("in/kiruna/pass7.log", "locked\n")
  write_file("in/troll/pass7.log", "no lock\n")
  write_file("in/troll/pass7.raw.sha256", "{"0".repeat(64)}\n")
  write_file("in/troll/pass70.log", "later\n")
}

const logged_preview = """
  Keep: 1 file, 12 bytes
    kiruna/pass7.raw: needed for 3 frames
  Redundant: 1 file, 8 bytes
    troll/pass7.raw
  Companions: 2 files, 73 bytes
    troll/pass7.log
    troll/pass7.raw.sha256
  Left alone: 2 files
    kiruna/pass7.log: it has no index
    troll/pass70.log: it has no index

  A: 3 distinct good frames
    run 1: 3 frames, counter 0 to 2 with 0 wraps, from 1970-01-01T00:00:00.000Z to 1970-01-01T00:00:02.000Z

  """

test "the preview lists a redundant download's companions, and a prune moves them" with scenarios {
  with_archive(() => {
    write_logged_passes()
    before = all_files()
    expect run_command("in --companions") == CommandResult { stdout: logged_preview }
    expect all_files() == before

    expect run_command(companions_command)
      == CommandResult { stdout: "{logged_preview}\nMoved 1 file and 2 companions.\n" }
    after = after_moving(before, ["troll/pass7.raw", "troll/pass7.log", "troll/pass7.raw.sha256"])
    expect all_files() == after

    again = run_command(companions_command).stdout
    expect again.contains("0 bytes\nCompanions: 0 files, 0 bytes\nLeft alone: 2 files\n")
    expect again.ends_with("\n\nMoved 0 files and 0 companions.\n") and all_files() == after
  })
}

test "without --companions, companions are left alone" with scenarios {
  with_archive(() => {
    write_logged_passes()
    before = all_files()
    result = run_command(prune_command)
    expect result.stdout.contains("8 bytes\n  troll/pass7.raw\nLeft alone: 4 files\n")
    expect result.exit_code == 0 and result.stdout.ends_with("\n\nMoved 1 file.\n")
    expect all_files() == after_moving(before, ["troll/pass7.raw"])
  })
}

test "a stem ends at the last dot of a download's own name, unless that comes first"
    with scenarios {
  with_archive(() => {
    write_download("a.raw", in_step([0, 1, 2, 3]))
    write_download(".spare", in_step([3]))
    write_download("2027.007.raw", in_step([0, 1]))
    write_download("v1.2/pass", in_step([2]))
    for name in [".notes", ".spare.log", "2027.007", "2027.007.snr.txt", "2027.log", "v1.log"] {
      write_file("in/{name}", "text")
    }

    for name in ["PASS.txt", "pass.log", "pass.plots/snr.txt"] { write_file("in/v1.2/{name}", "") }
    result = run_command(companions_command)
    expect result.stdout.contains("""
        v1.2/pass
      Companions: 3 files, 8 bytes
        .spare.log
        2027.007.snr.txt
        v1.2/pass.log
      Left alone: 6 files
      """)
    expect result.exit_code == 0 and result.stdout.ends_with("\nMoved 3 files and 3 companions.\n")
  })
}

test "companions have no say in the choice, and an unchecked download keeps its own"
    with scenarios {
  with_archive(() => {
    write_download("a.raw", in_step([0, 1]))
    write_download("b.raw", in_step([0, 1]) + [junk("A002")])
    write_download("c.raw", [unlisted("A000"), good(1, 1s)])
    write_file("in/a.log", "a long log, which outweighs the other download\n")
    write_file("in/b.log", "b")
    write_file("in/c.log", "c\n")
    before = all_files()
    result = run_command(companions_command)
    expect result.stdout.starts_with("""
      Keep: 1 file, 8 bytes
        a.raw: needed for 2 frames
      Redundant: 1 file, 12 bytes
        b.raw
      Companions: 1 file, 1 byte
        b.log
      Left alone: 3 files
        c.raw: its index is unsound: it leaves out 4 bytes at offset 0
        a.log: it has no index
        c.log: it has no index
      """)
    expect result.exit_code == 1 and result.stdout.ends_with("\nMoved 1 file and 1 companion.\n")
    expect all_files() == after_moving(before, ["b.raw", "b.log"])
  })
}

test "a keeper, an unchecked download and satellites.csv stay, though their names fit"
    with scenarios {
  with_archive(() => {
    for name in ["satellites.raw", "satellites.bin"] { write_download(name, in_step([0])) }
    write_download("satellites.full.raw", in_step([0, 1]))
    write_download("satellites.cut.raw", [unlisted("A000"), good(1, 1s)])
    for name in ["log", "full.log", "cut.log"] { write_file("in/satellites.{name}", name) }
    before = all_files()
    result = run_command(companions_command)
    expect result.exit_code == 1 and result.stdout.ends_with("\nMoved 2 files and 1 companion.\n")
    expect all_files()
      == after_moving(before, ["satellites.raw", "satellites.bin", "satellites.log"])
  })
}

test "a download that has no index yet doesn't leave as a companion" with scenarios {
  with_archive(() => {
    write_download("kiruna/k.bin", in_step([0, 1, 2]))
    write_download("troll/p.raw", in_step([0, 1]))
    write_file("in/troll/p.part2.raw", "A007A008")
    write_file("in/troll/p.bin", "A009")
    write_file("in/troll/p.log", "locked\n")
    write_file("in/troll/p.raw.md5", "00\n")
    before = all_files()
    result = run_command(companions_command)
    expect result.stdout.contains("""
      Companions: 2 files, 10 bytes
        troll/p.log
        troll/p.raw.md5
      Left alone: 2 files
        troll/p.bin: it has no index
        troll/p.part2.raw: it has no index
      """)
    expect result.exit_code == 0 and result.stdout.ends_with("\nMoved 1 file and 2 companions.\n")
    expect all_files() == after_moving(before, ["troll/p.raw", "troll/p.log", "troll/p.raw.md5"])
  })
}

test "nothing moves if a companion's name is taken" with scenarios {
  with_archive(() => {
    write_logged_passes()
    taken = each("out/troll/pass7.log", "out/troll/pass7.raw.sha256")
    write_file("{taken}{each("", "/inside")}", "older\n")
    before = all_files()
    result = run_command(companions_command)
    expect result.exit_code == 3 and result.stdout == logged_preview and all_files() == before
    expect result.stderr.starts_with(
      "downprune: stopped after moving 0 files and 0 companions: {taken}: "
    )
  })
}

test "a companion doesn't move if there's no room for its download" with scenarios {
  with_archive(() => {
    write_logged_passes()
    write_file("out/troll{each("", "/pass7.raw", "/pass7.raw.index.csv")}", "precious")
    before = all_files()
    expect run_command(companions_command).exit_code == 3 and all_files() == before
  })
}

// Returns the downloads and companions that a prune should move. Two downloads share east/1.log.
fn write_shared_companions() -> List<Str> {
  write_download("keeper.raw", in_step([0, 1]))
  downloads: List<Str> = ["east/1.bin", "east/1.raw", "west/2"]
  logs: List<Str> = ["east/1.log", "west/2.a", "west/2.z"]
  for name in downloads { write_download(name, in_step([0])) }
  for name in logs + ["keeper.log"] { write_file("in/{name}", name) }
  downloads + logs
}

test "a companion that can't be moved stops the prune before any download goes" with scenarios {
  with_archive(() => {
    extras = write_shared_companions()
    before = all_files()
    set_mode("in/west", 0o555)
    result = run_command(companions_command)
    expect result.stderr.starts_with("downprune: stopped after moving 0 files and 1 companion: ")
    expect result.exit_code == 3 and all_files() == after_moving(before, ["east/1.log"])

    set_mode("in/west", 0o755)
    expect run_command(companions_command).stdout.ends_with("\nMoved 3 files and 2 companions.\n")
    expect all_files() == after_moving(before, extras)
  })
}

test "after a kill, a power cut or a failing disk, a second run leaves no companion behind"
    with scenarios {
  with_archive(() => {
    extras = write_shared_companions()
    after = after_moving(all_files(), extras)
    simulate(() => { _ = run_command(companions_command) })
    expect run_command(companions_command).exit_code == 0
    expect all_files() == after
  })
}

// At first c and d are kept. Once a has gone, b and d are, which are just as small.
test "a second run that breaks a tie another way leaves no companion behind" with scenarios {
  with_archive(() => {
    passes = [("a", [1, 3, 4]), ("b", [1, 2, 4]), ("c", [0, 1, 4]), ("d", [0, 2, 3])]
    for (name, counters) in passes {
      write_download(name, in_step(counters))
      write_file("in/{name}.log", name)
    }

    expect run_command("in --companions").stdout.contains("2 bytes\n  a.log\n  b.log\n")

    // A download that the disk fails to read changes the choice, so this goes by what was shown.
    var shown = ""
    simulate(() => { shown = run_command(companions_command).stdout })
    halfway = all_files()
    has_download_gone = passes.any(((name, _)) => halfway.has("out/{name}"))
    expect run_command(companions_command).exit_code == 0
    for (name, _) in passes {
      was_listed = shown.contains("  {name}.log\n")
      went_first = halfway.has("out/{name}.log")
      if went_first or has_download_gone { expect went_first == was_listed }
      has_moved = went_first or read_file("in/{name}") is none
      (place, other) = if has_moved { ("out", "in") } else { ("in", "out") }
      expect read_file("{place}/{name}.log") == name and read_file("{other}/{name}.log") is none
    }
  })
}

test "two prunes at once don't part a download from its companions" with scenarios {
  set_time_limit(120s)
  with_archive(() => {
    write_logged_passes()
    check_concurrent(companions_command, "in --companions{each("", " --move-to elsewhere")}")
  })
}
