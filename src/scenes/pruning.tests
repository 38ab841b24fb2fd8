// Which files a prune moves, and when it moves none.
import random
import server/scenarios { CommandResult, read_file, run_command, start_command, write_file }
import ../made_up/download_files { Recording }
import ./downloads { damaged, good, in_step, junk, write_download, write_overlapping_passes }
import ./machine {
  after_moving, all_files, prune_command, satellite_columns, set_mode, with_archive,
}

test "pruning shows the preview, and moves just the redundant files" with scenarios {
  with_archive(() => {
    write_overlapping_passes()
    before = all_files()
    shown = run_command("in").stdout
    expect all_files() == before

    expect run_command(prune_command) == CommandResult { stdout: "{shown}\nMoved 2 files.\n" }
    expect all_files() == after_moving(before, ["north/1", "west/2"])
    expect read_file("out/north/1") == "A254A255A000A001"

    again = run_command(prune_command).stdout
    expect again.ends_with("{shown.cut_text("\n\n").1 else "?"}\nMoved 0 files.\n")
  })
}

test "a made-up archive keeps just the files that what was really sent calls for" (seed: u32)
    with scenarios {
  with_archive(() => {
    var rng = random.new(seed)
    all = List.filled_by(16, at => Recording(edit rng, "station{at % 3}/{at}"))
    write_file("in/satellites.csv", "{satellite_columns}\n{download_files.satellite_rows()}")
    for file in all {
      write_file("in/{file.name}", file.bytes)
      write_file("in/{file.name}.index.csv", file.index)
    }

    before = all_files()
    expect run_command(prune_command).exit_code
      == if all.all(file => file.is_sound) { 0 } else { 1 }
    sound = all.filter(file => file.is_sound)
    moved = sound.filter(file => read_file("in/{file.name}") is none)
    expect all_files() == after_moving(before, moved.map(file => file.name[..]))

    everything = sound.flat_map(file => file.good)
    for file in sound {
      other_keepers = sound.filter(other => other.name != file.name and not moved.has(other))
      is_needed = file.good.any(frame => not other_keepers.any(other => other.good.has(frame)))
      is_disputed = file.good.any(frame => {
        everything.any(other => other.is_same_frame(frame) and other.is_altered != frame.is_altered)
      })

      expect moved.has(file) == not (is_needed or is_disputed)
    }
  })
}

test "of two downloads with the same good frames, the smaller stays" with scenarios {
  with_archive(() => {
    (small, large) = each(("a", "b"), ("b", "a"))
    write_download(small, [good(0, 0s), damaged(1, 1s)])
    write_download(large, [junk("header:"), good(0, 0s)])
    before = all_files()
    expect run_command(prune_command).exit_code == 0
    expect all_files() == after_moving(before, [large])
  })
}

test "long copies that differ in any one byte both stay" with scenarios {
  with_archive(() => {
    frame = good(0, 0s).with_bytes("x".repeat(1115))
    for name in ["a", "b"] { write_download(name, [frame]) }
    expect run_command("in").stdout.contains("Redundant: 1 file")

    var other = copy frame.bytes.bytes
    other[each(0, 256, 557, 1114)] = 'y'
    write_file("in/b", other)
    before = all_files()
    expect run_command(prune_command).stdout.contains("different bytes for 1 frame")
    expect all_files() == before
  })
}

test "a file that can't be checked stays, while the others are pruned" with scenarios {
  with_archive(() => {
    write_overlapping_passes()
    write_file("in/west/2", "?".repeat(9))
    before = all_files()
    expect run_command(prune_command).exit_code == 1
    expect all_files() == after_moving(before, ["north/1"])
  })
}

test "an index with no download stays, whatever its name, while the others are pruned"
    with scenarios {
  with_archive(() => {
    write_overlapping_passes()
    stem = each("", ".", "..", "...", " ", "east", "satellites.csv", ".index.csv", "a\\b")
    write_file("in/{each("", "west/")}{stem}.index.csv", "")
    before = all_files()
    shown = run_command("in")
    expect run_command(prune_command)
      == CommandResult { ..shown, stdout: "{shown.stdout}\nMoved 2 files.\n" }
    expect shown.exit_code == 1 and all_files() == after_moving(before, ["north/1", "west/2"])
  })
}

test "a folder or an index that can't be read stays, while the others are pruned" with scenarios {
  with_archive(() => {
    write_overlapping_passes()
    before = all_files()
    (path, line) = each(
      ("in/east", "east: the folder can't be read"),
      ("in/east/1.index.csv", "east/1: its index can't be read"),
    )
    set_mode(path, 0)
    result = run_command(prune_command)
    expect result.exit_code == 1 and result.stdout.contains("Left alone: 1 file\n  {line}")
    expect all_files() == after_moving(before, ["west/2"])
  })
}

test "nothing moves if a name in the destination is taken" with scenarios {
  with_archive(() => {
    write_overlapping_passes()
    taken = each("out/west/2", "out/west/2.index.csv", "out/west")
    write_file(taken, "precious")
    before = all_files()
    result = run_command(prune_command)
    expect result.exit_code == 3 and all_files() == before
    expect result.stderr.starts_with("downprune: stopped after moving 0 files: {taken}: ")
  })
}

test "whatever is in the destination, either every extra moves or none does" with scenarios {
  with_archive(() => {
    write_download("keeper", in_step([0, 1]))
    extras = ["a", "b/c/d"]
    for name in extras { write_download(name, in_step([0])) }
    name = each("a", "a.index.csv", "b", "b/c", "b/c/d", "b/c/d.index.csv", "b/d", "c")
    is_folder = each(true, false)
    write_file(if is_folder { "out/{name}/precious" } else { "out/{name}" }, "precious")
    is_in_the_way = name is not "b/d" | "c" and not (is_folder and name is "b" | "b/c")

    before = all_files()
    expect run_command(prune_command).exit_code == if is_in_the_way { 3 } else { 0 }
    expect all_files() == if is_in_the_way { before } else { after_moving(before, extras) }
  })
}

test "the destination has to be apart from the archive, and on its disk" with scenarios {
  with_archive(() => {
    write_overlapping_passes()
    before = all_files()
    stderr = "downprune: neither ARCHIVE nor --move-to can be inside the other\n"
    for folder in ["in", "in/extra", "."] {
      expect run_command("in --move-to {folder}") == CommandResult { exit_code: 2, stderr }
    }

    expect run_command("in --move-to /tmp/out").exit_code == 3
    expect all_files() == before
  })
}

test "nothing moves if the preview can't be shown" with scenarios {
  with_archive(() => {
    write_overlapping_passes()
    before = all_files()
    process = start_command(prune_command)
    process.close_output()
    expect process.wait_for_exit(1m) == 3 and all_files() == before
  })
}
