// Another program changes a file while a prune is under way.
import sim
import server/scenarios { CommandResult, read_file, remove_file, run_command, write_file }
import ./downloads { in_step, write_download }
import ./machine { companions_command, prune_command, with_archive }

// Runs the command, and lets `change` act just before one of its file operations. The test is run
// for each of them, and there have to be fewer than `operations`. The Bool is what `change`
// returned, or false if the command ended first.
fn run_with_change(
  command: Str,
  operations: Int,
  change: concurrent fn() -> Bool,
) -> (CommandResult, Bool) {
  operation = each(1..=operations)
  (result, answer) =
    sim.pause_at_file_operation(operation, 1m, () => run_command(command), _ => change())
  if operation == operations { expect answer is none }  // So no operation was left out.
  (result, answer == true)
}

test "a keeper that goes missing before the last move is noticed" with scenarios {
  with_archive(() => {
    write_download("keeper", in_step([0, 1]))
    write_download("spare", in_step([0]))
    (result, was_in_time) = run_with_change(prune_command, operations: 90, () => {
      remove_file("in/keeper")
      read_file("in/spare.index.csv") is not none
    })

    if was_in_time {
      expect if read_file("in/spare") is none {
        result.exit_code == 3 and result.stderr.contains("in/keeper: ")
      } else {
        result.exit_code is 1 | 3
      }
    }
  })
}

test "a redundant file that gains a frame while others are being moved stays" with scenarios {
  with_archive(() => {
    for name in ["first", "second"] { write_download(name, in_step([0])) }
    write_download("keeper", in_step([0, 1]))
    (result, was_in_time) = run_with_change(prune_command, operations: 140, () => {
      is_first_on_its_way =
        read_file("in/first") is none and read_file("in/first.index.csv") is not none
      if is_first_on_its_way { write_download("second", in_step([0, 1, 2])) }
      is_first_on_its_way
    })

    if was_in_time {
      expect read_file("in/second") == "A000A001A002" and read_file("out/second.index.csv") is none
      expect result.exit_code == 3
      expect result.stderr.starts_with("downprune: stopped after moving 1 file: in/second: ")
    }
  })
}

test "a redundant file that gains a frame just before its own move doesn't leave unnoticed"
    with scenarios {
  with_archive(() => {
    write_download("keeper", in_step([0, 1]))
    write_download("east/spare", in_step([0]))
    (result, was_in_time) = run_with_change(prune_command, operations: 140, () => {
      is_still_there = read_file("in/east/spare") is not none
      if is_still_there { write_download("east/spare", in_step([0, 1, 2])) }
      is_still_there
    })

    if was_in_time and read_file("in/east/spare") != "A000A001A002" {
      expect read_file("out/east/spare") == "A000A001A002" and result.exit_code == 3
      expect result.stderr.starts_with("downprune: stopped after moving 1 file: out/east/spare: ")
    }
  })
}

test "a prune only finishes with the companions that it listed, whenever others are written"
    with scenarios {
  with_archive(() => {
    write_download("keeper", in_step([0, 1]))
    write_download("spare", in_step([0]))
    write_file("in/spare.log", "old")
    late = each("spare.log", "spare.png")
    (result, _) = run_with_change(companions_command, operations: 120, () => {
      write_file("in/{late}", "newer")
      true
    })

    if result.exit_code == 0 {
      moved = ["spare.log", "spare.png"].filter_map(name => read_file("out/{name}"))
      files = moved.size.with_noun("file", "files")
      expect result.stdout.contains("Companions: {files}, {moved.sum(text => text.size)} bytes\n")
    } else {
      expect late == "spare.log"
        and result.exit_code == 3
        and result.stderr.contains("/spare.log: ")
    }
  })
}
