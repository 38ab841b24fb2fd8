// downprune ARCHIVE [--move-to FOLDER] [--companions]
import cli
import io
import system
import ./archive { Archive }
import ./companions { Companions }
import ./moving { Moved }
import ./nested
import ./plan { Plan }
import ./report
import ./satellites { Satellite }

// No file is ever deleted or overwritten. `rename_new` fails if the new name is taken, and a name
// is only removed just after the same file was found in the destination.
claim never uses files except [
  files.read,
  io.Folder.open_to_edit,
  io.Folder.open_or_create,
  io.Folder.lock,
  io.Folder.make_folders,
  io.Folder.rename_new,
  io.Folder.remove,
  io.Folder.sync,
  io.Folder.sync_all,
]

// The claims of these functions say which names may go, and from which folder.
claim never uses io.Folder.remove except [moving.move_file]
claim never uses io.Folder.rename_new except [moving.move_file]
claim never uses moving.move_file except [moving.move_extras, moving.finish_interrupted]

claim before io.Folder.remove(_, removed, _) {
  last moving.has_both_names(_, _, name) returned true and name == removed
}

// Finds the downloads in an archive whose good frames are all in other files.
data Options {
  archive: cli.File,
  move_to: cli.File?,  // after the preview, move the redundant files into this folder
  companions: Bool,  // include the files beside them that share their stems, such as logs and plots
}

Options is cli.Cli { archive as "ARCHIVE", move_to as "--move-to FOLDER" }

table Outcome    | exit_code: u8 {
  some_unchecked | 1
  cannot_start   | 2
  unfinished     | 3
}

data Failure { outcome: Outcome, message: Text }

fn cannot_start(message: Str) -> Failure { Failure { outcome: :cannot_start, message } }
fn unfinished(message: Str) -> Failure { Failure { outcome: :unfinished, message } }

fn read_satellites(folder: io.Folder) -> List<Satellite> {
  text = folder.read_text(archive.satellites_name)
  satellites.parse(text) catch e { fail cannot_start("{archive.satellites_name}: {e}") }
}

fn print(text: Str) {
  io.write_stdout(text) catch e { fail unfinished("the output was lost: {e.reason}") }
}

fn show_plan(
  folder: io.Folder,
  known: [Satellite],
  with_companions: Bool,
) -> (Archive, Plan, Companions) {
  found = archive.scan(folder, known)
  chosen = plan.make(found.receptions, found.downloads.map(download => download.stat.size))
  listed = Companions(found, chosen, are_wanted: with_companions)
  print(report.preview(found, chosen, listed))
  (found, chosen, listed)
}

fn tally(moved: Moved, listed: Companions) -> Text {
  files = report.count(moved.downloads, "file")
  if listed.are_wanted {
    "{files} and {report.count(moved.companions, "companion")}"
  } else {
    files
  }
}

fn fail_if_unchecked(found: Archive) {
  if found.problems.is_empty() { return }
  message = "{report.count(found.problems.size, "file")} couldn't be checked"
  fail Failure { outcome: :some_unchecked, message }
}

fn preview(path: Path, with_companions: Bool) {
  folder = io.Folder.open_to_read(path)
  _lock = folder.lock(shared: true)
  known = read_satellites(folder)
  _inner_locks = nested.lock_all(folder, shared: true)
  (found, _, _) = show_plan(folder, known, with_companions)
  fail_if_unchecked(found)
}

fn prune(path: Path, move_to: Path, with_companions: Bool) {
  // The plan that's carried out was made from this folder's scan, and has been shown, with
  // just the companions that move.
  claim before moving.move_extras(source, _, downloads, carried_out, taken_along) {
    any archive.scan(scanned, _) returned contents {
      identical(scanned, source)
        and downloads == contents.downloads
        and (not with_companions or any companions.to_move(among, planned) returned found {
          identical(among, contents) and identical(planned, carried_out) and found == taken_along
        })
        and (any plan.make(receptions, _) returned made {
          receptions == contents.receptions and identical(made, carried_out)
        })
        and any report.preview(_, shown, listed) returned text {
          identical(shown, carried_out) and taken_along == listed.files and print(text) returned _
        }
    }
  }

  claim before moving.move_extras(_, _, _, _, taken_along) {
    with_companions or taken_along.is_empty()
  }

  // Whatever the files are called, no keeper, index or satellites.csv leaves as a companion.
  claim before moving.move_extras(_, _, downloads, _, taken_along) {
    every file in taken_along { archive.is_other_file(file.name, downloads) }
  }

  // Nor does a file with the ending of any download that was found.
  claim before moving.move_extras(_, _, _, _, taken_along) {
    any archive.scan(_, _) returned contents {
      every file in taken_along { not companions.has_download_ending(file.name, contents) }
    }
  }

  // `run` reports an io.Error as a failure to start, so none may escape once a file may have moved.
  claim if fails io.Error(_) { moving.move_file never called }

  // A later run could otherwise choose a moved file as a keeper, and move the real one.
  if io.is_within(move_to, path) or io.is_within(path, move_to) {
    fail cannot_start("neither ARCHIVE nor --move-to can be inside the other")
  }

  folder = io.Folder.open_to_edit(path)
  _lock = folder.lock()
  known = read_satellites(folder)
  inner_locks = nested.lock_all(folder, shared: false)
  destination = io.Folder.open_or_create(move_to)
  finished = moving.finish_interrupted(folder, destination) catch e {
    fail unfinished("stopped while finishing any earlier move: {e.unquoted()}")
  }

  if finished > 0 {
    print("Finished an earlier move of {report.count(finished, "file")}.\n\n")
  }

  (found, chosen, listed) = show_plan(folder, known, with_companions) catch io.Error(e) {
    fail unfinished(e.unquoted())
  }

  inner_locks.check_complete(folder, found) catch e { fail unfinished(e.unquoted()) }
  moved = moving.move_extras(folder, destination, found.downloads, chosen, listed.files) catch e {
    so_far = tally(e.moved, listed)
    fail unfinished("stopped after moving {so_far}: {e.cause.unquoted()}")
  }

  print("\nMoved {tally(moved, listed)}.\n")
  fail_if_unchecked(found)
}

fn run(options: Options) {
  // A preview changes nothing.
  claim if options.move_to is none {
    io.Folder.open_or_create never called
      and io.Folder.make_folders never called
      and io.Folder.rename_new never called
      and io.Folder.remove never called
  }

  path = options.archive.path()
  {
    if options.move_to is some(folder) {
      prune(path, folder.path(), options.companions)
    } else {
      preview(path, options.companions)
    }
  } catch io.Error(e) {
    fail cannot_start(e.unquoted())
  }
}

fn main() -> u8 {
  options = cli.read<Options>("downprune") catch e { return cli.report(e) }
  run(options) catch e {
    return io.report(e.outcome.exit_code, "downprune: {system.unquoted_line(e.message)}")
  }

  0
}
