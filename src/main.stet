// downprune ARCHIVE
import cli
import io
import system
import ./archive
import ./plan
import ./report
import ./satellites { Satellite }

// Finds the downloads in an archive whose good frames are all in other files.
data Options { archive: cli.File }

Options is cli.Cli { archive as "ARCHIVE" }

table Outcome    | exit_code: u8 {
  some_unchecked | 1
  cannot_start   | 2
  unfinished     | 3
}

data Failure { outcome: Outcome, message: Text }

fn cannot_start(message: Str) -> Failure { Failure { outcome: :cannot_start, message } }

fn read_satellites(folder: io.Folder) -> List<Satellite> {
  text = folder.read_text(archive.satellites_name) catch e { fail cannot_start(e.unquoted()) }
  satellites.parse(text) catch e { fail cannot_start("{archive.satellites_name}: {e}") }
}

fn print(text: Str) {
  io.write_stdout(text) catch e {
    fail Failure { outcome: :unfinished, message: "the output was lost: {e.reason}" }
  }
}

fn run(options: Options) {
  folder = io.Folder.open_to_read(options.archive.path()) catch e {
    fail cannot_start(e.unquoted())
  }

  known = read_satellites(folder)
  found = archive.scan(folder, known) catch e { fail cannot_start(e.unquoted()) }
  chosen = plan.make(found.receptions, found.downloads.map(download => download.stat.size))
  print(report.preview(found, chosen))
  if not found.problems.is_empty() {
    message = "{report.count(found.problems.size, "file")} couldn't be checked"
    fail Failure { outcome: :some_unchecked, message }
  }
}

fn main() -> u8 {
  options = cli.read<Options>("downprune") catch e { return cli.report(e) }
  run(options) catch e {
    return io.report(e.outcome.exit_code, "downprune: {system.unquoted_line(e.message)}")
  }

  0
}
