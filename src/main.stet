// downprune ARCHIVE
import cli
import io
import printf
import system
import ./archive
import ./satellites

// Finds the downloads in an archive whose good frames are all in other files.
data Options { archive: cli.File }

Options is cli.Cli { archive as "ARCHIVE" }

fn complain(exit_code: u8, message: Str) -> u8 {
  io.report(exit_code, "downprune: {system.unquoted_line(message)}")
}

fn main() -> u8 {
  options = cli.read<Options>("downprune") catch e { return cli.report(e) }
  folder = io.Folder.open_to_read(options.archive.path()) catch e {
    return complain(2, e.unquoted())
  }

  text = folder.read_text(archive.satellites_name) catch e { return complain(2, e.unquoted()) }
  known = satellites.parse(text) catch e { return complain(2, "satellites.csv: {e}") }
  found = archive.scan(folder, known) catch e { return complain(2, e.unquoted()) }
  for reception in found.receptions {
    name = printf.replace_control_chars(reception.satellite.name)
    Console.print("{name}: {reception.sightings.size} good copies")
  }

  0
}
