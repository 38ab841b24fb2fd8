// Moves redundant downloads out of the archive, each with its index.
import io
import ./archive { Download, index_name }
import ./plan { Plan }

// `moved` counts the downloads that were moved, with their indexes, before this happened.
pub data Stopped { cause: io.Error, moved: Size }

fn check_unchanged(source: io.Folder, download: Download) {
  for (name, seen) in [
    (download.name, download.stat),
    (index_name(download.name), download.index_stat),
  ] {
    if source.stat(name) != seen { fail source.error(name, :changed) }
  }
}

fn check_room(destination: io.Folder, download: Download) {
  for name in [download.name, index_name(download.name)] {
    if destination.stat(name) is not none { fail destination.error(name, :exists) }
  }
}

fn move_download(source: io.Folder, destination: io.Folder, download: Download) {
  check_unchanged(source, download)
  name = download.name
  if name.cut_last('/') is (parent, some(_)) { destination.make_folders(parent) }
  source.rename_new(name, name, into: destination)
  source.rename_new(index_name(name), index_name(name), into: destination)
}

// Returns how many downloads it moved. The plan only holds for the files as they were read, and
// other programs don't take our lock, so it looks at the keepers before and after.
pub fn move_extras(
  source: io.Folder,
  destination: io.Folder,
  downloads: [Download],
  chosen: Plan,
) -> Size {
  require chosen.kept.size == downloads.size

  // Only a download that the plan lets go is moved.
  claim before move_download(_, _, moving) {
    any file, download in downloads { identical(download, moving) and not chosen.kept[file] }
  }

  var moved = 0
  {
    for file, download in downloads {
      check_unchanged(source, download)
      if not chosen.kept[file] { check_room(destination, download) }
    }

    for file, download in downloads {
      if chosen.kept[file] { continue }
      move_download(source, destination, download)
      moved += 1
    }

    for file in chosen.files_where(kept: true) { check_unchanged(source, downloads[file]) }
  } catch cause {
    fail Stopped { cause, moved }
  }

  moved
}
