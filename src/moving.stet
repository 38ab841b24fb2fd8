// Moves redundant downloads out of the archive, with their indexes and companions.
import io
import ./archive { Download, index_name }
import ./plan { Plan }

// A download only counts once its index has moved too.
pub data Moved { downloads: Size = 0, companions: Size = 0 }

pub data Stopped { cause: io.Error, moved: Moved }

spec fn was_seen(folder: io.Folder, name: Str, stat: io.Stat) -> Bool {
  any io.Folder.stat(asked, path) returned some(found) {
    identical(asked, folder) and path == name and found == stat
  }
}

// Some disks give a file a new inode when it moves, so this leaves that out.
spec fn was_seen_moved(folder: io.Folder, name: Str, stat: io.Stat) -> Bool {
  any io.Folder.stat(asked, path) returned some(found) {
    identical(asked, folder)
      and path == name
      and found.size == stat.size
      and found.modified == stat.modified
  }
}

spec fn has_arrived(destination: io.Folder, download: Download) -> Bool {
  was_seen_moved(destination, download.name, download.stat)
    and was_seen_moved(destination, index_name(download.name), download.index_stat)
}

fn check_file_unchanged(source: io.Folder, name: Str, seen: io.Stat) {
  claim if succeeds { was_seen(source, name, seen) }

  if source.stat(name) != seen { fail source.error(name, :changed) }
}

fn check_unchanged(source: io.Folder, download: Download) {
  claim if succeeds {
    was_seen(source, download.name, download.stat)
      and was_seen(source, index_name(download.name), download.index_stat)
  }

  check_file_unchanged(source, download.name, download.stat)
  check_file_unchanged(source, index_name(download.name), download.index_stat)
}

fn check_file_arrived(destination: io.Folder, name: Str, seen: io.Stat) {
  claim if succeeds { was_seen_moved(destination, name, seen) }

  found = destination.stat(name) else fail destination.error(name, :missing)
  if found.size != seen.size or found.modified != seen.modified {
    fail destination.error(name, :changed)
  }
}

fn check_arrived(destination: io.Folder, download: Download) {
  claim if succeeds { has_arrived(destination, download) }

  check_file_arrived(destination, download.name, download.stat)
  check_file_arrived(destination, index_name(download.name), download.index_stat)
}

fn parent(name: Str) -> Str {
  if name.cut_last('/') is (folder, some(_)) { folder } else { "" }
}

// The disk had this name in both folders, and `are_one` is whether it led to the same file.
spec fn were_compared(source: io.Folder, destination: io.Folder, name: Str, are_one: Bool) -> Bool {
  any io.Folder.stat(first, first_name) returned some(here) {
    any io.Folder.stat(second, second_name) returned some(there) {
      identical(first, source)
        and first_name == name
        and identical(second, destination)
        and second_name == name
        and are_one == here.is_same_file(there)
    }
  }
}

// Returns none if the name is missing from either folder.
fn is_same_file(source: io.Folder, destination: io.Folder, name: Str) -> Bool? {
  here = try source.stat(name)
  there = try destination.stat(name)
  here.is_same_file(there)
}

// A move that's cut off, by a power cut or on a network disk, can leave one file with both names.
// The folders have to differ, or it would be a single name that's seen through two mounts.
fn has_both_names(source: io.Folder, destination: io.Folder, name: Str) -> Bool {
  claim if succeeds and result {
    were_compared(source, destination, name, are_one: true)
      and were_compared(source, destination, parent(name), are_one: false)
  }

  is_same_file(source, destination, name) == true
    and is_same_file(source, destination, parent(name)) == false
}

fn has_room(source: io.Folder, destination: io.Folder, name: Str) -> Bool {
  destination.stat(name) is none or has_both_names(source, destination, name)
}

fn check_name_free(source: io.Folder, destination: io.Folder, name: Str) {
  if not has_room(source, destination, name) { fail destination.error(name, :exists) }
}

fn check_room(source: io.Folder, destination: io.Folder, download: Download) {
  check_name_free(source, destination, download.name)
  check_name_free(source, destination, index_name(download.name))

  var folder = parent(download.name)
  while not folder.is_empty() {
    if destination.stat(folder) is some(found) and found.kind is not :folder {
      fail destination.error(folder, :not_folder)
    }

    folder = parent(folder)
  }
}

fn move_file(source: io.Folder, destination: io.Folder, name: Str) {
  // The old name only goes once the new one is known to be there, and to survive a power cut.
  claim before io.Folder.remove(folder, removed, _) {
    identical(folder, source)
      and removed == name
      and last has_both_names(source, destination, name) returned true
      and io.Folder.sync(destination, parent(name)) returned _
  }

  if has_both_names(source, destination, name) {
    destination.sync(parent(name))
    source.remove(name)
  } else {
    source.rename_new(name, name, into: destination)
  }
}

// The index goes last, so that `finish_interrupted` never has to move any frames.
fn move_download(source: io.Folder, destination: io.Folder, download: Download) {
  // Earlier moves take time, so it's looked at again just before its own.
  claim before move_file(_, _, _) { check_unchanged(source, download) returned _ }

  claim before move_file(_, _, name) {
    name == download.name or move_file(source, destination, download.name) returned _
  }

  check_unchanged(source, download)
  folder = parent(download.name)
  if not folder.is_empty() { destination.make_folders(folder) }
  move_file(source, destination, download.name)
  move_file(source, destination, index_name(download.name))
}

// `made` has the folders that are ready, since making one syncs it even if it's already there.
fn move_companion(
  source: io.Folder,
  destination: io.Folder,
  companion: io.Entry,
  edit made: Set<Text>,
) {
  claim before move_file(_, _, _) {
    check_file_unchanged(source, companion.name, companion.stat) returned _
  }

  claim if succeeds { move_file(source, destination, companion.name) returned _ }

  check_file_unchanged(source, companion.name, companion.stat)
  folder = parent(companion.name)
  if not folder.is_empty() and made.add(folder) { destination.make_folders(folder) }
  move_file(source, destination, companion.name)
}

fn sync_keepers(source: io.Folder, downloads: [Download], chosen: Plan) {
  for file, download in downloads {
    if chosen.kept[file] {
      source.sync(download.name)
      source.sync(index_name(download.name))
    }
  }
}

fn check_before_moves(
  source: io.Folder,
  destination: io.Folder,
  downloads: [Download],
  chosen: Plan,
  companions: [io.Entry],
) {
  for file, download in downloads {
    check_unchanged(source, download)
    if not chosen.kept[file] { check_room(source, destination, download) }
  }

  // Their folders are those of their downloads, which were just checked.
  for companion in companions {
    check_file_unchanged(source, companion.name, companion.stat)
    check_name_free(source, destination, companion.name)
  }
}

fn move_companions(
  source: io.Folder,
  destination: io.Folder,
  companions: [io.Entry],
  edit moved: Moved,
) {
  var made = Set<Text>()
  for companion in companions {
    move_companion(source, destination, companion, edit made)
    moved.companions += 1
  }
}

fn move_redundant(
  source: io.Folder,
  destination: io.Folder,
  downloads: [Download],
  chosen: Plan,
  edit moved: Moved,
) {
  for file, download in downloads {
    if chosen.kept[file] { continue }
    move_download(source, destination, download)
    moved.downloads += 1
  }
}

fn check_after_moves(
  source: io.Folder,
  destination: io.Folder,
  downloads: [Download],
  chosen: Plan,
  companions: [io.Entry],
) {
  for companion in companions {
    check_file_arrived(destination, companion.name, companion.stat)
  }

  for file, download in downloads {
    if chosen.kept[file] {
      check_unchanged(source, download)
    } else {
      check_arrived(destination, download)
    }
  }
}

spec fn is_among(name: Str, companions: [io.Entry]) -> Bool {
  any companion in companions { name == companion.name }
}

spec fn is_let_go(name: Str, downloads: [Download], kept: [Bool]) -> Bool {
  any file, download in downloads {
    kept.get(file) == false and (name == download.name or name == index_name(download.name))
  }
}

// The plan only holds for the files as they were read, and other programs don't take our lock, so
// it looks at every file before and after. The claims are in the order of its five stages.
pub fn move_extras(
  source: io.Folder,
  destination: io.Folder,
  downloads: [Download],
  chosen: Plan,
  companions: [io.Entry],
) -> Moved {
  require chosen.kept.size == downloads.size

  // 1. No download goes until all those that stand in for it would survive a power cut.
  claim before move_download(_, _, _) {
    every file, download in downloads {
      if chosen.kept[file] {
        io.Folder.sync(source, download.name) returned _
          and io.Folder.sync(source, index_name(download.name)) returned _
      }
    }
  }

  // 2. Nothing moves if a download or a companion has changed, or a companion's name is taken.
  claim before move_file(_, _, _) {
    every download in downloads { check_unchanged(source, download) returned _ }
  }

  claim before move_file(_, _, _) {
    every companion in companions {
      check_file_unchanged(source, companion.name, companion.stat) returned _
        and has_room(source, destination, companion.name) returned true
    }
  }

  // 3. The companions go first. One is only known by its download, so an interruption mustn't leave
  // it without one.
  claim before move_download(_, _, _) {
    every companion in companions { move_companion(source, destination, companion, _) returned _ }
  }

  // 4. Just the downloads that the plan lets go are moved, and none of them is passed over.
  claim before move_download(_, _, moving) {
    any file, download in downloads { identical(download, moving) and not chosen.kept[file] }
  }

  claim if succeeds {
    every file, download in downloads {
      chosen.kept[file] or move_download(source, destination, download) returned _
    }
  }

  // 5. What left the archive is what the plan was made from, and no keeper has changed meanwhile.
  claim if succeeds {
    every companion in companions {
      move_companion(source, destination, companion, _) returned _
        and was_seen_moved(destination, companion.name, companion.stat)
    }
  }

  claim if succeeds {
    every file, download in downloads { chosen.kept[file] or has_arrived(destination, download) }
  }

  claim if succeeds {
    after move_download(_, _, _) returned _ {
      every file, download in downloads {
        if chosen.kept[file] { check_unchanged(source, download) returned _ }
      }
    }
  }

  // No stage touches any other file.
  claim before io.Folder.rename_new(_, from, to, _, _) {
    (is_let_go(from, downloads, chosen.kept) or is_among(from, companions)) and to == from
  }

  claim before io.Folder.remove(_, name, _) {
    is_let_go(name, downloads, chosen.kept) or is_among(name, companions)
  }

  var moved = Moved {}
  {
    sync_keepers(source, downloads, chosen)
    check_before_moves(source, destination, downloads, chosen, companions)
    move_companions(source, destination, companions, edit moved)
    move_redundant(source, destination, downloads, chosen, edit moved)
    check_after_moves(source, destination, downloads, chosen, companions)
  } catch cause {
    fail Stopped { cause, moved }
  }

  moved
}

// Completes what an earlier run left half done. It may not have synced its last move, or may have
// moved a download without its index. Returns how many indexes were left behind.
pub fn finish_interrupted(source: io.Folder, destination: io.Folder) -> Size {
  claim before move_file(_, _, name) { name.ends_with(archive.index_suffix) }

  // No download that's still in the archive loses its index.
  claim before move_file(_, _, name) {
    any io.Folder.stat(asked, download) returned none {
      identical(asked, source) and name.strip_suffix(archive.index_suffix) == download
    }
  }

  // The scan will report these.
  var unreadable = Set<Text>()
  entries = source.walk("", _ => true, (name, _) => { _ = unreadable.add(name) })

  var folders: List<Text> = [""]
  for entry in entries {
    if entry.stat.kind is :folder and not unreadable.has(entry.name) { folders.push(entry.name) }
  }

  destination.sync_all(folders.filter(name => destination.stat(name)?.kind == :folder))
  source.sync_all(folders)

  var finished = 0
  for entry in entries {
    if entry.stat.kind is :file and was_left_behind(source, destination, entry.name) {
      move_file(source, destination, entry.name)
      finished += 1
    }
  }

  finished
}

fn was_left_behind(source: io.Folder, destination: io.Folder, name: Str) -> Bool {
  download = name.strip_suffix(archive.index_suffix) else return false

  // No file has these names.
  if download.split('/').last() is some("" | "." | "..") { return false }
  archive.can_be_download(download)
    and source.stat(download) is none
    and destination.stat(download)?.kind == :file
    and has_room(source, destination, name)
}
