// Makes a command take turns with those on the archives inside its own.
//
// Every command locks its archive's top folder, so the outer one takes those locks too. It locks an
// archive before anything inside it, and so two commands never wait for each other.
import io
import ./archive { Archive, satellites_name }

// They're listed by the path of each archive's satellites.csv, and last until this is dropped.
pub type Locks { held: Map<Text, io.Lock> }

// The folder itself has to be locked already. The scan will report any that can't be read.
pub fn lock_all(folder: io.Folder, shared: Bool) -> Locks {
  var held = Map<Text, io.Lock>()
  _ = folder.walk(
    "",
    name => {
      marker = "{name}/{satellites_name}"
      found = folder.stat(marker) catch _ { return false }
      if found is not none {
        inner = folder.subfolder(name) catch _ { return false }
        held[marker] = inner.lock(shared: shared)
      }

      true
    },
    (_, _) => {},
  )

  Locks { held }
}

// An archive has no lock if it's new, or if its folder has only now been readable.
pub fn Locks.check_complete(self, folder: io.Folder, found: Archive) {
  names = found.unindexed.map(file => file.name)
    + found.downloads.map(file => file.name)
    + found.problems.map(file => file.name)
  for name in names {
    if name.ends_with("/{satellites_name}") and not @held.has(name) {
      fail folder.error(name, :changed)
    }
  }
}
