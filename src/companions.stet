// Finds the logs, plots and other files that go with the redundant downloads.
import io
import ./archive { Archive }
import ./plan { Plan }

// The download's path is cut here to give its stem: at the last dot after its own name's first
// character, or else at its end.
spec fn is_stem_end(end: Int, download: [u8]) -> Bool {
  if end == download.size {
    every at in 0..download.size { not is_last_dot(at, download) }
  } else {
    is_last_dot(end, download)
  }
}

spec fn is_last_dot(at: Int, path: [u8]) -> Bool {
  0 < at < path.size
    and path[at] == '.'
    and path[at - 1] != '/'
    and every later in at + 1..path.size { path[later] != '.' and path[later] != '/' }
}

// The path is `start` and a dot, and then goes into no further folder.
spec fn goes_on_from(path: [u8], start: [u8]) -> Bool {
  start.size < path.size
    and path[..start.size] == start
    and path[start.size] == '.'
    and every at in start.size..path.size { path[at] != '/' }
}

spec fn belongs_to(path: [u8], download: [u8]) -> Bool { goes_on_from(path, stem(download)) }

// Where the file's own name begins, after its folders.
fn name_start(path: [u8]) -> Size {
  if path.find_last('/') is some(slash) { slash + 1 } else { 0 }
}

// The folders stay in front, so that like names in different folders have different stems.
fn stem(download: [u8]) -> [u8] {
  claim is_stem_end(result.size, download) and result == download[..result.size]

  if download.find_last('.') is some(dot) and dot > name_start(download) {
    download[..dot]
  } else {
    download
  }
}

fn ending(path: [u8]) -> [u8] { path[stem(path).size..] }

fn has_stem_in(path: [u8], stems: Set<List<u8>>) -> Bool {
  claim result == any start in stems { goes_on_from(path, start) }

  for at in name_start(path)..path.size {
    if path[at] == '.' and stems.has(path[..at]) { return true }
  }

  false
}

fn choose(files: [io.Entry], redundant: [Text], staying: [Text]) -> List<io.Entry> {
  claim every file in result { files.has(file) }
  claim every file in files {
    result.has(file)
      == (file.stat.kind is :file
        and (every download in redundant + staying { ending(file.name) != ending(download) })
        and (any download in redundant { belongs_to(file.name, download) })
        and every download in staying { not belongs_to(file.name, download) })
  }

  going = Set.of(redundant.map(download => copy stem(download)))
  held = Set.of(staying.map(download => copy stem(download)))
  download_endings = Set.of((redundant + staying).map(download => copy ending(download)))
  files.filter(file => {
    file.stat.kind is :file
      and not download_endings.has(ending(file.name))
      and has_stem_in(file.name, going)
      and not has_stem_in(file.name, held)
  })
}

fn names_where(found: Archive, chosen: Plan, kept: Bool) -> List<Text> {
  require chosen.kept.size == found.downloads.size

  claim every file, download in found.downloads {
    if chosen.kept[file] == kept { result.has(download.name) }
  }

  claim every name in result {
    any file, download in found.downloads { chosen.kept[file] == kept and name == download.name }
  }

  chosen.files_where(kept).map(file => found.downloads[file].name)
}

fn unchecked_names(found: Archive) -> List<Text> {
  claim every problem in found.problems {
    if problem.is_download { result.has(problem.name) }
  }

  claim every name in result {
    any problem in found.problems { problem.is_download and name == problem.name }
  }

  found.problems.filter(problem => problem.is_download).map(problem => problem.name)
}

spec fn has_redundant_download(path: Str, found: Archive, kept: [Bool]) -> Bool {
  any file, download in found.downloads {
    kept.get(file) == false and belongs_to(path, download.name)
  }
}

spec fn has_staying_download(path: Str, found: Archive, kept: [Bool]) -> Bool {
  (any file, download in found.downloads {
    kept.get(file) == true and belongs_to(path, download.name)
  }) or any problem in found.problems { problem.is_download and belongs_to(path, problem.name) }
}

// It may be a download whose index hasn't come yet.
pub spec fn has_download_ending(path: Str, found: Archive) -> Bool {
  (any download in found.downloads { ending(path) == ending(download.name) })
    or any problem in found.problems {
      problem.is_download and ending(path) == ending(problem.name)
    }
}

// The companions whose downloads are all redundant, in order of their paths. Only a file with no
// index can be one, which rules out downloads, indexes and satellites.csv.
pub fn to_move(found: Archive, chosen: Plan) -> List<io.Entry> {
  require chosen.kept.size == found.downloads.size

  claim every file in result { found.unindexed.has(file) }
  claim every file in found.unindexed {
    result.has(file)
      == (file.stat.kind is :file
        and not has_download_ending(file.name, found)
        and has_redundant_download(file.name, found, chosen.kept)
        and not has_staying_download(file.name, found, chosen.kept))
  }

  redundant = names_where(found, chosen, kept: false)
  staying = names_where(found, chosen, kept: true) + unchecked_names(found)
  choose(found.unindexed, redundant, staying)
}

// The companions that a command lists and moves. If they're wanted, its messages count them even
// when there are none.
pub type Companions { pub readonly are_wanted: Bool, pub readonly files: List<io.Entry> }
  claim @are_wanted or @files.is_empty()

pub fn Companions.new(found: Archive, chosen: Plan, are_wanted: Bool) -> Companions {
  Companions { are_wanted, files: if are_wanted { to_move(found, chosen) } else { [] } }
}
