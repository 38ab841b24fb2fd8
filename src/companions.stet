// Finds the logs, plots and other files that go with the redundant downloads.
import io
import ./archive { Archive }
import ./plan { Plan }

// Where the file's own name begins, after its folders.
fn name_start(path: [u8]) -> Size {
  if path.find_last('/') is some(slash) { slash + 1 } else { 0 }
}

// The folders stay in front, so that like names in different folders have different stems.
fn stem(download: [u8]) -> [u8] {
  if download.find_last('.') is some(dot) and dot > name_start(download) {
    download[..dot]
  } else {
    download
  }
}

fn stems_of(downloads: [Text]) -> Set<List<u8>> {
  var stems = Set<List<u8>>()
  for download in downloads { stems.add(stem(download)) }
  stems
}

fn has_stem_in(path: [u8], stems: Set<List<u8>>) -> Bool {
  for at in name_start(path)..path.size {
    if path[at] == '.' and stems.has(path[..at]) { return true }
  }

  false
}

fn choose(files: [io.Entry], redundant: [Text], staying: [Text]) -> List<io.Entry> {
  going = stems_of(redundant)
  held = stems_of(staying)
  files.filter(file => {
    file.stat.kind is :file and has_stem_in(file.name, going) and not has_stem_in(file.name, held)
  })
}

// The companions whose downloads are all redundant, in order of their paths. Only a file with no
// index can be one, which rules out downloads, indexes and satellites.csv.
pub fn to_move(found: Archive, chosen: Plan) -> List<io.Entry> {
  require chosen.kept.size == found.downloads.size

  var redundant = List<Text>(), staying = List<Text>()
  for file, download in found.downloads {
    if chosen.kept[file] { staying.push(download.name) } else { redundant.push(download.name) }
  }

  for problem in found.problems {
    if problem.is_download { staying.push(problem.name) }
  }

  choose(found.unindexed, redundant, staying)
}
