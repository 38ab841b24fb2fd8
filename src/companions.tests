import file_details
import random
import system { FakeDisk }

with Fs, Disk, FileInfo, FileControl = FakeDisk.new()

fn put(names: [Str]) {
  for name in names { Fs.write_file("in/{name}", "") }
}

// Its index has no rows, so it can only be checked if it's empty.
fn put_download(name: Str, contents: Str = "") {
  Fs.write_file("in/{name}", contents)
  Fs.write_file("in/{name}.index.csv", "satellite,counter,time,status,offset,length\n")
}

// The companions that move, if every download that can be checked is redundant but these.
fn moving_names(keepers: [Text] = []) -> List<Text> {
  found = archive.scan(io.Folder.open_to_read("in"), [])
  kept = found.downloads.map(download => keepers.has(download.name))
  to_move(found, Plan { kept, surveys: [] }).map(file => file.name)
}

fn stem_text(download: Str) -> Text { stem(download).utf8_lossy() }

test stem_text {
  "pass7.raw"    => "pass7"
  "2027.007.raw" => "2027.007"
  "pass7"        => "pass7"
  "pass7."       => "pass7"
  ".spare"       => ".spare"
  ".spare.raw"   => ".spare"
  "..raw"        => "."
  "å.raw"        => "å"
  "v1.2/pass"    => "v1.2/pass"
  "v1.2/.spare"  => "v1.2/.spare"
}

test "a companion is in its download's folder, and begins with its stem and a dot" {
  put_download("troll/pass7.raw")
  put(["troll/pass7.raw.sha256", "troll/pass7.log", "troll/pass7."])
  put(["troll/pass70.log", "troll/pass7", "troll/PASS7.log", "troll/a.pass7.log"])
  put(["pass7.log", "kiruna/pass7.log", "troll/pass7.plots/pass7.png"])
  expect moving_names() == ["troll/pass7.", "troll/pass7.log", "troll/pass7.raw.sha256"]
}

test "a link is never a companion" {
  put_download("a.raw")
  put(["a.log"])
  file_details.make_symlink(each("a.log", "nowhere", "."), "in/a.latest")
  expect moving_names() == ["a.log"]
}

test "a download, an index or the archive's satellites.csv is never a companion" {
  for name in ["satellites.raw", "satellites.bin", "old/satellites.raw"] { put_download(name) }
  put_download("satellites.kept.raw")
  put_download("satellites.unsound.raw", "unlisted")
  put(["satellites.csv", "satellites.gone.index.csv", "satellites.log", "old/satellites.csv"])
  expect moving_names(["satellites.kept.raw"]) == ["old/satellites.csv", "satellites.log"]
}

test "a file with the ending of any indexed download is never a companion" {
  for name in ["a.raw", "far/kept.bin", "far/dot.", "far/.txt"] { put_download(name) }
  put_download("far/unsound.dat", "unlisted")
  put(["a.2.raw", "a.bin", "a.dat", "a.", "a.RAW", "a.raw.md5", "a.xraw", "a.txt"])
  put(["gone.log.index.csv", "a.log"])
  expect moving_names(["far/kept.bin"]) == ["a.RAW", "a.log", "a.raw.md5", "a.txt", "a.xraw"]
}

test "a companion of several downloads moves once, and only if they're all redundant" {
  for name in ["a.raw", "a.x.raw"] { put_download(name) }
  put(["a.log", "a.x.log"])
  expect moving_names() == ["a.log", "a.x.log"]
  expect moving_names(["a.x.raw"]) == ["a.log"]
  expect moving_names(["a.raw"]).is_empty()
}

test "a download that can't be checked holds its companions back" {
  put_download("a.raw")
  put_download("a.bin", "unlisted")
  put(["a.log"])
  if each(none, some("a.bin"), some("a.bin.index.csv")) is some(link) {
    io.remove("in/{link}")
    file_details.make_symlink("a.raw", "in/{link}")
  }

  expect moving_names().is_empty()
}

test "neither a folder that can't be read nor an index on its own holds a companion back" {
  put_download("a.raw")
  put(["a.log", "a.index.txt", "a.index.csv", "a.plots/snr.png"])
  file_details.chmod("in/a.plots", 0)
  expect moving_names() == ["a.index.txt", "a.log"]
}

// A slow model, in the README's words.
fn is_named_after(path: Str, download: Str) -> Bool {
  var folders = path.split('/').list(), download_folders = download.split('/').list()
  name = folders.pop() else panic("a split has a part")
  own_name = download_folders.pop() else panic("a split has a part")
  start = if own_name.bytes[1..].has('.') { own_name.cut_last('.').0 } else { own_name }
  folders == download_folders and name.starts_with("{start}.")
}

fn model_ending(path: Str) -> Str? {
  name = path.split('/').last() else panic("a split has a part")
  name[1..].cut_last('.').1
}

fn made_up_path(edit rng: random.Rng) -> Text {
  var path: Text = ["", "a.d/", "a.d/a.d/"][rng.below(3)]
  path.add(["a", "a", "A", "ab", ".a", "..a"][rng.below(6)])
  for _ in 0..rng.below(4) { path.add([".a", ".b", "."][rng.below(3)]) }

  // With only a few endings, the downloads would have them all.
  if rng.below(3) > 0 { path.add(".{rng.below(20)}") }
  path
}

test "among names that are much alike, the companions are those that a slow model finds" (
  seed: u32,
) {
  var rng = random.new(seed)
  var downloads = List<Text>(), staying = List<Text>(), others = List<Text>()
  for path in Set.of(List.filled_by(40, _ => made_up_path(edit rng))) {
    roll = rng.below(16)
    if roll < 5 {
      put_download(path, if roll == 0 { "unlisted" } else { "" })
      downloads.push(path)
      if roll < 2 { staying.push(path) }
    } else {
      put([path])
      others.push(path)
    }
  }

  expect moving_names(staying) == others.sorted().filter(path => {
    owners = downloads.filter(download => is_named_after(path, download))
    not owners.is_empty()
      and not owners.any(owner => staying.has(owner))
      and not downloads.any(download => model_ending(download) == model_ending(path))
  })
}
