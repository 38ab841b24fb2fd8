import file_details
import system { FakeDisk }

with Fs, Disk, FileInfo, FileControl = FakeDisk.new()

fn put_download(name: Str) -> Download {
  for each in [name, index_name(name)] { Fs.write_file("in/{each}", "old") }
  found_download(name)
}

fn found_download(name: Str) -> Download {
  stat = io.stat("in/{name}") else panic("it was just written")
  index_stat = io.stat("in/{index_name(name)}") else panic("it was just written")
  Download { name, stat, index_stat }
}

test "nothing moves if a download or an index has changed since it was read" {
  downloads = [put_download("extra"), put_download("keeper")]
  io.save("in/{each("extra", "extra.index.csv", "keeper", "keeper.index.csv")}", "newer")

  source = io.Folder.open_to_edit("in")
  destination = io.Folder.open_or_create("out")
  expect move_extras(source, destination, downloads, Plan {
    kept: [false, true],
    surveys: [],
  }) fails Stopped { cause: io.Error { reason: :changed, .. }, moved: 0 }

  expect destination.list_names().is_empty()
}

test "a change is noticed by a file's time or its identity, even if its size is the same" {
  download = put_download("1")
  path: Path = "in/{each("1", "1.index.csv")}"
  var modified = copy download.stat.modified
  if each(true, false) { io.save(path, "new") } else { modified.seconds += 1 }
  file_details.set_times(path, modified, modified)

  source = io.Folder.open_to_edit("in")
  expect check_unchanged(source, download) fails io.Error { reason: :changed, .. }
}

test "a keeper that has only just arrived survives a power cut after the moves" {
  extra = put_download("extra")
  for name in ["keeper", "keeper.index.csv"] { io.save("in/{name}", "new", durable: false) }
  io.sync("in")

  source = io.Folder.open_to_edit("in")
  plan = Plan { kept: [false, true], surveys: [] }
  destination = io.Folder.open_or_create("out")
  expect move_extras(source, destination, [extra, found_download("keeper")], plan) == 1

  Disk.restart(each(0..10))
  expect not io.exists("in/extra")
  expect io.read_text("in/keeper") == "new" and io.read_text("in/keeper.index.csv") == "new"
}

// The claims share this with the code, so they wouldn't notice a slip in it.
test parent {
  "1"           => ""
  "east/1"      => "east"
  "east/2027/1" => "east/2027"
}

fn move_name(name: Str, into: Path) {
  move_file(io.Folder.open_to_edit("in"), io.Folder.open_to_edit(into), name)
}

// The fake disk can't mount a folder twice, but opening it twice looks the same.
test "a file's only name isn't removed when it's seen through both folders" {
  name = each("only", "east/only")
  Fs.write_file("in/{name}", "precious")
  expect move_name(name, into: "in") fails io.Error { reason: :exists, .. }
  expect Fs.files.keys() == ["in/{name}"]
}

test "a file that has both names loses just the one in the archive" {
  Fs.write_file("in/east/1", "precious")
  io.make_folders("out/east")
  file_details.make_hard_link("in/east/1", "out/east/1")
  move_name("east/1", into: "out")
  expect not io.exists("in/east/1") and io.read_text("out/east/1") == "precious"
}

test "neither an exact copy nor a symbolic link passes for the file's second name" {
  Fs.write_file("in/1", "precious")
  io.make_folders("out")
  if each(true, false) {
    Fs.write_file("out/1", "precious")
  } else {
    file_details.make_symlink("../in/1", "out/1")
  }

  expect move_name("1", into: "out") fails io.Error { reason: :exists, .. }
  expect io.read_text("in/1") == "precious"
}

test "a file that only looks like a moved download's index stays" {
  for name in ["1.index.csv", "satellites.csv", "folder"] {
    Fs.write_file("in/{index_name(name)}", "")
  }

  file_details.make_symlink("folder.index.csv", "in/link.index.csv")
  for name in ["1.index.csv", "satellites.csv", "folder/1", "link"] {
    Fs.write_file("out/{name}", "")
  }

  source = io.Folder.open_to_edit("in")
  expect finish_interrupted(source, io.Folder.open_to_edit("out")) == 0
  expect source.list_names().size == 4
}

test "nor does one that would be the index of . or .. get in the way" {
  Fs.write_file("in/{each("..index.csv", "east/...index.csv")}", "")
  expect finish_interrupted(io.Folder.open_to_edit("in"), io.Folder.open_or_create("out")) == 0
}
