import file_details
import system { FakeDisk }

with Fs, Disk, FileInfo, FileControl = FakeDisk.new()

fn put_download(name: Str) -> Download {
  for each in [name, index_name(name)] { Fs.write_file("in/{each}", "old") }
  found_download(name)
}

fn stat_of(name: Str) -> io.Stat {
  io.Folder.open_to_read("in").stat(name) else panic("it was just written")
}

fn found_download(name: Str) -> Download {
  Download { name, stat: stat_of(name), index_stat: stat_of(index_name(name)) }
}

fn put_companion(name: Str) -> io.Entry {
  Fs.write_file("in/{name}", "log")
  io.Entry { name, stat: stat_of(name) }
}

test "nothing moves if a download, an index or a companion has changed since it was read" {
  downloads = [put_download("extra"), put_download("keeper")]
  companions = [put_companion("extra.log"), put_companion("extra.png")]
  changed = each("extra", "extra.index.csv", "extra.png", "keeper", "keeper.index.csv")
  io.save("in/{changed}", "newer")

  source = io.Folder.open_to_edit("in")
  destination = io.Folder.open_or_create("out")
  plan = Plan { kept: [false, true], surveys: [] }
  expect move_extras(source, destination, downloads, plan, companions) fails Stopped {
    cause: io.Error { reason: :changed, .. },
    moved: Moved { downloads: 0, companions: 0 },
  }

  expect destination.list_names().is_empty()
}

test "companions move with their download, even one that can't be read or has both names" {
  extra = put_download("east/1")
  companions = [put_companion("east/1.log"), put_companion("east/1.png")]
  if each(true, false) {
    file_details.chmod("in/east/1.log", 0)
  } else {
    io.make_folders("out/east")
    file_details.make_hard_link("in/east/1.log", "out/east/1.log")
  }

  source = io.Folder.open_to_edit("in")
  destination = io.Folder.open_or_create("out")
  expect move_extras(source, destination, [extra], Plan { kept: [false], surveys: [] }, companions)
    == Moved { downloads: 1, companions: 2 }
  expect source.list_names("east").is_empty()
  expect destination.list_names("east") == ["1", "1.index.csv", "1.log", "1.png"]
}

test "a change is noticed by a file's time or its identity, even if its size is the same" {
  download = put_download("1")
  path: Path = "in/{each("1", "1.index.csv")}"
  var modified = copy download.stat.modified
  if each(true, false) { io.save(path, "new") } else { modified.seconds += 1 }
  file_details.set_times(path, modified, modified)

  source = io.Folder.open_to_edit("in")
  expect check_unchanged(source, download) fails io.Error { reason: :changed, .. }
}

test "a keeper that has only just arrived survives a power cut after the moves" {
  extra = put_download("extra")
  for name in ["keeper", "keeper.index.csv"] { io.save("in/{name}", "new", durable: false) }
  io.sync("in")

  source = io.Folder.open_to_edit("in")
  plan = Plan { kept: [false, true], surveys: [] }
  destination = io.Folder.open_or_create("out")
  expect move_extras(source, destination, [extra, found_download("keeper")], plan, [])
    == Moved { downloads: 1 }

  Disk.restart(each(0..10))
  expect not io.exists("in/extra")
  expect io.read_text("in/keeper") == "new" and io.read_text("in/keeper.index.csv") == "new"
}

// The claims share this with the code, so they wouldn't notice a slip in it.
test parent {
  "1"           => ""
  "east/1"      => "east"
  "east/2027/1" => "east/2027"
}

fn move_name(name: Str, into: Path) {
  move_file(io.Folder.open_to_edit("in"), io.Folder.open_to_edit(into), name)
}

// The fake disk can't mount a folder twice, but opening it twice looks the same.
test "a file's only name isn't removed when it's seen through both folders" {
  name = each("only", "east/only")
  Fs.write_file("in/{name}", "precious")
  expect move_name(name, into: "in") fails io.Error { reason: :exists, .. }
  expect Fs.files.keys() == ["in/{name}"]
}

test "a file that has both names loses just the one in the archive" {
  Fs.write_file("in/east/1", "precious")
  io.make_folders("out/east")
  file_details.make_hard_link("in/east/1", "out/east/1")
  move_name("east/1", into: "out")
  expect not io.exists("in/east/1") and io.read_text("out/east/1") == "precious"
}

test "neither an exact copy nor a symbolic link passes for the file's second name" {
  Fs.write_file("in/1", "precious")
  io.make_folders("out")
  if each(true, false) {
    Fs.write_file("out/1", "precious")
  } else {
    file_details.make_symlink("../in/1", "out/1")
  }

  expect move_name("1", into: "out") fails io.Error { reason: :exists, .. }
  expect io.read_text("in/1") == "precious"
}

test "a file that only looks like a moved download's index stays" {
  for name in ["1.index.csv", "satellites.csv", "folder"] {
    Fs.write_file("in/{index_name(name)}", "")
  }

  file_details.make_symlink("folder.index.csv", "in/link.index.csv")
  for name in ["1.index.csv", "satellites.csv", "folder/1", "link"] {
    Fs.write_file("out/{name}", "")
  }

  source = io.Folder.open_to_edit("in")
  expect finish_interrupted(source, io.Folder.open_to_edit("out")) == 0
  expect source.list_names().size == 4
}

test "a file that would be the index of . or .. doesn't get in the way of finishing a move" {
  Fs.write_file("in/{each("..index.csv", "east/...index.csv")}", "")
  expect finish_interrupted(io.Folder.open_to_edit("in"), io.Folder.open_or_create("out")) == 0
}
