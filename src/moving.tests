import system { FakeDisk }

with Fs, Disk, FileInfo, FileControl = FakeDisk.new()

fn put_download(name: Str) -> Download {
  for each in [name, index_name(name)] { Fs.write_file("in/{each}", "old") }
  stat = io.stat("in/{name}") else panic("it was just written")
  index_stat = io.stat("in/{index_name(name)}") else panic("it was just written")
  Download { name, stat, index_stat }
}

test "nothing moves if a download or an index has changed since it was read" {
  downloads = [put_download("extra"), put_download("keeper")]
  io.save("in/{each("extra", "extra.index.csv", "keeper", "keeper.index.csv")}", "newer")

  source = io.Folder.open_to_edit("in")
  destination = io.Folder.open_or_create("out")
  expect move_extras(source, destination, downloads, Plan {
    kept: [false, true],
    surveys: [],
  }) fails Stopped { cause: io.Error { reason: :changed, .. }, moved: 0 }

  expect destination.list_names().is_empty()
}
