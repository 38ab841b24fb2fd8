import system { FakeDisk }

with Fs, Disk, FileInfo, FileControl = FakeDisk.new()

test "an inner archive that appears too late to be locked is noticed" {
  Fs.write_file("in/a/b/satellites.csv", "")
  folder = io.Folder.open_to_edit("in")
  locks = lock_all(folder, shared: false)
  locks.check_complete(folder, archive.scan(folder, []))

  Fs.write_file("in/a/satellites.csv", "")
  expect locks.check_complete(folder, archive.scan(folder, [])) fails io.Error {
    reason: :changed,
    ..,
  }
}
