import file_details
import random
import system { FakeDisk }

with Fs, Disk, FileInfo, FileControl = FakeDisk.new()

const header = "satellite,counter,time,status,offset,length\n"

const known: List<Satellite> = [
  Satellite { name: "A", wraps_at: 256, frame_interval: 1_000_000_000, tolerance: 2s },
  Satellite { name: "B", wraps_at: 256, frame_interval: 1_000_000_000, tolerance: 2s },
]

const one_frame = header + "A,7,1970-01-01T00:00:00Z,good,0,3\n"

fn put(name: Str, contents: Str) { Fs.write_file("in/{name}", contents) }

fn scanned() -> Archive { scan(io.Folder.open_to_read("in"), known) }

fn sighting(file: Size, counter: u8, contents: Str) -> Sighting {
  Sighting { file, counter, time: Moment.epoch(), digest: sha256.sha256(contents) }
}

test "frames are read from downloads at any depth, and sorted by satellite" {
  put("satellites.csv", "")
  put("notes.txt", "")
  put("west/2", "one")
  put("west/2.index.csv", one_frame)
  put("1", "uno--two")
  put("1.index.csv", one_frame + "B,9,1970-01-01T00:00:00Z,good,5,3\n")

  archive = scanned()
  expect archive.downloads.map(download => download.name) == ["1", "west/2"]
  expect archive.receptions[0].sightings == [sighting(0, 7, "uno"), sighting(1, 7, "one")]
  expect archive.receptions[1].sightings == [sighting(0, 9, "two")]
  expect archive.unindexed.map(file => file.name) == ["notes.txt"] and archive.problems.is_empty()
}

test "a frame's digest covers all of its bytes, and none of the station's" {
  frame = "x".repeat(each(0, 256, 1114, 4096, 65_536, 1 << 20)) + "!"
  put("1", "head{frame}tail")
  put(
    "1.index.csv",
    header + """
      ,,,damaged,0,4
      A,7,1970-01-01T00:00:00Z,good,4,{frame.size}
      ,,,damaged,{4 + frame.size},4
      """,
  )
  expect scanned().receptions[0].sightings == [sighting(0, 7, frame)]
}

test "a download that can't be checked contributes no frames" {
  for name in ["cut", "denied", "gone", "link", "long"] { put("{name}.index.csv", one_frame) }
  put("cut", "on")
  put("denied", "one")
  put("long", "onetwo")
  file_details.make_symlink("denied", "in/link")
  file_details.chmod("in/denied", 0)

  archive = scanned()
  expect archive.downloads.is_empty() and archive.receptions[0].sightings.is_empty()
  expect archive.problems.map(problem => "{problem.name}: {problem.reason}") == [
    "gone.index.csv: its download is missing",
    "link: it or its index isn't a regular file",
    "cut: its index is unsound: line 2: the frame runs past the end of the download",
    "denied: it can't be read: access is denied",
    "long: its index is unsound: it leaves out the download's last 3 bytes",
  ]
}

test "a download that can't be read says so, even if its index has lost rows too" {
  put("1", "onetwo")
  put("1.index.csv", header + "A,7,1970-01-01T00:00:00Z,good,3,3")
  file_details.chmod("in/1", 0)
  expect scanned().problems == [Problem { name: "1", reason: "it can't be read: access is denied" }]
}

test "an index that's a link isn't followed" {
  put("1", "one")
  put("rows", one_frame)
  file_details.make_symlink("rows", "in/1.index.csv")
  expect scanned().problems
    == [Problem { name: "1", reason: "it or its index isn't a regular file" }]
}

test "a download that shrinks after it was found contributes no frames" {
  put("1", "one")
  put("1.index.csv", one_frame)
  download = scanned().downloads[0]
  put("1", "on")
  expect read_download(io.Folder.open_to_read("in"), known, download) is :unusable(_)
}

test "an index or satellites.csv is never taken for a download" {
  for name in ["satellites.csv", "satellites.csv.index.csv", "satellites.csv.index.csv.index.csv"] {
    put(name, if name == "satellites.csv" { "one" } else { one_frame })
  }

  expect scanned().downloads.is_empty() and scanned().problems.size == 2
}

data MadeUpRow { is_good: Bool, offset: Int, length: Int }

// Rows that overlap and come in any order. A damaged one may be empty, or run past the end.
fn made_up_rows(edit rng: random.Rng, size: Int) -> List<MadeUpRow> {
  List.filled_by(1 + rng.below(6), _ => {
    is_good = rng.below(2) == 0
    length = if is_good { 2 + rng.below(3) } else { rng.below(6) }
    last_offset = if is_good { size - length } else { size }
    MadeUpRow { is_good, offset: min(rng.below(size + 1), last_offset), length }
  })
}

// A slow model of what those rows leave out, which looks at a byte at a time.
fn left_out(rows: [MadeUpRow], size: Int) -> Text? {
  lengths = rows.filter(row => row.is_good).map(row => row.length)
  var is_listed = List.filled(size, false), reached = 0
  for at, row in rows {
    end = row.offset + row.length
    is_trailer = rows[at..].all(later => not later.is_good)
    is_partial_frame = is_trailer and row.offset < size and lengths.any(each => each >= row.length)
    if end > size and not is_partial_frame { continue }
    for byte in row.offset..min(end, size) { is_listed[byte] = true }
    if row.is_good or is_trailer { reached = max(reached, end) }
  }

  if reached < size {
    return "the download's last {(size - reached).with_noun("byte", "bytes")}"
  }

  for offset in 0..size {
    length = is_listed[offset..].find(true) else (size - offset)
    if length > 0 and (lengths.is_empty() or lengths.any(each => each <= length)) {
      return "{length.with_noun("byte", "bytes")} at offset {offset}"
    }
  }

  none
}

test "a download is left alone just when its index leaves room for another frame" (seed: u32) {
  var rng = random.new(seed), expected = List<Problem>()
  for name in 10..30 {
    size = 4 + rng.below(10)
    rows = made_up_rows(edit rng, size)
    lines = rows.map(row => {
      "A,7,1970-01-01T00:00:00Z,{if row.is_good { "good" } else { "damaged" }},{row.offset},{row.length}"
    })

    put("{name}", "x".repeat(size))
    put("{name}.index.csv", header + lines.join("\n"))
    if left_out(rows, size) is some(what) {
      expected.push(Problem {
        name: "{name}",
        reason: "its index is unsound: it leaves out {what}",
      })
    }
  }

  archive = scanned()
  expect archive.problems == expected and archive.downloads.size == 20 - expected.size
}
