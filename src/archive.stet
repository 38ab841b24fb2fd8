// Finds an archive's downloads, and reads their good frames.
import cores
import io
import sha256
import ./frames { Digest, Reception, Sighting }
import ./index
import ./satellites { Satellite }

pub const satellites_name = "satellites.csv"
pub const index_suffix = ".index.csv"

pub fn index_name(download: Str) -> Text { download + index_suffix }

// The stats are from before the files were read, so that a later change can be noticed.
pub data Download { name: Text, stat: io.Stat, index_stat: io.Stat }

// What isn't a download is a folder, or an index on its own.
pub data Problem { name: Text, reason: Text, is_download: Bool = true }

pub data Archive {
  // Only those that were read in full, in order of their names.
  downloads: List<Download> = [],
  receptions: List<Reception>,
  unindexed: List<io.Entry> = [],  // These are in order of their names too.
  problems: List<Problem> = [],
}

data GoodFrame { entry: index.Entry, digest: Digest }
type Reading = frames(Download, List<GoodFrame>) | unusable(Problem)

// The digest covers every byte of the frame, and no other.
spec fn is_digest_of(digest: Digest, entry: index.Entry, contents: [u8]) -> Bool {
  end = entry.offset + entry.length
  end <= contents.size and digest == sha256.sha256_of(contents[entry.offset..end])
}

fn digest_of(file: io.File, entry: index.Entry) -> Digest {
  claim every contents: List<u8> {
    if succeeds and io.holds(file.name, contents) { is_digest_of(result, entry, contents) }
  }

  bytes = file.read_exact(entry.offset, entry.length) else fail file.error(:changed)
  sha256.sha256(bytes)
}

fn read_download(folder: io.Folder, known: [Satellite], download: Download) -> Reading {
  claim never uses files except [files.read]

  // The frames are all those that were parsed from the download's own index, in that order, and
  // the index leaves no room for another.
  claim if result is :frames(whose, good) {
    whose == download and any index.parse(text, _, size) returned listing {
      good.map(frame => frame.entry) == listing.entries
        and size == download.stat.size
        and listing.is_complete(size)
        and any io.Folder.read_text(_, path, _) returned found {
          path == index_name(download.name) and found == text
        }
    }
  }

  claim every contents: List<u8> {
    if result is :frames(_, good) and io.holds(folder.name_of(download.name), contents) {
      every frame in good { is_digest_of(frame.digest, frame.entry, contents) }
    }
  }

  name = download.name
  text = folder.read_text(index_name(name)) catch e {
    return :unusable(Problem { name, reason: "its index can't be read: {e.reason}" })
  }

  listing = index.parse(text, known, download.stat.size) catch e {
    return :unusable(Problem { name, reason: "its index is unsound: {e}" })
  }

  good = {
    file = folder.open(name)
    listing.entries.map(entry => GoodFrame { entry, digest: digest_of(file, entry) })
  } catch e {
    return :unusable(Problem { name, reason: "it can't be read: {e.reason}" })
  }

  // This comes last, since any other reason is given first.
  if listing.first_omission(download.stat.size) is some(omitted) {
    bytes = "{omitted.length().with_noun("byte", "bytes")} at offset {omitted.offset}"
    return :unusable(Problem { name, reason: "its index is unsound: it leaves out {bytes}" })
  }

  :frames(download, good)
}

spec fn sightings_of(good: [GoodFrame], satellite: Int, file: Size) -> [Sighting] {
  good.filter(frame => frame.entry.satellite == satellite).map(frame => {
    Sighting { file, counter: frame.entry.counter, time: frame.entry.time, digest: frame.digest }
  })
}

fn Archive.add(edit self, take reading: Reading) {
  // A download that can't be checked is neither planned for, nor stands in for anything.
  claim if old reading is :unusable(problem) {
    identical(self, Archive { ..old self, problems: @problems })
      and @problems == old @problems + [problem]
  }

  // Each frame is credited to its own satellite and its own file.
  claim if old reading is :frames(download, good) {
    @downloads == old @downloads + [download]
      and @receptions.size == (old @receptions).size
      and every at, before in old @receptions {
        @receptions[at].satellite == before.satellite
          and @receptions[at].sightings
            == before.sightings + sightings_of(good, at, (old @downloads).size)
      }
  }

  match take reading {
    :unusable(problem) => @problems.push(problem)
    :frames(download, good) => {
      file = @downloads.size
      @downloads.push(download)
      for done, GoodFrame { entry, digest } in good {
        invariant every at, before in old @receptions {
          @receptions[at].satellite == before.satellite
            and @receptions[at].sightings == before.sightings + sightings_of(good[..done], at, file)
        }

        sighting = Sighting { file, counter: entry.counter, time: entry.time, digest }
        @receptions[entry.satellite].sightings.push(sighting)
      }
    }
  }
}

// Moving an index or satellites.csv as if it were a download would harm the files that stay.
pub fn can_be_download(name: Str) -> Bool {
  name != satellites_name and not name.ends_with(index_suffix)
}

// It isn't one of the downloads, an index or satellites.csv.
pub spec fn is_other_file(name: Str, downloads: [Download]) -> Bool {
  name != satellites_name
    and not name.ends_with(index_suffix)
    and every download in downloads { name != download.name }
}

// Pairs each download with its index, and notes the files that don't pair up.
fn Archive.find_downloads(edit self, folder: io.Folder) -> List<Download> {
  claim if succeeds {
    every file in @unindexed {
      (old @unindexed).has(file) or is_other_file(file.name, result)
    }
  }

  entries = folder.walk(
    "",
    _ => true,
    (name, e) => {
      reason = "the folder can't be read: {e.reason}"
      @problems.push(Problem { name, reason, is_download: false })
    },
  )

  files = entries.filter(entry => entry.stat.kind is not :folder).sorted_by(entry => entry.name[..])
  stats = Map.of(files, entry => (entry.name, entry.stat))
  var downloads = List<Download>()
  for entry in files {
    name = entry.name
    if name.strip_suffix(index_suffix) is some(download) {
      if not stats.has(download) or not can_be_download(download) {
        @problems.push(Problem { name, reason: "its download is missing", is_download: false })
      }
    } else if can_be_download(name) {
      match stats.get(index_name(name)) {
        none => @unindexed.push(entry)
        some(index_stat) if entry.stat.kind is :file and index_stat.kind is :file =>
          downloads.push(Download { name, stat: entry.stat, index_stat })
        some(_) => @problems.push(Problem { name, reason: "it or its index isn't a regular file" })
      }
    }
  }

  downloads
}

pub fn scan(folder: io.Folder, known: [Satellite]) -> Archive {
  claim if succeeds {
    every file in result.unindexed { is_other_file(file.name, result.downloads) }
  }

  var archive = Archive { receptions: known.map(satellite => Reception { satellite }) }
  downloads = archive.find_downloads(folder)
  cores.fold(
    downloads,
    :in_order,
    archive,
    download => read_download(folder, known, download),
    (edit so_far, take reading) => so_far.add(reading),
  )
}
