// Writes downloads into a scene's archive. A download is described as a list of its parts.
import time
import server/scenarios { write_file }

pub const index_header = "satellite,counter,time,status,offset,length\n"

// Some bytes of a download. If they have a row in its index, `cells` is that up to the offset.
pub data Part { bytes: Text, cells: Text? }

// Its bytes are its satellite and counter, as in "A007". Times count from the start of 1970.
pub fn good(counter: Int, heard: Duration, satellite: Str = "A") -> Part {
  Part {
    bytes: "{satellite}{counter.zero_pad(3)}",
    cells: "{satellite},{counter},{time.format(Moment.epoch() + heard)},good",
  }
}

// Its row would pass for a good frame's, but for the status.
pub fn damaged(counter: Int, heard: Duration) -> Part {
  Part { bytes: "????", cells: "A,{counter},{time.format(Moment.epoch() + heard)},damaged" }
}

// Its row is a damaged one, with no satellite, counter or time.
pub fn junk(bytes: Str) -> Part { Part { bytes, cells: ",,,damaged" } }

pub fn unlisted(bytes: Str) -> Part { Part { bytes, cells: none } }

pub fn Part.with_bytes(self, bytes: Str) -> Part { Part { ..self, bytes } }

// Good frames, each given as its counter and its time.
pub fn timed(frames: [(Int, Duration)], satellite: Str = "A") -> List<Part> {
  frames.map(((counter, heard)) => good(counter, heard, satellite))
}

// Good frames from a counter that goes up each second, and was 0 at `zero`.
pub fn in_step(counters: [Int], zero: Duration = 0s) -> List<Part> {
  counters.map(counter => good(counter, zero + Duration.from_seconds(counter)))
}

pub fn write_download(name: Str, parts: [Part]) {
  var bytes = "", index: Text = index_header
  for part in parts {
    if part.cells is some(cells) { index.add("{cells},{bytes.size},{part.bytes.size}\n") }
    bytes.add(part.bytes)
  }

  write_file("in/{name}", bytes)
  write_file("in/{name}.index.csv", index)
}

// north/1 and west/2 are redundant. Nobody received counter 4 intact.
pub fn write_overlapping_passes() {
  write_download("east/1", timed([(253, 0s), (254, 1s), (255, 2s), (0, 3s)]) + [damaged(1, 4s)])
  write_download("north/1", timed([(254, 2s), (255, 3s), (0, 4s), (1, 5s)]))
  write_download("west/1", [good(1, 3s), good(2, 4s), good(3, 5s), damaged(4, 6s), good(5, 7s)])
  write_download("west/2", [damaged(9, 12s), damaged(10, 13s)])
}
