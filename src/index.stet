// Reads a download's index, and checks it against the download's size.
import csv
import time
import ./satellites { Counter, Satellite }
import ./stretches { Stretch }

pub type Length = Size where it > 0

// A frame that arrived intact. `satellite` is a position in the list of satellites.
pub data Entry { satellite: Size, counter: Counter, time: Moment, offset: Size, length: Length }

// An index's good frames, in its order, and the bytes that its damaged rows are believed to cover.
pub data Listing { entries: List<Entry>, damaged: List<Stretch> }

type Status = good | damaged

// The cells stay as text, since those of a damaged frame may hold anything.
data Row { satellite: Text, counter: Text, time: Text, status: Status, offset: Text, length: Text }

Row is csv.Csv

pub table Mistake   | message: Str {
  unknown_satellite | "the satellite isn't in satellites.csv"
  bad_counter       | "the counter has to be a whole number below the satellite's wraps_at"
  bad_time          | "the time has to look like 2027-01-07T12:00:00.250Z"
  bad_place         | "offset and length have to be whole numbers, and length can't be 0"
  past_end          | "the frame runs past the end of the download"
  hidden_rows       | "a quoted cell takes in lines that may be good frames' rows"
}

pub type BadIndex = bad_row(line: Int, Mistake) | stops_short(unlisted_bytes: Int)

pub BadIndex is Shown {
  fn text(self) -> Text {
    match self {
      :bad_row(line, mistake) => "line {line}: {mistake.message}"
      :stops_short(bytes) => "it leaves out the download's last {bytes.with_noun("byte", "bytes")}"
    }
  }
}

fn whole_number(cell: Str) -> Size? { Size.of(try cell.parse_digits(10)) }

// Where a damaged row says that its bytes are. It may be empty, or run past the download's end.
data Place { offset: Size, end: Int }

// Returns none if a damaged row's cells look garbled. A download may end partway through a frame,
// so a row that's no longer than a frame can run past its end.
fn Row.believable_place(self, download_size: Size, longest_frame: Size) -> Place? {
  offset = try whole_number(@offset)
  length = try whole_number(@length)
  end = offset + length
  is_partial_frame = offset < download_size and length <= longest_frame
  if end <= download_size or is_partial_frame { Place { offset, end } } else { none }
}

fn Row.entry(self, known: [Satellite], download_size: Int) -> Entry {
  satellite = known.find_where(each => each.name == @satellite) else fail Mistake.unknown_satellite
  counter = whole_number(@counter) else fail Mistake.bad_counter
  if counter >= known[satellite].wraps_at { fail Mistake.bad_counter }
  heard_at = time.parse(@time) else fail Mistake.bad_time
  offset = whole_number(@offset) else fail Mistake.bad_place
  length = whole_number(@length) else fail Mistake.bad_place
  if length == 0 { fail Mistake.bad_place }
  if offset + length > download_size { fail Mistake.past_end }
  Entry { satellite, counter, time: heard_at, offset, length }
}

// All that's between two stray quotes reads as one cell, even if it's other rows.
fn check_no_rows_hidden(cells: [Text], line: Int) {
  if cells.any(cell => cell.has('\n') and cell.contains(Status.good.name)) {
    fail BadIndex.bad_row(line, :hidden_rows)
  }
}

pub fn parse(text: Str, known: [Satellite], download_size: Size) -> Listing {
  claim if succeeds {
    every entry in result.entries {
      entry.satellite < known.size
        and entry.counter < known[entry.satellite].wraps_at
        and entry.offset + entry.length <= download_size
    }
  }

  var entries = List<Entry>(), reader = csv.named_reader(text, ',')
  var damaged = List<Stretch>(), partial_frames = List<Stretch>()
  var good_end = 0, trailer_end = 0, longest_frame: Size = 0
  check_no_rows_hidden(reader.names, line: 1)
  while reader.next() {
    check_no_rows_hidden(reader.row, reader.line)
    row = reader.decode<Row>()
    if row.status is :damaged {
      Place { offset, end } = row.believable_place(download_size, longest_frame) else continue
      if end > download_size {
        partial_frames.push(Stretch { offset, end: download_size })
      } else if offset < end {
        damaged.push(Stretch { offset, end })
      }

      trailer_end = max(trailer_end, end)
      continue
    }

    entry = row.entry(known, download_size) catch e { fail BadIndex.bad_row(reader.line, e) }
    entries.push(entry)
    good_end = max(good_end, entry.offset + entry.length)
    longest_frame = max(longest_frame, entry.length)

    // Whatever the damaged rows so far said, they weren't the download's last.
    trailer_end = 0
    partial_frames.clear()
  }

  // An index that was cut short would make a download look redundant when it isn't.
  listed_bytes = max(good_end, trailer_end)
  if listed_bytes < download_size { fail BadIndex.stops_short(download_size - listed_bytes) }
  Listing { entries, damaged: damaged + partial_frames }
}

// The download could hold a frame of this length that no row touches.
pub spec fn Listing.leaves_room(self, length: Int, download_size: Int) -> Bool {
  any offset: Size {
    offset + length <= download_size
      and stretches.is_unlisted(offset, offset + length, @damaged)
      and every entry in @entries {
        entry.offset + entry.length <= offset or offset + length <= entry.offset
      }
  }
}

// There's no room for a frame as long as any good one. With no good frame, every byte is listed.
pub spec fn Listing.is_complete(self, download_size: Int) -> Bool {
  (every entry in @entries { not @leaves_room(entry.length, download_size) })
    and if @entries.is_empty() { not @leaves_room(1, download_size) }
}

// The first unlisted stretch that's too long to pass for a station's header. It may hold good
// frames whose rows were lost.
pub fn Listing.first_omission(self, download_size: Size) -> Stretch? {
  require every entry in @entries { entry.offset + entry.length <= download_size }
  require every stretch in @damaged { stretch.end <= download_size }
  claim (result is none) == @is_complete(download_size)

  good = @entries.map(entry => Stretch { offset: entry.offset, end: entry.offset + entry.length })
  shortest_frame = @entries.min_by(entry => entry.length)?.length else 1
  stretches.first_unlisted(good + @damaged, download_size, min_length: shortest_frame)
}
