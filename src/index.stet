// Reads a download's index, and checks it against the download's size.
import csv
import time
import ./satellites { Counter, Satellite }

pub type Length = Size where it > 0

// A frame that arrived intact. `satellite` is a position in the list of satellites.
pub data Entry { satellite: Size, counter: Counter, time: Moment, offset: Size, length: Length }

type Status = good | damaged

// The cells stay as text, since those of a damaged frame may hold anything.
data Row { satellite: Text, counter: Text, time: Text, status: Status, offset: Text, length: Text }

Row is csv.Csv

pub table Mistake   | message: Str {
  unknown_satellite | "the satellite isn't in satellites.csv"
  bad_counter       | "the counter has to be a whole number below the satellite's wraps_at"
  bad_time          | "the time has to look like 2027-01-07T12:00:00.250Z"
  bad_place         | "offset and length have to be whole numbers, and length can't be 0"
  past_end          | "the frame runs past the end of the download"
  hidden_rows       | "a quoted cell takes in lines that may be good frames' rows"
}

pub type BadIndex = bad_row(line: Int, Mistake) | stops_short(unlisted_bytes: Int)

pub BadIndex is Shown {
  fn text(self) -> Text {
    match self {
      :bad_row(line, mistake) => "line {line}: {mistake.message}"
      :stops_short(bytes) => "it leaves out the download's last {bytes.with_noun("byte", "bytes")}"
    }
  }
}

fn whole_number(cell: Str) -> Size? { Size.of(try cell.parse_digits(10)) }

// Returns the offset just past a damaged row's bytes, unless its cells look garbled. A download may
// end partway through a frame, so a row that's no longer than a frame can run past its end.
fn Row.believable_end(self, download_size: Size, longest_frame: Size) -> Int? {
  offset = try whole_number(@offset)
  length = try whole_number(@length)
  is_partial_frame = offset < download_size and length <= longest_frame
  if offset + length <= download_size or is_partial_frame { offset + length } else { none }
}

fn Row.entry(self, known: [Satellite], download_size: Int) -> Entry {
  satellite = known.find_where(each => each.name == @satellite) else fail Mistake.unknown_satellite
  counter = whole_number(@counter) else fail Mistake.bad_counter
  if counter >= known[satellite].wraps_at { fail Mistake.bad_counter }
  heard_at = time.parse(@time) else fail Mistake.bad_time
  offset = whole_number(@offset) else fail Mistake.bad_place
  length = whole_number(@length) else fail Mistake.bad_place
  if length == 0 { fail Mistake.bad_place }
  if offset + length > download_size { fail Mistake.past_end }
  Entry { satellite, counter, time: heard_at, offset, length }
}

// All that's between two stray quotes reads as one cell, even if it's other rows.
fn check_no_rows_hidden(cells: [Text], line: Int) {
  if cells.any(cell => cell.has('\n') and cell.contains(Status.good.name)) {
    fail BadIndex.bad_row(line, :hidden_rows)
  }
}

// Returns the good frames, in the index's order.
pub fn parse(text: Str, known: [Satellite], download_size: Size) -> List<Entry> {
  claim if succeeds {
    every entry in result {
      entry.satellite < known.size
        and entry.counter < known[entry.satellite].wraps_at
        and entry.offset + entry.length <= download_size
    }
  }

  var entries = List<Entry>(), reader = csv.named_reader(text, ',')
  var good_end = 0, trailer_end = 0, longest_frame: Size = 0
  check_no_rows_hidden(reader.names, line: 1)
  while reader.next() {
    check_no_rows_hidden(reader.row, reader.line)
    row = reader.decode<Row>()
    if row.status is :damaged {
      end = row.believable_end(download_size, longest_frame) else continue
      trailer_end = max(trailer_end, end)
      continue
    }

    entry = row.entry(known, download_size) catch e { fail BadIndex.bad_row(reader.line, e) }
    entries.push(entry)
    good_end = max(good_end, entry.offset + entry.length)
    longest_frame = max(longest_frame, entry.length)
    trailer_end = 0  // Whatever the damaged rows so far said, they weren't the download's last.
  }

  // An index that was cut short would make a download look redundant when it isn't.
  listed_bytes = max(good_end, trailer_end)
  if listed_bytes < download_size { fail BadIndex.stops_short(download_size - listed_bytes) }
  entries
}
