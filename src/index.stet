// Reads a download's index, and checks it against the download's size.
import csv
import time
import ./satellites { Counter, Satellite }

pub type Length = Size where it > 0

// A frame that arrived intact. `satellite` is a position in the list of satellites.
pub data Entry { satellite: Size, counter: Counter, time: Moment, offset: Size, length: Length }

type Status = good | damaged

// The cells stay as text, since those of a damaged frame may hold anything.
data Row { satellite: Text, counter: Text, time: Text, status: Status, offset: Text, length: Text }

Row is csv.Csv

pub table Mistake   | message: Str {
  unknown_satellite | "the satellite isn't in satellites.csv"
  bad_counter       | "the counter has to be a whole number below the satellite's wraps_at"
  bad_time          | "the time has to look like 2027-01-07T12:00:00.250Z"
  bad_place         | "offset and length have to be whole numbers, and length can't be 0"
  past_end          | "the frame runs past the end of the download"
}

pub type BadIndex = bad_row(line: Int, Mistake) | stops_short(unlisted_bytes: Int)

pub BadIndex is Shown {
  fn text(self) -> Text {
    match self {
      :bad_row(line, mistake) => "line {line}: {mistake.message}"
      :stops_short(bytes) => "it leaves out the download's last {bytes.with_noun("byte", "bytes")}"
    }
  }
}

fn whole_number(cell: Str) -> Size? { Size.of(try cell.parse_digits(10)) }

// Returns the offset just past the row's frame.
fn Row.end(self) -> Int? { (try whole_number(@offset)) + (try whole_number(@length)) }

fn Row.entry(self, known: [Satellite], download_size: Int) -> Entry {
  satellite = known.find_where(each => each.name == @satellite) else fail Mistake.unknown_satellite
  counter = whole_number(@counter) else fail Mistake.bad_counter
  if counter >= known[satellite].wraps_at { fail Mistake.bad_counter }
  heard_at = time.parse(@time) else fail Mistake.bad_time
  offset = whole_number(@offset) else fail Mistake.bad_place
  length = whole_number(@length) else fail Mistake.bad_place
  if length == 0 { fail Mistake.bad_place }
  if offset + length > download_size { fail Mistake.past_end }
  Entry { satellite, counter, time: heard_at, offset, length }
}

// Returns the good frames, in the index's order.
pub fn parse(text: Str, known: [Satellite], download_size: Size) -> List<Entry> {
  var entries = List<Entry>(), listed_bytes = 0, reader = csv.named_reader(text, ',')
  while reader.next() {
    row = reader.decode<Row>()
    if row.end() is some(end) { listed_bytes = max(listed_bytes, end) }
    if row.status is :damaged { continue }
    entry = row.entry(known, download_size) catch e { fail BadIndex.bad_row(reader.line, e) }
    entries.push(entry)
  }

  // An index that was cut short would make a download look redundant when it isn't.
  if listed_bytes < download_size { fail BadIndex.stops_short(download_size - listed_bytes) }
  entries
}
