// What the operator knows about each satellite's frame counter, as given in satellites.csv.
import csv
import time

// The widest counter in the CCSDS standards has 56 bits.
pub type CounterSize = Int where 2 <= it <= 1 << 56, "has to be from 2 to 2^56"
pub type Counter = Int where 0 <= it < 1 << 56
pub type Nanoseconds = Int where it > 0
pub type Tolerance = Duration where it >= 1ms

// Whether frames come at every interval, or may be any longer apart.
pub type Pace = steady | varying

pub data Satellite {
  name: Text,
  // The counter runs from 0 to one less than this, and then starts at 0 again.
  wraps_at: CounterSize,
  // The time from one frame to the next, or the shortest such time if the pace varies.
  frame_interval: Nanoseconds,
  // The most by which two stations' times for one frame can differ.
  tolerance: Tolerance,
  pace: Pace = :steady,
}

data Row {
  satellite: Text,
  wraps_at: CounterSize,
  frame_interval: time.NanoDuration,
  time_tolerance: time.NanoDuration,
  pace: Pace?,
}

Row is csv.Csv

pub table Mistake | message: Str {
  no_name         | "the satellite has no name"
  repeated_name   | "the satellite is listed twice"
  bad_interval    | "frame_interval has to be more than 0"
  tight_tolerance | "time_tolerance has to be at least 1ms"
  loose_tolerance | "the counter has to take more than 4 times time_tolerance to wrap"
}

pub data BadRow { line: Int, mistake: Mistake }

pub BadRow is Shown {
  fn text(self) -> Text { "line {@line}: {@mistake.message}" }
}

pub fn nanoseconds(duration: Duration) -> i128 { i128(duration.micros()) * 1000 }

// The nanoseconds that the counter takes to come back to the same value.
pub fn Satellite.lap_time(self) -> i128 { i128(@wraps_at) * @frame_interval }

fn Row.satellite_at(self, line: Int) -> Satellite {
  if @satellite.is_blank() { fail BadRow { line, mistake: :no_name } }
  frame_interval = Nanoseconds.of(@frame_interval.ns)
    else fail BadRow { line, mistake: :bad_interval }
  tolerance = Tolerance.of(@time_tolerance.duration())
    else fail BadRow { line, mistake: :tight_tolerance }
  satellite = Satellite {
    name: @satellite,
    wraps_at: @wraps_at,
    frame_interval,
    tolerance,
    pace: @pace else :steady,
  }

  // With rougher times, one lap of the counter couldn't be told from the next.
  if satellite.lap_time() <= 4 * nanoseconds(tolerance) {
    fail BadRow { line, mistake: :loose_tolerance }
  }

  satellite
}

pub fn parse(text: Str) -> List<Satellite> {
  var satellites = List<Satellite>(), reader = csv.named_reader(text, ',')
  while reader.next() {
    row = reader.decode<Row>(csv.RecordOptions { allow_missing: ["pace"] })
    satellite = row.satellite_at(reader.line)
    if satellites.any(earlier => earlier.name == satellite.name) {
      fail BadRow { line: reader.line, mistake: :repeated_name }
    }

    satellites.push(satellite)
  }

  satellites
}
