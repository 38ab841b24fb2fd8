// Finds the restarts that the rough times can't keep apart.
//
// Usually a restart moves the counter a long way, so that frames with one counter value are far
// apart in time. After one that moves it only a little, such as the second of two quick reboots,
// a frame from before and one from after can pass for copies of each other.
import ./counter
import ./frames { Reception, Sighting }
import ./satellites { Satellite, nanoseconds }

// Two frames can pass for each other if they were sent within two tolerances, since either time may
// be out. Measuring that by a rough time adds a third.
const reach = 3

// A period whose frames may be from either side of a restart, and the files that have any of them.
pub data Unclear { from: Moment, to: Moment, files: List<Size> = [] }

// Whether two frames that one station received in a row show such a restart.
fn is_unclear(satellite: Satellite, first: Sighting, second: Sighting) -> Bool {
  step = counter.step(satellite, first, second)
  is_ordinary = step.frames > 0 and step.is_on_time(satellite)
  not is_ordinary and step.slip <= reach * nanoseconds(satellite.tolerance)
}

fn merged(take periods: List<Unclear>) -> List<Unclear> {
  periods.sort_by(period => period.from)
  var apart = List<Unclear>()
  for period in take periods {
    if edit apart.last() is some(last) and period.from <= last.to {
      last.to = max(last.to, period.to)
    } else {
      apart.push(period)
    }
  }

  apart
}

// The periods are in order of time, and don't overlap.
pub fn find_unclear(reception: Reception) -> List<Unclear> {
  Reception { satellite, sightings } = reception
  margin = satellite.tolerance * reach
  var periods = List<Unclear>()
  for at in 1..sightings.size {
    first = sightings[at - 1]
    second = sightings[at]
    if first.file == second.file and is_unclear(satellite, first, second) {
      from = min(first.time, second.time) - margin
      periods.push(Unclear { from, to: max(first.time, second.time) + margin })
    }
  }

  periods = merged(periods)
  for sighting in sightings {
    at = periods.partition_point(period => period.to < sighting.time)
    edit period = periods.get(at) else continue
    if period.from <= sighting.time and period.files.last() != sighting.file {
      period.files.push(sighting.file)
    }
  }

  periods
}
