// Two frames are *twins* if they may be one frame by two clocks, at times too far apart for copies.
import ../frames { Frame }
import ../satellites { Satellite }

// If any two of their frames are in step, two stations' times for one frame are at most this many
// tolerances apart: one for that step, and one for each station's rough times.
const reach = 3

pub fn are_twins(satellite: Satellite, earlier: Frame, later: Frame) -> Bool {
  earlier.stamp().counter == later.stamp().counter
    and later.time() - earlier.time() <= satellite.tolerance * reach
}

// The frames are in order of counter and then of time, so twins are side by side.
pub fn of(satellite: Satellite, all: [Frame], at: Size) -> List<Size> {
  var found = List<Size>()
  for other in reverse 0..at {
    if not are_twins(satellite, all[other], all[at]) { break }
    found.push(other)
  }

  for other in at + 1..all.size {
    if not are_twins(satellite, all[at], all[other]) { break }
    found.push(other)
  }

  found
}
