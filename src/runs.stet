// Lines a satellite's frames up into runs, from one restart to the next, and finds their gaps.
import ./counter
import ./frames { Frame, Sighting }
import ./satellites { Counter, Satellite, nanoseconds }

// Frames that no station received intact, between two that some station did.
pub data Gap { frames: i128, first: Counter, last: Counter, after: Moment, before: Moment }

pub data Run { first: Sighting, last: Sighting, wraps: i128, frames: Size, gaps: List<Gap> }

// A frame's unwrapped counter, and its position in the list of frames.
data Numbered { number: i128, frame: Size }

// The latest frame of a run that may still go on.
data Tip { run: Size, number: i128, sighting: Sighting }

// Runs overlap around a restart, or where a station's clock is wrong. Any more of them than this
// come from garbled counters, and trying them all would take quadratic time.
const max_tips = 16

// A run is over once it has fallen silent while another is heard. Otherwise a later restart could
// happen to fit it.
fn drop_ended(edit tips: List<Tip>, satellite: Satellite, now: Moment) {
  patience = satellite.frame_interval + nanoseconds(satellite.tolerance)
  tips.retain(tip => nanoseconds(now - tip.sighting.time) <= patience)
  if tips.size > max_tips and tips.find_min_by(tip => tip.sighting.time) is some(stalest) {
    _ = tips.remove(stalest)
  }
}

// Each frame is measured from the run's latest one, so that a clock's slow drift doesn't add up.
fn unwrap(satellite: Satellite, all: [Frame]) -> List<List<Numbered>> {
  var in_order = List.filled_by(all.size, frame => frame)
  in_order.sort_by_int(frame => all[frame].time().micros())
  var runs = List<List<Numbered>>(), tips = List<Tip>()
  for frame in in_order {
    sighting = all[frame].sightings[0]
    fitting = tips.find_last_where(tip => {
      counter.step(satellite, tip.sighting, sighting).is_on_time(satellite)
    })

    if fitting is some(at) {
      edit tip = tips[at]
      tip.number += counter.step(satellite, tip.sighting, sighting).frames
      tip.sighting = sighting
      runs[tip.run].push(Numbered { number: tip.number, frame })
    } else {
      tips.push(Tip { run: runs.size, number: sighting.counter, sighting })
      runs.push([Numbered { number: sighting.counter, frame }])
    }

    drop_ended(edit tips, satellite, sighting.time)
  }

  runs
}

fn summarize(satellite: Satellite, all: [Frame], take members: List<Numbered>) -> Run {
  wraps_at = satellite.wraps_at
  members.sort_by(member => member.number)
  var gaps = List<Gap>()
  for at in 1..members.size {
    previous = members[at - 1]
    next = members[at]
    if next.number - previous.number > 1 {
      gaps.push(Gap {
        frames: next.number - previous.number - 1,
        first: Int((previous.number + 1).floor_mod(wraps_at)),
        last: Int((next.number - 1).floor_mod(wraps_at)),
        after: all[previous.frame].time(),
        before: all[next.frame].time(),
      })
    }
  }

  first = members[0]
  last = members[members.size - 1]
  Run {
    first: all[first.frame].sightings[0],
    last: all[last.frame].sightings[0],
    wraps: last.number.floor_div(wraps_at) - first.number.floor_div(wraps_at),
    frames: members.size,
    gaps,
  }
}

// The runs are in the order in which they began.
pub fn find(satellite: Satellite, all: [Frame]) -> List<Run> {
  var runs = List<Run>()
  for members in take unwrap(satellite, all) { runs.push(summarize(satellite, all, members)) }
  runs
}
