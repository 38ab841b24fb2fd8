// Describes a satellite's runs, from one restart to the next, and their gaps. Which frames are in
// each run is decided in steady.stet or varying.stet, by the satellite's pace.
import ./frames { Frame, Sighting }
import ./gaps { Gap }
import ./lineup { Lineup }
import ./satellites { Satellite }
import ./steady
import ./steady/numbering { Numbered }
import ./varying

pub data Run { first: Sighting, last: Sighting, wraps: i128, frames: Size, gaps: List<Gap> }

// The members are in order of number.
fn summarize_steady(satellite: Satellite, all: [Frame], members: [Numbered]) -> Run {
  wraps_at = satellite.wraps_at
  var gaps = List<Gap>()
  for at in 1..members.size {
    previous = members[at - 1]
    next = members[at]
    if next.number - previous.number > 1 {
      gaps.push(Gap {
        frames: next.number - previous.number - 1,
        first: Int((previous.number + 1).floor_mod(wraps_at)),
        last: Int((next.number - 1).floor_mod(wraps_at)),
        after: all[previous.frame].time(),
        before: all[next.frame].time(),
      })
    }
  }

  first = members[0]
  last = members[members.size - 1]
  Run {
    first: all[first.frame].earliest(),
    last: all[last.frame].earliest(),
    wraps: last.number.floor_div(wraps_at) - first.number.floor_div(wraps_at),
    frames: members.size,
    gaps,
  }
}

fn summarize_varying(satellite: Satellite, members: Lineup) -> Run {
  first = members.first()
  var run = Run { first, last: first, wraps: 0, frames: 0, gaps: [] }
  members.each_frame(next => {
    if run.frames > 0 {
      if next.counter <= run.last.counter { run.wraps += 1 }
      if gaps.when_varying(satellite, run.last, next) is some(gap) { run.gaps.push(gap) }
    }

    run.last = next
    run.frames += 1
  })

  run
}

// The runs are in the order in which they began.
pub fn find(satellite: Satellite, all: [Frame]) -> List<Run> {
  match satellite.pace {
    :steady => steady.line_up(satellite, all).map(run => summarize_steady(satellite, all, run))
    :varying => varying.line_up(satellite, all).map(run => summarize_varying(satellite, run))
  }
}
