// What's missing between two neighbors in a run.
import ./counter
import ./frames { Sighting }
import ./satellites { Counter, Satellite }

// Frames that no station received intact, between two that some station did.
pub data Gap {
  frames: i128,
  first: Counter,
  last: Counter,
  after: Moment,
  before: Moment,
  // Whole laps may be missing besides `frames`, which can then be 0.
  may_hide_laps: Bool = false,
}

// The gap or possible gap between two neighbors, for a satellite whose pace varies.
pub fn when_varying(satellite: Satellite, from: Sighting, to: Sighting) -> Gap? {
  // Whatever was really sent, no missed frame goes unreported, and the count is never too high.
  // It's exact unless it says otherwise.
  claim every laps: counter.Laps {
    missed = counter.frames_after(satellite, from.stamp(), to.stamp(), laps) - 1
    if counter.counts_on(satellite, from, to, laps) {
      match result {
        none => missed == 0
        some(gap) => if gap.may_hide_laps { gap.frames <= missed } else { gap.frames == missed }
      }
    }
  }

  // It only says so if there was time for another lap.
  claim if result is some(gap) {
    gap.may_hide_laps == counter.has_time_for(
      satellite,
      from,
      to,
      counter.advance(satellite, from, to) + satellite.wraps_at,
    )
  }

  missing = counter.advance(satellite, from, to) - 1
  may_hide_laps = counter.spare_time(satellite, from, to) >= satellite.lap_time()
  if missing == 0 and not may_hide_laps { return none }
  Gap {
    frames: missing,
    first: (from.counter + 1) % satellite.wraps_at,
    last: (to.counter - 1).floor_mod(satellite.wraps_at),
    after: from.time,
    before: to.time,
    may_hide_laps,
  }
}
