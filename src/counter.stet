// Unwraps a repeating counter, using the rough times to tell how many laps it has made.
import ./frames { Sighting, Stamp }
import ./satellites { Satellite, nanoseconds }

pub data Step {
  // How many frames later the second one is. It's negative if that one was sent first.
  frames: i128,
  // The nanoseconds by which the times differ from what that many frames take.
  slip: i128,
}

pub spec fn frames_after(satellite: Satellite, from: Stamp, to: Stamp, laps: Int) -> Int {
  to.counter - from.counter + laps * satellite.wraps_at
}

pub spec fn slip_after(satellite: Satellite, from: Stamp, to: Stamp, frames: Int) -> Int {
  ((to.time.micros() - from.time.micros()) * 1000 - frames * satellite.frame_interval).abs()
}

// More than fit between any two times, since a lap takes over 4 ms.
pub type Laps = Int where -(1 << 56) <= it <= 1 << 56

// The two frames could be from one run, with the counter wrapping this many times between them.
pub spec fn are_in_step(satellite: Satellite, from: Sighting, to: Sighting, laps: Laps) -> Bool {
  sent = frames_after(satellite, from.stamp(), to.stamp(), laps)
  slip_after(satellite, from.stamp(), to.stamp(), sent) <= satellite.tolerance.micros() * 1000
}

// Returns the step that best fits both counters and both times, if there was no restart between.
pub fn step(satellite: Satellite, from: Stamp, to: Stamp) -> Step {
  claim (from.counter + result.frames - to.counter) % satellite.wraps_at == 0
  claim result.slip == slip_after(satellite, from, to, result.frames)
  claim every laps: Int {
    result.slip <= slip_after(satellite, from, to, frames_after(satellite, from, to, laps))
  }

  elapsed = nanoseconds(to.time - from.time)
  difference = i128(to.counter - from.counter)
  unexplained = elapsed - difference * satellite.frame_interval
  lap_time = satellite.lap_time()
  laps = (unexplained + lap_time / 2).floor_div(lap_time)
  Step {
    frames: difference + laps * satellite.wraps_at,
    slip: (unexplained - laps * lap_time).abs(),
  }
}

// Whether rough times alone can account for the slip.
pub fn Step.is_on_time(self, satellite: Satellite) -> Bool {
  @slip <= nanoseconds(satellite.tolerance)
}

// When the frame's counter was last 0, in nanoseconds modulo a lap.
pub fn phase(satellite: Satellite, stamp: Stamp) -> i128 {
  since_zero = i128(stamp.counter) * satellite.frame_interval
  (nanoseconds(stamp.time - Moment.epoch()) - since_zero).floor_mod(satellite.lap_time())
}

// Two frames are in step just when their phases are within the tolerance, either way around the
// lap.
pub proof fn phases_show_step(satellite: Satellite, from: Stamp, to: Stamp) {
  spec apart = (phase(satellite, to) - phase(satellite, from)).abs()
  claim step(satellite, from, to).slip == min(apart, satellite.lap_time() - apart)

  spec a = from.time.micros() * 1000 - from.counter * satellite.frame_interval
  spec b = to.time.micros() * 1000 - to.counter * satellite.frame_interval
  spec lap = satellite.lap_time()
  distance_around_lap(a, b, lap)
}

pub data PhaseRange { lowest: i128, highest: i128 }

fn PhaseRange.around(middle: i128, reach: i128) -> PhaseRange {
  PhaseRange { lowest: middle - reach, highest: middle + reach }
}

// The phases of the frames that are in step with this one. They may go past either end of the lap,
// and come round at the other, so the range is also given a lap earlier and a lap later.
pub fn phases_in_step(satellite: Satellite, stamp: Stamp) -> [PhaseRange; 3] {
  own = phase(satellite, stamp)
  lap = satellite.lap_time()
  tolerance = nanoseconds(satellite.tolerance)
  [
    PhaseRange.around(own - lap, tolerance),
    PhaseRange.around(own, tolerance),
    PhaseRange.around(own + lap, tolerance),
  ]
}

spec fn from_nearest_lap(time: Int, lap: Int) -> Int {
  require lap > 0

  (time - (time + lap / 2).floor_div(lap) * lap).abs()
}

proof fn distance_around_lap(a: Int, b: Int, lap: Int) {
  require lap > 0

  spec apart = (b.floor_mod(lap) - a.floor_mod(lap)).abs()
  claim from_nearest_lap(b - a, lap) == min(apart, lap - apart)

  spec extra = (b - a + lap / 2).floor_div(lap) - b.floor_div(lap) + a.floor_div(lap)
  prove 0 <= b.floor_mod(lap) - a.floor_mod(lap) + lap / 2 - extra * lap < lap
}

// The rest is for a satellite whose pace varies, where the times only limit how far it can count.

// How far the counter goes forward. An equal counter is a whole lap.
pub fn advance(satellite: Satellite, from: Sighting, to: Sighting) -> Int {
  claim 1 <= result <= satellite.wraps_at
  claim (from.counter + result - to.counter) % satellite.wraps_at == 0

  (to.counter - from.counter - 1).floor_mod(satellite.wraps_at) + 1
}

pub spec fn has_time_for(satellite: Satellite, from: Sighting, to: Sighting, frames: Int) -> Bool {
  frames * satellite.frame_interval
    <= (to.time.micros() - from.time.micros() + satellite.tolerance.micros()) * 1000
}

// The nanoseconds that may have gone by, beyond the least that the advance takes.
pub fn spare_time(satellite: Satellite, from: Sighting, to: Sighting) -> i128 {
  needed = i128(advance(satellite, from, to)) * satellite.frame_interval
  nanoseconds(to.time - from.time) + nanoseconds(satellite.tolerance) - needed
}

// Whether `to` follows `from`, which means that there was time to count that far.
pub fn follows(satellite: Satellite, from: Sighting, to: Sighting) -> Bool {
  claim result == has_time_for(satellite, from, to, advance(satellite, from, to))

  spare_time(satellite, from, to) >= 0
}

// A satellite that kept to its interval and tolerance could have sent `to` after `from`, with the
// counter wrapping this many times between them.
pub spec fn counts_on(satellite: Satellite, from: Sighting, to: Sighting, laps: Laps) -> Bool {
  sent = frames_after(satellite, from.stamp(), to.stamp(), laps)
  sent > 0 and has_time_for(satellite, from, to, sent)
}

// However long the satellite slows or pauses, a later frame follows an earlier one.
pub proof fn later_frames_follow(satellite: Satellite, from: Sighting, to: Sighting, laps: Laps) {
  require counts_on(satellite, from, to, laps)
  claim follows(satellite, from, to)
}
