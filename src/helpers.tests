// Small values for the tests of several modules.
import ./frames { Sighting }
import ./lineup { Lineup }
import ./satellites { Satellite }

// It sends a frame each second, so a lap of its counter takes 256 s.
pub const aurora = Satellite {
  name: "AURORA",
  wraps_at: 256,
  frame_interval: 1_000_000_000,
  tolerance: 2s,
}

// It sends at most a frame each second.
pub const bursty = Satellite { ..aurora, pace: :varying }

pub fn heard(file: Size, counter: u8, ms: Int, contents: u8 = 0) -> Sighting {
  Sighting { file, counter, time: Moment.from_ms(ms), digest: [contents; 32] }
}

// A file's copies of these counters, the first of which it heard at `start_ms`.
pub fn pass(file: Size, first: Int, last: Int, start_ms: Int) -> List<Sighting> {
  List.filled_by(last - first + 1, at => heard(file, u8.wrap(first + at), start_ms + at * 1000))
}

pub fn frames_of(run: Lineup) -> List<Sighting> {
  var all = List<Sighting>()
  run.each_frame(frame => all.push(frame))
  all
}
