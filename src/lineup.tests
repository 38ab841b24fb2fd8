import random
import ./helpers { bursty, frames_of, heard }

test "a frame's place is the one that going back a frame at a time finds" (seed: u32) {
  // Several blocks fit in a tolerance, and a few times are out by more than that.
  var rng = random.new(seed)
  satellite = Satellite { ..bursty, wraps_at: 2001, frame_interval: 1_000_000, tolerance: 500ms }
  arrivals = List
    .filled_by(900, at => {
      ms = at + rng.below(if rng.below(20) == 0 { 900 } else { 500 })
      Sighting { ..heard(0, 0, ms), counter: (1500 + at) % 2001 }
    })
    .sorted_by(frame => frame.time)

  var run = Lineup(satellite, arrivals[0]), plain: List<Sighting> = [arrivals[0]]
  for frame in arrivals[1..] {
    var at = Int(plain.size)
    while at > 0 and counter.follows(satellite, frame, plain[at - 1]) { at -= 1 }
    found = run.place_for(satellite, frame)
    expect (found is not none) == (at == 0 or counter.follows(satellite, plain[at - 1], frame))
    place = found else continue
    run.insert(satellite, place, frame)
    plain.insert(at, frame)
    expect plain.last() == run.last
  }

  expect frames_of(run) == plain and run.blocks.size > 2
}
