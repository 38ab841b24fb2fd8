import ./helpers { aurora, heard, pass }
import ./sky { Sky }

fn runs_of(sightings: [Sighting], satellite: Satellite = aurora) -> List<Run> {
  find(satellite, frames.group(sightings, satellite.tolerance))
}

// Each run as "FIRST-LAST wWRAPS", and then each of its gaps as "[FIRST-LAST FRAMES]".
fn outline(sightings: [Sighting]) -> List<Text> {
  runs_of(sightings).map(run => {
    gaps = run.gaps.map(gap => " [{gap.first}-{gap.last} {gap.frames}]")
    "{run.first.counter}-{run.last.counter} w{run.wraps}{gaps.join("")}"
  })
}

test "overlapping passes make one run across a wrap" {
  expect outline([]).is_empty()
  expect outline(pass(0, 250, 258, 0) + pass(1, 254, 262, 5500)) == ["250-6 w1"]
}

test "rough times can put a frame ahead of an earlier one" {
  expect outline([heard(0, 0, 0), heard(1, 255, 500)]) == ["255-0 w1"]
}

test "a gap can be longer than a lap" {
  expect outline(pass(0, 250, 255, 0) + pass(1, 773, 780, 523_000)) == ["250-12 w3 [0-4 517]"]
}

test "a restart begins a new run, and isn't a gap" {
  expect outline(pass(0, 50, 59, 0) + pass(1, 0, 9, 9000)) == ["50-59 w0", "0-9 w0"]
}

test "a run that has ended isn't continued by a later one that happens to fit it" {
  expect outline(pass(0, 50, 59, 0) + pass(0, 0, 9, 10_000) + pass(0, 0, 9, 206_000))
    == ["50-59 w0", "0-9 w0", "0-9 w0"]
}

test "a station whose clock is wrong gets a run of its own" {
  expect outline(pass(0, 0, 40, 0) + pass(1, 0, 20, 10_000)) == ["0-40 w0", "0-20 w0"]
}

test "slow drift doesn't look like a restart" {
  expect outline(List.filled_by(1000, at => heard(0, u8.wrap(at), at * 1010))) == ["0-231 w3"]
}

test "the gaps are just the frames that no station received" (seed: u32) {
  sky = Sky(seed, stations: 4, restarts: false)
  numbers = sky.all_frames().keys().map(frame => frame.number).sorted()
  var missing = List<(i128, Int)>()
  for at in 1..numbers.size {
    count = numbers[at] - numbers[at - 1] - 1
    if count > 0 { missing.push((count, (numbers[at - 1] + 1) % 32)) }
  }

  found = runs_of(sky.reception.sightings, sky.reception.satellite)
  expect found.size == min(numbers.size, 1) and found.sum(run => run.frames) == numbers.size
  expect found.flat_map(run => run.gaps.map(gap => (gap.frames, Int(gap.first)))) == missing
}

test "every frame is in one run, whatever its counter and time" (
  satellite: Satellite,
  sightings: List<Sighting>,
) {
  all = frames.group(sightings, satellite.tolerance)
  expect find(satellite, all).sum(run => run.frames) == all.size
}
