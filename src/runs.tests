import random
import ./helpers { aurora, heard, pass }
import ./sky { Sky }

fn runs_of(sightings: [Sighting], satellite: Satellite = aurora) -> List<Run> {
  find(satellite, frames.group(sightings, satellite.tolerance))
}

// Each run as "FIRST-LAST wWRAPS", and then each of its gaps as "[FIRST-LAST FRAMES]".
fn outline(sightings: [Sighting]) -> List<Text> {
  runs_of(sightings).map(run => {
    gaps = run.gaps.map(gap => " [{gap.first}-{gap.last} {gap.frames}]")
    "{run.first.counter}-{run.last.counter} w{run.wraps}{gaps.join("")}"
  })
}

test "overlapping passes make one run across a wrap" {
  expect outline([]).is_empty()
  expect outline(pass(0, 250, 258, 0) + pass(1, 254, 262, 5500)) == ["250-6 w1"]
}

test "rough times can put a frame ahead of an earlier one" {
  expect outline([heard(0, 0, 0), heard(1, 255, 500)]) == ["255-0 w1"]
}

test "a gap can be longer than a lap" {
  expect outline(pass(0, 250, 255, 0) + pass(1, 773, 780, 523_000)) == ["250-12 w3 [0-4 517]"]
}

test "a restart begins a new run, and isn't a gap" {
  expect outline(pass(0, 50, 59, 0) + pass(1, 0, 9, 9000)) == ["50-59 w0", "0-9 w0"]
}

test "a run that has ended isn't continued by a later one that happens to fit it" {
  expect outline(pass(0, 50, 59, 0) + pass(0, 0, 9, 10_000) + pass(0, 0, 9, 206_000))
    == ["50-59 w0", "0-9 w0", "0-9 w0"]
}

test "a station whose clock is wrong gets a run of its own" {
  expect outline(pass(0, 0, 40, 0) + pass(1, 0, 20, 10_000)) == ["0-40 w0", "0-20 w0"]
}

test "slow drift doesn't look like a restart" {
  expect outline(List.filled_by(1000, at => heard(0, u8.wrap(at), at * 1010))) == ["0-231 w3"]
}

test "the gaps are just the frames that no station received" (seed: u32) {
  sky = Sky(seed, stations: 4, restarts: false)
  numbers = sky.all_frames().keys().map(frame => frame.number).sorted()
  var missing = List<(i128, Int)>()
  for at in 1..numbers.size {
    count = numbers[at] - numbers[at - 1] - 1
    if count > 0 { missing.push((count, (numbers[at - 1] + 1) % 32)) }
  }

  found = runs_of(sky.reception.sightings, sky.reception.satellite)
  expect found.size == min(numbers.size, 1) and found.sum(run => run.frames) == numbers.size
  expect found.flat_map(run => run.gaps.map(gap => (gap.frames, Int(gap.first)))) == missing
}

test "no stray frames hide a gap that one download has frames on both sides of" (seed: u32) {
  var rng = random.new(seed)
  for _ in 0..20 {
    // The times are as rough as the tolerance allows, and each download has only a few frames.
    var numbers: List<Int> = [rng.below(256)]
    for at in 0..12 {
      numbers.push(numbers[at] + 1 + rng.below([1, 1, 10, 600][rng.below(4)]))
    }

    run = numbers.map(
      number => heard(rng.below(6), u8.wrap(number), number * 1000 + rng.below(2001))
    )

    strays = List.filled_by(rng.below(30), _ => {
      second = numbers[rng.below(numbers.size)] + rng.below(12)
      heard(rng.below(8), u8.wrap(second + 5 + rng.below(246)), second * 1000)
    })

    gaps = runs_of(run + strays).flat_map(found => found.gaps)
    for at in 1..run.size {
      missing = numbers[at] - numbers[at - 1] - 1
      if missing > 0 and run[..at].any(a => run[at..].any(b => a.file == b.file)) {
        expect gaps.has(Gap {
          frames: missing,
          first: (numbers[at - 1] + 1) % 256,
          last: (numbers[at] - 1) % 256,
          after: run[at - 1].time,
          before: run[at].time,
        })
      }
    }
  }
}

test "every frame is in one run, whatever its counter and time" (
  satellite: Satellite,
  sightings: List<Sighting>,
) {
  all = frames.group(sightings, satellite.tolerance)
  expect find(satellite, all).sum(run => run.frames) == all.size
}
