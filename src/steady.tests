// A steady satellite's wraps, gaps, restarts and strays. Wrong clocks are in steady_clocks.tests.
import random
import ./frames { Sighting }
import ./gaps { Gap }
import ./helpers { aurora, heard, pass }
import ./made_up/right_clocks { Sky }
import ./runs { outline, runs_of }

test "overlapping passes make one run across a wrap" {
  expect outline([]).is_empty()
  expect outline(pass(0, 250, 258, 0) + pass(1, 254, 262, 5500)) == ["250-6 w1"]
}

test "rough times can put a frame ahead of an earlier one" {
  expect outline([heard(0, 0, 0), heard(1, 255, 500)]) == ["255-0 w1"]
}

test "a gap can be longer than a lap" {
  expect outline(pass(0, 250, 255, 0) + pass(1, 773, 780, 523_000)) == ["250-12 w3 [0-4 517]"]
}

test "a restart begins a new run, and isn't a gap" {
  expect outline(pass(0, 50, 59, 0) + pass(1, 0, 9, 9000)) == ["50-59 w0", "0-9 w0"]
}

test "slow drift doesn't look like a restart" {
  expect outline(List.filled_by(1000, at => heard(0, u8.wrap(at), at * 1010))) == ["0-231 w3"]
}

test "frames heard meanwhile count the laps, if a slow drift adds up to one in a download's silence" {
  drifting = List.filled_by(1025, at => heard(0, u8.wrap(at), at * 1250))
  sparse = [heard(1, 0, 0), heard(1, 0, 1_280_000), heard(1, 1, 1_281_250)]
  expect outline(drifting + sparse) == ["0-1 w4"]
}

test "a later run that happens to fit an ended one only continues it if a download spans both" {
  earlier = pass(0, 50, 59, 0) + pass(0, 0, 9, 10_000)
  expect outline(earlier + pass(1, 0, 9, 206_000)) == ["50-59 w0", "0-9 w0", "0-9 w0"]
  expect outline(earlier + pass(0, 0, 9, 206_000)) == ["50-9 w1 [60-255 196]", "0-9 w0"]
}

test "a run joins the one that was heard last, and on a tie the one that began first" {
  rest = [heard(0, 100, 10_000), heard(0, 22, 20_000)]
  expect outline(pass(0, 0, 2, 0) + pass(1, 5, 7, 1000) + rest)
    == ["0-2 w0", "5-22 w0 [8-21 14]", "100-100 w0"]
  expect outline(pass(0, 0, 2, 0) + pass(1, 5, 6, 1000) + rest)
    == ["0-22 w0 [3-21 19]", "5-6 w0", "100-100 w0"]
}

test "runs join by the ends that the preview shows, even if other frames were heard nearer" {
  earlier = [heard(0, 1, 1000), heard(1, 0, 1500)]
  expect outline(earlier + [heard(0, 10, 9000)]) == ["0-10 w0 [2-9 8]"]
}

test "rough times at a gap's edge don't let a stray frame hide it" {
  // Frame 0 was heard after frame 1. The next is in its file alone, or in step with it alone.
  run = [heard(0, 1, 1000), heard(1, 0, 1500), each(heard(1, 10, 10_000), heard(0, 10, 13_000))]
  expect outline(run) == ["0-10 w0 [2-9 8]"]
  expect outline(run + [heard(2, 100, 6000)]) == ["0-10 w0 [2-9 8]", "100-100 w0"]
}

test "the gaps are just the frames that no station received" (seed: u32) {
  sky = Sky(seed, stations: 4, restarts: false)
  numbers = sky.all_frames().keys().map(frame => frame.number).sorted()
  var missing = List<(i128, Int)>()
  for at in 1..numbers.size {
    count = numbers[at] - numbers[at - 1] - 1
    if count > 0 { missing.push((count, (numbers[at - 1] + 1) % 32)) }
  }

  found = runs_of(sky.reception.sightings, sky.reception.satellite)
  expect found.size == min(numbers.size, 1) and found.sum(run => run.frames) == numbers.size
  expect found.flat_map(run => run.gaps.map(gap => (gap.frames, Int(gap.first)))) == missing
}

test "no stray frames hide a gap that one download has frames on both sides of" (seed: u32) {
  var rng = random.new(seed)
  for _ in 0..20 {
    // The times are as rough as the tolerance allows, and each download has only a few frames.
    var numbers: List<Int> = [rng.below(256)]
    for at in 0..12 {
      numbers.push(numbers[at] + 1 + rng.below([1, 1, 10, 600][rng.below(4)]))
    }

    run = numbers.map(
      number => heard(rng.below(6), u8.wrap(number), number * 1000 + rng.below(2001))
    )

    strays = List.filled_by(rng.below(30), _ => {
      second = numbers[rng.below(numbers.size)] + rng.below(12)
      heard(rng.below(8), u8.wrap(second + 5 + rng.below(246)), second * 1000)
    })

    gaps = runs_of(run + strays).flat_map(found => found.gaps)
    for at in 1..run.size {
      missing = numbers[at] - numbers[at - 1] - 1
      if missing > 0 and run[..at].any(a => run[at..].any(b => a.file == b.file)) {
        expect gaps.has(Gap {
          frames: missing,
          first: (numbers[at - 1] + 1) % 256,
          last: (numbers[at] - 1) % 256,
          after: run[at - 1].time,
          before: run[at].time,
        })
      }
    }
  }
}

test "however many strays share its coarse times, a run shows as it does alone" (seed: u32) {
  var rng = random.new(seed)
  satellite = Satellite { ..aurora, wraps_at: 1 << 20, frame_interval: 1_000_000, tolerance: 1s }
  var run = List<Sighting>(), number = -rng.below(3000)
  for _ in 0..2 + rng.below(30) {
    second = heard(0, 0, (number + 500).floor_div(1000) * 1000)
    run.push(Sighting { ..second, counter: number.floor_mod(satellite.wraps_at) })
    number += 1 + rng.below([1, 100, 3000][rng.below(3)])
  }

  strays = List.filled_by(rng.below(1000), _ => {
    Sighting {
      ..run[rng.below(run.size)],
      file: rng.below(2),
      counter: 100_000 + rng.below(800_000),
    }
  })

  [alone] = runs_of(run, satellite) else panic("its frames are all in step")
  expect runs_of(run + strays, satellite).has(alone)
}
