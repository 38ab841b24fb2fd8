// A varying satellite's gaps, against what was really sent.
import random
import ./frames { Sighting }
import ./helpers { bursty, heard }
import ./made_up/right_clocks { Sky }
import ./runs { runs_of }
import ./satellites { Satellite }

test "a varying satellite makes one run, whose gaps are true to what was sent" (seed: u32) {
  sky = Sky(seed, stations: each(2, 6), restarts: false, pace: :varying)
  var heard_at = Map<Int, Moment>()
  for at, sent in sky.files.flat_map(file => file) {
    time = sky.reception.sightings[at].time
    heard_at[sent.number] = min(time, heard_at.get(sent.number) else time)
  }

  numbers = heard_at.keys().sorted()
  found = runs_of(sky.reception.sightings, sky.reception.satellite)
  expect found.size == min(numbers.size, 1) and found.sum(run => run.frames) == numbers.size
  var unmatched = found.flat_map(run => run.gaps)
  for at in 1..numbers.size {
    (from, to) = (numbers[at - 1], numbers[at])
    if unmatched.first()?.after == heard_at[from] and unmatched.first()?.before == heard_at[to] {
      gap = unmatched.remove(0)
      expect gap.first == (from + 1) % 32 and gap.last == (to - 1) % 32
      expect gap.frames == (to - from - 1) % 32
      expect gap.frames == to - from - 1 or gap.may_hide_laps
    } else {
      expect to == from + 1
    }
  }

  expect unmatched.is_empty()
}

test "strays that no frames fit don't hide a varying satellite's gap inside a download" (
  seed: u32,
) {
  var rng = random.new(seed)
  satellite = Satellite { ..bursty, tolerance: 4s }
  for _ in 0..100 {
    var run = List<Sighting>(), number = 0, ms = 0
    for _ in 0..8 {
      advance = 1 + rng.below(2)
      number += advance
      ms += advance * 1000 + rng.below([1, 1, 3000][rng.below(3)])
      run.push(heard(rng.below(5), u8(number), ms + rng.below(4001)))
    }

    strays = List.filled_by(rng.below(20), _ => {
      heard(rng.below(7), u8(100 + rng.below(80)), rng.below(ms + 4000))
    })

    shown = runs_of(run + strays, satellite).flat_map(found => found.gaps)
    for at in 1..run.size {
      if not run[..at].any(a => run[at..].any(b => a.file == b.file)) { continue }
      for missed in run[at - 1].counter + 1..run[at].counter {
        expect shown.any(gap => gap.first <= missed <= gap.last)
      }
    }
  }
}
