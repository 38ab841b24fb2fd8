import random
import ./helpers { heard }

fn is_spanned(sightings: [frames.Sighting], from_ms: Int, to_ms: Int) -> Bool {
  Spans(frames.group(sightings, 2s)).reach_both(Moment.from_ms(from_ms), Moment.from_ms(to_ms))
}

test "a download's frames count at the earliest time that any station gave them" {
  sightings = [heard(0, 1, 1000), heard(1, 9, 9000), heard(2, 1, 2000), heard(2, 9, 10_000)]
  expect is_spanned(sightings, 1000, 9000)
  expect not is_spanned(sightings, 999, 9000) and not is_spanned(sightings, 2000, 9001)
}

test "a silence is spanned just when one download reaches both of its ends" (seed: u32) {
  var rng = random.new(seed)
  sightings = List.filled_by(rng.below(12), at => heard(rng.below(5), u8(at), rng.below(10)))
  for to in 0..11 {
    for from in -1..to {
      expect is_spanned(sightings, from, to) == sightings.any(a => {
        a.time.ms() <= from and sightings.any(b => b.file == a.file and b.time.ms() >= to)
      })
    }
  }
}
