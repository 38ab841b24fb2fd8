import random
import ../helpers { aurora, heard }

test "the group that's found is the one that trying every group finds" (seed: u32) {
  var rng = random.new(seed)
  satellite = Satellite { ..aurora, wraps_at: 16 }
  possible = List.filled_by(
    rng.below(40),
    _ => heard(0, u8(rng.below(16)), rng.below(30) * 500 - 5000).stamp(),
  )
  var endings = Endings(satellite, possible), lasts = List<Stamp>()
  for candidate, stamp in possible {
    group = rng.below(lasts.size + 1)
    endings.set(group, candidate)
    if group == lasts.size { lasts.push(stamp) } else { lasts[group] = stamp }

    for next in possible {
      barred: List<Size> = List.filled_by(rng.below(3), _ => rng.below(lasts.size))
      fitting = List.filled_by(lasts.size, at => at).filter(at => {
        lasts[at].time < next.time
          and not barred.has(at)
          and counter.step(satellite, lasts[at], next).is_on_time(satellite)
      })

      expect endings.group_before(next, barred)
        == fitting.min_by(at => (next.time - lasts[at].time, at))
    }
  }
}
