import random
import ../helpers { aurora, heard }

test "the tips that are found are those that trying every piece finds" (seed: u32) {
  var rng = random.new(seed)
  satellite = Satellite { ..aurora, wraps_at: each(9, 256) }
  var tips = Tips(satellite), live = List<Tip>(), ms = -5000
  for turn in 0..200 {
    ms += 500 * rng.below([1, 1, 1, 1, 1, 1, 2, 8][rng.below(8)])
    stamp = heard(0, u8(rng.below(satellite.wraps_at)), ms).stamp()
    var found = List<Tip>()
    tips.each_in_step(stamp, tip => found.push(tip))
    expect found.sorted_by(tip => tip.number)
      == live.filter(tip => counter.step(satellite, tip.stamp, stamp).is_on_time(satellite))

    piece = live.get(rng.below(2 * live.size + 1))?.piece else turn
    latest = Tip { piece, number: turn, stamp }
    tips.set(latest)
    live = live.filter(tip => tip.piece != piece and stamp.time - tip.stamp.time <= 3s) + [latest]
  }
}
