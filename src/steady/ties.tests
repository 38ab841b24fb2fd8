import random

test "two positions resolve alike just when ties make them the same frame" (seed: u32) {
  var rng = random.new(seed), ties = Ties()
  var groups = List.filled_by(12, _ => ties.add_group())
  offsets = groups.map(_ => rng.below(1000))
  for _ in 0..15 {
    frame = rng.below(100)
    same = List.filled_by(12, group => Position { group, number: frame + offsets[group] })
    for a in same {
      for b in same {
        expect (ties.resolve(a) == ties.resolve(b)) == (groups[a.group] == groups[b.group])
      }
    }

    (one, other) = (rng.below(12), rng.below(12))
    ties.tie(same[one], same[other])
    groups = groups.map(group => if group == groups[other] { groups[one] } else { group })
  }
}
