// Finds the group that a frame could continue, after a silence of any length. Garbled counters can
// make a group of every frame, so trying each would take quadratic time.
//
// Like Tips, it finds what's in step with a frame by phase. But no group is ever dropped, so even
// those may be too many to visit. They rank alike for any frame, and so a tree keeps the best.
import ../counter { PhaseRange }
import ../frames { Stamp }
import ../satellites { Satellite }

data Ending { group: Size, time: Moment }

// A frame that may come to be a group's last, and its position in order of phase.
data Candidate { slot: Size, time: Moment }

pub type Endings {
  pub readonly satellite: Satellite,
  candidates: List<Candidate>,
  phases: List<i128>,
  slot_of_group: List<Size> = [],
  // A segment tree, whose second half has a leaf for each slot. Any other node n has the better of
  // nodes 2n and 2n + 1.
  tree: List<Ending?>,
}

// The one that was heard last, and on a tie the one that began first.
fn better(a: Ending?, b: Ending?) -> Ending? {
  first = a else return b
  second = b else return a
  if (first.time, -first.group) >= (second.time, -second.group) { a } else { b }
}

// It starts with no groups. They can only end at one of these frames.
pub fn Endings.new(satellite: Satellite, possible: [Stamp]) -> Endings {
  var by_phase = List.filled_by(possible.size, at => (counter.phase(satellite, possible[at]), at))
  by_phase.sort()
  var candidates = possible.map(stamp => Candidate { slot: 0, time: stamp.time })
  for slot, (_, at) in by_phase { candidates[at].slot = slot }
  Endings {
    satellite,
    candidates,
    phases: by_phase.map(((phase, _)) => phase),
    tree: List.filled(2 * possible.size, none),
  }
}

fn Endings.put(edit self, slot: Size, ending: Ending?) {
  var node = @phases.size + slot
  @tree[node] = ending
  while node > 1 {
    node /= 2
    @tree[node] = better(@tree[2 * node], @tree[2 * node + 1])
  }
}

// Makes a candidate the last frame of a group, which may be the next new one.
pub fn Endings.set(edit self, group: Size, candidate: Size) {
  Candidate { slot, time } = @candidates[candidate]
  if group == @slot_of_group.size {
    @slot_of_group.push(slot)
  } else {
    previous = replace(edit @slot_of_group[group], slot)
    @put(previous, none)
  }

  @put(slot, Ending { group, time })
}

fn Endings.best_under(self, node: Int, before: Moment, barred: [Size]) -> Ending? {
  best = try @tree[node]
  if best.time < before and not barred.has(best.group) { return best }
  if node >= @phases.size { return none }
  better(@best_under(2 * node, before, barred), @best_under(2 * node + 1, before, barred))
}

fn Endings.best_within(self, range: PhaseRange, before: Moment, barred: [Size]) -> Ending? {
  var from = @phases.size + @phases.partition_point(each => each < range.lowest)
  var to = @phases.size + @phases.partition_point(each => each <= range.highest)
  var best: Ending? = none
  while from < to {
    if from % 2 == 1 { best = better(best, @best_under(from, before, barred)) }
    if to % 2 == 1 { best = better(best, @best_under(to - 1, before, barred)) }
    from = (from + 1) / 2
    to /= 2
  }

  best
}

// The best of the groups whose last frame is earlier than this one, and in step with it, apart
// from any that are barred.
pub fn Endings.group_before(self, next: Stamp, barred: [Size] = []) -> Size? {
  var best: Ending? = none
  for phases in counter.phases_in_step(@satellite, next) {
    best = better(best, @best_within(phases, next.time, barred))
  }

  best?.group
}
