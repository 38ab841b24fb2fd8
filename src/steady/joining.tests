import random
import ../helpers { aurora, heard }
import ./numbering { Position }
import ./tracks

// The link that gives a frame this position in a strand, if some run has that strand.
fn model_home(strands: Strands, runs: [Members], member: Numbered, wanted: Position) -> Link? {
  for run, members in runs {
    last =
      members.last_where(each => strands.positions[each.frame].group == wanted.group) else continue
    further = wanted.number - strands.positions[last.frame].number
    return Link { group: run, shift: last.number + further - member.number }
  }

  none
}

// A slow model of joining, which tries every earlier run and every download.
fn model_link(
  satellite: Satellite,
  all: [Frame],
  strands: Strands,
  runs: [Members],
  piece: Members,
) -> Link? {
  positions = strands.positions
  if model_home(strands, runs, piece[0], positions[piece[0].frame]) is some(link) { return link }
  is_barred = runs.map(members => {
    held = members.map(member => positions[member.frame].group)
    piece.any(member => {
      strand = strands.all[positions[member.frame].group]
      strand.rivals.any(rival => held.has(rival))
        and not strand.kin.any(zero => held.has(zero.group))
    })
  })

  for is_by_count in [true, false] {
    ordered = (runs + [piece]).map(members => {
      members.sorted_by(
        each => (if is_by_count { each.number } else { 0 }, all[each.frame].time(), each.frame)
      )
    })

    first = ordered[runs.size][0]
    to = all[first.frame].sightings[0]
    var links = List<(Duration, Size, i128)>()
    for run, members in ordered[..runs.size] {
      last = members[members.size - 1]
      from = all[last.frame].sightings[0]
      step = counter.step(satellite, from.stamp(), to.stamp())
      if is_barred[run] or to.time <= from.time or not step.is_on_time(satellite) { continue }
      before = all.filter(frame => frame.time() <= from.time).flat_map(frame => frame.holders())
      after = all.filter(frame => frame.time() >= to.time).flat_map(frame => frame.holders())
      if before.any(file => after.has(file)) {
        links.push((to.time - from.time, run, last.number + step.frames - first.number))
      }
    }

    if links.min() is some((_, run, shift)) { return Link { group: run, shift } }
  }

  for member in piece {
    position = positions[member.frame]
    for zero in strands.all[position.group].kin {
      wanted = Position { ..zero, number: zero.number + position.number }
      if model_home(strands, runs, member, wanted) is some(link) { return link }
    }
  }

  none
}

test "runs are joined as the slow model joins them" (seed: u32) {
  var rng = random.new(seed)
  satellite = Satellite { ..aurora, wraps_at: 16 }
  sightings = List.filled_by(rng.below(60), _ => {
    burst = rng.below(12)
    heard((burst + rng.below(2)) / 4, u8(rng.below(16)), burst * 7000 + rng.below(6) * 500)
  })

  all = frames.group(sightings, satellite.tolerance)
  var runs = List<List<Numbered>>()
  strands = Strands(satellite, all, tracks.of_each_download(all))
  for piece in pieces.unwrap(satellite, all, strands).map(each => each.members) {
    match model_link(satellite, all, strands, runs, piece) {
      none => runs.push(piece)
      some(link) =>
        runs[link.group] += piece.map(each => Numbered { ..each, number: each.number + link.shift })
    }
  }

  expect join(satellite, all, strands, pieces.unwrap(satellite, all, strands)) == runs
}
