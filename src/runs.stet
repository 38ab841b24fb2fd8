// Lines a satellite's frames up into runs, from one restart to the next, and finds their gaps.
import ./counter
import ./steady/endings { Endings }
import ./steady/merging
import ./frames { Frame, Sighting }
import ./gaps { Gap }
import ./lineup { Lineup }
import ./steady/pieces { Homes, Link, Members, Numbered, Piece, unwrap }
import ./satellites { Satellite }
import ./spans { Spans }
import ./steady/strands { Strands }
import ./steady/tracks
import ./varying

pub data Run { first: Sighting, last: Sighting, wraps: i128, frames: Size, gaps: List<Gap> }

// Which of a run's frames are its first and last. Rough times can make the two orders differ.
type Order = by_count | by_time

fn Order.rank(self, member: Numbered, all: [Frame]) -> (i128, Size) {
  match self {
    :by_count => (member.number, member.frame)
    :by_time => (all[member.frame].time().micros(), member.frame)
  }
}

// A piece's members are in order of time already.
fn Order.first(self, piece: [Numbered], all: [Frame]) -> Numbered {
  if self is :by_time { return piece[0] }
  piece.min_by(member => @rank(member, all)) else panic("a run has a frame")
}

fn Order.last(self, piece: [Numbered], all: [Frame]) -> Numbered {
  if self is :by_time { return piece[piece.size - 1] }
  piece.max_by(member => @rank(member, all)) else panic("a run has a frame")
}

// The last frame of each run so far, in one order.
data Joiner { order: Order, lasts: List<Numbered> = [], endings: Endings }

fn Joiner.new(order: Order, satellite: Satellite, all: [Frame], pieces: [Piece]) -> Joiner {
  possible = pieces.map(piece => all[order.last(piece.members, all).frame].stamp())
  Joiner { order, endings: Endings(satellite, possible) }
}

fn Joiner.link(self, all: [Frame], spanned: Spans, piece: [Numbered], barred: [Size]) -> Link? {
  first = @order.first(piece, all)
  to = all[first.frame].stamp()
  run = try @endings.run_before(to, barred)
  last = @lasts[run]
  from = all[last.frame].stamp()

  // Any other run's silence includes this one, so no download could span that either.
  if not spanned.reach_both(from.time, to.time) { return none }
  step = counter.step(@endings.satellite, from, to)
  Link { run, shift: last.number + step.frames - first.number }
}

// `at` is the piece's position among those that the Joiner was made for.
fn Joiner.add(edit self, all: [Frame], run: Size, at: Size, piece: [Numbered]) {
  last = @order.last(piece, all)
  @lasts.grow_to(run + 1, last)
  if @order.rank(last, all) >= @order.rank(@lasts[run], all) {
    @lasts[run] = last
    @endings.set(run, candidate: at)
  }
}

// Puts together the pieces of each run that another interrupted. A strand always stays in one run.
// Other pieces are matched by the ends that the preview shows. Failing that, they're matched by the
// frames that would have been compared if nothing had come between, or else a stray frame could
// still hide a gap.
fn join(
  satellite: Satellite,
  all: [Frame],
  strands: Strands,
  take pieces: List<Piece>,
) -> List<Members> {
  spanned = Spans(all)
  var by_count = Joiner(:by_count, satellite, all, pieces)
  var by_time = Joiner(:by_time, satellite, all, pieces)
  var runs = List<Members>(), homes = Homes(strands)
  for at, edit piece in pieces {
    var members = replace(edit piece.members, [])

    // A strand may be resumed a great many times, so its rivals are only looked at when it's new.
    link = homes.link(members[0]) else {
      barred = piece.starts.flat_map(start => homes.rival_runs(start.frame))
      by_count.link(all, spanned, members, barred)
        else by_time.link(all, spanned, members, barred)
        else homes.link_to_kin(piece.starts)
        else Link { run: runs.size, shift: 0 }
    }

    for edit member in members {
      member.number += link.shift
      homes.add(link.run, member)
    }

    by_count.add(all, link.run, at, members)
    by_time.add(all, link.run, at, members)
    if link.run == runs.size { runs.push(members) } else { runs[link.run].append(members) }
  }

  runs
}

// For each download, the positions of the first and last of these members that it has.
fn download_ranges(all: [Frame], members: [Numbered]) -> Map<Size, (Size, Size)> {
  var ranges = Map<Size, (Size, Size)>()
  for at, member in members {
    for sighting in all[member.frame].sightings {
      ranges.get_or_insert(sighting.file, (at, at)).1 = at
    }
  }

  ranges
}

// Where two clocks are close, a station's download can go to one run, and its next to another. That
// run would call the first download missing, so it's cut in two there. Each part is in order of
// number.
fn cut_at_false_gaps(
  satellite: Satellite,
  all: [Frame],
  strands: Strands,
  take members: Members,
) -> List<Members> {
  members.sort_by(member => member.number)
  var cuts = List<Size>()
  for at in 1..members.size {
    missing = members[at].number - members[at - 1].number - 1
    if missing <= 0 { continue }
    (from, to) = (all[members[at - 1].frame].earliest(), all[members[at].frame].earliest())
    if from.file != to.file and strands.has_end_before(satellite, to.stamp(), missing) {
      cuts.push(at)
    }
  }

  if cuts.is_empty() { return [members] }
  ranges = download_ranges(all, members)
  var parts = List<Members>()
  for at in reverse cuts {
    // A download's own gap is always shown.
    if not ranges.any((_, range) => range.0 < at <= range.1) { parts.push(members.split_off(at)) }
  }

  parts.push(members)
  parts
}

// The members are in order of number.
fn summarize(satellite: Satellite, all: [Frame], members: [Numbered]) -> Run {
  wraps_at = satellite.wraps_at
  var gaps = List<Gap>()
  for at in 1..members.size {
    previous = members[at - 1]
    next = members[at]
    if next.number - previous.number > 1 {
      gaps.push(Gap {
        frames: next.number - previous.number - 1,
        first: Int((previous.number + 1).floor_mod(wraps_at)),
        last: Int((next.number - 1).floor_mod(wraps_at)),
        after: all[previous.frame].time(),
        before: all[next.frame].time(),
      })
    }
  }

  first = members[0]
  last = members[members.size - 1]
  Run {
    first: all[first.frame].earliest(),
    last: all[last.frame].earliest(),
    wraps: last.number.floor_div(wraps_at) - first.number.floor_div(wraps_at),
    frames: members.size,
    gaps,
  }
}

fn summarize_varying(satellite: Satellite, members: Lineup) -> Run {
  first = members.first()
  var run = Run { first, last: first, wraps: 0, frames: 0, gaps: [] }
  members.each_frame(next => {
    if run.frames > 0 {
      if next.counter <= run.last.counter { run.wraps += 1 }
      if gaps.when_varying(satellite, run.last, next) is some(gap) { run.gaps.push(gap) }
    }

    run.last = next
    run.frames += 1
  })

  run
}

// The runs are in the order in which they began.
pub fn find(satellite: Satellite, all: [Frame]) -> List<Run> {
  if satellite.pace is :varying {
    return varying.line_up(satellite, all).map(run => summarize_varying(satellite, run))
  }

  by_download = tracks.of_each_download(all)
  strands = Strands(satellite, all, by_download)
  joined = join(satellite, all, strands, unwrap(satellite, all, strands))
  merged = merging.merge(satellite, all, by_download, joined)
  var runs = List<((i128, Size), Run)>()
  for members in take merged {
    for part in cut_at_false_gaps(satellite, all, strands, members) {
      began =
        part.map(member => Order.by_time.rank(member, all)).min() else panic("a run has a frame")
      runs.push((began, summarize(satellite, all, part)))
    }
  }

  runs.sort_by(((began, _)) => began)
  runs.map(((_, run)) => run)
}
