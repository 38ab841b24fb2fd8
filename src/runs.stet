// Lines a satellite's frames up into runs, from one restart to the next, and finds their gaps.
import ./counter
import ./endings { Endings }
import ./frames { Frame, Sighting }
import ./gaps { Gap }
import ./lineup { Lineup }
import ./satellites { Satellite }
import ./spans { Spans }
import ./strands { Strands }
import ./tips { Tip, Tips }
import ./varying

pub data Run { first: Sighting, last: Sighting, wraps: i128, frames: Size, gaps: List<Gap> }

// A frame's unwrapped counter, and its position in the list of frames.
data Numbered { number: i128, frame: Size }
type Members = List<Numbered>

// The run that a strand or a piece belongs to, and what to add to its numbers so that they follow
// on.
data Link { run: Size, shift: i128 }

// The run that each strand is in so far.
data Homes { strands: read Strands, links: List<Link?> }

fn Homes.new(strands: Strands) -> Homes {
  Homes { strands, links: List.filled(strands.all.size, none) }
}

fn Homes.add(edit self, run: Size, member: Numbered) {
  position = @strands.positions[member.frame]
  @links[position.strand] = Link { run, shift: member.number - position.number }
}

// The link that puts this frame with the rest of its strand.
fn Homes.link(self, member: Numbered) -> Link? {
  position = @strands.positions[member.frame]
  home = try @links[position.strand]
  Link { run: home.run, shift: home.shift + position.number - member.number }
}

fn Homes.link_to_kin(self, members: [Numbered]) -> Link? {
  for member in members {
    position = @strands.positions[member.frame]
    for zero in @strands.all[position.strand].kin {
      home = @links[zero.strand] else continue
      return Link {
        run: home.run,
        shift: home.shift + zero.number + position.number - member.number,
      }
    }
  }

  none
}

// The runs that have some of this frame's strand by another clock, and none of its kin.
fn Homes.rival_runs(self, frame: Size) -> List<Size> {
  strand = @strands.all[@strands.positions[frame].strand]
  own = strand.kin.filter_map(zero => @links[zero.strand]?.run)
  strand.rivals.filter_map(rival => @links[rival]?.run).filter(run => not own.has(run))
}

// The run that a strand's first frame goes to: the nearest by the counter, then the one that it's
// most in step with, and then the one that began last.
fn nearest_run(satellite: Satellite, live: Tips, next: Sighting, barred: [Size]) -> Size? {
  var best: (i128, i128, Int)? = none
  live.each_in_step(next, tip => {
    step = counter.step(satellite, tip.sighting, next)
    rank = (-step.frames.abs(), -step.slip, Int(tip.run))
    if not barred.has(tip.run) and rank >= (best else rank) { best = rank }
  })

  (try best).2
}

// Part of a run that was heard without interruption. `starts` has its first frame from each strand.
data Piece { members: Members = [], starts: Members = [] }

// A strand stays in one piece until that's over, and only `join` can resume it.
fn unwrap(satellite: Satellite, all: [Frame], strands: Strands) -> List<Piece> {
  var pieces = List<Piece>(), live = Tips(satellite), homes = Homes(strands)
  for frame in frames.in_order_of_time(all) {
    sighting = all[frame].sightings[0]
    var member = Numbered { number: sighting.counter, frame }, run = pieces.size
    home = homes.link(member)
    if home is some(link) { member.number += link.shift }
    wanted = home?.run else nearest_run(satellite, live, sighting, homes.rival_runs(frame))
    if wanted is some(piece) and live.get(piece) is some(tip) {
      run = piece

      // It's measured from the latest frame if it can be, so that a slow drift doesn't add up.
      step = counter.step(satellite, tip.sighting, sighting)
      if step.is_on_time(satellite) { member.number = tip.number + step.frames }
    } else {
      pieces.push(Piece {})
    }

    if home?.run != run { pieces[run].starts.push(member) }
    pieces[run].members.push(member)
    homes.add(run, member)
    live.set(Tip { run, number: member.number, sighting })
  }

  pieces
}

// Which of a run's frames are its first and last. Rough times can make the two orders differ.
type Order = by_count | by_time

fn Order.rank(self, member: Numbered, all: [Frame]) -> (i128, Size) {
  match self {
    :by_count => (member.number, member.frame)
    :by_time => (all[member.frame].time().micros(), member.frame)
  }
}

fn Order.first(self, members: [Numbered], all: [Frame]) -> Numbered {
  members.min_by(member => @rank(member, all)) else panic("a run has a frame")
}

fn Order.last(self, members: [Numbered], all: [Frame]) -> Numbered {
  members.max_by(member => @rank(member, all)) else panic("a run has a frame")
}

// The last frame of each run so far, in one order.
data Joiner { order: Order, lasts: List<Numbered> = [], endings: Endings }

fn Joiner.new(order: Order, satellite: Satellite, all: [Frame], pieces: [Piece]) -> Joiner {
  possible = pieces.map(piece => all[order.last(piece.members, all).frame].sightings[0])
  Joiner { order, endings: Endings(satellite, possible) }
}

fn Joiner.link(self, all: [Frame], spanned: Spans, piece: [Numbered], barred: [Size]) -> Link? {
  first = @order.first(piece, all)
  to = all[first.frame].sightings[0]
  run = try @endings.run_before(to, barred)
  last = @lasts[run]
  from = all[last.frame].sightings[0]

  // Any other run's silence includes this one, so no download could span that either.
  if not spanned.reach_both(from.time, to.time) { return none }
  step = counter.step(@endings.satellite, from, to)
  Link { run, shift: last.number + step.frames - first.number }
}

// `at` is the piece's position among those that the Joiner was made for.
fn Joiner.add(edit self, all: [Frame], run: Size, at: Size, piece: [Numbered]) {
  last = @order.last(piece, all)
  @lasts.grow_to(run + 1, last)
  if @order.rank(last, all) >= @order.rank(@lasts[run], all) {
    @lasts[run] = last
    @endings.set(run, candidate: at)
  }
}

// Puts together the pieces of each run that another interrupted. A strand always stays in one run.
// Other pieces are matched by the ends that the preview shows. Failing that, they're matched by the
// frames that would have been compared if nothing had come between, or else a stray frame could
// still hide a gap.
fn join(
  satellite: Satellite,
  all: [Frame],
  strands: Strands,
  take pieces: List<Piece>,
) -> List<Members> {
  spanned = Spans(all)
  var by_count = Joiner(:by_count, satellite, all, pieces)
  var by_time = Joiner(:by_time, satellite, all, pieces)
  var runs = List<Members>(), homes = Homes(strands)
  for at, edit piece in pieces {
    var members = replace(edit piece.members, [])
    barred = piece.starts.flat_map(start => homes.rival_runs(start.frame))
    link = homes.link(members[0])
      else by_count.link(all, spanned, members, barred)
      else by_time.link(all, spanned, members, barred)
      else homes.link_to_kin(piece.starts)
      else Link { run: runs.size, shift: 0 }
    for edit member in members {
      member.number += link.shift
      homes.add(link.run, member)
    }

    by_count.add(all, link.run, at, members)
    by_time.add(all, link.run, at, members)
    if link.run == runs.size { runs.push(members) } else { runs[link.run].append(members) }
  }

  runs
}

// For each download, the positions of the first and last of these members that it has.
fn download_ranges(all: [Frame], members: [Numbered]) -> Map<Size, (Size, Size)> {
  var ranges = Map<Size, (Size, Size)>()
  for at, member in members {
    for sighting in all[member.frame].sightings {
      ranges.get_or_insert(sighting.file, (at, at)).1 = at
    }
  }

  ranges
}

// Where two clocks are close, a station's download can go to one run, and its next to another. That
// run would call the first download missing, so it's cut in two there. Each part is in order of
// number.
fn cut_at_false_gaps(
  satellite: Satellite,
  all: [Frame],
  strands: Strands,
  take members: Members,
) -> List<Members> {
  members.sort_by(member => member.number)
  var cuts = List<Size>()
  for at in 1..members.size {
    missing = members[at].number - members[at - 1].number - 1
    if missing > 0
        and strands.has_end_before(satellite, all[members[at].frame].sightings[0], missing) {
      cuts.push(at)
    }
  }

  if cuts.is_empty() { return [members] }
  ranges = download_ranges(all, members)
  var parts = List<Members>()
  for at in reverse cuts {
    // A download's own gap is always shown.
    if not ranges.any((_, range) => range.0 < at <= range.1) { parts.push(members.split_off(at)) }
  }

  parts.push(members)
  parts
}

// The members are in order of number.
fn summarize(satellite: Satellite, all: [Frame], members: [Numbered]) -> Run {
  wraps_at = satellite.wraps_at
  var gaps = List<Gap>()
  for at in 1..members.size {
    previous = members[at - 1]
    next = members[at]
    if next.number - previous.number > 1 {
      gaps.push(Gap {
        frames: next.number - previous.number - 1,
        first: Int((previous.number + 1).floor_mod(wraps_at)),
        last: Int((next.number - 1).floor_mod(wraps_at)),
        after: all[previous.frame].time(),
        before: all[next.frame].time(),
      })
    }
  }

  first = members[0]
  last = members[members.size - 1]
  Run {
    first: all[first.frame].sightings[0],
    last: all[last.frame].sightings[0],
    wraps: last.number.floor_div(wraps_at) - first.number.floor_div(wraps_at),
    frames: members.size,
    gaps,
  }
}

fn summarize_varying(satellite: Satellite, members: Lineup) -> Run {
  first = members.first()
  var run = Run { first, last: first, wraps: 0, frames: 0, gaps: [] }
  members.each_frame(next => {
    if run.frames > 0 {
      if next.counter <= run.last.counter { run.wraps += 1 }
      if gaps.when_varying(satellite, run.last, next) is some(gap) { run.gaps.push(gap) }
    }

    run.last = next
    run.frames += 1
  })

  run
}

// The runs are in the order in which they began.
pub fn find(satellite: Satellite, all: [Frame]) -> List<Run> {
  if satellite.pace is :varying {
    return varying.line_up(satellite, all).map(run => summarize_varying(satellite, run))
  }

  strands = Strands(satellite, all)
  joined = join(satellite, all, strands, unwrap(satellite, all, strands))
  var runs = List<((i128, Size), Run)>()
  for members in take joined {
    for part in cut_at_false_gaps(satellite, all, strands, members) {
      began = Order.by_time.rank(Order.by_time.first(part, all), all)
      runs.push((began, summarize(satellite, all, part)))
    }
  }

  runs.sort_by(((began, _)) => began)
  runs.map(((_, run)) => run)
}
