// Lines a satellite's frames up into runs, from one restart to the next, and finds their gaps.
import ./counter
import ./endings { Endings }
import ./frames { Frame, Sighting }
import ./gaps { Gap }
import ./lineup { Lineup }
import ./satellites { Satellite }
import ./spans { Spans }
import ./tips { Tip, Tips }
import ./varying

pub data Run { first: Sighting, last: Sighting, wraps: i128, frames: Size, gaps: List<Gap> }

// A frame's unwrapped counter, and its position in the list of frames.
data Numbered { number: i128, frame: Size }
type Members = List<Numbered>

// Each frame is measured from the run's latest one, so that a clock's slow drift doesn't add up. If
// it's in step with several, it goes to the one that began last. Only `join` resumes a run that's
// over.
fn unwrap(satellite: Satellite, all: [Frame]) -> List<Members> {
  var runs = List<Members>(), tips = Tips(satellite)
  for frame in frames.in_order_of_time(all) {
    sighting = all[frame].sightings[0]
    var fitting: Tip? = none
    tips.each_in_step(sighting, tip => {
      if tip.run >= (fitting?.run else 0) { fitting = tip }
    })

    var next = Tip { run: runs.size, number: sighting.counter, sighting }
    if fitting is some(tip) {
      next.run = tip.run
      next.number = tip.number + counter.step(satellite, tip.sighting, sighting).frames
    }

    runs.grow_to(next.run + 1, [])
    runs[next.run].push(Numbered { number: next.number, frame })
    tips.set(next)
  }

  runs
}

// Which of a run's frames are its first and last. Rough times can make the two orders differ.
type Order = by_count | by_time

fn Order.rank(self, member: Numbered, all: [Frame]) -> (i128, Size) {
  match self {
    :by_count => (member.number, member.frame)
    :by_time => (all[member.frame].time().micros(), member.frame)
  }
}

fn Order.first(self, members: [Numbered], all: [Frame]) -> Numbered {
  members.min_by(member => @rank(member, all)) else panic("a run has a frame")
}

fn Order.last(self, members: [Numbered], all: [Frame]) -> Numbered {
  members.max_by(member => @rank(member, all)) else panic("a run has a frame")
}

// The run that a piece belongs to, and what to add to its numbers so that they follow on.
data Link { run: Size, shift: i128 }

// The last frame of each run so far, in one order.
data Joiner { order: Order, lasts: List<Numbered> = [], endings: Endings }

fn Joiner.new(order: Order, satellite: Satellite, all: [Frame], pieces: [Members]) -> Joiner {
  possible = pieces.map(piece => all[order.last(piece, all).frame].sightings[0])
  Joiner { order, endings: Endings(satellite, possible) }
}

fn Joiner.link(self, all: [Frame], spanned: Spans, piece: [Numbered]) -> Link? {
  first = @order.first(piece, all)
  to = all[first.frame].sightings[0]
  run = try @endings.run_before(to)
  last = @lasts[run]
  from = all[last.frame].sightings[0]

  // Any other run's silence includes this one, so no download could span that either.
  if not spanned.reach_both(from.time, to.time) { return none }
  step = counter.step(@endings.satellite, from, to)
  Link { run, shift: last.number + step.frames - first.number }
}

// `at` is the piece's position among those that the Joiner was made for.
fn Joiner.add(edit self, all: [Frame], run: Size, at: Size, piece: [Numbered]) {
  last = @order.last(piece, all)
  @lasts.grow_to(run + 1, last)
  if @order.rank(last, all) >= @order.rank(@lasts[run], all) {
    @lasts[run] = last
    @endings.set(run, candidate: at)
  }
}

// Puts together the pieces of each run that another interrupted. They're matched by the ends that
// the preview shows. Failing that, they're matched by the frames that `unwrap` would have compared
// if nothing had come between, or else a stray frame could still hide a gap.
fn join(satellite: Satellite, all: [Frame], take pieces: List<Members>) -> List<Members> {
  spanned = Spans(all)
  var by_count = Joiner(:by_count, satellite, all, pieces)
  var by_time = Joiner(:by_time, satellite, all, pieces)
  var runs = List<Members>()
  for at, edit piece in pieces {
    link = by_count.link(all, spanned, piece)
      else by_time.link(all, spanned, piece)
      else Link { run: runs.size, shift: 0 }
    for edit member in piece { member.number += link.shift }
    by_count.add(all, link.run, at, piece)
    by_time.add(all, link.run, at, piece)
    members = replace(edit piece, [])
    if link.run == runs.size { runs.push(members) } else { runs[link.run].append(members) }
  }

  runs
}

fn summarize(satellite: Satellite, all: [Frame], take members: Members) -> Run {
  wraps_at = satellite.wraps_at
  members.sort_by(member => member.number)
  var gaps = List<Gap>()
  for at in 1..members.size {
    previous = members[at - 1]
    next = members[at]
    if next.number - previous.number > 1 {
      gaps.push(Gap {
        frames: next.number - previous.number - 1,
        first: Int((previous.number + 1).floor_mod(wraps_at)),
        last: Int((next.number - 1).floor_mod(wraps_at)),
        after: all[previous.frame].time(),
        before: all[next.frame].time(),
      })
    }
  }

  first = members[0]
  last = members[members.size - 1]
  Run {
    first: all[first.frame].sightings[0],
    last: all[last.frame].sightings[0],
    wraps: last.number.floor_div(wraps_at) - first.number.floor_div(wraps_at),
    frames: members.size,
    gaps,
  }
}

fn summarize_varying(satellite: Satellite, members: Lineup) -> Run {
  first = members.first()
  var run = Run { first, last: first, wraps: 0, frames: 0, gaps: [] }
  members.each_frame(next => {
    if run.frames > 0 {
      if next.counter <= run.last.counter { run.wraps += 1 }
      if gaps.when_varying(satellite, run.last, next) is some(gap) { run.gaps.push(gap) }
    }

    run.last = next
    run.frames += 1
  })

  run
}

// The runs are in the order in which they began.
pub fn find(satellite: Satellite, all: [Frame]) -> List<Run> {
  if satellite.pace is :varying {
    return varying.line_up(satellite, all).map(run => summarize_varying(satellite, run))
  }

  joined = join(satellite, all, unwrap(satellite, all))
  var runs = List<Run>()
  for members in take joined { runs.push(summarize(satellite, all, members)) }
  runs
}
