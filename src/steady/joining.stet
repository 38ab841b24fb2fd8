// Joins the pieces of each run that another interrupted.
import ../counter
import ../frames { Frame }
import ../satellites { Satellite }
import ../spans { Spans }
import ./endings { Endings }
import ./homes { Homes }
import ./numbering { Link, Members, Numbered }
import ./pieces { Piece }
import ./strands { Strands }

// Which of a run's frames are its first and last. Rough times can make the two orders differ.
type Order = by_count | by_time

fn Order.rank(self, member: Numbered, all: [Frame]) -> (i128, Size) {
  match self {
    :by_count => (member.number, member.frame)
    :by_time => (all[member.frame].time().micros(), member.frame)
  }
}

// A piece's members are in order of time already.
fn Order.first(self, piece: [Numbered], all: [Frame]) -> Numbered {
  if self is :by_time { return piece[0] }
  piece.min_by(member => @rank(member, all)) else panic("a run has a frame")
}

fn Order.last(self, piece: [Numbered], all: [Frame]) -> Numbered {
  if self is :by_time { return piece[piece.size - 1] }
  piece.max_by(member => @rank(member, all)) else panic("a run has a frame")
}

// The last frame of each run so far, in one order.
data Joiner { order: Order, lasts: List<Numbered> = [], endings: Endings }

fn Joiner.new(order: Order, satellite: Satellite, all: [Frame], pieces: [Piece]) -> Joiner {
  possible = pieces.map(piece => all[order.last(piece.members, all).frame].stamp())
  Joiner { order, endings: Endings(satellite, possible) }
}

fn Joiner.link(self, all: [Frame], spanned: Spans, piece: [Numbered], barred: [Size]) -> Link? {
  first = @order.first(piece, all)
  to = all[first.frame].stamp()
  run = try @endings.group_before(to, barred)
  last = @lasts[run]
  from = all[last.frame].stamp()

  // Any other run's silence includes this one, so no download could span that either.
  if not spanned.reach_both(from.time, to.time) { return none }
  step = counter.step(@endings.satellite, from, to)
  Link { group: run, shift: last.number + step.frames - first.number }
}

// `at` is the piece's position among those that the Joiner was made for.
fn Joiner.add(edit self, all: [Frame], run: Size, at: Size, piece: [Numbered]) {
  last = @order.last(piece, all)
  @lasts.grow_to(run + 1, last)
  if @order.rank(last, all) >= @order.rank(@lasts[run], all) {
    @lasts[run] = last
    @endings.set(run, candidate: at)
  }
}

// Puts together the pieces of each run that another interrupted. A strand always stays in one run.
// Other pieces are matched by the ends that the preview shows. Failing that, they're matched by the
// frames that would have been compared if nothing had come between, or else a stray frame could
// still hide a gap.
pub fn join(
  satellite: Satellite,
  all: [Frame],
  strands: Strands,
  take pieces: List<Piece>,
) -> List<Members> {
  spanned = Spans(all)
  var by_count = Joiner(:by_count, satellite, all, pieces)
  var by_time = Joiner(:by_time, satellite, all, pieces)
  var runs = List<Members>(), homes = Homes(strands)
  for at, edit piece in pieces {
    var members = replace(edit piece.members, [])

    // A strand may be resumed a great many times, so its rivals are only looked at when it's new.
    link = homes.link(members[0]) else {
      barred = piece.starts.flat_map(start => homes.of_rivals(start.frame))
      by_count.link(all, spanned, members, barred)
        else by_time.link(all, spanned, members, barred)
        else homes.link_to_kin(piece.starts)
        else Link { group: runs.size, shift: 0 }
    }

    for edit member in members {
      member.number += link.shift
      homes.add(link.group, member)
    }

    by_count.add(all, link.group, at, members)
    by_time.add(all, link.group, at, members)
    if link.group == runs.size { runs.push(members) } else { runs[link.group].append(members) }
  }

  runs
}
