// Puts a steady satellite's strands together into the pieces that its runs are joined from.
import ../counter
import ../frames { Frame, Stamp }
import ../satellites { Satellite }
import ./strands { Strands }
import ./tips { Tip, Tips }

// A frame's unwrapped counter, and its position in the list of frames.
pub data Numbered { number: i128, frame: Size }
pub type Members = List<Numbered>

// The run that a strand or a piece belongs to, and what to add to its numbers so that they follow
// on.
pub data Link { run: Size, shift: i128 }

// The run that each strand is in so far.
pub data Homes { strands: read Strands, links: List<Link?> }

pub fn Homes.new(strands: Strands) -> Homes {
  Homes { strands, links: List.filled(strands.all.size, none) }
}

pub fn Homes.add(edit self, run: Size, member: Numbered) {
  position = @strands.positions[member.frame]
  @links[position.strand] = Link { run, shift: member.number - position.number }
}

// The link that puts this frame with the rest of its strand.
pub fn Homes.link(self, member: Numbered) -> Link? {
  position = @strands.positions[member.frame]
  home = try @links[position.strand]
  Link { run: home.run, shift: home.shift + position.number - member.number }
}

pub fn Homes.link_to_kin(self, members: [Numbered]) -> Link? {
  for member in members {
    position = @strands.positions[member.frame]
    for zero in @strands.all[position.strand].kin {
      home = @links[zero.strand] else continue
      return Link {
        run: home.run,
        shift: home.shift + zero.number + position.number - member.number,
      }
    }
  }

  none
}

// The runs that have some of this frame's strand by another clock, and none of its kin.
pub fn Homes.rival_runs(self, frame: Size) -> List<Size> {
  strand = @strands.all[@strands.positions[frame].strand]
  own = strand.kin.filter_map(zero => @links[zero.strand]?.run)
  strand.rivals.filter_map(rival => @links[rival]?.run).filter(run => not own.has(run))
}

// The run that a strand's first frame goes to: the nearest by the counter, then the one that it's
// most in step with, and then the one that began last.
fn nearest_run(satellite: Satellite, live: Tips, next: Stamp, barred: [Size]) -> Size? {
  var best: (i128, i128, Int)? = none
  live.each_in_step(next, tip => {
    step = counter.step(satellite, tip.stamp, next)
    rank = (-step.frames.abs(), -step.slip, Int(tip.run))
    if not barred.has(tip.run) and rank >= (best else rank) { best = rank }
  })

  (try best).2
}

// Part of a run that was heard without interruption. `starts` has its first frame from each strand.
pub data Piece { members: Members = [], starts: Members = [] }

// A strand stays in one piece until that's over, and only `join` can resume it.
pub fn unwrap(satellite: Satellite, all: [Frame], strands: Strands) -> List<Piece> {
  var pieces = List<Piece>(), live = Tips(satellite), homes = Homes(strands)
  for frame in frames.in_order_of_time(all) {
    stamp = all[frame].stamp()
    var member = Numbered { number: stamp.counter, frame }, run = pieces.size
    home = homes.link(member)
    if home is some(link) { member.number += link.shift }
    wanted = home?.run else nearest_run(satellite, live, stamp, homes.rival_runs(frame))
    if wanted is some(piece) and live.get(piece) is some(tip) {
      run = piece

      // It's measured from the latest frame if it can be, so that a slow drift doesn't add up.
      step = counter.step(satellite, tip.stamp, stamp)
      if step.is_on_time(satellite) { member.number = tip.number + step.frames }
    } else {
      pieces.push(Piece {})
    }

    if home?.run != run { pieces[run].starts.push(member) }
    pieces[run].members.push(member)
    homes.add(run, member)
    live.set(Tip { run, number: member.number, stamp })
  }

  pieces
}
