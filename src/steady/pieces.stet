// Puts a steady satellite's strands together into the pieces that its runs are joined from.
import ../counter
import ../frames { Frame, Stamp }
import ../satellites { Satellite }
import ./homes { Homes }
import ./numbering { Members, Numbered }
import ./strands { Strands }
import ./tips { Tip, Tips }

// The piece that a strand's first frame goes to: the nearest by the counter, then the one that it's
// most in step with, and then the one that began last.
fn nearest_piece(satellite: Satellite, live: Tips, next: Stamp, barred: [Size]) -> Size? {
  var best: (i128, i128, Int)? = none
  live.each_in_step(next, tip => {
    step = counter.step(satellite, tip.stamp, next)
    rank = (-step.frames.abs(), -step.slip, Int(tip.piece))
    if not barred.has(tip.piece) and rank >= (best else rank) { best = rank }
  })

  (try best).2
}

// Part of a run that was heard without interruption. `starts` has its first frame from each strand.
pub data Piece { members: Members = [], starts: Members = [] }

// A strand stays in one piece until that's over, and only `join` can resume it.
pub fn unwrap(satellite: Satellite, all: [Frame], strands: Strands) -> List<Piece> {
  var pieces = List<Piece>(), live = Tips(satellite), homes = Homes(strands)
  for frame in frames.in_order_of_time(all) {
    stamp = all[frame].stamp()
    var member = Numbered { number: stamp.counter, frame }, piece = pieces.size
    home = homes.link(member)
    if home is some(link) { member.number += link.shift }
    wanted = home?.group else nearest_piece(satellite, live, stamp, homes.of_rivals(frame))
    if wanted is some(candidate) and live.get(candidate) is some(tip) {
      piece = candidate

      // It's measured from the latest frame if it can be, so that a slow drift doesn't add up.
      step = counter.step(satellite, tip.stamp, stamp)
      if step.is_on_time(satellite) { member.number = tip.number + step.frames }
    } else {
      pieces.push(Piece {})
    }

    if home?.group != piece { pieces[piece].starts.push(member) }
    pieces[piece].members.push(member)
    homes.add(piece, member)
    live.set(Tip { piece, number: member.number, stamp })
  }

  pieces
}
