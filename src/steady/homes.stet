// Keeps track of each strand's *home*, the larger group that it has gone to so far. That's a piece
// while the pieces are being made, and a run while they're being joined.
import ./numbering { Link, Numbered }
import ./strands { Strands }

pub data Homes { strands: read Strands, links: List<Link?> }

pub fn Homes.new(strands: Strands) -> Homes {
  Homes { strands, links: List.filled(strands.all.size, none) }
}

pub fn Homes.add(edit self, group: Size, member: Numbered) {
  position = @strands.positions[member.frame]
  @links[position.group] = Link { group, shift: member.number - position.number }
}

// The link that puts this frame with the rest of its strand.
pub fn Homes.link(self, member: Numbered) -> Link? {
  position = @strands.positions[member.frame]
  home = try @links[position.group]
  Link { group: home.group, shift: home.shift + position.number - member.number }
}

// The link that puts these frames with some kin of their strands.
pub fn Homes.link_to_kin(self, members: [Numbered]) -> Link? {
  for member in members {
    position = @strands.positions[member.frame]
    for zero in @strands.all[position.group].kin {
      home = @links[zero.group] else continue
      return Link {
        group: home.group,
        shift: home.shift + zero.number + position.number - member.number,
      }
    }
  }

  none
}

// The groups that have a rival of this frame's strand, and none of its kin.
pub fn Homes.of_rivals(self, frame: Size) -> List<Size> {
  strand = @strands.all[@strands.positions[frame].group]
  own = strand.kin.filter_map(zero => @links[zero.group]?.group)
  strand.rivals.filter_map(rival => @links[rival]?.group).filter(group => not own.has(group))
}
