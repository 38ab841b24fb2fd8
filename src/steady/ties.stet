// Puts groups of frames together, and keeps track of how their numberings differ. It's a
// union-find.
import ./numbering { Position }

// For each group, where its number 0 is in the one that it's tied to, which at first is itself.
pub type Ties { parents: List<Position> }

pub fn Ties.new() -> Ties { Ties { parents: [] } }

pub fn Ties.count(self) -> Size { @parents.size }

pub fn Ties.add_group(edit self) -> Size {
  @parents.push(Position { group: @parents.size, number: 0 })
  @parents.size - 1
}

fn Ties.in_parent(self, position: Position) -> Position {
  parent = @parents[position.group]
  Position { group: parent.group, number: parent.number + position.number }
}

// The same position, in the group that stands for all those that are tied to this one.
pub fn Ties.resolve(edit self, position: Position) -> Position {
  var at = position
  while @parents[at.group].group != at.group {
    @parents[at.group] = @in_parent(@parents[at.group])
    at = @in_parent(at)
  }

  at
}

// Says that these are the same frame. If they're already tied, their numbers stay as they are.
pub fn Ties.tie(edit self, a: Position, b: Position) {
  (kept, other) = (@resolve(a), @resolve(b))
  if kept.group == other.group { return }
  @parents[other.group] = Position { group: kept.group, number: kept.number - other.number }
}
