// Puts strands of frames together, and keeps track of how their numberings differ. It's a
// union-find.

// A frame's unwrapped counter, as one strand numbers it.
pub data Position { strand: Size, number: i128 }

// For each strand, where its number 0 is in the one that it's tied to, which at first is itself.
pub type Ties { parents: List<Position> }

pub fn Ties.new() -> Ties { Ties { parents: [] } }

pub fn Ties.count(self) -> Size { @parents.size }

pub fn Ties.add_strand(edit self) -> Size {
  @parents.push(Position { strand: @parents.size, number: 0 })
  @parents.size - 1
}

fn Ties.in_parent(self, position: Position) -> Position {
  parent = @parents[position.strand]
  Position { strand: parent.strand, number: parent.number + position.number }
}

// The same position, in the strand that stands for all those that are tied to this one.
pub fn Ties.resolve(edit self, position: Position) -> Position {
  var at = position
  while @parents[at.strand].strand != at.strand {
    @parents[at.strand] = @in_parent(@parents[at.strand])
    at = @in_parent(at)
  }

  at
}

// Says that these are the same frame. If they're already tied, their numbers stay as they are.
pub fn Ties.tie(edit self, a: Position, b: Position) {
  (kept, other) = (@resolve(a), @resolve(b))
  if kept.strand == other.strand { return }
  @parents[other.strand] = Position { strand: kept.strand, number: kept.number - other.number }
}
