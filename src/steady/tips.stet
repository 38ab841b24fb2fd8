// The pieces that may still go on, as a steady satellite's frames are taken in order of time.
//
// Like Endings, it finds what's in step with a frame by phase. But the best piece depends on that
// frame, so this visits them all, which is cheap since a piece is soon over. And any frame may come
// to be a tip, whereas Endings needs a slot for each candidate from the start.
import sorted
import ../counter
import ../frames { Stamp }
import ../satellites { Satellite, nanoseconds }

// A piece's latest frame, and that frame's unwrapped counter.
pub data Tip { piece: Size, number: i128, stamp: Stamp }

// A piece is over once it has been silent for this long while another is heard. Otherwise a later
// restart could happen to fit it.
pub fn is_long_silence(satellite: Satellite, silence: Duration) -> Bool {
  nanoseconds(silence) > satellite.frame_interval + nanoseconds(satellite.tolerance)
}

pub type Tips {
  satellite: Satellite,
  // That of the piece that took the previous frame.
  current: Tip? = none,
  // The others, by their pieces.
  waiting: Map<Size, Tip> = Map(),
  // Garbled counters can make too many of those to try them all.
  by_phase: sorted.SortedSet<(i128, Size)>,
  // Each time that a piece began to wait, oldest first.
  by_time: Deque<(Moment, Size)> = Deque(),
}

pub fn Tips.new(satellite: Satellite) -> Tips {
  Tips { satellite, by_phase: sorted.SortedSet.new() }
}

fn Tips.start_waiting(edit self, tip: Tip) {
  @waiting[tip.piece] = tip
  _ = @by_phase.add((counter.phase(@satellite, tip.stamp), tip.piece))
  @by_time.push_back((tip.stamp.time, tip.piece))
}

fn Tips.stop_waiting(edit self, piece: Size) {
  tip = @waiting.swap_remove(piece) else return
  _ = @by_phase.remove((counter.phase(@satellite, tip.stamp), piece))
}

// Gives the next frame to a piece, which may be new, and drops the pieces that are then over.
pub fn Tips.set(edit self, tip: Tip) {
  if replace(edit @current, tip) is some(previous) and previous.piece != tip.piece {
    @stop_waiting(tip.piece)
    @start_waiting(previous)
  }

  while @by_time.first() is some((since, piece))
      and is_long_silence(@satellite, tip.stamp.time - since) {
    if @waiting.get(piece)?.stamp.time == since { @stop_waiting(piece) }
    _ = @by_time.pop_front()
  }
}

// Returns none if the piece is over.
pub fn Tips.get(self, piece: Size) -> Tip? {
  if @current?.piece == piece { return @current }
  try @waiting.get(piece)
}

// Visits the tips that this frame is in step with.
pub fn Tips.each_in_step(self, next: Stamp, visit: fn(Tip)) {
  if @current is some(tip) and counter.step(@satellite, tip.stamp, next).is_on_time(@satellite) {
    visit(tip)
  }

  if @waiting.is_empty() { return }
  for phases in counter.phases_in_step(@satellite, next) {
    near = @by_phase.iter().at_least((phases.lowest, 0)).less_than((phases.highest + 1, 0))
    for (_, piece) in near { visit(@waiting[piece]) }
  }
}
