// Finds the frames of a steady satellite that belong together, whichever clocks are wrong.
//
// A *streak* is frames of one download that are each in step with the one before, by that
// download's own times. A *strand* is streaks that have frames in common.
import ../counter
import ./endings { Endings }
import ../frames { Frame, Stamp }
import ../satellites { Satellite, nanoseconds }
import ./ties { Position, Ties }
import ./tips
import ./tracks { Heard, Track }

pub data Strand {
  // Those that have one of its frames by another clock.
  rivals: List<Size> = [],
  // Those that it's in step with, by one download's own times, across strays or a restart.
  // Each is given as where this one's number 0 would be.
  kin: List<Position> = [],
}

pub data Strands {
  all: List<Strand>,
  // One for each frame.
  positions: List<Position>,
  // Each download's last frame by the counter, in order of their own times.
  download_ends: List<Stamp>,
}

data Mark { position: Position, stamp: Stamp }
data Streak { first: Mark, latest: Mark }

// Where the next frame comes, if it's in step with this one.
fn Mark.position_of(self, satellite: Satellite, next: Stamp) -> Position? {
  step = counter.step(satellite, @stamp, next)
  if not step.is_on_time(satellite) { return none }
  Position { ..@position, number: @position.number + step.frames }
}

fn Streak.is_lone(self) -> Bool { @first == @latest }

data Finder {
  satellite: Satellite,
  ties: Ties,
  positions: List<Position?>,
  // A streak's first frame, and where it would come in the streak that it goes on from.
  resumptions: List<(Position, Position)> = [],
  download_ends: List<Stamp> = [],
}

fn Finder.add_streaks(edit self, track: Track) -> List<Streak> {
  var streaks = List<Streak>(), end: Mark? = none
  for Heard { frame, stamp } in track.frames {
    if edit streaks.last() is some(streak)
        and streak.latest.position_of(@satellite, stamp) is some(position) {
      streak.latest = Mark { position, stamp }
    } else {
      position = Position { strand: @ties.add_strand(), number: stamp.counter }
      streaks.push(Streak { first: Mark { position, stamp }, latest: Mark { position, stamp } })

      end = none
    }

    mark = streaks[streaks.size - 1].latest
    if mark.position.number >= (end else mark).position.number { end = mark }
    match @positions[frame] {
      none => @positions[frame] = mark.position
      some(known) => @ties.tie(known, mark.position)
    }
  }

  if end is some(last) { @download_ends.push(last.stamp) }
  streaks
}

// Finds which of one download's streaks go on from which. Those that strays only interrupt for a
// moment are one strand, but two lone frames may well be strays that happen to fit.
fn Finder.connect(edit self, streaks: [Streak]) {
  var endings = Endings(@satellite, streaks.map(streak => streak.latest.stamp))
  var lasts = List<Size>()
  for at, streak in streaks {
    Mark { position, stamp } = streak.first
    run = endings.run_before(stamp) else lasts.size
    endings.set(run, candidate: at)
    if run == lasts.size {
      lasts.push(at)
      continue
    }

    previous = streaks[replace(edit lasts[run], at)]
    resumed = previous.latest.position_of(@satellite, stamp) else panic("they're in step")
    if tips.is_long_silence(@satellite, stamp.time - previous.latest.stamp.time)
        or (previous.is_lone() and streak.is_lone()) {
      @resumptions.push((position, resumed))
    } else {
      @ties.tie(resumed, position)
    }
  }
}

// If any two of their frames are in step, two stations' times for one frame are at most this many
// tolerances apart: one for that step, and one for each station's rough times.
const twin_reach = 3

// They may be one frame by two clocks, at times too far apart for copies.
fn are_twins(satellite: Satellite, earlier: Frame, later: Frame) -> Bool {
  earlier.stamp().counter == later.stamp().counter
    and later.time() - earlier.time() <= satellite.tolerance * twin_reach
}

// The frames are in order of counter and then of time, so twins are side by side.
pub fn twins(satellite: Satellite, all: [Frame], at: Size) -> List<Size> {
  var found = List<Size>()
  for other in reverse 0..at {
    if not are_twins(satellite, all[other], all[at]) { break }
    found.push(other)
  }

  for other in at + 1..all.size {
    if not are_twins(satellite, all[at], all[other]) { break }
    found.push(other)
  }

  found
}

// The strands that have twins from different downloads.
fn find_rivals(satellite: Satellite, all: [Frame], positions: [Position]) -> Set<(Size, Size)> {
  var pairs = Set<(Size, Size)>()
  for at, frame in all {
    for later in at + 1..all.size {
      twin = all[later]
      if not are_twins(satellite, frame, twin) { break }
      pair = (positions[at].strand, positions[later].strand)
      if pair.0 == pair.1 or pairs.has(pair) { continue }
      holders = frame.holders()
      if not twin.holders().any(file => holders.has(file)) { _ = pairs.add(pair) }
    }
  }

  pairs
}

pub fn Strands.new(satellite: Satellite, all: [Frame], tracks: [Track]) -> Strands {
  var finder = Finder { satellite, ties: Ties(), positions: List.filled(all.size, none) }
  for track in tracks { finder.connect(finder.add_streaks(track)) }

  positions =
    finder.positions.map(found => finder.ties.resolve(found else panic("a frame has a copy")))
  var strands = List.filled(finder.ties.count(), Strand {})
  for (a, b) in find_rivals(satellite, all, positions) {
    strands[a].rivals.push(b)
    strands[b].rivals.push(a)
  }

  for (first, resumed) in finder.resumptions {
    (here, there) = (finder.ties.resolve(first), finder.ties.resolve(resumed))
    strands[here.strand].kin.push(Position { ..there, number: there.number - here.number })
    strands[there.strand].kin.push(Position { ..here, number: here.number - there.number })
  }

  Strands {
    all: strands,
    positions,
    download_ends: finder.download_ends.sorted_by(end => end.time),
  }
}
