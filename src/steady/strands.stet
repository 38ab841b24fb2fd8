// Finds the strands, whose frames belong together whichever clocks are wrong, and their rivals and
// kin. The top of steady.stet explains these terms.
import ../counter
import ../frames { Frame, Stamp }
import ../satellites { Satellite, nanoseconds }
import ./endings { Endings }
import ./numbering { Position }
import ./ties { Ties }
import ./tips
import ./tracks { Heard, Track }
import ./twins { are_twins }

pub data Strand {
  // Those that have one of its frames by another clock.
  rivals: List<Size> = [],
  // Those that it's in step with, by one download's own times, across strays or a restart.
  // Each is given as where this one's number 0 would be.
  kin: List<Position> = [],
}

pub data Strands {
  all: List<Strand>,
  // Each frame's strand, and its number there.
  positions: List<Position>,
  // Each download's last frame by the counter, in order of their own times.
  download_ends: List<Stamp>,
}

data Mark { position: Position, stamp: Stamp }
data Streak { first: Mark, latest: Mark }

// Where the next frame comes, if it's in step with this one.
fn Mark.position_of(self, satellite: Satellite, next: Stamp) -> Position? {
  step = counter.step(satellite, @stamp, next)
  if not step.is_on_time(satellite) { return none }
  Position { ..@position, number: @position.number + step.frames }
}

fn Streak.is_lone(self) -> Bool { @first == @latest }

data Finder {
  satellite: Satellite,
  ties: Ties,
  positions: List<Position?>,
  // A streak's first frame, and where it would come in the streak that it goes on from.
  resumptions: List<(Position, Position)> = [],
  download_ends: List<Stamp> = [],
}

fn Finder.add_streaks(edit self, track: Track) -> List<Streak> {
  var streaks = List<Streak>(), end: Mark? = none
  for Heard { frame, stamp } in track.frames {
    if edit streaks.last() is some(streak)
        and streak.latest.position_of(@satellite, stamp) is some(position) {
      streak.latest = Mark { position, stamp }
    } else {
      position = Position { group: @ties.add_group(), number: stamp.counter }
      streaks.push(Streak { first: Mark { position, stamp }, latest: Mark { position, stamp } })
      end = none
    }

    mark = streaks[streaks.size - 1].latest
    if mark.position.number >= (end else mark).position.number { end = mark }
    match @positions[frame] {
      none => @positions[frame] = mark.position
      some(known) => @ties.tie(known, mark.position)
    }
  }

  if end is some(last) { @download_ends.push(last.stamp) }
  streaks
}

// Finds which of one download's streaks go on from which. Those that strays only interrupt for a
// moment are one strand, but two lone frames may well be strays that happen to fit.
fn Finder.connect(edit self, streaks: [Streak]) {
  var endings = Endings(@satellite, streaks.map(streak => streak.latest.stamp))

  // The last of each chain of streaks that go on from one another.
  var lasts = List<Size>()
  for at, streak in streaks {
    Mark { position, stamp } = streak.first
    chain = endings.group_before(stamp) else lasts.size
    endings.set(chain, candidate: at)
    if chain == lasts.size {
      lasts.push(at)
      continue
    }

    previous = streaks[replace(edit lasts[chain], at)]
    resumed = previous.latest.position_of(@satellite, stamp) else panic("they're in step")
    if tips.is_long_silence(@satellite, stamp.time - previous.latest.stamp.time)
        or (previous.is_lone() and streak.is_lone()) {
      @resumptions.push((position, resumed))
    } else {
      @ties.tie(resumed, position)
    }
  }
}

// The strands that have twins from different downloads.
fn find_rivals(satellite: Satellite, all: [Frame], positions: [Position]) -> Set<(Size, Size)> {
  var pairs = Set<(Size, Size)>()
  for at, frame in all {
    for later in at + 1..all.size {
      twin = all[later]
      if not are_twins(satellite, frame, twin) { break }
      pair = (positions[at].group, positions[later].group)
      if pair.0 == pair.1 or pairs.has(pair) { continue }
      holders = frame.holders()
      if not twin.holders().any(file => holders.has(file)) { _ = pairs.add(pair) }
    }
  }

  pairs
}

pub fn Strands.new(satellite: Satellite, all: [Frame], tracks: [Track]) -> Strands {
  var finder = Finder { satellite, ties: Ties(), positions: List.filled(all.size, none) }
  for track in tracks { finder.connect(finder.add_streaks(track)) }

  positions =
    finder.positions.map(found => finder.ties.resolve(found else panic("a frame has a copy")))
  var strands = List.filled(finder.ties.count(), Strand {})
  for (a, b) in find_rivals(satellite, all, positions) {
    strands[a].rivals.push(b)
    strands[b].rivals.push(a)
  }

  for (first, resumed) in finder.resumptions {
    (here, there) = (finder.ties.resolve(first), finder.ties.resolve(resumed))
    strands[here.group].kin.push(Position { ..there, number: there.number - here.number })
    strands[there.group].kin.push(Position { ..here, number: here.number - there.number })
  }

  Strands {
    all: strands,
    positions,
    download_ends: finder.download_ends.sorted_by(end => end.time),
  }
}
