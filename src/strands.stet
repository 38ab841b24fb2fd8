// Finds the frames of a steady satellite that belong together, whichever clocks are wrong.
//
// A *streak* is frames of one download that are each in step with the one before, by that
// download's own times. A *strand* is streaks that have frames in common.
import ./counter
import ./endings { Endings }
import ./frames { Frame, Sighting }
import ./satellites { Counter, Satellite, nanoseconds }
import ./ties { Position, Ties }
import ./tips

pub data Strand {
  // Those that have one of its frames by another clock.
  rivals: List<Size> = [],
  // Those that it's in step with, by one download's own times, across strays or a restart.
  // Each is given as where this one's number 0 would be.
  kin: List<Position> = [],
}

pub data Strands {
  all: List<Strand>,
  // One for each frame.
  positions: List<Position>,
  // These are in the order that they began.
  downloads: List<Download>,
  // Each download's last frame by the counter, in order of their own times.
  download_ends: List<Sighting>,
}

// One download's copy of a frame, and that frame's position in the list of frames.
// Every copy has one, so it leaves out what a step doesn't need.
pub data Heard { frame: Size, counter: Counter, time: Moment }

// It has at least one frame, and they're in order of its own times.
pub data Download { file: Size, frames: List<Heard> }

pub fn Download.start(self) -> Moment { @frames[0].time }
pub fn Download.end(self) -> Moment { @frames[@frames.size - 1].time }

pub fn Download.count_before(self, time: Moment) -> Size {
  @frames.partition_point(each => each.time < time)
}

pub fn Download.sighting(self, heard: Heard) -> Sighting {
  Sighting { file: @file, counter: heard.counter, time: heard.time, digest: [0; 32] }
}

data Mark { position: Position, sighting: Sighting }
data Streak { first: Mark, latest: Mark }

// Where the next frame comes, if it's in step with this one.
fn Mark.position_of(self, satellite: Satellite, next: Sighting) -> Position? {
  step = counter.step(satellite, @sighting, next)
  if not step.is_on_time(satellite) { return none }
  Position { ..@position, number: @position.number + step.frames }
}

fn Streak.is_lone(self) -> Bool { @first == @latest }

data Finder {
  satellite: Satellite,
  ties: Ties,
  positions: List<Position?>,
  // A streak's first frame, and where it would come in the streak that it goes on from.
  resumptions: List<(Position, Position)> = [],
  download_ends: List<Sighting> = [],
}

fn Finder.add_streaks(edit self, download: Download) -> List<Streak> {
  var streaks = List<Streak>(), end: Mark? = none
  for heard in download.frames {
    sighting = download.sighting(heard)
    if edit streaks.last() is some(streak)
        and streak.latest.position_of(@satellite, sighting) is some(position) {
      streak.latest = Mark { position, sighting }
    } else {
      position = Position { strand: @ties.add_strand(), number: sighting.counter }
      streaks.push(Streak {
        first: Mark { position, sighting },
        latest: Mark { position, sighting },
      })

      end = none
    }

    mark = streaks[streaks.size - 1].latest
    if mark.position.number >= (end else mark).position.number { end = mark }
    match @positions[heard.frame] {
      none => @positions[heard.frame] = mark.position
      some(known) => @ties.tie(known, mark.position)
    }
  }

  if end is some(last) { @download_ends.push(last.sighting) }
  streaks
}

// Finds which of one download's streaks go on from which. Those that strays only interrupt for a
// moment are one strand, but two lone frames may well be strays that happen to fit.
fn Finder.connect(edit self, streaks: [Streak]) {
  var endings = Endings(@satellite, streaks.map(streak => streak.latest.sighting))
  var lasts = List<Size>()
  for at, streak in streaks {
    Mark { position, sighting } = streak.first
    run = endings.run_before(sighting) else lasts.size
    endings.set(run, candidate: at)
    if run == lasts.size {
      lasts.push(at)
      continue
    }

    previous = streaks[replace(edit lasts[run], at)]
    resumed = previous.latest.position_of(@satellite, sighting) else panic("they're in step")
    if tips.is_long_silence(@satellite, sighting.time - previous.latest.sighting.time)
        or (previous.is_lone() and streak.is_lone()) {
      @resumptions.push((position, resumed))
    } else {
      @ties.tie(resumed, position)
    }
  }
}

fn by_download(all: [Frame]) -> List<Download> {
  var by_file = Map<Size, List<Heard>>()
  for frame, copies in all {
    for sighting in copies.sightings {
      heard = Heard { frame, counter: sighting.counter, time: sighting.time }
      by_file.get_or_insert(sighting.file, []).push(heard)
    }
  }

  var downloads = List<Download>()
  for file, edit heard in by_file {
    heard.sort_by_int(each => each.time.micros())
    downloads.push(Download { file, frames: replace(edit heard, []) })
  }

  downloads.sort_by(download => download.start())
  downloads
}

// If any two of their frames are in step, two stations' times for one frame are at most this many
// tolerances apart: one for that step, and one for each station's rough times.
const twin_reach = 3

// They may be one frame by two clocks, at times too far apart for copies.
fn are_twins(satellite: Satellite, earlier: Frame, later: Frame) -> Bool {
  earlier.earliest().counter == later.earliest().counter
    and later.time() - earlier.time() <= satellite.tolerance * twin_reach
}

// The frames are in order of counter and then of time, so twins are side by side.
pub fn twins(satellite: Satellite, all: [Frame], at: Size) -> List<Size> {
  var found = List<Size>()
  for other in reverse 0..at {
    if not are_twins(satellite, all[other], all[at]) { break }
    found.push(other)
  }

  for other in at + 1..all.size {
    if not are_twins(satellite, all[at], all[other]) { break }
    found.push(other)
  }

  found
}

// The strands that have twins from different downloads.
fn find_rivals(satellite: Satellite, all: [Frame], positions: [Position]) -> Set<(Size, Size)> {
  var pairs = Set<(Size, Size)>()
  for at, frame in all {
    for later in at + 1..all.size {
      twin = all[later]
      if not are_twins(satellite, frame, twin) { break }
      pair = (positions[at].strand, positions[later].strand)
      if pair.0 == pair.1 or pairs.has(pair) { continue }
      holders = frame.holders()
      if not twin.holders().any(file => holders.has(file)) { _ = pairs.add(pair) }
    }
  }

  pairs
}

pub fn Strands.new(satellite: Satellite, all: [Frame]) -> Strands {
  var finder = Finder { satellite, ties: Ties(), positions: List.filled(all.size, none) }
  downloads = by_download(all)
  for download in downloads { finder.connect(finder.add_streaks(download)) }

  positions =
    finder.positions.map(found => finder.ties.resolve(found else panic("a frame has a copy")))
  var strands = List.filled(finder.ties.count(), Strand {})
  for (a, b) in find_rivals(satellite, all, positions) {
    strands[a].rivals.push(b)
    strands[b].rivals.push(a)
  }

  for (first, resumed) in finder.resumptions {
    (here, there) = (finder.ties.resolve(first), finder.ties.resolve(resumed))
    strands[here.strand].kin.push(Position { ..there, number: there.number - here.number })
    strands[there.strand].kin.push(Position { ..here, number: here.number - there.number })
  }

  Strands {
    all: strands,
    positions,
    downloads,
    download_ends: finder.download_ends.sorted_by(end => end.time),
  }
}

// Whether some download ends in step with this frame, and from 1 to `frames` before it.
pub fn Strands.has_end_before(self, satellite: Satellite, next: Sighting, frames: i128) -> Bool {
  longest = frames * satellite.frame_interval + nanoseconds(satellite.tolerance)
  from = @download_ends.partition_point(end => nanoseconds(next.time - end.time) > longest)
  to = @download_ends.partition_point(end => end.time - next.time <= satellite.tolerance)
  @download_ends[from..to].any(end => {
    step = counter.step(satellite, end, next)
    step.is_on_time(satellite) and 1 <= step.frames <= frames
  })
}
