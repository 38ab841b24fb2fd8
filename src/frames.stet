// Works out which good frames, in all the downloads, are copies of one another.
import ./satellites { Counter, Satellite, Tolerance }

pub type Digest = [u8; 32]

// One download's good copy of a frame. `file` is a position in the list of downloads.
pub data Sighting { file: Size, counter: Counter, time: Moment, digest: Digest }

// A copy's counter and time, which are all that a step from one frame to another depends on.
pub data Stamp { counter: Counter, time: Moment }

pub fn Sighting.stamp(self) -> Stamp {
  // Spec functions call this too, so other claims wouldn't notice a slip in it.
  claim result.counter == @counter and result.time == @time

  Stamp { counter: @counter, time: @time }
}

// All that was received intact from one satellite, a download at a time and in its index's order.
pub data Reception { satellite: Satellite, sightings: List<Sighting> = [] }

// The copies of one frame, in order of time.
pub type Frame { pub readonly sightings: List<Sighting> }
  claim @sightings.size > 0
  claim every a in @sightings {
    a.counter == @sightings[0].counter
      and @sightings[0].time <= a.time <= @sightings[@sightings.size - 1].time
  }

// Why a frame's copies can't stand in for one another.
pub type Disagreement = bytes | times

// Two copies that say that they're the same frame, whatever their bytes.
pub spec fn coincide(a: Sighting, b: Sighting, tolerance: Tolerance) -> Bool {
  a.counter == b.counter and (a.time.micros() - b.time.micros()).abs() <= tolerance.micros()
}

pub spec fn stands_in(a: Sighting, b: Sighting, tolerance: Tolerance) -> Bool {
  coincide(a, b, tolerance) and a.digest == b.digest
}

// No copy of the frame was left out of it.
pub spec fn is_whole(frame: [Sighting], all: [Sighting], tolerance: Tolerance) -> Bool {
  every a in frame {
    every b in all {
      if coincide(a, b, tolerance) { frame.has(b) }
    }
  }
}

// Each copy is close to the one before, so two laps can't be lumped into one disagreement.
pub spec fn is_chain(frame: [Sighting], tolerance: Tolerance) -> Bool {
  every at in 1..frame.size { coincide(frame[at - 1], frame[at], tolerance) }
}

spec fn is_in_order(sorted: [Sighting]) -> Bool {
  every j in 0..sorted.size {
    every i in 0..j {
      sorted[i].counter < sorted[j].counter
        or (sorted[i].counter == sorted[j].counter and sorted[i].time <= sorted[j].time)
    }
  }
}

spec fn is_boundary(sorted: [Sighting], at: Int, tolerance: Tolerance) -> Bool {
  not (0 < at < sorted.size and coincide(sorted[at - 1], sorted[at], tolerance))
}

// A counter value that comes again, a lap later or after a restart, comes at another time. So
// frames are matched by counter and time, and a slip in numbering the laps can't lose one.
pub fn group(sightings: [Sighting], tolerance: Tolerance) -> List<Frame> {
  claim every frame in result {
    every a in frame.sightings { sightings.has(a) }
  }

  claim every a in sightings {
    any frame in result { frame.sightings.has(a) }
  }

  claim every frame in result { is_whole(frame.sightings, sightings, tolerance) }
  claim every frame in result { is_chain(frame.sightings, tolerance) }

  sorted = sightings.sorted_by(sighting => (sighting.counter, sighting.time))
  var frames = List<Frame>(), start = 0
  while start < sorted.size {
    invariant is_boundary(sorted, start, tolerance)

    invariant every i in 0..start {
      any frame in frames { frame.sightings.has(sorted[i]) }
    }

    end = frame_end(sorted, start, tolerance)
    frames.push(Frame { sightings: copy sorted[start..end] })
    start = end
  }

  frames
}

fn frame_end(sorted: [Sighting], start: Size, tolerance: Tolerance) -> Size {
  require start < sorted.size
  proved require is_in_order(sorted)
  claim start < result <= sorted.size and is_boundary(sorted, result, tolerance)
  claim sorted[result - 1].counter == sorted[start].counter
  claim is_chain(sorted[start..result], tolerance)

  for end in start + 1..sorted.size {
    previous = sorted[end - 1]
    next = sorted[end]
    if next.counter != previous.counter or next.time - previous.time > tolerance { return end }
  }

  sorted.size
}

pub fn Frame.disagreement(self, tolerance: Tolerance) -> Disagreement? {
  claim (result is none) == every a in @sightings {
    every b in @sightings { stands_in(a, b, tolerance) }
  }

  first = @earliest()
  if @sightings.any(sighting => sighting.digest != first.digest) { return :bytes }
  if @sightings[@sightings.size - 1].time - first.time > tolerance { return :times }
  none
}

// The files that have a copy, in order and without repeats.
pub fn Frame.holders(self) -> List<Size> {
  claim every a in @sightings { result.has(a.file) }
  claim every file in result {
    any a in @sightings { a.file == file }
  }

  var files = @sightings.map(sighting => sighting.file)
  files.sort()
  files.dedup()
  files
}

// The copy with the earliest time, which stands for the frame in its run and in the preview.
pub fn Frame.earliest(self) -> Sighting { @sightings[0] }

pub fn Frame.stamp(self) -> Stamp { @earliest().stamp() }
pub fn Frame.time(self) -> Moment { @earliest().time }

// The frames' positions in order of time. A tie keeps `group`'s order, which is by counter.
pub fn in_order_of_time(all: [Frame]) -> List<Size> {
  var in_order: List<Size> = List.filled_by(all.size, frame => frame)
  in_order.sort_by_int(frame => all[frame].time().micros())
  in_order
}
