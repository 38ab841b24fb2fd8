// Cuts a run where it would call another run's download missing. Where two clocks are close, a
// station's download can go to one run, and its next to another.
import ../counter
import ../frames { Frame, Stamp }
import ../satellites { Satellite, nanoseconds }
import ./numbering { Members, Numbered }

// Whether some download ends in step with this frame, and from 1 to `frames` before it.
fn has_end_before(satellite: Satellite, download_ends: [Stamp], next: Stamp, frames: i128) -> Bool {
  longest = frames * satellite.frame_interval + nanoseconds(satellite.tolerance)
  from = download_ends.partition_point(end => nanoseconds(next.time - end.time) > longest)
  to = download_ends.partition_point(end => end.time - next.time <= satellite.tolerance)
  download_ends[from..to].any(end => {
    step = counter.step(satellite, end, next)
    step.is_on_time(satellite) and 1 <= step.frames <= frames
  })
}

// The gaps that a download ends inside, each as the position of the member after it.
fn doubtful_gaps(
  satellite: Satellite,
  all: [Frame],
  download_ends: [Stamp],
  members: [Numbered],
) -> List<Size> {
  var found = List<Size>()
  for at in 1..members.size {
    missing = members[at].number - members[at - 1].number - 1
    if missing <= 0 { continue }
    (from, to) = (all[members[at - 1].frame].earliest(), all[members[at].frame].earliest())
    if from.file != to.file and has_end_before(satellite, download_ends, to.stamp(), missing) {
      found.push(at)
    }
  }

  found
}

// For each download, the positions of the first and last of these members that it has.
fn download_ranges(all: [Frame], members: [Numbered]) -> Map<Size, (Size, Size)> {
  var ranges = Map<Size, (Size, Size)>()
  for at, member in members {
    for sighting in all[member.frame].sightings {
      ranges.get_or_insert(sighting.file, (at, at)).1 = at
    }
  }

  ranges
}

// The members have to be in order of number, and so each part is too. The ends are in order of
// time.
pub fn cut_at_false_gaps(
  satellite: Satellite,
  all: [Frame],
  download_ends: [Stamp],
  take members: Members,
) -> List<Members> {
  cuts = doubtful_gaps(satellite, all, download_ends, members)
  if cuts.is_empty() { return [members] }
  ranges = download_ranges(all, members)
  var parts = List<Members>()
  for at in reverse cuts {
    // A download's own gap is always shown.
    if not ranges.any((_, range) => range.0 < at <= range.1) { parts.push(members.split_off(at)) }
  }

  parts.push(members)
  parts
}
