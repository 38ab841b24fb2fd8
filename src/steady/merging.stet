// Merges two runs if a station may have filled a gap in one with a download that went to the other.
// That can happen where two clocks are close, and would call frames missing that everyone received.
//
// Of two tracks that overlap, `gapped` is the one whose run may have such a gap, and `filler` is
// the one that may fill it.
import ../counter
import ../frames { Frame }
import ../satellites { Satellite }
import ./numbering { Members, Numbered, Position }
import ./ties { Ties }
import ./tracks { Track }
import ./twins

// The lowest and highest numbers of some frames.
data Extent { lowest: i128, highest: i128 }

fn Extent.of<T>(items: [T], number: fn(T) -> i128) -> Extent {
  var extent = Extent { lowest: number(items[0]), highest: number(items[0]) }
  for item in items {
    extent.lowest = min(extent.lowest, number(item))
    extent.highest = max(extent.highest, number(item))
  }

  extent
}

fn Extent.overlaps(self, other: Extent) -> Bool {
  @lowest <= other.highest and other.lowest <= @highest
}

// The runs before any are merged, with a position for each frame and an extent for each run.
data Layout { satellite: Satellite, all: [Frame], positions: List<Position>, extents: List<Extent> }

fn Layout.new(satellite: Satellite, all: [Frame], runs: [Members]) -> Layout {
  var positions = List.filled(all.size, Position { group: 0, number: 0 })
  for run, members in runs {
    for member in members {
      positions[member.frame] = Position { group: run, number: member.number }
    }
  }

  extents = runs.map(members => Extent.of(members, member => member.number))
  Layout { satellite, all, positions, extents }
}

fn Layout.run_of(self, frame: Size) -> Size { @positions[frame].group }

// A track's frames may be in several runs, and this is the one that it counts for.
fn Layout.first_run(self, track: Track) -> Size { @run_of(track.frames[0].frame) }

// The filler's frames, as the other track's run would number them. Returns none if the two can't
// be one station's, since they're out of step or have one frame at different times.
fn Layout.renumber(self, gapped: Track, filler: Track) -> Members? {
  run = @first_run(gapped)
  var members = List<Numbered>()
  for heard in filler.frames {
    near = gapped.frame_near(heard.stamp.time)
    step = counter.step(@satellite, near.stamp, heard.stamp)
    if not step.is_on_time(@satellite) or @run_of(near.frame) != run { return none }
    its_twins = twins.of(@satellite, @all, heard.frame)
    if its_twins.any(twin => @all[twin].holders().has(gapped.file)) { return none }
    number = @positions[near.frame].number + step.frames
    members.push(Numbered { number, frame: heard.frame })
  }

  members
}

// Whether the run would call this frame missing, though every station may have it.
fn Layout.is_falsely_missing(self, run: Size, member: Numbered) -> Bool {
  its_twins = twins.of(@satellite, @all, member.frame)
  is_heard_twice = not its_twins.is_empty() or @all[member.frame].holders().size > 1
  is_heard_twice
    and @extents[run].lowest < member.number < @extents[run].highest
    and its_twins.all(twin => @run_of(twin) != run)
}

// One of the filler's frames that's falsely missing from the other track's run.
fn Layout.missed_frame(self, gapped: Track, filler: Track) -> Numbered? {
  members = try @renumber(gapped, filler)
  own = Extent.of(gapped.frames, heard => @positions[heard.frame].number)
  if not own.overlaps(Extent.of(members, member => member.number)) { return none }
  run = @first_run(gapped)
  try members.first_where(member => @is_falsely_missing(run, member))
}

// Tries each two tracks that overlap in time, and ties their runs if one fills the other's gap.
fn Layout.tie_filled_runs(self, tracks: [Track]) -> Ties {
  var ties = Ties()
  for _ in @extents { _ = ties.add_group() }
  first_runs = tracks.map(track => @first_run(track))
  for earlier, track in tracks {
    overlapping = tracks.partition_point(each => each.start() - track.end() <= @satellite.tolerance)
    for later in earlier + 1..overlapping {
      if first_runs[earlier] == first_runs[later] { continue }
      for (gapped, filler) in [(earlier, later), (later, earlier)] {
        missed = @missed_frame(tracks[gapped], tracks[filler]) else continue
        in_gap = Position { group: first_runs[gapped], number: missed.number }
        ties.tie(in_gap, @positions[missed.frame])
      }
    }
  }

  ties
}

// Makes one run of each set that's tied together.
fn combine(take runs: List<Members>, take ties: Ties) -> List<Members> {
  for run in 0..runs.size {
    zero = ties.resolve(Position { group: run, number: 0 })
    if zero.group == run { continue }
    members = replace(edit runs[run], [])
    runs[zero.group] += members.map(each => Numbered { ..each, number: zero.number + each.number })
  }

  runs.retain(members => not members.is_empty())
  runs
}

// The tracks are in the order that they began. The runs that are returned are in no order.
pub fn merge(
  satellite: Satellite,
  all: [Frame],
  tracks: [Track],
  take runs: List<Members>,
) -> List<Members> {
  ties = Layout(satellite, all, runs).tie_filled_runs(tracks)
  combine(runs, ties)
}
