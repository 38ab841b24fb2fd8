// Merges two runs if a station may have filled a gap in one with a download that went to the other.
// That can happen where two clocks are close, and would call frames missing that everyone received.
import ../counter
import ../frames { Frame }
import ../satellites { Satellite }
import ./numbering { Members, Numbered, Position }
import ./ties { Ties }
import ./tracks { Heard, Track }
import ./twins

// The lowest and highest numbers of some frames.
data Extent { lowest: i128, highest: i128 }

fn Extent.of<T>(items: [T], number: fn(T) -> i128) -> Extent {
  var extent = Extent { lowest: number(items[0]), highest: number(items[0]) }
  for item in items {
    extent.lowest = min(extent.lowest, number(item))
    extent.highest = max(extent.highest, number(item))
  }

  extent
}

// `places` has each frame's run, and its number there.
data Layout { satellite: Satellite, all: [Frame], places: List<Position>, extents: List<Extent> }

fn Layout.run_of(self, heard: Heard) -> Size { @places[heard.frame].group }

// The filler's frames, as the other download's run would number them. Returns none if the two can't
// be one station's, since they're out of step or have one frame at different times.
fn Layout.renumber(self, gapped: Track, filler: Track) -> Members? {
  var members = List<Numbered>()
  for heard in filler.frames {
    near = gapped.frame_near(heard.stamp.time)
    step = counter.step(@satellite, near.stamp, heard.stamp)
    if not step.is_on_time(@satellite) or @run_of(near) != @run_of(gapped.frames[0]) { return none }
    its_twins = twins.of(@satellite, @all, heard.frame)
    if its_twins.any(twin => @all[twin].holders().has(gapped.file)) { return none }
    members.push(Numbered { number: @places[near.frame].number + step.frames, frame: heard.frame })
  }

  members
}

// One of the filler's frames that the other download's run would call missing, though every station
// may have it.
fn Layout.missed_frame(self, gapped: Track, filler: Track) -> Numbered? {
  members = try @renumber(gapped, filler)
  own = Extent.of(gapped.frames, heard => @places[heard.frame].number)
  other = Extent.of(members, member => member.number)
  if other.highest < own.lowest or own.highest < other.lowest { return none }

  run = @run_of(gapped.frames[0])
  try members.first_where(member => {
    its_twins = twins.of(@satellite, @all, member.frame)
    is_heard_twice = not its_twins.is_empty() or @all[member.frame].holders().size > 1
    is_heard_twice
      and @extents[run].lowest < member.number < @extents[run].highest
      and its_twins.all(twin => @places[twin].group != run)
  })
}

// The downloads are in the order that they began. The runs that are returned are in no order.
pub fn merge(
  satellite: Satellite,
  all: [Frame],
  downloads: [Track],
  take runs: List<Members>,
) -> List<Members> {
  var ties = Ties(), places = List.filled(all.size, Position { group: 0, number: 0 })
  for members in runs {
    run = ties.add_group()
    for member in members {
      places[member.frame] = Position { group: run, number: member.number }
    }
  }

  extents = runs.map(members => Extent.of(members, member => member.number))
  layout = Layout { satellite, all, places, extents }
  first_runs = downloads.map(download => layout.run_of(download.frames[0]))
  for earlier, download in downloads {
    overlapping =
      downloads.partition_point(each => each.start() - download.end() <= satellite.tolerance)
    for later in earlier + 1..overlapping {
      if first_runs[earlier] == first_runs[later] { continue }
      for (gapped, filler) in [(earlier, later), (later, earlier)] {
        missed = layout.missed_frame(downloads[gapped], downloads[filler]) else continue
        ties.tie(
          Position { group: first_runs[gapped], number: missed.number },
          layout.places[missed.frame],
        )
      }
    }
  }

  for run in 0..runs.size {
    zero = ties.resolve(Position { group: run, number: 0 })
    if zero.group == run { continue }
    members = replace(edit runs[run], [])
    runs[zero.group] += members.map(each => Numbered { ..each, number: zero.number + each.number })
  }

  runs.retain(members => not members.is_empty())
  runs
}
