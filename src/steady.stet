// Chooses the run for each frame of a steady satellite.
//
// Two frames are *in step* if their counters and times fit one run, to within the tolerance. With
// right clocks and no strays, a run would just go on while each frame was in step with the one
// before. The rest is for rules 8 and 9 in NOTES.md: a stray mustn't hide a gap, and a wrong clock
// mustn't hide one or make one up. None of it decides which files stay.
//
// Frames are gathered into streaks, those into strands, strands into pieces, and pieces into runs:
// - A *track* is one download's frames, by that download's own times.
// - A *streak* is part of a track, whose frames are each in step with the one before.
// - A *strand* is streaks that have a frame in common, or that strays only part for a moment.
// - A *piece* is part of a run, with no long silence in which another was heard. Such a silence
//   can spread a strand over several pieces.
//
// Three relations say what belongs together:
// - *Twins* are frames that may be one frame by two clocks, too far apart in time to be copies.
// - *Rivals* are strands with twins from different downloads. Their clocks differ, so they're kept
//   apart even where they look in step.
// - *Kin* are strands that one track has in step, but too weakly to make them one: across a long
//   silence with strays in it, or from one lone frame to another. Kin outweigh rivals.
import ./frames { Frame }
import ./satellites { Satellite }
import ./steady/cutting
import ./steady/joining
import ./steady/merging
import ./steady/numbering { Members, Numbered }
import ./steady/pieces
import ./steady/strands { Strands }
import ./steady/tracks

// When a run's earliest frame was heard, and that frame's position, which breaks a tie.
fn beginning(all: [Frame], run: [Numbered]) -> (Moment, Size) {
  run.map(member => (all[member.frame].time(), member.frame)).min() else panic("a run has a frame")
}

fn in_order_of_beginning(all: [Frame], take runs: List<Members>) -> List<Members> {
  var order = List.filled_by(runs.size, at => (beginning(all, runs[at]), at))
  order.sort()
  order.map(((_, at)) => replace(edit runs[at], []))
}

// The runs are in the order in which they began, and each one's frames are in order of number.
pub fn line_up(satellite: Satellite, all: [Frame]) -> List<Members> {
  // 1. Find the strands. A download is in step with itself however wrong its clock is, so this goes
  // by each one's own times, and no other clock can part its frames (rule 9).
  by_download = tracks.of_each_download(all)
  strands = Strands(satellite, all, by_download)

  // 2. Put strands that are in step into pieces, so that a run goes on from one download to the
  // next. A piece ends once another has taken over, or a later restart could happen to fit it.
  unbroken = pieces.unwrap(satellite, all, strands)

  // 3. A stray or another clock in a gap ends a piece too, which would hide that gap. So join the
  // pieces across it, where a download shows that they belong together (rules 8 and 9).
  joined = joining.join(satellite, all, strands, unbroken)

  // No index says which station it's from. So where two clocks are close, steps 2 and 3 can share
  // one station's downloads between two runs, and then one calls frames missing that everyone
  // received (rule 9). That only shows once the runs are whole, so the last two steps mend it.
  //
  // 4. If those downloads overlap, and one fills the other's gap, merge their runs.
  var merged = merging.merge(satellite, all, by_download, joined)
  for edit run in merged { run.sort_by(member => member.number) }

  // 5. If they come one after another, cut the run that skips one of them.
  var runs = List<Members>()
  for run in take merged {
    runs.append(cutting.cut_at_false_gaps(satellite, all, strands.download_ends, run))
  }

  in_order_of_beginning(all, runs)
}
