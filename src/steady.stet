// Chooses the run for each frame of a steady satellite.
import ./frames { Frame }
import ./satellites { Satellite }
import ./steady/cutting
import ./steady/joining
import ./steady/merging
import ./steady/numbering { Members, Numbered }
import ./steady/pieces
import ./steady/strands { Strands }
import ./steady/tracks

// When a run's earliest frame was heard, and that frame's position, which breaks a tie.
fn beginning(all: [Frame], run: [Numbered]) -> (Moment, Size) {
  run.map(member => (all[member.frame].time(), member.frame)).min() else panic("a run has a frame")
}

// The runs are in the order in which they began, and each one's frames are in order of number.
pub fn line_up(satellite: Satellite, all: [Frame]) -> List<Members> {
  by_download = tracks.of_each_download(all)
  strands = Strands(satellite, all, by_download)
  unbroken = pieces.unwrap(satellite, all, strands)
  joined = joining.join(satellite, all, strands, unbroken)
  var merged = merging.merge(satellite, all, by_download, joined)
  for edit run in merged { run.sort_by(member => member.number) }

  var runs = List<Members>()
  for run in take merged {
    runs.append(cutting.cut_at_false_gaps(satellite, all, strands.download_ends, run))
  }

  runs.sort_by(run => beginning(all, run))
  runs
}
