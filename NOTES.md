# Notes

## Rules that must always hold
1. Every good frame that I had before pruning is still in my archive afterward, even if several prunes run at once, and one's archive is inside another's.
2. A frame from another satellite, another restart or another lap of the counter never stands in for mine.
3. When two good copies of a frame disagree, both files stay.
4. A preview changes nothing.
5. No file is ever deleted or overwritten, even if the command is killed partway.
6. A file that can't be checked stays where it is, and stands in for nothing. That includes a download with room for an unlisted frame as long as its shortest good one.
7. No file is kept without a reason.
8. If one download has a run's frames on both sides of a gap, a stray frame never hides the gap. At a steady pace, that's a stray that's out of step with both sides, and at a varying pace, one that no frames happen to fit.
9. If each download of a steady satellite is in step by its own times, a wrong clock neither hides a gap that a download spans, nor calls a frame missing that every station received. Errors of about whole laps are excepted.
10. If a varying satellite keeps to its interval and tolerance, with no restart or stray frame, it shows as one run, and its slowing or pausing never makes an unclear restart. Every frame missed inside that run falls in a gap or a possible gap. A gap's count is never too high, and is exact unless it says "at least".
11. A prune that finishes has moved exactly the companions that its preview listed. If it's interrupted, running the same command again leaves none of them behind.
12. A file with a download's ending never moves as a companion.

## Other rules
These add to README.md, and use its terms.

### Reading the archive
- `pace` has to be spelled exactly, in lower case and without spaces. If the column is there, every row needs a cell for it, even an empty one.
- A file with no index is listed and left alone, unless it's a companion that moves, and doesn't change the exit code.
- Links aren't followed inside the archive or the destination. One in the destination that's in the place of an archive's folder can stop a prune.
- A damaged row only shows that an index reaches its download's end if no good row follows it. If it runs past that end, it also has to start inside the download, and be no longer than that index's longest good frame. Only then is it a partial last frame, and otherwise a row that runs past the end lists no bytes.
- A damaged row of length 0 lists no bytes, but can show that an index reaches the end. The unlisted stretch before it still has to pass for a header (rule 6).
- An unlisted stretch is only given as the reason for leaving a download alone if there's no other, even that the download can't be read.

### Which files stay
- A small set is the fewest files, and then the fewest bytes.
- Damaged frames count for nothing, so a download with no good frame is redundant, if its index lists every byte.
- Copies disagree if their bytes differ, or if a chain of close times links two that are further apart than the tolerance. Every file with a copy of that frame then stays, even if most agree.
- Two good rows of one index show an *unclear restart* in three cases:
  - At either pace, they have the same counter and times within three tolerances, as when the times are too coarse to tell laps apart. They needn't be consecutive.
  - At a steady pace, they're consecutive, and the counter doesn't advance in step with the times, but is within three tolerances of doing so. A repeated or out-of-order row counts.
  - At a varying pace, they're consecutive, the second doesn't follow the first, and their counters are close: the distance the shorter way round, in intervals, is at most how far apart their times are, plus three tolerances.

### Moving
- Nothing is moved if a name that's needed in the destination is taken, even a folder's, or if any download, index or listed companion has changed or gone missing since it was read. A redundant file or a companion that changes while others are being moved stays, and the command stops there. One that changes after its last check is moved, and then named in an error if it changed before the moves ended.
- When commands take turns, any folder with a satellites.csv counts as an archive. One that appears before a prune's scan, too late to be locked, stops it with exit 3.
- Folders that become empty stay.

### Companions
- Only a regular file can be one, so a named pipe can't. Nor can an index whose download is missing. A redundant download whose name fits is listed, counted and moved as a download.
- A download that can't be checked isn't redundant, so its companions stay, even if it's a link. A download that's gone from the archive holds no companion back.
- A prune that stops early may have moved the companions of a download that's still there, and no later run brings them back. Its message counts both, as in `stopped after moving 0 files and 2 companions`.

### Runs at either pace
- A frame's time is the earliest that any station gave. The preview shows that time, and a download spans a silence by it.
- Frames are put in runs in order of those times, and lowest counter first on a tie. Runs are joined and numbered in the order that they began.

### A steady satellite's runs
- A counter that pauses between passes, or drifts by more than the tolerance during a silence, begins a new run.
- Frames join a run in the first of these ways that applies. A joined run is one run in every way, including what may join it next.
  - **By a download's own times.** Frames are in one run if a download has them one after the other and in step, by its own times.
  - **While a run is still being heard.** A download that has no frame in common with a run joins it if they're in step. Of several runs, it joins the nearest by the counter.
  - **Across a silence that a download spans.** The ends that the preview shows, which go by the counter, have to be in step. If no run qualifies that way, each run's earliest and latest frames are tried. Of several runs, frames join the one that was heard last, even if their own download was in another before a stray. On a tie, they join the one that began first.
  - **Across strays,** if they're in step with their download's earlier frames, by its own times.
- A download that has no frame in common with a run doesn't join it if they have one counter at times within three tolerances, since their clocks then differ.
- Two runs are shown as one if one of them would otherwise call a frame missing that its station may have in another download, and that a further download has too.
- A run ends at a gap that no download has frames on both sides of, if another run's download ends inside it, in step with the frame after it.
- In a run that several clocks share, a frame whose times are too far apart for copies counts once for each clock.

### A varying satellite's runs
- A frame's place in a run is found by going back from its end, past the frames that follow this one, and stopping at the first that doesn't. It *fits* if it follows that one, or there is none.
- The run that took the previous frame is *open*, and so is any other if a download spans the time from its last frame to this one. A run's first and last frames go by their places, and not by their times.
- A frame goes to an open run that it fits. Failing that, it goes to one that it fits and that a download spans from its *latest* frame, but only if that shows a gap at one of the run's ends (rule 8). Otherwise it begins a new run.
- Among several runs, a frame prefers those from whose last frame its advance is 1, and then the one that took a frame most recently. But an advance of 1 doesn't favor a run if, since it last took a frame, a single other run has taken two, and one download has all three of those frames. The two needn't be in a row.
- A run's wraps are counted by the advances between its neighbors.
