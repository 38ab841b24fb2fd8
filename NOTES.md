# Notes

## Open questions about the spec
- **Should a download that has already moved still protect its ending?** It's taken not to, since the rule says "in the archive". So once the last indexed `.bin` has left, even in a prune that was interrupted, the next run may move a `p.bin` with no index along with a redundant `p.raw`. Avoiding that would mean reading the destination, which a preview isn't given.
- **After a stray in its download, should a frame go back to that download's run, or to the run that was heard last?** It's taken to be the one heard last, as the rule for joining says. It only matters where two clocks are close enough for the frame to fit both, and can then hide a gap, or part of one.

## Rules that must always hold
1. Every good frame that I had before pruning is still in my archive afterward.
2. A frame from another satellite, another restart or another lap of the counter never stands in for mine.
3. When two good copies of a frame disagree, both files stay.
4. A preview changes nothing.
5. No file is ever deleted or overwritten, even if the command is killed partway.
6. A file that can't be checked stays where it is, and stands in for nothing.
7. No file is kept without a reason.
8. A download with room for an unlisted frame, as long as its shortest good one, is never moved and never stands in for another.
9. If one download has a run's frames on both sides of a gap, a stray frame that's out of step with that run never hides the gap. For a varying satellite, that's a stray that no frames happen to fit.
10. If a varying satellite keeps to its interval and tolerance, with no restart or stray frame, it shows as one run. Every frame missed inside it falls in a gap or a possible gap. A gap's count is never too high, and is exact unless it says "at least".
11. Such a satellite's slowing or pausing never makes an unclear restart.
12. A prune that finishes has moved exactly the companions that its preview listed.
13. If a prune is interrupted, running the same command again leaves none of those companions behind.
14. A file with a download's ending never moves as a companion.
15. Prunes at once lose no frame, even if one archive is inside the other.
16. If each download of a steady satellite is in step by its own times, a wrong clock neither hides a gap that a download spans, nor calls a frame missing that every station received. Errors of about whole laps are excepted.

## Other rules
- A steady satellite's restart is *unclear* if, from one good row of an index to the next, the counter doesn't advance in step with the times, but is within three tolerances of doing so. A repeated or out-of-order row counts. At either pace, it's also unclear if any two good rows of one index have the same counter, and times within three tolerances, as when the times are too coarse to tell laps apart. Every file with a frame within three tolerances of those rows, or between them, stays.
- In a disagreement, every file with a copy of that frame stays, even if most agree.
- Copies also disagree if a chain of close times links two that are further apart than the tolerance.
- A station whose clock is out by more than the tolerance gets a run of its own, except where a varying satellite's frames happen to fit. Its frames aren't compared with the others', so its run shows its own gaps. If some of its frames do count as copies of theirs, a steady satellite has one run for them all, which counts each of the other frames once for each clock.
- A steady satellite's counter that pauses between passes, or drifts by more than the tolerance during a silence, begins a new run. A restart that happens to fit the old count is shown as a gap or a wrap. Runs and gaps are only reported, and don't decide which files stay.
- Frames of a steady satellite are in one run if a download has them one after the other and in step, by its own times. Failing any other way to join, that holds across strays too.
- A download that has no frame in common with a steady run doesn't join it if they have one counter at times within three tolerances, since their clocks then differ. Of several runs that are still being heard, it joins the nearest by the counter.
- Two steady runs are shown as one if one of them would otherwise call a frame missing that its station may have in another download, and that a further download has too.
- A steady run ends at a gap that no download has frames on both sides of, if another run's download ends inside it, in step with the frame after it.
- If a steady satellite's run could join several, it joins the one that was heard last, and on a tie the one that began first. A joined run is one run in every way, including what may join it next. Runs are joined and numbered in the order that they began.
- A download spans a silence by its frames' times as the preview shows them, which are the earliest that any station gave.
- A stray frame that's in step with the frames on just one side of a gap may become part of their run, so rule 9 doesn't cover it.
- Damaged frames count for nothing, so a download with no good frame is redundant, if its index lists every byte.
- A damaged row only shows that an index reaches its download's end if no good row follows it. If it runs past that end, it also has to start inside the download, and be no longer than that index's longest good frame. Only then is it a partial last frame, and otherwise a row that runs past the end lists no bytes.
- A damaged row of length 0 lists no bytes, but can show that an index reaches the end. The unlisted stretch before it still has to pass for a header (rule 8).
- An unlisted stretch is only given as the reason for leaving a download alone if there's no other, even that the download can't be read.
- A file with no index is listed and left alone, unless it's a companion that moves, and doesn't change the exit code. Links inside the archive aren't followed. Nor are those inside the destination, and one that's in the place of an archive's folder can stop a prune.
- Nothing is moved if a name that's needed in the destination is taken, even a folder's, or if any download or index has changed since it was read. A redundant file that changes while others are being moved stays, and the command stops there. One that changes after its last check is moved, and then named in an error if it changed before the moves ended.
- A command waits while another is moving files in the same archive, or in one that's inside it or around it. Any folder with a satellites.csv counts as an archive, and one that appears before a prune's scan, too late to be locked, stops it with exit 3. Folders that become empty stay.

### Companions
README.md says what a *companion* is.
- Only a regular file can be one, so a named pipe can't. Nor can an index whose download is missing.
- A download that can't be checked isn't redundant, so its companions stay, even if it's a link. A download that's gone from the archive has no companions: it neither takes files along nor holds them back, and its ending doesn't count.
- All the companions move before any download does. So a prune that stops early may have moved the companions of a download that's still there. Its message counts both, as in `stopped after moving 0 files and 2 companions`.
- A listed companion that changes or goes missing stops a prune, just as a redundant download does.

### Varying satellites
README.md says what *advance* and *follows* mean.
- `pace` has to be spelled exactly, in lower case and without spaces. If the column is there, every row needs a cell for it, even an empty one.
- Two consecutive good rows of an index show an unclear restart if the second doesn't follow the first, and their counters are close: the distance the shorter way round, in intervals, is at most how far apart their times are, plus three tolerances.
- Frames are put in runs by their times in the preview, and lowest counter first on a tie.
- A frame's place in a run is found by going back from its end, past the frames that follow this one, and stopping at the first that doesn't. It *fits* if it follows that one, or there is none.
- The run that took the previous frame is *open*, and so is any other if a download spans the time from its last frame to this one. A run's first and last frames go by their places, and not by their times.
- A frame goes to an open run that it fits, or else begins a new one, with the exception under "Decided by the owner". Among several, it prefers those from whose last frame its advance is 1, and then the one that took a frame most recently. Runs are numbered in the order that they began.
- An advance of 1 doesn't favor a run if, since it last took a frame, a single other run has taken two, and one download has all three of those frames. The two needn't be in a row.
- A run's wraps are counted by the advances between its neighbors.

### Decided by the owner
- Rule 9 holds for a varying satellite. So a frame that fits no open run may still go to one that a download spans from its *latest* frame, but only if that shows a gap at one of the run's ends.
- A steady satellite's runs are joined by the ends that the preview shows, which go by the counter. If no run qualifies that way, each run's earliest and latest frames are tried.
- An index is a CSV file beside its download. Copies are compared by the bytes that it locates, and not by a checksum in it.
- The operator states each satellite's wrap, frame interval, tolerance and pace. None is guessed.
- A small set is the fewest files, and then the fewest bytes.
- Only an unclear restart keeps the files near it. Across any other, frames with the same counter and bytes, and times within the tolerance, count as one. That includes a quick restart with a stray good row in the middle of it, if no index has one counter from both sides.
- A plausible damaged row can show that an index reaches its download's end, and a garbled one can't.
- A file that can't be checked takes no part in disagreements. It stays, and so does one file with the other version of a frame, but further copies of that version may go.
- Nothing else should write to the archive during a prune. A change is noticed by a file's size, modification time and inode, so an edit in place that puts the time back isn't. Nor is a station that goes on writing to a moved file after the command ends.
- No download, index or satellites.csv is a companion. A redundant download whose name fits is listed, counted and moved as a download.
- A second run brings no companion back, even if it breaks a tie another way and keeps that companion's download.
