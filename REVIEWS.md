# Reviews
Both bugs below have since been fixed. So have the first review's item 1 and the second's items 1 and 2, and the owner has accepted the rest. README.md has the limits that remain.

## 2027-01-08, at 0e8b41e
One bug was found, in the gaps that the preview shows. It doesn't affect which files stay.

### Bug: a clock just beyond the tolerance hides a steady satellite's gap, or makes one up
In both cases satellites.csv has the row `A,256,1s,2s`, every row is good, and a frame's bytes are its counter in four digits. Times are on 2027-01-07, in UTC.

**A real gap vanishes.** Two stations lose the same 50 frames, and b's clock is 2.5 s fast.

| Counter | a.raw | b.raw |
|-|-|-|
| 0 | 12:00:10.0 | 12:00:12.5 |
| 1 | 12:00:11.5 | 12:00:14.0 |
| 52 | 12:01:02.5 | 12:01:05.0 |
| 53 | 12:01:04.5 | 12:01:07.0 |

- The right answer has `gap: 50 frames, counter 2 to 51`, as the preview of either file alone does. Nobody received those frames, and both downloads span the silence. NOTES.md says that a station whose clock is out by more than the tolerance "gets a run of its own", and README.md's limits only let another run hide a steady satellite's gap if no download spans it.
- The program shows two runs of 4 frames, `counter 0 to 1` and `counter 52 to 53`, with no gap or warning, and exits with 0.

**A gap is made up.** Nothing is lost, and b's clock is 3 s fast. a.raw has counters 0, 1 and 2 at 12:00:00, :01 and :03, and b.raw has them at :03, :05 and :06.

- The right answer is a run for each station and no gap, by the same rule. Either file alone shows one run and no gap.
- The program shows three runs, and `gap: 1 frame, counter 1 to 1`, though both stations have that frame.
- Whole passes do it too. With frames n = 0 to 599 heard at n + 0.75 × (n mod 3) seconds, and 3 s later by b, it shows 5 runs and 13 gaps.

Of 2,500 small archives with rough times, one real gap and a clock 3 or 4 s out, 1,297 showed a false gap and 10 hid some or all of the real one.

### For the owner to decide
Each of these was seen, and could hurt a user, though it may be what's wanted.
1. **`--companions` can move out the only copy of good frames.** Beside a redundant `p.raw`, a download `p.part2.raw` with no index is listed as a companion and moved, with exit 0. The ticket's words call for that and README.md warns of it, but it goes against rules 1 and 6 in NOTES.md. `p.2.raw` goes too if its index is misnamed `p.2.index.csv`, though that gives exit 1.
2. **One wrong date can stop a varying satellite from being pruned.** With `A,16384,10ms,1s,varying`, two stations had the same pass on each of five days, so 5 of 10 files were redundant. When one row of the last pass was dated 1970, all 10 stayed, "near an unclear restart" that lasts 57 years. NOTES.md only says "within three tolerances of those rows", but all the time between the rows counts too, and a test expects that. At a steady pace, 6 stayed.
3. **A clock that's out by about a whole lap hides a steady satellite's gap.** With `A,16384,1ms,1s`, one station lost frames 30,000 to 30,049. Another, 17 s fast, had just frames 0 to 19,999, and the gap vanished. Both files stay, in a disagreement.
4. **Strays that fit each other show a false gap at a steady pace too,** as counters 100 and 104 do, 4 s apart in a pass of counters 0 to 6. README.md only gives that limit for a varying pace.
5. **After an interruption, a tie can part a keeper from its companions,** as NOTES.md asks. Take 0.raw to 4.raw, all one size and each with a log, whose good frames are {1,2,4}, {0,1,4}, {0,1}, {0,1,2} and {0,1,2}. From the state that a stop just after moving 1.raw leaves, the second run keeps 2.raw, and doesn't say that 2.log is in the destination.
6. **A link to a redundant download is left dangling.** `latest.raw`, which leads to `p.raw`, is "left alone" while `p.raw` moves.

The owner has already accepted these, and each behaves as described:
- The only copy of a frame leaves, with exit 0, if its row is lost and it's shorter than the others, as a second satellite's 12-byte frame is among 100-byte ones. So it does if its row wrongly says `damaged`, or if a like frame stands in for it across a restart that no index shows.
- A file that can't be checked keeps no file that disagrees with it, and a garbled damaged row can get its download left alone.
- An edit to a keeper during a prune goes unnoticed if it keeps the size and the time.
- A stray hides a gap that no download spans, or at a varying pace, one that it fits. A restart that fits the old count shows as a gap.

### What else was tried, with nothing found
- 4,057 random archives at both paces, with known contents, counters of 5 to 2^56 values, and times at the edge of the tolerance. Each kept every frame in the smallest set, and showed one run with the right gap counts. In 2,500 more, strays that were far out of step never hid a gap.
- Companions with leading and trailing dots, line breaks, 255-byte names and names that aren't UTF-8. Hard links, `satellites.raw`, and a second satellites.csv inside the archive.
- A destination with a folder or a dangling link in a companion's place, one that links back into the archive, and one on another disk. The output sent to a file that's itself a companion.
- 58 kills during prunes of 900 downloads with companions, and three prunes at once. All ended with the same files in each folder as one unbroken prune.
- An index cut at every byte, or with a byte-order mark, CR LF, blank lines, an extra column or a time zone. The years 0 and 9999. A leap second only begins a new run, if the tolerance is under a second.
- Speed: up to 100 stations on one pass, 3,000 overlapping files, stuck and coarse clocks, and a million frames with 1% garbled counters. None took over 9 s. README.md's two minutes for 200,000 strays didn't come up: the 200,000 tried here took 2 s.

## 2027-01-08, at 50488ad
This review looked where the one above didn't. It found one bug, again in the gaps that the preview shows, and not in which files stay. The first item for the owner is likelier to come up than the bug is.

### Bug: with whole-second times, strays at a wrap hide a steady satellite's gap, or make gaps up
In both cases satellites.csv has the row `A,65536,1ms,1s`, every row is good, and a frame's bytes are its counter in at least four digits. Times are on 2027-01-07, in UTC. b.raw has 16 strays, with counters 3500, 7000 and so on up to 56000, all at 12:00:00. Each is more than 3 s out of step with a.raw's frames of that second, and with the other strays.

**A real gap vanishes.** a.raw has counter 65500 and then 50, both at 12:00:00.

- The right answer has `gap: 85 frames, counter 65501 to 49`, by rule 9 in NOTES.md. The program shows that if the last stray is left out.
- With all 16, it shows 18 runs of 1 frame, with no gap or warning, and exits with 0.

**Gaps are made up.** a.raw has all 3,000 frames from counter 64000, through the wrap, to 1463. The first thousand are at 11:59:59, the next at 12:00:00, and the last at 12:00:01.

- The right answer has one run of 3,000 frames and no gap, since none was lost. Again, the program shows that with 15 strays.
- With 16, it splits that run in two, and shows `gap: 536 frames, counter 65000 to 65535` and `gap: 464 frames, counter 0 to 463`. a.raw has every one of those frames.
- Random strays do it too. With `A,262144,250us,1s`, a million frames and just under 1% of strays, it called 4,000 frames missing at one of the three wraps.

### For the owner to decide
Each of these was seen, and could hurt a user, though it may be what's wanted.
1. **At a varying pace, an ordinary restart can hide a later gap, or make one up,** with no stray and no wrong clock. That follows from the owner's rule that a frame prefers a run from which its advance is 1, but it isn't among README.md's limits. With `A,16384,1s,2s,varying`, one download has counters n = 0 to 99 at n seconds, and after a restart, n = 0 to 149 at 110 + n seconds.
   - If the second run's frames 50 to 99 are lost, the preview has runs of `counter 0 to 149` and `counter 0 to 49`, with no gap or warning. So nobody would ask for those 50 frames again.
   - If none is lost, but frame 100 is heard 1.5 s late, it shows `gap: 1 frame, counter 100 to 100`.
   - A steady pace gets both right. Of 2,940 random archives with one or two clear restarts inside a download, 57 hid lost frames and 141 showed a false gap.
2. **Pruning an archive and one inside it at once can move out every copy of a frame.** README.md says that nothing else should write to the archive, but NOTES.md says that one command waits for another, and these two don't. With a satellites.csv in both `ar` and `ar/in`, each of 300 passes had frames 0 to 4 in `in/a.raw`, 0 to 2 in `in/b.raw`, and 3 to 5 in `c.raw`. In 2 of 24 tries, with the inner prune begun 50 or 80 ms later, all 600 inner downloads left. Both commands then exited with 3, and neither put anything back.
3. **A prune can take a gap out of later previews,** by moving the only download that spans it. With `A,256,1s,2s` and counter n at n seconds, a.raw has 0 to 4, b.raw has 20 to 24, c.raw has 4 and 20, and d.raw has a stray 130 at 12 s. The prune shows a gap of 15 frames and moves c.raw, and the next preview shows no gap.
4. **An unrelated file in the destination can silence "its download is missing".** If the archive has lost `p.raw`, and the destination has any `p.raw` with no index, a prune moves `p.raw.index.csv` beside it, says `Finished an earlier move of 1 file`, and exits with 0. A preview had listed that index as left alone, with exit 1.
5. **A varying satellite whose counter starts again with each burst is slow,** though README.md only warns of strays. With `A,4294967296,10ms,1s,varying`, take one download with bursts of 5 to 30 frames at random, 2 s apart. 40,000 bursts took 10 s, and 120,000 took 110 s. At a steady pace they took 1 s and 3 s.
6. **One bad station can flood the preview,** since each set of files gets its own `disagreement` line. Twelve stations that each missed 30% of a pass at random, one of them with wrong bytes, gave 1,895 such lines.

### What else was tried, with nothing found
- 6,000 random archives with restarts, up to five stations, rough times and lost frames, half at each pace. Each kept every frame, and the smallest set wherever no restart was unclear. All the steady ones had the right runs and gaps.
- 24 passes with 15 to 120 stations, where the search may settle for a larger set. It never kept more files than a greedy choice does.
- Destinations that reach into the archive through `..`, a missing folder or a dangling link, and a satellites.csv that's a link or a pipe. All were refused.
- Offsets and lengths up to 2^64, frames that differ beyond 4 GB, February 30, times with no zone, misspelled statuses, and intervals from 1 ns to 292 years.
- 500 folders, and one 300 deep, with a limit of 64 open files.
- Speed: 8,000 satellites, 20 to 200 stations that each miss 10% to 70% of a pass at random, and 100,000 frames a second at a varying pace. None took over 6 s.

Power cuts, disk faults and file permissions weren't tried.
