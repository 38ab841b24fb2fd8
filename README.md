# downprune

Several ground stations hear the same satellite, so an archive of their downloads holds most frames many times. downprune is a command that chooses a small set of files that still has every good frame. It shows you its choice and the gaps that nobody received, and then moves the other files out. It deletes nothing, and if two good copies of a frame disagree, both files stay.

## Your first prune
An *archive* is a folder of downloads, each with an index of its frames. The folder `example` is a small one, and "The archive" below says how to lay out your own.

At the top of this project, run `stet build`, which writes the program to tmp/main. Given just an archive, it shows a preview and changes nothing:

    $ tmp/main example
    Keep: 4 files, 357 bytes
      kiruna/1.raw: needed for 4 frames
      kiruna/2.raw: needed for 1 frame, in a disagreement
      troll/1.raw: needed for 5 frames
      troll/2.raw: in a disagreement
    Redundant: 1 file, 85 bytes
      svalbard/1.raw

    AURORA: 14 distinct good frames
      run 1: 10 frames, counter 252 to 7 with 1 wrap, from 2027-01-07T12:00:00.000Z to 2027-01-07T12:00:11.700Z
        gap: 2 frames, counter 4 to 5, between 2027-01-07T12:00:07.700Z and 2027-01-07T12:00:10.700Z
      run 2: 4 frames, counter 0 to 3 with 0 wraps, from 2027-01-07T12:10:00.000Z to 2027-01-07T12:10:03.000Z
      disagreement: different bytes for 1 frame, first for counter 2 at 2027-01-07T12:10:02.000Z, in kiruna/2.raw, troll/2.raw

Here svalbard/1.raw is redundant, since the keepers have all of its good frames. A *run* lasts from one restart of the satellite's counter to the next, and a *gap* is frames inside it that no station got intact.

With `--move-to`, the command prints the same preview, and then moves each redundant file and its index to the same path under that folder. Try it on a copy:

    $ cp -R example tmp/archive
    $ tmp/main tmp/archive --move-to tmp/extras
    ...
    Moved 1 file.

The folder has to be outside the archive, and on the same disk. If a move is interrupted, run the same command again.

Prunes of one archive take turns, and so do those of two archives if one is inside the other. A preview waits for such a prune too. Unrelated archives don't wait.

| Exit code | Meaning |
|-|-|
| 0 | Done. |
| 1 | Done, but some files couldn't be checked. They're listed under "Left alone". |
| 2 | It couldn't start, as when the arguments or satellites.csv are wrong. |
| 3 | It stopped early, because a file changed or couldn't be moved, or the output was lost. If a file changed, in either folder, look into that before you delete what was moved. |

## Companions
Stations leave other files beside a download, such as a pass log, a checksum or a plot. With `--companions`, the preview lists those of the redundant downloads, and `--move-to` moves them too, each to the same path under that folder:

    $ cp -R example tmp/logged
    $ echo locked > tmp/logged/svalbard/1.log
    $ tmp/main tmp/logged --move-to tmp/logged-extras --companions
    ...
    Redundant: 1 file, 85 bytes
      svalbard/1.raw
    Companions: 1 file, 7 bytes
      svalbard/1.log
    ...
    Moved 1 file and 1 companion.

A download's *stem* is its own name, without folders, up to its last dot. With no dot after the first character, it's the whole name. Its *companions* are the files in its folder whose names begin with that stem and a dot. So `pass7.raw` has `pass7.log` and `pass7.raw.sha256`, but not `pass70.log`, `pass7` or `PASS7.log`.

- Folders, symbolic links, other downloads, indexes and the archive's `satellites.csv` are never companions.
- A name's *ending* is what follows its stem, such as `.raw`. A file is never a companion if it has the ending of any indexed download in the archive, even one that can't be checked. Case matters. So a `pass7.part2.raw` with no index yet stays.
- A companion of several downloads only moves if they're all redundant. One that stays is listed under "Left alone".
- Companions have no say in which downloads are chosen.
- If a companion's name is taken in the destination, nothing moves, and the exit code is 3.
- Companions move before the downloads, so running an interrupted command again leaves none behind.

## The archive
At its top, `satellites.csv` describes each frame counter, since nothing about one is guessed. If a satellite has several, as with virtual channels, give each its own name.

    satellite,wraps_at,frame_interval,time_tolerance
    AURORA,256,1s,2s

- `wraps_at` is how many values the counter has, such as 16384 for 14 bits.
- `frame_interval` is the time from one frame to the next, such as `1.25ms`.
- `time_tolerance` is the most by which two stations' times for one frame can differ, and the most by which the time between two frames can be out. So if times are rounded, allow for that. It has to be at least `1ms`, and under a quarter of the time that the counter takes to wrap.
- `pace` is an optional column, and is `steady` or `varying`. Missing or empty means steady. See "A varying pace" below.

Beside each download NAME, at any depth, `NAME.index.csv` lists its frames in the order that they arrived:

    satellite,counter,time,status,offset,length
    AURORA,252,2027-01-07T12:00:00.0Z,good,0,17

- `status` is `good` or `damaged`. A damaged row's other cells may hold any UTF-8 text, quoted as usual in CSV. But no cell may have both a line break and the word `good`, since that's how rows look between two stray quotes.
- `offset` and `length` locate the bytes that the satellite sent, without any header of the station's.
- The rows have to reach the end of the download, so that a cut-off index is noticed. List a trailer as a damaged row.
- A byte is *listed* if a good row covers it, or a damaged row does that lies inside the download or gives a partial last frame. Rows may overlap, and may list bytes in any order.
- An unlisted stretch passes for a station's header only if it's shorter than that index's shortest good frame, and never if there's no good frame. Any other stretch may be frames whose rows were lost, so the download is left alone. List a longer header as a damaged row.

Two good frames are *copies* if they have the same satellite and counter, and times within the tolerance. One stands in for the other only if their bytes have the same SHA-256 too.

## Runs and gaps
Runs and gaps are only reported, and never decide which files stay. NOTES.md has their exact rules.

Two frames are *in step* if their counters and times fit one run, to within the tolerance. A *stray* is a good frame that doesn't fit those around it, as when its counter is garbled. If a stray or a station with a wrong clock is heard while a steady satellite's run is silent, what follows still joins that run, so long as it's in step, and some download *spans* the silence. That means that its good frames of that satellite reach both ends or beyond.

A station whose clock is out by more than the tolerance gets a run of its own, with its own gaps, except where a varying satellite's frames happen to fit. If some of its frames still count as copies of another station's, a steady satellite shows one run for both.

### A varying pace
A steady satellite sends a frame at every interval. If yours sends in bursts, slows down or pauses, set its `pace` to `varying`, and give the *shortest* time between frames as its `frame_interval`:

    satellite,wraps_at,frame_interval,time_tolerance,pace
    AURORA,256,1s,2s,steady
    BOREAS,16384,10ms,1s,varying

The *advance* from one frame to another is how far the counter goes forward, from 1 to `wraps_at`, so an equal counter is a whole lap. The second *follows* the first if that many intervals are at most the second's time minus the first's, plus the tolerance.

A run goes on for as long as its frames follow one another, however long the pauses. If another run interrupts it, it can still go on across a silence that some download spans. Once one download has a run's latest frame and two from after a restart, the old run no longer takes over when the counter comes up to its end again.

If a good row doesn't follow the satellite's previous one in its index, and their counters are close, that's an unclear restart, and the files near it stay.

Time no longer tells how many laps went by. Where there was time for another lap, the preview has one of these lines, and gives the run's wraps as "at least":

    gap: at least 2 frames, counter 4 to 5, between T and T
    possible gap: whole laps, between T and T

## Limits
### Limits that can cost a frame
In these cases, the only copy of a frame can leave the archive. It's still in the destination, so think of them before you delete anything there.
- Lost rows go unnoticed if their bytes pass for a header, or if a wrong but plausible damaged row covers them.
- Across a restart that no index shows as unclear, frames with the same counter and bytes, and times within the tolerance, count as one. That includes a quick restart with a stray good row in the middle of it, if no index has one counter from both sides.
- A download with no index still moves as a companion if its name fits, and no indexed download that's still in the archive has its ending, as with `p.raw.part` or `p.RAW`. So once the last indexed `.bin` has left, even in a prune that was interrupted, the next run may move a `p.bin` with no index along with a redundant `p.raw`.
- Nothing else should write to the archive during a prune, and no folder should be mounted twice inside it. An edit that keeps a file's size, modification time and inode isn't noticed. Nor is a station that goes on writing to a moved file after the command ends.

### Other limits on a prune
- A garbled offset or length in a damaged row can get its download left alone.
- At a varying pace, one wrong date in an index can make an unclear restart that lasts years, and keeps every file in that time.
- A file that can't be checked takes no part in disagreements. It stays, and so does one file with the other version of a frame, but further copies of that version may go.
- `--companions` doesn't collect files whose download an earlier prune has already moved.
- If a download ends in `.log`, no log moves as a companion.
- If two sets tie in both files and bytes, the run after an interruption may choose the other one, and so keep a download whose companions have already moved.
- A link to a redundant download is left dangling.
- If a download is missing, and the destination has any file of that name with no index, a prune takes that for an interrupted move, and puts the index beside it.
- A command keeps one file open for each archive inside its own, so the system's hard limit on open files has to allow for them.

### Limits that only affect the preview
- Another run can still hide a gap that no download spans, and a restart that happens to fit the old count shows as a gap or a wrap.
- A stray that's in step with the frames on just one side of a gap may become part of their run, and so hide the gap.
- A prune can move the only download that spans a gap, and later previews may then not show it.
- A clock that's out by about a whole lap can hide a steady satellite's gap. One that's only just beyond the tolerance can still hide a gap or make one up if the downloads have strays too.
- Strays that happen to fit each other show a false gap, at either pace.
- At a varying pace, a restart that the counter could have reached by counting on isn't seen, and may show as a gap.
- At a varying pace, a restart can still hide a later gap or make one up, unless one download has the old run's latest frame and two of the new run's, from before it counts past the old one's end. So a restart between passes can do either.
- At a varying pace, a stray frame or a wrong clock can show a false gap or hide a real one, where frames happen to fit it.
- Each set of files that disagree gets a line, so one bad station can flood the preview.

## Time and memory
The command reads every good frame whole, and needs about 160 bytes of memory for each copy. These times were measured on four cores.

| Job | Time |
|-|-|
| 12 million small frames, in 1.8 GB of memory | 13 seconds |
| A download with a million garbled counters | 13 seconds |
| 200,000 strays that each count up too fast | nearly two minutes |
| 120,000 bursts of a varying satellite whose counter begins again with each | nearly two minutes |
| Moving 20,000 downloads and 60,000 companions, with each move synced | 72 seconds |

An ordinary archive takes about as long at a varying pace as at a steady one, or up to half as long again if rough times put most frames far out of order.

## What's proved, and what's only tested
`stet prove` checks the proofs, which hold for every input. `stet test --scripts` runs the tests, which only try some.

The proofs only know of the good frames that the indexes list. They don't protect a frame whose row was lost, or a download with no index that moves as a companion. See "Limits that can cost a frame" above.

These things are proved of the reading:
- A download's frames are all those that were parsed from its own index, and each lies inside the download.
- A download is only used if its unlisted bytes leave no room for a frame as long as its shortest good one. With no good frame, every byte has to be listed.
- Each frame's SHA-256 is of all of its bytes and no others, if the download doesn't change while it's read.
- Each frame is credited to its own file, and to the satellite that it was parsed as. A download that was found to be unusable adds no frames, and isn't one of those that the plan decides on.

These are proved of the plan, for any frames that were read:
- Every good frame has a copy with the same SHA-256 in a file that's kept.
- If two copies have different SHA-256s, both files are kept.
- If a frame could be a copy of either of two rows in one index, its file is kept.
- Every file with a frame near an unclear restart is kept. An *unclear restart* is two rows of one index that may be from different runs or laps, and are too close to tell apart. NOTES.md has the exact rule. *Near* means within three tolerances of either row, or at any time between them, however long that is.
- Every keeper has a frame that's in no other keeper, is in a disagreement, or is near an unclear restart.
- Say that the counter jumps between two consecutive good rows of an index, because of a restart. If a frame from before it could pass for one from after it, both of their files are kept. That assumes that the satellite kept to its interval and tolerance on each side. A restart that no index shows in this way isn't covered.
- From one frame to another, a steady satellite's counter is unwrapped by the number of laps that best fits their times.

These are proved of a varying satellite that keeps to its interval and tolerance, with no restart or stray frame:
- Slowing or pausing never makes an unclear restart, if each index lists its frames once, in the order that they were sent.
- Given two of its frames in the order that they were sent, any that were missed between them make a gap or a possible gap. Its count is never too high, and is exact unless it's marked "at least". Putting the frames in that order, in one run, is only tested.

These are proved of companions, given the list of files with no index, though making that list is only tested:
- A file on that list is chosen to move just when it's a regular file, doesn't have the ending of any indexed download that was found, is named after a redundant download in its folder, and isn't named after one that's kept or can't be checked.
- No chosen file is a keeper, a redundant download, an index or satellites.csv. Without `--companions`, no companion moves.

These are proved of the moves:
- A preview makes, moves and removes nothing.
- The plan that's carried out was made from the scan of that archive, and its preview has been printed. The companions to move are those that the preview was made from.
- The mover only renames or removes the downloads that the plan doesn't keep, their indexes, and those companions. Finishing an interrupted move only touches indexes whose download was found to be gone from the archive.
- Keepers, redundant downloads, their indexes and those companions are all checked for a change before the plan's first move. Each one that moves is checked again as its turn comes, and every keeper once all the moves have succeeded. The check compares size, modification time and inode, so it misses a change that keeps all three.
- No download's move begins until every companion's move has ended without an error.
- Every keeper and its index have been synced before any download is moved.
- That the files arrive is checked on every prune. The moves only end without an error if each redundant download, its index and each of those companions have been seen in the destination, with the size and modification time that the plan was made from.
- No file is written to, and every move uses the call that refuses a name that's taken.
- Nothing is removed from the destination. An interrupted move can leave one file with a name in both folders. Only then is a name removed from the archive, once the disk has shown that it's the same file, and its folder in the destination has been synced.

The rest is only tested:
- Tests cover finding the downloads, gathering their readings, and parsing satellites.csv and the indexes. That includes which damaged rows are believed, noticing an index that was cut short, and the other reasons that a file can't be checked.
- The whole command is tried against made-up stations that know what was sent. Many quick restarts are tried against a simulated satellite whose frames all have the same bytes.
- The set is tested to be the smallest possible, by trying every set. If more than 10 files that it has to choose among overlap at once, the command may settle for a larger one.
- The runs, the gaps and the preview's words are tested. Joining, and a varying satellite's runs, are compared with slow models, and the gaps with what was really sent, among stray frames, wrong clocks and restarts.
- Tests check that a download that can't be checked is never itself taken for a companion, that the preview lists the companions in order, and that a second run moves any that are left. Which ones move is also compared with a slow model.
- Tests check the exit codes, that nothing moves if a name in the destination is taken, and that a destination inside the archive is refused.
- Tests check which indexes an interrupted move left behind, and that those arrive in the destination.
- Prunes are tried with kills, power cuts, failing disks, commands at once on one archive or on nested ones, and files that change meanwhile.
