# Notes

## Open questions about the spec
- **What does an index look like?** The spec doesn't say. Here it's a CSV file beside each download, which also says where each frame's bytes are. Copies are compared by those bytes, and not by a checksum in the index, so a download that was cut short or has rotted can't stand in for a sound one.
- **How rough are the times, and where does a counter wrap?** Guessing could lose frames, so the operator states both for each satellite, with its frame interval.
- **Is a small set few files or few bytes?** Here it's the fewest files, and then the fewest bytes.
- **What about a restart that the times are too rough to show?** If an index shows it, every file with a frame near it stays. If none does, two frames with the same counter, the same bytes and times within the tolerance count as one, since nothing tells them apart.

## Rules that must always hold
1. Every good frame that I had before pruning is still in my archive afterward.
2. A frame from another satellite, another restart or another lap of the counter never stands in for mine.
3. When two good copies of a frame disagree, both files stay.
4. A preview changes nothing.
5. No file is ever deleted or overwritten, even if the command is killed partway.
6. A file that can't be checked stays where it is, and stands in for nothing.
7. No file is kept without a reason.
