#!/usr/bin/env python3
"""Previews a fast pass with whole-second times, from two stations whose clocks differ, among as
many strays. To try another size: crowded.py FRAMES"""
import sys

from archives import preview, write_download, write_satellites

[frames] = map(int, sys.argv[1:] or [200_000])
WRAPS_AT = 1 << 48
PER_SECOND = 100_000

write_satellites("in", [f"AURORA,{WRAPS_AT},10us,1s"])

# Both stations lose the 100 frames around the wrap. No stray is in step with anything else.
received = [((at - 1000) % WRAPS_AT, at // PER_SECOND) for at in range(frames) if not 950 <= at < 1050]
write_download("in/a.raw", received)
write_download("in/b.raw", [(counter, second + 1.5) for counter, second in received])
write_download("in/strays.raw", [((1 << 40) + 5 * PER_SECOND * at, at // PER_SECOND) for at in range(frames)])

report = preview("in")
assert report.count(f": {len(received):,} frames, counter {WRAPS_AT - 1000} to ") == 2, report[:400]
assert report.count("gap: ") == report.count(f"gap: 100 frames, counter {WRAPS_AT - 50} to 49,") == 2
assert report.count("  run ") == frames + 2
