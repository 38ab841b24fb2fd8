#!/usr/bin/env python3
"""Previews a day of a fast and bursty channel, first as it was sent and then among stray frames.
To try another size: bursty.py FRAMES_PER_PASS"""
import random
import sys
import time

from archives import preview, write_download, write_satellites

[pass_frames] = map(int, sys.argv[1:] or [15_000])
PASSES = 14
WRAPS_AT = 1 << 48
INTERVAL_US = 100
rng = random.Random(1)


def checked_preview():
    began = time.monotonic()
    report = preview("in")
    print(f"{report.splitlines()[0]}, in {time.monotonic() - began:.1f} s")

    # Any other runs are of strays, and have gaps where those happen to fit one another.
    first_run = report.split("  run ")[1]
    assert first_run.startswith(f"1: {PASSES * (pass_frames - 50):,} frames, ")
    assert first_run.count("gap: ") == first_run.count("    gap: 50 frames, ") == PASSES
    assert "unclear" not in report
    return report


write_satellites("in", [f"AURORA,{WRAPS_AT},{INTERVAL_US}us,2s,varying"])

# Nobody gets 50 frames of each pass. One station gets the rest, but its times are late, so a frame
# that the others missed belongs thousands of places from its run's end.
strays = []
for number in range(PASSES):
    sent, now_us = [], number * 5_400_000_000
    for at in range(pass_frames):
        now_us += INTERVAL_US + (rng.randrange(6_000_000) if rng.random() < 0.0002 else 0)
        sent.append((number * pass_frames + at, now_us / 1e6))
    del sent[pass_frames // 2 : pass_frames // 2 + 50]

    write_download(f"in/{number}-late", [(counter, second + 1.5) for counter, second in sent])
    for station in range(3):
        write_download(f"in/{number}-{station}", [frame for frame in sent if rng.random() < 0.3])
    strays += [(rng.randrange(1 << 40, 1 << 47), second) for _, second in sent[::20]]

report = checked_preview()
assert report.startswith("Keep: 14 files") and "Redundant: 42 files" in report
assert report.count("  run ") == 1

write_download("in/strays", strays)
assert checked_preview().startswith("Keep: 15 files")
