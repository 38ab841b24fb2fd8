#!/usr/bin/env python3
"""Previews a download with a stray frame in each of a great many silences, which would take hours
if each run were tried against every other. To try another size: many_runs.py SILENCES"""
import sys

from archives import preview, write_download, write_satellites

[silences] = map(int, sys.argv[1:] or [200_000])


def check_preview():
    report = preview("in")
    assert f"  run 1: {silences + 1:,} frames, counter 0 to {10 * silences} " in report, report[:400]
    assert report.count("    gap: 9 frames, ") == silences
    assert report.count("  run ") == silences + 1


write_satellites("in", [f"AURORA,{1 << 40},1s,2s"])

# A frame is heard every five seconds. Every other one is a stray, and in step with nothing else.
frames = [(50 * at if at % 2 else 5 * at, 5 * at) for at in range(2 * silences + 1)]
write_download("in/pass.raw", frames)
check_preview()

# A download without the strays makes one strand of the run, which every stray interrupts.
write_download("in/clean.raw", frames[::2])
check_preview()
