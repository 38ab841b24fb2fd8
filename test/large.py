#!/usr/bin/env python3
"""Prunes a large made-up archive with the built program, and checks what's left against what the
satellites really sent. To try another size: large.py PASSES STATIONS FRAMES_PER_PASS"""
import os
import random
import resource
import sys
import time

from archives import run, write_download, write_satellites

passes, stations, pass_frames = map(int, sys.argv[1:] or (40, 6, 5000))
WRAPS_AT = {"AURORA": 4096, "BOREAS": 10000}
INTERVAL_MS = 10
FRAME_BYTES = 64
rng = random.Random(1)

# For each file, a bit for each frame of its pass that it has intact.
intact = {}


def write_pass(name, satellite, first_number, start_ms):
    clock_error = rng.randrange(-400, 400)
    first = max(0, rng.randrange(-pass_frames // 3, pass_frames // 3))
    end = min(pass_frames, pass_frames + rng.randrange(-pass_frames // 3, pass_frames // 3))
    frames, damaged = [], set()
    bits = ["0"] * pass_frames
    damaged_until = 0
    for at in range(first, end):
        if rng.random() < 0.002:
            damaged_until = at + rng.randrange(50)
        ms = start_ms + at * INTERVAL_MS + clock_error + rng.randrange(100)
        if at < damaged_until:
            damaged.add(len(frames))
        else:
            bits[at] = "1"
        frames.append(((first_number + at) % WRAPS_AT[satellite], ms / 1000))

    # All frames have the same bytes, so only counters and times can tell them apart.
    write_download(f"in/{name}", frames, satellite, FRAME_BYTES, damaged)
    return int("".join(bits), 2)


def union(masks):
    total = 0
    for mask in masks:
        total |= mask
    return total


# Both satellites pass at once, and they restart before every fifth pass.
for number in range(passes):
    satellite = list(WRAPS_AT)[number % 2]
    start_ms = number // 2 * 5_400_000
    first_number = number // 2 % 5 * 5_400_000 // INTERVAL_MS
    intact[number] = {}
    for station in range(stations):
        name = f"station{station}/pass{number}.raw"
        intact[number][name] = write_pass(name, satellite, first_number, start_ms)

write_satellites("in", [f"{name},{wraps_at},{INTERVAL_MS}ms,1s" for name, wraps_at in WRAPS_AT.items()])

began = time.monotonic()
report = run("in", "--move-to", "out")
seconds = time.monotonic() - began

moved = 0
for files in intact.values():
    kept = [name for name in files if os.path.exists(f"in/{name}")]
    everything = union(files.values())
    assert union(files[name] for name in kept) == everything, f"frames were lost: {kept}"
    for name in files:
        place = "in" if name in kept else "out"
        assert os.path.exists(f"{place}/{name}") and os.path.exists(f"{place}/{name}.index.csv")
        others = union(files[other] for other in kept if other != name)
        assert name not in kept or others != everything, f"{name} was kept for nothing"
    moved += len(files) - len(kept)

assert moved > 0 and report.endswith(f"Moved {moved:,} files.\n"), report[-200:]
copies = sum(bin(mask).count("1") for files in intact.values() for mask in files.values())
megabytes = resource.getrusage(resource.RUSAGE_CHILDREN).ru_maxrss // 1024
print(f"{copies:,} copies, moved {moved} of {passes * stations} files, {seconds:.1f} s, {megabytes} MB")
