#!/usr/bin/env python3
"""Previews a day of a fast and bursty channel, first as it was sent and then among stray frames.
To try another size: bursty.py FRAMES_PER_PASS"""
import datetime
import os
import random
import subprocess
import sys
import time

[pass_frames] = map(int, sys.argv[1:] or [15_000])
PASSES = 14
WRAPS_AT = 1 << 48
INTERVAL_US = 100
START = datetime.datetime(2027, 1, 7)
rng = random.Random(1)


def write_download(name, frames, late_us=0):
    with open(f"in/{name}", "wb") as download:
        download.truncate(len(frames))
    with open(f"in/{name}.index.csv", "w") as index:
        index.write("satellite,counter,time,status,offset,length\n")
        for at, (counter, sent_us) in enumerate(frames):
            heard = (START + datetime.timedelta(microseconds=sent_us + late_us)).isoformat()
            index.write(f"AURORA,{counter},{heard}Z,good,{at},1\n")


def preview():
    began = time.monotonic()
    command = [os.environ["PROGRAM"], "in"]
    report = subprocess.run(command, check=True, stdout=subprocess.PIPE, text=True, timeout=120).stdout
    print(f"{report.splitlines()[0]}, in {time.monotonic() - began:.1f} s")

    # Any other runs are of strays, and have gaps where those happen to fit one another.
    first_run = report.split("  run ")[1]
    assert first_run.startswith(f"1: {PASSES * (pass_frames - 50):,} frames, ")
    assert first_run.count("gap: ") == first_run.count("    gap: 50 frames, ") == PASSES
    assert "unclear" not in report
    return report


os.mkdir("in")
with open("in/satellites.csv", "w") as satellites:
    satellites.write("satellite,wraps_at,frame_interval,time_tolerance,pace\n")
    satellites.write(f"AURORA,{WRAPS_AT},{INTERVAL_US}us,2s,varying\n")

# Nobody gets 50 frames of each pass. One station gets the rest, but its times are late, so a frame
# that the others missed belongs thousands of places from its run's end.
strays = []
for number in range(PASSES):
    sent, now_us = [], number * 5_400_000_000
    for at in range(pass_frames):
        now_us += INTERVAL_US + (rng.randrange(6_000_000) if rng.random() < 0.0002 else 0)
        sent.append((number * pass_frames + at, now_us))
    del sent[pass_frames // 2 : pass_frames // 2 + 50]

    write_download(f"{number}-late", sent, late_us=1_500_000)
    for station in range(3):
        write_download(f"{number}-{station}", [frame for frame in sent if rng.random() < 0.3])
    strays += [(rng.randrange(1 << 40, 1 << 47), sent_us) for _, sent_us in sent[::20]]

report = preview()
assert report.startswith("Keep: 14 files") and "Redundant: 42 files" in report
assert report.count("  run ") == 1

write_download("strays", strays)
assert preview().startswith("Keep: 15 files")
