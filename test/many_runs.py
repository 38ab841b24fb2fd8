#!/usr/bin/env python3
"""Previews a download with a stray frame in each of a great many silences, which would take hours
if each run were tried against every other. To try another size: many_runs.py SILENCES"""
import datetime
import os
import subprocess
import sys

[silences] = map(int, sys.argv[1:] or [200_000])
START = datetime.datetime(2027, 1, 7)

os.mkdir("in")
with open("in/satellites.csv", "w") as satellites:
    satellites.write(f"satellite,wraps_at,frame_interval,time_tolerance\nAURORA,{1 << 40},1s,2s\n")


def write_download(name, frames):
    with open(f"in/{name}", "wb") as download:
        download.truncate(len(frames))
    with open(f"in/{name}.index.csv", "w") as index:
        index.write("satellite,counter,time,status,offset,length\n")
        for at, (counter, second) in enumerate(frames):
            heard = (START + datetime.timedelta(seconds=second)).isoformat()
            index.write(f"AURORA,{counter},{heard}Z,good,{at},1\n")


def check_preview():
    command = [os.environ["PROGRAM"], "in"]
    report = subprocess.run(command, check=True, stdout=subprocess.PIPE, text=True, timeout=120).stdout
    assert f"  run 1: {silences + 1:,} frames, counter 0 to {10 * silences} " in report, report[:400]
    assert report.count("    gap: 9 frames, ") == silences
    assert report.count("  run ") == silences + 1


# A frame is heard every five seconds. Every other one is a stray, and in step with nothing else.
frames = [(50 * at if at % 2 else 5 * at, 5 * at) for at in range(2 * silences + 1)]
write_download("pass.raw", frames)
check_preview()

# A download without the strays makes one strand of the run, which every stray interrupts.
write_download("clean.raw", frames[::2])
check_preview()
