#!/usr/bin/env python3
"""Previews a download with a stray frame in each of a great many silences, which would take hours
if each run were tried against every other. To try another size: many_runs.py SILENCES"""
import datetime
import os
import subprocess
import sys

[silences] = map(int, sys.argv[1:] or [200_000])
START = datetime.datetime(2027, 1, 7)

os.mkdir("in")
with open("in/satellites.csv", "w") as satellites:
    satellites.write(f"satellite,wraps_at,frame_interval,time_tolerance\nAURORA,{1 << 40},1s,2s\n")

# A frame is heard every five seconds. Every other one is a stray, and in step with nothing else.
frames = 2 * silences + 1
with open("in/pass.raw", "wb") as download:
    download.truncate(frames)
with open("in/pass.raw.index.csv", "w") as index:
    index.write("satellite,counter,time,status,offset,length\n")
    for at in range(frames):
        second = 5 * at
        counter = 10 * second if at % 2 else second
        heard = (START + datetime.timedelta(seconds=second)).isoformat()
        index.write(f"AURORA,{counter},{heard}Z,good,{at},1\n")

command = [os.environ["PROGRAM"], "in"]
report = subprocess.run(command, check=True, stdout=subprocess.PIPE, text=True, timeout=120).stdout
assert f"  run 1: {silences + 1:,} frames, counter 0 to {10 * silences} " in report, report[:400]
assert report.count("    gap: 9 frames, ") == silences
assert report.count("  run ") == silences + 1
