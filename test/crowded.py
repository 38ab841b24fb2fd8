#!/usr/bin/env python3
"""Previews a fast pass with whole-second times, from two stations whose clocks differ, among as
many strays. To try another size: crowded.py FRAMES"""
import datetime
import os
import subprocess
import sys

[frames] = map(int, sys.argv[1:] or [200_000])
WRAPS_AT = 1 << 48
PER_SECOND = 100_000
START = datetime.datetime(2027, 1, 7)


def write_download(name, rows):
    with open(f"in/{name}", "wb") as download:
        download.truncate(len(rows))
    with open(f"in/{name}.index.csv", "w") as index:
        index.write("satellite,counter,time,status,offset,length\n")
        for at, (counter, second) in enumerate(rows):
            heard = (START + datetime.timedelta(seconds=second)).isoformat()
            index.write(f"AURORA,{counter},{heard}Z,good,{at},1\n")


os.mkdir("in")
with open("in/satellites.csv", "w") as satellites:
    satellites.write(f"satellite,wraps_at,frame_interval,time_tolerance\nAURORA,{WRAPS_AT},10us,1s\n")

# Both stations lose the 100 frames around the wrap. No stray is in step with anything else.
received = [((at - 1000) % WRAPS_AT, at // PER_SECOND) for at in range(frames) if not 950 <= at < 1050]
write_download("a.raw", received)
write_download("b.raw", [(counter, second + 1.5) for counter, second in received])
write_download("strays.raw", [((1 << 40) + 5 * PER_SECOND * at, at // PER_SECOND) for at in range(frames)])

command = [os.environ["PROGRAM"], "in"]
report = subprocess.run(command, check=True, stdout=subprocess.PIPE, text=True, timeout=120).stdout
assert report.count(f": {len(received):,} frames, counter {WRAPS_AT - 1000} to ") == 2, report[:400]
assert report.count("gap: ") == report.count(f"gap: 100 frames, counter {WRAPS_AT - 50} to 49,") == 2
assert report.count("  run ") == frames + 2
