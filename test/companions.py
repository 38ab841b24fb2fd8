#!/usr/bin/env python3
"""Kills the built program partway through a folder of many companions, and then runs it again. To
try another size: companions.py PASSES"""
import datetime
import os
import pathlib
import subprocess
import sys
import time

passes = int(sys.argv[1]) if sys.argv[1:] else 200
START = datetime.datetime(2027, 1, 7)
archive, extras = pathlib.Path("in/troll"), pathlib.Path("out/troll")
archive.mkdir(parents=True)
pathlib.Path("in/satellites.csv").write_text(
    "satellite,wraps_at,frame_interval,time_tolerance\nA,256,1s,2s\n")


def write_pass(stem, numbers):
    rows = ["satellite,counter,time,status,offset,length"]
    for offset, number in enumerate(numbers):
        heard = (START + datetime.timedelta(seconds=number)).isoformat()
        rows.append(f"A,{number % 256},{heard}Z,good,{offset},1")
    files = {f"{stem}.raw": "x" * len(numbers), f"{stem}.raw.index.csv": "\n".join(rows)}
    for ending in ["log", "raw.sha256", "snr.png"]:
        files[f"{stem}.{ending}"] = f"the {ending} of {stem}"
    for name, text in files.items():
        (archive / name).write_text(text)
    return files


def contents(folder):
    return {path.name: path.read_text() for path in folder.iterdir() if path.is_file()}


staying, leaving = {}, {}
for number in range(passes):
    staying.update(write_pass(f"long{number}", [2 * number, 2 * number + 1]))
    leaving.update(write_pass(f"short{number}", [2 * number]))
os.mkfifo(archive / "short0.pipe")
os.symlink("nowhere", archive / "short0.link")

began = time.monotonic()
command = [os.environ["PROGRAM"], "in", "--move-to", "out", "--companions"]

# One kill is aimed among the companions, and one among the downloads.
for awaited in ["short0.log", "short0.raw"]:
    with subprocess.Popen(command, stdout=subprocess.DEVNULL) as prune:
        while prune.poll() is None and not (extras / awaited).exists():
            time.sleep(0.001)
        prune.kill()
report = subprocess.run(command, check=True, stdout=subprocess.PIPE, text=True).stdout
seconds = time.monotonic() - began

assert contents(archive) == staying and contents(extras) == leaving
assert (archive / "short0.pipe").is_fifo() and (archive / "short0.link").is_symlink()
print(f"{3 * passes:,} companions in {seconds:.1f} s. The last run: {report.splitlines()[-1]}")
