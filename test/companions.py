#!/usr/bin/env python3
"""Kills the built program partway through a folder of many companions, and then runs it again. To
try another size: companions.py PASSES"""
import os
import pathlib
import subprocess
import sys
import time

from archives import run, start, write_download, write_satellites

passes = int(sys.argv[1]) if sys.argv[1:] else 200
archive, extras = pathlib.Path("in/troll"), pathlib.Path("out/troll")
write_satellites("in", ["AURORA,256,1s,2s"])


def write_pass(stem, numbers):
    """Returns the text of each file that it writes, by name."""
    frames = [(number % 256, number) for number in numbers]
    write_download(archive / f"{stem}.raw", frames, contents=b"x" * len(frames))
    companion_endings = ["log", "raw.sha256", "snr.png"]
    for ending in companion_endings:
        (archive / f"{stem}.{ending}").write_text(f"the {ending} of {stem}")
    names = [f"{stem}.{ending}" for ending in ["raw", "raw.index.csv", *companion_endings]]
    return {name: (archive / name).read_text() for name in names}


def contents(folder):
    return {path.name: path.read_text() for path in folder.iterdir() if path.is_file()}


staying, leaving = {}, {}
for number in range(passes):
    staying.update(write_pass(f"long{number}", [2 * number, 2 * number + 1]))
    leaving.update(write_pass(f"short{number}", [2 * number]))
os.mkfifo(archive / "short0.pipe")
os.symlink("nowhere", archive / "short0.link")

began = time.monotonic()
arguments = ["in", "--move-to", "out", "--companions"]

# One kill is aimed among the companions, and one among the downloads.
for awaited in ["short0.log", "short0.raw"]:
    with start(*arguments, stdout=subprocess.DEVNULL) as prune:
        while prune.poll() is None and not (extras / awaited).exists():
            time.sleep(0.001)
        prune.kill()
report = run(*arguments)
seconds = time.monotonic() - began

assert contents(archive) == staying and contents(extras) == leaving
assert (archive / "short0.pipe").is_fifo() and (archive / "short0.link").is_symlink()
print(f"{3 * passes:,} companions in {seconds:.1f} s. The last run: {report.splitlines()[-1]}")
