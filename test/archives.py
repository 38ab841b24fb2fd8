"""Writes archives and runs the built program, for the scripts in this folder."""
import datetime
import os
import pathlib
import subprocess

START = datetime.datetime(2027, 1, 7)
SATELLITE_COLUMNS = ["satellite", "wraps_at", "frame_interval", "time_tolerance", "pace"]


def write_satellites(archive, rows):
    """Writes satellites.csv, which only has a column for the pace if the rows do."""
    header = ",".join(SATELLITE_COLUMNS[: len(rows[0].split(","))])
    os.makedirs(archive, exist_ok=True)
    pathlib.Path(archive, "satellites.csv").write_text("\n".join([header, *rows, ""]))


def write_download(path, frames, satellite="AURORA", frame_bytes=1, damaged=(), contents=b""):
    """Writes a download and its index. Each frame is its counter and the second that it was heard,
    and `damaged` has positions in that list. The bytes beyond `contents` are zeros."""
    os.makedirs(os.path.dirname(path), exist_ok=True)
    with open(path, "wb") as download:
        download.write(contents)
        download.truncate(len(frames) * frame_bytes)
    with open(f"{path}.index.csv", "w") as index:
        index.write("satellite,counter,time,status,offset,length\n")
        for at, (counter, second) in enumerate(frames):
            heard = (START + datetime.timedelta(seconds=second)).isoformat()
            status = "damaged" if at in damaged else "good"
            index.write(f"{satellite},{counter},{heard}Z,{status},{at * frame_bytes},{frame_bytes}\n")


def start(*arguments, stdout=subprocess.PIPE):
    return subprocess.Popen([os.environ["PROGRAM"], *arguments], stdout=stdout)


def run(*arguments, timeout=None):
    """Returns what the program prints. It has to exit with 0."""
    return subprocess.check_output([os.environ["PROGRAM"], *arguments], text=True, timeout=timeout)


def preview(archive):
    return run(archive, timeout=120)
