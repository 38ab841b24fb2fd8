#!/usr/bin/env python3
"""Stalls a prune of each archive in a tree, and meanwhile runs a command on each other one. That
has to wait just if one archive is inside the other, and no frame may be lost."""
import itertools
import pathlib
import select
import shutil

from archives import start, write_download, write_satellites

ARCHIVES = ["ar", "ar/in", "ar/in/x/y/deep", "ar/in2", "link", "other"]
DOWNLOADS = {
    "ar/in/x/y/deep/a.raw": [0, 1, 2, 3, 4],
    "ar/in/x/y/deep/b.raw": [0, 1, 2],
    "ar/in/c.raw": [3, 4, 5],
    "ar/in2/d.raw": [5, 6],
    "other/e.raw": [7],
}

# These make the preview too long for a pipe, so a command stalls until that's read.
LONG_NAMES = [f"{'B' * 20_000}{number}" for number in range(100)]


def write_tree(top):
    for name, counters in DOWNLOADS.items():
        write_download(top / name, [(counter, counter) for counter in counters], contents=bytes(counters))
    (top / "link").symlink_to("ar/in/x/y/deep")
    for archive in ARCHIVES:
        write_satellites(top / archive, [f"{name},256,1s,2s" for name in ["AURORA", *LONG_NAMES]])


def prints_within(command, seconds):
    return bool(select.select([command.stdout], [], [], seconds)[0])


cases = itertools.product(itertools.permutations(ARCHIVES, 2), [True, False])
for number, (names, both_prune) in enumerate(cases):
    top = pathlib.Path(f"tree{number}")
    write_tree(top)
    one, other = ((top / name).resolve() for name in names)
    are_nested = one.is_relative_to(other) or other.is_relative_to(one)

    first = start(top / names[0], "--move-to", f"first{number}")
    assert prints_within(first, 60)
    second = start(top / names[1], *(["--move-to", f"second{number}"] if both_prune else []))
    has_waited = not prints_within(second, 0.2 if are_nested else 60)
    for command in [first, second]:
        command.communicate(timeout=60)

    assert has_waited == are_nested, f"{names}: has_waited is {has_waited}"
    assert first.returncode == second.returncode == 0, names
    left = {frame for name in DOWNLOADS if (top / name).exists() for frame in (top / name).read_bytes()}
    assert left == set(range(8)), names
    shutil.rmtree(top)
