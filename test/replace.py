#!/usr/bin/env python3
"""Gives the folder's name to another yard while a change waits its turn, while a plan runs, and
while cars arrive. The other yard has to stay as it was, and the change's own has to be sound."""
import fcntl
import os
import pathlib
import random
import shutil
import subprocess
import time

from plain_yard import COMMAND, yard

CARS = 30_000
CHANGES = {
    "weigh C7 5": ("", CARS),
    "run": ("".join(f"turn C{at} C{CARS - at}\n" for at in range(1, 301)), CARS),
    "arrive IN": ("".join(f"N{at} 1 1\n" for at in range(CARS)), 2 * CARS),
}


def files_in(folder):
    return {file.name: file.read_bytes() for file in pathlib.Path(folder).iterdir()}


def has_folder_open(pid):
    """Without /proc, it gives the program a second to start."""
    if not os.path.isdir("/proc/self/fd"):
        time.sleep(1)
        return True
    descriptors = pathlib.Path(f"/proc/{pid}/fd").iterdir()
    try:
        return any(os.path.samefile(descriptor, "depot") for descriptor in descriptors)
    except FileNotFoundError:
        return False


for side, kg in [("east", 1), ("west", 2)]:
    yard("init")
    yard("track", "IN")
    yard("arrive", "IN", rows=[f"C{at + 1} {kg} 1" for at in range(CARS)])
    os.rename("depot", side)

rng = random.Random(3)
for how in ["moved", "removed", "link"]:
    for words, (rows, cars) in CHANGES.items():
        for delay in [None, rng.random() / 20, rng.random() / 5]:
            shutil.copytree("east", "own")
            shutil.copytree("west", "other")
            (os.symlink if how == "link" else os.rename)("own", "depot")
            pathlib.Path("input").write_text(rows)

            # With no delay, the change is still waiting for this lock when its folder is replaced.
            lock = os.open("depot", os.O_RDONLY)
            fcntl.flock(lock, fcntl.LOCK_EX)
            with open("input") as text:
                run = subprocess.Popen(COMMAND + words.split(), stdin=text, stdout=subprocess.DEVNULL)
            while not has_folder_open(run.pid):
                assert run.poll() is None
            if delay is not None:
                fcntl.flock(lock, fcntl.LOCK_UN)
                time.sleep(delay)

            if how == "link":
                os.remove("depot")
                os.symlink("other", "depot")
            else:
                os.rename("depot", "own")
                if how == "removed":
                    shutil.rmtree("own", ignore_errors=True)  # A checkpoint may add a file meanwhile.
                os.rename("other", "depot")
            os.close(lock)

            case = (how, words, delay, run.wait())
            assert files_in("depot") == files_in("west"), case
            os.remove("depot") if how == "link" else os.rename("depot", "other")
            if how == "removed":
                assert run.returncode == 3 or (run.returncode == 0 and delay is not None), case
            else:
                os.rename("own", "depot")
                assert run.returncode == 0, case
                assert yard("check")[0].startswith(f"sound: 1 line, {cars} cars"), case
                assert files_in("depot") != files_in("east"), case

            for folder in ["depot", "own", "other"]:
                shutil.rmtree(folder, ignore_errors=True)
