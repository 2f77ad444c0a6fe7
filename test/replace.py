#!/usr/bin/env python3
"""Gives the folder's name to another yard while a change waits its turn, while a plan runs, and
while cars arrive. The other yard has to stay as it was, and the change's own has to be sound."""
import collections
import fcntl
import itertools
import os
import pathlib
import random
import shutil
import subprocess
import time

from plain_yard import COMMAND, yard

CARS = 30_000

# A command, its input, and how many cars the yard has afterward.
Change = collections.namedtuple("Change", "words input cars_after")
CHANGES = [
    Change("weigh C7 5", "", CARS),
    Change("run", "".join(f"turn C{at} C{CARS - at}\n" for at in range(1, 301)), CARS),
    Change("arrive IN", "".join(f"N{at} 1 1\n" for at in range(CARS)), 2 * CARS),
]


def files_in(folder):
    return {file.name: file.read_bytes() for file in pathlib.Path(folder).iterdir()}


def has_folder_open(pid):
    """Without /proc, it gives the program a second to start."""
    if not os.path.isdir("/proc/self/fd"):
        time.sleep(1)
        return True
    descriptors = pathlib.Path(f"/proc/{pid}/fd").iterdir()
    try:
        return any(os.path.samefile(descriptor, "depot") for descriptor in descriptors)
    except FileNotFoundError:
        return False


def remove(*names):
    for name in names:
        if os.path.islink(name):
            os.remove(name)
        else:
            shutil.rmtree(name, ignore_errors=True)


def make_original(folder, kg):
    yard("init")
    yard("track", "IN")
    yard("arrive", "IN", rows=[f"C{at + 1} {kg} 1" for at in range(CARS)])
    os.rename("depot", folder)


def race(change, replace, delay):
    """Calls `replace` that long after the change gets its turn, and returns the change's exit code.
    If the delay is None, the change is still waiting for its turn."""
    pathlib.Path("input").write_text(change.input)
    lock = os.open("depot", os.O_RDONLY)
    fcntl.flock(lock, fcntl.LOCK_EX)
    with open("input") as text:
        run = subprocess.Popen(COMMAND + change.words.split(), stdin=text, stdout=subprocess.DEVNULL)
    while not has_folder_open(run.pid):
        assert run.poll() is None
    if delay is not None:
        fcntl.flock(lock, fcntl.LOCK_UN)
        time.sleep(delay)

    replace()
    os.close(lock)
    return run.wait()


# These three give the name depot to the yard in `other`. The change's yard is then `own`, or gone.
def move_aside():
    os.rename("depot", "own")
    os.rename("other", "depot")


def remove_and_replace():
    os.rename("depot", "own")
    shutil.rmtree("own", ignore_errors=True)  # A checkpoint may add a file meanwhile.
    os.rename("other", "depot")


def repoint_link():
    os.remove("depot")
    os.symlink("other", "depot")


def expect_made_in_own_yard(change, _delay, exit_code):
    assert exit_code == 0, exit_code
    remove("depot")
    os.rename("own", "depot")
    assert yard("check")[0].startswith(f"sound: 1 line, {change.cars_after} cars")
    assert files_in("depot") != files_in("east")


def expect_stopped_unless_begun(_change, delay, exit_code):
    assert exit_code == 3 or (exit_code == 0 and delay is not None), exit_code


# How the change's yard gets the name depot, how it loses it, and what has to become of the change.
Replacement = collections.namedtuple("Replacement", "give_name replace judge")
REPLACEMENTS = [
    Replacement(os.rename, move_aside, expect_made_in_own_yard),
    Replacement(os.rename, remove_and_replace, expect_stopped_unless_begun),
    Replacement(os.symlink, repoint_link, expect_made_in_own_yard),
]


def try_case(replacement, change, delay):
    shutil.copytree("east", "own")
    shutil.copytree("west", "other")
    replacement.give_name("own", "depot")

    exit_code = race(change, replacement.replace, delay)
    assert files_in("depot") == files_in("west")
    replacement.judge(change, delay, exit_code)

    remove("depot", "own", "other")


make_original("east", kg=1)
make_original("west", kg=2)
rng = random.Random(3)
for replacement, change in itertools.product(REPLACEMENTS, CHANGES):
    for delay in [None, rng.random() / 20, rng.random() / 5]:
        print(f"{replacement.replace.__name__} during {change.words}, delay {delay}", flush=True)
        try_case(replacement, change, delay)
