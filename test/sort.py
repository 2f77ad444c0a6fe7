#!/usr/bin/env python3
"""Sorts a million cars in long blocks and then one by one, and kills the program during sorts."""
import random
import shutil
import subprocess
import time

from plain_yard import COMMAND, Fleet, name, new_yard, yard

TRACKS = ["IN", "T0", "T1", "T2"]
IN_THIRDS = [f"D{third}{left}=T{third}" for third in range(3) for left in range(3)]
ONE_BY_ONE = [f"D{third}{left}=T{left}" for third in range(3) for left in range(3)]


def start_with_inbound(size):
    """A destination says which third of the manifest a car is in, and its number modulo 3."""
    fleet = Fleet(lambda car: f"D{3 * (abs(car) - 1) // size}{abs(car) % 3}")
    cars = [-car if car % 7 == 0 else car for car in range(1, size + 1)]
    new_yard(fleet, {track: cars if track == "IN" else [] for track in TRACKS})
    return fleet, cars


def dealt(fleet, cars):
    """What the tracks list after a sort of one car at a time."""
    parts = [[car for car in cars if abs(car) % 3 == track] for track in range(3)]
    return [[]] + [fleet.listing(part) for part in parts]


def listings():
    return [yard("list", track) for track in TRACKS]


fleet, cars = start_with_inbound(1_000_000)
*moves, done = yard("sort", "IN", *IN_THIRDS)
assert moves == ["move C1 C333334 T0", "move C333335 C666667 T1", "move C666668 C1000000 T2"]
assert int(done.split()[1]) <= 100, done

yard("run", rows=[f"couple {track} IN" for track in TRACKS[1:]])
*moves, done = yard("sort", "IN", *ONE_BY_ONE)
assert moves == [f"move {name(car)} {name(car)} T{abs(car) % 3}" for car in cars]
assert listings() == dealt(fleet, cars)
assert yard("check")[0].startswith("sound: 4 lines, 1000000 cars")

# Enough cars that a checkpoint follows the sort. The kills are spread over the time that it takes.
fleet, cars = start_with_inbound(10_000)
before, after = listings(), dealt(fleet, cars)
shutil.copytree("depot", "unsorted")
start = time.monotonic()
yard("sort", "IN", *ONE_BY_ONE)
seconds = time.monotonic() - start

rng = random.Random(3)
for _ in range(40):
    shutil.rmtree("depot")
    shutil.copytree("unsorted", "depot")
    with open("printed", "w+") as printed:
        with subprocess.Popen(COMMAND + ["sort", "IN", *ONE_BY_ONE], stdout=printed) as run:
            time.sleep(rng.random() * seconds)
            run.kill()
        is_reported = printed.seek(0, 2) > 0

    assert listings() in ([after] if is_reported else [before, after])
    assert yard("check")[0].startswith("sound: 4 lines, 10000 cars")

# This switch list is longer than a pipe holds. Nobody has to wait while it's being read.
start_with_inbound(100_000)
with subprocess.Popen(COMMAND + ["sort", "IN", *ONE_BY_ONE], stdout=subprocess.PIPE) as run:
    assert run.stdout.readline() == b"move C1 C1 T1\n"
    subprocess.run(COMMAND + ["where", "C1"], capture_output=True, check=True, timeout=30)
    assert len(run.stdout.readlines()) == 100_000
