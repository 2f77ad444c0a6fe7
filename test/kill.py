#!/usr/bin/env python3
"""Kills the program in the middle of plans. Each time, the yard has to be as the last step that was
reported left it, or as the next one did."""
import random
import subprocess
import time

from plain_yard import COMMAND, Fleet, maneuver, new_yard, shuffled_tracks, yard

rng = random.Random(2)
fleet, tracks = Fleet(), shuffled_tracks(rng, 3000)
new_yard(fleet, tracks)
for _ in range(40):
    plan, states = [], [{track: list(cars) for track, cars in tracks.items()}]
    for _ in range(200):
        plan.append(maneuver(rng, tracks) + "\n")
        states.append({track: list(cars) for track, cars in tracks.items()})

    with subprocess.Popen(COMMAND + ["run"], stdin=subprocess.PIPE, stdout=subprocess.PIPE) as run:
        run.stdin.write("".join(plan).encode())
        run.stdin.close()
        reported = sum(1 for _ in range(rng.randrange(100)) if run.stdout.readline())
        time.sleep(rng.random() / 1000)
        run.kill()
        reported += len(run.stdout.readlines())

    found = {track: yard("list", track) for track in tracks}
    matches = [
        state
        for state in states[reported : reported + 2]
        if found == {track: fleet.listing(cars) for track, cars in state.items()}
    ]
    assert matches, f"the yard isn't as step {reported} or the next left it"
    assert yard("check")[0].startswith("sound: 2 lines, 3000 cars")
    tracks = matches[0]
