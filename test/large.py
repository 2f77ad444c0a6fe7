#!/usr/bin/env python3
"""Shunts blocks and weighs cars in a yard of a million, and compares the result with plain lists."""
import os
import random

from plain_yard import Fleet, length, maneuver, name, new_yard, shuffled_tracks, yard

rng = random.Random(1)
fleet, tracks = Fleet(), shuffled_tracks(rng, 1_000_000)
new_yard(fleet, tracks)
reports = yard("run", rows=[maneuver(rng, tracks) for _ in range(200)])

# A move has three cuts and three joins. Its block averages over 100,000 cars, or 15,000 pages.
pages = [int(report.split()[1]) for report in reports]
print(f"pages written: {sum(pages) // len(pages)} on average, and {max(pages)} at most")
assert len(pages) == 200 and max(pages) <= 150
assert os.path.getsize("depot/journal") <= 1 << 20

weighings = [
    fleet.weigh(car, rng.randint(1, 10_000_000))
    for cars in tracks.values()
    for car in [cars[0], cars[-1], *rng.sample(cars, 100)]
]
reports = yard("run", rows=weighings)
assert len(reports) == len(weighings) and max(int(report.split()[1]) for report in reports) <= 8

for track, cars in tracks.items():
    assert yard("list", track) == fleet.listing(cars)
    for at in rng.sample(range(len(cars)), 5):
        car, ahead = cars[at], cars[:at]
        facing = "forward" if car > 0 else "backward"
        assert yard("where", name(car))[:2] == [
            f"{name(car)} is car {at + 1} of {len(cars)} on track {track}, facing {facing}",
            f"ahead: {at} cars, {sum(map(fleet.weight, ahead))} kg, {sum(map(length, ahead))} cm",
        ]
    assert yard("ahead", name(cars[-1])) == fleet.listing(cars[:-1])

assert yard("reverse", "A") == ["done: 1 page written"]
assert yard("check")[0].startswith("sound: 2 lines, 1000000 cars")

yard("train", "Q", "--max-weight", str(10**13), "--max-length", str(10**13))
for track in tracks:
    yard("couple", track, "Q")
yard("depart", "Q")
assert yard("check")[0].startswith("sound: 2 lines, 0 cars")
