"""What the scripts share: the built program, and a yard as plain lists."""
import os
import subprocess

COMMAND = [os.environ["PROGRAM"], "depot"]


def yard(*words, rows=()):
    """Runs a command that has to succeed, and returns the rows that it prints."""
    text = "".join(row + "\n" for row in rows)
    done = subprocess.run(COMMAND + list(words), input=text, capture_output=True, text=True)
    assert done.returncode == 0 and not done.stderr, (words, done.returncode, done.stderr)
    return done.stdout.splitlines()


# A car is a number from 1 up, which is negated while the car faces backward.
def name(car):
    return f"C{abs(car)}"


# The scale's figures, by the names of the cars that have been weighed.
weighed = {}


def weight(car):
    return weighed.get(name(car), 10_000_000 - abs(car) % 9973)


def length(car):
    return 1200 + abs(car) % 1601


def row(car):
    return f"{name(car)} {weight(car)} {length(car)} {'forward' if car > 0 else 'backward'}"


def listing(cars):
    return [f"{at + 1} {row(car)}" for at, car in enumerate(cars)]


def new_yard(rng, count):
    """Makes tracks A and B with half of the cars each, and returns them."""
    cars = list(range(1, count + 1))
    rng.shuffle(cars)
    tracks = {"A": cars[: count // 2], "B": cars[count // 2 :]}
    yard("init")
    for track in tracks:
        yard("track", track)
        yard("arrive", track, rows=map(row, tracks[track]))
    return tracks


def maneuver(rng, tracks):
    """Makes a random maneuver on the lists, and returns the command for it."""
    source, target = sorted(tracks, key=lambda track: -len(tracks[track]))
    cars = tracks[source]
    start, last = sorted(rng.randrange(len(cars)) for _ in range(2))
    block = cars[start : last + 1]
    ends = f"{name(block[0])} {name(block[-1])}"
    turned = [-car for car in reversed(block)]
    if rng.random() < 0.3:
        cars[start : last + 1] = turned
        return f"turn {ends}"

    del cars[start : last + 1]
    at = rng.randint(0, len(tracks[target]))
    place = f"--behind {name(tracks[target][at - 1])}" if at else "--head"
    turns = rng.random() < 0.5
    tracks[target][at:at] = turned if turns else block
    return f"move {ends} {target} {place}{' --turn' if turns else ''}"
