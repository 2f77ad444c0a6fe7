"""What the scripts share: the built program, and a yard as plain lists."""
import os
import shutil
import subprocess

COMMAND = [os.environ["PROGRAM"], "depot"]


def yard(*words, rows=()):
    """Runs a command that has to succeed, and returns the rows that it prints."""
    text = "".join(row + "\n" for row in rows)
    done = subprocess.run(COMMAND + list(words), input=text, capture_output=True, text=True)
    assert done.returncode == 0 and not done.stderr, (words, done.returncode, done.stderr)
    return done.stdout.splitlines()


# A car is a number from 1 up, which is negated while the car faces backward.
def name(car):
    return f"C{abs(car)}"


def length(car):
    return 1200 + abs(car) % 1601


class Fleet:
    """What's on record for each car. `destination_of` gives a car's destination, if they're billed."""

    def __init__(self, destination_of=None):
        self._destination_of = destination_of
        self._weighed = {}

    def weight(self, car):
        return self._weighed.get(abs(car), 10_000_000 - abs(car) % 9973)

    def weigh(self, car, kg):
        """Records the scale's figure, and returns the command for it."""
        self._weighed[abs(car)] = kg
        return f"weigh {name(car)} {kg}"

    def row(self, car):
        facing = "forward" if car > 0 else "backward"
        billing = f" to {self._destination_of(car)}" if self._destination_of else ""
        return f"{name(car)} {self.weight(car)} {length(car)} {facing}{billing}"

    def listing(self, cars):
        return [f"{at + 1} {self.row(car)}" for at, car in enumerate(cars)]


def shuffled_tracks(rng, count):
    """Returns tracks A and B, with half of the cars each."""
    cars = list(range(1, count + 1))
    rng.shuffle(cars)
    return {"A": cars[: count // 2], "B": cars[count // 2 :]}


def new_yard(fleet, tracks):
    """Makes a yard with these tracks and their cars, in place of any that's there."""
    shutil.rmtree("depot", ignore_errors=True)
    yard("init")
    yard("run", rows=[f"track {track}" for track in tracks])
    for track, cars in tracks.items():
        if cars:
            yard("arrive", track, rows=map(fleet.row, cars))


def maneuver(rng, tracks):
    """Makes a random maneuver on the lists, and returns the command for it."""
    source, target = sorted(tracks, key=lambda track: -len(tracks[track]))
    cars = tracks[source]
    start, last = sorted(rng.randrange(len(cars)) for _ in range(2))
    block = cars[start : last + 1]
    ends = f"{name(block[0])} {name(block[-1])}"
    turned = [-car for car in reversed(block)]
    if rng.random() < 0.3:
        cars[start : last + 1] = turned
        return f"turn {ends}"

    del cars[start : last + 1]
    at = rng.randint(0, len(tracks[target]))
    place = f"--behind {name(tracks[target][at - 1])}" if at else "--head"
    turns = rng.random() < 0.5
    tracks[target][at:at] = turned if turns else block
    return f"move {ends} {target} {place}{' --turn' if turns else ''}"
