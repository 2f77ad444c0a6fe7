# yard

A storage engine for a freight yard, and the command that drives it. It keeps each train or track
(a *line*) as a tree of pages, so it can cut, couple and reverse a block of any length by changing
the pages along its seams. Each maneuver is one journaled change.

## Running it

Build it with `stet build -o tmp/yard`, and put tmp/ on your PATH. Weights are in kilograms, and
lengths in centimeters.

```console
$ yard depot init
$ yard depot track IN
done: 3 pages written
$ yard depot train Q101 --max-weight 200000 --max-length 75000
done: 3 pages written
$ printf 'UP1 82000 1830\nUP2 95000 1830 backward\nUP3 61000 2100\n' | yard depot arrive IN
done: 4 pages written
$ yard depot cut UP2 Q101 --turn
done: 6 pages written
$ yard depot where UP2
UP2 is car 2 of 2 on train Q101, facing forward
ahead: 1 car, 61000 kg, 2100 cm
behind: 0 cars, 0 kg, 0 cm
$ yard depot ahead UP2
1 UP3 61000 2100 backward
$ yard depot couple IN Q101
yard: Q101 would be 238000 kg, over its weight limit of 200000 kg
$ yard depot reverse Q101
done: 1 page written
```

| `yard FOLDER …` | What it does |
|-|-|
| `init` | Makes an empty yard |
| `train NAME --max-weight KG --max-length CM` | Adds an empty train |
| `track NAME [--max-length CM]` | Adds an empty track |
| `arrive LINE` | Couples new cars to the tail, from input rows `NAME KG CM [forward\|backward]` |
| `cut CAR TO` | Moves a car and all behind it |
| `couple LINE TO` | Moves all of a line's cars |
| `move FIRST LAST TO` | Moves the block from one car to another |
| `reverse LINE`, `turn FIRST LAST` | Turns a line, or a block, around where it stands |
| `depart TRAIN`, `remove LINE` | Removes a train with its cars, or an empty line |
| `run` | Makes the changes on standard input, one to a row, such as `cut UP2 Q101` |
| `where CAR` | Gives a car's line, position and facing, and the totals ahead of and behind it |
| `ahead CAR [-n N]` | Lists the cars ahead of it, or the nearest N |
| `list LINE [--from POSITION] [-n N]` | Lists a line's cars from its head |
| `lines` | Lists the lines, with their totals and limits |
| `check` | Reads every page, and checks every link and total |

`cut`, `couple` and `move` couple at the tail, unless given `--head` or `--behind CAR`. With `--turn`
they turn the block around on the way.

The exit code is 1 for a refusal, 2 for a mistake in the command or its input, 3 for a disk error or
damage, and 4 if the output was lost.

## How it works

| In src/ | Has |
|-|-|
| journal, store | The two files: a redo journal, and the page file that checkpoints copy it into |
| pages, pager | Checksummed pages of 512 bytes, their cache and the free list |
| nodes, tree, seams | A line's B-tree, with parent links, totals and reversed flags, and its cuts and joins |
| index | The B+ trees from a line's name to its page, and from a car's name to its leaf |
| yard, maneuvers, audit | The engine's changes and questions |
| commands, reports, main | The command line |

Pages written, on average, with cars chosen at random:

| Cars in the line | `reverse` | `couple` | `cut` | `turn` |
|-:|-:|-:|-:|-:|
| 150 | 1 | 5 | 12 | 17 |
| 1,000,000 | 1 | 6 | 30 | 53 |

With a million cars, `where` or a maneuver takes a few milliseconds, and `check` about two seconds.
The arrival of all of them at once takes two seconds and 450 MB, since a change is built in memory.

## What's proved, and what's tested

Proved:
- No line's recorded totals are ever over its limits, and the limits refuse only totals that pass
  one. That the recorded totals are those of its cars is tested, and checked for each page that a
  cut, a join or a listing opens.
- Working out a change writes to no file, and a change that's refused is never committed.
- A change is committed at most once, and is reported as done only after a record has been added to
  the journal and synced. What that record holds is only tested.
- Within one page: a reversed flag reverses the order and turns every entry, the totals are the
  entries' sums, and a position is found in the entry that holds it.
- Decoding a page never panics, and accepts none whose checksum is wrong.

Only tested:
- That positions, facings, totals and refusals match plain lists of the cars, over random changes,
  and for maneuvers in a yard of a million cars.
- That every car is on exactly one line, and a change is whole or absent, after a simulated kill,
  power cut or disk error at each file operation, and after real kills.
- That commands that run at once act as if one went first.
- How many pages a maneuver writes.
