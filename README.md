# yard

A storage engine for a freight yard, and the command that drives it. It keeps each train or track
(a *line*) as a tree of pages, so it can cut, couple and reverse a block of any length by changing
the pages along its seams. Each maneuver is one journaled change, and so is sorting a whole line by
its cars' destinations.

## Running it

Build it with `stet build -o tmp/yard`, and put tmp/ on your PATH. Weights are in kilograms, and
lengths in centimeters.

```console
$ yard depot init
$ yard depot track IN
done: 3 pages written
$ yard depot train Q101 --max-weight 200000 --max-length 75000
done: 3 pages written
$ printf 'UP1 82000 1830\nUP2 95000 1830 backward\nUP3 61000 2100\n' | yard depot arrive IN
done: 4 pages written
$ yard depot cut UP2 Q101 --turn
done: 6 pages written
$ yard depot where UP2
UP2 is car 2 of 2 on train Q101, facing forward
ahead: 1 car, 61000 kg, 2100 cm
behind: 0 cars, 0 kg, 0 cm
$ yard depot ahead UP2
1 UP3 61000 2100 backward
$ yard depot couple IN Q101
yard: Q101 would be 238000 kg, over its weight limit of 200000 kg
$ yard depot reverse Q101
done: 1 page written
```

| `yard FOLDER …` | What it does |
|-|-|
| `init` | Makes an empty yard |
| `train NAME --max-weight KG --max-length CM` | Adds an empty train |
| `track NAME [--max-length CM]` | Adds an empty track |
| `arrive LINE` | Couples new cars to the tail, from input rows `NAME KG CM [forward\|backward] [to DESTINATION]` |
| `cut CAR TO` | Moves a car and all behind it |
| `couple LINE TO` | Moves all of a line's cars |
| `move FIRST LAST TO` | Moves the block from one car to another |
| `reverse LINE`, `turn FIRST LAST` | Turns a line, or a block, around where it stands |
| `bill CAR DESTINATION`, `unbill CAR` | Sets or clears a car's destination, which needn't be a line |
| `weigh CAR KG` | Replaces a car's weight with the scale's figure, from 1 to 10,000,000 |
| `sort LINE ROUTE… [--rest TO] [--dry-run]` | Sends a line's cars to other lines by their destinations |
| `depart TRAIN`, `remove LINE` | Removes a train with its cars, or an empty line |
| `run` | Makes the changes on standard input, one to a row, such as `cut UP2 Q101` |
| `where CAR` | Gives a car's line, position, facing and destination, and the totals ahead of and behind it |
| `ahead CAR [-n N]` | Lists the cars ahead of it, or the nearest N |
| `list LINE [--from POSITION] [-n N]` | Lists a line's cars from its head |
| `tally LINE` | Adds up a line's cars by their destinations |
| `lines` | Lists the lines, with their totals and limits |
| `check` | Reads every page, and checks every link, total and destination |

`cut`, `couple` and `move` couple at the tail, unless given `--head` or `--behind CAR`. With `--turn`
they turn the block around on the way. Giving any option twice is a mistake, in a plan too.

Every row of a plan or a manifest has to end with LF or CR LF, even a comment or a row of spaces. A
last row without one may have been cut off, so it's a mistake, and nothing is changed. A cut exactly
between rows can't be seen.

`weigh` is refused if the new weight would put the car's train over its limit, and the car then keeps
its old one. Move it or another car off the train, and weigh it again.

A route, such as `CHI=T1,T2`, is a destination and its lines in order of preference. `sort` takes the
cars from head to tail, and couples each at the tail of the first line of its route that has room.
Cars with no route go to TO, or stay if there's no `--rest`. It prints its *switch list*, a row for
each block of neighbors that go to one line. `--dry-run` prints only that, and `run` can take it.

```console
$ printf 'track T1 --max-length 3000\ntrack T2\nbill UP1 CHI\n' | yard depot run > /dev/null
$ printf 'UP4 70000 1800 to CHI\nUP5 50000 1500 to KC\nUP6 30000 1100 to CHI\n' | yard depot arrive IN
done: 5 pages written
$ yard depot sort IN CHI=T1,T2 KC=T2
move UP1 UP1 T1
move UP4 UP5 T2
move UP6 UP6 T1
done: 8 pages written
```

A sort is one change. It's refused whole if a car fits no line of its route, if no car would move,
if it names a line that doesn't exist, or if LINE is in a route or is TO.

The exit code is 1 for a refusal, 2 for a mistake in the command or its input, 3 for a disk error or
damage, and 4 if the output was lost.

A command keeps to the yard that it began with. If the folder is moved meanwhile, or a link to it is
pointed elsewhere, it finishes on that yard. If the folder is removed, it finishes or exits with 3.

`init` puts a random id in both of a yard's files, `pages` and `journal`. If they come from different
runs of `init`, every command says that they don't belong together, exits with 3 and changes neither.
A yard that's copied whole works as before. Mixed files may go unnoticed if they're from two copies
of one yard, or from two yards that were both made before there were ids. So may a page file that's
empty, or whose start is destroyed, since a power cut can leave a yard's own like that.

Questions and dry runs are answered on a read-only disk that refuses every sync as invalid or
read-only, such as an ISO image. Changes fail there, with exit code 3.

The yard trusts a write that the disk has confirmed. If the disk then loses it, an earlier page is
left, with a good checksum. That's reported where it disagrees with a link, a parent or a name.
Otherwise it's believed, by changes too, and even `check` may not find it.

## How it works

| In src/ | Has |
|-|-|
| journal, store | The two files: a redo journal, and the page file that checkpoints copy it into |
| pages, pager | Checksummed pages of 512 bytes, their cache and the free list |
| nodes, tree, seams | A line's B-tree, with parent links, totals and reversed flags, and its cuts and joins |
| index | The B+ trees from a line's name to its page, and from a car's name to its leaf |
| sorting | Where a sort sends each car, and its switch list |
| yard, maneuvers, sorts, audit | The engine's changes and questions |
| commands, reports, main | The command line |
| contents, forests, layouts, outcomes, routings | The terms that claims use: the plain lists that pages stand for, and what each change does to them |
| proofs/ | Lemmas. `stet doc FILE --code` prints any other file without its proofs |

Pages written, on average, with cars chosen at random:

| Cars in the line | `reverse` | `couple` | `cut` | `turn` |
|-:|-:|-:|-:|-:|
| 150 | 1 | 5 | 12 | 17 |
| 1,000,000 | 1 | 6 | 30 | 53 |

With a million cars, `where` or a maneuver takes a few milliseconds, and `check` about two seconds.
The arrival of all of them at once takes two seconds and about 500 MB, since a change is built in
memory. Sorting them in ten blocks takes a tenth of a second, and writes about 160 pages. In a million
blocks, it takes six seconds and 600 MB.

A destination is kept with its car. A leaf holds 16 cars, or 10 if any of them is billed.

## What's proved, and what's tested

The proofs about cars have one condition: each line and node that's read from the files is as it
was last committed, and no other exists. They start from a *sound* yard, in which every link has the
totals of the cars below it and no page is used twice. A yard with no lines is sound.

They say what a change does if it's made, and where a car is if it's found. That the change is made,
or the car found, whenever it should be is only tested.

Proved, on that condition:
- A cut or a join keeps each car once, in order and facing the same way, through any number of pages
  and reversed branches. It changes no other tree, and leaves no node unused or used twice.
- A change that's made does to the lines just what it would to plain lists, and leaves the yard
  sound. That covers which cars are in the block, where they go, and which way they then face. A new
  line has the limits that it was given, and only a train departs.
- `bill` and `unbill` change only that car's destination, and no maneuver or sort changes any.
- `weigh` gives that car the new weight, and changes nothing else about it or any other car. Its
  line's total changes by just the difference.
- A sort sends each car to a line of its route that has room, and leaves only those with no route.
  It's the first such line, provided that the sort looks up every line of the route, which is only
  tested. The cars that go to one line, or stay, keep their order and facing.
- A switch list, in a dry run too, has one row for each block of neighbors that go to one line, from
  head to tail.
- Each row of a switch list, when it's made as a `move`, does what the sort does for that block. That
  assumes that no two cars, and no two lines, have one name.
- After a maneuver or a sort, a car that was on exactly one line still is, and no new car has appeared.
- A line's totals are the sums of its cars' recorded weights and lengths, and are never over its
  limits. A refused weighing isn't recorded, so the real train may still be too heavy.
- When the engine finds a car, its line, position and facing, and the totals ahead of it, are those
  of the plain list. So is any range of cars that it lists.
- A refusal leaves every line as it was, and the cache never has an old version of a line or a node.

Proved without it:
- The check of a line's limits accepts any totals up to and including them.
- Working out a change or a dry run writes to no file, and a change that's refused is never
  committed. Opening the yard after a crash may still copy its journal, even for a dry run.
- Making a change adds at most one record to the journal, even if it fails. It's reported as done
  only after that record has been synced.
- The page file's *receipt*, which says how many changes are safely on the disk, is written for a
  change only after its record has been synced, or the whole journal saved.
- The journal and its folder are synced before the journal is read. Only opening the yard to read it
  can go without, and only if the disk refuses as invalid or read-only. If a half-written record is
  cut off, that's synced too.
- A *checkpoint*, which copies the journal into the page file, syncs that file after its last write
  and before it empties the journal.
- Every file is reached through an open folder, and never by a path.
- Decoding a page never panics, and accepts none whose checksum is wrong.

Checked at run time:
- Each page's checksum and kind.
- That the journal and the page file agree on the yard's id, within the limits above, and on how many
  changes have been made.
- That each node that a cut, a join, a listing or `where` opens has the totals, parent and height
  that the link to it implies. A line's root and name are checked when it's looked up or listed.
- That a new page isn't already in use. The proofs rely on this check.

Only tested:
- The condition above: that pages read back as they were written, through their bytes, the journal
  and checkpoints. So is the fact that `init` makes a yard with no lines.
- That every car is on exactly one line, and a change is whole or absent, after a simulated kill,
  power cut or disk error at each file operation, and after real kills. Through long runs of such
  faults, the store keeps each change that was reported or shown.
- That a command, or a row of a plan, asks for its change just once.
- That a change is refused only when it should be, and never panics or reports damage in a sound
  yard. That includes which car a refused sort names, and that `run` accepts each row of a switch
  list.
- That a sort is refused if no car would move, or for a wrong line that no car needs, and that a dry
  run is refused just as the sort is.
- The indexes and the parent links: that every car and line can be found, and that a car or a line
  can't be added under a name that's in use. This is compared with plain lists over random changes,
  and maneuvers, sorts and weighings are also compared in a yard of a million cars.
- That input that's cut off inside a row, or an option that's given twice, changes nothing.
- Reading a command, and wording its answer, which includes the totals behind a car, the range that
  `ahead` or `list` asks for, and all that `tally`, `lines` and `check` say.
- That damage is reported, except for a write that the disk confirms and then loses, and for the
  one case that NOTES.md gives of a crash followed by damage to the journal's end.
- That commands that run at once act as if one went first, and that questions can't keep a change
  waiting without end.
- That a command keeps to one open folder, and so leaves alone a yard that takes that folder's name.
- That a disk with no sync gives every answer that another would. Its errors are injected, and no
  such disk is mounted.
- That trees stay shallow, that a node fits its page, and how many pages a maneuver, a sort or a
  weighing writes.
- That a yard from before destinations opens, and its cars can be billed, sorted and weighed. That
  one from before ids goes on through checkpoints and faults.
