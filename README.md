# yard

`yard` keeps a freight yard's record of which cars stand on which track or train, in what order, and
facing which way. A clerk uses it to book cars in, sort them by the destinations that they're billed
to, make them up into trains, look any car up, and send the trains out. It refuses a coupling that
would make a train too heavy or too long, or overfill a track. If the power fails in the middle of a
change, the record has either all of that change or none of it.

A *line* is a train or a track, and a *block* is some cars that stand together on one. Weights are in
kilograms, and lengths are in centimeters.

## Running it

Build the program in this project's folder, and put it on your PATH.

```sh
stet build -o tmp/yard
export PATH="$PWD/tmp:$PATH"
```

The example below runs in any empty folder. First, make a yard called `depot` with three tracks. Each
change answers `done` once it's saved, and says how many small *pages* of the record it wrote.

```console
$ yard depot init
$ yard depot track IN
done: 3 pages written
$ yard depot track T1
done: 3 pages written
$ yard depot track T2
done: 3 pages written
```

Three cars arrive on IN, each with its weight, its length and its destination. Sort those for CHI onto
T1, and those for KC onto T2. The sort lists each block that it moves, by its first and last cars.

```console
$ printf 'UP1 82000 1830 to CHI\nUP2 61000 2100 to KC\nUP3 95000 1830 backward to CHI\n' > manifest
$ yard depot arrive IN < manifest
done: 4 pages written
$ yard depot sort IN CHI=T1 KC=T2
move UP1 UP1 T1
move UP2 UP2 T2
move UP3 UP3 T1
done: 8 pages written
```

Make up a train from the cars on T1. The car on T2 would overload it, so that coupling is refused.

```console
$ yard depot train Q101 --max-weight 200000 --max-length 75000
done: 3 pages written
$ yard depot couple T1 Q101
done: 3 pages written
$ yard depot couple T2 Q101
yard: Q101 would be 238000 kg, over its weight limit of 200000 kg
```

Look up a car, list the train, and send it out. Its cars leave the yard with it.

```console
$ yard depot where UP3
UP3 is car 2 of 2 on train Q101, facing backward, bound for CHI
ahead: 1 car, 82000 kg, 1830 cm
behind: 0 cars, 0 kg, 0 cm
$ yard depot list Q101
1 UP1 82000 1830 forward to CHI
2 UP3 95000 1830 backward to CHI
$ yard depot depart Q101
done: 5 pages written
$ yard depot lines
track IN: 0 cars, 0 kg, 0 cm
track T1: 0 cars, 0 kg, 0 cm
track T2: 1 car, 61000 kg, 2100 cm
```

The other [commands](#commands), the [exit codes](#exit-codes) and the limits on
[keeping a yard's files](#keeping-a-yards-files) are further down.

## What's proved, and what's only tested

The proofs about cars rest on one condition: what the program reads from its files about the lines
and their cars is just what it last saved there, and the files hold no others. They also start from a
*sound* yard, whose saved totals agree with its cars, and in which no page is used twice. A yard with
no lines is sound.

The proofs say what a change does if it's made, and where a car is if it's found. It's only tested
that the change is made, or the car found, whenever it should be.

### Proved, on that condition

- A change that's made does to the lines just what it would do to plain lists of their cars, and
  leaves the yard sound. That covers which cars are in the block, where they go, and which way they
  then face. A new line has the limits that it was given, and only a train departs.
- After a block is moved or turned, or a line is sorted, a car that was on exactly one line still is,
  and no new car has appeared.
- A line's totals are the sums of its cars' recorded weights and lengths, and are never over its
  limits. A refused weighing isn't recorded, so the real train may still be too heavy.
- A refusal leaves every line as it was.
- When the program finds a car, its line, position and facing, and the totals ahead of it, are those
  of the plain list. So is any range of cars that it lists.
- `bill` and `unbill` change only that car's destination. Moving, turning or sorting cars changes no
  destination.
- `weigh` gives that car the new weight, and changes nothing else about it or any other car. Its
  line's total changes by just the difference.
- A sort sends each car to a line that has room, from its *route*, which is the lines that the clerk
  gave for it. Only cars with no route stay behind. The car goes to the first such line, provided
  that the sort looks up every line of the route, which is only tested. The cars that go to one line,
  or stay, keep their order and facing.
- A sort's list of moves, in a dry run too, has one row for each block of neighbors that go to one
  line, from head to tail.
- Each of those rows, when it's made as a `move`, does what the sort does for that block. That
  assumes that no two cars, and no two lines, have one name.

### Proved, without that condition

- The check of a line's limits accepts any totals up to and including them.
- Working out a change or a dry run writes to no file, and a change that's refused is never saved.
  Opening the yard after a crash may still write to its files, even for a dry run.
- Making a change saves it at most once, even if that fails. It's reported as done only after the disk
  has confirmed it.
- Every file is reached through a folder that's already open, and never by a path.

### Only tested

- The condition above holds, and `init` makes a yard with no lines.
- Every car is on exactly one line, and a change is whole or absent, after a simulated kill, power
  cut or disk error at each file operation, and after real kills. Through long runs of such faults,
  each change that was reported or shown is kept.
- A command, or a row of a plan for `run`, asks for its change just once.
- A change is refused only when it should be, and never crashes or reports damage in a sound yard.
  That includes which car a refused sort names, and that `run` accepts each move that a sort lists.
- A sort is refused if no car would move, or for a wrong line that no car needs. A dry run is refused
  just as the sort is.
- Every car and line can be found, and neither can be added under a name that's in use. This is
  compared with plain lists over random changes. Moves, turns, sorts and weighings are also compared
  in a yard of a million cars.
- Input that's cut off inside a row, or an option that's given twice, changes nothing.
- A command is read rightly, and its answer is worded rightly. That includes the totals behind a car,
  the range that `ahead` or `list` asks for, and all that `tally`, `lines` and `check` say.
- Damage to the files is reported. The exceptions are a write that the disk confirms and then loses,
  and the one case that [NOTES.md](NOTES.md#crashes-and-damage) gives of damage just after a crash.
- Commands that run at once act as if one went first, and questions can't keep a change waiting
  without end.
- A command keeps to one open folder, and so leaves alone a yard that takes that folder's name.
- A read-only disk that can't confirm writes gives every answer that another would. Its errors are
  injected, and no such disk is mounted.
- Moving or turning a block, sorting and weighing each write few pages, however long the blocks are.
- A yard that was made before cars had destinations opens, and its cars can be billed, sorted and
  weighed. One that was made before yards had ids goes on working, through faults too.

[Inside the engine](#proved-checked-and-tested-inside-the-engine) continues these lists for
programmers.

## Commands

| `yard FOLDER …` | What it does |
|-|-|
| `init` | Makes an empty yard |
| `train NAME --max-weight KG --max-length CM` | Adds an empty train |
| `track NAME [--max-length CM]` | Adds an empty track |
| `arrive LINE` | Couples new cars to the tail, from a *manifest* on standard input, whose rows are `NAME KG CM [forward\|backward] [to DESTINATION]` |
| `cut CAR TO` | Moves a car and all behind it |
| `couple LINE TO` | Moves all of a line's cars |
| `move FIRST LAST TO` | Moves the block from one car to another |
| `reverse LINE`, `turn FIRST LAST` | Turns a line, or a block, around where it stands |
| `bill CAR DESTINATION`, `unbill CAR` | Sets or clears a car's destination, which needn't be a line |
| `weigh CAR KG` | Replaces a car's weight with the scale's figure, from 1 to 10,000,000 |
| `sort LINE ROUTE… [--rest TO] [--dry-run]` | Sends a line's cars to other lines by their destinations |
| `depart TRAIN`, `remove LINE` | Removes a train with its cars, or an empty line |
| `run` | Makes the changes in a *plan* on standard input, one to a row, such as `cut UP2 Q101` |
| `where CAR` | Gives a car's line, position, facing and destination, and the totals ahead of and behind it |
| `ahead CAR [-n N]` | Lists the cars ahead of it, or the nearest N |
| `list LINE [--from POSITION] [-n N]` | Lists a line's cars from its head |
| `tally LINE` | Adds up a line's cars by their destinations |
| `lines` | Lists the lines, with their totals and limits |
| `check` | Reads every page, and checks every link, total and destination |

[NOTES.md](NOTES.md) has the finer rules, such as what a name may be.

### Coupling

`cut`, `couple` and `move` couple at the tail, unless they're given `--head` or `--behind CAR`. With
`--turn`, they turn the block around on the way.

### Sorting

A route, such as `CHI=T1,T2`, is a destination and its lines in order of preference. `sort` takes the
cars from head to tail, and couples each at the tail of the first line of its route that has room.
Cars with no route go to TO, or stay if there's no `--rest`. It prints its *switch list*, a row for
each block of neighbors that go to one line. `--dry-run` prints only that, and `run` can take it.

A sort is one change. It's refused whole if a car fits no line of its route, if no car would move,
if it names a line that doesn't exist, or if LINE is in a route or is TO.

### Weighing

`weigh` is refused if the new weight would put the car's train over its limit, and the car then keeps
its old one. Move it or another car off the train, and weigh it again.

### Rows and options

Every row of a plan or a manifest has to end with LF or CR LF, even a comment or a row of spaces. A
last row without one may have been cut off, so it's a mistake, and nothing is changed. A cut exactly
between rows can't be seen.

Giving any option twice is a mistake, in a plan too.

### Exit codes

| Code | What it means |
|-:|-|
| 0 | The command succeeded. |
| 1 | The command was refused. |
| 2 | There's a mistake in the command or its input. |
| 3 | The disk failed, or the yard is damaged. |
| 4 | The output was lost. |

## Keeping a yard's files

A yard is a folder with two files, `pages` and `journal`.

**Copying a yard.** A yard that's copied whole works as the original does. `init` puts a random id in
both files. If they come from different runs of `init`, every command says that they don't belong
together, exits with 3 and changes neither. Mixed files may go unnoticed if they're from two copies
of one yard, or from two yards that were both made before there were ids. So may a page file that's
empty, or whose start is destroyed, since a power cut can leave a yard's own like that.

**Moving a yard.** A command keeps to the yard that it began with. If the folder is moved meanwhile,
or a link to it is pointed elsewhere, it finishes on that yard. If the folder is removed, it finishes
or exits with 3.

**Read-only disks.** To *sync* a file is to have the disk confirm what was written to it. Questions
and dry runs are answered on a read-only disk that refuses every sync as invalid or read-only, such
as an ISO image. Changes fail there, with exit code 3.

**Lost writes.** The yard trusts a write that the disk has confirmed. If the disk then loses it, an
earlier page is left, with a good checksum. That's reported where it disagrees with a link, a parent
or a name. Otherwise it's believed, by changes too, and even `check` may not find it.

## How it works

The engine keeps each line as a tree, whose nodes are pages. So a *maneuver*, which cuts, couples or
reverses a block of any length, changes only the pages along its seams. A destination is kept with
its car. A leaf holds 16 cars, or 10 if any of them is billed.

Each change, even a sort of a whole line, is one record in the journal. A *checkpoint* later copies
the journal into the page file. That file's *receipt* says how many changes are safely on the disk.

| In src/ | Has |
|-|-|
| journal, store | The two files: their format, and opening, changing and checkpointing them |
| pages, pager | Checksummed pages of 512 bytes, their cache and the free list |
| names, cars, lines | What a yard holds |
| nodes, tree, seams | A line's B-tree, with parent links, totals and reversed flags, and its cuts and joins |
| index | The B+ trees from a line's name to its page, and from a car's name to its leaf |
| routing | Where a sort sends each car, and its switch list |
| yard, maneuvers, sorts, audit | The engine's changes and questions |
| main, commands, input, reports, failures | The command line: running a command, and its words, rows, answers and exit codes |
| contents, forests, layouts, outcomes, routing_rules | The terms that claims use: the plain lists that pages stand for, and what each change does to them |
| guarantees | The theorems that follow from those outcomes, such as that no maneuver loses a car |
| proofs/ | Lemmas. `stet doc FILE --code` prints any other file without its proofs |

A module's tests are beside it. Those that run whole commands are in the .tests files main, commands,
input, crashes, races, damage and folders, and share the helpers in clerk, yard_files and
replacements. The scripts in test/ run the built program.

To check a change, run `stet prove --thorough` and `stet test --thorough --scripts`. Without
`--thorough`, the scripts get a development build, whose extra warnings fail test/no_sync.sh.

### Proved, checked and tested inside the engine

These are proved on the same condition as above, which is that each line and node that's read from
the files is as it was last committed, and that no other exists:
- A cut or a join of sound trees keeps each car once, in order and facing the same way, through any
  number of pages and reversed branches. It changes no other tree, and leaves no node unused or used
  twice.
- The cache never has an old version of a line or a node.

These are proved without it:
- Making a change adds at most one record to the journal, and succeeds only once that has been synced.
- The receipt is written for a change only after its record has been synced, or the whole journal
  saved.
- The journal and its folder are synced before the journal is read to open the yard. Only opening it
  for a question or a dry run can go without, and only if the disk refuses as invalid or read-only.
  If a half-written record is cut off, that's synced too.
- A checkpoint syncs the page file after its last write, and before it empties the journal.
- Decoding a page never panics, and accepts none whose checksum is wrong.

These are checked as the program runs:
- Each page has the right checksum and kind.
- The journal and the page file agree on the yard's id, within the limits above, and on how many
  changes have been made.
- Each node that a cut, a join, a listing or `where` opens has the totals, parent and height that the
  link to it implies. A line's root and name are checked when it's looked up or listed.
- A new page isn't already in use. The proofs rely on this check.

These are only tested:
- Pages read back as they were written, through their bytes, the journal and checkpoints, even in a
  yard from before ids.
- The indexes and the parent links lead to every car and line.
- Trees stay shallow, and a node fits its page.

### Speed and memory

This is how many pages a maneuver writes on average, with its cars chosen at random.

| Cars in the line | `reverse` | `couple` | `cut` | `turn` |
|-:|-:|-:|-:|-:|
| 150 | 1 | 5 | 12 | 17 |
| 1,000,000 | 1 | 6 | 30 | 53 |

With a million cars, `where` or a maneuver takes a few milliseconds, and `check` about two seconds.
The arrival of all of them at once takes two seconds and about 500 MB, since a change is built in
memory. Sorting them in ten blocks takes a tenth of a second, and writes about 160 pages. In a million
blocks, it takes six seconds and 600 MB.
