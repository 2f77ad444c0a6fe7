# Reviews

## 2027-01-07, at bafbf88
One small bug, which loses no data. None was found in the maneuvers, `sort` or `weigh`.

### Bug: no question is answered from a read-only disk that refuses a sync
Linux refuses `fsync` with EINVAL on a file system that has none, such as a squashfs or an ISO image.
None could be mounted for this review, so strace gave the built program that answer:

```console
$ yard depot init; yard depot track IN; echo 'A 1 1' | yard depot arrive IN
$ strace -f -o /dev/null -e inject=fsync,fdatasync:error=EINVAL yard depot lines
yard: depot/journal: the path or the operation is invalid
```

- The right answer is `track IN: 1 car, 1 kg, 1 cm`. The yard is sound and was closed cleanly, and
  NOTES.md says that "a read-only backup can be read".
- `lines`, `check`, `where` and `list` all exited with 3, and gave no answer. EROFS did the same.

### For the owner to decide
Each of these was tried. README.md or NOTES.md already names all but 2 and 5.
1. **A refused weighing leaves the train looking lighter than it is.** Q has a limit of 100000 kg and
   two cars of 40000. `weigh C1 70000` is refused. Q then takes a car of 20000 and departs with no
   warning, at 130000 kg by the scale. This is NOTES.md's open question.
2. **Input that's cut off inside its last row is believed,** since a row needs no newline.
   `weigh C2 95000`, cut to `weigh C2 95`, is done with exit 0. So is the manifest row
   `N1 82000 1830 to CHI`, cut to `N1 82000 18`.
3. **A change that was reported as done can vanish after two faults.** With the earlier receipt put
   back in `pages`, and the journal one byte short, a weighing was gone and `check` said `sound`.
4. **A write that the disk loses can be believed.** With a leaf's earlier page put back, a `bill` was
   undone and `check` said `sound`. So were weighings of +100 and -100 kg in one leaf. A single
   lost weighing was reported.
5. **Another yard's `pages` is accepted,** if it has the same size and number of changes. Of two yards
   that differed only in their cars' weights, one showed the other's, and `check` said `sound`.
6. **A plan can hold the yard without end.** With 5,000 rows,
   `yard depot run | { read row; yard depot lines; }` hung until the plan was killed.
7. **There's no repair.** One byte off the journal's end stops every command. A backup is just as
   unusable if a change comes between the copies of its two files.
8. **Repeating a killed command can undo it.** A `reverse` was killed after its sync, and printed
   nothing. Giving it again turned the line back.

### What else was tried, and held
- 310,000 random changes in 317 yards, against a new model of plain lists, comparing every kind of
  question, the switch lists and 48,000 refusals. Names included `to`, `help` and those of 20 bytes.
- Odd spellings and the edges of KG, CR LF, a byte-order mark, closed streams, a yard inside another,
  links, a dry run piped into `run`, and a yard from before destinations.
- 1,644 runs with a kill, EIO or ENOSPC at each file call of a weighing, a cut, a sort or a plan,
  across a checkpoint, a torn record and a lost receipt. Real power cuts weren't tried.
- 1,500 flipped bits, zeroed stretches and truncations: each answer was right, or reported damage.
  Missing files, older files, and files replaced during a plan were reported too.
- Six clerks at once, and races of `init`.
- A million cars with the largest names and measures, on a train exactly at its limits. The slowest
  command was a sort, at 4 s.

### What's called proved
README.md is corrected in three places:
- The sort's claims count a line that wasn't looked up as having no room. A scratch copy that looked
  up only each route's last line passed `stet prove`, and sent cars past a first choice that had room.
  The committed program is right.
- The limits are proved of the recorded weights, which may not be the scale's (1, above).
- A dry run can write: after a crash, opening the yard copies the journal.

## 2027-01-07, at 9ee67cc
A second review of the same code, which looked where the first didn't. One new bug, which loses data.

### Bug: a change ruins two yards if its folder is replaced while it runs or waits
Here `depot` is a link, and it's pointed at another yard during an arrival that takes a second or so:

```console
$ for y in east west; do yard $y init; yard $y track IN; echo "${y}1 1 1" | yard $y arrive IN; done
$ ln -s east depot; seq 1000000 | sed 's/.*/C& 1 1/' > manifest
$ yard depot arrive IN < manifest &
$ sleep 0.4; ln -sfn west depot; yard depot weigh west1 5; wait $!; echo $?
done: 3 pages written
done: 198041 pages written
0
$ yard west list IN
yard: the yard is damaged: the page file is cut short
$ yard east list IN
yard: the yard is damaged: the page file and the journal don't belong together
```

- The arrival should be made whole in one of the yards, or fail, and both should stay sound. By rules
  1 and 2 of NOTES.md, no car is lost, and a change that was reported as done stays done. NOTES.md
  warns only against copying the files during a change, and nothing was copied here.
- Both changes were reported as done, with no warning, and then neither yard could be opened. The car
  `west1` was in none of the four files. There was no kill and no disk error.

It was seen in these ways too:
- **Restoring a backup, with no link.** `mv depot old; mv backup depot` during that arrival ruined both
  the yard and its backup, with exit 0, three times out of three.
- **An ordinary plan.** The same restore, at a random moment in 5,000 `turn` rows on 3,000 cars, ruined
  both in 19 runs of 200, with exit 0. The other 181 stopped with exit 3, and left both sound.
- **Starting again.** `rm -r depot`, `init`, a track and a car, all during the arrival, left the new
  yard damaged. The arrival exited with 0, and its warnings included "nothing is lost".
- **A small change that's only waiting its turn.** This one doesn't depend on the machine's speed. Give
  each yard a track IN, and one manifest of C1 to C30000, 1 cm long, at 1 kg in east and 2 kg in west.
  With `depot` a link to east:

  ```console
  $ flock east sh -c 'sleep 1; ln -sfn west depot' &    # holds the yard, as another command would
  $ sleep 0.2; yard depot weigh C7 5
  done: 6 pages written
  $ yard west lines
  track IN: 30000 cars, 30004 kg, 30000 cm
  ```

  That should be 60003 kg, or 60000 if the weighing was east's. `check` then found west damaged, and
  east couldn't be opened.

### For the owner to decide
Each of these was tried. They're in addition to the first review's.
1. **An option that's given twice keeps its last value, with no warning.**
   `sort IN CHI=T1 --rest NOPE --rest T2` is done, though there's no line NOPE, and
   `--rest T1 --rest T2` sends nothing more to T1. `--max-weight 5 --max-weight 900000` gives 900000.
2. **A plan whose rows end in CR alone does nothing, with exit 0, if it starts with a comment.**
   An example is `printf '# plan\rreverse IN\r' | yard depot run`. Without the comment, a plan of two
   such rows is a mistake, with exit 2.
3. **A sort's time grows with its cars times the lines of their route.** Filling 10,000 trains of one
   route with a million cars took 34 s. A tenth of each took 0.35 s.
4. **After a crash, a limit on file size stops questions, though a full disk or quota doesn't.** With
   the receipt one change behind, `prlimit --fsize=1000 yard depot list IN` exited with 3.

### What else was tried, and held
- 3,003 runs of `init`, `arrive`, `depart`, `remove`, `track` and questions, with SIGKILL, SIGTERM,
  EIO, EINTR or EDQUOT at a file call, or under a real limit on file size or open files. Each change
  was whole or absent, the next one worked, and `init` never harmed a yard that was there.
- Signals while a manifest is being read, non-blocking pipes, input a byte at a time, and a full output.
- Misspelled `--dry-run`, help and control characters in plans, limits and ranges at 2^63, and some
  25 odd names and paths for the folder.
- 274,000 changes in patterns meant to wear a tree of 65,536 cars: the same seams over and over, one
  car at a time, nested turns, and billing and unbilling every car. None wrote over 42 pages.
- A million cars through one yard in 1,000 trains, with ever new names, leaving 1,000 cars in 2,609
  pages. Also 10,000 lines, and a dry run with 50,000 routes.
- A change or a question against 32 busy clerks. None waited over 0.6 s.

Real power cuts and network file systems weren't tried.
