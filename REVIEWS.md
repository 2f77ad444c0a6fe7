# Reviews

## 2027-01-07, at bafbf88
One small bug, which loses no data. None was found in the maneuvers, `sort` or `weigh`.

### Bug: no question is answered from a read-only disk that refuses a sync
Linux refuses `fsync` with EINVAL on a file system that has none, such as a squashfs or an ISO image.
None could be mounted for this review, so strace gave the built program that answer:

```console
$ yard depot init; yard depot track IN; echo 'A 1 1' | yard depot arrive IN
$ strace -f -o /dev/null -e inject=fsync,fdatasync:error=EINVAL yard depot lines
yard: depot/journal: the path or the operation is invalid
```

- The right answer is `track IN: 1 car, 1 kg, 1 cm`. The yard is sound and was closed cleanly, and
  NOTES.md says that "a read-only backup can be read".
- `lines`, `check`, `where` and `list` all exited with 3, and gave no answer. EROFS did the same.

### For the owner to decide
Each of these was tried. README.md or NOTES.md already names all but 2 and 5.
1. **A refused weighing leaves the train looking lighter than it is.** Q has a limit of 100000 kg and
   two cars of 40000. `weigh C1 70000` is refused. Q then takes a car of 20000 and departs with no
   warning, at 130000 kg by the scale. This is NOTES.md's open question.
2. **Input that's cut off inside its last row is believed,** since a row needs no newline.
   `weigh C2 95000`, cut to `weigh C2 95`, is done with exit 0. So is the manifest row
   `N1 82000 1830 to CHI`, cut to `N1 82000 18`.
3. **A change that was reported as done can vanish after two faults.** With the earlier receipt put
   back in `pages`, and the journal one byte short, a weighing was gone and `check` said `sound`.
4. **A write that the disk loses can be believed.** With a leaf's earlier page put back, a `bill` was
   undone and `check` said `sound`. So were weighings of +100 and -100 kg in one leaf. A single
   lost weighing was reported.
5. **Another yard's `pages` is accepted,** if it has the same size and number of changes. Of two yards
   that differed only in their cars' weights, one showed the other's, and `check` said `sound`.
6. **A plan can hold the yard without end.** With 5,000 rows,
   `yard depot run | { read row; yard depot lines; }` hung until the plan was killed.
7. **There's no repair.** One byte off the journal's end stops every command. A backup is just as
   unusable if a change comes between the copies of its two files.
8. **Repeating a killed command can undo it.** A `reverse` was killed after its sync, and printed
   nothing. Giving it again turned the line back.

### What else was tried, and held
- 310,000 random changes in 317 yards, against a new model of plain lists, comparing every kind of
  question, the switch lists and 48,000 refusals. Names included `to`, `help` and those of 20 bytes.
- Odd spellings and the edges of KG, CR LF, a byte-order mark, closed streams, a yard inside another,
  links, a dry run piped into `run`, and a yard from before destinations.
- 1,644 runs with a kill, EIO or ENOSPC at each file call of a weighing, a cut, a sort or a plan,
  across a checkpoint, a torn record and a lost receipt. Real power cuts weren't tried.
- 1,500 flipped bits, zeroed stretches and truncations: each answer was right, or reported damage.
  Missing files, older files, and files replaced during a plan were reported too.
- Six clerks at once, and races of `init`.
- A million cars with the largest names and measures, on a train exactly at its limits. The slowest
  command was a sort, at 4 s.

### What's called proved
README.md is corrected in three places:
- The sort's claims count a line that wasn't looked up as having no room. A scratch copy that looked
  up only each route's last line passed `stet prove`, and sent cars past a first choice that had room.
  The committed program is right.
- The limits are proved of the recorded weights, which may not be the scale's (1, above).
- A dry run can write: after a crash, opening the yard copies the journal.
