# Notes

## Rules that must always hold
1. Every car is in exactly one train or track, even after a kill or a power cut.
2. A maneuver, a sort, a weighing or the arrival of a manifest happens whole or not at all. One that
   was reported as done, or that a question has shown, stays done.
3. Positions, facings, weights and totals are what a plain list of the cars would give, counting
   every weighing that has been reported as done.
4. No train or track is ever over its length or weight limit, though it may be exactly at it. A
   coupling or a weighing that would put it over is refused, and changes nothing.
5. A car keeps its destination through every maneuver, sort and weighing, and loses it when it
   departs. A weighing changes nothing but that one car's weight.
6. A sort sends a car only to a line of its own route, and cars sent to one line keep their order
   and facing. Giving its dry run's switch list to `run` leaves every line just as the sort would.
7. A maneuver or a sort changes only the pages along its seams, however long the blocks are. Those
   include a page that changes its parent, and the index entry of a car that changes its leaf, so
   they grow with the height of the tree.
8. A damaged page is reported, and never used for an answer. The limit is that the yard trusts a
   write that the disk has confirmed. If the disk then loses it, the earlier page may be believed.
9. Whatever happens to its folder's name, a command changes at most one yard, answers from just one,
   and leaves every yard sound.
10. A row with no ending, or a repeated option, changes nothing.
11. A sound yard on a read-only disk answers every question.

## Other rules

### Cars and lines
- A train has both limits and can depart. A track has at most a length limit, and stays.
- A line's limits are fixed when it's added. A line that's left empty stays in the yard.
- A car's weight and length are whole kilograms and centimeters, from 1 to 10,000,000.
- Positions count from 1 at the head. A car that faces forward faces the head.
- A name is 1 to 20 ASCII letters, digits, dashes and underscores, and can't start with a dash. Case
  matters. Trains and tracks share one set of names, cars have another, and destinations a third.

### Changes
- A block's two end cars can be given in either order, and can be one car. It keeps the order that
  it has on its line, unless it's turned. It can move within its own line.
- Coupling, reversing or sorting an empty line is refused, and so is coupling a line to itself.
- A route may name a line twice, which changes nothing.
- A sort that could be refused for several reasons names a wrong line before a car with no room.
- An arrival or a departure isn't a maneuver, and writes pages in proportion to its cars.

### Manifests and plans
- A plan is read whole first, so a mistake in any row changes nothing. Then each row is a change of
  its own, and the plan stops at the first that fails. It can't have `init`, `arrive`, `run` or a
  question.
- Blank rows, and those that start with `#`, are skipped in manifests and plans. So is a
  byte-order mark at the start, which isn't a row by itself.

### The folder
- A change or a plan has the yard to itself, and other commands wait for it. While it waits for
  questions to end, new ones wait behind it. A plan keeps the yard while its reports wait to be
  read.
- A command's yard is the one in its folder when it starts, before it reads any input. Only if there's
  none then does `arrive` or `run` look again, once its input has ended.
- The folder may be a link, but `pages` and `journal` may not be. That's reported, with exit code 3.
- `pages` and `journal` belong together, so copy them while no change is running. The page file
  never shrinks, but its free pages are used again.
- A build from before destinations reports a page that has a billed car as damaged. One from before
  ids says that it can't read a new yard's journal. A yard from before ids never gets one.

### Crashes and damage
- After a kill or exit code 3, the change that was under way may or may not have been made. Look
  before repeating it, since a second `reverse` undoes the first.
- The first command after a crash or a disk error may copy the journal, even if it's a question. A
  change needs room for that. A question is answered without it, even on a full disk. If a sync has
  failed or been refused too, it can then show a change, never reported as done, that a power cut
  undoes.
- If the journal can't be emptied after a change, the command warns and succeeds. Further changes
  then fail until it can be.
- A journal that's damaged or cut short is reported, even if only its last change is lost. A change
  has just one sync, so there's one exception: if a crash or a disk error leaves the receipt in
  `pages` behind, and the journal's end is damaged before the next command, the changes since the
  receipt are dropped without a report.
- There's no repair command. Damage to the journal stops every command, and the way on is a backup.
- In a damaged yard, `init` just says that there's already a yard, unless the files are two yards'.
