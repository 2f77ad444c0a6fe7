# Notes

## Open questions
SPEC.md is a short brief. These were decided without its owner.

- **How many is "a few pages"?** A page that changes its parent, and the index entry of a car that
  changes its leaf, count as part of a seam. So the number grows with the height of the tree, and
  never with the length of the block.
- **What tells a train from a track?** Here a train has both limits and can depart. A track has at
  most a length limit, and stays. "Line" means either.
- **How do cars come and go?** The brief doesn't say. They arrive from a manifest, and leave when
  their train departs.
- **What are the units and ranges?** Whole kilograms and centimeters, from 1 to 10,000,000 for one
  car. Pages have a fixed size, so a name has at most 20 characters.
- **Does rule 6 cover a write that the disk confirmed and then lost?** The page that's left is an
  earlier one, with a good checksum. It's reported when a command finds that it disagrees with a
  link, a parent or a name. Otherwise it's believed: for example a leaf from before a `turn` inside
  it, a line from before a `reverse` or from when it was empty, or an index page from before an
  arrival. `check` finds the last two, but not the first two. Changes believe such a page too, and
  can then break rule 1: a car can arrive a second time, or a line be removed with its cars. To
  notice them all, the store would need a record of each page's latest checksum, which is a new file
  format.
- **Is a second sync for each change worth closing one more gap?** A journal that has lost its end
  is known by a receipt in `pages`, which is written after each change but not synced. If a crash or
  a disk error has left the receipt behind, and the journal's end is also damaged before the next
  command, the changes since the receipt look like a torn write. They're dropped without a report.
- **Should there be a way to repair a yard?** There's none. Damage to the journal stops every
  command, and the only way on is a backup. A command could instead give up the changes from the
  damaged one on.
- **Should a question fail if it can't make sure of the last change?** After a crash or a disk
  error, only a copy of the journal is sure to be on the disk. A question that has no room or no
  permission to make one is still answered, so that a full disk or a read-only backup can be read.
  If a sync has failed too, it can then show a change, never reported as done, that a power cut
  undoes. The alternative is exit code 3 until someone can write.

## Rules that must always hold
1. Every car is in exactly one train or track, even after a kill or a power cut.
2. A maneuver happens whole or not at all, and one that was reported as done, or that a question has
   shown, stays done.
3. Positions, facings and totals are what a plain list of the cars would give.
4. No train or track is ever over its length or weight limit. A coupling that would put it over is
   refused, and changes nothing.
5. A maneuver changes only the pages along its seams, however long the block is.
6. A damaged page is reported, and never used for an answer.

## Other rules
- Positions count from 1 at the head. A car that faces forward faces the head.
- A line may be exactly at its limit. Limits are fixed when the line is added.
- Names are ASCII letters, digits, dashes and underscores, and case matters. Trains and tracks share
  one set of names, and cars have another.
- A block's two end cars can be given in either order, and can be one car. It keeps the order that
  it has on its line, unless it's turned.
- A block can move within its own line. A line that's left empty stays in the yard.
- Coupling or reversing an empty line is refused, and so is coupling a line to itself.
- A manifest is one change: all of its cars arrive, or none. An arrival or a departure isn't a
  maneuver, and writes pages in proportion to its cars.
- A plan is read whole first, so a mistake in any row changes nothing. Then each row is a change of
  its own, and the plan stops at the first that fails. It can't have `init`, `arrive`, `run` or a
  question.
- Blank rows, and those that start with `#`, are skipped in manifests and plans.
- A change or a plan has the yard to itself, and other commands wait for it. While it waits for
  questions to end, new ones wait behind it. A plan keeps the yard while its reports wait to be
  read.
- After a kill or exit code 3, the change that was under way may or may not have been made. Look
  before repeating it, since a second `reverse` undoes the first.
- The first command after a crash or a disk error may copy the journal, even if it's a question. A
  change needs room for that, and a question is answered without it.
- If the journal can't be emptied after a change, the command warns and succeeds. Further changes
  then fail until it can be.
- A journal that's damaged or cut short is reported, even if only its last change is lost. The open
  question about a second sync has the one exception.
- `pages` and `journal` belong together, so copy them while no change is running. The page file
  never shrinks, but its free pages are used again.
