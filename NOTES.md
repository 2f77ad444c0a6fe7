# Notes

## Open questions
SPEC.md is a short brief. These were decided without its owner.

- **How many is "a few pages"?** A page that changes its parent, and the index entry of a car that
  changes its leaf, count as part of a seam. So the number grows with the height of the tree, and
  never with the length of the block.
- **What tells a train from a track?** Here a train has both limits and can depart. A track has at
  most a length limit, and stays. "Line" means either.
- **How do cars come and go?** The brief doesn't say. They arrive from a manifest, and leave when
  their train departs.
- **What are the units and ranges?** Whole kilograms and centimeters, from 1 to 10,000,000 for one
  car. Pages have a fixed size, so a name has at most 20 characters.

## Rules that must always hold
1. Every car is in exactly one train or track, even after a kill or a power cut.
2. A maneuver happens whole or not at all, and one that was reported as done stays done.
3. Positions, facings and totals are what a plain list of the cars would give.
4. No train or track is ever over its length or weight limit. A coupling that would put it over is
   refused, and changes nothing.
5. A maneuver changes only the pages along its seams, however long the block is.
6. A damaged page is reported, and never used for an answer.
