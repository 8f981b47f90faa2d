# Notes

## Open questions
- **May the worker abandon a tile by itself?** The spec limits retakes, but doesn't say what follows
  the last one. A cut can't be undone, so the worker waits for an operator, unless it was started
  with an allowance (`--max-abandoned`). It never abandons a tile that hasn't arrived.
- **Should a layer in which nothing matches be cut?** It may be bare resin, or a beam that's off, and
  the pixels can't tell which. The worker treats every tile of such a layer as bad.
- **How does the microscope talk?** The spec names no protocol or image format. The worker uses JSON
  lines and binary PGM files, which README.md describes.

## Rules that must always hold
1. No cut is permitted while a tile is missing or a retake is pending, unless that gap has been
   recorded as abandoned.
2. A retake invalidates every offset that was measured from the old tile.
3. A featureless overlap never counts as a good match.
4. No tile is retaken more often than the limit allows.
5. A layer's positions and gaps are on disk before its cut is permitted, and a restart forgets no
   retake that was ordered.
6. The pixels in memory stay within the budget, and a microscope that's held back is always released.
