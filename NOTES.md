# Notes

## Open questions
- **Should there be a limit on the length of a reason, or on the changes in one layer?** There's none, since
  the ticket wants the same replies as before. So what a layer has to remember can still break rule 6. Each
  tile's reasons and file name are kept for the record, and `--memory` allows for about 1,000 bytes of them.
  A restart reads the layer's whole journal, which takes about 180M for a million changes.

## Rules that must always hold
1. No cut is permitted while a tile is missing or a retake is pending, unless that gap has been
   recorded as abandoned.
2. A retake invalidates every offset that was measured from the old tile.
3. A featureless overlap never counts as a good match, and the detector's pattern of rows and columns
   never makes a match by itself.
4. No tile is retaken more often than the limit allows.
5. A layer's positions and gaps are on disk before its cut is permitted, and a restart forgets no
   retake that was ordered.
6. The worker stays within `--memory`, whatever burst of requests it gets. A microscope that's held back is
   always released, and no hung file holds it for good.
7. No cut is permitted until every seam between readable tiles has been measured, or while a square
   fails or a seam is mismatched.
8. A cut names only the layer that was just finished, and no picture of that layer is measured in the next.
9. The worker never gives up by itself a tile that it couldn't read, one whose remaining neighbor
   matches nothing else, a faded one that isn't accepted, or all that's left of a layer.
10. A tile that matches nothing, among neighbors that all match something, is never cut without one
    retake, if retakes are allowed.
11. With `--min-detail`, no layer is cut while a tile is faded, unless an operator accepted that very
    picture.
12. A reference comes only from a picture that a finished layer kept. No crash loses one, or lets a layer
    be compared with itself.
13. No restart forgets a `restore` that was answered.
14. Restoring a tile changes no other tile's picture, gap or acceptance.
15. A start that records nothing loses no reference.
16. While a layer's references are intact, dropping `--min-detail` in the middle of it never lets a faded
    tile be cut, except on a journal that was last written before this rule.
17. The worker never asks for a take that it would refuse.
18. A retake that was pending when a tile was abandoned is owed again after `restore`.

## Other rules
- A layer is judged only once all its tiles have arrived or been abandoned, so retakes come in rounds.
  A missing tile never times out.
- A tile is also retaken if its file is unusable, if it's blank beside a neighbor that has features, or
  if an overlap with features doesn't match within `--max-shift`. Even an overlap that looks like noise
  has to match if one tile has three times the other's contrast there, unless it's faint in both.
- A file is unusable if it can't be read within 30 seconds, or is a link that leaves the tiles folder.
  That goes for each read of it, and a later answer changes nothing. Standard error names it, and it costs
  a retake even if the disk is at fault. New pictures are read one at a time, so each hung one delays the
  others by 30 seconds.
- An overlap that's flat, only noise, or unable to fix an offset to within 4 pixels (stripes, a lone
  edge, a lattice, a heavy blur) is featureless. So is one whose detail is fewer than about 20 stray
  pixels. While another seam has features, it's no fault, and costs at most a second look.
- A detector's *pattern* is a fixed offset for each row plus one for each column, which may be clipped at
  black or at the file's white. It's taken out of each overlap before anything is judged, along with
  whatever the specimen adds to whole rows or columns. So an overlap that shows only a pattern and noise is
  featureless, however strong the pattern is, and `--min-contrast` and `--min-score` apply to what's left.
- When a layer would otherwise be cut, a tile gets a *second look* if it isn't abandoned, has no matched
  seam, has had no retake ordered, and has neighbors that aren't abandoned, all of which have a matched
  seam. These are ordinary retakes, ordered by row and then column, so `--max-retakes 0` allows none.
  The new picture is judged like any other, and passes if it's featureless too.
- When tiles are equally suspect, the one with the fewest retakes goes first. Before a tile is called
  stuck, each tile that shares its faults gets one retake, unless it's in a square that passed.
- A layer where nothing matches isn't cut unasked, since it may be a beam that's off. Every tile of it
  is treated as bad.
- The worker abandons only within `--max-abandoned`, which counts the operator's gaps too, and never a
  tile that hasn't arrived. An operator can abandon any tile.
- It abandons its exhausted tiles only if they all fit, some tile would be left, the latest file of each
  was usable, and each of their neighbors that would be left has a matched seam with another tile that
  would be left. Otherwise it abandons none, and `stuck` names them all. Neighbors share a seam, and left
  means neither abandoned nor about to be.
- `restore` is refused wherever `abandon` would be for its layer or position, and otherwise if the tile
  isn't abandoned. A layer still counts as begun if its only gap has been restored.
- A picture has 4 by 4 *patches*, and pixel (x, y) is in column 4x/width and row 4y/height, rounded down.
  *Near* is the mean squared difference over all pairs of a patch's pixels that are 1 apart, across or
  down, and *far* is the same for pairs 2 apart. Its *detail* is far minus near, or 0 if that's negative.
  These are exact, and in the file's own gray levels, whether it has 8 bits or 16.
- When a layer is finished with `--min-detail`, each tile that isn't abandoned gets a new *reference* from
  its final picture, even an accepted one. An abandoned tile keeps the one that it had. Among the new
  references, a patch is *clear* if far exceeds 1.1 times near. It's *watched* if it's clear, and has at
  least half the median detail of that layer's clear patches (the lower middle one, for an even count).
- References all lapse once a layer has begun with another grid, tile size or overlap, which is when a
  tile or a gap has been recorded. They also lapse when a layer is finished without the option, even by a
  run that got no input.
- The option can be added, or its percentage changed, at any restart. A start without it is refused if the
  layer has begun, has references for this grid, tile size and overlap, and the last start that wasn't
  refused had the option. That exits with 2, prints nothing on standard output, and changes nothing.
- If the current layer's references are missing or damaged, the worker refuses to start with the option.
  It still starts without it, or with another grid, tile size or overlap. A disk error in reading them
  counts as neither, and exits with 3.
- A tile's `detail_kept` is the lowest, over its watched patches, of its detail as a percentage of the
  reference's, rounded down. It's *faded* if that's below `--min-detail`. A tile that's abandoned or
  unusable, or has no watched patch, is never faded.
- Faded tiles that aren't accepted are judged first, in a round that deals with nothing else. Those with
  retakes left get ordinary retakes, by row and then column. If none has any left, `stuck` names them all.
- `accept` excuses only fading, and only for that take. It's allowed whether or not the tile is faded,
  even without the option, and repeating it replaces the reason. It's refused wherever `abandon` would be
  for its layer, position or reason, and otherwise if that take isn't the latest to arrive, or the tile
  is abandoned or owes a retake.
- A higher take is accepted without an order, even for an abandoned tile, until the layer is finished.
  It doesn't count toward the limit on retakes. A take above 1,000,000,000 is refused, unless it's one more
  than the tile's latest. A tile for any other layer is refused too.
- A tile that's announced during a hold isn't lost. It waits on disk.
- Requests are answered in order. While the controller isn't reading the replies, the worker stops reading
  requests.
- Each group of tiles is placed so that on average it's where the stage put it. Layers aren't aligned
  with each other.
- The grid, the tile size, the overlap, `--max-shift` and `--max-retakes` can change only between layers.
- 64M of `--memory` is set aside for the program itself.
- Changes that are missing or damaged at the very end of the journal are taken for a crash, and dropped,
  unless a restart had already read them. Any other damage stops the worker.
- A restart doesn't look for the last record, so that records can be moved away. It repeats a `cut` on
  request even if that layer's record has been deleted.
- The protocol is JSON lines, and the pictures are binary PGM files.
- The worker refuses an output folder that another worker is using, that has records but no journal,
  or that has the record of a later layer than the journal's.
