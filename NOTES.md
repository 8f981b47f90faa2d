# Notes

## Rules that must always hold
1. No cut is permitted while a tile is missing or a retake is pending, unless that gap has been recorded as
   abandoned. A retake that was pending when its tile was abandoned is owed again after `restore`.
2. No cut is permitted until every seam between readable tiles has been measured, or while a square fails
   or a seam is mismatched.
3. A tile that matches nothing, among neighbors that all match something, is never cut without one retake,
   if retakes are allowed.
4. With `--min-detail`, no layer is cut while a tile is faded, unless an operator accepted that very
   picture. Dropping the option in the middle of a layer never gets around this while the layer's references
   are intact, unless the journal is too old to say whether the last start had the option.
5. A cut names only the layer that was just finished, and no picture of that layer is measured in the next.
6. A retake invalidates every offset that was measured from the old tile.
7. A featureless overlap never counts as a good match, and the detector's pattern of rows and columns never
   makes a match by itself.
8. The worker never orders more retakes of a tile than the limit allows, or asks for a take that it would
   refuse.
9. The worker gives up tiles by itself only if they have arrived and have no retakes left, and all of these
   hold. Otherwise it gives up none of them, and `stuck` names them all. An operator can abandon any tile.
   - They all fit in `--max-abandoned`, which counts the operator's gaps too.
   - The latest file of each was usable, and none is faded without having been accepted.
   - Some tile would be *left*, which means neither abandoned nor about to be.
   - Each tile that shares a seam with one of them, and would be left, has a matched seam with another tile
     that would be left.
10. Restoring a tile changes no other tile's picture, gap or acceptance.
11. A layer's positions and gaps are on disk before its cut is permitted. No crash or restart forgets a
    retake that was ordered or a `restore` that was answered. No crash loses a reference, and nor does a
    start that records nothing.
12. A reference comes only from a picture that a finished layer kept, and no crash lets a layer be compared
    with itself.
13. The worker stays within `--memory`, whatever burst of requests it gets. There's no limit on a reason's
    length or on a layer's changes, and these four things can take it past `--memory`:
    - a single enormous line of input
    - more than about 1,000 bytes of reasons and file name for each tile
    - a restart in a layer that has had a great many changes
    - a read that hangs partway
14. A microscope that's held back is always released, and no hung file holds it for good.

## Other rules

### Judging a layer
- A layer is judged only once all its tiles have arrived or been abandoned, so retakes come in rounds.
  A missing tile never times out.
- A tile is retaken if it's blank beside a neighbor that has features, or if an overlap with features
  doesn't match within `--max-shift`. Even an overlap that looks like noise has to match if one tile has
  three times the other's contrast there, unless it's faint in both.
- An overlap that's flat, only noise, or unable to fix an offset to within 4 pixels (stripes, a lone edge,
  a lattice, a heavy blur) is featureless. So is one whose contrast comes from fewer than about 20 stray
  pixels. While another seam has features, it's no fault, and costs at most a second look.
- A layer where nothing matches isn't cut unasked, since it may be a beam that's off. Every tile of it is
  treated as bad.
- The detector's pattern is taken out of each overlap before anything is judged. So an overlap that shows
  only a pattern and noise is featureless, however strong the pattern is, and `--min-contrast` and
  `--min-score` apply to what's left.
- When tiles are equally suspect, the one with the fewest retakes goes first. Before a tile is called stuck,
  each tile that shares its faults gets one retake, unless it's in a square that passed.
- Second looks come only when the layer would otherwise be cut. They're ordinary retakes, which count toward
  `--max-retakes`. The new picture passes if it's featureless too.
- Each group of tiles is placed so that on average it's where the stage put it. Layers aren't aligned with
  each other.

### Fading
- Pixel (x, y) is in the patch at column 4x/width and row 4y/height, rounded down. *Near* is the mean
  squared difference over all pairs of a patch's pixels that are 1 apart, across or down, and *far* is the
  same for pairs 2 apart. Its *detail* is far minus near, or 0 if that's negative. These are exact, and in
  the file's own gray levels, whether it has 8 bits or 16.
- Among a finished layer's new references, a patch is *clear* if far exceeds 1.1 times near. It's *watched*
  if it's clear, and has at least half the median detail of that layer's clear patches (the lower middle
  one, for an even count).
- `detail_kept` is rounded down. A tile that's abandoned or unusable, or has no watched patch, is never faded.
- Faded tiles that aren't accepted are judged first, in a round that deals with nothing else. Those with
  retakes left get ordinary retakes, by row and then column. If none has any left, `stuck` names them all.
- `accept` is allowed whether or not the tile is faded, even without the option, and repeating it replaces
  the reason. It's refused wherever `abandon` would be for its layer, position or reason, and also if the
  tile is abandoned or owes a retake.

### Requests and files
- Requests are answered in order. A tile that's announced during a hold isn't lost, but waits on disk.
- A higher take is let in without an order, even for an abandoned tile, and doesn't count toward the limit
  on retakes. A tile for any layer but the current one is refused.
- `restore` is refused wherever `abandon` would be for its layer or position.
- A file is unusable if it isn't a PGM picture of the right size, can't be read, or is a link that leaves
  the tiles folder. It costs a retake even if the disk is at fault.
- The limit of 30 seconds goes for each read of a file, and a later answer changes nothing. New pictures are
  read one at a time, so each hung one delays the others by 30 seconds.

### Starting
- The grid, the tile size, the overlap, `--max-shift` and `--max-retakes` can change only between layers.
- 64M of `--memory` is set aside for the program itself.
- A start without `--min-detail` is refused only if the last start that wasn't refused had the option. The
  refusal prints nothing on standard output, and changes nothing. But even a run that gets no input can
  finish a layer without the option, and so make the references lapse.
- If the current layer's references are missing or damaged, the worker refuses to start with the option. It
  still starts without it, or with another grid, tile size or overlap. A disk error in reading them counts
  as neither, and exits with 3.
- Damage at the very end of the journal stops the worker if a restart had already read those changes. So
  does damage anywhere else in it.
- A restart doesn't look for the last record, so it repeats a `cut` on request even if that record is gone.
- The worker refuses an output folder that another worker is using, that has records but no journal, or
  that has the record of a later layer than the journal's.
