# Microscope Tile Seams

A worker that fits microscope tiles together as they arrive, orders retakes, and permits each cut.

It measures the offset across every seam, several at once, and checks that the offsets around each
square of four agree. It has the likeliest bad tiles retaken, and holds the microscope back if memory
fills. When a layer is sound, it saves the tiles' positions and permits the cut.

## Try it
    stet build
    python3 demo/microscope.py tmp/main

The demo is a pretend microscope that images three layers and spoils two tiles in each. A real
controller starts the worker like this, and talks to it on standard input and output:

    mkdir -p tiles
    tmp/main --tiles tiles --out layers --rows 2 --columns 2 --width 4096 --height 4096 --overlap 400

`--help` lists the other options, such as `--max-retakes`, `--memory` and `--jobs`. Tiles are binary
PGM files of 8 or 16 bits. On four cores, the worker handles about 20 tiles of that size a second.

## The protocol
Each message is one line of JSON. Layers and takes count from 1, and rows and columns from 0.

| The controller sends | It means |
|-|-|
| `{"type":"tile","layer":1,"row":0,"column":1,"take":1,"file":"a.pgm"}` | This picture is complete, in the tiles folder. It has to stay there, unchanged, until the cut. A higher take replaces a lower one. |
| `{"type":"abandon","layer":1,"row":0,"column":1,"reason":"debris"}` | An operator gives this tile up. |
| `{"type":"ask","layer":1}` | What's the state of this layer? The answer is `waiting`, `stuck` or `cut`. |

| The worker sends | It means |
|-|-|
| `{"type":"waiting","layer":1,"tiles":[{"row":0,"column":1,"take":2}]}` | These pictures are still owed. Every run begins with this. |
| `{"type":"retake","layer":1,"row":0,"column":1,"take":2}` | Photograph this tile again. |
| `{"type":"hold"}`, `{"type":"resume"}` | Memory is full, so stop imaging until `resume`, or until a new run begins. |
| `{"type":"stuck","layer":1,"tiles":[{"row":0,"column":1}]}` | These tiles are still suspect, and have no retakes left. An operator has to abandon them, or send better takes. |
| `{"type":"abandoned","layer":1,"row":0,"column":1,"reason":"debris"}` | This gap has been recorded. |
| `{"type":"cut","layer":1}` | This layer may be shaved away, once. The worker now expects the next. |
| `{"type":"refused","line":7,"reason":"the current layer is 2"}` | That line of input changed nothing. |

The worker can be killed at any time, and carries on from its journal in the output folder. It never
repeats a `cut` unprompted, so a controller that may have missed one sends `ask`.

It exits with 0 if its input ends between layers, 1 if that's in the middle of one, 2 for unusable
options or an unusable journal, and 3 if it can't read or write something other than a tile.

## The positions
Before each cut, the worker saves a file such as `layers/layer-000001.json`.
- `tiles` has the `x` and `y` of each tile's top left pixel, its `file`, `take` and `retakes`, and a
  reason if it was `abandoned`. `placed_by` is `square` if the tile is in a square that passed, `seam`
  if it only has unchecked matches, and `stage` if it has none. Tiles with the same `group` are tied
  together by matches.
- `seams` has each seam's `outcome`, and for a match its `score`, and its offset from the nominal one.

## What's proved, and what's tested
Proved:
- A layer is cleared for its cut exactly when every tile has been read or abandoned, so never while
  one is missing or awaits a retake. Finishing a layer takes that clearance, and gives the permit only
  after the record has been saved.
- A retake, a new picture or an abandonment drops every offset of that tile, and a late result for
  the old picture is never kept.
- A layer never accepts more retakes of a tile than the limit.
- An overlap isn't a match if its measured contrast or correlation is too low, or if a distant shift
  fits nearly as well. A square passes only if all four of its seams matched. Measuring those numbers
  from the pixels is only tested.
- The waiting strips of pixels never outnumber their allowance. The backlog calls for a hold when it
  has no room for a tile, and ends it when no work waits. Turning `--memory` into that allowance is an
  estimate, which was checked by hand.

Only tested: the offsets and positions, which tiles get blamed, what the record and the messages say,
and restarts, including a repeated `cut`. The tests include kills, power cuts and disk faults on a
simulated machine, and run the built program on 4096-pixel tiles and on a grid of 10,000. All of their
pictures are synthetic, so tune `--min-score` and `--min-contrast` on real ones.
