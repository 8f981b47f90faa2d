# Microscope Tile Seams

This program tells a microscope when it's safe to shave the next layer off a specimen.

The microscope photographs the specimen's surface as a grid of overlapping *tiles*, shaves that *layer* away,
and repeats for weeks. A bad picture can't be retaken once its layer is gone. So this program, the *worker*,
runs beside the microscope's controller and checks the tiles as they arrive.

It measures the offset across each *seam*, which is the overlap between two neighbors, and checks that the
offsets around each *square* of four tiles agree. It orders a limited number of retakes for the tiles that are
likeliest to be bad, and holds the microscope back if memory fills. A tile that matches nothing, though its
neighbors all match something, gets one retake as a *second look*. With `--min-detail`, a tile that has lost
detail since the layer before is retaken too. A tile that can't be mended has to be *abandoned*, which
records it as a *gap*. When nothing is left wrong with a layer, the worker saves the tiles' positions and
permits the *cut*.

## Try it
You need Stet and Python 3. From the project's top folder, build the worker as tmp/main:

    stet build

Then make four overlapping pictures of random tissue, and a line of input that announces each one. The stage
should move 224 pixels between tiles, and here it's off by a few.

```sh
rm -rf tmp/example && mkdir -p tmp/example/tiles && cd tmp/example
python3 - > requests <<'END'
import json, random
random.seed(1)
tissue = [random.randbytes(200) for _ in range(200)]
corners = {(0, 0): (0, 0), (0, 1): (226, 1), (1, 0): (1, 222), (1, 1): (221, 225)}
for (row, column), (left, top) in corners.items():
    file = f"{row}-{column}.pgm"
    pixels = bytes(tissue[(top + y) // 3][(left + x) // 3] for y in range(256) for x in range(256))
    with open(f"tiles/{file}", "wb") as picture:
        picture.write(b"P5 256 256 255\n" + pixels)
    print(json.dumps(dict(type="tile", layer=1, row=row, column=column, take=1, file=file)))
END
```

Give those lines to the worker:

```sh
../main --tiles tiles --out layers --rows 2 --columns 2 --width 256 --height 256 --overlap 32 < requests
```

It says which pictures it's waiting for. They all fit, so it then permits the cut:

```text
{"type":"waiting","layer":1,"tiles":[{"row":0,"column":0,"take":1},{"row":0,"column":1,"take":1},{"row":1,"column":0,"take":1},{"row":1,"column":1,"take":1}]}
{"type":"cut","layer":1}
```

By then it has saved the layer's record. Print the positions from that, to the nearest pixel:

```sh
python3 -c 'import json
for tile in json.load(open("layers/layer-000001.json"))["tiles"]:
    print(tile["file"], round(tile["x"]), round(tile["y"]))'
```

They're the corners that the pictures were taken from:

```text
0-0.pgm 0 0
0-1.pgm 226 1
1-0.pgm 1 222
1-1.pgm 221 225
```

To see retakes too, go back to the top folder and run `python3 demo/microscope.py tmp/main`. That's a pretend
microscope, which images three layers and spoils two tiles in each.

A real controller starts the worker in the same way, but keeps its standard input and output open, and
announces each picture as it's taken. Tiles are binary PGM files of 8 or 16 bits. On four cores, the worker
handles 15 to 20 tiles of 4096 by 4096 pixels a second. `--help` lists the other options, such as
`--max-retakes`, `--memory` and `--jobs`.

## The protocol
Each message is one line of JSON. A *take* is one picture of a tile. Layers and takes count from 1, and rows
and columns from 0.

| The controller sends | It means |
|-|-|
| `{"type":"tile","layer":1,"row":0,"column":1,"take":1,"file":"a.pgm"}` | This picture is complete, in the tiles folder. It has to stay there, unchanged, until the cut. A higher take replaces a lower one. |
| `{"type":"abandon","layer":1,"row":0,"column":1,"reason":"debris"}` | An operator gives this tile up. |
| `{"type":"restore","layer":1,"row":0,"column":1}` | An operator takes back this tile's abandonment. |
| `{"type":"accept","layer":1,"row":0,"column":1,"take":2,"reason":"blood vessel"}` | An operator excuses this take for being faded, and for nothing else. It has to be the tile's current picture. |
| `{"type":"ask","layer":1}` | What's the state of this layer? The answer is `waiting`, `stuck` or `cut`. |

| The worker sends | It means |
|-|-|
| `{"type":"waiting","layer":1,"tiles":[{"row":0,"column":1,"take":2}]}` | These pictures are still owed. Every run begins with this. |
| `{"type":"retake","layer":1,"row":0,"column":1,"take":2}` | Photograph this tile again. |
| `{"type":"hold"}`, `{"type":"resume"}` | Memory is full, so stop imaging until `resume`, or until a new run begins. |
| `{"type":"stuck","layer":1,"tiles":[{"row":0,"column":1}]}` | These tiles are still suspect, and have no retakes left. An operator has to abandon them, or send better takes. |
| `{"type":"abandoned","layer":1,"row":0,"column":1,"reason":"debris"}` | This gap has been recorded. |
| `{"type":"restored","layer":1,"row":0,"column":1}` | This tile is no longer a gap, and that has been saved. |
| `{"type":"accepted","layer":1,"row":0,"column":1,"take":2,"reason":"blood vessel"}` | This acceptance has been recorded. |
| `{"type":"cut","layer":1}` | This layer may be shaved away, once. The worker now expects the next. |
| `{"type":"refused","line":7,"reason":"the current layer is 2"}` | That line of input changed nothing. |

A take above 1,000,000,000 is refused, unless it's one more than the tile's latest.

A `retake` or a `stuck` for faded tiles ends with `"reason":"faded"`. An operator can also answer that
`stuck` by accepting them.

The worker can be killed at any time, and carries on from its journal in the output folder. It never
repeats a `cut` unprompted, so a controller that may have missed one sends `ask`.

**A controller must check the layer's number before it shaves.** An `ask` that arrives just after its layer
was finished brings a second `cut` for that layer, which looks the same as the first.

A tile's file is given up if it can't be read in 30 seconds. Standard error names it, and it costs a retake.

A controller may send any number of requests at once, but has to go on reading the replies, or the worker
stops reading its requests.

It exits with 0 if its input ends between layers, 1 if that's in the middle of one, 2 for unusable
options, journal or references, and 3 if it can't read or write something other than a tile.

## Taking back an abandonment
`restore` takes back a gap, whether an operator or the worker made it, and the layer is judged again. The
tile goes back to its latest picture, which is read, measured and judged like any other. It keeps its count
of retakes and any acceptance of that picture, and the record shows no trace of the gap. It no longer counts
toward `--max-abandoned`, and the worker may give it up again.

If no picture has arrived, the tile is owed. If a retake was pending when it was abandoned, that retake is
owed again, and the old picture isn't used. `restored` doesn't say so, and the `retake` isn't repeated, so a
controller should follow it with `ask`.

A `restore` is refused for a tile that isn't abandoned, or a layer that's finished. So it's too late if the
gap was all that the layer was waiting for, since the `cut` then follows at once. That's usually so for the
worker's own gaps.

## Catching lost focus
Overlaps can match even if a whole layer is out of focus, or a tile's middle is black. So
`--min-detail PERCENT` compares each tile with its *reference*, which comes from its picture in the last
layer that didn't abandon it. The worker splits a picture into 4 by 4 patches, and watches those that had
clear detail. A tile's `detail_kept` is the percentage that its worst watched patch still has, and it's
*faded* if that's below PERCENT. NOTES.md has the exact rules.

To choose PERCENT:
1. Run some well-focused layers with `--min-detail 0`. No tile is faded at 0, but each record after the
   first has every compared tile's `detail_kept`.
2. Find the lowest values among the good tiles. They show how much your tissue changes from cut to cut.
3. Restart with a PERCENT comfortably below those. If you can, defocus a tile and check that it comes out
   lower still. Too high a PERCENT costs retakes and calls for an operator, and too low a one misses a
   slight blur.

The option can be added or changed at any restart, but dropped only between layers. Once a layer that has
references has begun, a start that leaves it out is refused. To let that layer's faded tiles pass, use
`--min-detail 0`.

Detail goes with the square of contrast, so a picture with half the contrast keeps 25%.

The references are in the output folder's `references-odd.jsonl` and `references-even.jsonl`, which have
to stay with the journal. They lapse once a layer has begun with another grid, tile size or overlap, which
is when a tile or a gap has been recorded, even a gap that's then restored. So after a start with a mistyped
`--rows` that recorded nothing, just start again with the right one. They also lapse when a layer is
finished without the option. The option sets aside 2.5K more of `--memory` for each tile.

## The positions
Before each cut, the worker saves a file such as `layers/layer-000001.json`.
- `tiles` has the `x` and `y` of each tile's top left pixel, its `file`, `take` and `retakes`, and a
  reason if it was `abandoned`. `placed_by` is `square` if the tile is in a square that passed, `seam`
  if it only has unchecked matches, and `stage` if it has none. Tiles with the same `group` are tied
  together by matches. A tile has its `detail_kept` if it was compared, and a reason if its final picture
  was `accepted` and isn't abandoned.
- `seams` has each seam's `outcome`, and for a match its `score`, and its offset from the nominal one.

## Limits
Tissue or data can still be lost in these ways.

### Bad tiles that pass
- Without `--min-detail`, only overlaps are checked, so the inside of a tile, a whole layer's focus and a
  1 by 1 grid go unjudged.
- Blank tiles are cut if gaps leave no seam to measure, or if the beam dies where the overlaps are bare resin.
- After a dead beam, `stuck` names only the blank tiles beside good ones. An operator who abandons those
  lets the rest pass as resin.
- Two bad tiles side by side in fine tissue can pass as resin.
- In very fine tissue, a tile of the wrong place can pass. In any tissue, so can the last layer's files, if
  they're announced again.
- Failed squares can blame a good tile, so `--max-abandoned` can give up a good tile and keep a torn one.
  A tear in the top row can go unseen.
- A detector's fixed *pattern* is taken out only if it's an offset for each row plus one for each column. If
  it's clipped, that has to be at 0 or at the white that the file's header gives. Whatever the specimen adds to
  whole rows or columns goes too, so faint or coarse tissue needs a wider overlap than a few dozen pixels to
  match reliably.

### Lost focus that `--min-detail` misses
- A first layer isn't compared, and nor is the first after the references lapse.
- Slow fading can pass, since each layer becomes the next one's reference. So can debris with detail of
  its own.
- For the same reason, accepting a blurred layer excuses later blur.
- A patch with little detail isn't watched. So where a faded picture was accepted, the next layer may go
  unchecked.
- Changing from 8 bits to 16 defeats the check for a layer, since detail is measured in gray levels.

### Mistakes in running it
- `ask` can bring a second `cut`, so a controller that doesn't check the layer's number can shave twice.
- A mistyped start that records a tile or a gap can't be taken back. With too few `--rows`, for example, the
  layer is cut without its last rows.
- A restart with the wrong `--tiles` costs the layer's pictures. They're all ordered again, and going back to
  the right folder doesn't cancel that.
- Only records may be moved from the output folder. A running worker doesn't notice if its journal is moved.
- A journal that's one layer out of date is believed. Damage to the journal's last line is taken for a crash,
  and silently drops a change that was answered.

### Memory
`--memory` covers any burst of requests, but not these:
- A single enormous line of input takes several times its length.
- Each tile's reasons and file name are kept until the cut, and only about 1,000 bytes are allowed for them.
- A restart in a layer that has had a great many changes takes about four times the size of the journal.
- A read that hangs partway keeps what it has read until the system answers.

## What's proved, and what's tested
The compiler proves the worker's decisions and the order in which it saves them. In short:
- A layer is never finished while a tile is missing or a retake is pending, unless that tile was abandoned.
  Nor is it finished while a square fails, a seam is mismatched or a faded tile hasn't been accepted.
- A retake drops every offset of the old picture, and no tile is ordered again more often than you allow.
- An overlap whose measured contrast or correlation is too low is never a match.
- A layer's record is on disk before its `cut` is sent, and each retake or gap is saved before it's announced.
- The worker gives up no more tiles than you allow.

The proofs go by what the worker measured. They don't say that a picture is good, or that a match is real, and
the limits above list bad pictures that pass. Measuring the pixels, choosing which tile to blame, working out
the positions, reading files back after a crash and staying within `--memory` are only tested.

So are reading the input, and passing on what was found in each picture. It's also only tested that the worker
uses the grid, sizes, `--max-shift`, `--max-retakes`, `--min-score` and `--min-contrast` that you gave it.

The tests include kills, power cuts, disk faults and hung files on a simulated machine, and generated
histories of several layers. They also run the built program on 4096-pixel tiles, on a grid of 10,000, on files
that hang and on bursts of requests. All of their pictures are synthetic, so tune `--min-score` and
`--min-contrast` on real ones.

A few things are checked as the worker runs. There has to be room for a tile's edges when its picture has been
read, its detail has to have been measured if the option is on, and sums and indexes have to be in range.

To run the proofs and the tests, use `stet prove` and `stet test --thorough --scripts`. The rest of this page
goes through the rules one at a time, and says where each proof stops.

### When a layer is cut
It's proved that a layer is finished only if all of these hold:
- Every tile has been read or abandoned, and every seam between two readable tiles has been measured.
- No square has failed, and no seam is mismatched. A square is checked only if all four of its seams matched.
- No tile is faded and not accepted, and no tile is owed a second look.
- At least one seam matched, unless the grid or its gaps leave none to measure.

A layer that meets all of them passes once the worker's jobs are done, unless it's already waiting for an
operator.

Which tiles get the blame for a fault is only tested.

### Which layer is cut
It's proved that a `cut` only ever names the layer before the one that the worker now expects, and only while
that new layer has no tile or gap. It's sent once when a layer is finished, and otherwise only for an `ask`
about that same layer.

The next layer begins only when the worker counts no job as running, and no picture or *strip* is left waiting.
A *job* reads a picture or compares two, and a strip is a tile's edge, kept for comparing.

That each job reports back exactly once is only tested. Nothing checks that a file isn't left over from an
earlier layer.

### Featureless overlaps
It's proved that an overlap isn't a match if the measured contrast of either tile, or the correlation, is too
low. A square passes only if all four of its seams matched. The step that weighs a match also rejects one that
rests on fewer than 20 pixels, or where a distant shift scores over 80% as much.

These are only tested:
- The seam's outcome follows that step, and those numbers are measured rightly from the pixels.
- A good overlap does match, and a bad one is a mismatch.
- A detector's pattern never makes a match.

### Retakes and takes
It's proved that a retake, a new picture or an abandonment drops every offset of that tile, and that a late
result for the old picture is never kept. Every `retake` is counted, and the worker never orders more for a
tile than the limit.

A layer lets in a picture of one of its tiles exactly when the take is one more than the tile's latest, or is
higher and at most 1,000,000,000. The take that the worker picks to ask for is always one that would be let in.

It's only tested that `retake` and `waiting` carry that take, and that a job uses the right pixels.

### A second look
If retakes are allowed, it's proved that no layer is finished while a tile has no match and has had no retake
ordered, though it has neighbors and they all match something. Abandoned tiles don't count, as the tile or as
its neighbors. Judging a layer that has no fault and no faded tile makes no tile stuck or abandoned.

That just those tiles are retaken, row by row, is only tested.

### Giving up
When the worker judges a layer, these are proved:
- It abandons only tiles that have had all their retakes, and only once every tile has arrived or been
  abandoned.
- It never takes the layer past `--max-abandoned`, counting the operator's gaps too, and never gives up all
  that's left.
- It abandons nothing while a tile is faded and not accepted.
- Each tile that it abandons had a latest file that was read, and each neighbor that's left had matched
  another tile that's left.

That it does abandon them when all of this holds, and otherwise sends `stuck`, is only tested.

### Restoring
It's proved that a `restore` request succeeds exactly when it names a gap in the current layer, and that it's
then answered. It changes no other tile, and keeps this one's picture, retakes and acceptance. The tile then
awaits its retake if one was pending, and otherwise is unread, or missing if it has no picture. The layer still
counts as begun.

That the picture does get read and measured again is only tested.

### Fading
With `--min-detail`, it's proved that no layer is finished while a watched patch has less than that percentage
of its reference's detail, unless the tile is accepted or abandoned. Only a tile's latest take can be accepted,
a new take ends the acceptance, and judging a layer accepts nothing.

Measuring detail from the pixels, choosing the watched patches, and the retakes and `stuck` for faded tiles are
only tested.

### References
It's proved that when a layer is finished with `--min-detail`, each tile that isn't abandoned gets a reference
from its final picture alone, and the others keep theirs. They're safely on disk before the next layer begins.
If it's finished without the option, the next layer has none.

No restart forgets which grid, tile size and overlap they're for, and a run with the option uses them exactly
when it has the same ones.

It's only tested that the right ones are read back after any crash, and that they lapse for good once a layer
has begun with other settings.

### Dropping `--min-detail`
Suppose that the journal says that the latest start had the option, and that its layer has begun and has
references for this grid, tile size and overlap. It's proved that a start without the option then goes ahead
only after finding them missing or damaged. Each journal that's written says whether its run has the option.

That the other starts do go ahead, and the refusal's message and exit code, are only tested.

### Saving comes first
It's proved that each `retake`, `abandoned`, `restored` and `accepted` has its change in the journal before the
message is written. A layer's record is safely on disk before the journal moves on to the next layer, and `cut`
is sent only after both.

The record has every tile, with its file, take, retakes and any reason for a gap or an acceptance. It calls a
seam matched only if it was.

These are only tested:
- The rest of the record, such as the positions, offsets, `placed_by` and exact `detail_kept`, is right, and so
  is the record's own name.
- The messages' JSON is right, and so are the tiles that `waiting` and `stuck` list.

### Restarts
It's proved that a restart starts in the journal's layer, and rebuilds each tile's state, picture, acceptance
and count of retakes from the changes that it read there, restores included. It can repeat a `cut` only for the
layer before that, and only if it read no changes. It takes the journal's word that the record was saved.

Reading the journal's lines back, refusing a bad journal, and what a crash leaves on the disk, are only tested.
Two kinds of bad journal aren't refused. Damaged changes at the very end are taken for a crash and dropped, and
a copy that's just one layer out of date is believed.

### Holding and memory
These are proved:
- The waiting strips never outnumber their allowance, nor the running comparisons `--jobs`, and the memory
  that's set aside for both fits in `--memory`.
- Each time that the worker starts jobs, it sends `hold` if there's newly no room for a tile, and `resume` if a
  hold has ended. It keeps the hold only if a job is running.
- No request is handled while the unsent replies list more than 4,096 tiles, each request adds at most one
  reply, and no tile waits twice to be read.

It's only tested that every job ends, even on a hung file, and that the worker then looks again. So is that the
whole worker stays within `--memory`, in a burst or otherwise. What a job and the program itself need is an
estimate, made on four cores. To check it on your machine, run `python3 slow/memory.py tmp/main`.
