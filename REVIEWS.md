# Reviews

## 2027-01-09, at d911e53

Tried on the built program, with synthetic pictures only: known offsets at and past `--max-shift`, in fine and
coarse tissue; 3,000 lone edges, lines, stripes, vignettes and dark borders (none matched); 400 random four-layer
runs with abandon, restore, accept, kills and mistyped starts; odd lines, file names and options; links, a pipe and
a folder as a tile; a journal cut at every length; a second worker; and memory and time on 16-bit tiles of 8192
pixels and grids of 300 by 300 and 1 by 20,000. Not tried: power cuts, a full disk, and a read that hangs.

### Bugs, worst first

**1. A layer with nothing imaged can be cut, if the detector has a fixed pattern of rows and columns.**

Input: four dark frames. Each pixel is its row's offset, plus its column's, plus fresh noise.

    mkdir tiles && python3 - > lines <<'END'
    import json, random
    g = random.Random(26)
    rows, columns = ([g.gauss(0, spread) for _ in range(512)] for spread in (3, 6))
    for r, c in (0, 0), (0, 1), (1, 0), (1, 1):
        pixels = bytes(round(60 + y + x + g.gauss(0, 2)) for y in rows for x in columns)
        open(f"tiles/{r}{c}.pgm", "wb").write(b"P5 512 512 255\n" + pixels)
        print(json.dumps(dict(type="tile", layer=1, row=r, column=c, take=1, file=f"{r}{c}.pgm")))
    END
    tmp/main --tiles tiles --out out --rows 2 --columns 2 --width 512 --height 512 --overlap 50 < lines

Right answer: retakes, and then `stuck`. No overlap shows any specimen. SPEC.md says that featureless overlaps
never count as good matches, and NOTES.md that stripes and noise are featureless, and that such a layer isn't cut
unasked.

What it did: `cut` at once, with no retake. The record calls both left-to-right seams `matched`, at x = 12.05
with a score of 0.55, and moves the tiles by that made-up offset.

It depends on the pattern, which is the same in every picture from one detector. Of seeds 0 to 99, 16 are cut with
256-pixel tiles and an overlap of 32, 8 with 512 and 50, and 1 with 1024 and 100. None of 12 patterns was cut with
4096 and 400. A dark 3 by 3 layer after a good one was cut too, but `--min-detail 50` caught that one.

**2. A burst of `ask` takes the worker past `--memory`.**

Input: a controller that doesn't wait for each answer, on a large grid. No pictures are needed.

    mkdir tiles && yes '{"type":"ask","layer":1}' | head -300 > lines
    tmp/main --tiles tiles --out out --rows 300 --columns 300 --width 64 --height 64 --overlap 20 < lines > said

Right answer: the same replies within the default 1G, by rule 6 of NOTES.md. One `ask` peaks at 41M.

What it did: it peaked at 2000M resident, with no `hold` or warning. On 100 by 100 with `--memory 128M`, it took
219M. Restoring 300 gaps of the 300 by 300 grid, each followed by `ask` as README.md advises, took 1050M.

### For the owner to decide

Each of these was seen, and could cost tissue or data. README.md, NOTES.md or a claim allows each one.

- **Blank tiles are cut unasked if gaps leave no seam to measure.** A dead 1 by 3 layer whose middle tile was
  abandoned is cut with no retake. So is a dead 2 by 2 once two opposite corners are, and a blank corner tile
  between two gaps. The blank tiles aren't recorded as gaps.
- **After a beam dies, `stuck` names only the first blank row.** In a 4 by 2 layer with one good row, abandoning
  the two tiles that it named cut four more that were never imaged.
- **A start without `--min-detail` cuts a layer that's stuck as faded,** with no input and no warning, and the
  references lapse. The ticket says that a typo shouldn't switch off the focus check.
- **A mistyped start that gets input can't be taken back.** With `--rows 2` for 3, the last row's tiles are
  refused and the layer is cut. With a wrong `--width`, every file is unusable, and the right width is then refused.
- **A mistyped `abandon` can't be restored if it names the last tile owed,** since the cut follows at once.
- **In very fine tissue, a tile of the wrong place can pass.** It passes after one retake that's just as wrong. It
  gets no retake at all beside another bad tile, or as the second tile of a single row.
- **Without `--min-detail`, a tile can pass though its overlaps show the damage.** A bottom-row tile whose lower
  half was black, and a blurred tile among sharp ones, were each cut with no retake.
- **With `--min-detail 50`, slow fading passes.** Seven layers lost 90% of their detail with no retake.
- **The last layer's files pass as the next layer's,** if they're announced again. That matters to a controller
  that reuses file names.
- **A journal that's one layer out of date is believed.** With the journal from the start of layer 2 put back after
  that layer's cut, `ask` repeats the cut of layer 1, and the next layer's record overwrites layer 2's.
- **One damaged byte in the journal's last line drops an answered change,** with no warning. A `restore` was lost
  that way, and the layer was cut with the gap.
- Only a nuisance: a new output folder that holds any name beginning with `layer-`, such as `layer-notes.txt`, is
  refused as having "records but no journal".
