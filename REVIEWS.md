# Reviews

## 2027-01-09, at d911e53

Tried on the built program, with synthetic pictures only: known offsets at and past `--max-shift`, in fine and
coarse tissue; 3,000 lone edges, lines, stripes, vignettes and dark borders (none matched); 400 random four-layer
runs with abandon, restore, accept, kills and mistyped starts; odd lines, file names and options; links, a pipe and
a folder as a tile; a journal cut at every length; a second worker; and memory and time on 16-bit tiles of 8192
pixels and grids of 300 by 300 and 1 by 20,000. Not tried: power cuts, a full disk, and a read that hangs.

### Bugs, worst first

**1. A layer with nothing imaged can be cut, if the detector has a fixed pattern of rows and columns.**

Input: four dark frames. Each pixel is its row's offset, plus its column's, plus fresh noise.

    mkdir tiles && python3 - > lines <<'END'
    import json, random
    g = random.Random(26)
    rows, columns = ([g.gauss(0, spread) for _ in range(512)] for spread in (3, 6))
    for r, c in (0, 0), (0, 1), (1, 0), (1, 1):
        pixels = bytes(round(60 + y + x + g.gauss(0, 2)) for y in rows for x in columns)
        open(f"tiles/{r}{c}.pgm", "wb").write(b"P5 512 512 255\n" + pixels)
        print(json.dumps(dict(type="tile", layer=1, row=r, column=c, take=1, file=f"{r}{c}.pgm")))
    END
    tmp/main --tiles tiles --out out --rows 2 --columns 2 --width 512 --height 512 --overlap 50 < lines

Right answer: retakes, and then `stuck`. No overlap shows any specimen. SPEC.md says that featureless overlaps
never count as good matches, and NOTES.md that stripes and noise are featureless, and that such a layer isn't cut
unasked.

What it did: `cut` at once, with no retake. The record calls both left-to-right seams `matched`, at x = 12.05
with a score of 0.55, and moves the tiles by that made-up offset.

It depends on the pattern, which is the same in every picture from one detector. Of seeds 0 to 99, 16 are cut with
256-pixel tiles and an overlap of 32, 8 with 512 and 50, and 1 with 1024 and 100. None of 12 patterns was cut with
4096 and 400. A dark 3 by 3 layer after a good one was cut too, but `--min-detail 50` caught that one.

**2. A burst of `ask` takes the worker past `--memory`.**

Input: a controller that doesn't wait for each answer, on a large grid. No pictures are needed.

    mkdir tiles && yes '{"type":"ask","layer":1}' | head -300 > lines
    tmp/main --tiles tiles --out out --rows 300 --columns 300 --width 64 --height 64 --overlap 20 < lines > said

Right answer: the same replies within the default 1G, by rule 6 of NOTES.md. One `ask` peaks at 41M.

What it did: it peaked at 2000M resident, with no `hold` or warning. On 100 by 100 with `--memory 128M`, it took
219M. Restoring 300 gaps of the 300 by 300 grid, each followed by `ask` as README.md advises, took 1050M.

### For the owner to decide

Each of these was seen, and could cost tissue or data. README.md, NOTES.md or a claim allows each one.

- **Blank tiles are cut unasked if gaps leave no seam to measure.** A dead 1 by 3 layer whose middle tile was
  abandoned is cut with no retake. So is a dead 2 by 2 once two opposite corners are, and a blank corner tile
  between two gaps. The blank tiles aren't recorded as gaps.
- **After a beam dies, `stuck` names only the first blank row.** In a 4 by 2 layer with one good row, abandoning
  the two tiles that it named cut four more that were never imaged.
- **A start without `--min-detail` cuts a layer that's stuck as faded,** with no input and no warning, and the
  references lapse. The ticket says that a typo shouldn't switch off the focus check.
- **A mistyped start that gets input can't be taken back.** With `--rows 2` for 3, the last row's tiles are
  refused and the layer is cut. With a wrong `--width`, every file is unusable, and the right width is then refused.
- **A mistyped `abandon` can't be restored if it names the last tile owed,** since the cut follows at once.
- **In very fine tissue, a tile of the wrong place can pass.** It passes after one retake that's just as wrong. It
  gets no retake at all beside another bad tile, or as the second tile of a single row.
- **Without `--min-detail`, a tile can pass though its overlaps show the damage.** A bottom-row tile whose lower
  half was black, and a blurred tile among sharp ones, were each cut with no retake.
- **With `--min-detail 50`, slow fading passes.** Seven layers lost 90% of their detail with no retake.
- **The last layer's files pass as the next layer's,** if they're announced again. That matters to a controller
  that reuses file names.
- **A journal that's one layer out of date is believed.** With the journal from the start of layer 2 put back after
  that layer's cut, `ask` repeats the cut of layer 1, and the next layer's record overwrites layer 2's.
- **One damaged byte in the journal's last line drops an answered change,** with no warning. A `restore` was lost
  that way, and the layer was cut with the gap.
- Only a nuisance: a new output folder that holds any name beginning with `layer-`, such as `layer-notes.txt`, is
  refused as having "records but no journal".

## 2027-01-09, at b979bb9

A second review of the same code, which looked where the first didn't. Its two bugs haven't been fixed.

Tried on the built program, with synthetic pictures only: reads that hang; a full disk, an I/O error or a kill at
each write, sync and rename of a three-layer run, and 70 limits on file size; either folder replaced while in use;
idle input, unread output and a closed standard error; odd reasons across restarts; 320 layers of cell-like tissue
at known offsets, in 8 and 16 bits, with noise and a resin border; a torn or sheared tile at each place in a grid;
positions around random gaps, with oblong tiles in any order; retaking and accepting a whole 300 by 300 layer; and
memory over 3,000 layers, with 256 jobs, half-tile overlaps and 16384-pixel tiles. Not tried: power cuts, and a
real network disk.

### Bug

**A read that hangs is never given up, so one file stops the microscope without a word.**

Input: a tile whose file doesn't answer. Here another program holds a Linux lease on it, as a file server can.

    mkdir tiles && { printf 'P5 64 64 255\n'; head -c 4096 /dev/urandom; } > tiles/a.pgm
    python3 - <<'END' &
    import fcntl, signal, time
    signal.signal(signal.SIGIO, signal.SIG_IGN)
    file = open("tiles/a.pgm", "r+b")
    fcntl.fcntl(file, fcntl.F_SETLEASE, fcntl.F_WRLCK)
    time.sleep(44)
    END
    sleep 1; echo '{"type":"tile","layer":1,"row":0,"column":0,"take":1,"file":"a.pgm"}' > lines
    time tmp/main --tiles tiles --out out --rows 1 --columns 1 --width 64 --height 64 --overlap 20 < lines

Right answer: a `retake` after 30 seconds. NOTES.md says that a file is unusable if it can't be read within 30
seconds, and rule 6 that a microscope that's held back is always released.

What it did: it waited 43 seconds, until the lease ended, and then sent `cut`. With a tile's open or read held up
for 120 seconds (`strace -e inject=preadv2:delay_enter=120s`), it waited all 120, and printed no warning. Meanwhile:
- `ask` answered `waiting` with no tiles, so nothing showed which file was at fault.
- A higher take in a good file didn't free the layer. Nor did `abandon`, though it was answered.
- In a run with a lease and the least `--memory`, a `hold` lasted for the whole 45 seconds of the hang.

The test "a file that can't be read in 30 seconds costs a retake" covers this only on the simulated machine.

### For the owner to decide

Each of these was seen, and README.md or NOTES.md allows it or doesn't say.

- **If the beam dies where the overlaps are bare resin, the rest of the layer is lost unasked.** In a 6 by 3 layer
  with resin of gray 170 and noise 3 between two pieces of tissue, the last 12 tiles were wholly black. It was cut
  with no retake. `--min-detail 50` caught it after a good layer. README.md's limits don't name this case.
- **Following README.md's advice can bring two `cut` lines for one layer.** If the `ask` after a `restore` arrives
  just after the layer is finished, its answer is the same as the first `cut`. That happened in 20 of 20 runs with
  a 20 ms delay. A controller that doesn't check the layer's number would shave twice.
- **`--max-abandoned` can give up a good tile and keep the bad one.** One tile of a 4 by 4 grid had its scan jump
  6 pixels, a fifth of the way down, in every take. With an allowance of 2, a good tile was abandoned and the torn
  one kept in 16 of 64 runs. In 16 more, all in the top row, the tear went unnoticed.
- **A change from 8 bits to 16 switches off the focus check for a layer.** A blurred layer that's faded at 8 bits
  was cut at 16, with a `detail_kept` of about 780,000.
- **Accepting a blurred layer excuses the blur for good.** The next two layers, just as blurred, were cut unasked.
- **A restart with the wrong `--tiles` folder, or an empty one, costs the whole layer's pictures.** Once the last
  tile was announced, every tile was ordered again. A restart with the right folder still awaited those retakes.
- **The worker doesn't notice if its journal is moved away with the records.** After `mv out/* archive`, it went on
  answering `abandoned`, and the next start refused the new journal as damaged. If the output folder is replaced
  by a copy while it runs, a second worker can start in it too.
- Only a nuisance: each `accept` brings the whole `stuck` list again. Accepting a 100 by 100 layer, one answer at a
  time, took 31 seconds and 1.1G of output.
