# Sample pictures
These came with tickets' cases, and src/scenes/samples.tests shoots them. Each is 40 by 40 pixels of 8 bits,
and overlaps its neighbors by 20. `NAME-ROW-COLUMN.pgm` is for one place in the grid, and `NAME.pgm` for any.

| Name | What it shows | Detail kept |
|-|-|-|
| `sharp` | Good tissue. | |
| `faded` | `sharp`, with the patch in the tile's outer corner painted gray. No overlap shows that. | 0% of `sharp` |
| `grainy` | Other good tissue. | |
| `blurred` | `grainy` with half of its contrast. Despite the name, it's in focus. | About 25% of `grainy` |
| `clear` | A third piece of good tissue. | |
| `dim` | `clear` with 55% of its contrast. | About 30% of `clear` |
| `dimmer` | `clear` with a third of its contrast. | About 11% of `clear` |
| `patterned` | `clear` under a detector's pattern of rows and columns. | |
| `dark` | That pattern and noise, with no tissue. | |
| `wide` | A fourth piece of good tissue, for a grid of 3 by 3. | |
| `sheared` | `wide`, drifting sideways by 4 pixels from top to bottom. Its seams match, and its squares don't. | |
| `deeper` | Good tissue from the layer below `wide`. | |
| `blank`, `flat` | One gray level. For `blank` that's the tissue's mean, and `flat` is darker. | |
