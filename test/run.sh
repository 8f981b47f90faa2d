#!/bin/sh
# Tests the built program, $PROGRAM, on a grid of one tile. It runs in an empty folder.
set -e

mkdir tiles
{ printf 'P5 64 64 255\n'; head -c 4096 /dev/zero; } > tiles/a.pgm
echo '{"type":"tile","layer":1,"row":0,"column":0,"take":1,"file":"a.pgm"}' |
  "$PROGRAM" --tiles tiles --out out --rows 1 --columns 1 --width 64 --height 64 --overlap 16 > said

diff - said <<'END'
{"type":"waiting","layer":1,"tiles":[{"row":0,"column":0,"take":1}]}
{"type":"cut","layer":1}
END
grep -q '"placed_by":"stage"' out/layer-000001.json
