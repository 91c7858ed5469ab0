#!/bin/sh
# Runs the built program, $PROGRAM, in an empty folder.
set -eu

cat > scene.json <<'END'
{
  "seconds": 2,
  "wind": {"gusts": [{"start": 0.5, "seconds": 2, "speed": 14}]},
  "sheets": [
    {"width_cm": 80, "height_cm": 80, "pegs": [500, 500]},
    {"width_cm": 80, "height_cm": 80, "pegs": [4, 4, 4]}
  ]
}
END

"$PROGRAM" scene.json --out shot > summary
grep -qx 'sheet 1 stayed on the line' summary
grep -qx 'sheet 2 tore free' summary
test "$(cut -d, -f4,8 shot/timeline.csv | xargs)" = 'sheet,pegs_left 2,2 2,1 2,0'
