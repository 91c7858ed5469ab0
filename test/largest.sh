#!/bin/sh
# The largest and lightest sheet, with the most pegs and the finest check, in the roughest wind.
set -eu

cat > scene.json <<END
{
  "seconds": 1, "frames_per_second": 1, "line_height_cm": 1000,
  "wind": {"breeze": 50, "turbulence": 1},
  "sheets": [{
    "width_cm": 1000, "height_cm": 1000, "weight_gsm": 20, "pegs": [$(seq -s, 1000 1200)],
    "weave": "check", "stripes": [{"color": "red", "width_cm": 1}, {"color": "white", "width_cm": 1}]
  }]
}
END

"$PROGRAM" scene.json --out shot > summary
test "$(grep -c '^  peg' summary)" = 201
test "$(wc -l < shot/frame-0000.svg)" -gt 1000000
test "$(tail -n 1 shot/frame-0001.svg)" = '</svg>'
if grep -qE 'NaN|Infinity' summary shot/*; then exit 1; fi
