#!/bin/sh
# A bed sheet in a steady breeze, whose frames and steps count from the end of its lead-in.
set -eu

# Takes the lead-in and the pegs' strength.
film() {
  cat > scene.json <<END
{
  "seconds": 3, "lead_in_seconds": $1, "wind": {"breeze": 5, "heading": 90, "turbulence": 0},
  "sheets": [{"width_cm": 150, "height_cm": 120, "pegs": [$2, $2, $2]}]
}
END
  "$PROGRAM" scene.json --out shot > summary
  test "$(ls shot)" = "$(seq -f 'frame-%04g.svg' 0 72; echo timeline.csv)"
}

pegs_in_frame_0() { grep -F 'stroke="#ce9248"' shot/frame-0000.svg; }

for lead_in in 0 60 4; do film "$lead_in" 5; done
test "$(grep -c 'held$' summary)" = 3
shut=$(pegs_in_frame_0)

film 4 0.001
test "$(pegs_in_frame_0)" = "$shut"
test "$(grep -c '^0\.050,30,2,' shot/timeline.csv)" = 3
test "$(grep -cF 'let go at 0.050 s (frame 2)' summary)" = 3
