#!/bin/sh
# The heaviest sheet that clears the ground, on the most pegs, in still air. It weighs 1766 N, and
# the peak loads add up to somewhat more, since they don't all come at once.
set -eu

cat > scene.json <<END
{
  "seconds": 1, "line_height_cm": 1000, "wind": {"breeze": 0},
  "sheets": [{"width_cm": 1000, "height_cm": 900, "weight_gsm": 2000, "pegs": [$(seq -s, 100 300)]}]
}
END

"$PROGRAM" scene.json > summary
test "$(grep -c 'held$' summary)" = 201
awk '/^  peg/ { total += $8 } END { print total; exit !(1766 < total && total < 2 * 1766) }' summary
