#!/bin/sh
# The shortest loop whose frames need five digits, and then over it the longest that has four.
# It takes minutes. $PROGRAM is the built program.
set -eu

folder=$(mktemp -d)
trap 'rm -r "$folder"' EXIT
cd "$folder"

# Takes the running time, the digits in a name, and the loop's last frame.
film() {
  cat > scene.json <<END
{"seconds": $1, "frames_per_second": 600, "sheets": [{"width_cm": 10, "height_cm": 10, "pegs": [9]}]}
END
  "$PROGRAM" scene.json --loop --out shot > summary
  test "$(ls shot)" = "$(seq -f "frame-%0$2g.svg" 0 "$3"; echo timeline.csv)"

  # After frame 0, a loop is the same in either direction.
  sums=$(cksum shot/frame-* | tail -n +2 | cut -d' ' -f1,2)
  test "$sums" = "$(echo "$sums" | tac)"
}

film 8.335 5 10001
film 8.334 4 9999
