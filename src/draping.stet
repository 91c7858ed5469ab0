// How cloth and its pegs are laid out on the line, before anything moves.
import math { pi }
import ./cloth { Cut }
import ./line { Line }
import ./space { Vector, vector }

// A sheet takes up this share of its width on the line, which leaves it some slack to billow.
pub const gather = 0.9

// Where cloth starts out: in one soft pleat between each pair of pegs, with any that's too long for
// the line's height lying on the ground behind.
pub fn drape(line: Line, left: F64, cut: Cut, gaps: Int, across: F64, down: F64) -> Vector {
  top = line.point_at(left + gather * cut.width * across)
  depth = 2.0 / pi * cut.width / F64(gaps) * (gather * (1.0 - gather)).sqrt()
  pleat = depth * (pi * F64(gaps) * across).sin()
  y = top.y - cut.height * down
  vector(top.x, max(y, 0.0), pleat + max(-y, 0.0))
}

// The number of gaps between a sheet's pegs. A lone peg counts as the start of one.
pub fn peg_gaps(peg_count: Int) -> Int { max(peg_count - 1, 1) }
