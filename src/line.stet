// The washing line, which sags between two posts and doesn't move.
import ./space { Vector, vector }

// How far the middle hangs below the ends, as a share of their height.
const sag = 0.05

pub type Height = F64 where 0.0 < it <= F64.max_value()

// The posts stand at x = 0 and x = length.
pub data Line { length: F64, height: Height }

pub fn Line.point_at(self, x: F64) -> Vector {
  claim not result.y < 0.0

  from_middle = 2.0 * x / @length - 1.0
  vector(x, @height * (1.0 - sag + sag * (from_middle * from_middle)), 0.0)
}

test "the line is tied at the top of each post, and sags between them" {
  line = Line { length: 8.0, height: 2.0 }
  expect line.point_at(0.0) == vector(0.0, 2.0, 0.0)
  expect line.point_at(8.0) == vector(8.0, 2.0, 0.0)
  expect line.point_at(4.0) == vector(4.0, 1.9, 0.0)
}
