// The washing line, which sags between two posts and doesn't move.
import ./space { Vector, vector }

// How far the middle hangs below the ends, as a share of their height.
const usual_sag = 0.05

// The most that it hangs below them, as a share of its length. On a steeper slope, two pegs would
// be further apart than the cloth between them is long.
const deepest_sag = 0.1

pub type Meters = F64 where 0.0 < it <= F64.max_value()

pub data Line { length: Meters, height: Meters }

// The x of each post.
pub fn Line.posts(self) -> [F64; 2] { [0.0, @length] }

pub fn Line.point_at(self, x: F64) -> Vector {
  claim not result.y < 0.0

  sag = min(usual_sag, deepest_sag * @length / @height)
  from_middle = 2.0 * x / @length - 1.0
  vector(x, @height * (1.0 - sag + sag * (from_middle * from_middle)), 0.0)
}

test "the line is tied at the top of each post, and sags between them" {
  line = Line { length: 8.0, height: 2.0 }
  expect line.point_at(0.0) == vector(0.0, 2.0, 0.0)
  expect line.point_at(8.0) == vector(8.0, 2.0, 0.0)
  expect line.point_at(4.0) == vector(4.0, 1.9, 0.0)
}

test "a short, high line sags by a tenth of its length" {
  expect Line { length: 1.0, height: 10.0 }.point_at(0.5).y.is_near(9.9, 1e-9)
}
