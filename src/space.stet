// The garden is measured in meters. x runs to the right along the line, y up from the ground, and
// z away from the viewer.
import vectors

pub type Vector = vectors.Vec3<F64>

pub inline fn vector(x: F64, y: F64, z: F64) -> Vector { vectors.vec3(x, y, z) }

pub fn meters(centimeters: Int) -> F64 { F64(centimeters) / 100.0 }

// Rises smoothly from 0 to 1 as `t` does, and is level outside that range.
pub fn ease(t: F64) -> F64 {
  part = t.clamp(0.0, 1.0)
  part * part * (3.0 - 2.0 * part)
}

// The area under `ease`, up to `t`.
pub fn ease_area(t: F64) -> F64 {
  part = t.clamp(0.0, 1.0)
  part * part * part * (1.0 - 0.5 * part) + max(t - 1.0, 0.0)
}

expect ease(-1.0) == 0.0 and ease(0.5) == 0.5 and ease(7.0) == 1.0
expect ease_area(-1.0) == 0.0 and ease_area(1.0) == 0.5 and ease_area(7.0) == 6.5
