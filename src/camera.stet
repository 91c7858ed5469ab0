// A fixed camera with a level, perspective view of the line.
import json { Json }
import ./line { Line }
import ./space { Vector, vector }

pub const picture_width = 1280.0
pub const picture_height = 720.0
pub const horizon = 480.0
pub const focal_length = 1100.0

// Nothing that's nearer than this many meters is drawn.
const nearest = 0.05

// How far the camera has walked around to the right of the line's front, in degrees.
pub type Angle = F64 where -180.0 <= it <= 180.0, "must be -180 to 180"
pub type Zoom = F64 where 0.01 <= it <= 100.0, "must be 0.01 to 100"

pub data View { angle: Angle = 0.0, zoom: Zoom = 1.0 }
pub View is Json

pub type Camera { pub readonly eye: Vector, pub readonly right: Vector, pub readonly ahead: Vector }

// A place in the picture, in pixels from the top left, and how many meters ahead it is.
pub data Spot { x: F64, y: F64, depth: F64 }

// At a zoom of 1, the camera stands back until both posts fit, with some sky above them.
pub fn Camera.new(view: View, line: Line) -> Camera {
  (sin, cos) = (view.angle.to_radians().sin(), view.angle.to_radians().cos())
  (right, ahead) = (vector(cos, 0.0, sin), vector(-sin, 0.0, cos))
  half = line.length / 2.0
  to_fit_width = half * cos.abs() * focal_length / (0.42 * picture_width)
  to_fit_height = line.height * focal_length / (0.52 * picture_height)
  distance = (max(to_fit_width, to_fit_height) + half * sin.abs()) / view.zoom
  Camera { eye: vector(half, 0.42 * line.height, 0.0) - ahead.scale(distance), right, ahead }
}

// None if the point is behind the camera.
pub fn Camera.project(self, point: Vector) -> Spot? {
  require point.is_finite()

  offset = point - @eye
  depth = offset.dot(@ahead)
  if depth < nearest { return none }
  scale = focal_length / depth
  Spot { x: picture_width / 2.0 + scale * offset.dot(@right), y: horizon - scale * offset.y, depth }
}

// How many pixels a length takes up at this spot.
pub fn Spot.pixels(self, meters: F64) -> F64 { meters * focal_length / @depth }
