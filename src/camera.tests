import ./scene { Centimeters }

const garden_line = Line { length: 6.0, height: 2.0 }

test "from any angle, both posts are in the picture" (
  angle: Angle,
  length: Centimeters,
  height: Centimeters,
) {
  line = Line { length: F64(length) / 10.0, height: F64(height) / 100.0 }
  camera = Camera(View { angle }, line)
  for x in [0.0, F64(line.length)] {
    for y in [0.0, F64(line.height)] {
      expect camera.project(vector(x, y, 0.0)) is some(spot)
        and 0.0 < spot.x < picture_width
        and 0.0 < spot.y < picture_height
    }
  }
}

test "what's further off is smaller, and nearer the horizon" {
  camera = Camera(View {}, garden_line)
  near = camera.project(vector(3.0, 0.0, 0.0)) else panic("it's in view")
  far = camera.project(vector(3.0, 0.0, 20.0)) else panic("it's in view")
  expect horizon < far.y < near.y and far.pixels(1.0) < near.pixels(1.0)
}

test "nothing behind the camera is seen" {
  expect Camera(View {}, garden_line).project(vector(3.0, 1.0, -50.0)) is none
}
