import ./scene { Centimeters }

const garden_line = Line { length: 6.0, height: 2.0 }

test "from any angle, both posts are in the picture" (
  angle: Angle,
  length: Centimeters,
  height: Centimeters,
) {
  line = Line { length: F64(length) / 10.0, height: F64(height) / 100.0 }
  camera = Camera(View { angle }, line)
  for x in [0.0, F64(line.length)] {
    for y in [0.0, F64(line.height)] {
      expect camera.project(vector(x, y, 0.0)) is some(spot)
        and 0.0 < spot.x < picture_width
        and 0.0 < spot.y < picture_height
    }
  }
}

test "what's further off is smaller, and nearer the horizon" {
  camera = Camera(View {}, garden_line)
  near = camera.project(vector(3.0, 0.0, 0.0)) else panic("it's in view")
  far = camera.project(vector(3.0, 0.0, 20.0)) else panic("it's in view")
  expect horizon < far.y < near.y and far.pixels(1.0) < near.pixels(1.0)
}

test "nothing behind the camera is seen" {
  expect Camera(View {}, garden_line).project(vector(3.0, 1.0, -50.0)) is none
}

fn spot_of(view: View, x: F64, y: F64) -> Spot {
  Camera(view, garden_line).project(vector(x, y, 0.0)) else panic("it's in view")
}

test "the first post is on the left from the front, and on the right from behind" {
  expect spot_of(View {}, 0.0, 0.0).x < 640.0 < spot_of(View { angle: 180.0 }, 0.0, 0.0).x
}

test "a camera that has walked to the right is nearer the right post" {
  view = View { angle: 30.0 }
  expect (spot_of(view, 0.0, 0.0).depth - spot_of(view, 6.0, 0.0).depth).is_near(3.0, 1e-9)
  camera = Camera(view, garden_line)
  expect camera.right.dot(camera.ahead).is_near(0.0, 1e-9)
}

test "a square on the line is drawn square, and grows with the zoom" {
  view = View { zoom: each(0.5, 1.0, 3.0) }
  (low, high) = (spot_of(view, 2.0, 0.0), spot_of(view, 3.0, 1.0))
  side = view.zoom * spot_of(View {}, 2.0, 0.0).pixels(1.0)
  expect (high.x - low.x).is_near(side, 1e-9) and (low.y - high.y).is_near(side, 1e-9)
}
