const square_meter = Cut { width: 1.0, height: 1.0, mass: 0.2, columns: 4, rows: 4 }

// Flat cloth that faces the viewer, with its foot swung away by `tilt` degrees.
fn flat(tilt: F64) -> Cloth {
  angle = tilt.to_radians()
  Cloth(square_meter, (u, v) => vector(u, 9.0 - v * angle.cos(), v * angle.sin()))
}

fn center(cloth: Cloth) -> Vector {
  var sum = vector(0.0, 0.0, 0.0)
  for node in cloth.nodes { sum += node.position }
  sum.scale(1.0 / F64(cloth.nodes.size))
}

// The force of a wind that blows away from the viewer, measured by how it moves the cloth.
fn wind_force(tilt: F64, speed: F64) -> Vector {
  var blown = flat(tilt), calm = flat(tilt)
  blown.tick(blown.drafts(_ => vector(0.0, 0.0, speed)))
  calm.tick(calm.drafts(_ => vector(0.0, 0.0, 0.0)))
  square_meter.force_to_shift(center(blown) - center(calm)).scale(F64(blown.nodes.size))
}

test "wind that meets cloth face on pushes as the drag equation says" {
  speed = each(2.0, 10.0)
  expected = 0.5 * 1.2 * 1.3 * speed * speed
  expect wind_force(0.0, speed).z.is_near(expected, 0.02 * expected)
}

test "the push falls off as the cloth turns edge on" {
  pushes = [0.0, 30.0, 60.0, 90.0].map(tilt => wind_force(tilt, 10.0).z)
  expect pushes[0] > pushes[1] > pushes[2] > pushes[3] > 0.0
  expect pushes[3] < 0.05 * pushes[0]
}

test "cloth at a slant is lifted or pressed down, like a kite" {
  expect wind_force(45.0, 10.0).y > 30.0
  expect wind_force(-45.0, 10.0).y < -30.0
}

test "level cloth falls at the speed where drag equals its weight" {
  var cloth = flat(90.0)
  for _ in 0..ticks_per_second { cloth.tick(cloth.drafts(_ => vector(0.0, 0.0, 0.0))) }
  node = cloth.nodes[0]
  speed = (node.previous.y - node.position.y) * F64(ticks_per_second)
  expect speed.is_near((0.2 * 9.81 / (0.5 * 1.2 * 1.3)).sqrt(), 0.01)
}

test "stretched cloth pulls itself back to its size, without moving sideways" {
  var cloth = Cloth(square_meter, (u, v) => vector(1.01 * u, 9.0 - v, 0.0))
  drafts = cloth.drafts(_ => vector(0.0, 0.0, 0.0))
  for _ in 0..240 { cloth.tick(drafts) }
  expect (cloth.position(4, 0) - cloth.position(0, 0)).length().is_near(1.0, 0.001)
  expect center(cloth).x.is_near(0.505, 1e-9)
}

test "cloth that's crushed to a point stays finite" {
  var cloth = Cloth(square_meter, (_, _) => vector(0.0, 1.0, 0.0))
  cloth.tick(cloth.drafts(_ => vector(5.0, 0.0, 0.0)))
  expect cloth.nodes.all(node => node.position.is_finite())
}
