import ./wind { Forecast }

test "grass leans with the wind, and keeps its length" {
  blade = Blade { root: vector(1.0, 0.0, 1.0), tip: vector(0.0, 0.1, 0.0), color: greens[0] }
  wind = Wind(Forecast { breeze: each(2.0, 50.0), heading: 180.0, turbulence: 0.0 }, 1)
  reach = blade.bent_tip(wind) - blade.root
  expect reach.x < 0.0 < reach.y and reach.length().is_near(0.1, 1e-9)
}

test "a cloud drifts downwind, and wraps around out of sight" {
  cloud = Cloud { x: cloud_span - 6.0, y: 50.0, size: 20.0 }
  expect cloud.svg(1.0).text().contains("translate(1527 50)")
  expect cloud.svg(3.0).text().contains("translate(-247 50)")
}
