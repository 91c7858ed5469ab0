fn is_near(a: Vector, b: Vector) -> Bool { (a - b).length() < 1e-9 }

fn gust(start: Start, speed: Speed, heading: Heading? = none, rise: Rise = 0.0) -> Gust {
  Gust { start, seconds: 4.0, speed, heading, rise }
}

test "a gust builds from the breeze, holds its speed and dies away" {
  forecast = Forecast { breeze: 2.0, heading: 0.0, gusts: [gust(1.0, 10.0)] }
  (time, speed) = each((0.0, 2.0), (1.0, 2.0), (1.5, 6.0), (2.0, 10.0), (4.0, 10.0), (5.0, 2.0))
  expect is_near(forecast.mean_at(time), vector(speed, 0.0, 0.0))
}

test "a gust can have its own heading, and blow upward" {
  forecast = Forecast { heading: 0.0, gusts: [gust(0.0, 10.0, heading: 90.0, rise: 30.0)] }
  expect is_near(forecast.mean_at(2.0), vector(0.0, 5.0, 75.0.sqrt()))
}

test "gusts that overlap are averaged, in whatever order they're listed" {
  (a, b) = (gust(1.0, 10.0), gust(0.0, 20.0))
  forecast = Forecast { heading: 0.0, gusts: if each(true, false) { [a, b] } else { [b, a] } }
  expect is_near(forecast.mean_at(2.5), vector(15.0, 0.0, 0.0))
}

test "no schedule blows harder than its fastest part" (forecast: Forecast, time: Start) {
  fastest = max(forecast.breeze, forecast.gusts.map(each => F64(each.speed)).max() else 0.0)
  expect forecast.mean_at(time).length() <= fastest + 1e-9
}

test "a seed repeats its eddies, and the next seed has others" (seed: i32) {
  point = vector(1.0, 2.0, 0.0)
  air = Wind(Forecast {}, seed).at(point)
  expect Wind(Forecast {}, seed).at(point) == air
  expect Wind(Forecast {}, Int(seed) + 1).at(point) != air
}

test "turbulence is the eddies' typical share of the wind's speed" {
  var wind = Wind(Forecast { breeze: 10.0, turbulence: 0.3 }, 1), squares = 0.0
  for tick in 0..2000 {
    wind.advance_to(F64(tick) / 20.0)
    squares += (wind.at(vector(0.0, 100.0, 0.0)) - wind.mean).length_squared()
  }

  expect (squares / 2000.0).sqrt().is_near(3.0, 0.15)
}

test "the air is still at the ground" {
  expect Wind(Forecast {}, 1).at(vector(1.0, 0.0, 1.0)).length() == 0.0
}

test "the wind carries its eddies along with it" {
  var wind = Wind(Forecast { breeze: 3.0, heading: 0.0 }, 1)
  for edit eddy in wind.eddies { eddy.churn = 0.0 }
  air = wind.at(vector(1.0, 2.0, 0.0))
  for time in [0.5, 1.0, 2.0] { wind.advance_to(time) }
  expect is_near(wind.at(vector(7.0, 2.0, 0.0)), air)
}

test "the wind is halved 8 cm above the ground" {
  wind = Wind(Forecast { breeze: 6.0, heading: 0.0, turbulence: 0.0 }, 1)
  expect is_near(wind.at(vector(1.0, 0.08, 1.0)), vector(3.0, 0.0, 0.0))
}
