fn is_near(a: Vector, b: Vector) -> Bool { (a - b).length() < 1e-9 }

fn gust(start: Start, speed: Speed, heading: Heading? = none, rise: Rise = 0.0) -> Gust {
  Gust { start, seconds: 4.0, speed, heading, rise }
}

test "a gust builds from the breeze, holds its speed and dies away" {
  forecast = Forecast { breeze: 2.0, heading: 0.0, gusts: [gust(1.0, 10.0)] }
  (time, speed) = each((0.0, 2.0), (1.0, 2.0), (1.5, 6.0), (2.0, 10.0), (4.0, 10.0), (5.0, 2.0))
  expect is_near(forecast.mean_at(time), vector(speed, 0.0, 0.0))
}

test "a gust can have its own heading, and blow upward" {
  forecast = Forecast { heading: 0.0, gusts: [gust(0.0, 10.0, heading: 90.0, rise: 30.0)] }
  expect is_near(forecast.mean_at(2.0), vector(0.0, 5.0, 75.0.sqrt()))
}

test "gusts that overlap are averaged, in whatever order they're listed" {
  (a, b) = (gust(1.0, 10.0), gust(0.0, 20.0))
  forecast = Forecast { heading: 0.0, gusts: if each(true, false) { [a, b] } else { [b, a] } }
  expect is_near(forecast.mean_at(2.5), vector(15.0, 0.0, 0.0))
}

test "no schedule blows harder than its fastest part" (forecast: Forecast, time: Start) {
  fastest = max(forecast.breeze, forecast.gusts.map(each => F64(each.speed)).max() else 0.0)
  expect forecast.mean_at(time).length() <= fastest + 1e-9
}

test "a seed repeats its eddies, and the next seed has others" (seed: i32) {
  point = vector(1.0, 2.0, 0.0)
  air = Wind(Forecast {}, seed).at(point)
  expect Wind(Forecast {}, seed).at(point) == air
  expect Wind(Forecast {}, Int(seed) + 1).at(point) != air
}

test "turbulence is the eddies' typical share of the wind's speed" {
  var wind = Wind(Forecast { breeze: 10.0, turbulence: 0.3 }, 1), squares = 0.0
  for tick in 0..2000 {
    wind.advance_to_time(F64(tick) / 20.0)
    squares += (wind.at(vector(0.0, 100.0, 0.0)) - wind.mean).length_squared()
  }

  expect (squares / 2000.0).sqrt().is_near(3.0, 0.15)
}

test "the air is still at the ground" {
  expect Wind(Forecast {}, 1).at(vector(1.0, 0.0, 1.0)).length() == 0.0
}

test "the wind carries its eddies along with it" {
  var wind = Wind(Forecast { breeze: 3.0, heading: 0.0 }, 1)
  for edit eddy in wind.eddies { eddy.churn = 0.0 }
  air = wind.at(vector(1.0, 2.0, 0.0))
  for time in [0.5, 1.0, 2.0] { wind.advance_to_time(time) }
  expect is_near(wind.at(vector(7.0, 2.0, 0.0)), air)
}

test "the wind is halved 8 cm above the ground" {
  wind = Wind(Forecast { breeze: 6.0, heading: 0.0, turbulence: 0.0 }, 1)
  expect is_near(wind.at(vector(1.0, 0.08, 1.0)), vector(3.0, 0.0, 0.0))
}

test "a lead-in builds the breeze from calm in its first half, and has no gusts" {
  forecast = Forecast { breeze: 8.0, heading: 90.0, gusts: [gust(0.0, 30.0, rise: 40.0)] }
  (elapsed, speed) = each((0.0, 0.0), (0.75, 1.25), (1.5, 4.0), (3.0, 8.0), (4.5, 8.0), (6.0, 8.0))
  expect is_near(Wind(forecast, 1).in_lead_in(elapsed, 6.0).mean, vector(0.0, 0.0, speed))
}

type LeadInSteps = Int where 1 <= it <= 36_000

test "a lead-in ends in just the wind that the shot opens with" (
  forecast: Forecast,
  seed: Int,
  steps: LeadInSteps,
) {
  (opening, seconds, point) = (Wind(forecast, seed), F64(steps) / 600.0, vector(1.0, 2.0, 0.5))
  expect opening.in_lead_in(seconds, seconds) == opening
  just_before = opening.in_lead_in(seconds - 1e-9, seconds)
  expect (just_before.at(point) - opening.at(point)).length() < 1e-3
}

test "all through a lead-in, the eddies keep time and move with the air" (steps: LeadInSteps) {
  (opening, seconds) = (Wind(Forecast { breeze: 10.0 }, 1), F64(steps) / 600.0)
  winds = List.filled_by(201, at => opening.in_lead_in(seconds * F64(at) / 200.0, seconds))
  for at in 1..winds.size {
    (before, after) = (winds[at - 1], winds[at])
    expect (after.time - before.time).is_near(seconds / 200.0, 1e-9)
    carried = (after.drift - before.drift).scale(200.0 / seconds)
    expect (carried - (before.mean + after.mean).scale(0.5)).length() < 1e-3
  }
}

// With so few starts and lengths, gusts overlap, and often tie.
type Few = Int where 0 <= it <= 2
data Draw { start: Few, length: Few, speed: Few, heading: Few?, rise: Few }

fn drawn_gust(draw: Draw) -> Gust {
  Gust {
    start: 0.1 * F64(draw.start),
    seconds: 1.0 + 0.3 * F64(draw.length),
    speed: 7.0 + 1.1 * F64(draw.speed),
    heading: draw.heading.map(turn => 50.0 * F64(turn)),
    rise: 10.0 * F64(draw.rise),
  }
}

test "the wind is the same to the last bit, in whatever order its gusts are listed" (
  draws: List<Draw>,
  seed: Int,
) {
  var gusts = draws.map(draw => drawn_gust(draw)), rng = random.new(seed)
  var listed = Wind(Forecast { gusts }, seed)
  rng.shuffle(edit gusts)
  var shuffled = Wind(Forecast { gusts }, seed)
  point = vector(1.0, 2.0, 0.5)
  for step in 0..100 {
    listed.advance_to_time(F64(step) / 50.0)
    shuffled.advance_to_time(F64(step) / 50.0)
    expect shuffled.at(point) == listed.at(point)
  }
}
