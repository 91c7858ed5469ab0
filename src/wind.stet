// The wind: a steady breeze, a schedule of gusts, and seeded eddies that they carry along.
import json { Json }
import math { tau }
import random
import ./space { Vector, ease, ease_area, vector }

// In meters a second. The cloth is only tested up to a hurricane.
pub type Speed = F64 where 0.0 <= it <= 50.0, "must be 0 to 50"

// Where the wind blows to, in degrees: 0 is right, 90 away, 180 left and -90 toward the viewer.
pub type Heading = F64 where -360.0 <= it <= 360.0, "must be -360 to 360"

// How steeply it blows upward, in degrees.
pub type Rise = F64 where -90.0 <= it <= 90.0, "must be -90 to 90"

// The eddies' typical speed, as a share of the wind's.
pub type Turbulence = F64 where 0.0 <= it <= 1.0, "must be 0 to 1"

pub type Start = F64 where 0.0 <= it <= F64.max_value(), "must be 0 or more"
pub type Seconds = F64 where 0.0 < it <= F64.max_value(), "must be more than 0"

pub data Gust { start: Start, seconds: Seconds, speed: Speed, heading: Heading?, rise: Rise = 0.0 }

pub data Forecast {
  breeze: Speed = 2.0,
  heading: Heading = 50.0,
  turbulence: Turbulence = 0.35,
  gusts: List<Gust> = [],
}

pub Forecast is Json

// From 0 to 1. A gust builds for the first quarter of its time, and dies away in the last.
fn Gust.share_at(self, time: F64) -> F64 {
  progress = (time - @start) / @seconds
  ease(4.0 * min(progress, 1.0 - progress))
}

fn velocity(speed: F64, heading: F64, rise: F64) -> Vector {
  (around, up) = (heading.to_radians(), rise.to_radians())
  vector(around.cos() * up.cos(), up.sin(), around.sin() * up.cos()).scale(speed)
}

// The wind without its eddies. A gust takes over from the breeze, and gusts that overlap are
// averaged, so this is never faster than the fastest of them.
fn Forecast.mean_at(self, time: F64) -> Vector {
  var sum = vector(0.0, 0.0, 0.0), total_share = 0.0
  for gust in @gusts {
    share = gust.share_at(time)
    sum += velocity(gust.speed, gust.heading else @heading, gust.rise).scale(share)
    total_share += share
  }

  if total_share >= 1.0 { return sum.scale(1.0 / total_share) }
  sum + velocity(@breeze, @heading, 0.0).scale(1.0 - total_share)
}

// The last bit of a sum depends on its order, and the cloth magnifies it. So the earliest gust goes
// first, and only gusts that blow just alike can tie.
fn Forecast.in_order(self) -> Forecast {
  gusts = @gusts.sorted_by(
    gust => (gust.start, gust.seconds, gust.speed, gust.heading else @heading, gust.rise)
  )

  Forecast { ..self, gusts }
}

// A sine wave in the air. It sways at right angles to its wave vector, so air never piles up.
data Eddy { wave: Vector, sway: Vector, phase: F64, churn: F64 }

// In meters. The long ones swing a whole sheet, and the short ones ripple it.
const wavelengths = [9.0, 6.0, 4.0, 2.8, 2.0, 1.4, 1.0, 0.7]

// The height at which friction with the ground halves the wind.
const sheltered_height = 0.08

fn random_direction(edit rng: random.Rng) -> Vector {
  velocity(1.0, 360.0 * rng.float(), (2.0 * rng.float() - 1.0).asin().to_degrees())
}

fn random_eddy(wavelength: F64, edit rng: random.Rng) -> Eddy {
  direction = random_direction(edit rng)
  sway = direction.cross(random_direction(edit rng)).normalize_or_zero()
  Eddy {
    wave: direction.scale(tau / wavelength),
    sway: sway.scale((2.0 / F64(wavelengths.size)).sqrt()),
    phase: tau * rng.float(),
    churn: 1.0 + 2.0 * rng.float(),
  }
}

// The wind at one moment.
pub type Wind {
  forecast: Forecast,
  eddies: List<Eddy>,
  pub readonly time: F64 = 0.0,
  pub readonly mean: Vector,
  // How far the air has moved since frame 0.
  pub readonly drift: Vector = vector(0.0, 0.0, 0.0),
}

pub fn Wind.new(forecast: Forecast, seed: Int) -> Wind {
  var rng = random.new(seed), eddies = List<Eddy>()
  for wavelength in wavelengths { eddies.push(random_eddy(wavelength, edit rng)) }
  ordered = forecast.in_order()
  Wind { forecast: ordered, eddies, mean: ordered.mean_at(0.0) }
}

pub fn Wind.advance_to_time(edit self, seconds: F64) {
  @drift += @mean.scale(seconds - @time)
  @time = seconds
  @mean = @forecast.mean_at(seconds)
}

// The wind `elapsed` seconds into a lead-in that lasts for `seconds`. The breeze builds for the
// first half. The air is set back by as far as it has still to go, so that the eddies arrive just
// where frame 0 has them.
pub fn Wind.in_lead_in(self, elapsed: F64, seconds: Seconds) -> Wind {
  breeze = velocity(@forecast.breeze, @forecast.heading, 0.0)
  half = seconds / 2.0
  Wind {
    ..self,
    time: elapsed - seconds,
    mean: breeze.scale(ease(elapsed / half)),
    drift: breeze.scale(half * (ease_area(elapsed / half) - ease_area(2.0))),
  }
}

// The air's velocity at a point that isn't below the ground.
pub fn Wind.at(self, point: Vector) -> Vector {
  origin = point - @drift
  var swirl = vector(0.0, 0.0, 0.0)
  for eddy in @eddies {
    swirl += eddy.sway.scale((eddy.wave.dot(origin) + eddy.phase + eddy.churn * @time).sin())
  }

  open_air = @mean + swirl.scale(@forecast.turbulence * @mean.length())
  open_air.scale(point.y / (point.y + sheltered_height))
}
