// Time and its units. The cloth moves in ticks, the wind is sampled and the pegs are judged once a
// step, and frames are drawn at the scene's rate. Steps and frames count from the shot's start.

pub const steps_per_second = 600
pub const ticks_per_second = 2400
pub const ticks_per_step = ticks_per_second / steps_per_second

pub type FrameRate = Int where 1 <= it <= steps_per_second

pub fn seconds_at(step: Int) -> F64 { F64(step) / F64(steps_per_second) }

// How many steps have been taken when a frame is drawn.
pub fn step_of_frame(frame: Size, rate: FrameRate) -> Int { frame * steps_per_second / rate }

// The first frame that shows what happened at a step.
pub fn frame_of_step(step: Size, rate: FrameRate) -> Int {
  claim step_of_frame(result, rate) >= step
  claim result == 0 or step_of_frame(result - 1, rate) < step

  (step * rate).ceil_div(steps_per_second)
}

// Whether a time is written as exactly halfway between two beats, which come `rate` times a second.
// That takes its digits, since the float can be a little short.
fn is_halfway(seconds: F64, rate: FrameRate) -> Bool {
  (digits, exponent) = seconds.decimal_digits() else panic("a time is finite")

  // A whole second is on a beat, and no halfway time has more than ten decimal places.
  places = -exponent
  if not 1 <= places <= 10 { return false }

  // Both fractions are numerators over this, so 0.1025 s is 1025 / 10,000 of a second. At 600 a
  // second that's 615,000 / 10,000 beats, which leaves 5000 / 10,000 of a beat.
  denominator = 10.pow(places)
  fraction_of_second = digits % denominator
  fraction_of_beat = (fraction_of_second * rate) % denominator
  2 * fraction_of_beat == denominator
}

// The nearest step or frame, and the later from halfway. This stays a float, since a cue that's far
// too late wouldn't fit in an Int.
//
// Any other time is rounded as a float, because some halfway times have no exact digits. A script
// writes 1/48 s as 0.020833333333333332, which is just short of half a frame. The float's product
// is exactly a half, so it rounds up as was meant, and shots that have been tuned depend on that.
fn nearest_beat(seconds: F64, rate: FrameRate) -> F64 {
  beats = seconds * F64(rate)
  if is_halfway(seconds, rate) { beats.ceil() } else { beats.round() }
}

pub fn nearest_step(seconds: F64) -> F64 { nearest_beat(seconds, steps_per_second) }

pub fn nearest_frame(seconds: F64, rate: FrameRate) -> F64 { nearest_beat(seconds, rate) }

test frame_of_step {
  0, 24  => 0
  1, 24  => 1
  25, 24 => 1
  26, 24 => 2
  85, 7  => 1
  86, 7  => 2
}
