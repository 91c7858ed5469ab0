// What the animator asks for, as she writes it in JSON.
import colors
import error
import json { Json }
import ./camera { View }
import ./pattern { Stripe, Stripes, Weave }
import ./peg { OverloadSteps, Strength }
import ./sheet { peg_gaps, steps_per_second }
import ./wind { Forecast }

// The mesh is only tested on cloth of these sizes and weights.
pub type Centimeters = Int where 10 <= it <= 1000
pub type GramsPerSquareMeter = F64 where 20.0 <= it <= 2000.0, "must be 20 to 2000"

pub type RunningTime = F64 where 0.0 <= it <= 86_400.0, "must be 0 to 86400"
pub type LeadIn = F64 where 0.0 <= it <= 60.0, "must be 0 to 60"
pub type FrameRate = Int where 1 <= it <= steps_per_second
pub type CueTime = F64 where 0.0 <= it <= F64.max_value(), "must be 0 or more"

pub data Cued { cue: CueTime }

// A peg is written as its strength, or as a cue from which the strength is chosen.
pub type PegPlan = rated(Strength) | cued(Cued)

pub PegPlan is Json { tag = :untagged }

pub type Pegs = List<PegPlan> where it.size >= 1, "must have a peg"

pub data SheetPlan {
  width_cm: Centimeters,
  height_cm: Centimeters,
  weight_gsm: GramsPerSquareMeter = 300.0,
  stripes: Stripes = [Stripe { color: colors.rgb(250, 248, 240), width_cm: 1 }],
  weave: Weave = :vertical,
  pegs: Pegs,
} where peg_gaps(pegs.size) <= width_cm / 5, "has pegs less than 5 cm apart"

pub type SheetPlans = List<SheetPlan> where it.size >= 1, "must have a sheet"

pub data Scene {
  seed: Int = 1,
  seconds: RunningTime,
  lead_in_seconds: LeadIn = 4.0,
  frames_per_second: FrameRate = 24,
  overload_steps: OverloadSteps = 30,
  line_height_cm: Centimeters = 210,
  camera: View = View {},
  wind: Forecast = Forecast {},
  sheets: SheetPlans,
}

pub Scene is Json

pub fn parse(source: [u8]) -> Scene {
  scene = json.decode_strict<Scene>(source)
  for sheet_at, sheet in scene.sheets {
    for peg_at, plan in sheet.pegs {
      if plan is :cued(peg) and nearest_step(peg.cue) > F64(scene.last_step()) {
        fail error.other("\"sheets[{sheet_at}].pegs[{peg_at}].cue\": is after the shot's last step")
      }
    }
  }

  scene
}

// Whether a time is written as exactly halfway between two steps or frames. That takes its digits,
// since the float can be a little short. No such time has more than ten decimal places.
fn is_halfway(seconds: F64, rate: FrameRate) -> Bool {
  (digits, exponent) = seconds.decimal_digits() else panic("a time is finite")
  if not -10 <= exponent < 0 { return false }
  one = 10.pow(-exponent)
  digits % one * rate % one == one / 2
}

// The nearest step or frame, and the later from halfway. This stays a float, since a cue that's far
// too late wouldn't fit in an Int.
fn nearest_count(seconds: F64, rate: FrameRate) -> F64 {
  count = seconds * F64(rate)
  if is_halfway(seconds, rate) { count.ceil() } else { count.round() }
}

fn nearest_step(seconds: F64) -> F64 { nearest_count(seconds, steps_per_second) }

pub fn Cued.step(self) -> Size {
  nearest_step(@cue).to_int() else panic("a cue is in the shot")
}

// How many steps the breeze blows for before frame 0. With no breeze there are none, so that the
// sheets stay just as they settled.
pub fn Scene.lead_in_steps(self) -> Size {
  if @wind.breeze == 0.0 { return 0 }
  nearest_step(@lead_in_seconds).to_int() else panic("the lead-in has a range")
}

// Frame 0 shows the start, and this one the end.
pub fn Scene.last_frame(self) -> Size {
  nearest_count(@seconds, @frames_per_second).to_int() else panic("the running time has a range")
}

pub fn Scene.last_step(self) -> Int { step_of_frame(@last_frame(), @frames_per_second) }

// How many steps have been taken when a frame is drawn.
pub fn step_of_frame(frame: Size, rate: FrameRate) -> Int { frame * steps_per_second / rate }

// The first frame that shows what happened at a step.
pub fn frame_of_step(step: Size, rate: FrameRate) -> Int {
  claim step_of_frame(result, rate) >= step
  claim result == 0 or step_of_frame(result - 1, rate) < step

  (step * rate).ceil_div(steps_per_second)
}
