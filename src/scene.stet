// What the animator asks for, as she writes it in JSON.
import colors
import error
import json { Json }
import ./camera { View }
import ./draping { peg_gaps }
import ./pattern { Stripe, Stripes, Weave }
import ./peg { OverloadSteps, Strength }
import ./timing { FrameRate, nearest_frame, nearest_step, step_of_frame }
import ./wind { Forecast }

// The mesh is only tested on cloth of these sizes and weights.
pub type Centimeters = Int where 10 <= it <= 1000
pub type GramsPerSquareMeter = F64 where 20.0 <= it <= 2000.0, "must be 20 to 2000"

pub type RunningTime = F64 where 0.0 <= it <= 86_400.0, "must be 0 to 86400"
pub type LeadIn = F64 where 0.0 <= it <= 60.0, "must be 0 to 60"
pub type CueTime = F64 where 0.0 <= it <= F64.max_value(), "must be 0 or more"

pub data Cued { cue: CueTime }

// A peg is written as its strength, or as a cue from which the strength is chosen.
pub type PegPlan = rated(Strength) | cued(Cued)

pub PegPlan is Json { tag = :untagged }

pub type Pegs = List<PegPlan> where it.size >= 1, "must have a peg"

pub data SheetPlan {
  width_cm: Centimeters,
  height_cm: Centimeters,
  weight_gsm: GramsPerSquareMeter = 300.0,
  stripes: Stripes = [Stripe { color: colors.rgb(250, 248, 240), width_cm: 1 }],
  weave: Weave = :vertical,
  pegs: Pegs,
} where peg_gaps(pegs.size) <= width_cm / 5, "has pegs less than 5 cm apart"

pub type SheetPlans = List<SheetPlan> where it.size >= 1, "must have a sheet"

pub data Scene {
  seed: Int = 1,
  seconds: RunningTime,
  lead_in_seconds: LeadIn = 4.0,
  frames_per_second: FrameRate = 24,
  overload_steps: OverloadSteps = 30,
  line_height_cm: Centimeters = 210,
  camera: View = View {},
  wind: Forecast = Forecast {},
  sheets: SheetPlans,
}

pub Scene is Json

pub fn parse(source: [u8]) -> Scene {
  scene = json.decode_strict<Scene>(source)
  for sheet_at, sheet_plan in scene.sheets {
    for peg_at, peg_plan in sheet_plan.pegs {
      if peg_plan is :cued(cued) and nearest_step(cued.cue) > F64(scene.last_step()) {
        fail error.other("\"sheets[{sheet_at}].pegs[{peg_at}].cue\": is after the shot's last step")
      }
    }
  }

  scene
}

pub fn Cued.step(self) -> Size {
  nearest_step(@cue).to_int() else panic("a cue is in the shot")
}

// How many steps the breeze blows for before frame 0. With no breeze there are none, so that the
// sheets stay just as they settled.
pub fn Scene.lead_in_steps(self) -> Size {
  if @wind.breeze == 0.0 { return 0 }
  nearest_step(@lead_in_seconds).to_int() else panic("the lead-in has a range")
}

// Frame 0 shows the start, and this one the end.
pub fn Scene.last_frame(self) -> Size {
  nearest_frame(@seconds, @frames_per_second).to_int() else panic("the running time has a range")
}

pub fn Scene.last_step(self) -> Int { step_of_frame(@last_frame(), @frames_per_second) }
