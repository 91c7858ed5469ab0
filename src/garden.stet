// The whole scene in motion: a line of sheets, and the wind.
import ./cloth { Cut }
import ./draping { gather, peg_gaps }
import ./line { Line }
import ./peg { OverloadSteps, Peg }
import ./scene { Centimeters, PegPlan, Scene, SheetPlan }
import ./sheet { Sheet }
import ./space { meters }
import ./timing { seconds_at }
import ./wind { Wind }

// Bare line, in meters, between sheets and beside each post.
const spacing = 0.3

// Cells are about 5 cm across, and larger on a sheet of over 2 m.
fn cells_along(length_cm: Int) -> Int { length_cm.ceil_div(5).clamp(4, 40) }

fn cut_for(sheet_plan: SheetPlan, line_height_cm: Centimeters) -> Cut {
  // There's a free column between any two pegs. Without one the slack couldn't fold, and it would
  // push them apart like a rod.
  claim result.columns >= 2 * (sheet_plan.pegs.size - 1)

  // A cell is at most half as tall as the line, or it could wedge between a peg and the ground.
  claim result.rows * line_height_cm >= 2 * sheet_plan.height_cm

  gaps = peg_gaps(sheet_plan.pegs.size)
  (width, height) = (meters(sheet_plan.width_cm), meters(sheet_plan.height_cm))
  Cut {
    width,
    height,
    mass: width * height * sheet_plan.weight_gsm / 1000.0,
    columns: max(cells_along(sheet_plan.width_cm), 2 * gaps).round_up(gaps),
    rows: max(
      cells_along(sheet_plan.height_cm),
      (2 * sheet_plan.height_cm).ceil_div(line_height_cm),
    ),
  }
}

fn peg_for(peg_plan: PegPlan, overload_steps: OverloadSteps) -> Peg {
  match peg_plan {
    :rated(strength) => Peg(strength, overload_steps)
    :cued(cued) => Peg.cued(cued.step(), overload_steps)
  }
}

fn room_for(sheet_plan: SheetPlan) -> F64 { gather * meters(sheet_plan.width_cm) + spacing }

pub type Garden {
  pub readonly line: Line,
  pub readonly sheets: List<Sheet>,
  pub readonly wind: Wind,
  pub readonly steps_taken: Size = 0,
  pub readonly scene: ProofOnly<Scene>,
}
  claim @line.height == F64(@scene.line_height_cm) / 100.0
  claim identical(@wind.time, F64(@steps_taken) / 600.0)
  claim @sheets.size == @scene.sheets.size
  claim every sheet in @sheets {
    identical(sheet.line, @line) and is_at_step(sheet, @steps_taken)
  }
  claim every at, sheet in @sheets {
    is_cut_to(sheet.cloth.cut, @scene.sheets[at])
      and has_pegs(sheet, @scene.sheets[at].pegs, @scene.overload_steps)
  }

spec fn is_cut_to(cut: Cut, sheet_plan: SheetPlan) -> Bool {
  identical(cut.width, F64(sheet_plan.width_cm) / 100.0)
    and identical(cut.height, F64(sheet_plan.height_cm) / 100.0)
    and identical(cut.mass, cut.width * cut.height * sheet_plan.weight_gsm / 1000.0)
}

spec fn has_pegs(sheet: Sheet, peg_plans: [PegPlan], overload_steps: Int) -> Bool {
  sheet.fastenings.size == peg_plans.size and every at, fastening in sheet.fastenings {
    is_as_planned(fastening.peg, peg_plans[at]) and fastening.peg.overload_steps == overload_steps
  }
}

spec fn is_as_planned(peg: Peg, peg_plan: PegPlan) -> Bool {
  match peg_plan {
    :rated(strength) => peg.cue is none and peg.strength == strength
    :cued(cued) => peg.cue == cued.step()
  }
}

// A peg that holds has borne one load for each step, and an open one let go at one of those steps.
pub spec fn is_at_step(sheet: Sheet, step: Int) -> Bool {
  every fastening in sheet.fastenings {
    peg = fastening.peg
    if peg.is_holding() { peg.steps_held == step } else { peg.steps_held <= step }
  }
}

// Blows the breeze on the sheets before frame 0, so that it doesn't strike them at rest.
fn lead_in(edit sheets: [Sheet], opening: Wind, steps: Size) {
  claim if steps == 0 { identical(sheets, old sheets) }

  for done in 0..steps {
    wind = opening.in_lead_in(seconds_at(done), seconds_at(steps))
    for edit sheet in sheets { sheet.billow(wind) }
  }
}

pub fn Garden.new(scene: Scene) -> Garden {
  claim identical(result.scene, scene) and result.steps_taken == 0
  claim identical(result.wind, Wind(scene.wind, scene.seed))

  // Nothing that happens before frame 0 opens a peg, or counts as its load.
  claim every sheet in result.sheets {
    every fastening in sheet.fastenings {
      fastening.peg.is_holding()
        and fastening.peg.loads.size == 0
        and fastening.peg.peak_load == 0.0
    }
  }

  // The lead-in has the scene's length, and leads to the shot's own wind.
  claim lead_in.calls.size == 1
  claim before lead_in(_, opening, steps) {
    identical(opening, Wind(scene.wind, scene.seed)) and steps == scene.lead_in_steps()
  }

  length = spacing + scene.sheets.sum(sheet_plan => room_for(sheet_plan))
  line = Line { length, height: meters(scene.line_height_cm) }
  var sheets = List<Sheet>(), left = spacing
  for sheet_plan in scene.sheets {
    cut = cut_for(sheet_plan, scene.line_height_cm)
    pegs = sheet_plan.pegs.map(peg_plan => peg_for(peg_plan, scene.overload_steps))
    sheets.push(Sheet.hang(line, left, cut, pegs))
    left += room_for(sheet_plan)
  }

  wind = Wind(scene.wind, scene.seed)
  lead_in(edit sheets, wind, scene.lead_in_steps())
  Garden { line, sheets, wind, scene: proof_only(scene) }
}

// For claims, which can't call a method that edits.
fn stepped(take sheet: Sheet, wind: Wind) -> Sheet {
  var next = sheet
  next.step(wind)
  next
}

// A peg that had let go is just as it was.
spec fn keeps_open(before: [Sheet], after: [Sheet]) -> Bool {
  after.size == before.size and every at, sheet in before {
    after[at].fastenings.size == sheet.fastenings.size and every peg_at, was in sheet.fastenings {
      was.peg.is_holding() or identical(after[at].fastenings[peg_at].peg, was.peg)
    }
  }
}

fn Garden.step(edit self) {
  claim identical(@scene, old @scene) and @steps_taken == old @steps_taken + 1
  claim keeps_open(old @sheets, @sheets)

  // Every sheet, pegged or free, takes exactly one step in the same wind.
  claim every at, sheet in @sheets { identical(sheet, stepped((old @sheets)[at], old @wind)) }

  for edit sheet in @sheets { sheet.step(@wind) }
  @steps_taken += 1
  @wind.advance_to_time(seconds_at(@steps_taken))
}

// For claims, like `stepped`.
fn one_step_later(take garden: Garden) -> Garden {
  var next = garden
  next.step()
  next
}

pub spec fn steps_later(garden: Garden, steps: Int) -> Garden {
  if steps <= 0 { garden } else { one_step_later(steps_later(garden, steps - 1)) }
}

// Stopping on the way, as to draw a frame, doesn't change where a garden ends up.
pub proof fn steps_add_up(garden: Garden, first: Int, more: Int) {
  require first >= 0 and more >= 0

  claim identical(steps_later(steps_later(garden, first), more), steps_later(garden, first + more))

  if more > 0 { steps_add_up(garden, first, more - 1) }
}

pub fn Garden.advance_to_step(edit self, step: Int) {
  claim identical(@scene, old @scene) and @steps_taken == max(old @steps_taken, step)
  claim keeps_open(old @sheets, @sheets)
  claim Garden.step.calls.size == @steps_taken - old @steps_taken
  claim identical(self, steps_later(old self, @steps_taken - old @steps_taken))

  while @steps_taken < step { @step() }
}
