// The whole scene in motion: a line of sheets, and the wind.
import ./cloth { Cut }
import ./line { Line }
import ./scene { Scene, SheetPlan }
import ./sheet { Sheet, gather, peg_gaps, steps_per_second }
import ./wind { Wind }

// Bare line, in meters, between sheets and beside each post.
const spacing = 0.3

pub fn meters(centimeters: Int) -> F64 { F64(centimeters) / 100.0 }

// Cells are about 5 cm across, and larger on a sheet of over 2 m.
fn cells_along(length_cm: Int) -> Int { length_cm.ceil_div(5).clamp(4, 40) }

fn cut_for(plan: SheetPlan) -> Cut {
  // There's a free column between any two pegs. Without one the slack couldn't fold, and it would
  // push them apart like a rod.
  claim result.columns >= 2 * (plan.pegs.size - 1)

  gaps = peg_gaps(plan.pegs.size)
  (width, height) = (meters(plan.width_cm), meters(plan.height_cm))
  Cut {
    width,
    height,
    mass: width * height * plan.weight_gsm / 1000.0,
    columns: max(cells_along(plan.width_cm), 2 * gaps).round_up(gaps),
    rows: cells_along(plan.height_cm),
  }
}

fn room_for(plan: SheetPlan) -> F64 { gather * meters(plan.width_cm) + spacing }

pub type Garden {
  pub readonly line: Line,
  pub readonly sheets: List<Sheet>,
  pub readonly wind: Wind,
  pub readonly steps_taken: Size = 0,
}

pub fn Garden.new(scene: Scene) -> Garden {
  length = spacing + scene.sheets.sum(plan => room_for(plan))
  line = Line { length, height: meters(scene.line_height_cm) }
  var sheets = List<Sheet>(), left = spacing
  for plan in scene.sheets {
    sheets.push(Sheet.hang(line, left, cut_for(plan), plan.pegs, scene.overload_steps))
    left += room_for(plan)
  }

  Garden { line, sheets, wind: Wind(scene.wind, scene.seed) }
}

pub fn seconds_at(step: Int) -> F64 { F64(step) / F64(steps_per_second) }

pub fn Garden.advance_to(edit self, step: Int) {
  while @steps_taken < step {
    for edit sheet in @sheets { sheet.step(@wind) }
    @steps_taken += 1
    @wind.advance_to(seconds_at(@steps_taken))
  }
}
