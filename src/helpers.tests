import ./peg { Peg, Strength }
import ./scene { Centimeters, PegPlan, SheetPlan }

// No load comes near this strength.
pub const unbreakable = 1e9

pub fn rated(strengths: [Strength]) -> List<PegPlan> {
  strengths.map(strength => PegPlan.rated(strength))
}

// A sheet on unbreakable pegs.
pub fn firm_sheet(width_cm: Centimeters, height_cm: Centimeters, peg_count: Int) -> SheetPlan {
  SheetPlan { width_cm, height_cm, pegs: List.filled(peg_count, :rated(unbreakable)) }
}

// The peg once it has borne each load for a step.
pub fn after_loads(take peg: Peg, loads: [F64]) -> Peg {
  var loaded = peg
  for load in loads { loaded.bear(load) }
  loaded
}
