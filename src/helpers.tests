import ./peg { Strength }
import ./scene { PegPlan }

pub fn rated(strengths: [Strength]) -> List<PegPlan> {
  strengths.map(strength => PegPlan.rated(strength))
}
