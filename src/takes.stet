// A take is the scene run with one seed, and judged by how well its pegs keep their cues.
import ./garden { Garden, seconds_at }
import ./peg { Peg }
import ./scene { Scene }

pub type TakeCount = Int where 1 <= it <= 100

pub table Refusal | message: LogLine {
  no_cue          | "--takes needs a scene that has a cue"
  out_of_seeds    | "--takes would run past the largest seed"
}

pub fn refusal(plan: Scene, count: TakeCount) -> Refusal? {
  if not plan.sheets.any(sheet => sheet.pegs.any(peg => peg is :cued(_))) { return :no_cue }
  if plan.seed.checked_add(count - 1) is none { return :out_of_seeds }
  none
}

// `missed` counts the cued pegs that held, and `worst_delay` is in steps.
pub data Take { seed: Int, missed: Int, worst_delay: Int }

fn judge(seed: Int, pegs: [Peg]) -> Take {
  Take {
    seed,
    missed: pegs.count(peg => peg.cue is not none and peg.is_holding()),
    worst_delay: pegs.filter_map(peg => peg.delay()).max() else 0,
  }
}

pub fn rehearse(plan: Scene) -> Take {
  var garden = Garden(plan)
  garden.advance_to(plan.last_step())
  pegs = garden.sheets.flat_map(sheet => sheet.fastenings.map(fastening => fastening.peg))
  judge(plan.seed, pegs)
}

pub fn best(tried: [Take]) -> Take {
  require tried.size >= 1

  tried.min_by(each => (each.missed, each.worst_delay, each.seed)) else panic("there's a take")
}

pub fn Take.line(self) -> Text {
  "seed {@seed}: {@missed} missed, worst delay {seconds_at(@worst_delay).to_fixed(3)} s\n"
}
