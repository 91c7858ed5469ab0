// A take is the scene run with one seed, and judged by how well its pegs keep their cues.
import ./garden { Garden }
import ./peg { Peg }
import ./scene { Scene }
import ./timing { seconds_at }

pub type TakeCount = Int where 1 <= it <= 100

pub table Refusal | message: LogLine {
  no_cue          | "--takes needs a scene that has a cue"
  out_of_seeds    | "--takes would run past the largest seed"
}

pub fn refusal(scene: Scene, count: TakeCount) -> Refusal? {
  if not scene.sheets.any(sheet => sheet.pegs.any(peg => peg is :cued(_))) { return :no_cue }
  if scene.seed.checked_add(count - 1) is none { return :out_of_seeds }
  none
}

// `missed` counts the cued pegs that held, and `worst_delay` is in steps.
pub data Take { seed: Int, missed: Int, worst_delay: Int }

spec fn is_verdict(verdict: Take, pegs: [Peg]) -> Bool {
  verdict.missed == pegs.count(peg => peg.cue is not none and peg.is_holding())
    and every peg in pegs { (peg.delay() else 0) <= verdict.worst_delay }
    and (verdict.worst_delay == 0 or any peg in pegs { peg.delay() == verdict.worst_delay })
}

pub spec fn is_better(one: Take, other: Take) -> Bool {
  if one.missed != other.missed { return one.missed < other.missed }
  if one.worst_delay != other.worst_delay { return one.worst_delay < other.worst_delay }
  one.seed < other.seed
}

fn judge(seed: Int, pegs: [Peg]) -> Take {
  claim is_verdict(result, pegs) and result.seed == seed

  Take {
    seed,
    missed: pegs.count(peg => peg.cue is not none and peg.is_holding()),
    worst_delay: pegs.filter_map(peg => peg.delay()).max() else 0,
  }
}

pub fn rehearse(scene: Scene, seed: Int) -> Take {
  claim result.seed == seed
  claim before Garden.new(made) { identical(made, Scene { ..scene, seed }) }

  var garden = Garden(Scene { ..scene, seed })
  garden.advance_to_step(scene.last_step())
  pegs = garden.sheets.flat_map(sheet => sheet.fastenings.map(fastening => fastening.peg))
  judge(seed, pegs)
}

pub fn best(tried: [Take]) -> Take {
  require tried.size >= 1

  claim tried.has(result) and every other in tried { not is_better(other, result) }

  tried.min_by(each => (each.missed, each.worst_delay, each.seed)) else panic("there's a take")
}

pub fn Take.line(self) -> Text {
  "seed {@seed}: {@missed} missed, worst delay {seconds_at(@worst_delay).to_fixed(3)} s\n"
}
