// A take is the scene run with one seed, and judged by how well its pegs keep their cues.
import io
import ./garden { Garden }
import ./peg { Peg }
import ./refusal { Refusal }
import ./scene { Scene }
import ./timing { seconds_at }

pub type TakeCount = Int where 1 <= it <= 100

fn check_takes(scene: Scene, count: TakeCount) {
  has_cue = scene.sheets.any(sheet_plan => sheet_plan.pegs.any(peg_plan => peg_plan is :cued(_)))
  if not has_cue { fail Refusal.no_cue }
  if scene.seed.checked_add(count - 1) is none { fail Refusal.out_of_seeds }
}

// `missed` counts the cued pegs that held, and `worst_delay` is in steps.
data Take { seed: Int, missed: Int, worst_delay: Int }

spec fn is_verdict(verdict: Take, pegs: [Peg]) -> Bool {
  verdict.missed == pegs.count(peg => peg.cue is not none and peg.is_holding())
    and every peg in pegs { (peg.delay() else 0) <= verdict.worst_delay }
    and (verdict.worst_delay == 0 or any peg in pegs { peg.delay() == verdict.worst_delay })
}

spec fn is_better(one: Take, other: Take) -> Bool {
  if one.missed != other.missed { return one.missed < other.missed }
  if one.worst_delay != other.worst_delay { return one.worst_delay < other.worst_delay }
  one.seed < other.seed
}

fn judge(seed: Int, pegs: [Peg]) -> Take {
  claim is_verdict(result, pegs) and result.seed == seed

  Take {
    seed,
    missed: pegs.count(peg => peg.cue is not none and peg.is_holding()),
    worst_delay: pegs.filter_map(peg => peg.delay()).max() else 0,
  }
}

fn rehearse(scene: Scene, seed: Int) -> Take {
  claim result.seed == seed
  claim before Garden.new(made) { identical(made, Scene { ..scene, seed }) }

  var garden = Garden(Scene { ..scene, seed })
  garden.advance_to_step(scene.last_step())
  pegs = garden.sheets.flat_map(sheet => sheet.fastenings.map(fastening => fastening.peg))
  judge(seed, pegs)
}

fn best(tried: [Take]) -> Take {
  require tried.size >= 1

  claim tried.has(result) and every other in tried { not is_better(other, result) }

  tried.min_by(each => (each.missed, each.worst_delay, each.seed)) else panic("there's a take")
}

fn Take.line(self) -> Text {
  "seed {@seed}: {@missed} missed, worst delay {seconds_at(@worst_delay).to_fixed(3)} s\n"
}

// Prints a line for each take, and returns the best one's seed.
pub fn pick_seed(scene: Scene, count: TakeCount) -> Int {
  // Each seed is tried, and none of them gives a better take than the one that's picked.
  claim if succeeds { scene.seed <= result < scene.seed + count }
  claim if succeeds {
    every at in 0..count {
      not is_better(rehearse(scene, scene.seed + at), rehearse(scene, result))
    }
  }

  check_takes(scene, count)
  var tried = List<Take>()
  for at in 0..count {
    invariant every done, each in tried {
      each == rehearse(scene, scene.seed + done) and each.seed == scene.seed + done
    }

    tried.push(rehearse(scene, scene.seed + at))
    io.write_stdout(tried[at].line())
  }

  seed = best(tried).seed
  io.write_stdout("best take: seed {seed}\n")
  seed
}
