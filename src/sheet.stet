// A sheet: cloth that's held by its pegs and stopped by the ground. A peg's load is just the force
// that it takes to hold the cloth back, so when one lets go the cloth passes its share on.
import ./cloth { Cloth, Cut }
import ./draping { drape, gather, peg_gaps }
import ./fastening { Fastening, are_apart, is_pegged }
import ./ground { is_above_ground }
import ./line { Line }
import ./motion { run_ticks, settle }
import ./peg { Peg }
import ./space { Vector }
import ./tethers { Tethers }
import ./timing { ticks_per_step }
import ./wind { Wind }

pub type Sheet {
  pub readonly line: Line,
  pub readonly cloth: Cloth,
  pub readonly fastenings: List<Fastening>,
  tethers: Tethers,
}
  claim are_apart(@fastenings, @cloth.nodes.size)
  claim is_above_ground(@cloth.nodes)
  claim is_pegged(@cloth.nodes, @fastenings, @line)
  claim grips_corners(@fastenings, @cloth.cut)

// The first peg grips the top left corner, and unless it's alone, the last grips the top right.
spec fn grips_corners(fastenings: [Fastening], cut: Cut) -> Bool {
  (fastenings.size < 1 or fastenings[0].node == 0)
    and (fastenings.size < 2 or fastenings[fastenings.size - 1].node == cut.columns)
}

// Hangs cloth with its left corner at x = `left`. The pegs are evenly spaced from there to the
// right corner, and each needs a column of nodes to grip.
pub fn Sheet.hang(line: Line, left: F64, cut: Cut, pegs: [Peg]) -> Sheet {
  require cut.columns % peg_gaps(pegs.size) == 0

  claim identical(result.line, line) and identical(result.cloth.cut, cut)
  claim result.fastenings.size == pegs.size
  claim every at, fastening in result.fastenings { identical(fastening.peg, pegs[at]) }

  gaps = peg_gaps(pegs.size)
  var cloth = Cloth(cut, (across, down) => drape(line, left, cut, gaps, across, down))
  fastenings = List.filled_by(pegs.size, at => Fastening {
    peg: pegs[at],
    node: at * (cut.columns / gaps),
    x: left + gather * cut.width * (F64(at) / F64(gaps)),
  })

  var tethers = Tethers(cut, fastenings)
  settle(edit cloth, edit tethers, fastenings, line)
  Sheet { line, cloth, fastenings, tethers }
}

// Moves the cloth through one step of the wind, and returns how far in all each peg pulled it back.
fn Sheet.move(edit self, wind: Wind) -> List<Vector> {
  drafts = @cloth.drafts(point => wind.at(point))
  run_ticks(edit @cloth, edit @tethers, drafts, @fastenings, @line, ticks_per_step)
}

// A step of the lead-in. The cloth moves as it does in the shot, but no load counts.
pub fn Sheet.billow(edit self, wind: Wind) {
  claim identical(@line, old @line) and identical(@cloth.cut, old @cloth.cut)
  claim identical(@fastenings, old @fastenings)

  _ = @move(wind)
}

pub fn Sheet.step(edit self, wind: Wind) {
  claim identical(@line, old @line) and identical(@cloth.cut, old @cloth.cut)
  claim @fastenings.size == old @fastenings.size
  claim every at, now in @fastenings { is_one_step_on((old @fastenings)[at], now) }

  pegs_before = @pegs_left()
  strayed = @move(wind)
  for at, edit fastening in @fastenings {
    fastening.load = @cloth.cut.force_to_shift(strayed[at]).length() / F64(ticks_per_step)
    fastening.peg.bear(fastening.load)
  }

  if @pegs_left() < pegs_before { @tethers.hand_over(@cloth, @fastenings, @line) }
}

// A peg stays in its place. If it was holding it has borne one more load, and if it had let go,
// it's just as it was.
pub spec fn is_one_step_on(before: Fastening, after: Fastening) -> Bool {
  after.node == before.node
    and identical(after.x, before.x)
    and (before.peg.awaits_cue() or identical(after.peg.strength, before.peg.strength))
    and after.peg.cue == before.peg.cue
    and after.peg.overload_steps == before.peg.overload_steps
    and if before.peg.is_holding() {
      identical(after.peg.loads, before.peg.loads + [after.load])
    } else {
      identical(after.peg, before.peg)
    }
}

pub fn Sheet.pegs_left(self) -> Int { @fastenings.count(fastening => fastening.peg.is_holding()) }
