// A sheet: cloth that's held by its pegs and stopped by the ground. A peg's load is just the force
// that it takes to hold the cloth back, so when one lets go the cloth passes its share on.
import math { pi }
import ./cloth { Cloth, Cut, Draft }
import ./fastening { Fastening, are_apart, hold, is_pegged }
import ./ground { is_above_ground, is_not_buried, land }
import ./line { Line }
import ./peg { Peg }
import ./space { Vector, vector }
import ./tethers { Tethers }
import ./timing { ticks_per_second, ticks_per_step }
import ./wind { Wind }

// A sheet takes up this share of its width on the line, which leaves it some slack to billow.
pub const gather = 0.9

// Newly hung cloth has settled once a whole swing stays under this many meters a second. It's given
// ten seconds at most.
const settled_speed = 0.005
const ticks_per_settling_round = ticks_per_second / 120
const most_settling_rounds = 10 * ticks_per_second / ticks_per_settling_round

pub type Sheet {
  pub readonly line: Line,
  pub readonly cloth: Cloth,
  pub readonly fastenings: List<Fastening>,
  tethers: Tethers,
}
  claim are_apart(@fastenings, @cloth.nodes.size)
  claim is_above_ground(@cloth.nodes)
  claim is_pegged(@cloth.nodes, @fastenings, @line)
  claim grips_corners(@fastenings, @cloth.cut)

// The first peg grips the top left corner, and unless it's alone, the last grips the top right.
spec fn grips_corners(fastenings: [Fastening], cut: Cut) -> Bool {
  (fastenings.size < 1 or fastenings[0].node == 0)
    and (fastenings.size < 2 or fastenings[fastenings.size - 1].node == cut.columns)
}

// Moves the cloth on, and returns how far in all each peg had to pull the cloth back.
fn run_ticks(
  edit cloth: Cloth,
  edit tethers: Tethers,
  drafts: [Draft],
  fastenings: [Fastening],
  line: Line,
  ticks: Int,
) -> List<Vector> {
  proved require ticks >= 1 and are_apart(fastenings, cloth.nodes.size)

  claim cloth.nodes.size == old cloth.nodes.size
  claim is_above_ground(cloth.nodes) and is_pegged(cloth.nodes, fastenings, line)

  var strayed = List.filled(fastenings.size, vector(0.0, 0.0, 0.0))
  tethers.hand_over(cloth, fastenings, line)
  for done in 0..ticks {
    invariant done == 0 or is_not_buried(cloth.nodes) and is_pegged(cloth.nodes, fastenings, line)

    cloth.tick(drafts)
    tethers.pull(edit cloth, fastenings, line, edit strayed)
    land(edit cloth.nodes)
    hold(edit cloth.nodes, fastenings, line, edit strayed)
  }

  // No proof rules this out, and the pegs of such a sheet would be reported as having held.
  if not cloth.nodes.all(node => node.position.is_finite()) { panic("the motion isn't finite") }
  strayed
}

// Lets newly hung cloth find its shape in still air, so that the run doesn't begin with a jolt that
// could open a peg. A swing is fastest at its lowest, so the cloth is stopped whenever it begins to
// slow, until it hardly swings at all (kinetic damping).
fn settle(edit cloth: Cloth, edit tethers: Tethers, fastenings: [Fastening], line: Line) {
  proved require are_apart(fastenings, cloth.nodes.size)

  claim cloth.nodes.size == old cloth.nodes.size
  claim is_above_ground(cloth.nodes) and is_pegged(cloth.nodes, fastenings, line)

  still_air = cloth.drafts(_ => vector(0.0, 0.0, 0.0))
  var top_speed = 0.0
  for done in 0..most_settling_rounds {
    invariant done == 0 or is_above_ground(cloth.nodes) and is_pegged(cloth.nodes, fastenings, line)

    _ = run_ticks(edit cloth, edit tethers, still_air, fastenings, line, ticks_per_settling_round)
    speed = cloth.speed()
    if speed > top_speed and done + 1 < most_settling_rounds {
      top_speed = speed
      continue
    }

    for edit node in cloth.nodes { node.previous = node.position }
    if top_speed < settled_speed { break }
    top_speed = 0.0
  }
}

// Where cloth starts out: in one soft pleat between each pair of pegs, with any that's too long for
// the line's height lying on the ground behind.
fn drape(line: Line, left: F64, cut: Cut, gaps: Int, across: F64, down: F64) -> Vector {
  top = line.point_at(left + gather * cut.width * across)
  depth = 2.0 / pi * cut.width / F64(gaps) * (gather * (1.0 - gather)).sqrt()
  pleat = depth * (pi * F64(gaps) * across).sin()
  y = top.y - cut.height * down
  vector(top.x, max(y, 0.0), pleat + max(-y, 0.0))
}

// The number of gaps between a sheet's pegs. A lone peg counts as the start of one.
pub fn peg_gaps(peg_count: Int) -> Int { max(peg_count - 1, 1) }

// Hangs cloth with its left corner at x = `left`. The pegs are evenly spaced from there to the
// right corner, and each needs a column of nodes to grip.
pub fn Sheet.hang(line: Line, left: F64, cut: Cut, pegs: [Peg]) -> Sheet {
  require cut.columns % peg_gaps(pegs.size) == 0

  claim identical(result.line, line) and identical(result.cloth.cut, cut)
  claim result.fastenings.size == pegs.size
  claim every at, fastening in result.fastenings { identical(fastening.peg, pegs[at]) }

  gaps = peg_gaps(pegs.size)
  var cloth = Cloth(cut, (across, down) => drape(line, left, cut, gaps, across, down))
  fastenings = List.filled_by(pegs.size, at => Fastening {
    peg: pegs[at],
    node: at * (cut.columns / gaps),
    x: left + gather * cut.width * (F64(at) / F64(gaps)),
  })

  var tethers = Tethers(cut, fastenings)
  settle(edit cloth, edit tethers, fastenings, line)
  Sheet { line, cloth, fastenings, tethers }
}

// A step of the lead-in. The cloth moves as it does in the shot, but no load counts.
pub fn Sheet.billow(edit self, wind: Wind) {
  claim identical(@line, old @line) and identical(@cloth.cut, old @cloth.cut)
  claim identical(@fastenings, old @fastenings)

  drafts = @cloth.drafts(point => wind.at(point))
  _ = run_ticks(edit @cloth, edit @tethers, drafts, @fastenings, @line, ticks_per_step)
}

pub fn Sheet.step(edit self, wind: Wind) {
  claim identical(@line, old @line) and identical(@cloth.cut, old @cloth.cut)
  claim @fastenings.size == old @fastenings.size
  claim every at, now in @fastenings { is_one_step_on((old @fastenings)[at], now) }

  drafts = @cloth.drafts(point => wind.at(point))
  strayed = run_ticks(edit @cloth, edit @tethers, drafts, @fastenings, @line, ticks_per_step)
  for at, edit fastening in @fastenings {
    fastening.load = @cloth.cut.force_to_shift(strayed[at]).length() / F64(ticks_per_step)
    fastening.peg.bear(fastening.load)
  }
}

// A peg stays in its place. If it was holding it has borne one more load, and if it had let go,
// it's just as it was.
pub spec fn is_one_step_on(before: Fastening, after: Fastening) -> Bool {
  after.node == before.node
    and identical(after.x, before.x)
    and (before.peg.awaits_cue() or identical(after.peg.strength, before.peg.strength))
    and after.peg.cue == before.peg.cue
    and after.peg.overload_steps == before.peg.overload_steps
    and if before.peg.is_holding() {
      identical(after.peg.loads, before.peg.loads + [after.load])
    } else {
      identical(after.peg, before.peg)
    }
}

pub fn Sheet.pegs_left(self) -> Int { @fastenings.count(fastening => fastening.peg.is_holding()) }
