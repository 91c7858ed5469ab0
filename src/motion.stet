// Cloth in motion, held back by its tethers, the ground and its pegs.
import ./cloth { Cloth, Draft }
import ./fastening { Fastening, are_apart, hold, is_pegged }
import ./ground { is_above_ground, is_not_buried, land }
import ./line { Line }
import ./space { Vector, vector }
import ./tethers { Tethers }
import ./timing { ticks_per_second }

// Newly hung cloth has settled once a whole swing stays under this many meters a second. It's given
// ten seconds at most.
const settled_speed = 0.005
const ticks_per_settling_round = ticks_per_second / 120
const most_settling_rounds = 10 * ticks_per_second / ticks_per_settling_round

// Moves the cloth on, and returns how far in all each peg had to pull the cloth back.
pub fn run_ticks(
  edit cloth: Cloth,
  edit tethers: Tethers,
  drafts: [Draft],
  fastenings: [Fastening],
  line: Line,
  ticks: Int,
) -> List<Vector> {
  proved require ticks >= 1 and are_apart(fastenings, cloth.nodes.size)

  claim cloth.nodes.size == old cloth.nodes.size
  claim is_above_ground(cloth.nodes) and is_pegged(cloth.nodes, fastenings, line)

  var strayed = List.filled(fastenings.size, vector(0.0, 0.0, 0.0))
  for done in 0..ticks {
    invariant done == 0 or is_not_buried(cloth.nodes) and is_pegged(cloth.nodes, fastenings, line)

    cloth.tick(drafts)
    tethers.pull(edit cloth, fastenings, line, edit strayed)
    land(edit cloth.nodes)
    hold(edit cloth.nodes, fastenings, line, edit strayed)
  }

  // No proof rules this out, and the pegs of such a sheet would be reported as having held.
  if not cloth.nodes.all(node => node.position.is_finite()) { panic("the motion isn't finite") }
  strayed
}

// Lets newly hung cloth find its shape in still air, so that the run doesn't begin with a jolt that
// could open a peg. A swing is fastest at its lowest, so the cloth is stopped whenever it begins to
// slow, until it hardly swings at all (kinetic damping).
pub fn settle(edit cloth: Cloth, edit tethers: Tethers, fastenings: [Fastening], line: Line) {
  proved require are_apart(fastenings, cloth.nodes.size)

  claim cloth.nodes.size == old cloth.nodes.size
  claim is_above_ground(cloth.nodes) and is_pegged(cloth.nodes, fastenings, line)

  still_air = cloth.drafts(_ => vector(0.0, 0.0, 0.0))
  var top_speed = 0.0
  for done in 0..most_settling_rounds {
    invariant done == 0 or is_above_ground(cloth.nodes) and is_pegged(cloth.nodes, fastenings, line)

    _ = run_ticks(edit cloth, edit tethers, still_air, fastenings, line, ticks_per_settling_round)
    speed = cloth.speed()
    if speed > top_speed and done + 1 < most_settling_rounds {
      top_speed = speed
      continue
    }

    for edit node in cloth.nodes { node.previous = node.position }
    if top_speed < settled_speed { break }
    top_speed = 0.0
  }
}
