// A sheet: cloth that's held by its pegs and stopped by the ground. A peg's load is just the force
// that it takes to hold the cloth back, so when one lets go the cloth passes its share on.
import math { pi }
import ./cloth { Cloth, Cut, Draft, Node }
import ./line { Line }
import ./peg { Peg }
import ./space { Vector, vector }
import ./timing { ticks_per_second, ticks_per_step }
import ./wind { Wind }

// A sheet takes up this share of its width on the line, which leaves it some slack to billow.
pub const gather = 0.9

const ground_friction = 0.6

// A peg's reach to a node is this times their distance on the flat cloth.
const greatest_stretch = 1.1

// A tether that was paid out is taken in at this many meters a second, too slowly to jolt its peg.
const take_in_speed = 0.4

// Newly hung cloth has settled once a whole swing stays under this many meters a second. It's given
// ten seconds at most.
const settled_speed = 0.005
const ticks_per_settling_round = ticks_per_second / 120
const most_settling_rounds = 10 * ticks_per_second / ticks_per_settling_round

// A peg, with the node that it grips and its place on the line.
pub data Fastening { peg: Peg, node: Size, x: F64, load: F64 = 0.0 }

// In a gale the links alone give too much, so each node is also tethered to its nearest peg. A
// tether is as long as the peg's reach, unless it has been paid out further.
type Tethers {
  // The peg that each column is tethered to.
  pegs: List<Int?>,
  // Tethers are all taken in together, so a node's is paid out to its mark less `taken_in` meters.
  marks: List<F64>,
  taken_in: F64 = 0.0,
}

pub type Sheet {
  pub readonly line: Line,
  pub readonly cloth: Cloth,
  pub readonly fastenings: List<Fastening>,
  tethers: Tethers,
}
  claim are_apart(@fastenings, @cloth.nodes.size)
  claim is_above_ground(@cloth.nodes)
  claim is_pegged(@cloth.nodes, @fastenings, @line)
  claim grips_corners(@fastenings, @cloth.cut)

// The first peg grips the top left corner, and unless it's alone, the last grips the top right.
spec fn grips_corners(fastenings: [Fastening], cut: Cut) -> Bool {
  (fastenings.size < 1 or fastenings[0].node == 0)
    and (fastenings.size < 2 or fastenings[fastenings.size - 1].node == cut.columns)
}

// Each peg grips a node of its own.
spec fn are_apart(fastenings: [Fastening], node_count: Int) -> Bool {
  every at, fastening in fastenings {
    fastening.node < node_count
      and every earlier in 0..at { fastenings[earlier].node < fastening.node }
  }
}

// All the cloth is at a real place, on the ground or above it.
spec fn is_above_ground(nodes: [Node]) -> Bool {
  every node in nodes { node.position.is_finite() and node.position.y >= 0.0 }
}

// This is weaker, since it also holds of a height that isn't a number.
spec fn is_not_buried(nodes: [Node]) -> Bool {
  every node in nodes { not node.position.y < 0.0 }
}

// Wherever a peg holds, the cloth is exactly on the line.
spec fn is_pegged(nodes: [Node], fastenings: [Fastening], line: Line) -> Bool {
  every fastening in fastenings {
    if fastening.peg.is_holding() {
      fastening.node < nodes.size
        and identical(nodes[fastening.node].position, line.point_at(fastening.x))
    }
  }
}

// Lifts the nodes that have sunk into the ground, which resists their sliding as hard as they
// press.
fn land(edit nodes: [Node]) {
  claim is_not_buried(nodes)

  for edit node in nodes {
    if not node.position.y < 0.0 { continue }
    slide = vector(node.position.x - node.previous.x, 0.0, node.position.z - node.previous.z)
    grip = ground_friction * -node.position.y
    node.position -= if slide.length() <= grip { slide } else { slide.scale(grip / slide.length()) }
    node.position.y = 0.0
  }
}

// Puts each pegged node back on the line, and adds how far it had strayed to its peg's total.
fn hold(edit nodes: [Node], fastenings: [Fastening], line: Line, edit strayed: [Vector]) {
  proved require are_apart(fastenings, nodes.size) and is_not_buried(nodes)

  claim is_not_buried(nodes) and is_pegged(nodes, fastenings, line)

  for at, fastening in fastenings {
    if not fastening.peg.is_holding() { continue }
    anchor = line.point_at(fastening.x)
    strayed[at] += nodes[fastening.node].position - anchor
    nodes[fastening.node].position = anchor
  }
}

// For each column of nodes, the nearest peg that still holds. A column that's midway between two
// has none, and is held by its neighbors, so that the two pegs share its load.
fn nearest_pegs(cut: Cut, fastenings: [Fastening]) -> List<Int?> {
  holding =
    List.filled_by(fastenings.size, at => Int(at)).filter(at => fastenings[at].peg.is_holding())
  List.filled_by(cut.columns + 1, column => {
    passed = holding.partition_point(at => fastenings[at].node < column)
    left = holding.get(passed - 1) else return holding.first()
    right = holding.get(passed) else return left
    (to_left, to_right) = (column - fastenings[left].node, fastenings[right].node - column)
    if to_left < to_right { left } else if to_right < to_left { right } else { none }
  })
}

fn Tethers.new(cut: Cut, fastenings: [Fastening]) -> Tethers {
  Tethers { pegs: nearest_pegs(cut, fastenings), marks: List.filled(cut.node_count(), 0.0) }
}

inline fn reach_squared(cut: Cut, columns_away: Int, row: Int) -> F64 {
  across = F64(columns_away) * cut.width / F64(cut.columns)
  down = F64(row) * cut.height / F64(cut.rows)
  greatest_stretch * greatest_stretch * (across * across + down * down)
}

// Moves the tethers of pegs that have let go to those that are left. Cloth skews as it streams, so
// a node may be out of its new peg's reach. Its tether is then paid out, with room to swing, since
// one that was too short or just taut would yank the cloth back in a single tick.
fn Tethers.hand_over(edit self, cloth: Cloth, fastenings: [Fastening], line: Line) {
  for column, peg_at in nearest_pegs(cloth.cut, fastenings) {
    if peg_at == @pegs[column] { continue }
    @pegs[column] = peg_at
    at = peg_at else continue
    columns_away = column - fastenings[at].node
    for row in 0..=cloth.cut.rows {
      span = cloth.position(column, row) - line.point_at(fastenings[at].x)
      is_too_far = span.length_squared() > reach_squared(cloth.cut, columns_away, row)
      paid_out = if is_too_far { greatest_stretch * span.length() } else { 0.0 }
      @marks[cloth.cut.index(column, row)] = @taken_in + paid_out
    }
  }
}

// For one tick, draws back any node that's past the end of its tether, and adds the pull to that
// peg's total.
fn Tethers.pull(
  edit self,
  edit cloth: Cloth,
  fastenings: [Fastening],
  line: Line,
  edit strayed: [Vector],
) {
  claim cloth.nodes.size == old cloth.nodes.size

  cut = cloth.cut
  for column, peg_at in @pegs {
    at = peg_at else continue
    anchor = line.point_at(fastenings[at].x)
    columns_away = column - fastenings[at].node
    for row in 0..=cut.rows {
      edit node = cloth.nodes[cut.index(column, row)]
      span = node.position - anchor
      var length_squared = reach_squared(cut, columns_away, row)
      if not span.length_squared() > length_squared { continue }
      paid_out = @marks[cut.index(column, row)] - @taken_in
      if paid_out > 0.0 { length_squared = max(length_squared, paid_out * paid_out) }
      if not span.length_squared() > length_squared { continue }
      excess = span.scale(1.0 - (length_squared / span.length_squared()).sqrt())
      node.position -= excess
      strayed[at] += excess
    }
  }

  @taken_in += take_in_speed / F64(ticks_per_second)
}

// Moves the cloth on, and returns how far in all each peg had to pull the cloth back.
fn run_ticks(
  edit cloth: Cloth,
  edit tethers: Tethers,
  drafts: [Draft],
  fastenings: [Fastening],
  line: Line,
  ticks: Int,
) -> List<Vector> {
  proved require ticks >= 1 and are_apart(fastenings, cloth.nodes.size)

  claim cloth.nodes.size == old cloth.nodes.size
  claim is_above_ground(cloth.nodes) and is_pegged(cloth.nodes, fastenings, line)

  var strayed = List.filled(fastenings.size, vector(0.0, 0.0, 0.0))
  tethers.hand_over(cloth, fastenings, line)
  for done in 0..ticks {
    invariant done == 0 or is_not_buried(cloth.nodes) and is_pegged(cloth.nodes, fastenings, line)

    cloth.tick(drafts)
    tethers.pull(edit cloth, fastenings, line, edit strayed)
    land(edit cloth.nodes)
    hold(edit cloth.nodes, fastenings, line, edit strayed)
  }

  // No proof rules this out, and the pegs of such a sheet would be reported as having held.
  if not cloth.nodes.all(node => node.position.is_finite()) { panic("the motion isn't finite") }
  strayed
}

// Lets newly hung cloth find its shape in still air, so that the run doesn't begin with a jolt that
// could open a peg. A swing is fastest at its lowest, so the cloth is stopped whenever it begins to
// slow, until it hardly swings at all (kinetic damping).
fn settle(edit cloth: Cloth, edit tethers: Tethers, fastenings: [Fastening], line: Line) {
  proved require are_apart(fastenings, cloth.nodes.size)

  claim cloth.nodes.size == old cloth.nodes.size
  claim is_above_ground(cloth.nodes) and is_pegged(cloth.nodes, fastenings, line)

  still_air = cloth.drafts(_ => vector(0.0, 0.0, 0.0))
  var top_speed = 0.0
  for done in 0..most_settling_rounds {
    invariant done == 0 or is_above_ground(cloth.nodes) and is_pegged(cloth.nodes, fastenings, line)

    _ = run_ticks(edit cloth, edit tethers, still_air, fastenings, line, ticks_per_settling_round)
    speed = cloth.speed()
    if speed > top_speed and done + 1 < most_settling_rounds {
      top_speed = speed
      continue
    }

    for edit node in cloth.nodes { node.previous = node.position }
    if top_speed < settled_speed { break }
    top_speed = 0.0
  }
}

// Where cloth starts out: in one soft pleat between each pair of pegs, with any that's too long for
// the line's height lying on the ground behind.
fn drape(line: Line, left: F64, cut: Cut, gaps: Int, across: F64, down: F64) -> Vector {
  top = line.point_at(left + gather * cut.width * across)
  depth = 2.0 / pi * cut.width / F64(gaps) * (gather * (1.0 - gather)).sqrt()
  pleat = depth * (pi * F64(gaps) * across).sin()
  y = top.y - cut.height * down
  vector(top.x, max(y, 0.0), pleat + max(-y, 0.0))
}

// The number of gaps between a sheet's pegs. A lone peg counts as the start of one.
pub fn peg_gaps(peg_count: Int) -> Int { max(peg_count - 1, 1) }

// Hangs cloth with its left corner at x = `left`. The pegs are evenly spaced from there to the
// right corner, and each needs a column of nodes to grip.
pub fn Sheet.hang(line: Line, left: F64, cut: Cut, pegs: [Peg]) -> Sheet {
  require cut.columns % peg_gaps(pegs.size) == 0

  claim identical(result.line, line) and identical(result.cloth.cut, cut)
  claim result.fastenings.size == pegs.size
  claim every at, fastening in result.fastenings { identical(fastening.peg, pegs[at]) }

  gaps = peg_gaps(pegs.size)
  var cloth = Cloth(cut, (across, down) => drape(line, left, cut, gaps, across, down))
  fastenings = List.filled_by(pegs.size, at => Fastening {
    peg: pegs[at],
    node: at * (cut.columns / gaps),
    x: left + gather * cut.width * (F64(at) / F64(gaps)),
  })

  var tethers = Tethers(cut, fastenings)
  settle(edit cloth, edit tethers, fastenings, line)
  Sheet { line, cloth, fastenings, tethers }
}

// A step of the lead-in. The cloth moves as it does in the shot, but no load counts.
pub fn Sheet.billow(edit self, wind: Wind) {
  claim identical(@line, old @line) and identical(@cloth.cut, old @cloth.cut)
  claim identical(@fastenings, old @fastenings)

  drafts = @cloth.drafts(point => wind.at(point))
  _ = run_ticks(edit @cloth, edit @tethers, drafts, @fastenings, @line, ticks_per_step)
}

pub fn Sheet.step(edit self, wind: Wind) {
  claim identical(@line, old @line) and identical(@cloth.cut, old @cloth.cut)
  claim @fastenings.size == old @fastenings.size
  claim every at, now in @fastenings { is_one_step_on((old @fastenings)[at], now) }

  drafts = @cloth.drafts(point => wind.at(point))
  strayed = run_ticks(edit @cloth, edit @tethers, drafts, @fastenings, @line, ticks_per_step)
  for at, edit fastening in @fastenings {
    fastening.load = @cloth.cut.force_to_shift(strayed[at]).length() / F64(ticks_per_step)
    fastening.peg.bear(fastening.load)
  }
}

// A peg stays in its place. If it was holding it has borne one more load, and if it had let go,
// it's just as it was.
pub spec fn is_one_step_on(before: Fastening, after: Fastening) -> Bool {
  after.node == before.node
    and identical(after.x, before.x)
    and (before.peg.awaits_cue() or identical(after.peg.strength, before.peg.strength))
    and after.peg.cue == before.peg.cue
    and after.peg.overload_steps == before.peg.overload_steps
    and if before.peg.is_holding() {
      identical(after.peg.loads, before.peg.loads + [after.load])
    } else {
      identical(after.peg, before.peg)
    }
}

pub fn Sheet.pegs_left(self) -> Int { @fastenings.count(fastening => fastening.peg.is_holding()) }
