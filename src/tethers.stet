// In a gale the links alone give too much, so each node is also tethered to its nearest peg.
import ./cloth { Cloth, Cut }
import ./fastening { Fastening }
import ./line { Line }
import ./space { Vector }
import ./timing { ticks_per_second }

// A peg's reach to a node is this times their distance on the flat cloth.
const greatest_stretch = 1.1

// A tether that was paid out is taken in at this many meters a second, too slowly to jolt its peg.
const take_in_speed = 0.4

// A tether is as long as the peg's reach, unless it has been paid out further.
pub type Tethers {
  // The peg that each column is tethered to.
  pegs: List<Int?>,
  // Tethers are all taken in together, so a node's is paid out to its mark less `taken_in` meters.
  marks: List<F64>,
  taken_in: F64 = 0.0,
}

// For each column of nodes, the nearest peg that still holds. A column that's midway between two
// has none, and is held by its neighbors, so that the two pegs share its load.
fn nearest_pegs(cut: Cut, fastenings: [Fastening]) -> List<Int?> {
  holding =
    List.filled_by(fastenings.size, at => Int(at)).filter(at => fastenings[at].peg.is_holding())
  List.filled_by(cut.columns + 1, column => {
    passed = holding.partition_point(at => fastenings[at].node < column)
    left = holding.get(passed - 1) else return holding.first()
    right = holding.get(passed) else return left
    (to_left, to_right) = (column - fastenings[left].node, fastenings[right].node - column)
    if to_left < to_right { left } else if to_right < to_left { right } else { none }
  })
}

pub fn Tethers.new(cut: Cut, fastenings: [Fastening]) -> Tethers {
  Tethers { pegs: nearest_pegs(cut, fastenings), marks: List.filled(cut.node_count(), 0.0) }
}

inline fn reach_squared(cut: Cut, columns_away: Int, row: Int) -> F64 {
  across = F64(columns_away) * cut.width / F64(cut.columns)
  down = F64(row) * cut.height / F64(cut.rows)
  greatest_stretch * greatest_stretch * (across * across + down * down)
}

// Moves the tethers of pegs that have let go to those that are left. Cloth skews as it streams, so
// a node may be out of its new peg's reach. Its tether is then paid out, with room to swing, since
// one that was too short or just taut would yank the cloth back in a single tick.
pub fn Tethers.hand_over(edit self, cloth: Cloth, fastenings: [Fastening], line: Line) {
  for column, peg_at in nearest_pegs(cloth.cut, fastenings) {
    if peg_at == @pegs[column] { continue }
    @pegs[column] = peg_at
    at = peg_at else continue
    columns_away = column - fastenings[at].node
    for row in 0..=cloth.cut.rows {
      span = cloth.position(column, row) - line.point_at(fastenings[at].x)
      is_too_far = span.length_squared() > reach_squared(cloth.cut, columns_away, row)
      paid_out = if is_too_far { greatest_stretch * span.length() } else { 0.0 }
      @marks[cloth.cut.index(column, row)] = @taken_in + paid_out
    }
  }
}

// For one tick, draws back any node that's past the end of its tether, and adds the pull to that
// peg's total.
pub fn Tethers.pull(
  edit self,
  edit cloth: Cloth,
  fastenings: [Fastening],
  line: Line,
  edit strayed: [Vector],
) {
  claim cloth.nodes.size == old cloth.nodes.size

  cut = cloth.cut
  for column, peg_at in @pegs {
    at = peg_at else continue
    anchor = line.point_at(fastenings[at].x)
    columns_away = column - fastenings[at].node
    for row in 0..=cut.rows {
      edit node = cloth.nodes[cut.index(column, row)]
      span = node.position - anchor
      distance_squared = span.length_squared()

      // No tether is shorter than its peg's reach, and most nodes are within that. Ruling them out
      // first saves looking up their marks, in a loop that runs for every node at every tick.
      var tether_squared = reach_squared(cut, columns_away, row)
      if not distance_squared > tether_squared { continue }

      // The node is out of reach, but its tether may have been paid out far enough.
      paid_out = @marks[cut.index(column, row)] - @taken_in
      if paid_out > 0.0 { tether_squared = max(tether_squared, paid_out * paid_out) }
      if not distance_squared > tether_squared { continue }
      excess = span.scale(1.0 - (tether_squared / distance_squared).sqrt())
      node.position -= excess
      strayed[at] += excess
    }
  }

  @taken_in += take_in_speed / F64(ticks_per_second)
}
