// How pegs hold cloth to the line.
import ./cloth { Node }
import ./ground { is_not_buried }
import ./line { Line }
import ./peg { Peg }
import ./space { Vector }

// A peg, with the node that it grips and its place on the line.
pub data Fastening {
  peg: Peg,
  node: Size,
  x: F64,
  // The latest step's load, in newtons. At run time a peg remembers only its peak, so this is kept
  // for the claim that the peg bore just this load, and for the tests that measure loads.
  load: F64 = 0.0,
}

// Each peg grips a node of its own.
pub spec fn are_apart(fastenings: [Fastening], node_count: Int) -> Bool {
  every at, fastening in fastenings {
    fastening.node < node_count
      and every earlier in 0..at { fastenings[earlier].node < fastening.node }
  }
}

// Wherever a peg holds, the cloth is exactly on the line.
pub spec fn is_pegged(nodes: [Node], fastenings: [Fastening], line: Line) -> Bool {
  every fastening in fastenings {
    if fastening.peg.is_holding() {
      fastening.node < nodes.size
        and identical(nodes[fastening.node].position, line.point_at(fastening.x))
    }
  }
}

// Puts each pegged node back on the line, and adds how far it had strayed to its peg's total.
pub fn hold(edit nodes: [Node], fastenings: [Fastening], line: Line, edit strayed: [Vector]) {
  proved require are_apart(fastenings, nodes.size) and is_not_buried(nodes)

  claim is_not_buried(nodes) and is_pegged(nodes, fastenings, line)

  for at, fastening in fastenings {
    if not fastening.peg.is_holding() { continue }
    anchor = line.point_at(fastening.x)
    strayed[at] += nodes[fastening.node].position - anchor
    nodes[fastening.node].position = anchor
  }
}
