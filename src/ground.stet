// The ground, which stops cloth and drags on it.
import ./cloth { Node }
import ./space { vector }

const ground_friction = 0.6

// All the cloth is at a real place, on the ground or above it.
pub spec fn is_above_ground(nodes: [Node]) -> Bool {
  every node in nodes { node.position.is_finite() and node.position.y >= 0.0 }
}

// This is weaker, since it also holds of a height that isn't a number.
pub spec fn is_not_buried(nodes: [Node]) -> Bool {
  every node in nodes { not node.position.y < 0.0 }
}

// Lifts the nodes that have sunk into the ground, which resists their sliding as hard as they
// press.
pub fn land(edit nodes: [Node]) {
  claim is_not_buried(nodes)

  for edit node in nodes {
    if not node.position.y < 0.0 { continue }
    slide = vector(node.position.x - node.previous.x, 0.0, node.position.z - node.previous.z)
    grip = ground_friction * -node.position.y
    node.position -= if slide.length() <= grip { slide } else { slide.scale(grip / slide.length()) }
    node.position.y = 0.0
  }
}

test "the ground slows a sliding node by how hard it presses, and stops a slow one" {
  (slide, left) = each((0.5, 0.44), (0.05, 0.0))
  start = vector(0.0, 0.0, 0.0)
  var nodes = [Node { position: vector(0.6 * slide, -0.1, 0.8 * slide), previous: start }]
  land(edit nodes)
  expect (nodes[0].position - vector(0.6 * left, 0.0, 0.8 * left)).length() < 1e-9
}
