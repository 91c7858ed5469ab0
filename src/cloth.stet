// Cloth as a mesh of equal masses, which links hold apart. It moves in very short ticks, each of
// which lets the nodes coast and then corrects every link once (position-based dynamics).
import ./space { Vector, vector }
import ./timing { ticks_per_second }

const tick_seconds = 1.0 / F64(ticks_per_second)

pub const gravity = 9.81
const air_density = 1.2

// Drag coefficients, for air that meets the cloth face on and for air that slides along it.
const face_drag = 1.3
const skin_drag = 0.06

// Woven cloth hardly stretches along its threads, but it skews easily, and bends more easily still.
// Each kind of link is given by how fast a tug travels along it, in meters a second, so that a
// coarse mesh is no stiffer than a fine one.
const thread_speed = F64.infinity()
const skew_speed = 15.0
const bend_speed = 6.0

// A node's velocity is the way that it came in the last tick.
pub data Node { position: Vector, previous: Vector }

// Stiffness is the share of the link's error that one tick corrects.
data Link { from: Size, to: Size, length: F64, stiffness: F64 }

// The air at one node. A grip is the share of the difference in speed that one tick takes away.
pub type Draft { air: Vector, normal: Vector, face_grip: F64, skin_grip: F64 }

pub type Cells = Int where it >= 1

// The cloth as it would lie flat, in meters and kilograms, and how finely it's divided.
pub data Cut { width: F64, height: F64, mass: F64, columns: Cells, rows: Cells }

pub fn Cut.node_count(self) -> Int { (@columns + 1) * (@rows + 1) }

// Nodes are numbered row by row from the top left, so a node of the top edge has its column's
// number.
pub fn Cut.index(self, column: Int, row: Int) -> Int { row * (@columns + 1) + column }

// Links each node to the one that's `across` columns and `down` rows from it.
fn Cut.links(self, across: Int, down: Int, speed: F64) -> List<Link> {
  length = (F64(across) * @width / F64(@columns)).hypot(F64(down) * @height / F64(@rows))
  stiffness = min(2.0 * (speed * tick_seconds / length).powi(2), 1.0)
  var links = List<Link>()

  // Two passes, so that no link follows one that shares a node with it. That's faster, and it
  // doesn't favor one side of the cloth.
  for pass in 0..2 {
    for row in 0..=@rows - down {
      for column in max(0, -across)..=min(@columns, @columns - across) {
        place = if down > 0 { row / down } else { column / across }
        if place % 2 != pass { continue }
        (from, to) = (@index(column, row), @index(column + across, row + down))
        links.push(Link { from, to, length, stiffness })
      }
    }
  }

  links
}

pub type Cloth { pub readonly cut: Cut, pub nodes: List<Node>, links: List<Link> }

// Makes cloth at rest. `place` gives the position of a point, from how far across and down the
// cloth it is, each from 0 to 1.
pub fn Cloth.new(cut: Cut, place: fn(F64, F64) -> Vector) -> Cloth {
  claim identical(result.cut, cut) and result.nodes.size == cut.node_count()

  nodes = List.filled_by(cut.node_count(), at => {
    (column, row) = (at % (cut.columns + 1), at / (cut.columns + 1))
    position = place(F64(column) / F64(cut.columns), F64(row) / F64(cut.rows))
    Node { position, previous: position }
  })

  var links = cut.links(2, 0, bend_speed) + cut.links(0, 2, bend_speed)
  links += cut.links(1, 1, skew_speed) + cut.links(-1, 1, skew_speed)
  links += cut.links(1, 0, thread_speed) + cut.links(0, 1, thread_speed)
  Cloth { cut, nodes, links }
}

pub fn Cloth.position(self, column: Int, row: Int) -> Vector {
  @nodes[@cut.index(column, row)].position
}

// The way that the cloth faces at a node. It's zero where the cloth is pinched to a line.
pub fn Cloth.normal(self, column: Int, row: Int) -> Vector {
  across = @position(min(column + 1, @cut.columns), row) - @position(max(column - 1, 0), row)
  down = @position(column, min(row + 1, @cut.rows)) - @position(column, max(row - 1, 0))
  across.cross(down).normalize_or_zero()
}

// The root mean square of the nodes' speeds, in meters a second.
pub fn Cloth.speed(self) -> F64 {
  squares = @nodes.sum(node => (node.position - node.previous).length_squared())
  (squares / F64(@nodes.size)).sqrt() / tick_seconds
}

// Samples the air at each node. `air_at` gives its velocity at a point.
pub fn Cloth.drafts(self, air_at: fn(Vector) -> Vector) -> List<Draft> {
  exposure = 0.5 * air_density * @cut.width * @cut.height / @cut.mass * tick_seconds
  var drafts = List<Draft>()
  for row in 0..=@cut.rows {
    for column in 0..=@cut.columns {
      node = @nodes[@cut.index(column, row)]
      air = air_at(node.position).scale(tick_seconds)
      rate = exposure * (air - (node.position - node.previous)).length() / tick_seconds

      // A grip stays under 1, so even a gale can't make light cloth overshoot the air's speed.
      (face, skin) = (rate * face_drag, rate * skin_drag)
      normal = @normal(column, row)
      drafts.push(Draft {
        air,
        normal,
        face_grip: face / (1.0 + face),
        skin_grip: skin / (1.0 + skin),
      })
    }
  }

  drafts
}

// How much the air adds to a node's motion in one tick. It mostly presses at right angles to the
// cloth, by the sine of the angle at which it meets it, which gives lift as well as drag.
fn Draft.push(self, motion: Vector) -> Vector {
  flow = @air - motion
  face_on = @normal.scale(flow.dot(@normal))
  face_on.scale(@face_grip) + (flow - face_on).scale(@skin_grip)
}

// Moves the cloth on by one tick, as if nothing held it.
pub fn Cloth.tick(edit self, drafts: [Draft]) {
  require drafts.size == @nodes.size

  claim @nodes.size == old @nodes.size

  fall = vector(0.0, -gravity * tick_seconds * tick_seconds, 0.0)
  for at, edit node in @nodes {
    motion = node.position - node.previous
    node.previous = node.position
    node.position += motion + drafts[at].push(motion) + fall
  }

  for link in @links {
    span = @nodes[link.to].position - @nodes[link.from].position
    length = span.length()
    if length == 0.0 { continue }  // Nodes that coincide have no direction to part in.
    pull = span.scale(0.5 * link.stiffness * (1.0 - link.length / length))
    @nodes[link.from].position += pull
    @nodes[link.to].position -= pull
  }
}

// The force in newtons that it takes to move one node by `shift` in a tick.
pub fn Cut.force_to_shift(self, shift: Vector) -> Vector {
  shift.scale(@mass / F64(@node_count()) / (tick_seconds * tick_seconds))
}
