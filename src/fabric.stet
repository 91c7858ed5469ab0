// How a sheet looks: each patch of its pattern, laid on the mesh and lit by the sun, and its
// shadow.
import colors { Color }
import markup
import ./canvas { Canvas, path_through }
import ./cloth { Cloth }
import ./pattern { Patch }
import ./space { Vector, meters, vector }

// The direction of the sun, which is high on the viewer's left.
pub const sun = vector(-0.6, 0.6, -0.53)

// Linear red, green and blue. Shade is lit by the blue sky.
const sunlight = vector(0.6, 0.54, 0.4)
const skylight = vector(0.52, 0.56, 0.66)

// The share of the sun that glows through from the far side.
const translucency = 0.65

// Blends a value at the four nodes around a point of the flat cloth.
fn interpolate(cloth: Cloth, x_cm: Int, y_cm: Int, at_node: fn(Int, Int) -> Vector) -> Vector {
  across = meters(x_cm) / cloth.cut.width * F64(cloth.cut.columns)
  down = meters(y_cm) / cloth.cut.height * F64(cloth.cut.rows)

  // The right and bottom edges belong to the last cell.
  column = across.floor().to_int_clamped(0, cloth.cut.columns - 1)
  row = down.floor().to_int_clamped(0, cloth.cut.rows - 1)
  upper = at_node(column, row).mix(at_node(column + 1, row), across - F64(column))
  lower = at_node(column, row + 1).mix(at_node(column + 1, row + 1), across - F64(column))
  upper.mix(lower, down - F64(row))
}

fn corners(patch: Patch) -> [(Int, Int); 4] {
  (left, right) = (patch.left, patch.right)
  [(left, patch.top), (right, patch.top), (right, patch.bottom), (left, patch.bottom)]
}

// Where a patch's corners are now.
fn place(cloth: Cloth, patch: Patch) -> List<Vector> {
  corners(patch)
    .map(((x, y)) => interpolate(cloth, x, y, (column, row) => cloth.position(column, row)))
}

// The way that a patch faces. It varies smoothly, so that the mesh doesn't show.
fn facing(cloth: Cloth, patch: Patch) -> Vector {
  var sum = vector(0.0, 0.0, 0.0)
  for (x, y) in corners(patch) {
    sum += interpolate(cloth, x, y, (column, row) => cloth.normal(column, row))
  }

  sum.normalize_or_zero()
}

fn expose(channel: u8, light: F64) -> u8 {
  lit = colors.linear_to_srgb(colors.srgb_to_linear(F64(channel) / 255.0) * light)
  u8((255.0 * lit).round().to_int_clamped(0, 255))
}

// `normal` is that of the side that's seen.
fn shade(dye: Color, normal: Vector) -> Color {
  to_sun = normal.dot(sun)
  direct = if to_sun > 0.0 { to_sun } else { -translucency * to_sun }
  light = sunlight.scale(direct) + skylight.scale(1.0 + 0.12 * normal.y)
  colors.rgb(expose(dye.red(), light.x), expose(dye.green(), light.y), expose(dye.blue(), light.z))
}

pub fn draw(edit canvas: Canvas, cloth: Cloth, patches: [Patch]) {
  for patch in patches {
    (points, normal) = (place(cloth, patch), facing(cloth, patch))
    seen = if normal.dot(canvas.camera.eye - points[0]) < 0.0 { normal.scale(-1.0) } else { normal }
    canvas.fill(points, shade(patch.color, seen))
  }
}

pub fn shadow_of(point: Vector) -> Vector { point - sun.scale(point.y / sun.y) }

// The cloth's shadow on the ground, in solid color. It's cast by blocks of four cells.
pub fn shadow(canvas: Canvas, cloth: Cloth) -> Html {
  var path = ""
  for top in 0..cloth.cut.rows by 2 {
    for left in 0..cloth.cut.columns by 2 {
      (right, bottom) = (min(left + 2, cloth.cut.columns), min(top + 2, cloth.cut.rows))
      block = [(left, top), (right, top), (right, bottom), (left, bottom)]
      points = block.map(((column, row)) => shadow_of(cloth.position(column, row)))
      var spots = canvas.outline(points) else continue

      // All must wind the same way, or the two layers of a fold would cancel out.
      if (points[2] - points[0]).cross(points[3] - points[1]).y < 0.0 { spots.reverse() }
      path.add("{path_through(spots)}Z")
    }
  }

  "<path d=\"{path}\"/>\n"
}
