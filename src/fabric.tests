import ./camera { Camera, View }
import ./cloth { Cut }
import ./line { Line }

const cut = Cut { width: 0.9, height: 0.5, mass: 0.1, columns: 7, rows: 4 }
const white = colors.rgb(255, 255, 255)

type Across = Int where 0 <= it <= 90
type Down = Int where 0 <= it <= 50

// Where a point of the flat cloth goes when the cloth is turned, twisted and carried off.
fn carried(x: F64, y: F64, turn: F64) -> Vector {
  vector(5.0 + x * turn.cos() - y * turn.sin(), 3.0 + x * turn.sin() + y * turn.cos(), turn * x * y)
}

test "a patch goes wherever its bit of the cloth does" (
  left: Across,
  right: Across,
  top: Down,
  bottom: Down,
  turn: i8,
) {
  cloth = Cloth(cut, (across, down) => carried(0.9 * across, 0.5 * down, F64(turn)))
  points = place(cloth, Patch { left, right, top, bottom, color: white })
  for at, (x, y) in [(left, top), (right, top), (right, bottom), (left, bottom)] {
    expect (points[at] - carried(F64(x) / 100.0, F64(y) / 100.0, F64(turn))).length() < 1e-9
  }
}

test "cloth is brightest facing the sun, and glows a little when it's lit from behind" {
  edge_on = sun.cross(vector(0.0, 1.0, 0.0)).normalize_or_zero()
  expect shade(white, sun).red() > shade(white, sun.scale(-1.0)).red() > shade(white, edge_on).red()
}

test "shading keeps a stripe's hue" {
  lit = shade(colors.rgb(200, 0, 0), each(sun, sun.scale(-1.0)))
  expect lit.red() > 100 and lit.green() == 0 and lit.blue() == 0
}

test "a shadow falls on the ground, away from the sun" {
  spot = shadow_of(vector(0.0, 2.0, 0.0))
  expect spot.y.is_near(0.0, 1e-9) and spot.x > 0.0 and spot.z > 0.0
}

// Gray 188 is half of white's light. The answers were worked out apart from this code.
test "sunlit cloth is warm, and shaded cloth is blue" {
  gray = colors.rgb(188, 188, 188)
  expect shade(gray, sun) == colors.rgb(201, 199, 197)
  expect shade(gray, vector(1.0, 0.0, 0.0)) == colors.rgb(166, 167, 172)
}

fn front_view() -> Canvas { Canvas(Camera(View {}, Line { length: 6.0, height: 2.0 })) }

test "each patch of a curved sheet is lit by how it faces, whichever side is seen" {
  // The cloth is wrapped around an upright drum, with its right side out or in.
  side = each(1.0, -1.0)
  cloth = Cloth(Cut { ..cut, columns: 18 }, (across, down) => {
    angle = side * 2.0 * (across - 0.5)
    vector(3.0 + 0.45 * angle.sin(), 1.0 - 0.5 * down, -0.45 * angle.cos())
  })

  for left in 5..85 by 4 {
    var canvas = front_view()
    draw(edit canvas, cloth, [Patch { left, right: left + 4, top: 20, bottom: 24, color: white }])
    angle = side * 2.0 * (F64(left + 2) / 90.0 - 0.5)
    expected = shade(white, vector(angle.sin(), 0.0, -angle.cos()))
    svg = canvas.finish()
    found = try colors.parse((try svg.text().cut_text("fill=\"").1).first_bytes(7))
    expect (Int(found.red()) - Int(expected.red())).abs() <= 1
  }
}

// Twice the area inside path data such as "0,0 4,0 4,3Z". Its sign is the way that it winds.
fn signed_area(outline: Str) -> F64? {
  var corners = List<(F64, F64)>(), area = 0.0
  for pair in outline.trim_suffix("Z").words() {
    (x, y) = pair.cut(',')
    corners.push((try x.to_float(), try y?.to_float()))
  }

  for at, (x, y) in corners {
    (next_x, next_y) = corners[(at + 1) % corners.size]
    area += x * next_y - next_x * y
  }

  area
}

test "the two layers of a fold don't cancel each other's shadow" {
  folded = Cloth(cut, (across, down) => vector(2.0 + across, 0.5 + 0.1 * down, (down - 0.5).abs()))
  svg = shadow(front_view(), folded)
  blocks = (try svg.text().split('"').get(1)).split('M').list()
  areas = blocks[1..].filter_map(block => signed_area(block))
  expect areas.size == 8 and areas.all(area => area * areas[0] > 0.0)
}
