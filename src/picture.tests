import ./camera { Spot, View }
import ./canvas { px }
import ./cloth { Cloth }
import ./helpers { rated, unbreakable }
import ./pattern { Stripe, Weave }
import ./scene { Centimeters, SheetPlan }
import ./wind { Forecast }

const striped = SheetPlan {
  width_cm: 16,
  height_cm: 12,
  stripes: [
    Stripe { color: colors.rgb(255, 0, 0), width_cm: 4 },
    Stripe { color: colors.rgb(0, 0, 255), width_cm: 12 },
  ],
  pegs: rated([100.0, 0.001]),
}

const sample = Scene { seconds: 1.0, wind: Forecast { breeze: 6.0 }, sheets: [striped] }

fn frame_at(step: Int) -> Text {
  var garden = Garden(sample)
  garden.advance_to_step(step)
  Stage(sample, garden.line).frame(garden)
}

// The colors of the patches, which are the shapes that are outlined in their own color.
fn patch_colors(svg: Str) -> List<colors.Color> {
  svg.lines().filter_map(row => {
    fill = (try row.cut_text("Z\" fill=\"").1).first_bytes(7)
    if row.ends_with("stroke=\"{fill}\"/>") { colors.parse(fill) } else { none }
  })
}

test "every frame has the same patches of red and blue" {
  found = patch_colors(frame_at(each(0, 100, 300)))
  expect found.size == 16 * 12
  expect found.count(color => color.red() > 0 and color.blue() == 0) == 4 * 12
  expect found.count(color => color.blue() > 0 and color.red() == 0) == 12 * 12
}

test "a pegged corner is drawn on the line" {
  garden = Garden(sample)
  anchor = garden.line.point_at(garden.sheets[0].fastenings[0].x)
  spot = Camera(sample.camera, garden.line).project(anchor) else panic("the line is in view")
  corner = "d=\"M{px(spot.x)},{px(spot.y)} "
  svg = frame_at(each(0, 100, 300))
  expect svg.lines().any(row => row.contains(corner) and patch_colors(row).size == 1)
}

test "a sprung peg leaves from the line, and ends up lying on the grass" {
  anchor = vector(1.0, 2.0, 0.0)
  expect sprung_peg(anchor, 0.0) == (anchor, 0.0)
  expect sprung_peg(anchor, 0.2).0.y > anchor.y
  (middle, angle) = sprung_peg(anchor, 60.0)
  expect middle.y.is_near(0.0, 1e-9) and angle.cos().is_near(0.0, 1e-9)
}

// Which of red, green and blue are in a color. Shading leaves that alone.
type Hue = (Bool, Bool, Bool)

fn hue_of(color: colors.Color) -> Hue { (color.red() > 0, color.green() > 0, color.blue() > 0) }

// A patch or a rod, as it's read back from a frame.
data Drawn { corners: List<(F64, F64)>, color: colors.Color, is_filled: Bool }

fn read_shape(row: Str) -> Drawn? {
  (path, rest) = (try row.strip_prefix("<path d=\"M")).cut('"')
  color = try colors.parse((try (try rest).cut_text("stroke=\"").1).first_bytes(7))
  var corners = List<(F64, F64)>()
  for pair in path.trim_suffix("Z").words() {
    (x, y) = pair.cut(',')
    corners.push((try x.to_float(), try y?.to_float()))
  }

  Drawn { corners, color, is_filled: path.ends_with("Z") }
}

// What a viewer is shown at one step, and the garden that it should be a picture of.
data Still { garden: Garden, camera: Camera, shapes: List<Drawn> }

fn Still.new(scene: Scene, step: Int) -> Still {
  var garden = Garden(scene)
  garden.advance_to_step(step)
  svg = Stage(scene, garden.line).frame(garden)
  shapes = svg.lines().filter_map(row => read_shape(row))
  Still { camera: Camera(scene.camera, garden.line), garden, shapes }
}

fn Still.spot(self, point: Vector) -> Spot { @camera.project(point) else panic("it's in view") }

// The colors of the shapes that have just these corners, to the tenth of a pixel that's written.
fn Still.colors_at(self, points: [Vector]) -> List<colors.Color> {
  spots = points.map(point => @spot(point))
  @shapes.filter_map(shape => {
    is_there = shape.corners.size == spots.size and every at, (x, y) in shape.corners {
      x.is_near(spots[at].x, 0.051) and y.is_near(spots[at].y, 0.051)
    }

    if is_there { shape.color } else { none }
  })
}

// Where a point of the flat cloth is now: the mean of the nodes, each weighted by its nearness.
fn locate(cloth: Cloth, sheet_plan: SheetPlan, x_cm: Int, y_cm: Int) -> Vector {
  across = F64(x_cm * cloth.cut.columns) / F64(sheet_plan.width_cm)
  down = F64(y_cm * cloth.cut.rows) / F64(sheet_plan.height_cm)
  var sum = vector(0.0, 0.0, 0.0)
  for at, node in cloth.nodes {
    (column, row) = (F64(at % (cloth.cut.columns + 1)), F64(at / (cloth.cut.columns + 1)))
    share = max(1.0 - (column - across).abs(), 0.0) * max(1.0 - (row - down).abs(), 0.0)
    sum += node.position.scale(share)
  }

  sum
}

fn hue_at(sheet_plan: SheetPlan, x_cm: Int, y_cm: Int) -> Hue {
  repeat = sheet_plan.stripes.flat_map(stripe => List.filled(stripe.width_cm, hue_of(stripe.color)))
  (across, down) = (repeat[x_cm % repeat.size], repeat[y_cm % repeat.size])
  match sheet_plan.weave {
    :vertical => across
    :horizontal => down
    :check => (across.0 or down.0, across.1 or down.1, across.2 or down.2)
  }
}

fn woven(
  width_cm: Centimeters,
  height_cm: Centimeters,
  weave: Weave,
  bands: [(Str, Int)],
) -> SheetPlan {
  stripes = bands.map(((name, width)) => Stripe {
    color: colors.parse(name) else panic("it's a color"),
    width_cm: width,
  })

  SheetPlan { width_cm, height_cm, weave, stripes, pegs: rated([100.0, 100.0]) }
}

// No two are alike. The third tears free, and the fourth swings from one corner.
fn wash_day() -> Scene {
  Scene {
    seconds: 1.0,
    line_height_cm: 70,
    camera: View { angle: 20.0, zoom: 0.8 },
    sheets: [
      woven(31, 17, :vertical, [("red", 3), ("blue", 8)]),
      woven(14, 23, :check, [("lime", 5), ("red", 2)]),
      SheetPlan {
        ..woven(18, 27, :horizontal, [("blue", 2), ("yellow", 5)]),
        pegs: rated([1e-6, 1e-6]),
      },
      SheetPlan {
        ..woven(14, 23, :vertical, [("cyan", 4), ("red", 1)]),
        pegs: rated([100.0, 1e-6]),
      },
      woven(25, 90, :horizontal, [("magenta", 7), ("lime", 13), ("white", 1)]),
    ],
  }
}

test "each sheet's own stripes are drawn on their own bit of cloth, wherever it has gone" {
  scene = wash_day()
  still = Still(scene, each(0, 150, 400))
  var count = 0
  for at, sheet_plan in scene.sheets {
    cloth = still.garden.sheets[at].cloth
    for Patch { left, right, top, bottom, .. } in pattern.patches(
      sheet_plan.stripes, sheet_plan.weave, sheet_plan.width_cm, sheet_plan.height_cm,
    ) {
      corners = [(left, top), (right, top), (right, bottom), (left, bottom)]
      found = still.colors_at(corners.map(((x, y)) => locate(cloth, sheet_plan, x, y)))
      expect found.any(color => hue_of(color) == hue_at(sheet_plan, left, top))
      count += 1
    }
  }

  expect still.shapes.count(shape => shape.is_filled) == count
}

test "the posts, the rope and the pegs are drawn at the scene's height" {
  line_height_cm = each(10, 120, 209, 210, 1000)
  still = Still(Scene { ..sample, line_height_cm, sheets: [striped, striped] }, 60)
  (line, height) = (still.garden.line, F64(line_height_cm) / 100.0)
  for x in [0.0, F64(line.length)] {
    expect still.colors_at([vector(x, 0.0, 0.0), vector(x, height + 0.1, 0.0)]) == [post_color]
  }

  rope = List.filled_by(81, at => line.point_at(line.length * F64(at) / 80.0))
  expect rope[0].y.is_near(height, 1e-9) and rope[80].y.is_near(height, 1e-9)
  for at in 0..80 { expect still.colors_at(rope[at..at + 2]) == [rope_color] }

  // By now each sheet's left peg still holds its corner, and its right one has sprung off.
  arm = vector(0.0, 0.04, 0.0)
  for sheet in still.garden.sheets {
    (corner, bare) = (sheet.cloth.position(0, 0), line.point_at(sheet.fastenings[1].x))
    expect still.colors_at([corner - arm, corner + arm]) == [peg_color]
    expect still.colors_at([bare - arm, bare + arm]).is_empty()
  }
}

test "in a frame, a plain sheet's folds are light toward the sun and dark edge on to it" {
  plain = SheetPlan { width_cm: 40, height_cm: 40, pegs: rated([100.0, 100.0, 100.0]) }
  still =
    Still(Scene { seconds: 1.0, lead_in_seconds: 0.0, line_height_cm: 70, sheets: [plain] }, 0)
  var sunny = List<Int>(), shady = List<Int>()
  for y in 0..40 by 2 {
    for x in 0..40 by 2 {
      points = [(x, y), (x + 2, y), (x + 2, y + 2), (x, y + 2)].map(
        ((across, down)) => locate(still.garden.sheets[0].cloth, plain, across, down)
      )
      normal = (points[2] - points[0]).cross(points[3] - points[1]).normalize_or_zero()
      (to_sun, red) = (normal.dot(fabric.sun).abs(), still.colors_at(points)[0].red())
      if to_sun > 0.6 { sunny.push(red) } else if to_sun < 0.3 { shady.push(red) }
    }
  }

  expect sunny.size >= 20 and shady.size >= 20
  expect sunny.sum() / sunny.size > shady.sum() / shady.size + 15
}

test "in a frame, each sheet and each post casts a shadow" {
  scene = wash_day()
  still = Still(scene, 0)
  svg = Stage(scene, still.garden.line).frame(still.garden)
  shadows = (try svg.cut_text("opacity=\"0.3\">\n").1).cut_text("</g>").0.lines()
  line = still.garden.line

  // A bottom corner of each sheet, and a top corner of each post.
  casters = still.garden.sheets.map(
    sheet => sheet.cloth.position(sheet.cloth.cut.columns, sheet.cloth.cut.rows)
  ) + line.posts().map(x => line.point_at(x) + vector(0.04, 0.0, -0.04))
  expect shadows.size == casters.size
  for at, point in casters {
    spot = still.spot(fabric.shadow_of(point))
    expect shadows[at].contains("{px(spot.x)},{px(spot.y)}")
  }
}

test "a peg springs from the line at the step when it lets go" {
  still = Still(sample, 30)
  fastening = still.garden.sheets[0].fastenings[1]
  (anchor, arm) = (still.garden.line.point_at(fastening.x), vector(0.0, 0.04, 0.0))
  expect not fastening.peg.is_holding()
  expect still.colors_at([anchor - arm, anchor + arm]) == [peg_color]
}

// Whether a patch has a corner within a centimeter of this point, where a peg would cover it.
fn Still.has_cloth_at(self, point: Vector) -> Bool {
  spot = @spot(point)
  @shapes.any(shape => {
    shape.is_filled
      and shape.corners.any(((x, y)) => (x - spot.x).hypot(y - spot.y) < spot.pixels(0.01))
  })
}

test "a wide sheet that hangs by its middle peg is drawn touching it" {
  wide = SheetPlan { width_cm: 1000, height_cm: 20, pegs: rated([1e-6, unbreakable, 1e-6]) }
  still = Still(Scene { seconds: 1.0, line_height_cm: 600, sheets: [wide] }, 600)
  expect still.has_cloth_at(still.garden.line.point_at(still.garden.line.length / 2.0))
}

type PegCount = Int where 1 <= it <= 12

test "cloth is drawn under every peg that holds, whatever its width and stripes" (
  width_cm: Centimeters,
  stripe_cm: Centimeters,
  weave: Weave,
  peg_count: PegCount,
) {
  sheet_plan = SheetPlan {
    ..woven(width_cm, 10, weave, [("red", stripe_cm), ("blue", 3)]),
    pegs: List.filled(min(peg_count, 1 + width_cm / 5), :rated(unbreakable)),
  }

  still = Still(Scene { seconds: 1.0, sheets: [sheet_plan] }, 30)
  for fastening in still.garden.sheets[0].fastenings {
    expect still.has_cloth_at(still.garden.line.point_at(fastening.x))
  }
}
