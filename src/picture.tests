import ./canvas { px }
import ./pattern { Stripe }
import ./scene { SheetPlan }
import ./wind { Forecast }

const striped = SheetPlan {
  width_cm: 16,
  height_cm: 12,
  stripes: [
    Stripe { color: colors.rgb(255, 0, 0), width_cm: 4 },
    Stripe { color: colors.rgb(0, 0, 255), width_cm: 12 },
  ],
  pegs: [100.0, 0.001],
}

const sample = Scene { seconds: 1.0, wind: Forecast { breeze: 6.0 }, sheets: [striped] }

fn frame_at(step: Int) -> Text {
  var garden = Garden(sample)
  garden.advance_to(step)
  Stage(sample, garden.line).frame(garden)
}

// The colors of the patches, which are the shapes that are outlined in their own color.
fn patch_colors(svg: Str) -> List<colors.Color> {
  svg.lines().filter_map(row => {
    fill = (try row.cut_text("Z\" fill=\"").1).first_bytes(7)
    if row.ends_with("stroke=\"{fill}\"/>") { colors.parse(fill) } else { none }
  })
}

test "every frame has the same patches of red and blue" {
  found = patch_colors(frame_at(each(0, 100, 300)))
  expect found.size == 16 * 12
  expect found.count(color => color.red() > 0 and color.blue() == 0) == 4 * 12
  expect found.count(color => color.blue() > 0 and color.red() == 0) == 12 * 12
}

test "a pegged corner is drawn on the line" {
  garden = Garden(sample)
  anchor = garden.line.point_at(garden.sheets[0].fastenings[0].x)
  spot = Camera(sample.camera, garden.line).project(anchor) else panic("the line is in view")
  corner = "d=\"M{px(spot.x)},{px(spot.y)} "
  svg = frame_at(each(0, 100, 300))
  expect svg.lines().any(row => row.contains(corner) and patch_colors(row).size == 1)
}

test "a sprung peg leaves from the line, and ends up lying on the grass" {
  anchor = vector(1.0, 2.0, 0.0)
  expect sprung_peg(anchor, 0.0) == (anchor, 0.0)
  expect sprung_peg(anchor, 0.2).0.y > anchor.y
  (middle, angle) = sprung_peg(anchor, 60.0)
  expect middle.y.is_near(0.0, 1e-9) and angle.cos().is_near(0.0, 1e-9)
}
