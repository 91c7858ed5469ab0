// One frame of the animation, as an SVG file.
import colors
import markup
import math { pi }
import ./camera { Camera, picture_height, picture_width }
import ./canvas { Canvas, path_through }
import ./cloth { gravity }
import ./draping { peg_gaps }
import ./fabric
import ./fastening { Fastening }
import ./garden { Garden }
import ./line { Line }
import ./pattern { Patch, has_no_holes, is_woven }
import ./scene { Scene, SheetPlan }
import ./scenery { Scenery }
import ./space { Vector, vector }
import ./timing { seconds_at }

const post_color = colors.rgb(122, 90, 62)
const rope_color = colors.rgb(84, 76, 68)
const peg_color = colors.rgb(206, 146, 72)

// What stays the same from frame to frame.
pub type Stage { camera: Camera, scenery: Scenery, patterns: List<List<Patch>> }

// How far each peg is from the sheet's left edge, to the nearest centimeter.
fn peg_places(sheet_plan: SheetPlan) -> List<Int> {
  gaps = peg_gaps(sheet_plan.pegs.size)
  List.filled_by(sheet_plan.pegs.size, at => (at * sheet_plan.width_cm + gaps / 2) / gaps)
}

pub fn Stage.new(scene: Scene, line: Line) -> Stage {
  claim result.patterns.size == scene.sheets.size
  claim every at, sheet_plan in scene.sheets {
    is_woven(
      result.patterns[at],
      sheet_plan.stripes,
      sheet_plan.weave,
      sheet_plan.width_cm,
      sheet_plan.height_cm,
    ) and has_no_holes(result.patterns[at], sheet_plan.width_cm, sheet_plan.height_cm)
  }

  Stage {
    camera: Camera(scene.camera, line),
    scenery: Scenery(line),
    patterns: scene.sheets.map(
      sheet_plan => pattern.patches(
        sheet_plan.stripes,
        sheet_plan.weave,
        sheet_plan.width_cm,
        sheet_plan.height_cm,
        peg_places(sheet_plan),
      )
    ),
  }
}

fn draw_line(edit canvas: Canvas, line: Line) {
  for x in line.posts() {
    top = line.point_at(x) + vector(0.0, 0.1, 0.0)
    canvas.rod(vector(x, 0.0, 0.0), top, 0.07, post_color, lead: 0.0)
  }

  // It's drawn in short pieces, so that cloth can pass in front of some and behind others.
  pieces = 80
  for at in 0..pieces {
    from = line.point_at(line.length * F64(at) / F64(pieces))
    to = line.point_at(line.length * F64(at + 1) / F64(pieces))
    canvas.rod(from, to, 0.01, rope_color, lead: 0.02)
  }
}

fn post_shadow(canvas: Canvas, line: Line, x: F64) -> Html {
  (foot, top) = (vector(x, 0.0, 0.0), fabric.shadow_of(line.point_at(x)))
  side = vector(0.04, 0.0, -0.04)
  spots = canvas.outline([foot - side, foot + side, top + side, top - side]) else return ""
  "<path d=\"{path_through(spots)}Z\"/>\n"
}

// A peg that has let go springs up and toward the viewer, and tumbles to the grass. That's only for
// show. Returns its middle, and the angle that it has turned from upright.
fn sprung_peg(anchor: Vector, seconds: F64) -> (Vector, F64) {
  launch = vector(0.5, 2.5, -0.8)
  landing = (launch.y + (launch.y * launch.y + 2.0 * gravity * anchor.y).sqrt()) / gravity
  time = min(seconds, landing)
  middle = anchor + launch.scale(time) - vector(0.0, 0.5 * gravity * time * time, 0.0)
  (middle, 4.5 * pi * time / landing)
}

fn draw_peg(edit canvas: Canvas, garden: Garden, fastening: Fastening) {
  anchor = garden.line.point_at(fastening.x)
  (middle, angle) = if fastening.peg.is_holding() {
    (anchor, 0.0)
  } else {
    sprung_peg(anchor, seconds_at(garden.steps_taken - fastening.peg.steps_held))
  }

  arm = vector(angle.sin(), angle.cos(), 0.0).scale(0.04)
  canvas.rod(middle - arm, middle + arm, 0.024, peg_color, lead: 0.08)
}

pub fn Stage.frame(self, garden: Garden) -> Text {
  var canvas = Canvas(@camera)
  @scenery.draw_grass(edit canvas, garden.wind)
  draw_line(edit canvas, garden.line)
  for at, sheet in garden.sheets {
    fabric.draw(edit canvas, sheet.cloth, @patterns[at])
    for fastening in sheet.fastenings { draw_peg(edit canvas, garden, fastening) }
  }

  var shadows = garden.sheets.map(sheet => fabric.shadow(canvas, sheet.cloth))
  for x in garden.line.posts() { shadows.push(post_shadow(canvas, garden.line, x)) }
  backdrop = @scenery.backdrop(garden.wind.drift.dot(@camera.right))
  (width, height) = (picture_width, picture_height)
  svg: Html = """
    <svg xmlns="http://www.w3.org/2000/svg" width="{width}" height="{height}" viewBox="0 0 {width} {height}">
    {backdrop}<g fill="#173d2b" opacity="0.3">
    {shadows}</g>
    {canvas.finish()}</svg>

    """

  svg.xml()
}
