// One frame of the animation, as an SVG file.
import colors
import markup
import ./camera { Camera, picture_height, picture_width }
import ./canvas { Canvas }
import ./fabric
import ./garden { Garden }
import ./line { Line }
import ./pattern { Patch }
import ./scene { Scene }
import ./scenery { Scenery }
import ./sheet { Fastening }
import ./space { vector }

const post_color = colors.rgb(122, 90, 62)
const rope_color = colors.rgb(84, 76, 68)
const peg_color = colors.rgb(206, 146, 72)

// What stays the same from frame to frame.
pub type Stage { camera: Camera, scenery: Scenery, patterns: List<List<Patch>> }

pub fn Stage.new(scene: Scene, line: Line) -> Stage {
  Stage {
    camera: Camera(scene.camera, line),
    scenery: Scenery(line),
    patterns: scene.sheets.map(
      plan => pattern.patches(plan.stripes, plan.weave, plan.width_cm, plan.height_cm)
    ),
  }
}

fn draw_line(edit canvas: Canvas, line: Line) {
  for x in [0.0, line.length] {
    top = line.point_at(x) + vector(0.0, 0.1, 0.0)
    canvas.rod(vector(x, 0.0, 0.0), top, 0.07, post_color, lead: 0.0)
  }

  // It's drawn in short pieces, so that cloth can pass in front of some and behind others.
  pieces = 80
  for at in 0..pieces {
    from = line.point_at(line.length * F64(at) / F64(pieces))
    to = line.point_at(line.length * F64(at + 1) / F64(pieces))
    canvas.rod(from, to, 0.01, rope_color, lead: 0.02)
  }
}

fn draw_peg(edit canvas: Canvas, line: Line, fastening: Fastening) {
  if not fastening.peg.is_holding() { return }
  (center, arm) = (line.point_at(fastening.x), vector(0.0, 0.04, 0.0))
  canvas.rod(center - arm, center + arm, 0.022, peg_color, lead: 0.08)
}

pub fn Stage.frame(self, garden: Garden) -> Text {
  var canvas = Canvas(@camera)
  @scenery.draw_grass(edit canvas, garden.wind)
  draw_line(edit canvas, garden.line)
  for at, sheet in garden.sheets {
    fabric.draw(edit canvas, sheet.cloth, @patterns[at])
    for fastening in sheet.fastenings { draw_peg(edit canvas, garden.line, fastening) }
  }

  backdrop = @scenery.backdrop(garden.wind.drift.dot(@camera.right))
  (width, height) = (picture_width, picture_height)
  svg: Html = """
    <svg xmlns="http://www.w3.org/2000/svg" width="{width}" height="{height}" viewBox="0 0 {width} {height}">
    {backdrop}{canvas.finish()}</svg>

    """

  svg.xml()
}
