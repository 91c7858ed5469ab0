// The sky, the hills and the lawn. The clouds and the grass show what the wind is doing.
import colors
import markup
import math { tau }
import random
import ./camera { horizon, picture_height, picture_width }
import ./canvas { Canvas, px }
import ./line { Line }
import ./space { Vector, vector }
import ./wind { Wind }

// In pixels.
data Cloud { x: F64, y: F64, size: F64 }

// `tip` is where a blade reaches from its root in still air.
data Blade { root: Vector, tip: Vector, color: colors.Color }

pub type Scenery { clouds: List<Cloud>, blades: List<Blade> }

// Clouds wrap around this far outside each edge of the picture.
const cloud_margin = 250.0
const cloud_span = picture_width + 2.0 * cloud_margin

const greens = [colors.rgb(84, 138, 58), colors.rgb(104, 158, 64), colors.rgb(146, 188, 88)]

// It doesn't depend on the scene's seed, so that trying another wind leaves the set alone.
pub fn Scenery.new(line: Line) -> Scenery {
  var rng = random.new(1), clouds = List<Cloud>(), blades = List<Blade>()
  for at, height in [0.2, 0.9, 0.4, 1.0, 0.0, 0.6] {
    x = (F64(at) + 0.6 * rng.float()) * cloud_span / 6.0
    clouds.push(Cloud { x, y: 210.0 - 115.0 * height, size: 18.0 + 20.0 * height })
  }

  reach = max(line.length, 3.0 * line.height)
  for _ in 0..220 {
    root = vector(line.length / 2.0, 0.0, 0.0)
      + vector(2.0 * rng.float() - 1.0, 0.0, 1.6 * rng.float() - 0.6).scale(reach)
    for at, color in greens {
      tip = vector(0.35 * F64(at - 1), 0.6 + 0.6 * rng.float(), 0.0).scale(0.04 * line.height)
      blades.push(Blade { root, tip, color })
    }
  }

  Scenery { clouds, blades }
}

fn Cloud.svg(self, drift: F64) -> Html {
  x = (@x + 0.15 * @size * drift).floor_mod(cloud_span) - cloud_margin
  outline =
    "M-3,0a.8,.8 0 0 1 .8,-1a1.1,1.1 0 0 1 1.5,-.6a1.2,1.2 0 0 1 2.2,.4a.9,.9 0 0 1 1.5,1.2Z"
  "<path d=\"{outline}\" transform=\"translate({px(x)} {px(@y)}) scale({px(@size)})\"/>\n"
}

fn hills(height: F64, wavelength: F64, phase: F64, color: Str) -> Html {
  var path = "M0,{horizon + 1.0}"
  for at in 0..=64 {
    x = picture_width * F64(at) / 64.0
    angle = tau * x / wavelength + phase
    path.add(
      " {px(x)},{px(horizon - height * (1.0 + 0.5 * angle.sin() + 0.2 * (2.3 * angle).sin()))}"
    )
  }

  "<path d=\"{path} {picture_width},{horizon + 1.0}Z\" fill=\"{color}\"/>\n"
}

// All that's behind the things in the garden. `drift` is how many meters the air has moved to the
// viewer's right.
pub fn Scenery.backdrop(self, drift: F64) -> Html {
  clouds = @clouds.map(cloud => cloud.svg(drift))
  ridges = [hills(44.0, 900.0, 3.4, "#9dbfc6"), hills(18.0, 620.0, 0.6, "#8db78e")]
  """
    <linearGradient id="sky" x2="0" y2="1"><stop stop-color="#4f97dd"/><stop offset="1" stop-color="#d3eaf7"/></linearGradient>
    <linearGradient id="lawn" x2="0" y2="1"><stop stop-color="#a9c97a"/><stop offset="1" stop-color="#68a346"/></linearGradient>
    <rect width="{picture_width}" height="{picture_height}" fill="url(#sky)"/>
    <g fill="#fff" opacity="0.8">
    {clouds}</g>
    {ridges}<rect y="{horizon}" width="{picture_width}" height="{picture_height - horizon}" fill="url(#lawn)"/>

    """
}

fn Blade.bent_tip(self, wind: Wind) -> Vector {
  air = wind.at(@root + vector(0.0, 0.3, 0.0))
  lean = vector(air.x, 0.0, air.z).scale(0.15 * @tip.y)
  @root + (@tip + lean).normalize_or_zero().scale(@tip.length())
}

pub fn Scenery.draw_grass(self, edit canvas: Canvas, wind: Wind) {
  for blade in @blades {
    canvas.rod(blade.root, blade.bent_tip(wind), 0.12 * blade.tip.y, blade.color, lead: 0.0)
  }
}
