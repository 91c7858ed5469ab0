// Shapes in the garden, as SVG. They're painted from the furthest to the nearest.
import colors { Color }
import markup
import ./camera { Camera, Spot, picture_height, picture_width }
import ./space { Vector }

data Shape { depth: F64, svg: Html }

pub type Canvas { pub readonly camera: Camera, shapes: List<Shape> = [] }

pub fn Canvas.new(camera: Camera) -> Canvas { Canvas { camera } }

// Writes a number of pixels, as finely as anyone could see.
pub fn px(pixels: F64) -> Text { "{pixels.round_to(1)}" }

// Path data that joins the spots with straight lines.
pub fn path_through(spots: [Spot]) -> Text {
  var path = ""
  for at, spot in spots {
    path.add("{if at == 0 { "M" } else { " " }}{px(spot.x)},{px(spot.y)}")
  }

  path
}

// Where a polygon's corners appear. None if it's out of the picture, or reaches behind the camera.
pub fn Canvas.outline(self, corners: [Vector]) -> List<Spot>? {
  var spots = List<Spot>()
  for corner in corners { spots.push(try @camera.project(corner)) }
  if spots.all(spot => spot.x < 0.0) or spots.all(spot => spot.x > picture_width) { return none }
  if spots.all(spot => spot.y < 0.0) or spots.all(spot => spot.y > picture_height) { return none }
  spots
}

fn mean_depth(spots: [Spot]) -> F64 { spots.sum(spot => spot.depth) / F64(spots.size) }

// The polygon is outlined in its own color, or the background would show between neighbors.
pub fn Canvas.fill(edit self, corners: [Vector], color: Color) {
  spots = @outline(corners) else return
  svg: Html = "<path d=\"{path_through(spots)}Z\" fill=\"{color}\" stroke=\"{color}\"/>\n"
  @shapes.push(Shape { depth: mean_depth(spots), svg })
}

// A straight rod. It's painted over anything that's less than `lead` meters in front of it.
pub fn Canvas.rod(edit self, from: Vector, to: Vector, thickness: F64, color: Color, lead: F64) {
  spots = @outline([from, to]) else return
  (path, width) = (path_through(spots), px(spots[0].pixels(thickness)))
  svg: Html = "<path d=\"{path}\" stroke=\"{color}\" stroke-width=\"{width}\"/>\n"
  @shapes.push(Shape { depth: mean_depth(spots) - lead, svg })
}

pub fn Canvas.finish(take self) -> Html {
  var shapes = take @shapes
  shapes.sort_by(shape => -shape.depth)
  parts = shapes.map(shape => shape.svg)
  "<g stroke-linejoin=\"round\" stroke-linecap=\"round\">\n{parts}</g>\n"
}
