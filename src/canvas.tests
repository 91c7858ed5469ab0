import ./camera { View }
import ./line { Line }
import ./space { vector }

const red = colors.rgb(255, 0, 0)
const blue = colors.rgb(0, 0, 255)

fn blank() -> Canvas { Canvas(Camera(View {}, Line { length: 6.0, height: 2.0 })) }

fn triangle(x: F64, z: F64) -> List<Vector> {
  [vector(x, 1.0, z), vector(x + 1.0, 1.0, z), vector(x, 2.0, z)]
}

test "what's nearer is painted later" {
  var canvas = blank()
  canvas.fill(triangle(3.0, 0.0), red)
  canvas.fill(triangle(3.0, 1.0), blue)
  svg = canvas.finish()
  expect svg.text().lines()[1].contains("#0000ff") and svg.text().lines()[2].contains("#ff0000")
}

test "a rod's lead puts it over what's just in front" {
  var canvas = blank()
  canvas.rod(vector(3.0, 1.0, 0.0), vector(3.0, 2.0, 0.0), 0.1, red, lead: 0.2)
  canvas.fill(triangle(3.0, -0.1), blue)
  expect canvas.finish().text().lines()[2].contains("#ff0000")
}

test "what's out of the picture or behind the camera is left out" {
  var canvas = blank()
  canvas.fill(each(triangle(50.0, 0.0), triangle(-50.0, 0.0), triangle(3.0, -50.0)), red)
  expect not canvas.finish().text().contains("path")
}

test "what's partly in the picture is drawn" {
  var canvas = blank()
  (x, y) = each((-50.0, 1.0), (50.0, 1.0), (3.0, -50.0), (3.0, 50.0))
  canvas.fill(triangle(3.0, 0.0) + [vector(x, y, 0.0)], red)
  expect canvas.finish().text().contains("path")
}
