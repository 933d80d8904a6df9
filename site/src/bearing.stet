// Which way a family of lines runs.
import json { Json }
import ./convergence { center, far }
import ./geometry { Vec }
import ./shapes { Line }

pub table Bearing | label: Str {
  left            | "Left"
  middle          | "Middle"
  right           | "Right"
  across          | "Across"
  upright         | "Upright"
}

pub Bearing is Json

pub fn Bearing.of(lines: [Line], point: Vec) -> Bearing {
  way = point - center(lines)

  // Floorboards that run up the paper fan out widely, and legs don't.
  is_steep = lines.count(line => line.direction.x.abs() < 0.35) * 5 >= lines.size * 4
  if is_steep and way.x.abs() < 0.35 * way.y.abs() { return :upright }

  // These are level on the paper too, as when a chair is seen from the front.
  if way.x.abs() > far / 2.0 and way.y.abs() < 0.01 * way.x.abs() { return :across }

  on_left = lines.count(line => line.middle.x < point.x)
  if 0 < on_left < lines.size and way.x.abs() < way.y.abs() { return :middle }
  if way.x < 0.0 { :left } else { :right }
}
