// Writes strokes as SVG path data.
import ./geometry { Dot, Vec }
import ./sketch { Mark }

// A lone dot gets a line of no length, which a round cap draws as a spot.
pub fn path_through(dots: [Dot]) -> Text {
  var path = "M"
  for i, dot in dots {
    point = dot.vec()
    if i > 0 { path.push(' ') }
    path.add("{point.x},{point.y}")
  }

  if dots.size == 1 { path.add("h0") }
  path
}

pub fn path_round(corners: [Mark], shown: [List<Dot>]) -> Text {
  path_through(corners.map(corner => shown[corner.stroke][corner.dot])) + "z"
}

pub fn segment(from: Vec, to: Vec) -> Text { path_through([Dot.at(from), Dot.at(to)]) }

expect path_through([Dot { x: 15, y: -20 }, Dot { x: 1003, y: 7 }]) == "M1.5,-2 100.3,0.7"
expect path_through([Dot { x: 15, y: 25 }]) == "M1.5,2.5h0"
