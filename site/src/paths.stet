// Writes strokes as SVG path data.
import ./geometry { Dot, Vec, distance_to_segment }
import ./sketch { Mark }

// A lone dot gets a line of no length, which a round cap draws as a spot.
pub fn path_through(dots: [Dot]) -> Text {
  if dots.size > 2 and is_ruled(dots) { return path_through([dots[0], dots[dots.size - 1]]) }
  var path = "M"
  for i, dot in dots {
    point = dot.vec()
    if i > 0 { path.push(' ') }
    path.add("{point.x},{point.y}")
  }

  if dots.size == 1 { path.add("h0") }
  path
}

// Most strokes end up straight, and a browser draws those much faster from just their ends.
fn is_ruled(dots: [Dot]) -> Bool {
  (first, last) = (dots[0].vec(), dots[dots.size - 1].vec())
  dots.all(dot => distance_to_segment(dot.vec(), first, last) < 0.15)
}

pub fn path_round(corners: [Mark], shown: [List<Dot>]) -> Text {
  path_through(corners.map(corner => shown[corner.stroke][corner.dot])) + "z"
}

pub fn segment(from: Vec, to: Vec) -> Text { path_through([Dot.at(from), Dot.at(to)]) }

expect path_through([Dot { x: 15, y: -20 }, Dot { x: 1003, y: 7 }]) == "M1.5,-2 100.3,0.7"
expect path_through([Dot { x: 15, y: 25 }]) == "M1.5,2.5h0"
expect path_through([0, 10, 20].map(x => Dot { x, y: x })) == "M0,0 2,2"
expect path_through([0, 20, 10].map(x => Dot { x, y: x })) == "M0,0 2,2 1,1"
