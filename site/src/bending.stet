import ./geometry { Dot, Vec, vec }

// Bends a curve smoothly, so that each dot in `pulls` arrives at its place. The rest of the curve
// follows the pulls that are nearest to it. If it `is_taut`, the change is spread evenly from one
// pull to the next, so that a straight stroke that's pulled by its ends stays straight.
pub fn bend(curve: [Vec], pulls: [(Size, Vec)], is_taut: Bool = false) -> List<Dot> {
  if pulls.is_empty() { return curve.map(Dot.at) }
  curve.map(point => {
    var shift = vec(0.0, 0.0), total = 0.0
    for (dot, place) in pulls {
      squared = (curve[dot] - point).length_squared() + 1e-6
      weight = 1.0 / (if is_taut { squared.sqrt() } else { squared })
      shift += (place - curve[dot]) * weight
      total += weight
    }

    Dot.at(point + shift / total)
  })
}

test "the middle of a curve follows both ends equally" {
  curve = [vec(0.0, 0.0), vec(10.0, 0.0), vec(20.0, 0.0)]
  bent = bend(curve, [(0, vec(0.0, 0.0)), (2, vec(20.0, 8.0))])
  expect bent.map(dot => dot.vec()) == [vec(0.0, 0.0), vec(10.0, 4.0), vec(20.0, 8.0)]
}
