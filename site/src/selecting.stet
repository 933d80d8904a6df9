// Finds the strokes that a click or a box selects.
import ./geometry { Dot, Vec, distance, distance_to_segment }

// How far from a stroke a click may land, and how far it may slip, in pixels on the screen.
pub fn reach(is_finger: Bool) -> F64 {
  if is_finger { 14.0 } else { 8.0 }
}

pub fn is_drag(trace: [Vec], reach: F64) -> Bool {
  trace.any(point => distance(point, trace[0]) > reach)
}

// The stroke that passes nearest to the point. Of those that are as near, it's the one on top.
pub fn stroke_at(shown: [List<Dot>], point: Vec, within: F64) -> Size? {
  var nearest: Size? = none, least = within
  for s, dots in shown {
    for i, dot in dots {
      gap = distance_to_segment(point, dots[max(i - 1, 0)].vec(), dot.vec())
      if gap <= least { (nearest, least) = (some(s), gap) }
    }
  }

  nearest
}

// The strokes that are wholly inside the box that has these opposite corners.
pub fn strokes_inside(shown: [List<Dot>], from: Vec, to: Vec) -> List<Size> {
  (low, high) = (Dot.at(from.min(to)), Dot.at(from.max(to)))
  var found = List<Size>()
  for s, dots in shown {
    if dots.all(dot => low.x <= dot.x <= high.x and low.y <= dot.y <= high.y) { found.push(s) }
  }

  found
}
