// Finds the strokes that the eraser rubs over.
import ./geometry { Dot, Vec, distance_to_segment }

// In pixels on the screen.
pub const radius = 9.0

// The whole sweep counts, so that a quick hand doesn't skip over a stroke.
pub fn strokes_under(shown: [List<Dot>], from: Vec, to: Vec, within: F64) -> List<Size> {
  var found = List<Size>()
  for s, dots in shown {
    if is_rubbed(dots.map(dot => dot.vec()), from, to, within) { found.push(s) }
  }

  found
}

fn is_rubbed(points: [Vec], from: Vec, to: Vec, within: F64) -> Bool {
  for i, point in points {
    if distance_to_segment(point, from, to) <= within { return true }

    // Zoomed in, or on a stretched stroke, the eraser can fit between two dots.
    before = points[max(i - 1, 0)]
    if [from, to].any(end => distance_to_segment(end, before, point) <= within) { return true }
    if straddles(from, to, before, point) and straddles(before, point, from, to) { return true }
  }

  false
}

// Whether `a` and `b` are on opposite sides of the line through `from` and `to`, by more than
// rounding could put them if all four were in line.
fn straddles(a: Vec, b: Vec, from: Vec, to: Vec) -> Bool {
  (to - from).cross(a - from) * (to - from).cross(b - from) < -1e-9
}
