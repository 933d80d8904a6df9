// Turns the pointer's path into strokes.
import ./contacts
import ./geometry { Dot, Vec, distance }
import ./sketch { Picture, Sketch }

// Dots are never much farther apart than this, so that a joint can be made anywhere along a stroke.
const dot_spacing = 5.0

// How near an end has to come to another stroke to join it, in pixels on the screen.
pub const reach = 12.0

// Zoomed far out, that would gather up whole chairs, so on the paper it's never more than this.
pub const longest_reach = 20.0

// Carries a trace on to `point`. A move of less than `least` is only jitter.
pub fn extend(edit trace: List<Vec>, point: Vec, least: F64) {
  last = trace.last() else return trace.push(point)
  if distance(last, point) < least { return }
  count = (distance(last, point) / dot_spacing).ceil().to_int_clamped(1, 1000)
  for n in 1..=count { trace.push(last.mix(point, F64(n) / F64(count))) }
}

// Adds a trace to the sketch, joined to whatever it touches in `shown`, which gets it too.
pub fn commit(edit sketch: Sketch, edit shown: Picture, trace: [Vec], within: F64 = reach) {
  if trace.is_empty() { return }
  dots = trace.map(Dot.at)
  sketch.add(dots, contacts.find(shown, dots, within))
  shown.push(dots)
}

test "a quick move is filled in, and jitter is left out" {
  var trace = List<Vec>()
  for x in [0.0, 1.0, 12.0] { extend(edit trace, geometry.vec(x, 0.0), 2.0) }
  expect trace.map(point => point.x) == [0.0, 4.0, 8.0, 12.0]
}
