// Turns rough ovals into seats that match each other and the perspective.
import math { pi }
import ./geometry { Vec, average, direction, distance }
import ./perspective { Family }
import ./shapes { Oval }
import ./sketch { Stroke }

// How a level circle looks in this sketch. `points` are the vanishing points on its horizon.
pub type Seating { center: Vec, points: List<Vec>, openness: F64, tilt: F64 }

// Until a point is moved, the seats are level, and as open on average as the ovals were drawn.
pub fn Seating.of(ovals: [Oval], level: [Family]) -> Seating {
  (points, homes) = (level.map(family => family.point), level.map(family => family.home))
  center = average(ovals.map(oval => oval.center))
  steepness = ovals.sum(oval => steepness_at(oval.center, center, homes))
  openness = if ovals.is_empty() { 0.0 } else { ovals.sum(oval => oval.openness) / steepness }
  Seating { center, points, openness, tilt: tilt_of(points) - tilt_of(homes) }
}

// A seat keeps its oval's place and width. It's flatter the nearer it is to eye level.
pub fn Seating.seat_for(self, oval: Oval) -> Oval {
  openness = @openness * steepness_at(oval.center, @center, @points)
  Oval { ..oval, openness: openness.clamp(0.07, 0.85), tilt: @tilt }
}

// The horizon's angle, while that's small. It eases back to 0 as one point passes over the other.
fn tilt_of(points: [Vec]) -> F64 {
  [first, second, ..] = points else return 0.0
  way = direction(first, second)
  way.x * way.y
}

// How steeply one looks down, or up, at something that's drawn here.
fn steepness_at(place: Vec, center: Vec, points: [Vec]) -> F64 {
  slopes = points.sum(point => (place.y - point.y).abs() / max(distance(center, point), 400.0))
  0.02 + slopes / F64(max(points.size, 1))
}

// The place on the seat for each dot of the stroke that was recognized as `oval`.
pub fn outline(stroke: Stroke, oval: Oval, seat: Oval) -> List<Vec> {
  angles = closed(oval.angles(stroke.dots.map(dot => dot.vec())))
  List.filled_by(angles.size, dot => {
    // Dots of one joint end up in one place, so they need one angle.
    joint = stroke.joints[dot]
    leader = if joint is none { dot } else { stroke.joints.find(joint) else dot }
    seat.point_at(angles[leader] + oval.tilt)
  })
}

// Spreads the angles so that they make whole turns. A long overlap just goes over the seat again.
fn closed(angles: [F64]) -> List<F64> {
  sweep = angles[angles.size - 1] - angles[0]
  missing = (sweep / (2.0 * pi)).round() * 2.0 * pi - sweep
  if sweep.abs() > 2.0 * pi and missing.abs() > 0.8 { return angles }
  List.filled_by(angles.size, i => angles[i] + missing * (F64(i) / F64(angles.size - 1) - 0.5))
}
