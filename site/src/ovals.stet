// Finds the flat oval that a trace goes round, if it does.
import math { pi }
import ./geometry { Bounds, Vec, average, heading, turn, vec }

const narrowest_seat = 24.0

// How far an oval may typically stray from an ellipse, as a share of its radius.
const most_lumpiness = 0.15

// How far its radius may swell toward four corners. That's 0.135 for any parallelogram.
const most_squareness = 0.095

// A rounder or steeper oval is more likely a clock or a face than a seat.
const roundest_seat = 0.76
const steepest_seat = 0.6

// `radius` is half of the longer axis, and `openness` is the shorter axis over the longer one.
pub data Oval { center: Vec, radius: F64, openness: F64, tilt: F64 }

pub fn fit_oval(points: [Vec]) -> Oval? {
  size = (try Bounds.of(points)).size()
  if size.x < narrowest_seat { return none }

  oval = try oval_of_area(points)
  if not (0.06 <= oval.openness <= roundest_seat and oval.tilt.abs() <= steepest_seat) {
    return none
  }

  angles = oval.angles(points)
  sweep = (angles[angles.size - 1] - angles[0]).abs()
  lumps = points.sum(point => (oval.to_circle(point).length() - 1.0).powi(2))
  if sweep < 1.7 * pi or (lumps / F64(points.size)).sqrt() > most_lumpiness { return none }
  if oval.squareness(points) > most_squareness { return none }
  oval
}

// The size of the wave in the points' radius that has four crests to a turn.
fn Oval.squareness(self, points: [Vec]) -> F64 {
  // A small shape has few points on its short sides, so this measures between them too.
  fine = List.filled_by(4 * (points.size - 1), i => {
    points[i / 4].mix(points[i / 4 + 1], F64(i % 4) / 4.0)
  })

  angles = @angles(fine)
  var total = vec(0.0, 0.0)
  for i in 1..fine.size {
    swell = @to_circle(fine[i]).length() - 1.0
    total += heading(4.0 * angles[i]) * (swell * (angles[i] - angles[i - 1]))
  }

  2.0 * total.length() / (angles[angles.size - 1] - angles[0]).abs()
}

// The ellipse with the same center and spread as the area that the stroke goes round. Going by
// area keeps it from depending on where the pen slowed down.
fn oval_of_area(points: [Vec]) -> Oval? {
  origin = average(points)
  var area = 0.0, moment = vec(0.0, 0.0), xx = 0.0, xy = 0.0, yy = 0.0
  for i in 1..points.size {
    (a, b) = (points[i - 1] - origin, points[i] - origin)
    slice = a.cross(b) / 2.0
    area += slice
    moment += (a + b) * (slice / 3.0)
    xx += slice * (a.x * a.x + a.x * b.x + b.x * b.x) / 6.0
    yy += slice * (a.y * a.y + a.y * b.y + b.y * b.y) / 6.0
    xy += slice * (2.0 * a.x * a.y + a.x * b.y + b.x * a.y + 2.0 * b.x * b.y) / 12.0
  }

  if area.abs() < 1.0 { return none }
  center = moment / area
  across = xx / area - center.x * center.x
  down = yy / area - center.y * center.y
  skew = xy / area - center.x * center.y
  (mean, swing) = ((across + down) / 2.0, ((across - down) / 2.0).hypot(skew))
  if mean <= swing { return none }

  Oval {
    center: origin + center,
    radius: 2.0 * (mean + swing).sqrt(),
    openness: ((mean - swing) / (mean + swing)).sqrt(),
    tilt: (2.0 * skew).atan2(across - down) / 2.0,
  }
}

// Where a point would be if the oval were pulled into a circle of radius 1.
fn Oval.to_circle(self, point: Vec) -> Vec {
  level = (point - @center).rotate(heading(-@tilt)) / @radius
  vec(level.x, level.y / @openness)
}

// How far round the oval each point is. The angles keep counting past a whole turn.
pub fn Oval.angles(self, points: [Vec]) -> List<F64> {
  var angles = List<F64>(), angle = 0.0, previous = vec(1.0, 0.0)
  for point in points {
    current = @to_circle(point)
    angle += turn(previous, current)
    angles.push(angle)
    previous = current
  }

  angles
}

pub fn Oval.point_at(self, angle: F64) -> Vec {
  @center + (vec(angle.cos(), angle.sin() * @openness) * @radius).rotate(heading(@tilt))
}
