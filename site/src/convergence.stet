// How well lines aim at a point, and the point that they aim at best.
import ./geometry { Vec, average, direction, distance, heading, vec }
import ./shapes { Line }

// Parallel lines are treated as meeting this many pixels away.
pub const far = 1_000_000.0

// How far off a vanishing point usually is. Shaky lines need good evidence to put theirs nearer.
const usual_distance = 900.0

// The sine of the widest angle by which a line may miss its point, which is about 11 degrees.
pub const widest_miss = 0.19

// A line has to stop short of its point by this many pixels, or by this share of its length if
// that's less. The rule is 60 pixels, and this allows for the point being a little misjudged.
const least_room = 55.0
const least_room_share = 0.4

// The sine of the angle by which the line misses the point.
pub fn miss(line: Line, point: Vec) -> F64 {
  line.direction.cross(direction(line.middle, point)).abs()
}

pub fn fits(line: Line, point: Vec) -> Bool {
  miss(line, point) <= widest_miss and stops_short(line, point)
}

// The point has to be well past the line's end, or every corner would pass for a vanishing point.
// The share is measured from the line's middle, of which half a length is the line itself. The
// pixels are measured from its nearer end.
fn stops_short(line: Line, point: Vec) -> Bool {
  way = point - line.middle
  past_end = line.direction.dot(way).abs() - line.length / 2.0
  way.length() >= (0.5 + least_room_share) * line.length
    or (past_end > 0.0 and past_end.hypot(line.direction.cross(way)) >= least_room)
}

// A longer line shows its aim more surely.
pub fn weight(line: Line) -> F64 { min(line.length, 200.0) / 100.0 }

pub fn total_miss(lines: [Line], point: Vec) -> F64 {
  lines.sum(line => weight(line) * miss(line, point).powi(2))
}

// The typical squared miss of the hand that drew the lines. Fitting a point uses up two of them.
pub fn shakiness(lines: [Line], point: Vec) -> F64 {
  total_miss(lines, point) / F64(max(lines.size - 2, 1))
}

pub fn center(lines: [Line]) -> Vec { average(lines.map(line => line.middle)) }

pub fn crossing(a: Line, b: Line) -> Vec {
  along = (b.middle - a.middle).cross(b.direction)
  toward(a.middle, a.direction, a.direction.cross(b.direction) / along)
}

// Improves on a guess at where the lines meet.
pub fn meeting_point(lines: [Line], guess: Vec) -> Vec {
  exact = refine(lines, guess, 0.0)
  refine(lines, exact, shakiness(lines, exact) * usual_distance * usual_distance)
}

// The point is sought as a bearing from the lines' center and a nearness, which is one over its
// distance. Parallel lines are then no special case, and the least squares have a closed form.
// `caution` holds the nearness toward zero.
fn refine(lines: [Line], guess: Vec, caution: F64) -> Vec {
  origin = center(lines)
  var point = guess
  for _ in 0..4 {
    sums = Sums.of(lines, origin, point)
    spread = sums.spread + caution + 1e-6
    xx = sums.xx - sums.pull.x * sums.pull.x / spread
    xy = sums.xy - sums.pull.x * sums.pull.y / spread
    yy = sums.yy - sums.pull.y * sums.pull.y / spread
    bearing = heading((2.0 * xy).atan2(xx - yy) / 2.0).perpendicular()
    point = toward(origin, bearing, -sums.pull.dot(bearing) / spread)
  }

  point
}

// The best point for the lines on the level line at this height.
pub fn meeting_point_at_height(lines: [Line], height: F64) -> Vec {
  (origin, bearing) = (vec(center(lines).x, height), vec(1.0, 0.0))
  var point = origin + bearing * far
  for _ in 0..3 {
    sums = Sums.of(lines, origin, point)
    point = toward(origin, bearing, -sums.pull.x / (sums.spread + 1e-6))
  }

  point
}

// A line misses by `normal.dot(bearing) + offset * nearness`, where its offset is how far it passes
// from the origin. These are the sums that the squares of those misses expand to.
data Sums { xx: F64 = 0.0, xy: F64 = 0.0, yy: F64 = 0.0, pull: Vec, spread: F64 = 0.0 }

fn Sums.of(lines: [Line], origin: Vec, guess: Vec) -> Sums {
  var sums = Sums { pull: vec(0.0, 0.0) }
  for line in lines {
    normal = line.direction.perpendicular()
    offset = normal.dot(origin - line.middle)

    // This turns a distance from the point into an angle.
    scale = (distance(origin, guess) + 1.0) / (distance(line.middle, guess) + 1.0)
    share = weight(line) * scale * scale
    sums.xx += share * normal.x * normal.x
    sums.xy += share * normal.x * normal.y
    sums.yy += share * normal.y * normal.y
    sums.pull += normal * (share * offset)
    sums.spread += share * offset * offset
  }

  sums
}

// A negative nearness is behind the origin. Parallel lines meet both ways, and this picks the
// upper.
fn toward(origin: Vec, bearing: Vec, nearness: F64) -> Vec {
  if nearness.abs() > 1.0 / far { return origin + bearing / nearness }
  origin + bearing * (if bearing.y > 0.0 { -far } else { far })
}
