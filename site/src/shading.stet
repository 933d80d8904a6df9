// Tells shading, which goes to and fro over a patch, from a line that's gone over again.
import ./geometry { Vec, direction, distance, turn }
import ./ovals { fit_oval }

const fewest_turns = 3
const least_degrees = 160.0
const least_width = 10.0

// A turn is measured over this many pixels to each side. A quick hand rounds it off.
const sharp_span = 15.0
const round_span = 60.0

// A move back and forth of no more than this many pixels each way is only a tremor.
pub const tremor = 2.0

pub fn is_shading(points: [Vec]) -> Bool {
  // Ink is kept to a tenth of a pixel, and a rounding error mustn't tip the answer.
  doubles_back_enough(points) and narrowest_width(points).round_to(1) > least_width
}

fn doubles_back_enough(points: [Vec]) -> Bool {
  // This spares most lines the search.
  if detour(points) <= 2.0 * tremor { return false }

  // An oval that's gone round again has round turns too.
  spans: List<F64> = if fit_oval(points) is none { [sharp_span, round_span] } else { [sharp_span] }

  var turns = 0, tip = 1
  while tip < points.size and turns < fewest_turns {
    past = spans.filter_map(span => past_turn(points, tip, span)).first()
    if past is not none { turns += 1 }
    tip = past else tip + 1
  }

  turns == fewest_turns
}

// How much longer the trace is than the straight way between its ends.
fn detour(points: [Vec]) -> F64 {
  [first, .., last] = points else return 0.0
  var length = 0.0
  for i in 1..points.size { length += distance(points[i - 1], points[i]) }
  length - distance(first, last)
}

// If the trace doubles back at `tip`, this is a position on the pass that follows.
fn past_turn(points: [Vec], tip: Int, span: F64) -> Int? {
  (before, after) = (try along_pass(points, tip, -1, span), try along_pass(points, tip, 1, span))
  angle = turn(points[tip] - points[before], points[after] - points[tip])
  if angle.abs().to_degrees() > least_degrees { after } else { none }
}

// The position that's `span` from the tip, going by `step`, or halfway along the pass if that's
// nearer. A pass lasts until the pen comes back, and a tremor isn't one.
fn along_pass(points: [Vec], tip: Int, step: Int, span: F64) -> Int? {
  var length = 0.0, at = tip + step
  while 0 <= at < points.size and length < 2.0 * span {
    away = distance(points[tip], points[at])
    if away < length - tremor { break }
    length = max(length, away)
    at += step
  }

  if length <= 2.0 * tremor { return none }
  at = tip + step
  while distance(points[tip], points[at]) < min(length / 2.0, span) { at += step }
  at
}

// A patch is narrowest across one of the sides of its outline.
fn narrowest_width(points: [Vec]) -> F64 {
  sorted = points.sorted_by(point => (point.x, point.y))
  outline = half_outline(sorted) + half_outline(sorted.reversed())
  widths = List.filled_by(outline.size, i => {
    way = direction(outline[i], outline[(i + 1) % outline.size])
    outline.map(corner => way.cross(corner - outline[i])).max() else panic("it has this corner")
  })

  widths.min() else 0.0
}

// The corners that a string would touch along one side of the points, leaving out the last.
fn half_outline(sorted: [Vec]) -> List<Vec> {
  var corners = List<Vec>()
  for point in sorted {
    while corners is [.., a, b] and (b - a).cross(point - b) <= 0.0 { _ = corners.pop() }
    corners.push(point)
  }

  _ = corners.pop()
  corners
}
