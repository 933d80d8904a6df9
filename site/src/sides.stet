// People often draw a whole seat, or a leg and a rail, without lifting the pen. This cuts such a
// trace into a stroke for each side, so that each can find its own vanishing point.
import ./geometry { Vec, distance, distance_to_segment, turn }
import ./shading { is_shading }
import ./shapes { is_straight, recognize }

const most_sides = 8
const shortest_side = 22.0

// A corner turns by at least this angle, and makes most of its turn within this many pixels.
const least_turn = 0.4
const corner_radius = 8.0

// Gives the trace back whole, unless it's all straight sides with sharp corners between them.
// Shading may be that too, but it stays whole.
pub fn cut(trace: [Vec]) -> List<List<Vec>> {
  claim if is_shading(trace) { result.size == 1 and identical(result[0][..], trace) }

  if is_shading(trace) { return [trace] }
  breaks = find_breaks(trace) else return [trace]
  sides = List.filled_by(breaks.size - 1, i => trace[breaks[i]..=breaks[i + 1]].list())

  // The tips of a very flat oval are sharp too.
  if sides.size < 4 and recognize(trace) is :oval(_) { return [trace] }
  for i in 1..sides.size {
    if not is_corner(sides[i - 1], sides[i]) { return [trace] }
  }

  sides
}

// Positions that divide the trace into straight runs, including its two ends.
fn find_breaks(trace: [Vec]) -> List<Int>? {
  if trace.size < 3 { return none }
  var breaks: List<Int> = [0, trace.size - 1], i = 1
  while i < breaks.size {
    (from, to) = (breaks[i - 1], breaks[i])
    if is_straight(trace[from..=to]) {
      i += 1
    } else {
      if breaks.size > 2 * most_sides { return none }
      breaks.insert(i, from + farthest(trace[from..=to]))
    }
  }

  // The farthest point of a U is somewhere along its bottom, and that isn't a corner.
  for k in reverse 1..breaks.size - 1 {
    if is_straight(trace[breaks[k - 1]..=breaks[k + 1]]) { _ = breaks.remove(k) }
  }

  for k in 1..breaks.size - 1 {
    breaks[k] = breaks[k - 1] + farthest(trace[breaks[k - 1]..=breaks[k + 1]])
  }

  if breaks.size > most_sides + 1 { none } else { breaks }
}

// The position of the inner point that's farthest from the line between the ends.
fn farthest(points: [Vec]) -> Int {
  (first, last) = (points[0], points[points.size - 1])
  var best = 1
  for i in 2..points.size - 1 {
    if distance_to_segment(points[i], first, last)
        > distance_to_segment(points[best], first, last) {
      best = i
    }
  }

  best
}

// `before` ends where `after` begins.
fn is_corner(before: [Vec], after: [Vec]) -> Bool {
  :line(arriving) = recognize(before) else return false
  :line(leaving) = recognize(after) else return false
  if min(arriving.length, leaving.length) < shortest_side { return false }

  tip = after[0]
  just_before = before.last_where(point => distance(point, tip) >= corner_radius) else return false
  just_after = after.first_where(point => distance(point, tip) >= corner_radius) else return false
  whole_turn = turn(arriving.direction, leaving.direction).abs()
  whole_turn >= least_turn and turn(tip - just_before, just_after - tip).abs() >= 0.6 * whole_turn
}
