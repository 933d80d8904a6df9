// Tells what a stroke was meant to be: a straight line, an oval lying flat, or anything else.
import ./geometry { Dot, Vec, direction, distance, distance_to_segment }
import ./ovals { Oval, fit_oval }
import ./shading { is_shading, tremor }

const shortest_line = 16.0

// How far a line may stray from straight, as a share of its length.
const most_bow = 0.09

// `direction` has length 1, and runs the way that the pen went.
pub data Line { middle: Vec, direction: Vec, length: F64 }

pub type Shape = line(Line) | oval(Oval) | doodle

pub fn Shape.as_line(self) -> Line? {
  if self is :line(line) { line } else { none }
}

pub fn Shape.as_oval(self) -> Oval? {
  if self is :oval(oval) { oval } else { none }
}

pub fn shape_of(dots: [Dot]) -> Shape { recognize(dots.map(dot => dot.vec())) }

pub fn recognize(points: [Vec]) -> Shape {
  if fit_line(points) is some(line) and not is_shading(points) { return :line(line) }
  if fit_oval(points) is some(oval) and not is_shading(points) { return :oval(oval) }
  :doodle
}

pub fn is_straight(points: [Vec]) -> Bool {
  [first, .., last] = points else return false
  allowance = 1.0 + most_bow * distance(first, last)
  points.all(point => distance_to_segment(point, first, last) <= allowance)
}

fn fit_line(points: [Vec]) -> Line? {
  [first, .., last] = points else return none
  length = distance(first, last)
  if length < shortest_line or not is_straight(points) { return none }

  // A line may bow once to each side. A long wave strays no farther, but it does so again and
  // again.
  way = direction(first, last)
  if travel(points, way.perpendicular()) > 4.0 * most_bow * travel(points, way) { return none }
  Line { middle: first.mix(last, 0.5), direction: way, length }
}

// How far the pen goes to and fro along `way`, leaving out its tremor.
fn travel(points: [Vec], way: Vec) -> F64 {
  var total = 0.0, steady = points[0].dot(way)
  for point in points {
    next = steady.clamp(point.dot(way) - tremor, point.dot(way) + tremor)
    total += (next - steady).abs()
    steady = next
  }

  total
}
