// Positions on the paper, where y points down. Ink is kept in whole numbers, so that the rules
// about it are exact, and the fitting and solving are done in floats.
import json { Json }
import vectors { Vec2 }

pub const dots_per_pixel = 10
const paper_edge = 20_000_000

pub type Coordinate = Int where -paper_edge <= it <= paper_edge

// A position in tenths of a pixel.
pub data Dot { x: Coordinate, y: Coordinate }
pub Dot is Json

// A position or a direction, in pixels.
pub type Vec = Vec2<F64>

pub fn vec(x: F64, y: F64) -> Vec { Vec { x, y } }

pub fn heading(angle: F64) -> Vec { vec(angle.cos(), angle.sin()) }

pub fn distance(a: Vec, b: Vec) -> F64 { (b - a).length() }

pub fn direction(from: Vec, to: Vec) -> Vec { (to - from).normalize_or_zero() }

// The angle that turns `from` into `to`, between -pi and pi.
pub fn turn(from: Vec, to: Vec) -> F64 { from.cross(to).atan2(from.dot(to)) }

pub fn average(points: [Vec]) -> Vec {
  var total = vec(0.0, 0.0)
  for point in points { total += point }
  total / F64(max(points.size, 1))
}

pub fn distance_to_segment(point: Vec, from: Vec, to: Vec) -> F64 {
  if from == to { return distance(point, from) }
  share = (point - from).dot(to - from) / (to - from).length_squared()
  distance(point, from.mix(to, share.clamp(0.0, 1.0)))
}

pub fn Dot.at(point: Vec) -> Dot { Dot { x: coordinate(point.x), y: coordinate(point.y) } }

fn coordinate(pixels: F64) -> Coordinate {
  (pixels * F64(dots_per_pixel)).round().to_int_clamped(-paper_edge, paper_edge)
}

pub fn Dot.vec(self) -> Vec { vec(F64(@x), F64(@y)) / F64(dots_per_pixel) }

pub fn Dot.shifted(self, x: Int, y: Int) -> Dot {
  Dot { x: (@x + x).clamp(-paper_edge, paper_edge), y: (@y + y).clamp(-paper_edge, paper_edge) }
}

pub fn Dot.moved_as(self, from: Dot, to: Dot) -> Dot { @shifted(to.x - from.x, to.y - from.y) }

// A move across and down, in tenths of a pixel.
pub data Shift { x: Int = 0, y: Int = 0 }

pub fn Shift.of(way: Vec) -> Shift { Shift { x: coordinate(way.x), y: coordinate(way.y) } }

pub fn Shift.between(from: Dot, to: Dot) -> Shift { Shift { x: to.x - from.x, y: to.y - from.y } }

pub fn Shift.vec(self) -> Vec { vec(F64(@x), F64(@y)) / F64(dots_per_pixel) }

// Whether the dot would still be on the paper.
pub fn Dot.has_room(self, by: Shift) -> Bool {
  -paper_edge - @x <= by.x <= paper_edge - @x and -paper_edge - @y <= by.y <= paper_edge - @y
}

// Whether `after` has the very shape and size of `before`, and is that far from it.
pub fn is_shifted_by(before: [Dot], after: [Dot], by: Shift) -> Bool {
  claim result
    == (after.size == before.size
      and every d, dot in after { dot.x == before[d].x + by.x and dot.y == before[d].y + by.y })

  if after.size != before.size { return false }
  for d, dot in after {
    if dot.x != before[d].x + by.x or dot.y != before[d].y + by.y { return false }
  }

  true
}

// Whether the dots are no more than `slack` apart, across and down.
pub fn are_within(a: Dot, b: Dot, slack: Size) -> Bool {
  -slack <= a.x - b.x <= slack and -slack <= a.y - b.y <= slack
}

pub data Bounds { low: Vec, high: Vec }

pub fn Bounds.of(points: [Vec]) -> Bounds? {
  first = try points.first()
  var bounds = Bounds { low: first, high: first }
  for point in points {
    bounds = Bounds { low: bounds.low.min(point), high: bounds.high.max(point) }
  }

  bounds
}

pub fn Bounds.size(self) -> Vec { @high - @low }

pub fn Bounds.middle(self) -> Vec { @low.mix(@high, 0.5) }

expect Dot.at(vec(1.26, -3.0)) == Dot { x: 13, y: -30 }
expect distance_to_segment(vec(5.0, 3.0), vec(0.0, 0.0), vec(10.0, 0.0)) == 3.0
expect distance_to_segment(vec(13.0, 4.0), vec(0.0, 0.0), vec(10.0, 0.0)) == 5.0
