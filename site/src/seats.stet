// Turns rough ovals into seats that match each other and the perspective.
import math { pi }
import ./convergence
import ./following { Role }
import ./geometry { Vec, average, direction, distance }
import ./holding { drawn_toward }
import ./perspective { Family }
import ./shapes { Oval, Shape }
import ./sketch { Sketch, Stroke, UnderPins }

const flattest = 0.07
const roundest = 0.85

// A point that's nearer to the seats than this counts as being this far away.
const nearest_point = 400.0

// Seen from the front, level lines meet at least this far off, and at no steeper a slope than this.
const front_distance = 2000.0
const front_slope = 0.1

// This is about 10 degrees. Past that, a little more tilt would make a seat much taller.
const most_front_tilt = 0.17

// An oval that the seats take their look from.
pub data Model { oval: Oval, under_pins: UnderPins }

// A seat that follows takes its look from those that don't, or else from the first.
pub fn find_models(sketch: Sketch, shapes: [Shape], roles: [Role]) -> List<Model> {
  ovals = sketch.strokes_where(s => shapes[s] is :oval(_))
  leading = ovals.filter(s => not roles[s].follows)
  models = if leading.is_empty() { ovals[..min(ovals.size, 1)] } else { leading[..] }
  models.filter_map(s => some(Model {
    oval: try shapes[s].as_oval(),
    under_pins: sketch.strokes[s].under_pins,
  }))
}

// Where the points were when it was drawn.
fn Model.points_then(self, families: [Family]) -> List<Vec> {
  families.map(family => drawn_toward(@under_pins, family))
}

// How a level circle looks in this sketch. `points` are the vanishing points on its horizon. The
// way to their `homes` is measured from the `first` oval, and what a drag does from the `center` of
// those that were there before it. So a new oval shifts neither.
pub type Seating {
  first: Vec,
  center: Vec,
  homes: List<Vec>,
  points: List<Vec>,
  is_from_front: Bool,
  openness: F64 = 0.0,
  tilt: F64 = 0.0,
}

// The seats are as open on average as the ovals were, each in the perspective that it was drawn in.
// They're level until a point is moved.
pub fn Seating.of(models: [Model], level: [Family], shapes: [Shape]) -> Seating? {
  first = try models.first()
  early = models.filter(model => model.under_pins.holds.is_empty()).map(model => model.oval.center)
  var seating = Seating {
    first: first.oval.center,
    center: if early.is_empty() { first.oval.center } else { average(early) },
    homes: level.map(family => family.home),
    points: level.map(family => family.point),
    is_from_front: is_from_front(level, shapes),
  }

  var drawn = 0.0, steepness = 0.0
  for model in models {
    own = seating.steepness(model.oval.center, model.points_then(level))

    // Where seats are as flat as they can be, an oval that matches them says nothing of the rest.
    if model.oval.openness < flattest + 0.01 and drawn * own < flattest * steepness { continue }
    drawn += model.oval.openness
    steepness += own
  }

  seating.openness = drawn / steepness

  // If a drag had already tilted the horizon, the first oval may or may not have gone with it.
  tilt_then = seating.tilt_of(first.points_then(level))
  lean = tilt_then - seating.tilt_of(seating.homes)
  meant = first.oval.tilt.clamp(min(lean, 0.0), max(lean, 0.0))
  seating.tilt = meant + seating.tilt_of(seating.points) - tilt_then
  seating
}

// A seat keeps its oval's place and width. It's flatter the nearer it is to eye level.
pub fn Seating.seat_for(self, oval: Oval) -> Oval {
  openness = @openness * @steepness(oval.center, @points)
  Oval { ..oval, openness: openness.clamp(flattest, roundest), tilt: @tilt }
}

fn Seating.steepness(self, place: Vec, points: [Vec]) -> F64 {
  by_drags = steepness_at(place, @center, points) / steepness_at(place, @center, @homes)
  steepness_at(place, @first, @homes) * (if @is_from_front { 1.0 } else { by_drags })
}

// Whether the only level point is Across, or as good as. That says next to nothing about eye level,
// so dragging it only tilts the seats, as it does the lines.
fn is_from_front(level: [Family], shapes: [Shape]) -> Bool {
  [only] = level else return false
  way = (only.home - convergence.center(only.strokes.filter_map(s => shapes[s].as_line()))).abs()
  way.x >= front_distance and way.y <= front_slope * way.x
}

// The horizon's angle, while that's small. It eases back to 0 as one point passes over the other.
fn Seating.tilt_of(self, points: [Vec]) -> F64 {
  if @is_from_front {
    way = (points[0] - @first) / max(distance(@first, points[0]), nearest_point)
    return (way.x * way.y).clamp(-most_front_tilt, most_front_tilt)
  }

  [one, other, ..] = points else return 0.0
  way = direction(one, other)
  way.x * way.y
}

// How steeply one looks down, or up, at something that's drawn here.
fn steepness_at(place: Vec, center: Vec, points: [Vec]) -> F64 {
  slopes =
    points.sum(point => (place.y - point.y).abs() / max(distance(center, point), nearest_point))
  0.02 + slopes / F64(max(points.size, 1))
}

// The place on the seat for each dot of the stroke that was recognized as `oval`.
pub fn outline(stroke: Stroke, oval: Oval, seat: Oval) -> List<Vec> {
  angles = closed(oval.angles(stroke.dots.map(dot => dot.vec())))
  List.filled_by(angles.size, dot => {
    // Dots of one joint end up in one place, so they need one angle.
    joint = stroke.joints[dot]
    leader = if joint is none { dot } else { stroke.joints.find(joint) else dot }
    seat.point_at(angles[leader] + oval.tilt)
  })
}

// Spreads the angles so that they make whole turns. A long overlap just goes over the seat again.
fn closed(angles: [F64]) -> List<F64> {
  sweep = angles[angles.size - 1] - angles[0]
  missing = (sweep / (2.0 * pi)).round() * 2.0 * pi - sweep
  if sweep.abs() > 2.0 * pi and missing.abs() > 0.8 { return angles }
  List.filled_by(angles.size, i => angles[i] + missing * (F64(i) / F64(angles.size - 1) - 0.5))
}
