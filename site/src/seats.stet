// Turns rough ovals into seats that match each other and the perspective.
import math { pi }
import ./convergence
import ./following { Role }
import ./geometry { Vec, average, direction, distance }
import ./holding { drawn_toward }
import ./ovals { Oval }
import ./perspective { Family }
import ./shapes { Shape }
import ./sketch { Sketch, Stroke, UnderPins }

const flattest = 0.07
const roundest = 0.85

// A point that's nearer to the seats than this counts as being this far away.
const nearest_point = 400.0

// Seen from the front, level lines meet at least this far off, and at no steeper a slope than this.
const front_distance = 2000.0
const front_slope = 0.1

// This is about 10 degrees. Past that, a little more tilt would make a seat much taller.
const most_front_tilt = 0.17

// An oval that the seats take their look from.
pub data Model { oval: Oval, under_pins: UnderPins }

// A seat that follows takes its look from those that don't, or else from the first.
pub fn find_models(sketch: Sketch, shapes: [Shape], roles: [Role]) -> List<Model> {
  ovals = sketch.strokes_where(s => shapes[s] is :oval(_))
  leading = ovals.filter(s => not roles[s].follows)
  models = if leading.is_empty() { ovals[..min(ovals.size, 1)] } else { leading[..] }
  models.filter_map(s => some(Model {
    oval: try shapes[s].as_oval(),
    under_pins: sketch.strokes[s].under_pins,
  }))
}

// Where the points were when it was drawn.
fn Model.points_then(self, families: [Family]) -> List<Vec> {
  families.map(family => drawn_toward(@under_pins, family))
}

// How a level circle looks in this sketch. Its openness is `openness` times how steeply it's seen.
pub type Seating { viewpoint: Viewpoint, horizon: Horizon, openness: F64, tilt: F64 }

// The seats are as open on average as the ovals were, each in the perspective that it was drawn in.
// They're level until a point is dragged.
pub fn Seating.of(models: [Model], level: [Family], shapes: [Shape]) -> Seating? {
  viewpoint = try Viewpoint.of(models, level, shapes)
  var drawn = 0.0, steepness = 0.0
  for model in models {
    own = viewpoint.steepness(model.oval.center, viewpoint.horizon(model.points_then(level)))

    // Where seats are as flat as they can be, an oval that matches them says nothing of the rest.
    if model.oval.openness < flattest + 0.01 and drawn * own < flattest * steepness { continue }
    drawn += model.oval.openness
    steepness += own
  }

  // If a drag had already tilted the horizon, the first oval may or may not have gone with it.
  tilt_then = viewpoint.horizon(models[0].points_then(level)).tilt
  lean = tilt_then - viewpoint.horizon(viewpoint.homes).tilt
  meant = models[0].oval.tilt.clamp(min(lean, 0.0), max(lean, 0.0))

  horizon = viewpoint.horizon(level.map(family => family.point))
  Seating {
    viewpoint,
    horizon,
    openness: drawn / steepness,
    tilt: meant + horizon.tilt - tilt_then,
  }
}

// A seat keeps its oval's place and width. It's flatter the nearer it is to eye level.
pub fn Seating.seat_for(self, oval: Oval) -> Oval {
  openness = @openness * @viewpoint.steepness(oval.center, @horizon)
  Oval { ..oval, openness: openness.clamp(flattest, roundest), tilt: @tilt }
}

// Where the seats are seen from before any drag. A new oval mustn't change the look of the others,
// so distances are measured from places that it can't shift.
data Viewpoint {
  // Where the strokes put the level points.
  homes: List<Vec>,
  // The middle of the first oval.
  first: Vec,
  // The middle of the ovals that were drawn before any drag. It only counts after one.
  center: Vec,
  is_from_front: Bool,
}

// The `points` that set eye level, and the angle by which seats tilt with them.
data Horizon { points: List<Vec>, tilt: F64 }

fn Viewpoint.of(models: [Model], level: [Family], shapes: [Shape]) -> Viewpoint? {
  first = (try models.first()).oval.center
  early = models.filter(model => model.under_pins.holds.is_empty()).map(model => model.oval.center)
  Viewpoint {
    homes: level.map(family => family.home),
    first,
    center: if early.is_empty() { first } else { average(early) },
    is_from_front: is_from_front(level, shapes),
  }
}

// Whether the only level point is Across, or as good as.
fn is_from_front(level: [Family], shapes: [Shape]) -> Bool {
  [only] = level else return false
  way = (only.home - convergence.center(only.strokes.filter_map(s => shapes[s].as_line()))).abs()
  way.x >= front_distance and way.y <= front_slope * way.x
}

// The horizon while the level points are at `points`.
fn Viewpoint.horizon(self, points: [Vec]) -> Horizon {
  // Across says next to nothing about eye level, so a drag only tilts the seats, like the lines.
  if @is_from_front {
    way = (points[0] - @first) / max(distance(@first, points[0]), nearest_point)
    return Horizon { points: @homes, tilt: tilt_of(way).clamp(-most_front_tilt, most_front_tilt) }
  }

  tilt = if points is [one, other, ..] { tilt_of(direction(one, other)) } else { 0.0 }
  Horizon { points, tilt }
}

// The way's angle, while that's small. It eases back to 0 as one point passes over the other.
fn tilt_of(way: Vec) -> F64 { way.x * way.y }

// How steeply a place was seen before any drag, times how much steeper the `horizon` has made that.
fn Viewpoint.steepness(self, place: Vec, horizon: Horizon) -> F64 {
  by_drags = steepness_at(place, @center, horizon.points) / steepness_at(place, @center, @homes)
  steepness_at(place, @first, @homes) * by_drags
}

// How steeply one looks down, or up, at something that's drawn here. Each point's distance is
// measured `from` one place for all the seats, so that those at one height are equally open.
fn steepness_at(place: Vec, from: Vec, points: [Vec]) -> F64 {
  slopes =
    points.sum(point => (place.y - point.y).abs() / max(distance(from, point), nearest_point))
  0.02 + slopes / F64(max(points.size, 1))
}

// The place on the seat for each dot of the stroke that was recognized as `oval`.
pub fn outline(stroke: Stroke, oval: Oval, seat: Oval) -> List<Vec> {
  angles = closed(oval.angles(stroke.dots.map(dot => dot.vec())))
  List.filled_by(angles.size, dot => {
    // Dots of one joint end up in one place, so they need one angle.
    joint = stroke.joints[dot]
    leader = if joint is none { dot } else { stroke.joints.find(joint) else dot }
    seat.point_at(angles[leader] + oval.tilt)
  })
}

// Spreads the angles so that they make whole turns. A long overlap just goes over the seat again.
fn closed(angles: [F64]) -> List<F64> {
  sweep = angles[angles.size - 1] - angles[0]
  missing = (sweep / (2.0 * pi)).round() * 2.0 * pi - sweep
  if sweep.abs() > 2.0 * pi and missing.abs() > 0.8 { return angles }
  List.filled_by(angles.size, i => angles[i] + missing * (F64(i) / F64(angles.size - 1) - 0.5))
}
