// The part of the endless paper that's on the screen.
import extra/gestures { Placement }
import ./convergence { far }
import ./geometry { Bounds, Vec, distance, vec }

pub const least_zoom = 0.2
pub const most_zoom = 4.0

const handle_margin = 28.0

// Handles that are this far apart, across or down, have room for their names.
const handle_room = 76.0

pub data Viewport { size: Vec = vec(1200.0, 640.0), place: Placement = Placement {} }

pub fn Viewport.to_paper(self, point: Vec) -> Vec { (point - @offset()) / @place.scale }

pub fn Viewport.to_screen(self, point: Vec) -> Vec { point * @place.scale + @offset() }

fn Viewport.offset(self) -> Vec { vec(@place.x, @place.y) }

// A point that's off the screen has its handle at the edge, in its direction from the middle.
pub fn Viewport.handle_for(self, point: Vec) -> Vec {
  spot = @to_screen(point)
  (@size / 2.0).mix(spot, 1.0 / max(@outness(spot), 1.0))
}

// A place for each point's handle that's clear of the others. Points on the screen choose first,
// since their handles show where they are.
pub fn Viewport.handles_for(self, points: [Vec]) -> List<Vec> {
  var places = points.map(point => @handle_for(point)), taken = List<Vec>()
  for i in List.filled_by(points.size, i => i).sorted_by(i => not @shows(points[i])) {
    places[i] = @clear_place(places[i], taken)
    taken.push(places[i])
  }

  places
}

// The nearest place to `wanted` that's clear of those `taken`, if the screen has one.
fn Viewport.clear_place(self, wanted: Vec, taken: [Vec]) -> Vec {
  // The extra pixel is so that rounding can't rule out the place beside a handle.
  beside = [wanted] + taken.flat_map(it => [it - (handle_room + 1.0), it + (handle_room + 1.0)])
  beside
      .flat_map(across => beside.map(down => vec(across.x, down.y)))
      .filter(place => @outness(place) <= 1.001)
      .filter(place => taken.all(it => (place - it).max_abs_component() >= handle_room))
      .min_by(place => distance(place, wanted))
    else wanted
}

pub fn Viewport.shows(self, point: Vec) -> Bool { @outness(@to_screen(point)) <= 1.0 }

// Where a point that began at `from` is, once its handle has been dragged by `travel`. A point on
// the screen follows exactly. One from far away is reeled in, and has caught up by halfway to the
// middle. Past the edge, a point runs on ahead, so that it can be sent far away again.
pub fn Viewport.drag(self, from: Vec, travel: Vec) -> Vec {
  spot = @handle_for(from) + travel
  outness = @outness(spot)
  lag = 1.0 - 1.0 / max(@outness(@to_screen(from)), 1.0)
  lead = if outness > 1.0 {
    outness.powi(5) / (1.0 - lag)
  } else {
    1.0 / (1.0 - lag * outness * max(2.0 * outness - 1.0, 0.0))
  }

  middle = @to_paper(@size / 2.0)
  way = (@to_paper(spot) - middle) * lead
  middle + way * min(1.0, far / max(way.length(), 1.0))
}

// This is 0 in the middle of the screen, and 1 on the margin where handles stop.
fn Viewport.outness(self, spot: Vec) -> F64 {
  room = (@size / 2.0 - handle_margin).max(vec(1.0, 1.0))
  ((spot - @size / 2.0) / room).max_abs_component()
}

// Shows all of `bounds`, with a margin, and never larger than life.
pub fn Viewport.frame(edit self, bounds: Bounds) {
  room = @size * 0.9 / bounds.size().max(vec(1.0, 1.0))
  scale = min(room.x, room.y).clamp(least_zoom, 1.0)
  offset = @size / 2.0 - bounds.middle() * scale
  @place = Placement { x: offset.x, y: offset.y, scale }
}

test "a wide drawing is shrunk and centered" {
  var viewport = Viewport { size: vec(1000.0, 600.0) }
  viewport.frame(Bounds { low: vec(-1000.0, 0.0), high: vec(800.0, 400.0) })
  expect viewport.to_screen(vec(-1000.0, 0.0)) == vec(50.0, 200.0)
  expect viewport.to_paper(vec(950.0, 400.0)) == vec(800.0, 400.0)
}

test "a dragged point follows the pointer, and one from far away doesn't jump" {
  viewport = Viewport { size: vec(1056.0, 656.0) }
  expect distance(viewport.drag(vec(900.0, 100.0), vec(-30.0, 40.0)), vec(870.0, 140.0)) < 1e-6

  above = vec(528.0, -29_672.0)
  expect viewport.handle_for(above) == vec(528.0, 28.0)
  expect distance(viewport.drag(above, vec(0.0, 0.0)), above) < 1e-6
  expect viewport.drag(above, vec(0.0, 10.0)).y < -2000.0
  expect distance(viewport.drag(above, vec(0.0, 150.0)), vec(528.0, 178.0)) < 1e-6
}

test "up to six handles are clear, and only a crowded one moves" (spots: [(i8, i8)]) {
  viewport = Viewport { size: vec(344.0, 480.0) }
  points = spots[..min(spots.size, 6)].map(((x, y)) => vec(F64(x), F64(y)) * 3.0 + 200.0)
  (wanted, places) = (points.map(point => viewport.handle_for(point)), viewport.handles_for(points))
  for i, place in places {
    expect 27.0 < place.x < 317.0 and 27.0 < place.y < 453.0
    expect places[..i].all(other => (place - other).max_abs_component() >= 76.0)
    crowding =
      places.count(other => (wanted[i] - other).max_abs_component() < 76.0 and other != place)
    expect place == wanted[i] or crowding > 0
  }
}

test "a handle at the edge makes way for a point that's on the screen" {
  viewport = Viewport { size: vec(1056.0, 656.0) }
  expect viewport.handles_for([vec(528.0, -9000.0), vec(518.0, 40.0)])
    == [vec(595.0, 28.0), vec(518.0, 40.0)]
}
