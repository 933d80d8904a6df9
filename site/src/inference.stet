// Works out the perspective that a sketch was aiming for.
import ./bearing { Bearing }
import ./convergence { fits }
import ./geometry { Vec }
import ./grouping { best_point, find_points, most_points }
import ./horizon { tidy }
import ./perspective { Family, Perspective }
import ./shapes { Shape }
import ./sketch { Pin, Sketch }

// Each of the family's strokes is a straight line. Unless the family has been pinned by hand, it's
// one that fits the family's point.
pub spec fn is_earned(family: Family, shapes: [Shape]) -> Bool {
  every s in family.strokes {
    s < shapes.size
      and shapes[s] is :line(line)
      and (family.pin is not none or fits(line, family.point))
  }
}

// A family is only pinned if the sketch has that pin, and holds each of its strokes to it.
pub spec fn is_held(family: Family, sketch: Sketch) -> Bool {
  pin = family.pin else return true
  pin < sketch.pins.size and every s in family.strokes { sketch.strokes.get(s)?.hold?.pin == pin }
}

// While a point is pinned, the lines that were given up at the drag still are.
pub spec fn stay_given_up(perspective: Perspective, sketch: Sketch) -> Bool {
  every s, stroke in sketch.strokes {
    if stroke.is_given_up and perspective.is_pinned() { perspective.given_up.has(s) }
  }
}

pub spec fn is_of(perspective: Perspective, sketch: Sketch, shapes: [Shape]) -> Bool {
  stay_given_up(perspective, sketch) and every family in perspective.families {
    is_earned(family, shapes) and is_held(family, sketch)
  }
}

// `shapes` has the shape of each of the sketch's strokes, and `follows` says which are followers.
pub fn infer(sketch: Sketch, shapes: [Shape], follows: [Bool]) -> Perspective {
  claim is_of(result, sketch, shapes)

  var perspective = Perspective()
  for pin in 0..sketch.pins.size { perspective.admit(pinned_family(sketch, shapes, pin)) }
  if perspective.is_pinned() {
    perspective =
      perspective.without(strokes_where(sketch.strokes.size, s => sketch.strokes[s].is_given_up))
  }

  find_more(perspective, sketch, shapes, follows)
}

// The lines that are given up have still had their say in where the points are. If a point goes
// with them, its other lines may make a new one.
pub fn give_up(
  perspective: Perspective,
  lines: [Size],
  sketch: Sketch,
  shapes: [Shape],
  follows: [Bool],
) -> Perspective {
  proved require is_of(perspective, sketch, shapes)

  claim is_of(result, sketch, shapes)

  if lines.is_empty() { return perspective }
  find_more(perspective.without(lines), sketch, shapes, follows)
}

// Adds the points that the free lines make.
fn find_more(
  take perspective: Perspective,
  sketch: Sketch,
  shapes: [Shape],
  follows: [Bool],
) -> Perspective {
  proved require is_of(perspective, sketch, shapes)

  claim is_of(result, sketch, shapes)

  // A follower may take a point that the others have found, but it doesn't move that point.
  // Lines that are left over get another try, as they would once these points were pinned.
  for _ in 0..most_points {
    invariant is_of(perspective, sketch, shapes)

    known = perspective.families.size
    for family in find_families(perspective, shapes, follows.map(it => not it)) {
      perspective.admit(family)
    }

    if perspective.families.size == known { break }
  }

  // One that takes none may complete a new point, with the strokes that were there before it.
  for s, is_follower in follows {
    if perspective.families.size >= most_points { break }
    if not is_follower or shapes[s] is not :line(_) or not perspective.is_free(s) { continue }

    for family in find_families(perspective, shapes, List.filled_by(shapes.size, it => it <= s)) {
      if family.strokes.has(s) { perspective.admit(family) }
    }
  }

  perspective
}

// Families for the lines that are free. Only those that `have_say` place the points.
fn find_families(known: Perspective, shapes: [Shape], have_say: [Bool]) -> List<Family> {
  claim every family in result { is_earned(family, shapes) and family.pin is none }

  free = strokes_where(shapes.size, s => known.is_free(s))
  lines = free.filter(s => have_say[s]).filter_map(s => shapes[s].as_line())
  points = tidy(lines, find_points(lines, known.families.size))
  List.filled_by(points.size, point => found_family(shapes, free, points, point))
}

fn pinned_family(sketch: Sketch, shapes: [Shape], pin: Size) -> Family {
  claim is_earned(result, shapes) and is_held(result, sketch)

  Pin { home, at, bearing } = sketch.pins[pin]
  strokes =
    strokes_where(shapes.size, s => shapes[s] is :line(_) and sketch.strokes[s].hold?.pin == pin)
  Family { point: at.vec(), home: home.vec(), bearing, strokes, pin }
}

// The `free` strokes that fit this one of the points best.
fn found_family(shapes: [Shape], free: [Size], points: [Vec], point: Size) -> Family {
  claim is_earned(result, shapes) and result.pin is none

  strokes = strokes_where(
    shapes.size,
    s => free.has(s) and shapes[s] is :line(line) and best_point(line, points) == point,
  )
  bearing = Bearing.of(strokes.filter_map(s => shapes[s].as_line()), points[point])
  Family { point: points[point], home: points[point], bearing, strokes }
}

fn strokes_where(count: Size, is_wanted: fn(Size) -> Bool) -> List<Size> {
  claim every stroke in result { stroke < count and is_wanted(stroke) }
  claim every stroke in 0..count { not is_wanted(stroke) or result.has(stroke) }

  var strokes = List<Size>()
  for stroke in 0..count {
    if is_wanted(stroke) { strokes.push(stroke) }
  }

  strokes
}
