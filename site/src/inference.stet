// Works out the perspective that a sketch was aiming for.
import ./bearing { Bearing }
import ./convergence { fits }
import ./geometry { Vec }
import ./grouping { best_point, find_points }
import ./horizon { tidy }
import ./landmarks { recognize_points }
import ./perspective { Family, Perspective, most_points }
import ./shapes { Shape }
import ./sketch { Pin, Sketch }

// Each of the family's strokes is a straight line. One that has been given to a point was given to
// this one. Any other fits the family's point, unless that has been pinned by hand.
pub spec fn is_earned(family: Family, sketch: Sketch, shapes: [Shape]) -> Bool {
  every s in family.strokes {
    s < shapes.size
      and shapes[s] is :line(line)
      and if sketch.given_to(s) is some(landmark) {
        family.landmark == landmark
      } else {
        family.pin is not none or fits(line, family.point)
      }
  }
}

// A family is only pinned if the sketch has that pin, and holds each of its strokes to it.
pub spec fn is_held(family: Family, sketch: Sketch) -> Bool {
  pin = family.pin else return true
  pin < sketch.pins.size and every s in family.strokes {
    s < sketch.strokes.size and sketch.strokes[s].under_pins.hold_on(pin) is not none
  }
}

// While a point is pinned, the lines that were given up at the drag still are.
pub spec fn stay_given_up(perspective: Perspective, sketch: Sketch) -> Bool {
  every s, stroke in sketch.strokes {
    if stroke.under_pins.is_given_up and perspective.is_pinned() { perspective.given_up.has(s) }
  }
}

pub spec fn is_of(perspective: Perspective, sketch: Sketch, shapes: [Shape]) -> Bool {
  stay_given_up(perspective, sketch) and every family in perspective.families {
    is_earned(family, sketch, shapes) and is_held(family, sketch)
  }
}

// Finding more points takes no pin away.
pub spec fn grows_from(
  found: Perspective,
  known: Perspective,
  sketch: Sketch,
  shapes: [Shape],
) -> Bool {
  is_of(found, sketch, shapes) and (found.is_pinned() or not known.is_pinned())
}

// The pinned points that still have enough lines. `shapes` has the shape of each stroke.
pub fn find_pinned(sketch: Sketch, shapes: [Shape]) -> Perspective {
  claim is_of(result, sketch, shapes)

  var perspective = Perspective()
  for pin in 0..sketch.pins.size {
    invariant every family in perspective.families {
      is_earned(family, sketch, shapes) and is_held(family, sketch)
    }

    perspective.admit(pinned_family(sketch, shapes, pin))
  }

  if not perspective.is_pinned() { return perspective }
  perspective.without(sketch.strokes_where(s => sketch.strokes[s].under_pins.is_given_up))
}

// The lines that are given up have still had their say in where the points are. If a point goes
// with them, its other lines may make a new one.
pub fn give_up(
  perspective: Perspective,
  lines: [Size],
  sketch: Sketch,
  shapes: [Shape],
  is_silent: [Bool],
) -> Perspective {
  proved require is_of(perspective, sketch, shapes)

  claim is_of(result, sketch, shapes)

  if lines.is_empty() { return perspective }
  infer(perspective.without(lines), sketch, shapes, is_silent)
}

// Adds the points that the free lines make. A line that `is_silent` has no say in where the others'
// points are. A landmark that isn't found is carried: it stays where it last was, and has first
// call on the lines that it had.
pub fn infer(
  perspective: Perspective,
  sketch: Sketch,
  shapes: [Shape],
  is_silent: [Bool],
) -> Perspective {
  proved require is_of(perspective, sketch, shapes)

  claim grows_from(result, perspective, sketch, shapes)

  missing = sketch.landmarks_in_use().filter(it => not perspective.has_landmark(it))
  var sought = missing.filter(it => landmarks.can_be_found(sketch, it)), misplaced = List<Size>()
  loop {
    carried = missing.filter(it => not sought.has(it))
    var found = copy perspective
    for landmark in carried {
      invariant is_of(found, sketch, shapes) and has_all(found, perspective)

      called = sketch.strokes_where(s => sketch.votes_for(s, landmark) and not misplaced.has(s))
      found.admit(carried_family(sketch, shapes, landmark, called))
    }

    found = search(found, sketch, shapes, is_silent, sought)
    if not sought.all(it => found.has_landmark(it)) {
      sought.retain(it => found.has_landmark(it))
      continue
    }

    more =
      landmarks.find_misplaced(sketch, shapes, found.families).filter(s => not misplaced.has(s))
    misplaced += more
    if not more.is_empty() { continue }

    // The carried points take any lines that are left over, and are listed last.
    for landmark in carried {
      invariant is_of(found, sketch, shapes) and has_all(found, perspective)

      found.withdraw(landmark)
      found.admit(carried_family(sketch, shapes, landmark, sketch.strokes_where(_ => true)))
    }

    return found
  }
}

spec fn has_all(found: Perspective, known: Perspective) -> Bool {
  every family in known.families { found.families.any(it => identical(it, family)) }
}

// Adds the points that the free lines show by themselves. Some may be the `sought` landmarks.
fn search(
  take perspective: Perspective,
  sketch: Sketch,
  shapes: [Shape],
  is_silent: [Bool],
  sought: [Size],
) -> Perspective {
  proved require is_of(perspective, sketch, shapes)

  claim is_of(result, sketch, shapes) and has_all(result, old perspective)

  // A silent line may take a point that the others have found, but it doesn't move that point.
  // Lines that are left over get another try, as they would once these points were pinned.
  for _ in 0..most_points {
    known = perspective.families.size
    for family in find_families(perspective, sketch, shapes, is_silent.map(it => not it), sought) {
      perspective.admit(family)
    }

    if perspective.families.size == known { break }
  }

  // One that takes none may complete a new point, with the strokes that were there before it.
  for s in 0..is_silent.size {
    invariant is_of(perspective, sketch, shapes)

    if perspective.families.size >= most_points { break }
    if not is_silent[s] or shapes[s] is not :line(_) or not perspective.is_free(s) { continue }

    have_say = List.filled_by(shapes.size, it => it <= s)
    for family in find_families(perspective, sketch, shapes, have_say, sought) {
      if family.strokes.has(s) { perspective.admit(family) }
    }
  }

  perspective
}

// Families for the lines that are free. Only those that `have_say` place the points, and a given
// line only does if it fitted its own point best.
fn find_families(
  known: Perspective,
  sketch: Sketch,
  shapes: [Shape],
  have_say: [Bool],
  sought: [Size],
) -> List<Family> {
  claim every family in result { is_earned(family, sketch, shapes) and family.pin is none }

  unfound = sought.filter(it => not known.has_landmark(it))
  free = sketch.strokes_where(s => known.is_free(s))
  voters = free.filter(s => {
    landmark = sketch.given_to(s) else return have_say[s]
    have_say[s] and unfound.has(landmark) and sketch.votes_for(s, landmark)
  })

  lines = voters.filter_map(s => shapes[s].as_line())
  unusual = known.families.count(family => landmarks.origin_of(sketch, family) != :usual)
  points = tidy(lines, find_points(lines, known: known.families.size, unusual: unusual))
  numbers = recognize_points(sketch, shapes, voters, points, unfound)
  List.filled_by(points.size, i => found_family(sketch, shapes, free, points, i, numbers[i]))
}

fn pinned_family(sketch: Sketch, shapes: [Shape], pin: Size) -> Family {
  claim is_earned(result, sketch, shapes) and is_held(result, sketch)

  Pin { home, at, bearing, landmark } = sketch.pins[pin]
  strokes = sketch.strokes_where(s => {
    shapes[s] is :line(_)
      and sketch.strokes[s].under_pins.hold_on(pin) is not none
      and (sketch.given_to(s) is none or sketch.given_to(s) == landmark)
  })

  Family { point: at.vec(), home: home.vec(), bearing, strokes, pin, landmark }
}

// The `free` strokes that were given to this one of the points, or that fit it best.
fn found_family(
  sketch: Sketch,
  shapes: [Shape],
  free: [Size],
  points: [Vec],
  point: Size,
  landmark: Size?,
) -> Family {
  claim is_earned(result, sketch, shapes) and result.pin is none

  strokes = sketch.strokes_where(s => {
    free.has(s)
      and shapes[s] is :line(line)
      and if sketch.given_to(s) is some(own) {
        landmark == own
      } else {
        best_point(line, points) == point
      }
  })

  // A line that doesn't fit says nothing of which way the others run.
  lines = strokes.filter_map(s => shapes[s].as_line()).filter(line => fits(line, points[point]))
  bearing = Bearing.of(lines, points[point])
  Family { point: points[point], home: points[point], bearing, strokes, landmark }
}

// The lines that were given to a landmark, and those that are `called` and fit it where it last
// was.
fn carried_family(sketch: Sketch, shapes: [Shape], landmark: Size, called: [Size]) -> Family {
  require shapes.size == sketch.strokes.size

  claim is_earned(result, sketch, shapes) and result.pin is none

  (point, bearing) =
    (landmarks.place_of(sketch, shapes, landmark), sketch.landmarks[landmark].bearing)
  strokes = sketch.strokes_where(s => {
    shapes[s] is :line(line)
      and if sketch.given_to(s) is some(own) {
        landmark == own
      } else {
        fits(line, point) and called.has(s)
      }
  })

  Family { point, home: point, bearing, strokes, landmark }
}
