// Which pinned point a stroke is held to, and where that point was when the stroke was drawn.
import ./convergence { fits, miss }
import ./geometry { Dot, Vec }
import ./grouping { best_point }
import ./perspective { Family, Perspective }
import ./shapes { Line, shape_of }
import ./sketch { Hold, Sketch, Stroke, keeps_choices }

// Where a family's point was when one of its strokes was drawn.
pub fn drawn_toward(sketch: Sketch, family: Family, stroke: Size) -> Vec {
  if family.pin is some(pin) and sketch.strokes[stroke].hold is some(hold) and hold.pin == pin {
    return hold.drawn_toward.vec()
  }

  family.home
}

// Holds each line from `first` on to the point that it aims at, if that one is pinned, and each
// oval to all that are.
pub fn hold_new_strokes(edit sketch: Sketch, perspective: Perspective, first: Size) {
  // Only a line is held, and only to a point that it fits and aims at as nearly as any.
  claim sketch.strokes.size == old sketch.strokes.size
  claim every s, stroke in sketch.strokes {
    stroke.hold == (old sketch).strokes[s].hold
      or (s >= first and is_rightly_held(stroke, perspective))
  }

  claim keeps_choices(old sketch, sketch)

  families = perspective.families
  pinned = families.filter_map(it => some(Hold { pin: try it.pin, drawn_toward: Dot.at(it.point) }))
  sketch.set_drawn_under(List.filled_by(sketch.strokes.size, s => {
    if s >= first and sketch.shape(s) is :oval(_) { pinned } else { sketch.strokes[s].drawn_under }
  }))

  for s in first..sketch.strokes.size {
    invariant every t, stroke in sketch.strokes {
      stroke.hold == (old sketch).strokes[t].hold
        or (t >= first and is_rightly_held(stroke, perspective))
    }

    line = sketch.shape(s).as_line() else continue
    if best_hold(line, families) is some(hold) { sketch.hold(s, hold) }
  }
}

fn best_hold(line: Line, families: [Family]) -> Hold? {
  claim if result is some(hold) { is_best_pin(line, families, hold.pin) }

  points = families.map(family => family.point)
  best = try best_point(line, points)
  prove every i, other in families { identical(points[i], other.point) }
  Hold { pin: try families[best].pin, drawn_toward: Dot.at(points[best]) }
}

spec fn is_rightly_held(stroke: Stroke, perspective: Perspective) -> Bool {
  shape_of(stroke.dots) is :line(line)
    and stroke.hold is some(hold)
    and is_best_pin(line, perspective.families, hold.pin)
}

spec fn is_best_pin(line: Line, families: [Family], pin: Size) -> Bool {
  opaque

  any own in families {
    own.pin == pin and fits(line, own.point) and every other in families {
      not (fits(line, other.point) and miss(line, other.point) < miss(line, own.point))
    }
  }
}

// Where a family's point has been, that a line may have been drawn toward. Its home comes first.
pub fn places_of(sketch: Sketch, family: Family) -> List<Vec> {
  [family.home, family.point] + family.strokes.map(s => drawn_toward(sketch, family, s))
}

// The hold for a line that may have been drawn before any of the drags, or after them.
pub fn hold_for(line: Line, sketch: Sketch, families: [Family]) -> Hold? {
  var places = List<Vec>(), pins = List<Size?>()
  for family in families {
    for place in places_of(sketch, family) {
      places.push(place)
      pins.push(family.pin)
    }
  }

  best = try best_point(line, places)
  Hold { pin: try pins[best], drawn_toward: Dot.at(places[best]) }
}
