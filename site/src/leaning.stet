// Moving vanishing points by hand. The first move pins every point, and holds each stroke to the
// one that it has. Otherwise the strokes, which don't change, would just vote the point back.
import ./convergence { fits, miss }
import ./geometry { Dot, Vec }
import ./grouping { best_point }
import ./perspective { Family, Perspective }
import ./shapes { Line, shape_of }
import ./sketch { Hold, Pin, Sketch, Stroke }

// `perspective` has to be the sketch's own. Afterward its families have pins of the same numbers.
pub fn move_point(edit sketch: Sketch, perspective: Perspective, moved: Size, to: Vec) {
  // Each stroke keeps its ink and its joints, and is held to the point that it had, or to none.
  // Those that were given up are marked, or they could make a point of their own.
  claim sketch.strokes.size == old sketch.strokes.size
  claim every s, stroke in sketch.strokes {
    stroke == Stroke {
      ..(old sketch).strokes[s],
      hold: stroke.hold,
      is_given_up: perspective.given_up.has(s),
      moved_from: stroke.moved_from,
      drawn_under: stroke.drawn_under,
    } and stroke.hold?.pin == perspective.family_of(s)
  }

  families = perspective.families
  pins = List.filled_by(families.size, i => Pin {
    home: Dot.at(families[i].home),
    at: Dot.at(if i == moved { to } else { families[i].point }),
    bearing: families[i].bearing,
    landmark: families[i].landmark,
  })

  holds = List.filled_by(sketch.strokes.size, s => {
    pin = try perspective.family_of(s)
    some(Hold { pin, drawn_toward: Dot.at(drawn_toward(sketch, families[pin], s)) })
  })

  // The pins have new numbers, and any that had gone are forgotten.
  drawn_under = sketch.strokes.map(stroke => stroke.drawn_under.filter_map(hold => {
    some(Hold { ..hold, pin: try families.find_where(family => family.pin == hold.pin) })
  }))

  sketch.set_pins(pins, holds, given_up: perspective.given_up)
  sketch.set_drawn_under(drawn_under)

  // Moves that were made under pins which have since gone mustn't begin to count again.
  if not perspective.is_pinned() { sketch.forget_moves() }
}

// Where a family's point was when one of its strokes was drawn.
pub fn drawn_toward(sketch: Sketch, family: Family, stroke: Size) -> Vec {
  if family.pin is some(pin) and sketch.strokes[stroke].hold is some(hold) and hold.pin == pin {
    return hold.drawn_toward.vec()
  }

  family.home
}

// Holds each line from `first` on to the point that it aims at, if that one is pinned, and each
// oval to all that are.
pub fn hold_new_strokes(edit sketch: Sketch, perspective: Perspective, first: Size) {
  // Only a line is held, and only to a point that it fits and aims at as nearly as any.
  claim sketch.strokes.size == old sketch.strokes.size
  claim every s, stroke in sketch.strokes {
    stroke.hold == (old sketch).strokes[s].hold
      or (s >= first and is_rightly_held(stroke, perspective))
  }

  claim keeps_choices(old sketch, sketch)

  families = perspective.families
  pinned = families.filter_map(it => some(Hold { pin: try it.pin, drawn_toward: Dot.at(it.point) }))
  sketch.set_drawn_under(List.filled_by(sketch.strokes.size, s => {
    if s >= first and sketch.shape(s) is :oval(_) { pinned } else { sketch.strokes[s].drawn_under }
  }))

  for s in first..sketch.strokes.size {
    invariant every t, stroke in sketch.strokes {
      stroke.hold == (old sketch).strokes[t].hold
        or (t >= first and is_rightly_held(stroke, perspective))
    }

    line = sketch.shape(s).as_line() else continue
    if best_hold(line, families) is some(hold) { sketch.hold(s, hold) }
  }
}

fn best_hold(line: Line, families: [Family]) -> Hold? {
  claim if result is some(hold) { is_best_pin(line, families, hold.pin) }

  points = families.map(family => family.point)
  best = try best_point(line, points)
  prove every i, other in families { identical(points[i], other.point) }
  Hold { pin: try families[best].pin, drawn_toward: Dot.at(points[best]) }
}

spec fn is_rightly_held(stroke: Stroke, perspective: Perspective) -> Bool {
  shape_of(stroke.dots) is :line(line)
    and stroke.hold is some(hold)
    and is_best_pin(line, perspective.families, hold.pin)
}

spec fn is_best_pin(line: Line, families: [Family], pin: Size) -> Bool {
  opaque

  any own in families {
    own.pin == pin and fits(line, own.point) and every other in families {
      not (fits(line, other.point) and miss(line, other.point) < miss(line, own.point))
    }
  }
}

// Where a family's point has been, that a line may have been drawn toward. Its home comes first.
pub fn places_of(sketch: Sketch, family: Family) -> List<Vec> {
  [family.home, family.point] + family.strokes.map(s => drawn_toward(sketch, family, s))
}

// The hold for a line that may have been drawn before any of the drags, or after them.
pub fn hold_for(line: Line, sketch: Sketch, families: [Family]) -> Hold? {
  var places = List<Vec>(), pins = List<Size?>()
  for family in families {
    for place in places_of(sketch, family) {
      places.push(place)
      pins.push(family.pin)
    }
  }

  best = try best_point(line, places)
  Hold { pin: try pins[best], drawn_toward: Dot.at(places[best]) }
}

spec fn keeps_choices(before: Sketch, after: Sketch) -> Bool {
  after.strokes.size == before.strokes.size
    and every s, stroke in after.strokes { stroke.choice == before.strokes[s].choice }
}

pub fn release(edit sketch: Sketch) {
  claim sketch.pins.is_empty() and keeps_choices(old sketch, sketch)

  sketch.set_pins([], List.filled(sketch.strokes.size, none))
  sketch.set_drawn_under(List.filled(sketch.strokes.size, []))
  sketch.forget_moves()
}
