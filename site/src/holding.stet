// Which pinned points a stroke is held to, and where those were when the stroke was drawn.
import ./convergence { fits, miss }
import ./geometry { Dot, Vec }
import ./grouping { best_point }
import ./perspective { Family }
import ./shapes { Line, Shape }
import ./sketch { Hold, Sketch, UnderPins, keeps_choices }

// Where a family's point was when a stroke was drawn.
pub fn drawn_toward(under_pins: UnderPins, family: Family) -> Vec {
  under_pins.hold_on(family.pin)?.drawn_toward.vec() else family.home
}

// Where a family's point has been, that a line may have been drawn toward. Its home comes first.
pub fn places_of(sketch: Sketch, family: Family) -> List<Vec> {
  [family.home, family.point]
    + family.strokes.map(s => drawn_toward(sketch.strokes[s].under_pins, family))
}

// The strokes from `first` on have just been drawn, with the points where the `families` have them.
pub fn hold_new_strokes(edit sketch: Sketch, families: [Family], first: Size) {
  claim sketch.strokes.size == old sketch.strokes.size
  claim every s, stroke in sketch.strokes {
    if s < first {
      stroke == (old sketch).strokes[s]
    } else {
      are_right_holds(stroke.under_pins.holds, (old sketch).shape(s), families)
    }
  }

  claim keeps_choices(old sketch, sketch)

  sketch.set_pins(sketch.pins, List.filled_by(sketch.strokes.size, s => {
    if s < first { return sketch.strokes[s].under_pins }
    UnderPins { holds: holds_for_new_stroke(sketch.shape(s), families) }
  }))
}

// A new line is only held to a point that it fits, and aims at as nearly as any.
spec fn are_right_holds(holds: [Hold], shape: Shape, families: [Family]) -> Bool {
  match shape {
    :line(line) => holds.size <= 1 and every hold in holds { is_best_pin(line, families, hold.pin) }
    :oval(_) => true
    :doodle => holds.is_empty()
  }
}

spec fn is_best_pin(line: Line, families: [Family], pin: Size) -> Bool {
  opaque

  any own in families {
    own.pin == pin and fits(line, own.point) and every other in families {
      not (fits(line, other.point) and miss(line, other.point) < miss(line, own.point))
    }
  }
}

fn holds_for_new_stroke(shape: Shape, families: [Family]) -> List<Hold> {
  claim are_right_holds(result, shape, families)

  match shape {
    :line(line) => if hold_for_new_line(line, families) is some(hold) { [hold] } else { [] }
    :oval(_) => families.filter_map(family => hold_at(family, family.point))
    :doodle => []
  }
}

// A new line was drawn toward a point as that is now.
fn hold_for_new_line(line: Line, families: [Family]) -> Hold? {
  claim if result is some(hold) { is_best_pin(line, families, hold.pin) }

  points = families.map(family => family.point)
  best = try best_point(line, points)
  hold_at(families[best], points[best])
}

// An old one may have been drawn before any of the drags, or after them.
pub fn hold_for_old_line(line: Line, sketch: Sketch, families: [Family]) -> Hold? {
  places = families.flat_map(
    family => places_of(sketch, family).map(place => (place, hold_at(family, place)))
  )
  places[try best_point(line, places.map(it => it.0))].1
}

// There's none unless the family's point is pinned.
pub fn hold_at(family: Family, drawn_toward: Vec) -> Hold? {
  Hold { pin: try family.pin, drawn_toward: Dot.at(drawn_toward) }
}
