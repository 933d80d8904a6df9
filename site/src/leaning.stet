// Dragging vanishing points. The first drag pins every point, and holds each stroke to the
// one that it has. Otherwise the strokes, which don't change, would just vote the point back.
import ./geometry { Dot, Vec }
import ./holding { drawn_toward }
import ./landmarks { remember_moves }
import ./scene { Scene }
import ./sketch { Hold, Pin, Sketch, Stroke, UnderPins, keeps_choices }

// The scene's sketch after one of its families' points is dragged. Each family then has a pin of
// the same number.
pub fn drag_point(scene: Scene, dragged: Size, to: Vec) -> Sketch {
  // Each stroke keeps its ink and its joints. Those that were given up are marked, or they could
  // make a point of their own.
  claim result.strokes.size == scene.sketch.strokes.size
  claim every s, stroke in result.strokes {
    stroke == Stroke { ..scene.sketch.strokes[s], under_pins: stroke.under_pins }
      and stroke.under_pins.is_given_up == scene.perspective.given_up.has(s)
      and holds_its_point(scene, s, stroke.under_pins.holds)
  }

  families = scene.perspective.families
  pins = List.filled_by(families.size, i => Pin {
    home: Dot.at(families[i].home),
    at: Dot.at(if i == dragged { to } else { families[i].point }),
    bearing: families[i].bearing,
    landmark: families[i].landmark,
  })

  // Moves that were made under pins which have since gone mustn't begin to count again.
  var sketch = scene.sketch
  if not scene.perspective.is_pinned() { sketch.forget_moves() }
  sketch.set_pins(pins, List.filled_by(sketch.strokes.size, s => UnderPins {
    holds: holds_after_drag(scene, s),
    is_given_up: scene.perspective.given_up.has(s),
    moved_from: sketch.strokes[s].under_pins.moved_from,
  }))

  sketch
}

// A line is held to just the point that it had, or to none.
spec fn holds_its_point(scene: Scene, stroke: Size, holds: [Hold]) -> Bool {
  match scene.perspective.family_of(stroke) {
    some(family) => holds.size == 1 and holds[0].pin == family
    none => holds.is_empty() or scene.drawn_shape(stroke) is :oval(_)
  }
}

fn holds_after_drag(scene: Scene, s: Size) -> List<Hold> {
  claim holds_its_point(scene, s, result)

  (stroke, families) = (scene.sketch.strokes[s], scene.perspective.families)
  if scene.perspective.family_of(s) is some(pin) {
    return [Hold { pin, drawn_toward: Dot.at(drawn_toward(stroke.under_pins, families[pin])) }]
  }

  // An oval keeps its holds, by the pins' new numbers. Any on a pin that had gone are forgotten.
  holds = stroke.under_pins.holds.filter_map(hold => {
    some(Hold { ..hold, pin: try families.find_where(family => family.pin == hold.pin) })
  })

  if holds.is_empty() or scene.drawn_shape(s) is :oval(_) { holds } else { [] }
}

pub fn reset_points(scene: Scene) -> Sketch {
  claim if scene.perspective.is_pinned() { result.pins.is_empty() } else { result == scene.sketch }
  claim keeps_choices(scene.sketch, result)

  var sketch = scene.sketch
  if not scene.perspective.is_pinned() { return sketch }
  remember_moves(edit sketch, scene.perspective.families)
  sketch.set_pins([], List.filled(sketch.strokes.size, UnderPins {}))
  sketch
}
