// Dragging vanishing points. The first drag pins every point, and holds each stroke to the
// one that it has. Otherwise the strokes, which don't change, would just vote the point back.
import ./geometry { Dot, Vec }
import ./holding { drawn_toward }
import ./landmarks { remember_moves }
import ./scene { Scene }
import ./sketch { Hold, Pin, Sketch, Stroke, keeps_choices }

// The scene's sketch after one of its families' points is dragged. Each family then has a pin of
// the same number.
pub fn drag_point(scene: Scene, dragged: Size, to: Vec) -> Sketch {
  // Each stroke keeps its ink and its joints, and is held to the point that it had, or to none.
  // Those that were given up are marked, or they could make a point of their own.
  claim result.strokes.size == scene.sketch.strokes.size
  claim every s, stroke in result.strokes {
    stroke == Stroke {
      ..scene.sketch.strokes[s],
      hold: stroke.hold,
      is_given_up: scene.perspective.given_up.has(s),
      moved_from: stroke.moved_from,
      drawn_under: stroke.drawn_under,
    } and stroke.hold?.pin == scene.perspective.family_of(s)
  }

  var sketch = scene.sketch
  (perspective, families) = (scene.perspective, scene.perspective.families)
  pins = List.filled_by(families.size, i => Pin {
    home: Dot.at(families[i].home),
    at: Dot.at(if i == dragged { to } else { families[i].point }),
    bearing: families[i].bearing,
    landmark: families[i].landmark,
  })

  holds = List.filled_by(sketch.strokes.size, s => {
    pin = try perspective.family_of(s)
    some(Hold { pin, drawn_toward: Dot.at(drawn_toward(sketch, families[pin], s)) })
  })

  // The pins have new numbers, and any that had gone are forgotten.
  drawn_under = sketch.strokes.map(stroke => stroke.drawn_under.filter_map(hold => {
    some(Hold { ..hold, pin: try families.find_where(family => family.pin == hold.pin) })
  }))

  sketch.set_pins(pins, holds, given_up: perspective.given_up)
  sketch.set_drawn_under(drawn_under)

  // Moves that were made under pins which have since gone mustn't begin to count again.
  if not perspective.is_pinned() { sketch.forget_moves() }
  sketch
}

pub fn reset_points(scene: Scene) -> Sketch {
  claim if scene.perspective.is_pinned() { result.pins.is_empty() } else { result == scene.sketch }
  claim keeps_choices(scene.sketch, result)

  var sketch = scene.sketch
  if not scene.perspective.is_pinned() { return sketch }
  remember_moves(edit sketch, scene.perspective.families)
  sketch.set_pins([], List.filled(sketch.strokes.size, none))
  sketch.set_drawn_under(List.filled(sketch.strokes.size, []))
  sketch.forget_moves()
  sketch
}
