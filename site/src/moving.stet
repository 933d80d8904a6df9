// Moves strokes about the paper. Corners have to stay joined and ink has to keep its shape, so
// whatever is joined to a stroke comes along with it.
import ./geometry { Shift, is_shifted_by }
import ./landmarks { remember_moves }
import ./scene { Scene }
import ./sketch { Picture, Sketch }

// The `selected` strokes and all the others of their pieces, in the order that they were drawn.
pub fn with_joined(sketch: Sketch, selected: [Size]) -> List<Size> {
  var joints = Set<Int>()
  loop {
    strokes = List.filled_by(sketch.strokes.size, s => Size(s)).filter(s => {
      selected.has(s) or sketch.strokes[s].joints.any(it => it is some(joint) and joints.has(joint))
    })

    reached = strokes.flat_map(s => sketch.strokes[s].joints.filter_map(joint => joint))
    if reached.all(joint => joints.has(joint)) { return strokes }
    joints = Set.of(reached)
  }
}

// The scene's sketch after a move. One that would pass the edge of the paper changes nothing.
pub fn move(scene: Scene, selected: [Size], by: Shift) -> Sketch {
  var sketch = scene.sketch
  moved = with_joined(sketch, selected)
  if by == Shift {} or not sketch.has_room(moved, by) { return sketch }
  if scene.perspective.is_pinned() {
    sketch.move(moved, by)
    return keeping_points(scene, sketch)
  }

  // Any earlier moves were made under pins that have since gone, and no longer count.
  sketch.forget_moves()
  sketch.move(moved, by)
  remember_moves(edit sketch, scene.perspective.families)
  sketch
}

// A pinned point holds its lines. One that was found since the drag keeps them because they're
// judged where they were. A line with no point starts afresh, unless that would cost another its.
fn keeping_points(before: Scene, take sketch: Sketch) -> Sketch {
  families = before.perspective.families
  var afresh = copy sketch
  afresh.forget_moves(spared: families.flat_map(family => family.strokes))
  if afresh == sketch or families.all(family => family.pin is not none) { return afresh }

  after = Scene.of(afresh).perspective.families
  are_kept = families.all(was => after.any(now => was.strokes.all(s => now.strokes.has(s))))
  if are_kept { afresh } else { sketch }
}

pub fn shifted(take picture: Picture, strokes: [Size], by: Shift) -> Picture {
  for s in strokes { picture[s] = picture[s].map(dot => dot.shifted(by.x, by.y)) }
  picture
}

// Whether the sketches have the same strokes in the same order, wherever those have been moved.
pub fn has_same_strokes(before: Sketch, after: Sketch) -> Bool {
  if after.strokes.size != before.strokes.size { return false }
  for s, stroke in after.strokes {
    was = before.strokes[s].dots
    if not is_shifted_by(was, stroke.dots, Shift.between(was[0], stroke.dots[0])) { return false }
  }

  true
}
