// Moves strokes about the paper. Corners have to stay joined and ink has to keep its shape, so
// whatever is joined to a stroke comes along with it.
import ./geometry { Shift, is_shifted_by }
import ./landmarks { remember }
import ./scene { Scene }
import ./sketch { Picture, Sketch }

// The `selected` strokes and all the others of their pieces, in the order that they were drawn.
pub fn with_joined(sketch: Sketch, selected: [Size]) -> List<Size> {
  var joints = Set<Int>()
  loop {
    strokes = List.filled_by(sketch.strokes.size, s => Size(s)).filter(s => {
      selected.has(s) or sketch.strokes[s].joints.any(it => it is some(joint) and joints.has(joint))
    })

    reached = strokes.flat_map(s => sketch.strokes[s].joints.filter_map(joint => joint))
    if reached.all(joint => joints.has(joint)) { return strokes }
    joints = Set.of(reached)
  }
}

// The scene's sketch after a move. One that would pass the edge of the paper changes nothing.
pub fn move(scene: Scene, selected: [Size], by: Shift) -> Sketch {
  var sketch = scene.sketch
  moved = with_joined(sketch, selected)
  if by == Shift {} or not sketch.has_room(moved, by) { return sketch }
  sketch.move(moved, by)
  remember(edit sketch, scene.perspective.families)
  sketch
}

pub fn shifted(take picture: Picture, strokes: [Size], by: Shift) -> Picture {
  for s in strokes { picture[s] = picture[s].map(dot => dot.shifted(by.x, by.y)) }
  picture
}

// Whether the sketches have the same strokes in the same order, wherever those have been moved.
pub fn has_same_strokes(before: Sketch, after: Sketch) -> Bool {
  if after.strokes.size != before.strokes.size { return false }
  for s, stroke in after.strokes {
    was = before.strokes[s].dots
    if not is_shifted_by(was, stroke.dots, Shift.between(was[0], stroke.dots[0])) { return false }
  }

  true
}
