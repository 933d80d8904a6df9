// Moves strokes about the paper. Corners have to stay joined and ink has to keep its shape, so
// whatever is joined to a stroke comes along with it.
import ./geometry { Shift }
import ./landmarks { remember }
import ./scene { Scene }
import ./sketch { Sketch }

// The `selected` strokes and all the others of their pieces, in the order that they were drawn.
pub fn with_joined(sketch: Sketch, selected: [Size]) -> List<Size> {
  var joints = Set<Int>()
  loop {
    strokes = List.filled_by(sketch.strokes.size, s => Size(s)).filter(s => {
      selected.has(s) or sketch.strokes[s].joints.any(it => it is some(joint) and joints.has(joint))
    })

    reached = strokes.flat_map(s => sketch.strokes[s].joints.filter_map(joint => joint))
    if reached.all(joint => joints.has(joint)) { return strokes }
    joints = Set.of(reached)
  }
}

// The scene's sketch after a move. One that would pass the edge of the paper changes nothing.
pub fn move(scene: Scene, selected: [Size], by: Shift) -> Sketch {
  var sketch = scene.sketch
  moved = with_joined(sketch, selected)
  if by == Shift {} or not sketch.has_room(moved, by) { return sketch }
  sketch.move(moved, by)
  remember(edit sketch, scene.perspective.families)
  sketch
}
