// The changes that the pencil and the eraser make. Like a drag, a choice or a move, each gives the
// scene's sketch with that change made.
import ./geometry { Vec }
import ./holding { hold_new_strokes }
import ./landmarks { remember }
import ./pen
import ./scene { Scene }
import ./sides
import ./sketch { Picture, Sketch }

// The trace's strokes are joined to whatever is within `reach` in `shown`, which gets them too.
pub fn add_trace(scene: Scene, edit shown: Picture, trace: [Vec], reach: F64) -> Sketch {
  var sketch = scene.sketch
  for side in sides.cut(trace) { pen.commit(edit sketch, edit shown, side, within: reach) }
  hold_new_strokes(edit sketch, scene.perspective.families, scene.sketch.strokes.size)
  remember(edit sketch, scene.perspective.families)
  sketch
}

pub fn erase(scene: Scene, strokes: [Size]) -> Sketch {
  var sketch = scene.sketch
  remember(edit sketch, scene.perspective.families)
  for stroke in reverse strokes.sorted() { sketch.erase(stroke) }
  sketch
}
