// The choices by which a person overrules the page's guesses. Each gives the scene's sketch, with
// that choice made for the `selected` strokes.
import ./leaning { hold_for }
import ./scene { Scene }
import ./sketch { Sketch }

pub fn keep_as_drawn(scene: Scene, selected: [Size]) -> Sketch {
  var sketch = scene.sketch
  for s in selected { sketch.choose(s, some(:keep), none) }
  sketch
}

// While points are pinned, the page doesn't look for their lines again, so this does.
pub fn let_page_decide(scene: Scene, selected: [Size]) -> Sketch {
  var sketch = scene.sketch
  for s in selected {
    if sketch.strokes[s].choice is none { continue }
    hold = match sketch.drawn_shape(s) {
      :line(line) => hold_for(line, scene.sketch, scene.perspective)
      else => none
    }

    sketch.choose(s, none, hold)
  }

  sketch
}
