// Each change that the page can make to a sketch, by the function that the page calls.
import ./choosing { give, keep_as_drawn, let_page_decide, make_point }
import ./drawing { add_trace, erase }
import ./geometry { Dot, Shift, Vec }
import ./helpers { Ends, ruled_between, sketch_of }
import ./leaning { drag_point, reset_points }
import ./legend
import ./moving
import ./pen
import ./scene { Scene, Wobble }
import ./sketch { Sketch }

pub fn drawing_of(strokes: [Ends]) -> Sketch { sketch_of(strokes.map(ruled_between)) }

pub fn kept(sketch: Sketch, selected: [Size]) -> Sketch {
  keep_as_drawn(Scene.of(sketch), selected)
}

pub fn forgotten(sketch: Sketch, selected: [Size]) -> Sketch {
  let_page_decide(Scene.of(sketch), selected)
}

pub fn family_named(scene: Scene, name: Str) -> Size {
  legend.entries(scene.perspective).find_where(it => it.name == name) else panic("no such point")
}

pub fn dragged(sketch: Sketch, name: Str, to: Vec) -> Sketch {
  scene = Scene.of(sketch)
  drag_point(scene, family_named(scene, name), to)
}

pub fn reset(sketch: Sketch) -> Sketch { reset_points(Scene.of(sketch)) }

pub fn erased(sketch: Sketch, strokes: [Size]) -> Sketch { erase(Scene.of(sketch), strokes) }

pub fn given(sketch: Sketch, selected: [Size], name: Str) -> Sketch {
  scene = Scene.of(sketch)
  give(scene, selected, family_named(scene, name))
}

pub fn with_new_point(sketch: Sketch, selected: [Size]) -> Sketch {
  make_point(Scene.of(sketch), selected)
}

pub fn moved(sketch: Sketch, selected: [Size], across: Int, down: Int) -> Sketch {
  moving.move(Scene.of(sketch), selected, Shift { x: 10 * across, y: 10 * down })
}

// The trace is drawn onto the picture that shows with this much wobble.
pub fn with_trace(sketch: Sketch, trace: [Vec], wobble: Wobble = 0) -> Sketch {
  scene = Scene.of(sketch)
  var shown = scene.picture(wobble)
  add_trace(scene, edit shown, trace, pen.reach)
}

pub fn drawn_on(take sketch: Sketch, strokes: [Ends]) -> Sketch {
  for ends in strokes { sketch = with_trace(sketch, ruled_between(ends)) }
  sketch
}

// The strokes of each point, in order of name, as in "Left 3 4 5, Upright 0 1 2".
pub fn groups(sketch: Sketch) -> Text {
  perspective = Scene.of(sketch).perspective
  legend.entries(perspective)
    .map(it => "{it.name} {perspective.families[it.family].strokes.map(s => "{s}").join(" ")}")
    .sorted()
    .join(", ")
}

// The strokes of each point, in the order that the page lists the points.
pub fn strokes_by_point(sketch: Sketch) -> List<List<Size>> {
  Scene.of(sketch).perspective.families.map(family => family.strokes)
}

pub fn picture(sketch: Sketch) -> List<List<Dot>> { Scene.of(sketch).picture(0) }
