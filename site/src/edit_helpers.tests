// Each change that the page can make to a sketch, made as the page makes it.
import ./choosing { give, keep_as_drawn, let_page_decide, make_point }
import ./geometry { Dot, Shift, Vec }
import ./helpers { Ends, add_trace, ruled_between, sketch_of }
import ./landmarks { remember, remember_moves }
import ./leaning { move_point, release }
import ./legend
import ./moving
import ./scene { Scene }
import ./sketch { Sketch }

pub fn drawing_of(strokes: [Ends]) -> Sketch { sketch_of(strokes.map(ruled_between)) }

pub fn kept(sketch: Sketch, selected: [Size]) -> Sketch {
  keep_as_drawn(Scene.of(sketch), selected)
}

pub fn forgotten(sketch: Sketch, selected: [Size]) -> Sketch {
  let_page_decide(Scene.of(sketch), selected)
}

pub fn family_named(scene: Scene, name: Str) -> Size {
  legend.entries(scene.perspective).find_where(it => it.name == name) else panic("no such point")
}

pub fn dragged(take sketch: Sketch, name: Str, to: Vec) -> Sketch {
  scene = Scene.of(sketch)
  move_point(edit sketch, scene.perspective, family_named(scene, name), to)
  sketch
}

pub fn reset(take sketch: Sketch) -> Sketch {
  remember_moves(edit sketch, Scene.of(sketch).perspective.families)
  release(edit sketch)
  sketch
}

pub fn erased(take sketch: Sketch, stroke: Size) -> Sketch {
  remember(edit sketch, Scene.of(sketch).perspective.families)
  sketch.erase(stroke)
  sketch
}

pub fn given(sketch: Sketch, selected: [Size], name: Str) -> Sketch {
  scene = Scene.of(sketch)
  give(scene, selected, family_named(scene, name))
}

pub fn with_new_point(sketch: Sketch, selected: [Size]) -> Sketch {
  make_point(Scene.of(sketch), selected)
}

pub fn moved(sketch: Sketch, selected: [Size], across: Int, down: Int) -> Sketch {
  moving.move(Scene.of(sketch), selected, Shift { x: 10 * across, y: 10 * down })
}

pub fn drawn_on(take sketch: Sketch, strokes: [Ends]) -> Sketch {
  for ends in strokes { add_trace(edit sketch, ruled_between(ends)) }
  sketch
}

// The strokes of each point, in order of name, as in "Left 3 4 5, Upright 0 1 2".
pub fn groups(sketch: Sketch) -> Text {
  perspective = Scene.of(sketch).perspective
  legend.entries(perspective)
    .map(it => "{it.name} {perspective.families[it.family].strokes.map(s => "{s}").join(" ")}")
    .sorted()
    .join(", ")
}

pub fn picture(sketch: Sketch) -> List<List<Dot>> { Scene.of(sketch).picture(0) }
