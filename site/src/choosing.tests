import ./examples { Example }
import ./geometry { Vec, vec }
import ./helpers { Ends, add_trace, legs, ruled_between, sketch_of }
import ./leaning { move_point, release }
import ./legend

fn drawing_of(strokes: [Ends]) -> Sketch { sketch_of(strokes.map(ruled_between)) }

fn kept(sketch: Sketch, selected: [Size]) -> Sketch { keep_as_drawn(Scene.of(sketch), selected) }

fn forgotten(sketch: Sketch, selected: [Size]) -> Sketch {
  let_page_decide(Scene.of(sketch), selected)
}

fn family_named(scene: Scene, name: Str) -> Size {
  legend.entries(scene.perspective).find_where(it => it.name == name) else panic("no such point")
}

fn dragged(take sketch: Sketch, name: Str, to: Vec) -> Sketch {
  scene = Scene.of(sketch)
  move_point(edit sketch, scene.perspective, family_named(scene, name), to)
  sketch
}

fn reset(take sketch: Sketch) -> Sketch {
  release(edit sketch)
  sketch
}

fn drawn_on(take sketch: Sketch, strokes: [Ends]) -> Sketch {
  for ends in strokes { add_trace(edit sketch, ruled_between(ends)) }
  sketch
}

// The strokes of each point, in order of name, as in "Left 3 4 5, Upright 0 1 2".
fn groups(sketch: Sketch) -> Text {
  perspective = Scene.of(sketch).perspective
  legend.entries(perspective)
    .map(it => "{it.name} {perspective.families[it.family].strokes.map(s => "{s}").join(" ")}")
    .sorted()
    .join(", ")
}

fn picture(sketch: Sketch) -> List<List<geometry.Dot>> { Scene.of(sketch).picture(0) }

test "a kept oval has no say in the seats, and a kept line has none in the points" {
  cafe = Example.cafe.sketch()
  scene = Scene.of(cafe)
  loose = List.filled_by(cafe.strokes.size, s => Size(s)).filter(s => s % 3 == 0)
  var without = copy cafe
  for s in reverse loose { without.erase(s) }
  (with_kept, with_none) = (Scene.of(kept(cafe, loose)), Scene.of(without))
  expect loose.any(s => scene.shapes[s] is :oval(_))
  expect legend.seat_count(with_kept) == legend.seat_count(with_none)
  expect with_kept.perspective.families.map(it => it.point)
    == with_none.perspective.families.map(it => it.point)
  expect loose.all(s => with_kept.picture(0)[s] == cafe.ink()[s])
}

test "letting the page decide gives back the sketch as it was" {
  sketch = drawing_of(legs)
  expect groups(kept(sketch, [1])) == ""
  expect forgotten(kept(sketch, [1]), [0, 1]) == sketch
}

test "a leg that's let go while its point is pinned leans with the rest, whenever it was drawn" {
  (first, second) = (vec(900.0, -100.0), vec(-300.0, 0.0))
  leaning = dragged(drawing_of(legs + [(600, 300, 600, 500)]), "Upright", first)
  sketch = drawn_on(leaning, [(700, 300, 650, 400), (100, 300, 0, 350)])
  leg = each(0, 4)
  let_go = forgotten(dragged(kept(sketch, [leg]), "Upright", second), [leg])
  expect groups(let_go) == "Upright 0 1 2 3 4 5"
  expect picture(let_go) == picture(dragged(sketch, "Upright", second))
}

test "a pinned point that went with a kept leg isn't pinned when it comes back" {
  leaning = dragged(drawing_of(legs), "Upright", vec(900.0, -100.0))
  sketch = forgotten(kept(leaning, [0]), [0])
  expect groups(sketch) == "Upright 0 1 2" and picture(sketch) == picture(reset(leaning))
}
