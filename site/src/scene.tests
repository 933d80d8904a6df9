import ./geometry { distance, vec }
import ./hand { curve }
import ./helpers { box_edges, ruled, shaky_box, sketch_of, worst_stray }

test "a shaky box is ruled toward three points, close to where it was drawn" (seed: u16) {
  scene = Scene.of(sketch_of(shaky_box(seed)))
  groups = scene.perspective.families.map(family => family.strokes).sorted()
  expect groups == [[0, 1, 2], [3, 4, 5], [6, 7, 8]]
  expect worst_stray(scene) < 0.4
  for s, (from, to) in box_edges() {
    dots = scene.picture(0)[s]
    expect distance(dots[0].vec(), from) < 14.0 and distance(dots[dots.size - 1].vec(), to) < 14.0
  }
}

test "all the wobble gives back the ink, dot for dot" (seed: u16) {
  sketch = sketch_of(shaky_box(seed))
  expect Scene.of(sketch).picture(100) == sketch.ink()
}

test "a quarter of the wobble is a quarter of the way back" {
  scene = Scene.of(sketch_of(shaky_box(1)))
  (straight, ink) = (scene.picture(0)[0][9].vec(), scene.sketch.strokes[0].dots[9].vec())
  expect distance(straight, ink) > 2.0
  expect distance(scene.picture(25)[0][9].vec(), straight.mix(ink, 0.25)) < 0.1
}

test "a rung slides along its legs to find its aim" {
  rung = ruled(400.0, 350.0, 500.0, 310.0)
  scene = Scene.of(sketch_of(shaky_box(2) + [rung]))
  picture = scene.picture(0)
  expect not scene.is_fixed(9)
  expect worst_stray(scene) < 0.4
  expect picture[0].has(picture[9][0]) and picture[2].has(picture[9][rung.size - 1])
}

test "a doodle holds the corner that it's joined to, and the box settles round it" {
  tail = curve([vec(502.0, 362.0), vec(540.0, 400.0), vec(570.0, 350.0), vec(610.0, 380.0)])
  scene = Scene.of(sketch_of(shaky_box(3) + [tail]))
  expect scene.picture(0)[9] == tail.map(Dot.at)
  expect scene.picture(0)[2].last() == Dot { x: 5020, y: 3620 }
  expect worst_stray(scene) < 0.4
}

test "no tangle of lines flings a stroke off the paper" (ends: List<(u8, u8, u8, u8)>) {
  set_time_limit(2m)
  strokes = ends.map(((a, b, c, d)) => ruled(F64(a), F64(b), F64(c), F64(d)))
  for dots in Scene.of(sketch_of(strokes)).picture(0) {
    expect dots.all(dot => distance(dot.vec(), vec(128.0, 128.0)) < 400.0)
  }
}

test "a long wave beside three level lines is left as drawn" {
  rails = [0.0, 60.0, 120.0].map(y => ruled(0.0, y, 200.0, y))
  wave = List.filled_by(45, i => vec(4.0 * F64(i), 200.0 + 12.0 * (F64(i) * 0.571).sin()))
  expect Scene.of(sketch_of(rails + [wave])).picture(0)[3] == wave.map(Dot.at)
}
