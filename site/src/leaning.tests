import ./bearing { Bearing }
import ./edit_helpers { dragged, erased, reset, strokes_by_point, with_trace }
import ./examples { Example }
import ./geometry { Bounds, distance, vec }
import ./hand { Hand }
import ./helpers { aimed, box_edges, ruled, sketch_of, tangle, three_chairs, worst_stray }
import ./shapes { shape_of }

fn box() -> Sketch {
  sketch_of(box_edges().map(((a, b)) => ruled(a.x, a.y, b.x, b.y)))
}

fn length(sketch: Sketch, stroke: Int) -> F64 {
  dots = Scene.of(sketch).picture(0)[stroke]
  distance(dots[0].vec(), dots[dots.size - 1].vec())
}

test "strokes keep their point and follow it, wherever it's moved" (x: u8, y: u8) {
  sketch = dragged(box(), "Right", vec(700.0 + F64(x) * 4.0, 250.0 - F64(y) * 2.0))
  expect strokes_by_point(sketch) == strokes_by_point(box())
  expect worst_stray(Scene.of(sketch)) < 0.4
}

test "the whole café follows its points" {
  for (name, to) in [
    ("Left", vec(-700.0, -200.0)),
    ("Right", vec(1500.0, 100.0)),
    ("Upright", vec(300.0, -900.0)),
    ("Upright", vec(0.0, 1200.0)),
  ] {
    expect worst_stray(Scene.of(dragged(Example.cafe.sketch(), name, to))) < 1.0
  }
}

test "edges stretch as their point goes away, and shrink as it comes near" {
  expect length(dragged(box(), "Right", vec(2500.0, -560.0)), 6) > 1.2 * length(box(), 6)
  expect length(dragged(box(), "Right", vec(700.0, 160.0)), 6) < 0.8 * length(box(), 6)
}

test "a point can be dropped anywhere without flinging the box away" (
  x: u8,
  y: u8,
  which: Bearing,
) {
  if which is :middle | :across { return }  // The box has neither.
  sketch = dragged(box(), which.label, vec(272.0 + F64(x), 190.0 + F64(y)))
  for dots in Scene.of(sketch).picture(0) {
    expect dots.all(dot => distance(dot.vec(), vec(400.0, 300.0)) < 400.0)
  }
}

test "seats open as the horizon is raised" {
  cafe = Example.cafe.sketch()
  raised = dragged(dragged(cafe, "Left", vec(-620.0, -150.0)), "Right", vec(620.0, -150.0))
  seat = Scene.of(cafe).shapes.find_where(shape => shape is :oval(_)) else panic("no seat")
  [before, after] = [cafe, raised].map(sketch => {
    Bounds.of(Scene.of(sketch).picture(0)[seat].map(dot => dot.vec()))?.size().y else 0.0
  }) else panic("two sketches")

  expect after > 1.8 * before
}

test "seats tilt the same way as the horizon" {
  scene = Scene.of(dragged(Example.cafe.sketch(), "Left", vec(-620.0, -250.0)))
  seat = scene.shapes.find_where(shape => shape is :oval(_)) else panic("no seat")
  oval = shape_of(scene.picture(0)[seat]).as_oval() else panic("not an oval")
  expect oval.tilt.is_near(250.0 / 1240.0, 0.03)
}

test "a new stroke that aims at a moved point joins it, and isn't stretched" {
  point = vec(700.0, 100.0)
  var sketch = dragged(box(), "Right", point)
  sketch = with_trace(sketch, aimed(950.0, 400.0, point + vec(20.0, 0.0)))
  expect strokes_by_point(sketch).has([6, 7, 8, 9])
  expect length(dragged(sketch, "Left", vec(-400.0, 0.0)), 9).is_near(100.0, 1.0)
}

test "a leg that's added to a leaning corner follows it back as the wobble returns" {
  var sketch = dragged(box(), "Upright", vec(900.0, -500.0))
  shown = Scene.of(sketch).picture(0)
  corner = shown[0][shown[0].size - 1].vec()
  expect distance(corner, vec(400.0, 420.0)) > 40.0
  sketch = with_trace(sketch, aimed(corner.x, corner.y, corner * 2.0 - vec(900.0, -500.0)))

  rough = Scene.of(sketch).picture(100)
  expect rough[..9] == box().ink()
  expect distance(rough[9][0].vec(), vec(400.0, 420.0)) < 29.0
  expect distance(rough[9][0].vec(), rough[9][1].vec()) < 5.0
}

test "a moved point goes when it's down to two strokes, and they're left as drawn" {
  var sketch = dragged(box(), "Right", vec(700.0, 100.0))
  sketch = erased(sketch, [8])
  expect strokes_by_point(sketch).sorted() == [[0, 1, 2], [3, 4, 5]]
  expect Scene.of(sketch).picture(0)[6..] == sketch.ink()[6..]
}

test "resetting the points undoes every drag" {
  var sketch = dragged(dragged(box(), "Right", vec(700.0, 100.0)), "Left", vec(0.0, 0.0))
  sketch = reset(sketch)
  expect sketch == box()
}

test "a line that aims at a point that was found after a drag isn't taken by a pinned one" {
  (left, right) = (vec(-300.0, 100.0), vec(1100.0, 100.0))
  heights = [300.0, 400.0, 500.0]
  var sketch = dragged(sketch_of(heights.map(y => aimed(400.0, y, left))), "Left", left)
  for trace in heights.map(y => aimed(600.0, y, right)) + [aimed(400.0, 160.0, right)] {
    sketch = with_trace(sketch, trace)
  }

  expect strokes_by_point(sketch) == [[0, 1, 2], [3, 4, 5, 6]]
}

fn expect_same_groups_once_pinned(sketch: Sketch) {
  scene = Scene.of(sketch)
  first = scene.perspective.families.first() else return
  pinned = drag_point(scene, 0, first.point + vec(1.0, 0.0))
  expect strokes_by_point(pinned) == strokes_by_point(sketch)
}

test "a nudge doesn't make a new point out of strokes that were left as drawn" {
  strokes = [
    (284, 262, 268, 317), (785, 440, 701, 448), (240, 516, 315, 549), (561, 489, 667, 469),
    (479, 602, 366, 495), (442, 445, 472, 494),
  ].map(((x1, y1, x2, y2)) => ruled(F64(x1), F64(y1), F64(x2), F64(y2)))

  expect_same_groups_once_pinned(sketch_of(strokes))
}

test "among any lines, a nudge changes no stroke's point" {
  set_time_limit(2m)
  for seed in 0..600 {
    var hand = Hand(seed)
    expect_same_groups_once_pinned(sketch_of(List.filled_by(6 + seed % 20, _ => {
      from = hand.near(vec(500.0, 400.0), 400.0)
      hand.line(from, hand.near(from, 120.0))
    })))
  }
}

test "among chairs and tangles, where lines are given up, a nudge changes no stroke's point" (
  seed: u16,
) {
  set_time_limit(2m)
  expect_same_groups_once_pinned(three_chairs(seed))
  expect_same_groups_once_pinned(tangle(seed, 6 + Int(seed) % 30))
}
