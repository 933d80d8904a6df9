import ./edit_helpers {
  dragged, drawing_of, drawn_on, erased, family_named, forgotten, given, groups, kept, picture,
  reset, with_new_point, with_trace,
}
import ./examples { Example }
import ./geometry { distance, vec }
import ./helpers { Ends, legs, room, ruled_between, strays, three_chairs }
import ./scene { Scene }

fn points(sketch: Sketch) -> List<Vec> { Scene.of(sketch).perspective.families.map(it => it.point) }

// It fits none of the room's points, and misses Right by 20 degrees.
const stray: Ends = (600, 500, 680, 408)

fn room_with_stray_given() -> Sketch { given(drawing_of(room + [stray]), [9], "Right") }

test "a line that doesn't fit takes its point, and doesn't pull on any" {
  sketch = drawing_of(room + [stray])
  expect groups(sketch) == "Left 3 4 5, Right 6 7 8, Upright 0 1 2"
  expect groups(room_with_stray_given()) == "Left 3 4 5, Right 6 7 8 9, Upright 0 1 2"
  expect points(room_with_stray_given()) == points(sketch)
}

test "giving lines to the point that they have moves nothing" {
  count = each(1, 3)
  for sketch in [Example.cafe.sketch(), Example.chair.sketch(), drawing_of(room)] {
    scene = Scene.of(sketch)
    for name in ["Upright", "Left", "Right"] {
      own = scene.perspective.families[family_named(scene, name)].strokes
      expect picture(given(sketch, own[..count], name)) == scene.picture(0)
    }
  }
}

test "given lines count toward three, even if they're all that a point has" {
  leaning: List<Ends> = [(600, 300, 630, 400), (700, 300, 670, 400), (800, 300, 830, 400)]
  var sketch = given(drawing_of(legs + leaning[..2]), [3, 4], "Upright")
  sketch = given(drawn_on(sketch, leaning[2..]), [5], "Upright")
  for expected in ["Upright 0 1 2 3 4", "Upright 0 1 2 3", "Upright 0 1 2", ""] {
    sketch = erased(sketch, [0])
    expect groups(sketch) == expected
    expect points(sketch).all(point => distance(point, vec(400.0, -999_600.0)) < 1.0)
  }

  expect groups(drawn_on(sketch, [(300, 300, 300, 500)])) == "Upright 0 1 2"
}

test "a point that's short of lines still counts as one of the usual three" {
  sketch = drawn_on(erased(room_with_stray_given(), [8]), strays)
  expect groups(sketch) == "Left 3 4 5, Right 6 7 8, Upright 0 1 2"
}

test "a line stays with its point as that moves and is renamed" {
  // The first three are nearly parallel, and the rest show where they meet.
  var sketch = drawing_of([
    (100, 600, 150, 550), (130, 600, 180, 550), (160, 600, 209, 550), (50, 100, 80, 85),
  ])
  sketch = given(sketch, [3], "Right")
  expect groups(sketch) == "Right 0 1 2 3"
  sketch = drawn_on(sketch, [
    (300, 600, 333, 550), (700, 600, 689, 550), (900, 600, 867, 550), (1000, 600, 956, 550),
  ])
  expect groups(sketch) == "Middle 0 1 2 3 4 5 6 7"
}

test "a point comes back for the lines that were kept, and for several that are drawn at once" {
  gone = kept(room_with_stray_given(), [6, 7, 8])
  expect groups(gone) == "Left 3 4 5, Upright 0 1 2"
  expect groups(forgotten(gone, [6, 7, 8])) == groups(room_with_stray_given())

  var sketch = drawing_of(legs + [(600, 300, 630, 400)])
  sketch = kept(given(sketch, [3], "Upright"), [0, 1, 2])

  // One trace of a square wave, which is cut into three legs and two rails.
  wave = [
    (700, 300, 700, 500), (700, 500, 800, 500), (800, 500, 800, 300), (800, 300, 900, 300),
    (900, 300, 900, 500),
  ].flat_map(ruled_between)

  expect groups(with_trace(sketch, wave)) == "Upright 3 4 6 8"
}

test "a line stays with the lines that were drawn toward its dragged point, after a reset" {
  var sketch = dragged(room_with_stray_given(), "Right", vec(1150.0, -100.0))
  sketch = drawn_on(sketch, [(750, 100, 850, 50), (950, 100, 1000, 50)])
  for _ in 0..3 { sketch = erased(sketch, [6]) }
  expect groups(sketch) == "Left 3 4 5, Right 6 7 8, Upright 0 1 2"
  expect groups(reset(sketch)) == groups(sketch)
}

test "giving a line to a point that has come back unpinned doesn't pin it" {
  var sketch = dragged(given(drawing_of(legs), [0], "Upright"), "Upright", vec(900.0, 0.0))
  sketch = drawn_on(erased(sketch, [2]), [(500, 300, 500, 500), (600, 300, 630, 400)])
  sketch = given(sketch, [3], "Upright")
  expect groups(sketch) == "Upright 0 1 2 3" and not Scene.of(sketch).perspective.is_pinned()
}

test "a point that was made by hand leaves room for the usual three" {
  sketch = drawn_on(with_new_point(drawing_of(strays), [0, 1, 2]), room)
  expect groups(sketch) == "Left 6 7 8, Middle 0 1 2, Right 9 10 11, Upright 3 4 5"
}

// It runs to the strays' point, and is also within 6 degrees of plumb.
const steep: Ends = (620, 350, 610, 450)

test "a line takes a new point that it fits better, whichever came first" {
  first = drawn_on(with_new_point(drawing_of(room + strays), [9, 10, 11]), [steep])
  second = with_new_point(drawing_of(room + strays + [steep]), [9, 10, 11])
  for sketch in [first, second] {
    expect groups(sketch) == "Left 3 4 5, Middle 9 10 11 12, Right 6 7 8, Upright 0 1 2"
  }
}

test "a leg that has taken a new point leaves it for Upright, once there is one" {
  sketch = drawn_on(with_new_point(drawing_of(strays), [0, 1, 2]), [(610, 350, 610, 450)])
  expect groups(sketch) == "Middle 0 1 2 3"
  expect groups(drawn_on(sketch, legs)) == "Middle 0 1 2, Upright 3 4 5 6"
}

test "a new point takes no line that another can't spare" {
  before = drawing_of(room[1..].list() + strays + [steep])
  var sketch = with_new_point(before, [8, 9, 10])
  for x in [0, 20, 40] {
    expect groups(sketch) == "Left 2 3 4, Middle 8 9 10, Right 5 6 7, Upright 0 1 11"
    sketch = drawn_on(sketch, [(x, 0, x + 5, 5)])
  }
}

test "lines that all fit an old point can have a new one, and the old one keeps its name" {
  cafe = Example.cafe.sketch()
  scene = Scene.of(cafe)
  own = scene.perspective.families[family_named(scene, "Left")].strokes
  after = Scene.of(with_new_point(cafe, own[..3]))
  expect after.perspective.families.size == 4
  expect after.perspective.family_of(own[0]) == family_named(after, "Left 2")
  expect after.perspective.families[family_named(after, "Left")].landmark is none
}

test "a point that's made while the others are pinned isn't pinned, and outlasts their reset" {
  leaning = dragged(drawing_of(room + strays), "Right", vec(1150.0, 250.0))
  sketch = with_new_point(leaning, [9, 10, 11])
  expect Scene.of(sketch).perspective.families.map(it => it.pin is none)
    == [false, false, false, true]
  expect picture(reset(sketch)) == picture(with_new_point(drawing_of(room + strays), [9, 10, 11]))
}

// In each of these, the old point would be left with too little to be found by.
test "a new point leaves other lines alone, if taking them would crowd out their point" {
  sketch = three_chairs(each(12, 21, 51, 124, 187))
  families = Scene.of(sketch).perspective.families
  for family in families.filter(it => it.strokes.size >= 7) {
    for first in 0..=family.strokes.size - 3 {
      after = Scene.of(with_new_point(sketch, family.strokes[first..first + 3]))
      expect after.perspective.families.count(it => it.landmark is none) >= families.size
    }
  }
}
