import ./edit_helpers {
  dragged, drawing_of, drawn_on, forgotten, given, groups, kept, picture, reset, with_new_point,
}
import ./examples { Example }
import ./geometry { vec }
import ./helpers { aimed, legs, room, sketch_of }
import ./legend
import ./sketch { Choice }

test "a kept oval has no say in the seats, and a kept line has none in the points" {
  cafe = Example.cafe.sketch()
  scene = Scene.of(cafe)
  loose = List.filled_by(cafe.strokes.size, s => Size(s)).filter(s => s % 3 == 0)
  var without = copy cafe
  for s in reverse loose { without.erase(s) }
  (with_kept, with_none) = (Scene.of(kept(cafe, loose)), Scene.of(without))
  expect loose.any(s => scene.shapes[s] is :oval(_))
  expect legend.seat_count(with_kept) == legend.seat_count(with_none)
  expect with_kept.perspective.families.map(it => it.point)
    == with_none.perspective.families.map(it => it.point)
  expect loose.all(s => with_kept.picture(0)[s] == cafe.ink()[s])
}

test "letting the page decide gives back the sketch as it was" {
  sketch = drawing_of(legs)
  expect groups(kept(sketch, [1])) == ""
  expect forgotten(kept(sketch, [1]), [0, 1]) == sketch
}

test "a leg that's let go while its point is pinned leans with the rest, whenever it was drawn" {
  (first, second) = (vec(900.0, -100.0), vec(-300.0, 0.0))
  leaning = dragged(drawing_of(legs + [(600, 300, 600, 500)]), "Upright", first)
  sketch = drawn_on(leaning, [(700, 300, 650, 400), (100, 300, 0, 350)])
  leg = each(0, 4)
  let_go = forgotten(dragged(kept(sketch, [leg]), "Upright", second), [leg])
  expect groups(let_go) == "Upright 0 1 2 3 4 5"
  expect picture(let_go) == picture(dragged(sketch, "Upright", second))
}

test "a pinned point that went with a kept leg isn't pinned when it comes back" {
  leaning = dragged(drawing_of(legs), "Upright", vec(900.0, -100.0))
  sketch = forgotten(kept(leaning, [0]), [0])
  expect groups(sketch) == "Upright 0 1 2" and picture(sketch) == picture(reset(leaning))
}

test "giving passes over ovals and doodles, and replaces a line's old choice" {
  cafe = Example.cafe.sketch()
  everything = List.filled_by(cafe.strokes.size, s => Size(s))
  sketch = given(kept(cafe, everything.filter(s => s % 2 == 0)), everything, "Left")
  for s, shape in Scene.of(cafe).shapes {
    expected = if shape is :line(_) {
      some(:give(0))
    } else if s % 2 == 0 {
      some(Choice.keep)
    } else {
      none
    }

    expect sketch.strokes[s].choice == expected
  }

  expect given(sketch, everything, "Left") == sketch
}

test "a given line that's let go while points are pinned takes the one that it fits best" {
  sketch = given(drawing_of(room + [(560, 170, 680, 176)]), [9], "Right")
  leaning = dragged(sketch, "Right", vec(1150.0, 300.0))
  expect groups(leaning) == "Left 3 4 5, Right 6 7 8 9, Upright 0 1 2"
  expect groups(forgotten(leaning, [9])) == "Left 3 4 5 9, Right 6 7 8, Upright 0 1 2"
}

test "there's no room for a seventh point" {
  var sketch = sketch_of(List.filled_by(21, i => {
    center = vec(1000.0 * F64(i / 3), 0.0)
    aimed(
      center.x + 40.0 * F64(i % 3),
      70.0 * F64(i % 3),
      center + geometry.heading(0.45 * F64(i / 3)) * 5000.0,
    )
  }))

  sketch = kept(sketch, List.filled_by(21, s => Size(s)))
  for first in 0..18 by 3 {
    sketch = with_new_point(sketch, [first, first + 1, first + 2])
  }

  expect Scene.of(sketch).perspective.families.size == 6
  expect with_new_point(sketch, [18, 19, 20]) fails Refusal.no_room
}

test "the lines of any point that the page found can have a new one" (seed: u8) {
  scene = Scene.of(helpers.three_chairs(seed))
  for family in scene.perspective.families { expect make_point(scene, family.strokes) succeeds }
}
