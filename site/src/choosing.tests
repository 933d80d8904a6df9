import json
import random
import ./edit_helpers {
  dragged, drawing_of, drawn_on, erased, forgotten, given, groups, kept, moved, picture, reset,
  with_new_point, with_trace,
}
import ./examples { Example }
import ./geometry { vec }
import ./helpers { aimed, flat_line, legs, room, sketch_of, three_chairs }
import ./leaning { drag_point }
import ./legend

test "a kept oval has no say in the seats, and a kept line has none in the points" {
  cafe = Example.cafe.sketch()
  scene = Scene.of(cafe)
  loose = cafe.strokes_where(s => s % 3 == 0)
  (with_kept, with_none) = (Scene.of(kept(cafe, loose)), Scene.of(erased(cafe, loose)))
  expect loose.any(s => scene.shapes[s] is :oval(_))
  expect legend.seat_count(with_kept) == legend.seat_count(with_none)
  expect with_kept.perspective.families.map(it => it.point)
    == with_none.perspective.families.map(it => it.point)
  expect loose.all(s => with_kept.picture(0)[s] == cafe.ink()[s])
}

test "letting the page decide gives back the sketch as it was" {
  sketch = drawing_of(legs)
  expect groups(kept(sketch, [1])) == ""
  expect forgotten(kept(sketch, [1]), [0, 1]) == sketch
}

test "a leg that's let go while its point is pinned leans with the rest, whenever it was drawn" {
  (first, second) = (vec(900.0, -100.0), vec(-300.0, 0.0))
  leaning = dragged(drawing_of(legs + [(600, 300, 600, 500)]), "Upright", first)
  sketch = drawn_on(leaning, [(700, 300, 650, 400), (100, 300, 0, 350)])
  leg = each(0, 4)
  let_go = forgotten(dragged(kept(sketch, [leg]), "Upright", second), [leg])
  expect groups(let_go) == "Upright 0 1 2 3 4 5"
  expect picture(let_go) == picture(dragged(sketch, "Upright", second))
}

test "a pinned point that went with a kept leg isn't pinned when it comes back" {
  leaning = dragged(drawing_of(legs), "Upright", vec(900.0, -100.0))
  sketch = forgotten(kept(leaning, [0]), [0])
  expect groups(sketch) == "Upright 0 1 2" and picture(sketch) == picture(reset(leaning))
}

test "giving passes over ovals and doodles, and replaces a line's old choice" {
  cafe = Example.cafe.sketch()
  everything = cafe.strokes_where(_ => true)
  sketch = given(kept(cafe, everything.filter(s => s % 2 == 0)), everything, "Left")
  for s, shape in Scene.of(cafe).shapes {
    expected = if shape is :line(_) {
      some(:give(0))
    } else if s % 2 == 0 {
      some(Choice.keep)
    } else {
      none
    }

    expect sketch.strokes[s].choice == expected
  }

  expect given(sketch, everything, "Left") == sketch
}

test "a given line that's let go while points are pinned takes the one that it fits best" {
  sketch = given(drawing_of(room + [flat_line]), [9], "Right")
  leaning = dragged(sketch, "Right", vec(1150.0, 300.0))
  expect groups(leaning) == "Left 3 4 5, Right 6 7 8 9, Upright 0 1 2"
  expect groups(forgotten(leaning, [9])) == "Left 3 4 5 9, Right 6 7 8, Upright 0 1 2"
}

test "there's no room for a seventh point" {
  var sketch = sketch_of(List.filled_by(21, i => {
    center = vec(1000.0 * F64(i / 3), 0.0)
    aimed(
      center.x + 40.0 * F64(i % 3),
      70.0 * F64(i % 3),
      center + geometry.heading(0.45 * F64(i / 3)) * 5000.0,
    )
  }))

  sketch = kept(sketch, sketch.strokes_where(_ => true))
  for first in 0..18 by 3 {
    sketch = with_new_point(sketch, [first, first + 1, first + 2])
  }

  expect Scene.of(sketch).perspective.families.size == 6
  expect with_new_point(sketch, [18, 19, 20]) fails Refusal.no_room
}

test "the lines of any point that the page found can have a new one" (seed: u8) {
  scene = Scene.of(three_chairs(seed))
  for family in scene.perspective.families { expect make_point(scene, family.strokes) succeeds }
}

// What a person has asked of a stroke. Lines that were given together share a `party`.
type Wish = nothing | kept_as_drawn | gave(party: Int)

// A sketch, and the choices in it as the person would remember them.
data Session { sketch: Sketch, wishes: List<Wish>, parties: Int = 0 }

fn Session.give(edit self, scene: Scene, selected: [Size], company: [Size]) {
  @parties += 1
  wish = company.map(s => @wishes[s]).first_where(it => it is :gave(_)) else :gave(@parties)
  for s in lines_among(scene.sketch, selected) { @wishes[s] = wish }
}

fn expect_only_moved(before: Scene, after: Scene, selected: [Size], across: Int, down: Int) {
  for s, stroke in before.sketch.strokes {
    now = after.sketch.strokes[s]
    expect now.joints == stroke.joints
    expect now.dots == stroke.dots.map(dot => dot.shifted(10 * across, 10 * down))
      or (now.dots == stroke.dots and not selected.has(s))
  }

  // While points are pinned, each one keeps its lines, and a pinned one keeps its place.
  if not before.perspective.is_pinned() { return }
  for was in before.perspective.families {
    expect after.perspective.families.any(now => {
      now.pin == was.pin
        and (was.pin is none or now.point == was.point)
        and was.strokes.all(s => now.strokes.has(s))
    })
  }
}

fn Session.take_step(edit self, edit rng: random.Rng, more_ink: [List<Dot>]) {
  scene = Scene.of(@sketch)
  (families, first) = (scene.perspective.families, rng.below(@wishes.size))
  family = if families.is_empty() { none } else { some(Size(rng.below(families.size))) }
  pool = if family is some(f) and rng.below(2) == 0 {
    families[f].strokes
  } else {
    @sketch.strokes_where(_ => true)
  }

  selected = Set.of(List.filled_by(1 + rng.below(4), _ => pool[rng.below(pool.size)])).keys()
  match rng.below(13) {
    0 | 1 if family is some(f) => {
      @sketch = give(scene, selected, f)
      @give(scene, selected, families[f].strokes)
    }
    2 | 3 => {
      @sketch = make_point(scene, selected) catch _ { return }
      @give(scene, selected, [])
    }
    4 => {
      @sketch = keep_as_drawn(scene, selected)
      for s in selected { @wishes[s] = :kept_as_drawn }
    }
    5 => {
      @sketch = let_page_decide(scene, selected)
      for s in selected { @wishes[s] = :nothing }
    }
    6 if family is some(f) => {
      to = families[f].point + vec(rng.float() - 0.5, rng.float() - 0.5) * 300.0
      @sketch = drag_point(scene, f, to)
      return
    }
    7 => @sketch = reset(@sketch)
    8 if @wishes.size > 1 => {
      @sketch = erased(@sketch, [first])
      _ = @wishes.remove(first)
    }
    9..=11 => {
      farthest = [3, 40, 600][rng.below(3)]
      (across, down) = (rng.below(2 * farthest) - farthest, rng.below(2 * farthest) - farthest)
      @sketch = moved(@sketch, selected, across, down)
      expect_only_moved(scene, Scene.of(@sketch), selected, across, down)
    }
    else => {
      @sketch = with_trace(@sketch, more_ink[rng.below(more_ink.size)].map(dot => dot.vec()))
      @wishes.push(:nothing)
    }
  }

  // Only a drag pins a point.
  pins = families.filter_map(it => it.pin)
  expect Scene.of(@sketch).perspective.families.filter_map(it => it.pin).all(it => pins.has(it))
}

fn Session.expect_wishes_stand(self) {
  saved = json.decode<Sketch>(json.encode(@sketch))
  scene = Scene.of(saved)
  perspective = scene.perspective
  for s, wish in @wishes {
    expect (wish is :nothing) == (saved.strokes[s].choice is none)
    if wish is :kept_as_drawn { expect scene.is_fixed(s) }
    if wish is not :gave(_) { continue }

    // Those of a party that can stand have one point or none, and three of them are enough for it.
    party = saved.strokes_where(it => @wishes[it] == wish and not perspective.given_up.has(it))
    points = Set.of(party.map(it => perspective.family_of(it)))
    expect points.size <= 1
    if party.size >= 3 and perspective.families.size < 6 { expect not points.has(none) }
  }

  // A nudge changes no stroke's point.
  first = perspective.families.first() else return
  nudged = drag_point(scene, 0, first.point + vec(1.0, 0.0))
  expect Scene.of(nudged).perspective.families.map(it => it.strokes)
    == perspective.families.map(it => it.strokes)
}

test "choices stand through any drawing, erasing, dragging, moving and saving" (seed: u16) {
  set_time_limit(3m)
  var rng = random.new(seed)
  ink = three_chairs(seed).ink()
  sketch = sketch_of(ink[..6 + Int(seed) % 20].map(dots => dots.map(dot => dot.vec())))
  var session = Session { sketch, wishes: List.filled(sketch.strokes.size, :nothing) }
  for _ in 0..26 {
    session.take_step(edit rng, ink)
    session.expect_wishes_stand()
  }
}
