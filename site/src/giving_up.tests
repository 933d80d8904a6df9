import math { pi }
import test_tabs { BrowserTab, css, wait }
import ./edit_helpers { dragged, erased, reset, strokes_by_point, with_trace }
import ./geometry { Vec, distance, heading, vec }
import ./helpers { Ends, ruled, sketch_of, three_chairs, trace_of }
import ./page_helpers {
  bow, drag_handle, draw, handle_place, has_hue, is_plumb, legend, open_with, settle, shown_stroke,
  shows_ink,
}
import ./scene { Scene }
import ./sketch { Sketch }

// Each chair has a seat, four legs and a back.
const swung_chair: List<Ends> = [
  (359, 360, 459, 354), (459, 355, 446, 325), (448, 327, 356, 338), (353, 329, 363, 361),
  (363, 360, 358, 464), (348, 334, 350, 421), (458, 357, 460, 449), (447, 325, 447, 414),
  (346, 334, 352, 246), (447, 329, 451, 244), (349, 246, 446, 240),
]

const kinked_chair: List<Ends> = [
  (969, 418, 957, 375), (955, 372, 845, 359), (849, 357, 840, 396), (839, 395, 966, 419),
  (972, 417, 962, 532), (841, 398, 835, 504), (956, 373, 958, 476), (847, 359, 841, 461),
  (837, 397, 837, 282), (846, 358, 849, 260), (855, 292, 845, 259),
]

test "two legs that the seat would swing aside are left as drawn" with test_tabs {
  set_time_limit(2m)
  tab = open_with(swung_chair)
  for leg in [5, 7] { expect shows_ink(tab, leg, swung_chair[leg]) }
  for upright in [4, 6, 8, 9] { expect is_plumb(tab, upright) }
  expect legend(tab) == ["Upright 4 strokes", "Right 3 strokes", "4 left as drawn"]
}

test "a chair that would have a kinked post shows each stroke true or as drawn" with test_tabs {
  set_time_limit(2m)
  tab = open_with(kinked_chair)
  for s, ends in kinked_chair {
    if shows_ink(tab, s, ends) { continue }
    (shown, ink) = (shown_stroke(tab, s), trace_of(ends))
    (from, to) = (shown[0], shown[shown.size - 1])
    expect bow(shown) <= 2.0
    expect distance(from, ink[0]) <= 27.3 and distance(to, ink[1]) <= 27.3
    expect has_hue(tab, s, "green") and (to.x - from.x).abs() < 0.21 * (to.y - from.y).abs()
  }

  expect legend(tab)[0].starts_with("Upright")
}

// A half circle that starts at `top`, and comes back to 10 pixels beside a leg that hangs there.
fn hook_from(top: Vec) -> List<Vec> {
  List.filled_by(17, i => {
    top + vec(5.0, 15.0) + vec(-5.0, -15.0).rotate(heading(pi * F64(i) / 16.0))
  })
}

const hooked_leg: Ends = (700, 300, 700, 450)

// Two legs, a hook, and a third leg that the hook holds in two places.
fn open_hooked_leg() -> BrowserTab {
  tab = open_with([(400, 300, 400, 500), (500, 300, 500, 500)])
  draw(tab, hook_from(vec(700.0, 300.0)))
  draw(tab, trace_of(hooked_leg))
  tab
}

fn shows_hook_and_its_leg(tab: BrowserTab) -> Bool {
  (hook, ink) = (shown_stroke(tab, 2), hook_from(vec(700.0, 300.0)))
  shows_ink(tab, 3, hooked_leg)
    and has_hue(tab, 2, "ink")
    and ink.all(point => hook.any(it => distance(it, point) < 0.1))
}

test "a point goes when giving up a leg leaves it with two strokes" with test_tabs {
  tab = open_hooked_leg()
  expect legend(tab) == ["4 left as drawn"] and tab.count(css(".handle")) == 0
  expect shows_ink(tab, 0, (400, 300, 400, 500)) and shows_ink(tab, 1, (500, 300, 500, 500))
  expect shows_hook_and_its_leg(tab)
}

// The legs that have a point, once a fourth has been drawn.
const free_legs = [0, 1, 4]

fn open_leaning_legs() -> BrowserTab {
  tab = open_hooked_leg()
  draw(tab, trace_of((300, 300, 300, 500)))
  expect legend(tab) == ["Upright 3 strokes", "2 left as drawn"]
  tab.press_in("Upright vanishing point", "right")
  expect legend(tab) == ["Upright 3 strokes", "2 left as drawn"]
  drag_handle(tab, "Upright", handle_place(tab, "Upright") + vec(300.0, 0.0))
  tab
}

test "a leg that's given up stays so through a drag and a reload" with test_tabs {
  set_time_limit(2m)
  tab = open_leaning_legs()
  leaning = free_legs.map(leg => shown_stroke(tab, leg))
  expect leaning.all(leg => leg[0].x - leg[1].x > 50.0)
  expect legend(tab) == ["Upright 3 strokes", "2 left as drawn"] and shows_hook_and_its_leg(tab)

  tab.reload()
  wait(3s)
  expect free_legs.map(leg => shown_stroke(tab, leg)) == leaning
  expect legend(tab) == ["Upright 3 strokes", "2 left as drawn"] and shows_hook_and_its_leg(tab)
}

test "a leg gets its point back when its hook is erased, until undo" with test_tabs {
  set_time_limit(2m)
  tab = open_leaning_legs()
  tab.click("Reset points")
  settle()
  tab.click("Eraser")
  draw(tab, [vec(721.0, 315.0)])
  expect legend(tab) == ["Upright 4 strokes"]
  for leg in 0..4 { expect is_plumb(tab, leg) }

  tab.click("Undo")
  expect legend(tab) == ["Upright 3 strokes", "2 left as drawn"] and shows_hook_and_its_leg(tab)
}

test "a leg that's held in three places keeps its point if they're in line" with test_tabs {
  legs = [300, 450, 550, 650].map(x => (x, 200, x, 500))
  tab = open_with(legs + [(230, 220, 300, 260), (370, 310, 300, 350), (220, 440, 300, 440)])
  expect legend(tab) == ["Upright 4 strokes", "3 left as drawn"]
  expect is_plumb(tab, 0)
}

test "a leg that would have to go 30 pixels to stay straight is left as drawn" {
  sketch = sketch_of([
    ruled(879.0, 357.0, 871.0, 333.0),
    ruled(775.0, 329.0, 776.0, 347.0),
    ruled(880.0, 357.0, 880.0, 448.0),
    ruled(871.0, 332.0, 866.0, 413.0),
  ])

  // The first stroke holds it by both ends.
  scene = Scene.of(sketch)
  expect scene.perspective.given_up == [3] and scene.picture(0) == sketch.ink()
}

fn leg_at(x: F64) -> List<Vec> { ruled(x, 300.0, x, 450.0) }

fn hooked_leg_at(x: F64) -> List<List<Vec>> { [hook_from(vec(x, 300.0)), leg_at(x)] }

// Strokes 0 to 2 are rails, whose point has been dragged twice, and the `others` come after them.
fn beside_pinned_rails(others: [List<Vec>]) -> Sketch {
  var sketch = sketch_of([0.0, 60.0, 120.0].map(y => ruled(0.0, y, 200.0, y)) + others)
  for y in [0.0, 90.0] { sketch = dragged(sketch, "Across", vec(3000.0, y)) }
  sketch
}

test "dragging another point doesn't bring back one that went with its legs" {
  for hooks in 1..=3 {
    legs = List.filled_by(3, i => {
      x = 100.0 * F64(i)
      if i < hooks { hooked_leg_at(x) } else { [leg_at(x)] }
    })

    expect strokes_by_point(beside_pinned_rails(legs.flat_map(it => it))) == [[0, 1, 2]]
  }
}

test "while a point is pinned, a leg stays given up though its hook is erased" {
  var sketch = beside_pinned_rails([leg_at(0.0), leg_at(100.0)] + hooked_leg_at(200.0))
  sketch = erased(sketch, [5])
  expect strokes_by_point(sketch) == [[0, 1, 2]]

  // The other two are only short of a third.
  sketch = with_trace(sketch, leg_at(300.0))
  expect strokes_by_point(sketch) == [[0, 1, 2], [3, 4, 6]]
  sketch = reset(sketch)
  expect strokes_by_point(sketch).sorted() == [[0, 1, 2], [3, 4, 5, 6]]
}

test "a hooked leg that's drawn while a point is pinned has a point until none is" {
  var sketch = beside_pinned_rails([leg_at(0.0), leg_at(100.0), leg_at(200.0)])
  for trace in hooked_leg_at(300.0) { sketch = with_trace(sketch, trace) }
  expect strokes_by_point(sketch).has([3, 4, 5, 7])

  // It goes just as far as it takes to stay straight.
  leg = Scene.of(sketch).picture(0)[7].map(dot => dot.vec())
  expect bow(leg) < 0.2 and distance(leg[leg.size - 1], vec(345.0, 435.0)) < 2.0
  sketch = reset(sketch)
  expect strokes_by_point(sketch).has([3, 4, 5])
}

// There's nothing to reset then, so it's as if there had been no drag.
test "once the only pinned point has gone, lines are given up and given back again" {
  var sketch = beside_pinned_rails([leg_at(0.0), leg_at(100.0)] + hooked_leg_at(200.0))
  sketch = erased(sketch, [5])
  for trace in hooked_leg_at(300.0) { sketch = with_trace(sketch, trace) }
  sketch = erased(sketch, [0])
  expect strokes_by_point(sketch) == [[2, 3, 4]]
}

test "a rail that was only dragged aside by a hooked leg keeps its point" {
  var strokes = [0.0, 60.0, 120.0].flat_map(y => [ruled(0.0, y, 200.0, y), leg_at(-100.0 - y)])
  count = each(1, 30)
  for i in 0..count {
    x = 200.0 * F64(i)
    strokes += [ruled(x, 450.0, x + 100.0, 450.0)] + hooked_leg_at(x)
  }

  scene = Scene.of(sketch_of(strokes))
  expect scene.perspective.given_up == List.filled_by(count, i => 8 + 3 * i)
  expect scene.roles.count(role => role.is_fixed) == 2 * count
}

// In each of these, a slat ends in a corner that has other ink more than 20 pixels away.
test "a line that's given up keeps every dot, even in a wide corner" {
  var sketch = Sketch()
  for dots in three_chairs(each(171, 679, 991, 947, 1353, 2220)).ink() {
    sketch = with_trace(sketch, dots.map(dot => dot.vec()))
  }

  scene = Scene.of(sketch)
  expect not scene.perspective.given_up.is_empty()
  for line in scene.perspective.given_up { expect scene.picture(0)[line] == sketch.ink()[line] }
}
