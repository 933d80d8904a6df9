import test_tabs { BrowserTab }
import ./edit_helpers {
  dragged, drawing_of, drawn_on, erased, forgotten, kept, picture, reset, with_trace,
}
import ./geometry { Bounds, Dot, vec }
import ./hand { Hand }
import ./helpers { Ends, aimed, room, ruled, sketch_of }
import ./leaning { drag_point }
import ./page_helpers { drag_by, draw, legend, open_with, oval_round, press, reload, shown_stroke }
import ./scene { Scene }
import ./shapes { shape_of }
import ./viewport { Viewport }

fn oval(x: F64, y: F64, openness: F64) -> Oval {
  Oval { center: vec(x, y), radius: 50.0, openness, tilt: 0.0 }
}

fn bounds(dots: [Dot]) -> Bounds { Bounds.of(dots.map(dot => dot.vec())) else panic("no dots") }

fn openness(dots: [Dot]) -> F64 { bounds(dots).size().y / bounds(dots).size().x }

// Checks against the equation of the level ellipse that fills the dots' bounds.
fn is_level_ellipse(dots: [Dot]) -> Bool {
  box = bounds(dots)
  dots.all(dot => ((dot.vec() - box.middle()) / box.size() * 2.0).length().is_near(1.0, 0.025))
}

test "rough ovals side by side become level ellipses of one shape" (seed: u16) {
  var hand = Hand(seed)
  strokes = [hand.oval(oval(100.0, 300.0, 0.25)), hand.oval(oval(300.0, 300.0, 0.45))]
  picture = Scene.of(sketch_of(strokes)).picture(0)
  expect is_level_ellipse(picture[0]) and is_level_ellipse(picture[1])
  expect openness(picture[0]).is_near(openness(picture[1]), 0.01)
}

test "a seat that's half as far below eye level is about half as open" {
  var hand = Hand(0, shake: 0.0)
  seats = [hand.oval(oval(100.0, 200.0, 0.3)), hand.oval(oval(100.0, 400.0, 0.3))]
  lines = [300.0, 400.0, 500.0].map(y => aimed(400.0, y, vec(900.0, 0.0)))
  picture = Scene.of(sketch_of(seats + lines)).picture(0)
  expect openness(picture[0]).is_near(0.2, 0.01) and openness(picture[1]).is_near(0.4, 0.01)
}

test "an oval that was left open is closed" {
  var hand = Hand(0, shake: 0.0)
  dots = Scene.of(sketch_of([hand.oval(oval(0.0, 0.0, 0.4))[..70]])).picture(0)[0]
  expect distance(dots[0].vec(), dots[69].vec()) < 0.2
}

test "a stool's legs stay on its seat, without denting it" (seed: u16) {
  var hand = Hand(seed)
  seat = hand.oval(oval(100.0, 100.0, 0.35))
  legs = [0.2, 1.5, 2.9].map(angle => {
    top = seat.min_by(it => distance(it, oval(100.0, 100.0, 0.35).point_at(angle)))
      else panic("empty")
    ruled(top.x, top.y + 4.0, top.x + hand.slip(8.0), top.y + 120.0)
  })

  picture = Scene.of(sketch_of([seat] + legs)).picture(0)
  expect is_level_ellipse(picture[0])
  for leg in picture[1..] { expect picture[0].has(leg[0]) }
}

fn shown_size(tab: BrowserTab, stroke: Int) -> Vec {
  Bounds.of(shown_stroke(tab, stroke))?.size() else panic("no points")
}

fn is_120_by(tab: BrowserTab, stroke: Int, height: F64, within: F64 = 3.0) -> Bool {
  (shown_size(tab, stroke) - vec(120.0, height)).max_abs_component() <= within
}

test "ovals that match a seat which a drag has opened leave it as it is" with test_tabs {
  set_time_limit(2m)
  tab = open_with(room[3..6])
  draw(tab, oval_round(vec(600.0, 250.0), height: 30.0))
  drag_by(tab, "Left", 0.0, -100.0)
  expect is_120_by(tab, 3, 54.0)
  for newest in 4..=5 {
    draw(tab, oval_round(vec(200.0 * F64(newest), 250.0), height: 54.0))
    for seat in 3..=newest { expect is_120_by(tab, seat, 54.0) }
  }

  reload(tab)
  expect legend(tab) == ["Left 3 strokes", "3 ovals"]
  for seat in 3..=5 { expect is_120_by(tab, seat, 54.0) }
  drag_by(tab, "Left", 0.0, 100.0)
  for seat in 3..=5 { expect is_120_by(tab, seat, 30.0, within: 1.5) }
  tab.type("Wobble", "100")
  for (seat, ink) in [(3, 30.0), (4, 54.0), (5, 54.0)] {
    expect is_120_by(tab, seat, ink, within: 0.2)
  }
}

test "a reset judges an oval that was drawn after a drag by its ink, until undo" with test_tabs {
  set_time_limit(2m)
  tab = open_with(room[3..6])
  draw(tab, oval_round(vec(600.0, 250.0), height: 30.0))
  drag_by(tab, "Left", 0.0, -100.0)
  draw(tab, oval_round(vec(800.0, 250.0), height: 54.0))
  for (button, height) in [("Reset points", 42.0), ("Undo", 54.0)] {
    press(tab, button)
    for seat in 3..=4 { expect is_120_by(tab, seat, height, within: 2.0) }
  }
}

test "the first oval isn't reshaped by a drag that came before it" with test_tabs {
  set_time_limit(2m)
  tab = open_with(room[3..6])
  drag_by(tab, "Left", 0.0, -100.0)
  draw(tab, oval_round(vec(600.0, 250.0), height: 40.0))
  expect legend(tab) == ["Left 3 strokes", "1 oval"] and is_120_by(tab, 3, 40.0)
}

// A drag of any of the points, by up to 1,000 pixels across and 250 down.
data Drag { point: u8, x: i8, y: i8 }

fn Drag.made_in(self, scene: Scene) -> Sketch {
  families = scene.perspective.families
  family = Int(@point) % families.size
  drag_point(scene, family, families[family].point + vec(8.0 * F64(@x), 2.0 * F64(@y)))
}

fn with_oval(sketch: Sketch, meant: Oval) -> Sketch {
  var hand = Hand(0, shake: 0.0)
  with_trace(sketch, hand.oval(meant))
}

// Whether the seats have one size and tilt, to a pixel and a half.
fn look_alike(a: [Dot], b: [Dot]) -> Bool {
  slant = [a, b].map(dots => {
    middle = bounds(dots).middle()
    dots.map(dot => (dot.vec() - middle).dot(vec(0.6, 0.8))).max() else panic("no dots")
  })

  (bounds(a).size() - bounds(b).size()).max_abs_component() <= 1.5
    and slant[0].is_near(slant[1], 1.5)
}

test "whatever was dragged before it, the first oval shows as it's drawn" (
  has_right: Bool,
  drags: [Drag; 3],
  place: (u8, u8),
  height: u8,
) {
  var sketch = drawing_of(if has_right { room[..] } else { room[..6] })
  for drag in drags { sketch = drag.made_in(Scene.of(sketch)) }
  center = vec(2000.0 + 4.0 * F64(place.0), 3.0 * F64(place.1))
  sketch = with_oval(sketch, oval(center.x, center.y, 0.1 + F64(height) / 400.0))
  last = sketch.strokes.size - 1
  expect look_alike(picture(sketch)[last], sketch.ink()[last])
}

type Step = drag(Drag) | draw(y: u8, height: u8) | copy_seat(which: u8)
type Steps = List<Step> where it.size <= 10

test "in any session, a copy of a seat changes none, and goes on matching it" (
  has_right: Bool,
  steps: Steps,
) {
  set_time_limit(2m)
  var sketch = drawing_of(if has_right { room[..] } else { room[..6] })
  var twins = List<(Int, Int)>()
  first = sketch.strokes.size
  for step in [Step.draw(40, 60)] + steps + [Step.copy_seat(0)] {
    (before, next) = (picture(sketch), sketch.strokes.size)

    // No two ovals touch, and nor do they touch a line.
    x = 500.0 + 300.0 * F64(next - first)
    match step {
      :drag(drag) => sketch = drag.made_in(Scene.of(sketch))
      :draw(y, height) =>
        sketch = with_oval(sketch, oval(x, 3.0 * F64(y), 0.1 + F64(height) / 400.0))
      :copy_seat(which) => {
        model = first + Int(which) % (next - first)
        seat = shape_of(before[model]).as_oval() else continue

        // A seat can show a little off its ink, and it's the ink's height that counts.
        ink = sketch.shape(model).as_oval() else panic("not an oval")
        sketch = with_oval(sketch, Oval { ..seat, center: vec(x, ink.center.y) })
        if sketch.shape(next) is not :oval(_) { return }
        twins.push((model, next))
        after = picture(sketch)
        for s in first..next { expect look_alike(after[s], before[s]) }
      }
    }

    shown = picture(sketch)
    for (model, twin) in twins { expect look_alike(shown[model], shown[twin]) }
  }
}

test "copies of a seat that are drawn far to its side change none, with no drag at all" {
  var sketch =
    with_oval(with_oval(drawing_of(room[3..6]), oval(500.0, 190.0, 0.1)), oval(500.0, 600.0, 0.7))
  before = picture(sketch)
  seat = shape_of(before[4]).as_oval() else panic("not an oval")
  for x in [1500.0, 2500.0] {
    sketch = with_oval(sketch, Oval { ..seat, center: vec(x, 600.0) })
  }

  for s in 3..5 { expect look_alike(picture(sketch)[s], before[s]) }
}

test "a copy of a seat that a drag has brought to eye level doesn't open the others" {
  var sketch =
    with_oval(with_oval(drawing_of(room[3..6]), oval(600.0, 250.0, 0.15)), oval(600.0, 500.0, 0.5))
  sketch = dragged(sketch, "Left", vec(100.0, 500.0))
  before = picture(sketch)
  for x in [800.0, 1000.0, 1200.0] { sketch = with_oval(sketch, oval(x, 500.0, 0.07)) }
  expect sketch.shape(7) is :oval(_) and look_alike(picture(sketch)[7], before[4])
  expect picture(sketch)[..5] == before
}

test "the first oval may go along with a horizon that a drag has tilted" {
  leaning = dragged(drawing_of(room), "Left", vec(100.0, -100.0))
  sketch = with_oval(leaning, Oval { ..oval(600.0, 500.0, 0.2), tilt: each(0.0, 0.1, 0.22) })
  expect look_alike(picture(sketch)[9], sketch.ink()[9])
}

test "an oval remembers the drag before it when the pins get new numbers" {
  var sketch =
    with_oval(dragged(drawing_of(room), "Left", vec(100.0, 0.0)), oval(600.0, 500.0, 0.3))
  (lost, name, to) = each(
    (0, "Left", vec(100.0, 0.0)),
    (3, "Right", vec(1150.0, 150.0)),
    (6, "Left", vec(100.0, 0.0)),
  )
  sketch = dragged(erased(sketch, [lost]), name, to)
  expect sketch.pins.size == 2 and look_alike(picture(sketch)[8], sketch.ink()[8])
}

test "an oval remembers the drag before it through a choice, and a drag while it's kept" {
  to = vec(100.0, 0.0)
  sketch = with_oval(dragged(drawing_of(room), "Left", to), oval(600.0, 500.0, 0.3))
  expect picture(forgotten(dragged(kept(sketch, [9]), "Left", to), [9])) == picture(sketch)
}

test "once the pins have gone, an oval counts as if there had been no drag" {
  (lines, seat) = (drawing_of(room[3..6]), oval(600.0, 250.0, 0.3))
  late = with_oval(dragged(lines, "Left", vec(100.0, 50.0)), seat)
  expect reset(late) == with_oval(lines, seat)

  // Left comes back unpinned, and is dragged again.
  [after, expected] = [late, with_oval(lines, seat)].map(sketch => {
    dragged(drawn_on(erased(sketch, [2]), [room[5]]), "Left", vec(100.0, 50.0))
  }) else panic("two sketches")

  expect picture(after) == picture(expected)
}

const level_lines: List<Ends> = [(600, 300, 800, 300), (600, 400, 800, 400), (600, 500, 800, 500)]

test "a nudge of Across tilts the lines, and hardly changes the seat" with test_tabs {
  set_time_limit(2m)
  tab = open_with(level_lines)
  draw(tab, oval_round(vec(400.0, 400.0), height: 40.0))
  expect legend(tab) == ["Across 3 strokes", "1 oval"]
  for down in [some(-20.0), some(-10.0), some(10.0), some(20.0), none] {
    match down {
      some(pixels) => drag_by(tab, "Across", 0.0, pixels)
      none => tab.press_in("Across vanishing point", "up")
    }

    expect shown_size(tab, 0).y > 2.0 and is_120_by(tab, 3, 40.0, within: 5.0)
    tab.click("Undo")
  }
}

test "a long drag of Across tilts a seat only so far, and a reset levels it" with test_tabs {
  set_time_limit(2m)
  tab = open_with(level_lines)
  draw(tab, oval_round(vec(400.0, 400.0), height: 40.0))
  for _ in 0..2 {
    drag_by(tab, "Across", 0.0, -100.0)
    expect distance(shown_size(tab, 3), vec(118.0, 44.0)) < 0.5
  }

  press(tab, "Reset points")
  expect is_120_by(tab, 3, 40.0, within: 2.0)
}

// A hand's level lines seldom come out quite level, and then their point is Left or Right.
fn expect_gentle_nudge(
  slips: [i8; 3],
  has_legs: Bool,
  place: (u8, u8),
  earlier: (i8, i8)?,
  degrees: u8,
  pixels: u8,
) {
  viewport = Viewport {}
  seat = Oval { ..oval(5.0 * F64(place.0), 2.5 * F64(place.1), 1.0 / 3.0), radius: 60.0 }

  // The lines are out of the seat's way.
  var lines = List.filled_by(3, i => (600, 700 + 100 * i, 800, 700 + 100 * i + Int(slips[i]) / 40))
  if has_legs {
    lines += helpers.legs.map(((x, top, _, foot)) => (x, top + 400, x, foot + 400))
  }

  var sketch = with_oval(drawing_of(lines), seat)
  level = Scene.of(sketch).perspective.level_families()[0]
  name = level.bearing.label
  var point = level.point
  if earlier is some((x, y)) {
    point = viewport.drag(point, vec(8.0 * F64(x), 2.5 * F64(y)))
    sketch = dragged(sketch, name, point)
  }

  travel = geometry.heading(F64(degrees) / 40.0) * (20.0 - F64(pixels) / 15.0)
  [before, after] = [sketch, dragged(sketch, name, viewport.drag(point, travel))].map(it => {
    bounds(picture(it)[lines.size]).size()
  }) else panic("two sketches")

  expect (after - before).max_abs_component() <= 5.0
}

test "in a view from the front, 20 pixels of any drag change a seat by 5 at most" (
  slips: [i8; 3],
  has_legs: Bool,
  place: (u8, u8),
  earlier: (i8, i8)?,
  degrees: u8,
  pixels: u8,
) {
  expect_gentle_nudge(slips, has_legs, place, earlier, degrees, pixels)
}

test "in a view from the front, a seat tilts as the lines do" {
  sketch = with_oval(drawing_of(level_lines), oval(400.0, 400.0, 0.3))
  seat = shape_of(picture(dragged(sketch, "Across", vec(10_400.0, -600.0)))[3]).as_oval()
    else panic("not an oval")
  expect seat.tilt.is_near(-0.1, 0.01) and seat.openness.is_near(0.3, 0.01)
}

test "a nudge is gentle after a long drag, and on a seat that's far above the lines" {
  expect_gentle_nudge([0, 0, 0], false, (48, 25), some((-26, -88)), 173, 0)
  expect_gentle_nudge([-80, 0, 120], false, (0, 0), none, 0, 0)
}
