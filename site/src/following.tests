import random
import test_tabs { BrowserTab, wait }
import ./edit_helpers { dragged, drawing_of, erased, reset, with_trace }
import ./geometry { Dot, Vec, direction, distance, heading, vec }
import ./hand { Hand }
import ./helpers { aimed, legs, ruled, shaky_box, sketch_of, trace_of, worst_stray }
import ./leaning { drag_point }
import ./ovals { Oval }
import ./page_helpers {
  bow, drag_handle, draw, handle_place, legend, open_blank_sheet, settle, shown_stroke,
  shown_strokes,
}
import ./scene { Scene, Wobble }
import ./sketch { Mark, Picture, Sketch }

// It's 88 pixels long, and swings up and down twice.
fn wave_from(start: Vec) -> List<Vec> {
  List.filled_by(23, i => start + vec(-4.0 * F64(i), -12.0 * (F64(i) * 0.571).sin()))
}

// Leans three legs, and draws a wave from the top of the first.
fn open_wave() -> BrowserTab {
  tab = open_blank_sheet()
  for leg in legs { draw(tab, trace_of(leg)) }
  drag_handle(tab, "Upright", handle_place(tab, "Upright") + vec(300.0, 0.0))
  leaning = [0, 1, 2].map(stroke => shown_stroke(tab, stroke))
  top = leaning[0][0]
  expect distance(top, vec(369.0, 328.0)) < 3.0

  draw(tab, wave_from(top))
  expect shown_strokes(tab)[..3] == leaning
  wave = shown_stroke(tab, 3)
  expect wave_from(top).all(point => wave.any(it => distance(it, point) < 0.1))
  tab
}

fn is_shifted_to(shown: [Vec], drawn: [Vec], start: Vec) -> Bool {
  shown.size == drawn.size
    and List
      .filled_by(drawn.size, i => distance(shown[i] - start, drawn[i] - drawn[0]))
      .all(slip => slip < 0.01)
}

fn stands_plumb(tab: BrowserTab, leg: Int) -> Bool { shown_stroke(tab, leg) == trace_of(legs[leg]) }

test "a wave on a leaning corner follows it back along the slider" with test_tabs {
  set_time_limit(2m)
  tab = open_wave()
  wave = shown_stroke(tab, 3)
  tab.type("Wobble", "100")
  for leg in 0..3 { expect stands_plumb(tab, leg) }
  expect is_shifted_to(shown_stroke(tab, 3), wave, vec(300.0, 300.0))
  tab.type("Wobble", "50")
  expect is_shifted_to(shown_stroke(tab, 3), wave, shown_stroke(tab, 0)[0])
}

test "a wave follows its corner back when the points are reset, until undo" with test_tabs {
  set_time_limit(2m)
  tab = open_wave()
  leaning = shown_strokes(tab)
  tab.click("Reset points")
  settle()
  for leg in 0..3 { expect stands_plumb(tab, leg) }
  expect is_shifted_to(shown_stroke(tab, 3), leaning[3], vec(300.0, 300.0))

  tab.click("Undo")
  expect shown_strokes(tab) == leaning
  tab.reload()
  wait(3s)
  expect shown_strokes(tab) == leaning
}

test "a wave follows its corner back when the leg loses its point" with test_tabs {
  set_time_limit(2m)
  tab = open_wave()
  (wave, third) = (shown_stroke(tab, 3), shown_stroke(tab, 2))
  tab.click("Eraser")
  draw(tab, [third[0].mix(third[1], 0.5)])
  expect legend(tab) == ["3 left as drawn"]
  for leg in 0..2 { expect stands_plumb(tab, leg) }
  expect is_shifted_to(shown_stroke(tab, 2), wave, vec(300.0, 300.0))
}

type Kind = wave | ruled_line | line_to_point | seat

// A stroke that starts within 6 pixels of an end of another, as that shows with this much wobble.
data Drawing { kind: Kind, from: u8, slip: (i8, i8), turn: u8, wobble: Wobble }

type Change = slide | reset | erase(stroke: u8) | drag(point: u8, x: i8, y: i8)

fn place(picture: [List<Dot>], mark: Mark) -> Vec { picture[mark.stroke][mark.dot].vec() }

fn aimed_end(shown: [List<Dot>], drawing: Drawing) -> Mark {
  stroke = Int(drawing.from / 2) % shown.size
  Mark { stroke, dot: if drawing.from % 2 == 0 { 0 } else { shown[stroke].size - 1 } }
}

fn trace_for(scene: Scene, start: Vec, drawing: Drawing) -> List<Vec> {
  (way, families) = (heading(F64(drawing.turn)), scene.perspective.families)
  match drawing.kind {
    :wave => wave_from(vec(0.0, 0.0)).map(point => start + point.rotate(way))
    :line_to_point if not families.is_empty() =>
      aimed(start.x, start.y, families[Int(drawing.turn) % families.size].point, length: 70.0)
    :ruled_line | :line_to_point => aimed(start.x, start.y, start + way, length: 70.0)
    :seat => {
      var hand = Hand(drawing.turn)
      rim = hand.oval(Oval { center: vec(0.0, 0.0), radius: 30.0, openness: 0.4, tilt: 0.0 })
      rim.map(point => start + point - rim[Int(drawing.turn) % rim.size])
    }
  }
}

fn add_drawing(edit sketch: Sketch, drawing: Drawing) {
  scene = Scene.of(sketch)
  shown = scene.picture(drawing.wobble)
  slip = vec(F64(drawing.slip.0), F64(drawing.slip.1)) / 32.0
  trace = trace_for(scene, place(shown, aimed_end(shown, drawing)) + slip, drawing)
  sketch = with_trace(sketch, trace, wobble: drawing.wobble)
}

// It erases among the first `earlier` strokes.
fn apply(edit sketch: Sketch, change: Change, earlier: Size) {
  match change {
    :slide => {}
    :reset => sketch = reset(sketch)
    :erase(stroke) => if earlier > 1 { sketch = erased(sketch, [Int(stroke) % earlier]) }
    :drag(point, x, y) => {
      scene = Scene.of(sketch)
      count = scene.perspective.families.size
      to = vec(400.0 + 6.0 * F64(x), -300.0 + 2.0 * F64(y))
      if count > 0 { sketch = drag_point(scene, Int(point) % count, to) }
    }
  }
}

fn leaning_box(seed: Int) -> Sketch {
  dragged(sketch_of(shaky_box(seed)), "Upright", vec(1100.0, -400.0))
}

// Each dot of the stroke that's joined to an earlier stroke, with all the dots that it joins.
fn corners_of(sketch: Sketch, stroke: Size) -> List<(Mark, List<Mark>)> {
  var corners = List<(Mark, List<Mark>)>()
  for dot, joint in sketch.strokes[stroke].joints {
    if joint is none { continue }
    var others = List<Mark>()
    for s, other in sketch.strokes[..stroke] {
      for d, it in other.joints {
        if it == joint { others.push(Mark { stroke: s, dot: d }) }
      }
    }

    if not others.is_empty() { corners.push((Mark { stroke, dot }, others)) }
  }

  corners
}

fn gap_at(picture: [List<Dot>], mark: Mark, others: [Mark]) -> F64 {
  others.map(other => distance(place(picture, mark), place(picture, other))).min() else 0.0
}

fn is_joined_far(sketch: Sketch, stroke: Size) -> Bool {
  ink = sketch.ink()
  corners_of(sketch, stroke).any(((mark, others)) => {
    others.all(other => (place(ink, mark) - place(ink, other)).max_abs_component() > 20.01)
  })
}

fn fixed_strokes(scene: Scene) -> List<Bool> { scene.roles.map(role => role.is_fixed) }

fn expect_to_give_way(seed: Int, drawing: Drawing, change: Change, wobble: Wobble) {
  var without = leaning_box(seed)
  var sketch = without
  add_drawing(edit sketch, Drawing { ..drawing, wobble: drawing.wobble / 3 })
  if not is_joined_far(sketch, 9) { return }

  // The gap that was left from each dot to each that it joins, which is known by its ink.
  var as_left = Scene.of(without).picture(drawing.wobble / 3), gaps = Map<(Size, Dot), F64>()
  as_left.push(sketch.strokes[9].dots)
  for (mark, others) in corners_of(sketch, 9) {
    for other in others {
      gaps[(mark.dot, sketch.strokes[other.stroke].dots[other.dot])] =
        gap_at(as_left, mark, [other])
    }
  }

  apply(edit sketch, change, 9)
  apply(edit without, change, 9)
  (scene, alone, last) = (Scene.of(sketch), Scene.of(without), without.strokes.size)
  shown = scene.picture(wobble)

  // Erasing may have left it with only joints that are near the ink.
  if not is_joined_far(sketch, last) { return }

  // A later line can be the third that makes a point, and then the others rightly straighten.
  if fixed_strokes(scene)[..last] == fixed_strokes(alone) {
    expect shown[..last] == alone.picture(wobble)
  }

  expect scene.picture(100)[..last] == without.ink()

  corners = corners_of(sketch, last)
  for (mark, others) in corners {
    expect others.any(other => {
      left = gaps.get((mark.dot, sketch.strokes[other.stroke].dots[other.dot])) else panic("new")
      gap_at(shown, mark, [other]) <= left + 0.3
    })
  }

  if scene.is_fixed(last) and corners.size == 1 {
    (dots, ink) = (shown[last].map(dot => dot.vec()), sketch.ink()[last].map(dot => dot.vec()))
    expect is_shifted_to(dots, ink, dots[0])
  }
}

test "a stroke that's joined far from the ink gives way, whatever happens next" (
  seed: u8,
  drawing: Drawing,
  change: Change,
  wobble: Wobble,
) {
  expect_to_give_way(seed, drawing, change, wobble)
}

test "a seat's gap doesn't widen when the stroke that it touched is erased from its corner" {
  seat = Drawing { kind: :seat, from: 40, slip: (61, 0), turn: 70, wobble: 51 }
  expect_to_give_way(171, seat, :erase(6), 11)
}

test "in any session, a stroke with no point lands where it's drawn, and none comes off" (
  seed: u8,
  steps: [(Drawing, Change)],
) {
  var sketch = leaning_box(seed)
  for (drawing, change) in steps[..min(steps.size, 8)] {
    add_drawing(edit sketch, drawing)
    (drawn, last) = (Scene.of(sketch), sketch.strokes.size - 1)
    if drawn.is_fixed(last) {
      expect drawn.picture(drawing.wobble)[last] == sketch.ink()[last]
    }

    apply(edit sketch, change, sketch.strokes.size)
    scene = Scene.of(sketch)
    for wobble in [0, 50, 100] {
      shown = scene.picture(wobble)
      for (mark, others) in List
          .filled_by(shown.size, s => corners_of(sketch, s))
          .flat_map(it => it) {
        expect gap_at(shown, mark, others) <= vec(20.0, 20.0).length()
      }
    }
  }
}

fn any_i8(edit rng: random.Rng) -> i8 { i8(rng.below(256) - 128) }

// Eight strokes, with a change after half of them. Even odds make more followers of followers than
// generated steps do.
fn session(seed: Int) -> List<(Drawing, Change)> {
  var rng = random.new(seed)
  List.filled_by(8, _ => {
    drawing = Drawing {
      kind: Kind.all[rng.below(4)],
      from: u8(rng.below(256)),
      slip: (any_i8(edit rng), any_i8(edit rng)),
      turn: u8(rng.below(256)),
      wobble: rng.below(40),
    }

    erase = Change.erase(u8(rng.below(256)))
    drag = Change.drag(u8(rng.below(256)), any_i8(edit rng), any_i8(edit rng))
    (drawing, [Change.slide, :slide, :slide, :reset, erase, drag][rng.below(6)])
  })
}

fn expect_earlier_strokes_to_stay(before: Scene, after: Scene) {
  (sketch, last) = (after.sketch, before.sketch.strokes.size)
  follows = after.roles.map(role => role.follows)

  // A later line can be the third that makes a point, and then the others rightly straighten.
  if not follows[last] or fixed_strokes(after)[..last] != fixed_strokes(before) { return }

  // Followers that are joined near each other's ink are straightened together, as a panel is.
  joins_panel = not after.is_fixed(last) and corners_of(sketch, last).any(((mark, others)) => {
    others.any(other => follows[other.stroke] and is_near(sketch, other, mark))
  })

  for wobble in [0, 50, 100] {
    now = after.picture(wobble)
    for s, dots in before.picture(wobble) {
      expect now[s] == dots or (joins_panel and follows[s] and wobble < 100)
    }
  }
}

// The gaps of followers with no point are proved, so this is about those that are straightened.
fn expect_no_wider_gaps(scene: Scene, wobble: Wobble) {
  (closed, shown) = (scene.picture(0), scene.picture(wobble))
  for stroke, role in scene.roles {
    if not role.follows or role.is_fixed { continue }
    ties = scene.sketch.strokes[stroke].ties else panic("no ties")
    for (mark, others) in corners_of(scene.sketch, stroke) {
      tie = ties.first_where(it => it.dot == mark.dot) else continue
      left = vec(F64(tie.gap.x), F64(tie.gap.y)).length() / 10.0
      expect ties.all(
        it => it.dot != mark.dot or vec(F64(it.gap.x), F64(it.gap.y)).length() / 10.0 >= left
      )

      // It's on its way to the hub, which a stroke that's left as drawn may be some way from.
      to_hub = gap_at(closed, mark, [tie.onto]) * (1.0 - F64(wobble) / 100.0)
      expect gap_at(shown, mark, others) <= left + to_hub + 0.3
    }
  }
}

fn expect_followers_to_give_way(seed: Int) {
  var sketch = leaning_box(seed)
  for (drawing, change) in session(seed) {
    before = Scene.of(sketch)
    add_drawing(edit sketch, drawing)
    expect_earlier_strokes_to_stay(before, Scene.of(sketch))
    apply(edit sketch, change, sketch.strokes.size)
  }

  expect_no_wider_gaps(Scene.of(sketch), seed % 100)
}

test "in any session, a follower moves no earlier stroke and keeps its gaps" (seed: u16) {
  expect_followers_to_give_way(seed)
}

test "a line on a corner that a follower with no point began doesn't move a point" {
  expect_followers_to_give_way(each(1169, 1547))
}

test "a follower doesn't loosen an earlier follower's limit by making their piece larger" {
  expect_followers_to_give_way(each(1119, 2499))
}

test "a second seat that follows doesn't change the first" { expect_followers_to_give_way(6) }

test "a line's gap doesn't widen along the slider as the wave that it's on bends" {
  expect_followers_to_give_way(9890)
}

test "followers keep their gaps beside a given-up line that holds a wide corner" {
  expect_followers_to_give_way(68)
}

fn leaning_legs() -> Sketch { dragged(drawing_of(legs), "Upright", vec(1100.0, -400.0)) }

fn straight(sketch: Sketch, stroke: Size) -> List<Vec> {
  Scene.of(sketch).picture(0)[stroke].map(dot => dot.vec())
}

fn last_of(points: [Vec]) -> Vec { points[points.size - 1] }

test "a wave on a wave goes along too, and each keeps its gap when a leg is erased" {
  var sketch = leaning_legs()
  sketch = with_trace(sketch, wave_from(straight(sketch, 1)[0] + vec(3.0, -5.0)))
  first = straight(sketch, 3)
  sketch =
    with_trace(sketch, wave_from(vec(0.0, 0.0)).map(it => last_of(first) + vec(-it.y, it.x - 2.0)))
  second = straight(sketch, 4)

  sketch = erased(sketch, [0])
  expect is_shifted_to(straight(sketch, 2), first, vec(403.0, 295.0))
  expect is_shifted_to(straight(sketch, 3), second, last_of(straight(sketch, 2)) - vec(0.0, 2.0))
}

test "a rail with no point stretches between corners that go back differently, and stays ruled" {
  var sketch = leaning_legs()
  (top, foot) = (straight(sketch, 0)[0], last_of(straight(sketch, 2)))
  sketch = with_trace(sketch, ruled(top.x, top.y, foot.x, foot.y))
  sketch = reset(sketch)
  rail = straight(sketch, 3)
  expect rail[0] == vec(300.0, 300.0) and last_of(rail) == vec(500.0, 500.0)
  expect bow(rail) < 0.15
}

test "a stroke that's joined within 20 pixels of the ink keeps every dot, and holds its corner" {
  for (start, is_held) in [(320.0, true), (320.1, false)] {
    var sketch = drawing_of(legs)
    sketch = dragged(sketch, "Upright", vec(4300.0, -19_600.0))
    sketch = with_trace(sketch, wave_from(vec(start, 300.0)))
    sketch = dragged(sketch, "Upright", vec(-500.0, -400.0))
    expect (Scene.of(sketch).picture(0)[3] == sketch.ink()[3]) == is_held
    expect (straight(sketch, 0)[0] == vec(start, 300.0)) == is_held
    expect distance(straight(sketch, 0)[0], straight(sketch, 3)[0]) < 12.0
  }
}

test "a stroke doesn't tie together two corners that only meet as they lean" {
  var sketch = leaning_legs()
  top = straight(sketch, 0)[0]
  sketch = dragged(sketch, "Upright", vec(400.0, -9000.0))
  sketch = with_trace(sketch, wave_from(vec(0.0, 0.0)).map(it => top + vec(it.y + 4.0, it.x)))
  sketch = dragged(sketch, "Upright", vec(1100.0, -400.0))
  sketch = with_trace(sketch, wave_from(top))
  sketch = reset(sketch)
  expect Scene.of(sketch).picture(0)[3] == sketch.ink()[3]
  expect straight(sketch, 0)[0] == vec(300.0, 300.0) and straight(sketch, 4)[0] == vec(300.0, 300.0)
}

test "a rough panel that's added to a leaning corner is still ruled toward its points" {
  var sketch = leaning_box(1)
  scene = Scene.of(sketch)
  [upright, left] = [0, 3].map(s => {
    scene.perspective.families[scene.perspective.family_of(s) else panic("no point")].point
  }) else panic("two points")

  start = last_of(straight(sketch, 1))
  (along, down) = (direction(start, left) * 90.0, direction(upright, start) * 90.0)
  corners = [start, start + along, start + along + down + vec(4.0, -9.0), start + down]
  for i, from in corners {
    to = corners[(i + 1) % 4]
    sketch = with_trace(sketch, ruled(from.x, from.y, to.x, to.y))
  }

  expect not fixed_strokes(Scene.of(sketch)).has(true) and worst_stray(Scene.of(sketch)) < 0.4
  expect Scene.of(sketch).picture(0)[..9] == scene.picture(0)
}

test "a sketch that was saved without ties opens, with its wave on its corner" with test_tabs {
  tab = open_blank_sheet()
  tab.store(
    :local,
    "sketch",
    """
      \{"sketch": \{"joints_made": 1, "pins": [], "strokes": [
        \{"dots": [\{"x": 3000, "y": 3000}, \{"x": 3000, "y": 5000}], "joints": [0, null]},
        \{"dots": [\{"x": 3690, "y": 3280}, \{"x": 3600, "y": 3200}, \{"x": 3500, "y": 3280}],
          "joints": [0, null, null]}]}}
      """,
  )
  tab.reload()
  wait(3s)
  expect stands_plumb(tab, 0)
  expect shown_stroke(tab, 1) == [vec(300.0, 300.0), vec(291.0, 292.0), vec(281.0, 300.0)]
}

test "followers can make a point, which a later follower takes without moving it" {
  var sketch = leaning_legs()
  point = vec(1300.0, 500.0)
  for leg in 0..3 {
    top = straight(sketch, leg)[0]
    sketch = with_trace(sketch, aimed(top.x, top.y, point, length: 60.0))
  }

  [_, made] = Scene.of(sketch).perspective.families else panic("not two points")
  foot = last_of(straight(sketch, 2))
  sketch = with_trace(sketch, aimed(foot.x, foot.y, point + vec(0.0, 80.0)))
  [_, taken] = Scene.of(sketch).perspective.families else panic("not two points")
  expect taken.strokes == [3, 4, 5, 6] and taken.point == made.point
}
