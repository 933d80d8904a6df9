import test_tabs { BrowserTab, wait }
import ./geometry { Dot, Vec, distance, heading, vec }
import ./hand { Hand }
import ./helpers { aimed, ruled, shaky_box, sketch_of }
import ./leaning { hold_new_strokes, move_point, release }
import ./page_helpers {
  drag_handle, draw, handle_place, legend, open_blank_sheet, settle, shown_stroke,
}
import ./pen
import ./scene { Scene, Wobble }
import ./shapes { Oval }
import ./sketch { Mark, Picture, Sketch }

const legs = [300.0, 400.0, 500.0]

// It's 88 pixels long, and swings up and down twice.
fn wave_from(start: Vec) -> List<Vec> {
  List.filled_by(23, i => start + vec(-4.0 * F64(i), -12.0 * (F64(i) * 0.571).sin()))
}

fn shown_strokes(tab: BrowserTab) -> List<List<Vec>> {
  List.filled_by(4, stroke => shown_stroke(tab, stroke))
}

// Leans three legs, and draws a wave from the top of the first.
fn open_wave() -> BrowserTab {
  tab = open_blank_sheet()
  for x in legs { draw(tab, [vec(x, 300.0), vec(x, 500.0)]) }
  drag_handle(tab, "Upright", handle_place(tab, "Upright") + vec(300.0, 0.0))
  leaning = [0, 1, 2].map(stroke => shown_stroke(tab, stroke))
  top = leaning[0][0]
  expect distance(top, vec(369.0, 328.0)) < 3.0

  draw(tab, wave_from(top))
  expect shown_strokes(tab)[..3] == leaning
  wave = shown_stroke(tab, 3)
  expect wave_from(top).all(point => wave.any(it => distance(it, point) < 0.1))
  tab
}

fn is_shifted_to(shown: [Vec], drawn: [Vec], start: Vec) -> Bool {
  shown.size == drawn.size
    and List
      .filled_by(drawn.size, i => distance(shown[i] - start, drawn[i] - drawn[0]))
      .all(slip => slip < 0.01)
}

fn stands_plumb(tab: BrowserTab, leg: Int) -> Bool {
  shown_stroke(tab, leg) == [vec(legs[leg], 300.0), vec(legs[leg], 500.0)]
}

test "a wave on a leaning corner follows it back along the slider" with test_tabs {
  set_time_limit(2m)
  tab = open_wave()
  wave = shown_stroke(tab, 3)
  tab.type("Wobble", "100")
  for leg in 0..3 { expect stands_plumb(tab, leg) }
  expect is_shifted_to(shown_stroke(tab, 3), wave, vec(300.0, 300.0))
  tab.type("Wobble", "50")
  expect is_shifted_to(shown_stroke(tab, 3), wave, shown_stroke(tab, 0)[0])
}

test "a wave follows its corner back when the points are reset, until undo" with test_tabs {
  set_time_limit(2m)
  tab = open_wave()
  leaning = shown_strokes(tab)
  tab.click("Reset points")
  settle()
  for leg in 0..3 { expect stands_plumb(tab, leg) }
  expect is_shifted_to(shown_stroke(tab, 3), leaning[3], vec(300.0, 300.0))

  tab.click("Undo")
  expect shown_strokes(tab) == leaning
  tab.reload()
  wait(3s)
  expect shown_strokes(tab) == leaning
}

test "a wave follows its corner back when the leg loses its point" with test_tabs {
  set_time_limit(2m)
  tab = open_wave()
  (wave, third) = (shown_stroke(tab, 3), shown_stroke(tab, 2))
  tab.click("Eraser")
  draw(tab, [third[0].mix(third[1], 0.5)])
  expect legend(tab) == ["3 left as drawn"]
  for leg in 0..2 { expect stands_plumb(tab, leg) }
  expect is_shifted_to(shown_stroke(tab, 2), wave, vec(300.0, 300.0))
}

type Kind = wave | ruled_line | line_to_point | seat

// A stroke that starts within 6 pixels of an end of another, as that shows with this much wobble.
data Drawing { kind: Kind, from: u8, slip: (i8, i8), turn: u8, wobble: Wobble }

type Change = slide | reset | erase(stroke: u8) | drag(point: u8, x: i8, y: i8)

fn place(picture: [List<Dot>], mark: Mark) -> Vec { picture[mark.stroke][mark.dot].vec() }

fn aimed_end(shown: [List<Dot>], drawing: Drawing) -> Mark {
  stroke = Int(drawing.from / 2) % shown.size
  Mark { stroke, dot: if drawing.from % 2 == 0 { 0 } else { shown[stroke].size - 1 } }
}

fn trace_of(scene: Scene, start: Vec, drawing: Drawing) -> List<Vec> {
  (way, families) = (heading(F64(drawing.turn)), scene.perspective.families)
  match drawing.kind {
    :wave => wave_from(vec(0.0, 0.0)).map(point => start + point.rotate(way))
    :line_to_point if not families.is_empty() =>
      aimed(start.x, start.y, families[Int(drawing.turn) % families.size].point, length: 70.0)
    :ruled_line | :line_to_point => aimed(start.x, start.y, start + way, length: 70.0)
    :seat => {
      var hand = Hand(drawing.turn)
      rim = hand.oval(Oval { center: vec(0.0, 0.0), radius: 30.0, openness: 0.4, tilt: 0.0 })
      rim.map(point => start + point - rim[Int(drawing.turn) % rim.size])
    }
  }
}

// Adds the stroke as the page does.
fn add_drawing(edit sketch: Sketch, drawing: Drawing) {
  scene = Scene.of(sketch)
  var shown = scene.picture(drawing.wobble)
  slip = vec(F64(drawing.slip.0), F64(drawing.slip.1)) / 32.0
  trace = trace_of(scene, place(shown, aimed_end(shown, drawing)) + slip, drawing)
  pen.commit(edit sketch, edit shown, trace)
  hold_new_strokes(edit sketch, scene.perspective, shown.size - 1)
}

// It erases among the first `earlier` strokes.
fn apply(edit sketch: Sketch, change: Change, earlier: Size) {
  match change {
    :slide => {}
    :reset => release(edit sketch)
    :erase(stroke) => if earlier > 1 { sketch.erase(Int(stroke) % earlier) }
    :drag(point, x, y) => {
      perspective = Scene.of(sketch).perspective
      if perspective.families.is_empty() { return }
      to = vec(400.0 + 6.0 * F64(x), -300.0 + 2.0 * F64(y))
      move_point(edit sketch, perspective, Int(point) % perspective.families.size, to)
    }
  }
}

fn leaning_box(seed: Int) -> Sketch {
  var sketch = sketch_of(shaky_box(seed))
  perspective = Scene.of(sketch).perspective
  upright = perspective.family_of(0) else panic("the legs have no point")
  move_point(edit sketch, perspective, upright, vec(1100.0, -400.0))
  sketch
}

// Each dot of the stroke that's joined to an earlier stroke, with all the dots that it joins.
fn corners_of(sketch: Sketch, stroke: Size) -> List<(Mark, List<Mark>)> {
  var corners = List<(Mark, List<Mark>)>()
  for dot, joint in sketch.strokes[stroke].joints {
    if joint is none { continue }
    var others = List<Mark>()
    for s, other in sketch.strokes[..stroke] {
      for d, it in other.joints {
        if it == joint { others.push(Mark { stroke: s, dot: d }) }
      }
    }

    if not others.is_empty() { corners.push((Mark { stroke, dot }, others)) }
  }

  corners
}

fn gap_at(picture: [List<Dot>], mark: Mark, others: [Mark]) -> F64 {
  others.map(other => distance(place(picture, mark), place(picture, other))).min() else 0.0
}

fn is_far_from_ink(sketch: Sketch, mark: Mark, others: [Mark]) -> Bool {
  ink = sketch.ink()
  others.all(other => (place(ink, mark) - place(ink, other)).max_abs_component() > 20.01)
}

test "a stroke that's joined far from the ink gives way, whatever happens next" (
  seed: u8,
  drawing: Drawing,
  change: Change,
  wobble: Wobble,
) {
  var without = leaning_box(seed)
  var sketch = without
  add_drawing(edit sketch, Drawing { ..drawing, wobble: drawing.wobble / 3 })
  if not corners_of(sketch, 9).any(((mark, others)) => is_far_from_ink(sketch, mark, others)) {
    return
  }

  var as_left = Scene.of(without).picture(drawing.wobble / 3)
  as_left.push(sketch.strokes[9].dots)
  gaps =
    Map.of(corners_of(sketch, 9), ((mark, others)) => (mark.dot, gap_at(as_left, mark, others)))

  apply(edit sketch, change, 9)
  apply(edit without, change, 9)
  (scene, alone, last) = (Scene.of(sketch), Scene.of(without), without.strokes.size)
  shown = scene.picture(wobble)

  // A later line can be the third that makes a point, and then the others rightly straighten.
  if scene.is_fixed[..last] == alone.is_fixed { expect shown[..last] == alone.picture(wobble) }
  expect scene.picture(100)[..last] == without.ink()

  corners = corners_of(sketch, last)
  for (mark, others) in corners {
    expect gap_at(shown, mark, others) <= (gaps.get(mark.dot) else panic("a new joint")) + 0.3
  }

  if scene.is_fixed[last] and corners.size == 1 {
    (dots, ink) = (shown[last].map(dot => dot.vec()), sketch.ink()[last].map(dot => dot.vec()))
    expect is_shifted_to(dots, ink, dots[0])
  }
}

test "in any session, a stroke with no point lands where it's drawn, and none comes off" (
  seed: u8,
  steps: [(Drawing, Change)],
) {
  var sketch = leaning_box(seed)
  for (drawing, change) in steps[..min(steps.size, 8)] {
    add_drawing(edit sketch, drawing)
    (drawn, last) = (Scene.of(sketch), sketch.strokes.size - 1)
    if drawn.is_fixed[last] {
      expect drawn.picture(drawing.wobble)[last] == sketch.ink()[last]
    }

    apply(edit sketch, change, sketch.strokes.size)
    scene = Scene.of(sketch)
    for wobble in [0, 50, 100] {
      shown = scene.picture(wobble)
      for (mark, others) in List
          .filled_by(shown.size, s => corners_of(sketch, s))
          .flat_map(it => it) {
        expect gap_at(shown, mark, others) <= vec(20.0, 20.0).length()
      }
    }
  }
}
