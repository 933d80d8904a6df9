import test_tabs { BrowserTab, wait }
import ./geometry { Vec, distance, vec }
import ./page_helpers {
  drag_handle, draw, handle_place, legend, open_blank_sheet, settle, shown_stroke,
}

const legs = [300.0, 400.0, 500.0]

// It's 88 pixels long, and swings up and down twice.
fn wave_from(start: Vec) -> List<Vec> {
  List.filled_by(23, i => start + vec(-4.0 * F64(i), -12.0 * (F64(i) * 0.571).sin()))
}

fn shown_strokes(tab: BrowserTab) -> List<List<Vec>> {
  List.filled_by(4, stroke => shown_stroke(tab, stroke))
}

// Leans three legs, and draws a wave from the top of the first.
fn open_wave() -> BrowserTab {
  tab = open_blank_sheet()
  for x in legs { draw(tab, [vec(x, 300.0), vec(x, 500.0)]) }
  drag_handle(tab, "Upright", handle_place(tab, "Upright") + vec(300.0, 0.0))
  leaning = [0, 1, 2].map(stroke => shown_stroke(tab, stroke))
  top = leaning[0][0]
  expect distance(top, vec(369.0, 328.0)) < 3.0

  draw(tab, wave_from(top))
  expect shown_strokes(tab)[..3] == leaning
  wave = shown_stroke(tab, 3)
  expect wave_from(top).all(point => wave.any(it => distance(it, point) < 0.1))
  tab
}

fn is_shifted_to(shown: [Vec], drawn: [Vec], start: Vec) -> Bool {
  shown.size == drawn.size
    and List
      .filled_by(drawn.size, i => distance(shown[i] - start, drawn[i] - drawn[0]))
      .all(slip => slip < 0.01)
}

fn stands_plumb(tab: BrowserTab, leg: Int) -> Bool {
  shown_stroke(tab, leg) == [vec(legs[leg], 300.0), vec(legs[leg], 500.0)]
}

test "a wave on a leaning corner follows it back along the slider" with test_tabs {
  set_time_limit(2m)
  tab = open_wave()
  wave = shown_stroke(tab, 3)
  tab.type("Wobble", "100")
  for leg in 0..3 { expect stands_plumb(tab, leg) }
  expect is_shifted_to(shown_stroke(tab, 3), wave, vec(300.0, 300.0))
  tab.type("Wobble", "50")
  expect is_shifted_to(shown_stroke(tab, 3), wave, shown_stroke(tab, 0)[0])
}

test "a wave follows its corner back when the points are reset, until undo" with test_tabs {
  set_time_limit(2m)
  tab = open_wave()
  leaning = shown_strokes(tab)
  tab.click("Reset points")
  settle()
  for leg in 0..3 { expect stands_plumb(tab, leg) }
  expect is_shifted_to(shown_stroke(tab, 3), leaning[3], vec(300.0, 300.0))

  tab.click("Undo")
  expect shown_strokes(tab) == leaning
  tab.reload()
  wait(3s)
  expect shown_strokes(tab) == leaning
}

test "a wave follows its corner back when the leg loses its point" with test_tabs {
  set_time_limit(2m)
  tab = open_wave()
  (wave, third) = (shown_stroke(tab, 3), shown_stroke(tab, 2))
  tab.click("Eraser")
  draw(tab, [third[0].mix(third[1], 0.5)])
  expect legend(tab) == ["3 left as drawn"]
  for leg in 0..2 { expect stands_plumb(tab, leg) }
  expect is_shifted_to(shown_stroke(tab, 2), wave, vec(300.0, 300.0))
}
