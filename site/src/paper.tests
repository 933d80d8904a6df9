import test_tabs { BrowserTab, css }
import ./page_helpers { begin_stroke, draw, legend, open_blank_sheet, settle, shown_stroke }

with test_tabs

fn open_legs() -> BrowserTab {
  tab = open_blank_sheet()
  for x in [300.0, 400.0, 500.0, 600.0] { draw(tab, [vec(x, 200.0), vec(x, 320.0)]) }
  tab
}

test "one quick sweep of the eraser takes every stroke that it crosses, as one step" {
  tab = open_legs()
  tab.click("Eraser")
  begin_stroke(tab, [vec(550.0, 260.0), vec(350.0, 260.0)])
  expect tab.count(css(".rubbed")) == 2
  tab.pointer_up()
  settle()
  expect legend(tab) == ["2 left as drawn"]
  expect [0, 1].map(stroke => shown_stroke(tab, stroke)[0].x) == [300.0, 600.0]

  tab.click("Undo")
  expect legend(tab) == ["Upright 4 strokes"]
}

test "a tap of the eraser takes one stroke, and a tap on nothing isn't a step" {
  tab = open_legs()
  tab.press("e")
  draw(tab, [vec(305.0, 250.0)])
  draw(tab, [vec(100.0, 100.0)])
  expect legend(tab) == ["Upright 3 strokes"]
  tab.click("Undo")
  expect legend(tab) == ["Upright 4 strokes"]
}

test "an undo in mid-sweep doesn't leave the eraser holding a stroke that's gone" {
  tab = open_legs()
  tab.click("Eraser")
  begin_stroke(tab, [vec(650.0, 260.0), vec(450.0, 260.0)])
  tab.press("ctrl+z")
  tab.pointer_up()
  expect legend(tab) == ["Upright 3 strokes"]
}
