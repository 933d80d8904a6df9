import test_tabs { BrowserTab, css }
import ./helpers { legs }
import ./page_helpers {
  begin_stroke, draw, handle_place, legend, open_blank_sheet, open_with, paper, pull_handle, settle,
  shown_stroke,
}

with test_tabs

fn open_legs() -> BrowserTab {
  tab = open_blank_sheet()
  for x in [300.0, 400.0, 500.0, 600.0] { draw(tab, [vec(x, 200.0), vec(x, 320.0)]) }
  tab
}

test "one quick sweep of the eraser takes every stroke that it crosses, as one step" {
  tab = open_legs()
  tab.click("Eraser")
  begin_stroke(tab, [vec(550.0, 260.0), vec(350.0, 260.0)])
  expect tab.count(css(".rubbed")) == 2
  tab.pointer_up()
  settle()
  expect legend(tab) == ["2 left as drawn"]
  expect [0, 1].map(stroke => shown_stroke(tab, stroke)[0].x) == [300.0, 600.0]

  tab.click("Undo")
  expect legend(tab) == ["Upright 4 strokes"]
}

test "a sweep that leaves two legs takes their point, and one undo brings it back" {
  tab = open_with(legs + [(600, 300, 600, 500)])
  expect legend(tab) == ["Upright 4 strokes"]
  tab.click("Eraser")
  draw(tab, [vec(250.0, 400.0), vec(450.0, 400.0)])
  expect legend(tab) == ["2 left as drawn"]
  tab.click("Undo")
  expect legend(tab) == ["Upright 4 strokes"]
}

test "a tap of the eraser takes one stroke, and a tap on nothing isn't a step" {
  tab = open_legs()
  tab.press("e")
  draw(tab, [vec(305.0, 250.0)])
  draw(tab, [vec(100.0, 100.0)])
  expect legend(tab) == ["Upright 3 strokes"]
  tab.click("Undo")
  expect legend(tab) == ["Upright 4 strokes"]
}

test "an undo in mid-sweep doesn't leave the eraser holding a stroke that's gone" {
  tab = open_legs()
  tab.click("Eraser")
  begin_stroke(tab, [vec(650.0, 260.0), vec(450.0, 260.0)])
  tab.press("ctrl+z")
  tab.pointer_up()
  expect legend(tab) == ["Upright 3 strokes"]
}

test "after scrolling and zooming, a stroke lands under the pointer" {
  tab = open_blank_sheet()
  tab.scroll_by(paper(), 100.0, 50.0)
  tab.click("Zoom in")
  draw(tab, [vec(300.0, 200.0), vec(500.0, 300.0)])

  (box, sheet) = (tab.bounding_box(css(".stroke")), tab.bounding_box(paper()))
  expect (box.x - sheet.x).is_near(300.0, 3.0) and (box.y - sheet.y).is_near(200.0, 3.0)
  points = shown_stroke(tab, 0)
  expect points[points.size - 1] - points[0] == vec(100.0, 50.0)
}

test "a second finger moves the paper, and neither finger draws" {
  tab = open_legs()
  before = tab.bounding_box(css(".strokes"))
  tab.finger_down(paper(), 700.0, 400.0)
  tab.finger_move(paper(), 720.0, 400.0)
  tab.finger_down(paper(), 820.0, 400.0, finger: 2)
  tab.finger_move(paper(), 920.0, 400.0, finger: 2)
  tab.finger_up(finger: 2)
  tab.finger_up()
  expect legend(tab) == ["Upright 4 strokes"]
  expect tab.bounding_box(css(".strokes")).width.is_near(2.0 * before.width, 6.0)

  tab.finger_down(paper(), 700.0, 500.0)
  tab.finger_move(paper(), 800.0, 500.0)
  tab.finger_up()
  expect legend(tab) == ["Upright 4 strokes", "1 left as drawn"]
}

test "zoomed right in, a quick sweep of the eraser takes a stroke between two of its dots" {
  tab = open_blank_sheet()
  middle = vec(tab.bounding_box(paper()).width / 2.0, tab.bounding_box(paper()).height / 2.0)
  draw(tab, [middle - vec(0.0, 52.5), middle + vec(0.0, 47.5)])
  for _ in 0..5 { tab.click("Zoom in") }
  tab.click("Eraser")
  draw(tab, [middle - vec(40.0, 0.0), middle + vec(40.0, 0.0)])
  expect tab.count(css(".stroke")) == 0
}

test "a zoom key in mid-sweep doesn't throw the eraser across strokes that it never touched" {
  tab = open_legs()
  tab.click("Eraser")
  begin_stroke(tab, [vec(340.0, 100.0), vec(340.0, 280.0)])
  tab.press("-")
  tab.point_at(paper(), 340.0, 290.0)
  tab.pointer_up()
  expect legend(tab) == ["Upright 4 strokes"]
}

test "a hand that brushes a handle doesn't lose the stroke that's being drawn" {
  tab = open_legs()
  begin_stroke(tab, [vec(100.0, 400.0), vec(200.0, 400.0)])
  tab.finger_down("Upright vanishing point", 22.0, 22.0)
  tab.finger_move("Upright vanishing point", 22.0, 40.0)
  tab.finger_up()
  tab.pointer_up()
  expect legend(tab) == ["Upright 4 strokes", "1 left as drawn"] and tab.is_disabled("Reset points")
}

// All that can be done in mid-stroke, other than to cancel it or to replace the sketch.
fn interfere(tab: BrowserTab, way: Str) {
  match way {
    "wheel" => tab.scroll_by(paper(), 0.0, 80.0)
    "nudge" => tab.press_in("Upright vanishing point", "shift+down")
    "Zoom in" | "Zoom out" => tab.tap(way)
    "Upright vanishing point" => {
      tab.finger_down(way, 22.0, 22.0)
      tab.finger_move(way, 22.0, 60.0)
      tab.finger_up()
    }
    else => tab.press(way)
  }
}

test "a stroke lands where it's drawn and moves nothing, whatever else is pressed meanwhile" {
  set_time_limit(2m)
  tab = open_legs()
  before = tab.bounding_box(css(".strokes"))
  for way in [
    "+",
    "-",
    "0",
    "left",
    "r",
    "e",
    "wheel",
    "nudge",
    "Zoom in",
    "Zoom out",
    "Upright vanishing point",
  ] {
    tab.press("p")
    begin_stroke(tab, [vec(100.0, 400.0), vec(150.0, 400.0)])
    interfere(tab, way)
    tab.point_at(paper(), 200.0, 400.0)
    tab.pointer_up()
    settle()
    expect (way, shown_stroke(tab, 4)) == (way, [vec(100.0, 400.0), vec(200.0, 400.0)])
    tab.press("ctrl+z")
    expect (way, tab.bounding_box(css(".strokes"))) == (way, before)
  }
}

test "a hand on the paper neither draws nor ends the drag of a point" {
  tab = open_legs()
  pull_handle(tab, "Upright", vec(800.0, 60.0))
  tab.finger_down(paper(), 900.0, 400.0)
  tab.finger_move(paper(), 950.0, 400.0)
  tab.finger_up()
  tab.point_at(paper(), 700.0, 200.0)
  tab.pointer_up()
  expect legend(tab) == ["Upright 4 strokes"]
  expect geometry.distance(handle_place(tab, "Upright"), vec(700.0, 200.0)) < 1.5
}
