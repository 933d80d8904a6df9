import test_tabs { css, open_tab }
import ./geometry { vec }
import ./helpers { legs }
import ./page_helpers {
  begin_stroke, click_at, drag_box, drag_handle, draw, hint, legend, open_with, paper, select,
  selected,
}

with test_tabs

test "a click selects or deselects the nearest stroke, and changes nothing in the sketch" {
  tab = open_with(legs + [(406, 350, 406, 450)])
  saved = tab.stored(:local, "sketch")
  tab.press("s")
  expect tab.attribute("Select", "aria-pressed") == "true"
  for (x, expected) in [
    (305, [0].list()),
    (402, [0, 1]),
    (404, [0, 1, 3]),
    (300, [1, 3]),
    (320, []),
  ] {
    click_at(tab, x, 400)
    expect selected(tab) == expected
  }

  expect tab.stored(:local, "sketch") == saved
  tab.click("Undo")
  expect legend(tab) == ["Upright 3 strokes"]
}

test "a stroke is selected where it shows, and not where it was drawn" {
  tab = open_with(legs)
  drag_handle(tab, "Upright", vec(1000.0, 100.0))
  tab.click("Select")
  click_at(tab, 300, 305)
  drag_box(tab, (290, 290, 310, 510))
  expect selected(tab) == []
  select(tab, [0])
  expect selected(tab) == [0]
}

test "a box adds the strokes that are wholly inside it" {
  tab = open_with(legs)
  select(tab, [2])
  drag_box(tab, (250, 250, 450, 490))
  expect selected(tab) == [2]
  begin_stroke(tab, [vec(550.0, 550.0), vec(350.0, 250.0)])
  expect tab.count(css(".box")) == 1
  tab.pointer_up()
  expect selected(tab) == [1, 2] and hint(tab) == "2 strokes are selected."
}

test "Escape, another tool or a change to the ink clears the selection" {
  tab = open_with(legs)
  for key in ["escape", "e", "p", "ctrl+z"] {
    select(tab, [0])
    tab.press("s")
    expect selected(tab) == [0]
    tab.press(key)
    expect selected(tab) == []
  }

  select(tab, [1])
  draw(open_tab("/"), [vec(100.0, 100.0), vec(200.0, 100.0)])
  expect selected(tab) == []
}

test "a box that's under way is dropped with its tool" {
  tab = open_with(legs)
  tab.press("s")
  begin_stroke(tab, [vec(250.0, 250.0), vec(550.0, 550.0)])
  tab.press("p")
  tab.pointer_up()
  expect selected(tab) == [] and legend(tab) == ["Upright 3 strokes"]
}

test "a finger that slips a little has still tapped" {
  tab = open_with(legs)
  tab.press("s")
  tab.finger_down(paper(), 312.0, 400.0)
  tab.finger_move(paper(), 318.0, 406.0)
  tab.finger_up()
  expect selected(tab) == [0] and hint(tab) == "This line's point is Upright."
}

test "the keyboard goes from stroke to stroke, and selects them" {
  tab = open_with(legs)
  tab.press("x")
  tab.press("shift+n")
  expect tab.attribute("Select", "aria-pressed") == "true" and selected(tab) == []
  expect tab.attribute(css(".cursor"), "d") == "M500,300 500,500"
  for key in ["x", "n", "x", "n", "x", "x"] { tab.press(key) }
  expect selected(tab) == [0, 2]
  tab.press("p")
  expect tab.count(css(".cursor")) == 0
}
