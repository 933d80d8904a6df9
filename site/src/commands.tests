import test_tabs { css }
import ./geometry { vec }
import ./page_helpers { draw, open_blank_sheet, open_fan, view_of }

test "the plus key zooms in, where it's typed with Shift" with test_tabs {
  tab = open_blank_sheet()
  tab.press("shift++")
  expect view_of(tab).ends_with("scale(1.4)")
}

test "the keys work as a US keyboard or a number pad types them" with test_tabs {
  tab = open_blank_sheet()
  for (key, scale) in [("shift++", "1.4"), ("-", "1"), ("+", "1.4"), ("0", "1")] {
    tab.press(key)
    expect view_of(tab).ends_with("scale({scale})")
  }

  for (key, button, is_on) in [
    ("e", "Eraser", true), ("p", "Pencil", true), ("g", "Guides", false),
  ] {
    tab.press(key)
    expect tab.attribute(button, "aria-pressed") == "{is_on}"
  }

  draw(tab, [vec(100.0, 100.0), vec(200.0, 100.0)])
  for (key, strokes) in [("ctrl+z", 0), ("ctrl+shift+z", 1)] {
    tab.press(key)
    expect tab.count(css(".stroke")) == strokes
  }

  tab.press("ctrl+s")
  expect tab.downloads().size == 1
  tab.press("shift+?")
  expect tab.is_visible("Back to the sketch")
}

test "the arrow keys move the paper, unless they're on a handle or the slider" with test_tabs {
  tab = open_fan()
  before = tab.bounding_box(css(".strokes"))
  tab.focus("Zoom in")
  tab.press("shift+tab")
  tab.press("right")
  tab.press("down")
  after = tab.bounding_box(css(".strokes"))
  expect after.x < before.x - 50.0 and after.y < before.y - 50.0

  view = view_of(tab)
  for control in ["Right vanishing point", "Wobble"] { tab.press_in(control, "right") }
  expect view_of(tab) == view
}

test "a handle picks out its rays for the keyboard, as it does for the mouse" with test_tabs {
  tab = open_fan()
  tab.focus("Right vanishing point")
  expect tab.count(css(".rays.highlighted")) == 1
  tab.focus("Wobble")
  expect tab.count(css(".rays.highlighted")) == 0
}
