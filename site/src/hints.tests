import test_tabs { css, role }
import ./geometry { vec }
import ./page_helpers { drag_handle, draw_fan, open_blank_sheet }

with test_tabs

test "the hint follows the sketch" {
  tab = open_blank_sheet()
  expect tab.has_text(css(".hint"), "Draw a chair.")
  draw_fan(tab, vec(900.0, 100.0))
  expect tab.has_text(css(".hint"), "Drag a vanishing point")
  tab.click("Undo")
  expect tab.has_text(css(".hint"), "takes three straight strokes")
  tab.click("Redo")
  drag_handle(tab, "Right", vec(800.0, 300.0))
  expect tab.has_text(css(".hint"), "stay where you put them")
}

test "the help opens by its key, and closes" {
  tab = open_blank_sheet()
  tab.press("?")
  expect tab.has_text(role(:dialog), "Reset points")
  expect tab.has_text(role(:dialog), "Let the page decide")
  tab.click("Back to the sketch")
  expect tab.count(role(:dialog)) == 0
}
