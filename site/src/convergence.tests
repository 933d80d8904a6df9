import test_tabs
import ./helpers { Ends, trace_of }
import ./page_helpers { drag_by, draw, handle_place, hint, legend, open_with, overrule, press }

const floorboards: List<Ends> = [(240, 600, 560, 280), (640, 600, 640, 280), (1040, 600, 720, 280)]

test "long floorboards get their point, can have a new one, and take a fourth" with test_tabs {
  set_time_limit(2m)
  tab = open_with(floorboards)
  expect legend(tab) == ["Middle 3 strokes"]
  expect distance(handle_place(tab, "Middle"), vec(640.0, 200.0)) < 3.0

  overrule(tab, [0, 1, 2], "New point")
  expect legend(tab) == ["Middle 3 strokes"] and hint(tab) == "3 strokes are selected."
  expect distance(handle_place(tab, "Middle"), vec(640.0, 200.0)) < 3.0

  press(tab, "Undo")
  drag_by(tab, "Middle", 10.0, 0.0)
  tab.click("Pencil")
  draw(tab, trace_of((440, 600, 608, 280)))
  expect legend(tab) == ["Middle 4 strokes"]
}

test "long lines that meet in a corner have no point, and can't be given one" with test_tabs {
  set_time_limit(2m)
  tab = open_with([(640, 400, 640, 600), (640, 400, 440, 320), (640, 400, 840, 320)])
  expect legend(tab) == ["3 left as drawn"]
  overrule(tab, [0, 1, 2], "New point")
  expect legend(tab) == ["3 left as drawn"] and hint(tab) == "These lines don't all fit one point."
}
