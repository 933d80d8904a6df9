import json { Json }
import test_tabs { BrowserTab, open_tab }
import ./geometry { Vec, vec }
import ./helpers { legs, trace_of }
import ./page_helpers {
  begin_stroke, choose, click_at, drag_box, drag_by, ends_of, handle_place, hint, legend, miss,
  open_with, overrule, paper, press, pull_handle, select, selected, settle, shown_stroke,
  shown_strokes, shows_at, view_of,
}
import ./sketch { Sketch }

with test_tabs

fn press_keys(tab: BrowserTab, keys: [Str]) {
  for key in keys { tab.press(key) }
  settle()
}

test "the arrow keys move the selection a step at a time, and the paper if there's none" {
  tab = open_with(legs)
  view = view_of(tab)
  select(tab, [2])
  press_keys(tab, ["right", "right", "right", "shift+down"])
  expect shows_at(tab, legs[..2] + [(503, 310, 503, 510)])
  expect selected(tab) == [2] and legend(tab) == ["Upright 3 strokes"] and view_of(tab) == view
  expect tab.is_disabled("Reset points")

  press(tab, "Undo")
  expect shows_at(tab, legs[..2] + [(503, 300, 503, 500)]) and selected(tab) == [2]
  press_keys(tab, ["left", "shift+up", "alt+up", "ctrl+up"])
  expect shows_at(tab, legs[..2] + [(502, 290, 502, 490)])

  click_at(tab, 800, 200)
  press_keys(tab, ["right"])
  expect view_of(tab) != view and shows_at(tab, legs[..2] + [(502, 290, 502, 490)])
}

test "after a box and a zoom, a key still moves the selection by paper pixels" {
  tab = open_with(legs)
  select(tab, [2])
  drag_box(tab, (350, 250, 450, 550))
  expect selected(tab) == [1, 2] and shows_at(tab, legs)
  press(tab, "Zoom in")
  press_keys(tab, ["shift+right"])
  expect shows_at(tab, [legs[0], (410, 300, 410, 500), (510, 300, 510, 500)])
}

data Saved { sketch: Sketch }
Saved is Json

// The handle of a point that's off the screen doesn't show where that is.
fn pinned_place(tab: BrowserTab) -> Vec {
  json.decode<Saved>(tab.stored(:local, "sketch") else "").sketch.pins[0].at.vec()
}

test "a leg that's moved while its point is pinned aims at that, and stands plumb after a reset" {
  tab = open_with(legs)
  drag_by(tab, "Upright", 300.0, 0.0)
  (point, before) = (pinned_place(tab), shown_strokes(tab))
  select(tab, [2])
  press_keys(tab, List.filled(10, "shift+right"))
  expect legend(tab) == ["Upright 3 strokes"] and pinned_place(tab) == point
  expect shown_strokes(tab)[..2] == before[..2]
  expect miss(shown_stroke(tab, 2).reversed(), point) < 0.5
  press(tab, "Reset points")
  expect shows_at(tab, legs[..2] + [(600, 300, 600, 500)])
}

test "the keys work straight after a choice, even one whose button has gone" {
  tab = open_with(legs)
  overrule(tab, [2], each("Give to Upright", "Keep as drawn", "New point"))
  press_keys(tab, ["shift+right"])
  expect shows_at(tab, legs[..2] + [(510, 300, 510, 500)])
}

test "a handle, the slider and the menu keep their own arrow keys" {
  tab = open_with(legs + [(700, 300, 800, 500)])
  select(tab, [3])
  handle = handle_place(tab, "Upright")
  for control in ["Upright vanishing point", "Wobble"] { tab.press_in(control, "right") }
  expect handle_place(tab, "Upright") != handle and tab.value("Wobble") == "1"
  tab.press_in("New", "down")
  press_keys(tab, ["down", "right"])
  expect tab.is_focused("The café")
  expect selected(tab) == [3] and ends_of(tab, 3) == trace_of((700, 300, 800, 500))
}

test "a click or a tap takes the arrow keys from the slider" {
  tab = open_with(legs)
  tab.press("s")
  tab.focus("Wobble")
  if each(true, false) {
    tab.finger_down(paper(), 500.0, 400.0)
    tab.finger_up()
  } else {
    click_at(tab, 500, 400)
  }

  press_keys(tab, ["right"])
  expect shows_at(tab, legs[..2] + [(501, 300, 501, 500)]) and tab.value("Wobble") == "0"
}

test "a key moves nothing while a box or a handle is being dragged" {
  tab = open_with(legs)
  select(tab, [2])
  if each(true, false) {
    begin_stroke(tab, [vec(700.0, 200.0), vec(800.0, 300.0)])
  } else {
    pull_handle(tab, "Upright", vec(900.0, 100.0))
    tab.focus(paper())
  }

  press_keys(tab, ["right", "escape"])
  tab.pointer_up()
  expect shows_at(tab, legs)
}

test "the paper holds still as a move of everything is undone and redone" {
  tab = open_with(legs)
  view = view_of(tab)
  select(tab, [0, 1, 2])
  for key in ["shift+down", "ctrl+z", "ctrl+shift+z"] {
    press_keys(tab, [key])
    expect view_of(tab) == view and selected(tab) == [0, 1, 2]
  }
}

test "the page says when joined strokes have come along" {
  tab = open_with([(300, 300, 400, 350), (400, 350, 400, 500), (600, 300, 700, 300)])
  select(tab, [0])
  press_keys(tab, ["shift+up"])
  expect shows_at(tab, [(300, 290, 400, 340), (400, 340, 400, 490), (600, 300, 700, 300)])
  expect selected(tab) == [0] and hint(tab).ends_with("left as drawn. 1 joined stroke came along.")
  select(tab, [0, 1])
  press_keys(tab, ["shift+up"])
  expect hint(tab) == "2 strokes are selected."
}

test "an example in which something was moved counts as your last sketch" {
  set_time_limit(2m)
  tab = open_tab("/")
  choose(tab, "One chair")
  tab.type("Wobble", "0")
  tab.focus(paper())
  press_keys(tab, ["n", "x", "shift+right"])
  moved = shown_strokes(tab)
  for sheet in ["Blank sheet", "Your last sketch"] { choose(tab, sheet) }
  tab.type("Wobble", "0")
  expect shown_strokes(tab) == moved
}
