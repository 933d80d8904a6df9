// Dragging the selection on the page.
import test_tabs { BrowserTab, css, open_blank_tab }
import ./geometry { Bounds, Vec, distance, vec }
import ./helpers { Ends, chair, flat_line, legs, room, trace_of }
import ./page_helpers {
  begin_stroke, drag_box, draw, ends_of, hint, is_plumb, legend, middle_of, open_with, oval_round,
  overrule, paper, points_of, press, reload, select, selected, settle, shown_stroke, shown_strokes,
  shows_at, shows_ink, view_of,
}

with test_tabs

fn drag_stroke(tab: BrowserTab, stroke: Int, across: F64, down: F64) {
  from = middle_of(tab, stroke)
  draw(tab, [from, from + vec(across, down) / 2.0, from + vec(across, down)])
}

fn is_round(points: [Vec], center: Vec) -> Bool {
  bounds = Bounds.of(points) else return false
  distance(bounds.middle(), center) < 0.5 and distance(bounds.size(), vec(120.0, 44.0)) < 1.0
}

test "a dragged seat is in its new place at As drawn, in the download and after a reload" {
  set_time_limit(2m)
  tab = open_with(legs)
  draw(tab, oval_round(vec(900.0, 400.0)))
  select(tab, [3])
  drag_box(tab, (960, 400, 860, 550))
  place = vec(800.0, 550.0)
  expect is_round(shown_stroke(tab, 3), place) and selected(tab) == [3]
  expect legend(tab) == ["Upright 3 strokes", "1 oval"]

  tab.type("Wobble", "100")
  expect is_round(shown_stroke(tab, 3), place)
  tab.click("Download as SVG")
  [file] = tab.downloads() else panic("not one file")
  expect is_round(points_of(file.text().split_text(` d="`).list()[5].cut('"').0), place)
  reload(tab)
  expect is_round(shown_stroke(tab, 3), place)

  select(tab, [3])
  begin_stroke(tab, [middle_of(tab, 3), middle_of(tab, 3) + vec(50.0, -80.0)])
  expect is_round(shown_stroke(tab, 3), vec(850.0, 470.0)) and tab.count(css(".box")) == 0
  tab.press("escape")
  tab.pointer_up()
  expect is_round(shown_stroke(tab, 3), place)
}

test "a dragged line keeps its look until it's let go, and then loses its point or gains it" {
  set_time_limit(2m)
  tab = open_with(room + [flat_line])
  counts = legend(tab)
  expect counts.has("Left 4 strokes")
  select(tab, [9])
  begin_stroke(tab, [vec(620.0, 173.0), vec(620.0, 473.0)])
  expect legend(tab) == counts and distance(middle_of(tab, 9), vec(620.0, 473.0)) < 1.0
  tab.pointer_up()
  settle()
  expect shows_ink(tab, 9, (560, 470, 680, 476))
  expect legend(tab).sorted()
    == ["1 left as drawn", "Left 3 strokes", "Right 3 strokes", "Upright 3 strokes"]
  drag_stroke(tab, 9, 0.0, -300.0)
  expect legend(tab) == counts
}

test "choices outlast a drag, which is one step of undo" {
  set_time_limit(2m)
  tab = open_with(legs + [(600, 300, 630, 400), (700, 300, 675, 500)])
  overrule(tab, [3], "Give to Upright")
  overrule(tab, [4], "Keep as drawn")
  before = shown_strokes(tab)
  select(tab, [3, 4])
  drag_stroke(tab, 4, 100.0, 0.0)
  expect is_plumb(tab, 3) and (shown_stroke(tab, 3)[0].x - 715.0).abs() < 1.0
  expect shows_ink(tab, 4, (800, 300, 775, 500))
  expect tab.count(css(".badge-given")) == 1 and tab.count(css(".badge-kept")) == 1
  expect legend(tab) == ["Upright 4 strokes", "1 left as drawn"]
  press(tab, "Undo")
  expect shown_strokes(tab) == before
}

test "a dragged chair looks as it did" {
  set_time_limit(2m)
  tab = open_with([])
  tab.type("Wobble", "100")
  for ends in chair { draw(tab, trace_of(ends)) }
  tab.type("Wobble", "0")
  before = List.filled_by(11, s => ends_of(tab, s))
  tab.press("s")
  drag_box(tab, (150, 230, 420, 600))
  expect hint(tab) == "11 strokes are selected."
  drag_stroke(tab, 4, 400.0, 50.0)
  for s, ends in before {
    for i, end in ends_of(tab, s) { expect distance(end, ends[i] + vec(400.0, 50.0)) <= 1.0 }
  }

  expect legend(tab) == ["Upright 6 strokes", "Right 3 strokes", "2 left as drawn"]
}

test "a drag from any other stroke is a box, and a click that slips still deselects" {
  tab = open_with(legs)
  select(tab, [2])
  drag_box(tab, (400, 400, 250, 250))
  expect selected(tab) == [2] and shows_at(tab, legs)
  drag_box(tab, (500, 400, 505, 404))
  expect selected(tab) == [] and shows_at(tab, legs)
}

test "a drag can come back for a small move, or for none, which is no step of undo" {
  tab = open_with(legs)
  select(tab, [2])
  for x in [501.0, 500.0] {
    draw(tab, [vec(500.0, 400.0), vec(560.0, 400.0), vec(x, 400.0)])
  }

  expect selected(tab) == [2] and shows_at(tab, legs[..2] + [(501, 300, 501, 500)])
  press(tab, "Undo")
  expect shows_at(tab, legs)
}

test "a selected stroke can be dragged out from under another, at any zoom" {
  tab = open_with(legs)
  select(tab, [0])
  drag_stroke(tab, 0, 100.0, 0.0)
  expect shows_at(tab, [legs[1], legs[1], legs[2]])
  tab.press("+")
  drag_stroke(tab, 0, -70.0, 14.0)
  expect shows_at(tab, [(350, 310, 350, 510), legs[1], legs[2]])
}

test "a drag is dropped with its tool, by undo, and by another tab's change" {
  tab = open_with(legs)
  select(tab, [2])
  begin_stroke(tab, [vec(500.0, 400.0), vec(600.0, 400.0)])
  var expected: List<Ends> = legs
  match each("p", "ctrl+z", "another tab") {
    "p" => tab.press("p")
    "ctrl+z" => {
      tab.press("ctrl+z")
      expected = legs[..2]
    }
    else => {
      tab.store(:local, "sketch", `{"sketch": {"strokes": []}}`)
      expected = []
    }
  }

  tab.point_at(paper(), 650.0, 400.0)
  tab.pointer_up()
  settle()
  expect shows_at(tab, expected)
}

test "on a phone, a finger drags an oval by its edge, and the paper holds still" {
  tab = open_blank_tab()
  tab.add_touch_screen()
  tab.resize(390, 800)
  tab.store(:local, "sketch", `{"sketch": {"strokes": []}}`)
  tab.visit("/")
  draw(tab, oval_round(vec(150.0, 200.0)))
  view = view_of(tab)
  tab.tap("Select")
  tab.finger_down(paper(), 210.0, 200.0)
  tab.finger_up()
  tab.finger_down(paper(), 220.0, 200.0)
  for y in [250.0, 300.0] { tab.finger_move(paper(), 270.0, y) }
  tab.finger_up()
  settle()
  expect is_round(shown_stroke(tab, 0), vec(200.0, 300.0))
  expect view_of(tab) == view and selected(tab) == [0]
}

test "the help says how to move things" {
  tab = open_with([])
  tab.click("How it works")
  for words in ["drag one of them", "An arrow key moves them by 1 pixel, or 10 with Shift"] {
    expect tab.has_text(css(".help"), words)
  }
}
