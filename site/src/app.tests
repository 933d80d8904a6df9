import test_tabs { BrowserTab, css, open_blank_tab, open_tab }
import ./edit_helpers { groups, with_trace }
import ./geometry { Vec, vec }
import ./hand { Hand }
import ./helpers { box_edges, legs, trace_of }
import ./ovals { Oval }
import ./page_helpers {
  bow, bowed, choose, drag_by, drag_handle, draw, ends_of, is_plumb, legend, open_blank_sheet,
  open_with, oval_round, paper, points_of, press, shown_stroke, shown_strokes,
}
import ./sketch { Sketch }

with test_tabs

fn draw_leg(tab: BrowserTab, x: F64) { draw(tab, bowed(vec(x, 200.0), vec(x, 320.0))) }

// Three legs, and an oval across their tops.
fn shaky_stool(seed: Int) -> List<List<Vec>> {
  var hand = Hand(seed)
  traces =
    legs.map(trace_of).map(ends => hand.line(hand.near(ends[0], 4.0), hand.near(ends[1], 4.0)))
  traces + [hand.oval(Oval { center: vec(400.0, 285.0), radius: 110.0, openness: 0.25, tilt: 0.0 })]
}

test "the README's first sketch comes out as it says" {
  set_time_limit(2m)
  (tab, stool) = (open_tab("/"), shaky_stool(1))
  tab.resize(1280, 800)
  choose(tab, "Blank sheet")
  for leg in stool[..3] { draw(tab, leg) }
  expect legend(tab) == ["Upright 3 strokes"] and [0, 1, 2].all(leg => is_plumb(tab, leg))
  draw(tab, stool[3])
  expect legend(tab) == ["Upright 3 strokes", "1 oval"] and tab.count(css(".seat")) == 1
  standing = shown_strokes(tab)

  drag_by(tab, "Upright", 200.0, 0.0)
  for leg in [0, 1, 2].map(s => ends_of(tab, s)) {
    expect leg[0].x - leg[1].x > 30.0 and shown_stroke(tab, 3).has(leg[0])
  }

  press(tab, "Reset points")
  expect shown_strokes(tab) == standing
  tab.type("Wobble", "100")
  expect bow(shown_stroke(tab, 0)) > 1.0
}

test "any shaky hand's stool has three upright legs and a seat" (seed: u16) {
  var sketch = Sketch()
  for trace in shaky_stool(seed) { sketch = with_trace(sketch, trace) }
  expect groups(sketch) == "Upright 0 1 2" and sketch.shape(3) is :oval(_)
}

test "two legs stay as drawn, and the third straightens them all" {
  tab = open_blank_sheet()
  for x in [300.0, 400.0] { draw_leg(tab, x) }
  expect bow(shown_stroke(tab, 0)) == 4.0
  draw_leg(tab, 500.0)
  for stroke in 0..3 { expect bow(shown_stroke(tab, stroke)) < 0.1 }
}

test "a table that's drawn with few lifts of the pen stays in one piece, and undoes by lifts" {
  tab = open_blank_sheet()
  draw(tab, [vec(300.0, 400.0), vec(304.0, 280.0), vec(400.0, 320.0), vec(397.0, 450.0)])
  draw(tab, [vec(405.0, 316.0), vec(500.0, 280.0), vec(505.0, 400.0)])
  expect legend(tab) == ["Upright 3 strokes", "2 left as drawn"]
  for (stroke, next) in [(0, 1), (1, 2), (3, 4)] {
    expect shown_stroke(tab, stroke).last() == shown_stroke(tab, next).first()
  }

  tab.click("Undo")
  expect legend(tab) == ["3 left as drawn"]
}

test "lines and ovals that are too small to straighten are left as drawn" {
  set_time_limit(2m)
  (foot, width, height) = each((315, 22.0, 8.0), (317, 26.0, 10.0))
  tab = open_with([300, 400, 500].map(x => (x, 300, x, foot)))
  draw(tab, oval_round(vec(700.0, 400.0), width: width, height: height))
  expect legend(tab).join(", ")
    == if foot == 315 { "4 left as drawn" } else { "Upright 3 strokes, 1 oval" }
}

test "the slider brings the wobble back" {
  tab = open_blank_sheet()
  for x in [300.0, 400.0, 500.0] { draw_leg(tab, x) }
  tab.type("Wobble", "25")
  expect bow(shown_stroke(tab, 1)) == 1.0
  tab.type("Wobble", "100")
  expect bow(shown_stroke(tab, 1)) == 4.0
}

test "a box's corners stay shut, its top stays washed and a doodle stays put as it leans" {
  set_time_limit(2m)
  tab = open_blank_sheet()
  for (from, to) in box_edges() { draw(tab, [from + vec(3.0, -2.0), to + vec(-2.0, 2.0)]) }
  draw(tab, [vec(700.0, 400.0), vec(712.0, 385.0), vec(724.0, 400.0), vec(736.0, 385.0)])
  doodle = shown_stroke(tab, 9)
  drag_handle(tab, "Upright", vec(760.0, 60.0))

  edges = List.filled_by(9, stroke => shown_stroke(tab, stroke))
  expect edges[0][0].x - edges[0][1].x > 15.0
  for edge, (from, to) in box_edges() {
    for other, (other_from, other_to) in box_edges() {
      expect (edges[edge].first() == edges[other].first()) == (from == other_from)
      expect (edges[edge].last() == edges[other].first()) == (to == other_from)
      expect (edges[edge].last() == edges[other].last()) == (to == other_to)
    }
  }

  top = points_of((tab.attribute(css(".top"), "d") else "").replace("z", ""))
  expect top.size == 4 and [edges[3], edges[5]].all(edge => edge.all(end => top.has(end)))
  expect shown_stroke(tab, 9) == doodle and doodle[0] == vec(700.0, 400.0)
}

test "a stroke that's interrupted leaves nothing behind" {
  tab = open_blank_sheet()
  tab.finger_down(paper(), 300.0, 200.0)
  tab.finger_move(paper(), 300.0, 300.0)
  expect tab.count(css(".trace")) == 1
  tab.cancel_touch()
  expect tab.count(css(".trace, .stroke")) == 0
}

test "the download has the strokes just as they're shown" {
  tab = open_blank_sheet()
  expect tab.is_disabled("Download as SVG")
  for x in [300.0, 400.0, 500.0] { draw_leg(tab, x) }
  tab.type("Wobble", "50")
  tab.click("Download as SVG")

  [file] = tab.downloads() else panic("not one file")
  expect file.name == "chairs.svg" and file.text().contains(`viewBox="258 160 282 200"`)
  paths = file.text().split_text(` d="`).list()[1..].map(rest => points_of(rest.cut('"').0))
  expect paths == [0, 1, 2].map(stroke => shown_stroke(tab, stroke))
}

test "everything fits on a phone" {
  tab = open_blank_tab()
  tab.add_touch_screen()
  tab.resize(360, 700)
  tab.visit("/")
  expect not tab.overflows_horizontally(css("html"))
  for box in tab.bounding_boxes(css("button, input, .legend li, .stroke")) {
    expect box.x >= 0.0 and box.x + box.width <= 360.0 and box.y + box.height <= 700.0
  }
}

test "nothing that someone presses at random breaks the page" {
  set_time_limit(2m)
  open_tab("/").run_random_steps(30)
}
