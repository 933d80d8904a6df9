import json
import test_tabs { BrowserTab, css, open_tab }
import ./geometry { Dot, distance }
import ./hand { Hand }
import ./helpers { legs, ruled, sketch_of, trace_of }
import ./page_helpers {
  bowed, choose, drag_by, drag_handle, draw, fan_point, handle_place, legend, miss,
  open_blank_sheet, open_fan, open_with, paper, settle, shown_stroke,
}
import ./sketch { Hold, Pin, UnderPins }

with test_tabs

const elsewhere = vec(800.0, 500.0)

test "strokes follow a dragged point, and go back when it's reset" {
  tab = open_fan()
  before = shown_stroke(tab, 0)
  expect tab.is_disabled("Reset points")
  drag_handle(tab, "Right", elsewhere)
  expect distance(handle_place(tab, "Right"), elsewhere) < 1.5
  for stroke in 0..3 { expect miss(shown_stroke(tab, stroke), elsewhere) < 0.3 }

  tab.click("Reset points")
  settle()
  expect shown_stroke(tab, 0) == before
}

test "a stroke that's drawn toward a moved point is straightened to it" {
  tab = open_fan()
  drag_handle(tab, "Right", elsewhere)
  draw(tab, bowed(vec(200.0, 100.0), vec(300.0, 175.0)))
  expect legend(tab) == ["Right 4 strokes"]
  expect miss(shown_stroke(tab, 3), elsewhere) < 0.3
}

test "a plumb line misses Upright once that has been dragged aside" {
  tab = open_with(legs)
  drag_by(tab, "Upright", 100.0, 0.0)
  draw(tab, trace_of((600, 300, 600, 500)))
  expect legend(tab) == ["Upright 3 strokes", "1 left as drawn"]
}

test "a click on a handle moves nothing" {
  tab = open_fan()
  tab.click("Right vanishing point")
  expect tab.is_disabled("Reset points")
  expect legend(tab) == ["Right 3 strokes"]
}

test "the arrow keys move a point" {
  tab = open_fan()
  before = handle_place(tab, "Right")
  tab.press_in("Right vanishing point", "left")
  tab.press("shift+down")
  expect distance(handle_place(tab, "Right"), before + vec(-10.0, 50.0)) < 0.3
}

test "an interrupted drag puts the point back" {
  tab = open_fan()
  before = shown_stroke(tab, 0)
  tab.finger_down("Right vanishing point", 22.0, 22.0)
  tab.finger_move("Right vanishing point", 22.0, 200.0)
  expect shown_stroke(tab, 0) != before
  tab.cancel_touch()
  expect shown_stroke(tab, 0) == before
}

test "dragging a point shows its effect even if the slider was at As drawn" {
  tab = open_fan()
  tab.type("Wobble", "100")
  drag_handle(tab, "Right", elsewhere)
  expect tab.value("Wobble") == "0"
}

test "a stroke joins the end that shows, and not where that end was drawn" {
  tab = open_fan()
  drag_handle(tab, "Right", elsewhere)
  start = shown_stroke(tab, 0)[0]
  expect distance(start, vec(400.0, 300.0)) > 30.0
  draw(tab, [start + vec(-4.0, 4.0), start + vec(-4.0, -120.0)])
  expect distance(shown_stroke(tab, 3)[0], start + vec(-4.0, 4.0)) < 0.01
  drag_handle(tab, "Right", fan_point)
  expect distance(shown_stroke(tab, 0)[0], start) > 30.0
  expect distance(shown_stroke(tab, 3)[0], shown_stroke(tab, 0)[0] + vec(-4.0, 4.0)) < 0.01
}

test "a handle that's dropped on another leaves both clear, and each takes its own point" {
  set_time_limit(2m)
  tab = open_tab("/")
  tab.resize(1280, 800)
  choose(tab, "One chair")
  tab.type("Wobble", "0")
  drag_handle(tab, "Upright", handle_place(tab, "Upright") + vec(250.0, 0.0))
  expect_clear_handles(tab)

  for name in ["Left", "Upright", "Right"] {
    middle = handle_place(tab, name)
    tab.hover("{name} vanishing point")
    tab.pointer_down()
    expect tab.is_focused("{name} vanishing point") and handle_place(tab, name) == middle
    tab.pointer_up()
  }
}

test "six points that crowd any part of the screen, or lie beyond it, have clear handles" {
  set_time_limit(2m)
  var sketch = sketch_of(List.filled_by(18, i => ruled(20.0 * F64(i), 0.0, 20.0 * F64(i), 80.0)))
  var hand = Hand(1)
  tab = open_blank_sheet()
  for (width, height) in [(1280, 800), (360, 700)] {
    tab.resize(width, height)
    for spot in 0..9 {
      crowd = vec(F64(spot % 3 - 1), F64(spot / 3 - 1)) * 900.0 + vec(170.0, 40.0)
      pins = List.filled_by(6, _ => {
        Pin { home: Dot.at(crowd), at: Dot.at(hand.near(crowd, 60.0)), bearing: :upright }
      })

      holds = List.filled_by(18, s => Hold { pin: s / 3, drawn_toward: pins[s / 3].at })
      sketch.set_pins(pins, holds.map(hold => UnderPins { holds: [hold] }))
      tab.store(:local, "sketch", "\{\"sketch\": {json.encode(sketch)}}")
      settle()
      expect tab.count(css(".handle")) == 6
      expect_clear_handles(tab)
    }
  }
}

// Neither a handle nor its name overlaps another handle or its name, or leaves the paper.
fn expect_clear_handles(tab: BrowserTab) {
  (handles, names) = (tab.bounding_boxes(css(".handle")), tab.bounding_boxes(css(".handle .name")))
  sheet = tab.bounding_box(paper())
  for box in handles + names {
    expect box.x >= sheet.x and box.x + box.width <= sheet.x + sheet.width
    expect box.y >= sheet.y and box.y + box.height <= sheet.y + sheet.height
  }

  for i in 0..handles.size {
    for j in 0..i {
      for (a, b) in [
        (handles[i], handles[j]),
        (handles[i], names[j]),
        (names[i], handles[j]),
        (names[i], names[j]),
      ] {
        is_beside = a.x >= b.x + b.width or b.x >= a.x + a.width
        expect is_beside or a.y >= b.y + b.height or b.y >= a.y + a.height
      }
    }
  }
}
