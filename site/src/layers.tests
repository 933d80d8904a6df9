import test_tabs { css, open_tab }
import ./geometry { distance, vec }
import ./page_helpers {
  drag_handle, draw, draw_fan, handle_place, legend, open_blank_sheet, open_fan, points_of,
}

with test_tabs

test "the handle, the rays and the horizon are where the strokes aim" {
  tab = open_fan()
  expect distance(handle_place(tab, "Right"), vec(900.0, 100.0)) < 8.0

  rays = (tab.attribute(css(".rays"), "d") else "").split('M')
    .list()[1..]
    .map(ray => points_of("M{ray}"))
  expect rays.size == 3
  for ray in rays {
    expect ray[0].x > 470.0 and distance(ray[1], handle_place(tab, "Right")) < 1.0
  }

  horizon = points_of(tab.attribute(css(".horizon"), "d") else "")
  expect horizon.map(point => point.y) == [rays[0][1].y, rays[0][1].y]
}

test "the legend counts each kind of stroke, and the strokes take their point's color" {
  set_time_limit(2m)
  tab = open_blank_sheet()
  expect legend(tab) == []
  draw_fan(tab, vec(900.0, 100.0))
  for x in [100.0, 150.0, 200.0, 250.0] { draw(tab, [vec(x, 300.0), vec(x, 400.0)]) }
  draw(
    tab,
    List.filled_by(25, i => vec(700.0, 500.0) + geometry.heading(F64(i) * 0.26) * vec(60.0, 20.0)),
  )
  draw(tab, [vec(800.0, 300.0), vec(900.0, 400.0)])
  draw(tab, [vec(1000.0, 300.0)])

  expect legend(tab) == ["Upright 4 strokes", "Right 3 strokes", "1 oval", "2 left as drawn"]
  expect ["green", "blue", "ink"].map(hue => tab.count(css(".stroke.hue-{hue}"))) == [4, 3, 3]
  expect tab.count(css(".seat")) == 1
}

test "the pencil has a sight line through it to each vanishing point" {
  tab = open_fan()
  tab.point_at(css("#paper"), 200.0, 200.0)
  [from, to] = points_of(tab.attribute(css(".sight"), "d") else "") else panic("not a line")
  expect distance(to, handle_place(tab, "Right")) < 1.0
  expect geometry.distance_to_segment(vec(200.0, 200.0), from, to) < 0.2
  tab.hover("Undo")
  expect tab.count(css(".sight")) == 0
}

test "the guides can be put away" {
  tab = open_fan()
  expect tab.count(css(".handle, .rays, .horizon, .tinted")) == 4
  tab.click("Guides")
  expect tab.count(css(".handle, .rays, .horizon, .tinted")) == 0
}

test "the horizon tilts to go through both points, and only a point off the screen has an arrow" {
  set_time_limit(2m)
  tab = open_tab("/")
  tab.type("Wobble", "0")
  drag_handle(tab, "Left", vec(300.0, 60.0))
  [left, right] = points_of(tab.attribute(css(".horizon"), "d") else "") else panic("not a line")
  for name in ["Left", "Right"] {
    expect geometry.distance_to_segment(handle_place(tab, name), left, right) < 1.0
  }

  expect tab.texts(css(".handle:has(.arrow)")) == ["Upright"]
}
