import math
import test_tabs { BrowserTab, css, open_blank_tab, wait }
import ./geometry { Vec, vec }
import ./helpers { Ends, trace_of }

pub fn paper() -> Text { css("#paper") }

// Waits for the strokes to finish easing.
pub fn settle() { wait(500ms) }

pub fn choose(tab: BrowserTab, sheet: Str) {
  tab.click("New")
  tab.click(sheet)
}

// On a blank sheet, the paper's positions are the screen's.
pub fn open_blank_sheet() -> BrowserTab {
  tab = open_blank_tab()
  tab.store(:local, "sketch", `{"sketch": {"strokes": []}}`)
  tab.visit("/")
  tab
}

// Presses the pointer at the first point, and drags it through the rest without letting go.
pub fn begin_stroke(tab: BrowserTab, points: [Vec]) {
  for i, point in points {
    tab.point_at(paper(), point.x, point.y)
    if i == 0 { tab.pointer_down() }
  }
}

pub fn draw(tab: BrowserTab, points: [Vec]) {
  begin_stroke(tab, points)
  tab.pointer_up()
  settle()
}

// A line that bows four pixels to one side.
pub fn bowed(from: Vec, to: Vec) -> List<Vec> {
  [from, from.mix(to, 0.5) + geometry.direction(from, to).perpendicular() * 4.0, to]
}

pub fn points_of(path: Str) -> List<Vec> {
  path[1..].replace("h0", "").split(' ').list().map(pair => {
    (x, some(y)) = pair.cut(',') else panic("not a point")
    vec(x.to_float() else panic("no x"), y.to_float() else panic("no y"))
  })
}

// The points of the stroke that the page shows, counting from 0 in the order they were drawn.
pub fn shown_stroke(tab: BrowserTab, stroke: Int) -> List<Vec> {
  points_of(tab.attribute(css(".stroke:nth-of-type({stroke + 1})"), "d") else panic("no path"))
}

pub fn legend(tab: BrowserTab) -> List<Text> { tab.texts(css(".legend li")) }

// Where the middle of a handle is, from the paper's top left corner.
pub fn handle_place(tab: BrowserTab, name: Str) -> Vec {
  (box, sheet) = (tab.bounding_box("{name} vanishing point"), tab.bounding_box(paper()))
  vec(box.x + box.width / 2.0 - sheet.x, box.y + box.height / 2.0 - sheet.y)
}

// Takes hold of a handle and moves it to a place on the paper, without letting go.
pub fn pull_handle(tab: BrowserTab, name: Str, to: Vec) {
  tab.hover("{name} vanishing point")
  tab.pointer_down()
  tab.point_at(paper(), to.x, to.y)
}

pub fn drag_handle(tab: BrowserTab, name: Str, to: Vec) {
  pull_handle(tab, name, to)
  tab.pointer_up()
}

// By how many degrees a stroke misses a point.
pub fn miss(points: [Vec], point: Vec) -> F64 {
  geometry.turn(points[points.size - 1] - points[0], point - points[0]).abs().to_degrees()
}

// Three strokes of 100 pixels, from x = 400, that aim at the point.
pub fn draw_fan(tab: BrowserTab, point: Vec) {
  for y in [300.0, 400.0, 500.0] {
    draw(
      tab,
      bowed(vec(400.0, y), vec(400.0, y) + geometry.direction(vec(400.0, y), point) * 100.0),
    )
  }
}

pub const fan_point = vec(900.0, 100.0)

// A sheet with one fan, whose point is Right.
pub fn open_fan() -> BrowserTab {
  tab = open_blank_sheet()
  draw_fan(tab, fan_point)
  tab
}

// How far the points stray from the line between their ends.
pub fn bow(points: [Vec]) -> F64 {
  (first, last) = (points[0], points[points.size - 1])
  points.map(point => geometry.distance_to_segment(point, first, last)).max() else 0.0
}

pub fn open_with(strokes: [Ends]) -> BrowserTab {
  tab = open_blank_sheet()
  tab.resize(1280, 800)
  for ends in strokes { draw(tab, trace_of(ends)) }
  tab
}

pub fn has_hue(tab: BrowserTab, stroke: Int, hue: Str) -> Bool {
  tab.count(css(".stroke.hue-{hue}:nth-of-type({stroke + 1})")) == 1
}

pub fn shows_ink(tab: BrowserTab, stroke: Int, ends: Ends) -> Bool {
  shown = shown_stroke(tab, stroke)
  has_hue(tab, stroke, "ink")
    and [shown[0], shown[shown.size - 1]] == trace_of(ends)
    and bow(shown) < 0.15
}

pub fn is_plumb(tab: BrowserTab, stroke: Int) -> Bool {
  shown = shown_stroke(tab, stroke)
  has_hue(tab, stroke, "green") and shown.all(it => (it.x - shown[0].x).abs() < 0.25)
}

pub fn click_at(tab: BrowserTab, x: Int, y: Int) { draw(tab, [vec(F64(x), F64(y))]) }

// Drags a box, if Select is in hand.
pub fn drag_box(tab: BrowserTab, corners: Ends) { draw(tab, trace_of(corners)) }

// Where the middle of a stroke shows, from the paper's top left corner.
pub fn middle_of(tab: BrowserTab, stroke: Int) -> Vec {
  view = tab.attribute(css("#paper > g[transform]"), "transform") else panic("no paper")
  numbers = view.replace("translate(", "").replace(") scale(", " ").replace(")", "")
  [x, y, scale] = numbers.split(' ').list().filter_map(it => it.to_float()) else panic("no view")
  points = shown_stroke(tab, stroke)
  points[(points.size - 1) / 2].mix(points[points.size / 2], 0.5) * scale + vec(x, y)
}

// Clicks each of these strokes, once any others have been deselected.
pub fn select(tab: BrowserTab, strokes: [Int]) {
  tab.press("s")
  tab.press("escape")
  for stroke in strokes { draw(tab, [middle_of(tab, stroke)]) }
}

// Selects just these strokes, and makes a choice for them.
pub fn overrule(tab: BrowserTab, strokes: [Int], choice: Str) {
  select(tab, strokes)
  tab.click(choice)
  settle()
}

pub fn hint(tab: BrowserTab) -> Text { tab.texts(css(".hint")).join("") }

pub fn shown_strokes(tab: BrowserTab) -> List<List<Vec>> {
  List.filled_by(tab.count(css(".stroke")), s => shown_stroke(tab, s))
}

pub fn drag_by(tab: BrowserTab, name: Str, across: F64, down: F64) {
  drag_handle(tab, name, handle_place(tab, name) + vec(across, down))
}

pub fn press(tab: BrowserTab, button: Str) {
  tab.click(button)
  settle()
}

pub fn reload(tab: BrowserTab) {
  tab.reload()
  wait(3s)
}

pub fn selected(tab: BrowserTab) -> List<Int> {
  found = List
    .filled_by(tab.count(css(".stroke")), s => Int(s))
    .filter(s => tab.count(css(".stroke.selected:nth-of-type({s + 1})")) == 1)
  expect tab.count(css(".halo")) == found.size
  found
}

pub fn view_of(tab: BrowserTab) -> Text {
  tab.attribute(css("#paper > g[transform]"), "transform") else panic("no paper")
}

pub fn oval_round(center: Vec, width: F64 = 120.0, height: F64 = 44.0) -> List<Vec> {
  radii = vec(width, height) / 2.0
  List.filled_by(41, i => center + geometry.heading(math.pi * F64(i) / 20.0) * radii)
}

pub fn ends_of(tab: BrowserTab, stroke: Int) -> List<Vec> {
  shown = shown_stroke(tab, stroke)
  [shown[0], shown[shown.size - 1]]
}

pub fn shows_at(tab: BrowserTab, strokes: [Ends]) -> Bool {
  List.filled_by(tab.count(css(".stroke")), s => ends_of(tab, s)) == strokes.map(trace_of)
}
