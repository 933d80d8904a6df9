import random
import test_tabs { BrowserTab, css, open_tab, wait }
import ./geometry { Bounds, Dot, distance, vec }
import ./helpers { legs, room, trace_of }
import ./page_helpers {
  begin_stroke, choose, drag_handle, draw, legend, open_blank_sheet, open_fan, open_with,
  oval_round, pull_handle, reload, shown_stroke,
}

with test_tabs

test "undoing the third stroke takes its vanishing point away, and redo brings it back" {
  tab = open_fan()
  expect tab.is_disabled("Redo")
  tab.click("Undo")
  expect legend(tab) == ["2 left as drawn"] and tab.count(css(".handle")) == 0
  tab.press("ctrl+shift+z")
  expect legend(tab) == ["Right 3 strokes"]
}

test "a whole drag is one step, and so is a new sheet" {
  tab = open_fan()
  before = shown_stroke(tab, 0)
  pull_handle(tab, "Right", vec(800.0, 300.0))
  tab.point_at(css("#paper"), 800.0, 500.0)
  tab.pointer_up()
  choose(tab, "Blank sheet")
  choose(tab, "Blank sheet")
  tab.press("ctrl+z")
  expect shown_stroke(tab, 0) != before
  tab.press("ctrl+z")
  expect shown_stroke(tab, 0) == before
}

test "undoing a new sheet brings the café back into view" {
  tab = open_tab("/")
  choose(tab, "Blank sheet")
  expect tab.count(css(".stroke")) == 0 and tab.value("Wobble") == "0"
  tab.click("Undo")
  sheet = tab.bounding_box(css("#paper"))
  expect tab.bounding_boxes(css(".stroke")).all(box => box.x > sheet.x and box.y > sheet.y)
}

test "Escape drops a stroke or a drag that's under way" {
  tab = open_fan()
  before = shown_stroke(tab, 0)
  begin_stroke(tab, [vec(100.0, 100.0), vec(200.0, 200.0)])
  tab.press("escape")
  tab.pointer_up()
  pull_handle(tab, "Right", vec(800.0, 500.0))
  tab.press("escape")
  tab.pointer_up()
  expect legend(tab) == ["Right 3 strokes"] and shown_stroke(tab, 0) == before
}

test "a handle that's undone or hidden in mid-drag can be dragged again later" {
  for (away, back) in [("ctrl+z", "ctrl+shift+z"), ("g", "g")] {
    tab = open_fan()
    pull_handle(tab, "Right", vec(800.0, 500.0))
    tab.press(away)
    tab.pointer_up()
    tab.press(back)
    expect tab.is_disabled("Reset points")
    drag_handle(tab, "Right", vec(800.0, 500.0))
    expect tab.is_enabled("Reset points")
    tab.close()
  }
}

test "a sketch and its moved points outlast a reload" {
  tab = open_fan()
  drag_handle(tab, "Right", vec(800.0, 500.0))
  before = shown_stroke(tab, 2)
  tab.reload()
  wait(3s)
  expect shown_stroke(tab, 2) == before and tab.is_enabled("Reset points")
}

test "two tabs add to one sketch, and neither can undo the other's stroke" {
  first = open_fan()
  second = open_tab("/")
  draw(second, [vec(100.0, 100.0), vec(100.0, 200.0)])
  expect legend(first) == ["Right 3 strokes", "1 left as drawn"]
  expect first.is_disabled("Undo")
}

test "a leaning sketch that was saved before there were choices opens, and takes one" {
  held = `"joints":[null,null],"hold":{"pin":0,"drawn_toward":{"x":300,"y":-9999900}},"ties":[],"is_given_up":false`
  strokes = [3000, 3300, 3600].map(x => {
    "\{\"dots\":[\{\"x\":{x},\"y\":3000\},\{\"x\":{x},\"y\":3400\}],{held}\}"
  })

  pins = `"pins":[{"home":{"x":300,"y":-9999900},"at":{"x":6000,"y":0},"bearing":"upright"}]`
  tab = open_blank_sheet()
  tab.store(
    :local,
    "sketch",
    "\{\"sketch\":\{\"strokes\":[{strokes.join(",")}],{pins},\"joints_made\":0\}\}",
  )
  tab.reload()
  wait(3s)
  expect legend(tab) == ["Upright 3 strokes"] and tab.is_enabled("Reset points")
  before = shown_stroke(tab, 0)
  page_helpers.overrule(tab, [0], "Give to Upright")
  expect tab.count(css(".badge-given")) == 1 and shown_stroke(tab, 0) == before
}

// A stroke as it was saved before its holds were one list, with these fields besides.
fn first_version(trace: [Vec], fields: Str) -> Text {
  (dots, joints) = (json.encode(trace.map(Dot.at)), trace.map(_ => "null").join(","))
  "\{\"dots\":{dots},\"joints\":[{joints}],\"ties\":[],{fields}\}"
}

test "a saved sketch keeps its holds, its given-up lines and its moves, also once it's saved again" {
  set_time_limit(2m)
  held = `"hold":{"pin":0,"drawn_toward":{"x":1000,"y":1500}},"is_given_up":false,"drawn_under":[]`
  late = `"is_given_up":false,"drawn_under":[{"pin":0,"drawn_toward":{"x":1000,"y":500}}]`
  plain = `"is_given_up":false,"drawn_under":[]`

  // The last four run to Right, though one is given up, and one has since been moved 300 down.
  strokes = [first_version(oval_round(vec(600.0, 250.0)), late)]
    + room[3..6].map(ends => first_version(trace_of(ends), held))
    + [first_version(trace_of((1050, 350, 1000, 450)), plain.replace("false", "true"))]
    + room[6..8].map(ends => first_version(trace_of(ends), plain))
    + [first_version(trace_of((950, 500, 830, 530)), plain + `,"moved_from":{"x":9500,"y":2000}`)]

  pins = `"pins":[{"home":{"x":1000,"y":1500},"at":{"x":1000,"y":500},"bearing":"left"}]`
  tab = open_blank_sheet()
  tab.store(:local, "sketch", "\{\"sketch\":\{\"strokes\":[{strokes.join(",")}],{pins}\}\}")
  for _ in 0..2 {
    reload(tab)
    expect legend(tab) == ["Left 3 strokes", "Right 3 strokes", "1 oval", "1 left as drawn"]
    expect Bounds.of(shown_stroke(tab, 0))?.size() is some(size)
      and distance(size, vec(120.0, 44.0)) < 1.0
    page_helpers.overrule(tab, [0], "Keep as drawn")
    tab.click("Let the page decide")
  }
}

test "a saved sketch that's damaged gives way to the café" {
  tab = open_fan()
  tab.store(:local, "sketch", `{"sketch": {"strokes": [{"dots": [], "joints": [1]}]}}`)
  tab.reload()
  expect tab.count(css(".stroke")) > 100
}

test "drawing goes on when the browser can't save" {
  tab = open_fan()
  tab.set_storage_full(true)
  for x in [100.0, 200.0] { draw(tab, [vec(x, 100.0), vec(x, 200.0)]) }
  expect legend(tab) == ["Right 3 strokes", "2 left as drawn"]
}

test "a sketch isn't lost by looking at an example and then leaving the page" {
  tab = open_fan()
  choose(tab, "One chair")
  tab.reload()
  choose(tab, "Your last sketch")
  expect legend(tab) == ["Right 3 strokes"]
}

test "whichever sheets are opened, in whichever tab, the last one that was drawn on comes back" {
  set_time_limit(2m)
  first = open_fan()
  drag_handle(first, "Right", vec(800.0, 500.0))
  fan = shown_stroke(first, 2)
  second = open_tab("/")
  for (i, sheet) in [(0, "One chair"), (1, "Blank sheet"), (0, "The café"), (1, "A dining hall")] {
    tab = if i == 0 { first } else { second }
    choose(tab, sheet)
    if sheet != "Blank sheet" { tab.press_in("Upright vanishing point", "down") }
    tab.reload()
  }

  second.close()
  choose(first, "Your last sketch")
  wait(3s)
  expect shown_stroke(first, 2) == fan

  // Going back to it keeps the sketch that it replaces.
  choose(first, "Blank sheet")
  draw(first, [vec(100.0, 100.0), vec(100.0, 200.0)])
  for expected in ["Right 3 strokes", "1 left as drawn", "Right 3 strokes"] {
    choose(first, "Your last sketch")
    expect legend(first) == [expected]
  }
}

// The legs are the last sketch, and the sheet has an oval.
fn open_oval_after_legs() -> BrowserTab {
  tab = open_with(legs)
  choose(tab, "Blank sheet")
  draw(tab, oval_round(vec(600.0, 400.0)))
  tab
}

test "undoing a look at another sheet puts back the last sketch too" {
  set_time_limit(2m)
  tab = open_oval_after_legs()
  choose(tab, each("Your last sketch", "Blank sheet", "One chair"))
  tab.click("Undo")
  expect legend(tab) == ["1 oval"]
  if each(true, false) {
    reload(tab)
    expect legend(tab) == ["1 oval"]
  } else {
    draw(tab, [vec(100.0, 100.0), vec(100.0, 200.0)])
  }

  choose(tab, "Your last sketch")
  expect legend(tab) == ["Upright 3 strokes"]
}

test "redoing a look at the last sketch sets the other aside again" {
  set_time_limit(2m)
  tab = open_oval_after_legs()
  choose(tab, "Your last sketch")
  tab.click("Undo")
  tab.click("Redo")
  expect legend(tab) == ["Upright 3 strokes"]
  choose(tab, "Your last sketch")
  expect legend(tab) == ["1 oval"]
}

// The sheet and the last sketch, as a reload would find them.
fn stored_sketches(tab: BrowserTab) -> List<Sketch?> {
  ["sketch", "last_sketch"].map(
    key => json.decode<Saved>(tab.stored(:local, key) else "\{\}").sketch
  )
}

test "in any session, Undo and Redo put back both sketches just as they were" {
  set_time_limit(3m)
  var rng = random.new(each(0..4))
  tab = open_oval_after_legs()
  reload(tab)
  var states = [stored_sketches(tab)].list(), at = 0
  for step in 0..24 {
    match rng.below(8) {
      0..=2 if at > 0 => {
        tab.click("Undo")
        at -= 1
      }
      3 | 4 if at < states.size - 1 => {
        tab.click("Redo")
        at += 1
      }
      else => {
        if ["Your last sketch", "Blank sheet", "One chair"].get(rng.below(4)) is some(sheet) {
          choose(tab, sheet)
        } else {
          draw(tab, [vec(100.0 + 30.0 * F64(step), 100.0), vec(100.0 + 30.0 * F64(step), 140.0)])
        }

        if stored_sketches(tab) == states[at] { continue }
        at += 1
        states.truncate(at)
        states.push(stored_sketches(tab))
      }
    }

    expect stored_sketches(tab) == states[at]
  }
}

test "Undo can't take back a last sketch that another tab has set aside" {
  tab = open_fan()
  tab.store(:local, "last_sketch", tab.stored(:local, "sketch") else panic("not saved"))
  expect tab.is_disabled("Undo")
}
