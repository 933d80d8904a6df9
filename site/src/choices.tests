import test_tabs { BrowserTab, css, open_blank_tab, open_tab, wait }
import ./examples { Example }
import ./geometry { Dot, Vec, distance, vec }
import ./helpers { Ends, chair, flat_line, legs, room, strays, trace_of }
import ./page_helpers {
  drag_box, drag_by, draw, handle_place, has_hue, hint, middle_of, miss, is_plumb, legend,
  open_with, oval_round, overrule, paper, points_of, press, reload, select, settle, shown_stroke,
  shown_strokes, shows_ink,
}
import ./paths { path_through }

with test_tabs

test "kept strokes show their ink through a drag, a reset, a reload and a download" {
  set_time_limit(2m)
  tab = open_with(legs + [(700, 300, 675, 500), (760, 300, 785, 500)])
  draw(tab, oval_round(vec(900.0, 400.0)))
  expect legend(tab) == ["Upright 5 strokes", "1 oval"] and tab.count(css(".seat")) == 1
  tab.type("Wobble", "100")
  ink = shown_strokes(tab)[3..].list()
  tab.type("Wobble", "0")
  expect shown_strokes(tab)[3..] != ink

  tab.press("s")
  drag_box(tab, (650, 250, 1000, 550))
  for step in ["Keep as drawn", "drag", "Reset points", "reload"] {
    match step {
      "drag" => drag_by(tab, "Upright", 200.0, 0.0)
      "reload" => reload(tab)
      else => press(tab, step)
    }

    expect shown_strokes(tab)[3..] == ink and tab.count(css(".seat")) == 0
    expect legend(tab) == ["Upright 3 strokes", "3 left as drawn"]
  }

  tab.click("Download as SVG")
  [file] = tab.downloads() else panic("not one file")
  paths = file.text().split_text(` d="`).list()[1..].map(rest => points_of(rest.cut('"').0))
  expect paths.size == 6 and paths[3..] == ink

  overrule(tab, [0], "Keep as drawn")
  expect legend(tab) == ["6 left as drawn"] and tab.count(css(".handle")) == 0
}

// The chair, with its back leaning to the left.
const raked_chair: List<Ends> =
  chair[..8] + [(189, 417, 172, 292), (297, 383, 282, 271), (172, 292, 282, 271)]

test "a back that was raked on purpose stays so, and stays joined to its chair" {
  set_time_limit(2m)
  tab = open_with([])
  tab.type("Wobble", "100")
  for ends in raked_chair { draw(tab, trace_of(ends)) }
  tab.type("Wobble", "0")
  expect is_plumb(tab, 8) and is_plumb(tab, 9)

  overrule(tab, [8, 9], "Keep as drawn")
  expect [8, 9].all(post => shows_ink(tab, post, raked_chair[post]))
  expect shown_stroke(tab, 10) == trace_of(raked_chair[10])
  expect legend(tab) == ["Upright 4 strokes", "Right 3 strokes", "4 left as drawn"]

  drag_by(tab, "Right", 0.0, 100.0)
  expect tab.is_enabled("Reset points")
  drawn = raked_chair.flat_map(trace_of)
  shown = shown_strokes(tab).flat_map(points => [points[0], points[points.size - 1]])
  for i, end in drawn {
    for j, other in drawn { expect (shown[i] == shown[j]) == (end == other) }
  }
}

test "each choice is one step of undo, unless it changes nothing, and shows under Select" {
  tab = open_with(legs)
  overrule(tab, [0, 1], "Keep as drawn")
  press(tab, "Keep as drawn")
  overrule(tab, [1], "Let the page decide")
  press(tab, "Let the page decide")
  for kept in [1, 2] {
    expect tab.count(css(".badge-kept")) == kept
    tab.press("p")
    expect tab.count(css(".badge-kept")) == 0
    tab.press("s")
    tab.press("ctrl+z")
  }

  expect legend(tab) == ["Upright 3 strokes"] and tab.count(css(".badge-kept")) == 0
}

const cat_outline = 124

fn select_everything(tab: BrowserTab) {
  sheet = tab.bounding_box(paper())
  draw(tab, [vec(4.0, 4.0), vec(sheet.width - 4.0, sheet.height - 4.0)])
}

test "the whole café can be selected without moving, and kept as drawn in one step" {
  set_time_limit(3m)
  tab = open_tab("/")
  tab.resize(1280, 800)
  tab.type("Wobble", "0")
  (before, box) = (shown_strokes(tab), tab.bounding_box(css(".strokes")))
  counts: List<Text> = [
    "Upright 57 strokes", "Left 28 strokes", "Right 25 strokes", "9 ovals", "8 left as drawn",
  ]

  select(tab, [cat_outline])
  expect hint(tab) == "This isn't a straight line, so it has no point."
  select_everything(tab)
  expect hint(tab) == "127 strokes are selected."
  tab.press("escape")
  expect shown_strokes(tab) == before and tab.bounding_box(css(".strokes")) == box
  expect legend(tab) == counts and tab.is_disabled("Undo")

  select_everything(tab)
  press(tab, "Keep as drawn")
  expect legend(tab) == ["127 left as drawn"] and tab.count(css(".handle, .seat, .top")) == 0
  expect shown_strokes(tab)
    == Example.cafe.sketch().ink().map(dots => points_of(path_through(dots)))
  press(tab, "Undo")
  expect shown_strokes(tab) == before and legend(tab) == counts
}

test "a given line is stood plumb if it can be, and otherwise the page says so" {
  set_time_limit(2m)
  steep = (700, 300, 800, 500)
  tab = open_with(legs + [(600, 300, 630, 400), steep])
  expect legend(tab) == ["Upright 3 strokes", "2 left as drawn"]
  select(tab, [3])
  expect hint(tab) == "This line fits no point, so it's left as drawn."
  press(tab, "Give to Upright")
  expect is_plumb(tab, 3) and shown_stroke(tab, 3)[0].x.is_near(615.0, 1.0)
  expect shown_strokes(tab)[..3] == legs.map(trace_of)
  expect legend(tab) == ["Upright 4 strokes", "1 left as drawn"]
  expect hint(tab) == "You gave this line to Upright."

  overrule(tab, [4], "Give to Upright")
  for is_dragged in [false, true] {
    if is_dragged { drag_by(tab, "Upright", 200.0, 0.0) }
    expect shows_ink(tab, 4, steep) and legend(tab) == ["Upright 4 strokes", "1 left as drawn"]
    expect hint(tab)
      == "You gave this line to Upright, but it can't stand true, so it's left as drawn."
    expect ["green", "ink"].map(hue => tab.count(css(".badge-given.hue-{hue}"))) == [1, 1]
  }

  tab.press("p")
  expect hint(tab) == "A line that you gave can't stand true, so it's left as drawn."
  for _ in 0..3 { tab.click("Undo") }
  expect legend(tab) == ["Upright 3 strokes", "2 left as drawn"]
}

// The page lists the best supported point first.
fn counts_in_room(tab: BrowserTab) -> Text {
  legend(tab).sorted().join(", ").replace(" strokes", "")
}

fn draw_with_pencil(tab: BrowserTab, ends: Ends) {
  tab.press("p")
  draw(tab, trace_of(ends))
}

test "a line stays with the point that it was given to, whether or not that was pinned" {
  set_time_limit(3m)
  endings = [["give", "draw", "drag"], ["drag", "give", "draw"]].map(steps => {
    tab = open_with(room + [flat_line])
    expect has_hue(tab, 9, "red")
    var is_given = false
    for step in steps.list() + ["Reset points", "reload"] {
      match step {
        "give" => {
          overrule(tab, [9], "Give to Right")
          is_given = true
          expect counts_in_room(tab) == "Left 3, Right 4, Upright 3"
        }
        "draw" => draw_with_pencil(tab, (200, 350, 250, 450))
        "drag" => drag_by(tab, "Right", 0.0, 100.0)
        "reload" => reload(tab)
        else => press(tab, step)
      }

      expect has_hue(tab, 9, "blue") == is_given
      if is_given and step != "reload" {
        expect miss(shown_stroke(tab, 9), handle_place(tab, "Right")) < 0.5
      }
    }

    expect counts_in_room(tab) == "Left 4, Right 4, Upright 3"
    ending = shown_strokes(tab)
    tab.close()
    ending
  })

  expect endings[0] == endings[1]
}

fn erase(tab: BrowserTab, stroke: Int) {
  tab.press("e")
  draw(tab, [middle_of(tab, stroke)])
}

test "a line whose point has gone takes no other, until the page may decide" {
  set_time_limit(2m)
  tab = open_with(room + [flat_line])
  overrule(tab, [9], "Give to Right")
  erase(tab, 7)
  expect counts_in_room(tab) == "Left 3, Right 3, Upright 3"
  erase(tab, 7)
  expect counts_in_room(tab) == "2 left as drawn, Left 3, Upright 3"
    and shows_ink(tab, 7, flat_line)
  select(tab, [7])
  expect hint(tab).starts_with("The point that you gave this line to has fewer than three strokes")
  press(tab, "Let the page decide")
  expect counts_in_room(tab) == "1 left as drawn, Left 4, Upright 3"
}

test "a doodle can't be given, and the page says so" {
  tab = open_with(legs + [(700, 300, 705, 305)])
  overrule(tab, [3], "Give to Upright")
  expect hint(tab) == "Only a straight line can be given to a point."
  press(tab, "Keep as drawn")
  expect hint(tab).starts_with("You chose to keep")
}

test "a new point takes three lines that fit one, goes with them and comes back" {
  set_time_limit(3m)
  tab = open_with(room + strays)
  saved = tab.stored(:local, "sketch")
  expect counts_in_room(tab) == "3 left as drawn, Left 3, Right 3, Upright 3"
  overrule(tab, [9, 10], "New point")
  expect hint(tab) == "A new point takes at least three straight lines."
  overrule(tab, [0, 3, 6], "New point")
  expect hint(tab) == "These lines don't all fit one point."
  expect tab.stored(:local, "sketch") == saved

  overrule(tab, [9, 10, 11], "New point")
  expect counts_in_room(tab) == "Left 3, Middle 3, Right 3, Upright 3"
  expect distance(handle_place(tab, "Middle"), vec(640.0, 150.0)) < 1.0
  expect [9, 10, 11].all(s => has_hue(tab, s, "violet")) and tab.is_disabled("Reset points")

  erase(tab, 11)
  expect counts_in_room(tab) == "2 left as drawn, Left 3, Right 3, Upright 3"
  expect tab.count(css(".handle")) == 3
  draw_with_pencil(tab, strays[2])
  expect counts_in_room(tab) == "Left 3, Middle 3, Right 3, Upright 3"

  before = shown_strokes(tab)
  drag_by(tab, "Middle", 100.0, 0.0)
  expect shown_strokes(tab)[..9] == before[..9]
  for s in 9..12 {
    points = shown_stroke(tab, s).reversed()
    expect miss(points, vec(740.0, 150.0)) < 0.5 and miss(points, vec(640.0, 150.0)) > 10.0
  }
}

test "the keyboard reaches each choice, and keeps its place after one" {
  tab = open_with(legs + [(600, 300, 630, 400)])
  for key in ["shift+n", "x"] { tab.press(key) }
  tab.focus("Upright vanishing point")
  for (choice, told) in [
    ("Give to Upright", "You gave"),
    ("New point", "A new point takes"),
    ("Keep as drawn", "You chose to keep"),
    ("Let the page decide", "This line fits no point"),
  ] {
    tab.press("tab")
    expect tab.is_focused(choice)
    tab.press("enter")
    expect hint(tab).starts_with(told)
  }
}

test "on a phone, a finger can select a leg and reach all four choices" {
  set_time_limit(2m)
  tab = open_blank_tab()
  tab.add_touch_screen()
  tab.resize(390, 800)
  tab.visit("/")
  tab.type("Wobble", "0")
  tab.tap("Select")
  leg = middle_of(tab, 4)
  tab.finger_down(paper(), leg.x, leg.y)
  tab.finger_up()
  expect hint(tab) == "This line's point is Upright."

  expect not tab.overflows_horizontally(css("html"))
  for box in tab.bounding_boxes(css("button")) {
    expect box.x >= 0.0 and box.x + box.width <= 390.0 and box.y + box.height <= 800.0
  }

  for (choice, told) in [
    ("Give to Left", "You gave this line to Left"),
    ("New point", "A new point takes"),
    ("Keep as drawn", "You chose to keep"),
    ("Let the page decide", "This line's point is Upright."),
  ] {
    tab.tap(choice)
    expect hint(tab).starts_with(told)
  }
}

test "a tap that brings up the choices doesn't press the one that appears under it" {
  tab = open_blank_tab()
  tab.add_touch_screen()
  tab.resize(390, 800)
  tab.store(:local, "sketch", `{"sketch": {"strokes": []}}`)
  tab.visit("/")
  draw(tab, trace_of((20, 100, 20, 200)))
  select(tab, [0])
  (box, sheet) = (tab.bounding_box("Keep as drawn"), tab.bounding_box(paper()))
  spot = vec(box.x + box.width / 2.0 - sheet.x, box.y + box.height / 2.0 - sheet.y)
  tab.press("p")
  draw(tab, [spot - vec(0.0, 100.0), spot])

  tab.press("s")
  tab.finger_down(paper(), spot.x, spot.y)
  tab.finger_up()
  settle()
  expect hint(tab) == "This line fits no point, so it's left as drawn."
}
