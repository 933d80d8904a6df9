import math { pi }
import test_tabs { BrowserTab, css }
import ./geometry { Vec, distance, heading, vec }
import ./page_helpers { bow, draw, legend, open_blank_sheet, shown_stroke }

// A ruled stroke, from one position to another.
type Ends = (Int, Int, Int, Int)

fn trace_of(ends: Ends) -> List<Vec> {
  [vec(F64(ends.0), F64(ends.1)), vec(F64(ends.2), F64(ends.3))]
}

fn open_with(strokes: [Ends]) -> BrowserTab {
  tab = open_blank_sheet()
  tab.resize(1280, 800)
  for ends in strokes { draw(tab, trace_of(ends)) }
  tab
}

fn has_hue(tab: BrowserTab, stroke: Int, hue: Str) -> Bool {
  tab.count(css(".stroke.hue-{hue}:nth-of-type({stroke + 1})")) == 1
}

fn shows_ink(tab: BrowserTab, stroke: Int, ends: Ends) -> Bool {
  shown = shown_stroke(tab, stroke)
  has_hue(tab, stroke, "ink")
    and [shown[0], shown[shown.size - 1]] == trace_of(ends)
    and bow(shown) < 0.15
}

fn is_plumb(tab: BrowserTab, stroke: Int) -> Bool {
  shown = shown_stroke(tab, stroke)
  has_hue(tab, stroke, "green") and shown.all(it => (it.x - shown[0].x).abs() < 0.25)
}

// Each chair has a seat, four legs and a back.
const swung_chair: List<Ends> = [
  (359, 360, 459, 354), (459, 355, 446, 325), (448, 327, 356, 338), (353, 329, 363, 361),
  (363, 360, 358, 464), (348, 334, 350, 421), (458, 357, 460, 449), (447, 325, 447, 414),
  (346, 334, 352, 246), (447, 329, 451, 244), (349, 246, 446, 240),
]

const kinked_chair: List<Ends> = [
  (969, 418, 957, 375), (955, 372, 845, 359), (849, 357, 840, 396), (839, 395, 966, 419),
  (972, 417, 962, 532), (841, 398, 835, 504), (956, 373, 958, 476), (847, 359, 841, 461),
  (837, 397, 837, 282), (846, 358, 849, 260), (855, 292, 845, 259),
]

test "two legs that the seat would swing aside are left as drawn" with test_tabs {
  set_time_limit(2m)
  tab = open_with(swung_chair)
  for leg in [5, 7] { expect shows_ink(tab, leg, swung_chair[leg]) }
  for upright in [4, 6, 8, 9] { expect is_plumb(tab, upright) }
  expect legend(tab) == ["Upright 4 strokes", "Right 3 strokes", "4 left as drawn"]
}

test "a chair that would have a kinked post shows each stroke true or as drawn" with test_tabs {
  set_time_limit(2m)
  tab = open_with(kinked_chair)
  for s, ends in kinked_chair {
    if shows_ink(tab, s, ends) { continue }
    (shown, ink) = (shown_stroke(tab, s), trace_of(ends))
    (from, to) = (shown[0], shown[shown.size - 1])
    expect bow(shown) <= 2.0
    expect distance(from, ink[0]) <= 27.3 and distance(to, ink[1]) <= 27.3
    expect has_hue(tab, s, "green") and (to.x - from.x).abs() < 0.21 * (to.y - from.y).abs()
  }

  expect legend(tab)[0].starts_with("Upright")
}

// A half circle that starts at `top`, and comes back to 10 pixels beside a leg that hangs there.
fn hook_from(top: Vec) -> List<Vec> {
  List.filled_by(17, i => {
    top + vec(5.0, 15.0) + vec(-5.0, -15.0).rotate(heading(pi * F64(i) / 16.0))
  })
}

const hooked_leg: Ends = (700, 300, 700, 450)

// Two legs, a hook, and a third leg that the hook holds in two places.
fn open_hooked_leg() -> BrowserTab {
  tab = open_with([(400, 300, 400, 500), (500, 300, 500, 500)])
  draw(tab, hook_from(vec(700.0, 300.0)))
  draw(tab, trace_of(hooked_leg))
  tab
}

fn shows_hook_and_its_leg(tab: BrowserTab) -> Bool {
  (hook, ink) = (shown_stroke(tab, 2), hook_from(vec(700.0, 300.0)))
  shows_ink(tab, 3, hooked_leg)
    and has_hue(tab, 2, "ink")
    and ink.all(point => hook.any(it => distance(it, point) < 0.1))
}

test "a point goes when giving up a leg leaves it with two strokes" with test_tabs {
  tab = open_hooked_leg()
  expect legend(tab) == ["4 left as drawn"] and tab.count(css(".handle")) == 0
  expect shows_ink(tab, 0, (400, 300, 400, 500)) and shows_ink(tab, 1, (500, 300, 500, 500))
  expect shows_hook_and_its_leg(tab)
}

test "a leg that's held in three places keeps its point if they're in line" with test_tabs {
  legs = [300, 450, 550, 650].map(x => (x, 200, x, 500))
  tab = open_with(legs + [(230, 220, 300, 260), (370, 310, 300, 350), (220, 440, 300, 440)])
  expect legend(tab) == ["Upright 4 strokes", "3 left as drawn"]
  expect is_plumb(tab, 0)
}
