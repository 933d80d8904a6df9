import math { pi }
import test_tabs { BrowserTab }
import ./geometry { Dot, distance_to_segment, heading, vec }
import ./hand { Hand }
import ./helpers { legs, sketch_of }
import ./ovals { Oval }
import ./page_helpers {
  drag_by, draw, hint, legend, open_with, press, reload, select, settle, shown_stroke,
}
import ./pen
import ./scene { Scene }
import ./sides

// It goes to and fro from `start`, and ends each pass lower by `pitch`.
fn zigzag(start: Vec, passes: Int, length: F64, pitch: F64) -> List<Vec> {
  List.filled_by(passes + 1, i => start + vec(length * F64(i % 2), pitch * F64(i)))
}

fn shows_zigzag(tab: BrowserTab, stroke: Int, tips: [Vec]) -> Bool {
  shown = shown_stroke(tab, stroke)
  tips.all(tip => shown.has(tip)) and shown.all(point => {
    List
      .filled_by(tips.size - 1, i => distance_to_segment(point, tips[i], tips[i + 1]))
      .any(off => off < 0.1)
  })
}

test "three patches of shading make no point, and keep their ink" with test_tabs {
  tab = open_with([])
  patches = [200.0, 300.0, 400.0].map(y => zigzag(vec(300.0, y), 5, 300.0, 6.0))
  for patch in patches { draw(tab, patch) }
  expect legend(tab) == ["3 left as drawn"]
  for s, patch in patches { expect shows_zigzag(tab, s, patch) }
}

test "a shadow beside the legs is one stroke, and outlasts a drag and a reload" with test_tabs {
  set_time_limit(2m)
  (tab, shadow) = (open_with(legs), zigzag(vec(650.0, 520.0), 9, 200.0, 4.0))
  draw(tab, shadow)
  expect legend(tab) == ["Upright 3 strokes", "1 left as drawn"]
  drag_by(tab, "Upright", 200.0, 0.0)
  expect tab.is_enabled("Reset points") and shows_zigzag(tab, 3, shadow)
  reload(tab)
  expect legend(tab) == ["Upright 3 strokes", "1 left as drawn"] and shows_zigzag(tab, 3, shadow)
}

test "shading can't be given to a point, and moves as one stroke" with test_tabs {
  set_time_limit(2m)
  (tab, shadow) = (open_with(legs), zigzag(vec(650.0, 300.0), 9, 200.0, 4.0))
  counts: List<Text> = ["Upright 3 strokes", "1 left as drawn"]
  draw(tab, shadow)
  select(tab, [3])
  expect hint(tab) == "This isn't a straight line, so it has no point." and legend(tab) == counts
  press(tab, "Give to Upright")
  expect hint(tab) == "Only a straight line can be given to a point." and legend(tab) == counts

  before = shown_stroke(tab, 3)
  tab.press("shift+right")
  settle()
  expect shown_stroke(tab, 3).map(Dot.at) == before.map(it => Dot.at(it + vec(10.0, 0.0)))
  expect legend(tab) == counts
}

test "a retraced leg is a leg, and a W is four strokes" with test_tabs {
  set_time_limit(2m)
  tab = open_with(legs)
  draw(tab, zigzag(vec(300.0, 600.0), 5, 200.0, 1.0).map(it => vec(it.y, it.x)))
  expect legend(tab) == ["Upright 4 strokes"]
  page_helpers.choose(tab, "Blank sheet")
  draw(tab, zigzag(vec(500.0, 300.0), 4, -200.0, 50.0).map(it => vec(it.y, it.x)))
  expect page_helpers.shown_strokes(tab).size == 4
}

// The trace that the pen makes through these points, turned by some degrees.
fn traced(points: [Vec], degrees: Int = 0) -> List<Vec> {
  var trace = List<Vec>()
  for point in points {
    pen.extend(edit trace, point.rotate(heading(F64(degrees).to_radians())), 2.0)
  }

  trace
}

type Style = ruled | shaky | swung | round_turns

fn patch(style: Style, seed: Int, passes: Int, length: F64, pitch: F64) -> List<Vec> {
  tips = zigzag(vec(0.0, 0.0), passes, length, pitch)
  var hand = Hand(seed, shake: 0.5)
  match style {
    :ruled => tips
    :shaky => tips[1..].flat_map(tip => hand.line(tip - vec(2.0 * tip.x - length, pitch), tip))
    :swung => List.filled_by(40 * passes + 1, i => {
      vec(length * (1.0 - (F64(i) * pi / 40.0).cos()) / 2.0, pitch * F64(i) / 40.0)
    })
    :round_turns => tips[..1].list()
      + tips[1..passes].flat_map(tip => List.filled_by(9, i => {
        round = heading(F64(i - 4) * pi / 8.0) * (pitch / 2.0)
        tip + vec(if tip.x > 0.0 { round.x } else { -round.x }, round.y - pitch / 2.0)
      }))
      + [tips[passes] - vec(0.0, pitch)]
  }
}

test "any three patches of shading are three strokes, left as drawn" (
  style: Style,
  seed: u8,
  extra_passes: u8,
  size: (u8, u8),
  degrees: u8,
) {
  (passes, length) = (4 + Int(extra_passes) % 9, 90.0 + 2.0 * F64(size.0))
  pitch = 5.0 + F64(size.1) / 255.0 * min(length / 30.0, 12.0)
  trace = traced(patch(style, seed, passes, length, pitch), degrees: 2 * Int(degrees))
  strokes = [0.0, 900.0, 1800.0].flat_map(x => sides.cut(trace.map(it => it + vec(x, x))))
  scene = Scene.of(sketch_of(strokes))
  expect strokes.size == 3 and scene.perspective.families.is_empty()
  expect scene.picture(0) == scene.sketch.ink()
}

test "shading takes three turns of over 160 degrees, and over 10 pixels, whichever way it lies" {
  for degrees in 0..360 by 15 {
    for (passes, length, pitch, expected) in [
      (4, 200.0, 6.0, true), (3, 200.0, 6.0, false),
      (4, 200.0, 34.0, true), (4, 200.0, 36.5, false),
      (4, 200.0, 2.6, true), (4, 200.0, 2.5, false),
      (30, 14.0, 1.5, true), (30, 9.0, 1.0, false),
    ] {
      trace = traced(zigzag(vec(0.3, 0.7), passes, length, pitch), degrees: degrees)
      expect is_shading(trace) == expected
    }
  }
}

test "a turn counts once, however round it is and however close its dots are" (
  style: Style,
  seed: u8,
  size: (u8, u8),
  degrees: u8,
) {
  (length, pitch) = (30.0 + F64(size.0), 5.0 + F64(size.1) / 16.0)
  trace = traced(patch(style, seed, 3, length, pitch), degrees: Int(degrees))
  close =
    List.filled_by(8 * (trace.size - 1), i => trace[i / 8].mix(trace[i / 8 + 1], F64(i % 8) / 8.0))
  expect not is_shading(trace) and not is_shading(close)
}

test "shading's turns count wherever they are in a trace" {
  comb = [0.0, 80.0, 160.0].flat_map(x => [vec(x, 0.0), vec(x, 30.0), vec(x, 0.0)])
  expect is_shading(traced(comb)) and not is_shading(traced(comb[..8]))
  expect is_shading(traced([vec(15.0, -300.0)] + zigzag(vec(0.0, 0.0), 6, 30.0, 3.0)))
}

test "an oval that's gone round and round isn't shading" (size: u8, flatness: u8, turns: u8) {
  oval = Oval {
    center: vec(0.0, 0.0),
    radius: 20.0 + F64(size),
    openness: 0.07 + F64(flatness) / 400.0,
    tilt: 0.0,
  }

  trace = traced(List.filled_by(160 + Int(turns), i => oval.point_at(F64(i) * pi / 40.0)))
  expect not is_shading(trace)
}

test "a square wave, a box that's gone round twice and a bowed line that trembles aren't shading" {
  wave = List.filled_by(8, i => vec(300.0 * F64((i + 1) / 2 % 2), 24.0 * F64(i / 2)))
  box = List.filled_by(9, i => vec(30.0 * F64((i + 1) / 2 % 2), 30.0 * F64(i / 2 % 2)))
  expect not is_shading(traced(wave)) and not is_shading(traced(box))

  tremble = zigzag(vec(0.0, 0.0), 6, 3.5, 0.0)
  expect not is_shading(traced(tremble + [vec(150.0, 20.0), vec(300.0, 0.0)]))
}
