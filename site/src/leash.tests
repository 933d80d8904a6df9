import test_tabs { BrowserTab }
import ./examples { Example }
import ./geometry { Dot, Vec, distance, vec }
import ./helpers { Ends, chair, limit_of, three_chairs, worst_stray }
import ./leaning { drag_point }
import ./legend { untouched_count }
import ./page_helpers { bow, draw, open_blank_sheet, shown_stroke }
import ./scene { Scene }
import ./sketch { Mark }

// The second chair's last leg passes 10 pixels from a corner of its seat, which joins them.
fn two_chairs(last_foot: Int) -> List<(Vec, Vec)> {
  second: List<Ends> = [
    (914, 384, 924, 352), (924, 352, 829, 336), (829, 336, 806, 368), (806, 368, 914, 384),
    (914, 384, 914, 494), (806, 368, 804, 469), (924, 352, last_foot, 453),
  ]

  (chair + second).map(((x1, y1, x2, y2)) => (vec(F64(x1), F64(y1)), vec(F64(x2), F64(y2))))
}

fn shown_ends(tab: BrowserTab, count: Size) -> List<(Vec, Vec)> {
  List.filled_by(count, stroke => {
    points = shown_stroke(tab, stroke)
    (points[0], points[points.size - 1])
  })
}

fn farthest_move(before: [(Vec, Vec)], after: [(Vec, Vec)]) -> F64 {
  var farthest = 0.0
  for s, (from, to) in before {
    farthest = max(farthest, max(distance(from, after[s].0), distance(to, after[s].1)))
  }

  farthest
}

test "a neat chair doesn't jump at its last leg, or at the first nudge" with test_tabs {
  set_time_limit(2m)
  for last_foot in [924, 914] {
    (tab, ink) = (open_blank_sheet(), two_chairs(last_foot))
    for (from, to) in ink { draw(tab, [from, to]) }
    shown = shown_ends(tab, ink.size)
    expect farthest_move(ink[11..], shown[11..]) <= 20.0
    for stroke in 0..ink.size { expect bow(shown_stroke(tab, stroke)) < 0.2 }
    for side in 0..4 { expect shown[11 + side].1 == shown[11 + (side + 1) % 4].0 }

    tab.press_in("Right vanishing point", "right")
    expect tab.is_enabled("Reset points")
    expect farthest_move(shown, shown_ends(tab, ink.size)) <= 20.0
    tab.close()
  }
}

fn line_ends(scene: Scene) -> List<Mark> {
  scene.perspective.families
    .flat_map(family => family.strokes)
    .flat_map(s => [0, scene.sketch.strokes[s].dots.size - 1].map(dot => Mark { stroke: s, dot }))
}

fn moved_by(before: [List<Dot>], after: [List<Dot>], mark: Mark) -> F64 {
  distance(before[mark.stroke][mark.dot].vec(), after[mark.stroke][mark.dot].vec())
}

test "a rung that meets a held leg twice isn't swung round to lie along it" {
  scene = Scene.of(three_chairs(2283))
  (ink, shown) = (scene.sketch.ink(), scene.picture(0))
  for end in line_ends(scene) {
    expect moved_by(ink, shown, end) <= limit_of(scene.sketch, end.stroke)
  }
}

test "moving any point by a hundredth of its distance makes no end jump" (seed: u8) {
  scene = Scene.of(three_chairs(seed))
  for f, family in scene.perspective.families {
    step = geometry.heading(F64(seed)) * (distance(family.point, vec(0.0, 350.0)) / 100.0)
    sketch = drag_point(scene, f, family.point + step)
    (before, after) = (scene.picture(0), Scene.of(sketch).picture(0))
    for end in line_ends(scene) {
      expect moved_by(before, after, end) <= limit_of(sketch, end.stroke)
    }
  }
}

test "the examples are ruled to their points, within 15 pixels of their ink" {
  for (example, counts) in [
    (Example.cafe, [57, 28, 25, 8]),
    (Example.hall, [40, 28, 10, 0]),
    (Example.chair, [5, 6, 4, 0]),
  ] {
    scene = Scene.of(example.sketch())
    (ink, shown) = (scene.sketch.ink(), scene.picture(0))
    with_points = scene.perspective.families.map(family => family.strokes.size)
    expect with_points + [untouched_count(scene)] == counts
    expect line_ends(scene).all(end => moved_by(ink, shown, end) <= 15.0)
    expect worst_stray(scene) < 0.13
  }
}
