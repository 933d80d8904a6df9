import test_tabs { BrowserTab }
import ./easel { Easel }
import ./examples { Example, room_angle }
import ./furniture
import ./geometry { Bounds, Dot, Vec, direction, distance, vec }
import ./helpers { ruled, sketch_of, worst_stray }
import ./leaning { move_point }
import ./page_helpers { bow, draw, open_blank_sheet, shown_stroke }
import ./scene { Scene }
import ./sketch { Mark, Sketch }

// The second chair's last leg passes 10 pixels from a corner of its seat, which joins them.
fn two_chairs(last_foot: Int) -> List<(Vec, Vec)> {
  [
    (270, 445, 376, 399), (376, 399, 297, 383), (297, 383, 189, 417), (189, 417, 270, 445),
    (270, 445, 269, 579), (189, 417, 188, 541), (376, 399, 374, 512), (297, 383, 297, 484),
    (189, 417, 189, 292), (297, 383, 297, 271), (189, 292, 297, 271),
    (914, 384, 924, 352), (924, 352, 829, 336), (829, 336, 806, 368), (806, 368, 914, 384),
    (914, 384, 914, 494), (806, 368, 804, 469), (924, 352, last_foot, 453),
  ].map(((x1, y1, x2, y2)) => (vec(F64(x1), F64(y1)), vec(F64(x2), F64(y2))))
}

fn shown_ends(tab: BrowserTab, count: Size) -> List<(Vec, Vec)> {
  List.filled_by(count, stroke => {
    points = shown_stroke(tab, stroke)
    (points[0], points[points.size - 1])
  })
}

fn farthest_move(before: [(Vec, Vec)], after: [(Vec, Vec)]) -> F64 {
  var farthest = 0.0
  for s, (from, to) in before {
    farthest = max(farthest, max(distance(from, after[s].0), distance(to, after[s].1)))
  }

  farthest
}

test "a neat chair doesn't jump at its last leg, or at the first nudge" with test_tabs {
  set_time_limit(2m)
  for last_foot in [924, 914] {
    (tab, ink) = (open_blank_sheet(), two_chairs(last_foot))
    for (from, to) in ink { draw(tab, [from, to]) }
    shown = shown_ends(tab, ink.size)
    expect farthest_move(ink[11..], shown[11..]) <= 20.0
    for stroke in 0..ink.size { expect bow(shown_stroke(tab, stroke)) < 0.2 }
    for side in 0..4 { expect shown[11 + side].1 == shown[11 + (side + 1) % 4].0 }

    tab.press_in("Right vanishing point", "right")
    expect tab.is_enabled("Reset points")
    expect farthest_move(shown, shown_ends(tab, ink.size)) <= 20.0
    tab.close()
  }
}

fn three_chairs(seed: Int) -> Sketch {
  var easel = Easel(seed, F64(seed % 9) * room_angle / 5.0)
  for n in 0..3 {
    right = F64(n - 1) * 1.3 + F64(seed % 11 - 5) / 10.0
    easel.place(right, 1.8 + F64((seed + 3 * n) % 7) * 0.25, facing: (seed + n) % 4)
    furniture.chair(edit easel)
  }

  easel.sketch
}

// All the strokes that are joined to this one, found the slow way.
fn piece_of(sketch: Sketch, stroke: Size) -> List<Size> {
  joints = sketch.strokes.map(it => it.joints.filter_map(joint => joint))
  var piece: List<Size> = [stroke], next = 0
  while next < piece.size {
    for s, own in joints {
      if not piece.has(s) and own.any(joint => joints[piece[next]].has(joint)) { piece.push(s) }
    }

    next += 1
  }

  piece
}

fn limit_for(sketch: Sketch, piece: [Size]) -> F64 {
  dots = piece.flat_map(s => sketch.strokes[s].dots.map(dot => dot.vec()))
  max(20.0, (Bounds.of(dots)?.size().max_abs_component() else 0.0) / 10.0)
}

fn joints_of(sketch: Sketch, stroke: Size) -> Set<Int> {
  Set.of(sketch.strokes[stroke].joints.filter_map(joint => joint))
}

// Joints that all have to be in one straight line, and the places where those of them are held.
data Run { joints: Set<Int>, held: List<Vec> }

// Each line's run, found the slow way. It takes in every line that has two joints in it.
fn runs_of(scene: Scene) -> Map<Size, Run> {
  (sketch, lines) = (scene.sketch, scene.perspective.families.flat_map(family => family.strokes))
  var holds = Map<Int, Vec>()
  for s, stroke in sketch.strokes {
    for d, entry in stroke.joints {
      if scene.is_fixed[s] and entry is some(joint) and not holds.has(joint) {
        holds[joint] = stroke.dots[d].vec()
      }
    }
  }

  // One that's held in three places has to bend, so it keeps no others in line.
  all_joints =
    lines.map(line => joints_of(sketch, line)).filter(own => own.count(it => holds.has(it)) < 3)
  Map.of(lines, line => {
    var joints = joints_of(sketch, line)
    while all_joints.first_where(own => 2 <= own.count(it => joints.has(it)) < own.size)
        is some(more) {
      for joint in more { joints.add(joint) }
    }

    (line, Run { held: joints.keys().filter_map(joint => holds.get(joint)), joints })
  })
}

// How far an end has to go from its ink, to be in line with two places that can't move.
fn needed_move(sketch: Sketch, runs: Map<Size, Run>, end: Mark) -> F64 {
  var needed = 0.0
  for line, run in runs {
    [from, to] = run.held else continue
    if line == end.stroke or (sketch.joint_at(end) is some(joint) and run.joints.has(joint)) {
      needed = max(needed, (sketch.ink_at(end).vec() - from).cross(direction(from, to)).abs())
    }
  }

  needed
}

fn line_ends(scene: Scene) -> List<Mark> {
  scene.perspective.families
    .flat_map(family => family.strokes)
    .flat_map(s => [0, scene.sketch.strokes[s].dots.size - 1].map(dot => Mark { stroke: s, dot }))
}

fn moved_by(before: [List<Dot>], after: [List<Dot>], mark: Mark) -> F64 {
  distance(before[mark.stroke][mark.dot].vec(), after[mark.stroke][mark.dot].vec())
}

// A run can't be straight if it's held in three places, or in two and by another that's held in
// two.
fn must_bend(runs: Map<Size, Run>, line: Size) -> Bool {
  run = runs.get(line) else panic("not a line")
  run.held.size > 2
    or (run.held.size == 2 and runs.any((_, other) => {
      same_holds = other.held.count(place => run.held.has(place))
      other.held.size == 2
        and same_holds < 2
        and other.joints.count(it => run.joints.has(it)) > same_holds
    }))
}

// Returns how many ends are past the limit, because their joints need it.
fn expect_within_limit(sketch: Sketch) -> Int {
  scene = Scene.of(sketch)
  (ink, shown, runs) = (sketch.ink(), scene.picture(0), runs_of(scene))
  var past = 0
  for end in line_ends(scene) {
    expect bow(shown[end.stroke].map(dot => dot.vec())) < 0.5 or must_bend(runs, end.stroke)
    moved = moved_by(ink, shown, end)
    if moved > 20.0 and moved > limit_for(sketch, piece_of(sketch, end.stroke)) {
      expect moved <= needed_move(sketch, runs, end) + 0.5
      past += 1
    }
  }

  past
}

// The same strokes, ruled and joined with the page's own reach, which makes more joints by
// accident.
fn redrawn_with_a_ruler(sketch: Sketch) -> Sketch {
  sketch_of(sketch.ink().map(dots => {
    (from, to) = (dots[0].vec(), dots[dots.size - 1].vec())
    ruled(from.x, from.y, to.x, to.y)
  }))
}

test "until a point is dragged, lines are straight and within the limit, unless a joint needs more" {
  set_time_limit(2m)
  var past = 0
  for seed in 0..256 {
    sketch = three_chairs(seed)
    past += expect_within_limit(sketch) + expect_within_limit(redrawn_with_a_ruler(sketch))
  }

  // Otherwise these sketches wouldn't be trying the exception.
  expect past >= 10
}

test "a leg that's held in two places goes just as far as it takes to stay straight" {
  sketch = sketch_of([
    ruled(879.0, 357.0, 871.0, 333.0),
    ruled(775.0, 329.0, 776.0, 347.0),
    ruled(880.0, 357.0, 880.0, 448.0),
    ruled(871.0, 332.0, 866.0, 413.0),
  ])

  // The first stroke holds it by both ends, and their line passes 30.0 pixels from the foot's ink.
  leg = Scene.of(sketch).picture(0)[3].map(dot => dot.vec())
  expect leg[0] == vec(871.0, 333.0) and leg.has(vec(879.0, 357.0))
  expect distance(leg[leg.size - 1], vec(866.0, 413.0)).is_near(30.0, 0.2)
  expect expect_within_limit(sketch) == 1
}

test "an end that's held out doesn't lever its neighbors past the limit" {
  expect expect_within_limit(three_chairs(each(587, 1317, 1507))) > 0
}

test "lines that are held in three places between them bend, and keep the limit" {
  expect expect_within_limit(three_chairs(each(1453, 2361))) == 0
}

test "a rung that meets a held leg twice isn't swung round to lie along it" {
  scene = Scene.of(three_chairs(2283))
  (ink, shown) = (scene.sketch.ink(), scene.picture(0))
  for end in line_ends(scene) {
    expect moved_by(ink, shown, end) <= limit_for(scene.sketch, piece_of(scene.sketch, end.stroke))
  }
}

test "a leg that's joined by its side to one that's held out goes little farther than that joint" {
  sketch = three_chairs(1523)
  scene = Scene.of(sketch)
  (ink, shown, runs) = (sketch.ink(), scene.picture(0), runs_of(scene))
  needed = line_ends(scene).map(end => needed_move(sketch, runs, end)).max() else 0.0
  for end in line_ends(scene) { expect moved_by(ink, shown, end) <= needed + 5.0 }
}

test "moving any point by a hundredth of its distance makes no end jump" (seed: u8) {
  scene = Scene.of(three_chairs(seed))
  for f, family in scene.perspective.families {
    var sketch = scene.sketch
    step = geometry.heading(F64(seed)) * (distance(family.point, vec(0.0, 350.0)) / 100.0)
    move_point(edit sketch, scene.perspective, f, family.point + step)
    (before, after) = (scene.picture(0), Scene.of(sketch).picture(0))
    for end in line_ends(scene) {
      expect moved_by(before, after, end) <= limit_for(sketch, piece_of(sketch, end.stroke))
    }
  }
}

test "the examples are ruled to their points, within 15 pixels of their ink" {
  for (example, counts) in [
    (Example.cafe, [57, 28, 25, 8]),
    (Example.hall, [40, 28, 10, 0]),
    (Example.chair, [5, 6, 4, 0]),
  ] {
    scene = Scene.of(example.sketch())
    (ink, shown) = (scene.sketch.ink(), scene.picture(0))
    with_points = scene.perspective.families.map(family => family.strokes.size)
    expect with_points + [scene.is_fixed.count(it => it)] == counts
    expect line_ends(scene).all(end => moved_by(ink, shown, end) <= 15.0)
    expect worst_stray(scene) < 0.13
  }
}
