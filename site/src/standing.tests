import ./edit_helpers { with_trace }
import ./geometry { turn, vec }
import ./helpers { limit_of, ruled, sketch_of, tangle, three_chairs }
import ./page_helpers { bow }
import ./scene { Scene }

// Joints that all have to be in one straight line, and the places where those of them are held.
data Run { joints: Set<Int>, held: List<Vec> }

fn joints_of(sketch: Sketch, stroke: Size) -> Set<Int> {
  Set.of(sketch.strokes[stroke].joints.filter_map(joint => joint))
}

// Each line's run, found the slow way. It takes in every line that has two joints in it.
fn runs_of(scene: Scene) -> Map<Size, Run> {
  (sketch, lines) = (scene.sketch, scene.perspective.families.flat_map(family => family.strokes))
  var holds = Map<Int, Vec>()
  for s, stroke in sketch.strokes {
    for d, entry in stroke.joints {
      if scene.is_fixed(s) and entry is some(joint) and not holds.has(joint) {
        holds[joint] = stroke.dots[d].vec()
      }
    }
  }

  // One that's held in three places has to bend, so it keeps no others in line.
  all_joints =
    lines.map(line => joints_of(sketch, line)).filter(own => own.count(it => holds.has(it)) < 3)
  Map.of(lines, line => {
    var joints = joints_of(sketch, line)
    while all_joints.first_where(own => 2 <= own.count(it => joints.has(it)) < own.size)
        is some(more) {
      for joint in more { joints.add(joint) }
    }

    (line, Run { held: joints.keys().filter_map(joint => holds.get(joint)), joints })
  })
}

// A run can't be straight if it's held in three places, or in two and by another that's held in
// two.
fn must_bend(runs: Map<Size, Run>, line: Size) -> Bool {
  run = runs.get(line) else panic("not a line")
  run.held.size > 2
    or (run.held.size == 2 and runs.any((_, other) => {
      same_holds = other.held.count(place => run.held.has(place))
      other.held.size == 2
        and same_holds < 2
        and other.joints.count(it => run.joints.has(it)) > same_holds
    }))
}

// The three conditions, worked out apart from the code that keeps them. Only a line that has a
// joint on its side may use the 2 pixels, and any other is straight to half of one.
fn expect_true_or_as_drawn(scene: Scene) {
  (sketch, picture) = (scene.sketch, scene.picture(0))
  followers = sketch.strokes_where(s => scene.roles[s].follows)
  for s, stroke in sketch.strokes {
    if scene.roles[s].follows or scene.shapes[s] is not :line(_) { continue }
    family = scene.perspective.family_of(s) else {
      expect picture[s] == stroke.dots
      continue
    }

    (shown, ink) = (picture[s].map(dot => dot.vec()), stroke.dots.map(dot => dot.vec()))
    last = ink.size - 1
    expect bow(shown) <= 2.0
    expect bow(shown) < 0.5 or stroke.joints[1..last].any(joint => joint is not none)
    moved = max(distance(shown[0], ink[0]), distance(shown[last], ink[last]))
    expect moved <= 20.0 or moved <= limit_of(sketch, s, leaving_out: followers)
    to_point = scene.perspective.families[family].point - (shown[0] + shown[last]) / 2.0
    degrees = turn(shown[last] - shown[0], to_point).abs().to_degrees()
    expect distance(ink[0], ink[last]) <= 60.0 or degrees <= 12.0 or degrees >= 168.0
  }
}

// In chairs, a line is straight to half a pixel unless the places where it's held make it bend.
fn expect_ruled_chairs(sketch: Sketch) {
  scene = Scene.of(sketch)
  expect_true_or_as_drawn(scene)
  (picture, runs) = (scene.picture(0), runs_of(scene))
  for line, _ in runs {
    expect bow(picture[line].map(dot => dot.vec())) < 0.5 or must_bend(runs, line)
  }
}

// The same strokes, ruled. The page's own reach makes more joints by accident than the easel's.
fn with_a_ruler(sketch: Sketch) -> List<List<Vec>> {
  sketch.ink().map(dots => {
    (from, to) = (dots[0].vec(), dots[dots.size - 1].vec())
    ruled(from.x, from.y, to.x, to.y)
  })
}

test "until a point is dragged, each line of three chairs stands true or is left as drawn" {
  set_time_limit(5m)
  for seed in 0..256 {
    sketch = three_chairs(seed)
    expect_ruled_chairs(sketch)
    expect_ruled_chairs(sketch_of(with_a_ruler(sketch)))
  }
}

test "after each stroke of a chair, every line stands true or is left as drawn" (seed: u16) {
  set_time_limit(2m)
  var sketch = Sketch()
  for trace in with_a_ruler(three_chairs(seed))[..16] {
    sketch = with_trace(sketch, trace)
    expect_true_or_as_drawn(Scene.of(sketch))
  }
}

test "in any tangle, each line stands true or is left as drawn" (seed: u16) {
  set_time_limit(2m)
  expect_true_or_as_drawn(Scene.of(tangle(seed, 30)))
}

// In these, an end was held past the limit, lines were held in three places between them, and a leg
// was joined by its side to one that was held out.
test "in chairs that are awkwardly held, each line stands true or is left as drawn" {
  expect_ruled_chairs(three_chairs(each(587, 1317, 1507, 1453, 2361, 1523)))
}

test "each condition of standing true holds right up to its bound, and not past it" {
  up = vec(0.0, -1e6)
  for (length, from, middle, to, is_true) in [
    (200.0, 0.0, 2.0, 0.0, true), (200.0, 0.0, 2.1, 0.0, false),
    (200.0, 20.0, 20.0, 20.0, true), (200.0, 20.1, 20.0, 20.0, false),
    (200.0, 20.0, 20.0, 20.1, false),
    (80.0, 0.0, 8.5, 17.0, true), (80.0, 0.0, 8.5, 17.1, false),
    (60.0, 0.0, 10.0, 20.0, true), (60.1, 0.0, 10.0, 20.0, false),
  ] {
    ink = [0.0, length / 2.0, length].map(y => Dot.at(vec(0.0, y)))
    shown = [vec(from, 0.0), vec(middle, length / 2.0), vec(to, length)].map(Dot.at)
    expect stands_true(ink, shown, up, 20.0) == is_true
  }
}

test "the limit is a tenth of a piece's width or height, and followers don't add to that" {
  sketch = sketch_of([
    ruled(0.0, 0.0, 0.0, 250.0),
    ruled(0.0, 250.0, 400.0, 250.0),
    ruled(600.0, 0.0, 600.0, 100.0),
  ])
  (leader, follower) =
    (Role { is_fixed: false, follows: false }, Role { is_fixed: false, follows: true })
  expect find_limits(sketch, [leader, leader, leader]) == [40.0, 40.0, 20.0]
  expect find_limits(sketch, [leader, follower, leader])[0] == 25.0
}
