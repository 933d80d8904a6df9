import ./helpers { three_chairs }
import ./scene { Scene }

// Whether any line is faulty when just these are given up.
fn has_faults(scene: Scene, given_up: [Size]) -> Bool {
  var inferred = Inferred()
  (sketch, shapes) = (scene.sketch, scene.shapes)
  (perspective, roles) = sort_strokes(sketch, shapes, Perspective(), given_up, edit inferred)
  not Attempt.of(sketch, shapes, perspective, roles).lines_in_trouble(sketch).is_empty()
}

test "lines are only given up if some would be faulty, and none could be given back" {
  set_time_limit(2m)
  var sketches = 0, lines = 0
  for seed in 0..600 {
    scene = Scene.of(three_chairs(seed))
    given_up = scene.perspective.given_up
    if given_up.is_empty() { continue }
    expect has_faults(scene, [])
    for line in given_up {
      expect has_faults(scene, given_up.filter(other => other != line))
    }

    sketches += 1
    lines += given_up.size
  }

  // Giving up would hide a solver that had got worse, or a search that gave up everything.
  expect 60 <= sketches <= 75 and lines <= 115
}
