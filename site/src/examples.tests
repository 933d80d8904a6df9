import ./bearing
import ./easel { focal_length }
import ./geometry { Vec, distance, vec }
import ./legend
import ./scene { Scene }

fn point_of(scene: Scene, bearing: bearing.Bearing) -> Vec {
  [family] = scene.perspective.families.filter(it => it.bearing == bearing) else panic("not one")
  family.point
}

test "the café's perspective is found again from its strokes" {
  scene = Scene.of(Example.cafe.sketch())
  expect scene.perspective.families.size == 3
  expect distance(point_of(scene, :left), vec(-focal_length, 0.0)) < 50.0
  expect distance(point_of(scene, :right), vec(focal_length, 0.0)) < 50.0
  expect point_of(scene, :upright).y.abs() > 5000.0

  // There are three stools, two round tables, and two lampshades with two rims each.
  expect scene.shapes.count(shape => shape is :oval(_)) == 9
}

test "the hall's depth runs to the middle of the paper" {
  scene = Scene.of(Example.hall.sketch())
  expect scene.perspective.families.size == 3
  expect distance(point_of(scene, :middle), vec(0.0, 0.0)) < 30.0
  expect point_of(scene, :across).x > 500_000.0
}

test "each example has the points and the counts that it's known by" {
  counts = Example.all.map(example => {
    scene = Scene.of(example.sketch())
    points = legend.entries(scene.perspective).map(it => "{it.name} {it.strokes}").join(", ")
    (points, legend.seat_count(scene), legend.untouched_count(scene))
  })

  expect counts[0] == ("Upright 57, Left 28, Right 25", 9, 8)
  expect counts[1] == ("Upright 40, Middle 28, Across 10", 4, 0)
  expect counts[2] == ("Left 5, Upright 6, Right 4", 0, 0)
}
