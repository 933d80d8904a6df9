import ./geometry { distance, vec }
import ./helpers { aimed, ruled, sketch_of }
import ./shapes { recognize }

const left = vec(-300.0, 100.0)
const right = vec(1100.0, 100.0)

fn perspective_of(strokes: [List<Vec>]) -> Perspective {
  infer(Perspective(), sketch_of(strokes), strokes.map(recognize), List.filled(strokes.size, false))
}

fn fan(point: Vec) -> List<List<Vec>> {
  [aimed(400.0, 300.0, point), aimed(400.0, 400.0, point), aimed(400.0, 500.0, point)]
}

test "three strokes give the point that they aim at, and two give none" {
  [family] = perspective_of(fan(right)).families else panic("not one point")
  expect distance(family.point, right) < 1.0
  expect perspective_of(fan(right)[..2]).families.is_empty()
  expect perspective_of([]).families.is_empty()
}

test "strokes are grouped by their points, and a stray is left out" {
  strokes = fan(left) + [ruled(600.0, 600.0, 620.0, 500.0)] + fan(right)
  expect perspective_of(strokes).families.map(it => it.strokes).sorted() == [[0, 1, 2], [4, 5, 6]]
}

test "the three edges of a corner don't make it a vanishing point" {
  corner = [
    aimed(400.0, 300.0, left),
    aimed(400.0, 300.0, right),
    ruled(400.0, 300.0, 400.0, 400.0),
  ]
  expect perspective_of(corner).families.is_empty()
}

test "parallel strokes meet far away, in their own direction" {
  strokes = [0.0, 60.0, 150.0].map(x => ruled(x, 100.0, x + 80.0, 20.0))
  [family] = perspective_of(strokes).families else panic("not one point")
  expect family.point.x > 500_000.0 and (family.point.y / family.point.x).is_near(-1.0, 0.001)
}

test "one stroke drawn three times over has a point that it fits" {
  strokes = List.filled(3, ruled(0.0, 0.0, 100.0, 30.0))
  expect perspective_of(strokes).families.map(it => it.strokes) == [[0, 1, 2]]
}

test "whatever is drawn, each family's strokes fit its point" (ends: List<(u8, u8, u8, u8)>) {
  set_time_limit(2m)
  strokes = ends.map(((a, b, c, d)) => ruled(F64(a), F64(b), F64(c), F64(d)))
  for family in perspective_of(strokes).families {
    for stroke in family.strokes {
      line = recognize(strokes[stroke]).as_line() else panic("not a line")
      angle = geometry.turn(line.direction, family.point - line.middle).abs().to_degrees()
      expect angle < 11.0 or angle > 169.0
    }
  }
}
