import ./edit_helpers { dragged, drawing_of, erased }
import ./helpers { end_of, legs, ruled, sketch_of, start_of }
import ./geometry { heading, vec }
import ./pen
import ./scene { Scene }
import ./sketch { Picture, Sketch }

fn joined_dots(strokes: [List<geometry.Vec>]) -> List<Int> {
  sketch_of(strokes).strokes.map(stroke => stroke.joints.count(joint => joint is not none))
}

test "ends that nearly meet make a corner, and others don't" {
  near = sketch_of([ruled(0.0, 0.0, 100.0, 0.0), ruled(108.0, 8.0, 108.0, 100.0)])
  expect near.are_joined(end_of(near, 0), start_of(1))
  expect not near.are_joined(start_of(0), end_of(near, 1))
  expect joined_dots([ruled(0.0, 0.0, 100.0, 0.0), ruled(108.0, 8.0, 108.0, 100.0)]) == [1, 1]
  expect joined_dots([ruled(0.0, 0.0, 100.0, 0.0), ruled(109.0, 9.0, 109.0, 100.0)]) == [0, 0]
}

test "a rung joins the side of a leg, whichever is drawn first" {
  (leg, rung) = (ruled(0.0, 0.0, 0.0, 100.0), ruled(5.0, 40.0, 80.0, 40.0))
  expect sketch_of([leg, rung]).are_joined(Mark { stroke: 0, dot: 10 }, start_of(1))
  expect sketch_of([rung, leg]).are_joined(Mark { stroke: 1, dot: 10 }, start_of(0))
}

test "a leg that ends beside another isn't joined to it, unless they touch" {
  expect joined_dots([ruled(0.0, 0.0, 0.0, 160.0), ruled(20.0, -50.0, 6.0, 80.0)]) == [0, 0]
  expect joined_dots([ruled(0.0, 0.0, 0.0, 160.0), ruled(20.0, -50.0, 2.0, 80.0)]) == [1, 1]
}

test "a leg joins the near rim of a flat seat, though the oval began at the far one" {
  seat = List.filled_by(41, i => heading((F64(i) - 10.0) * 0.157) * vec(30.0, 4.0))
  leg = ruled(0.0, 5.0, 0.0, 80.0)
  expect sketch_of([seat, leg]).are_joined(Mark { stroke: 0, dot: 20 }, start_of(1))
  expect sketch_of([leg, seat]).are_joined(Mark { stroke: 1, dot: 20 }, start_of(0))
  expect joined_dots([seat, leg]) == [1, 1] and joined_dots([leg, seat]) == [1, 1]
}

test "strokes that only cross aren't joined" {
  expect joined_dots([ruled(50.0, 0.0, 50.0, 100.0), ruled(0.0, 50.0, 100.0, 50.0)]) == [0, 0]
}

test "a stroke that ends between two corners makes them one" {
  sketch = sketch_of([
    ruled(0.0, 0.0, 100.0, 0.0),
    ruled(100.0, 0.0, 100.0, -100.0),
    ruled(118.0, 0.0, 218.0, 0.0),
    ruled(109.0, 2.0, 109.0, 100.0),
  ])

  expect sketch.are_joined(start_of(1), start_of(2))
  expect sketch.are_joined(end_of(sketch, 0), start_of(3))
}

test "a short stroke isn't swallowed by a corner" {
  sketch = sketch_of([ruled(0.0, 0.0, 100.0, 0.0), ruled(100.0, 0.0, 100.0, 10.0)])
  expect sketch.are_joined(end_of(sketch, 0), start_of(1))
  expect not sketch.are_joined(start_of(1), end_of(sketch, 1))
}

test "a short stroke that's begun near a leg's top isn't left behind by a drag" {
  sketch = dragged(drawing_of(legs + [(293, 300, 278, 300)]), "Upright", vec(1100.0, -400.0))
  shown = Scene.of(sketch).picture(0)
  expect shown[3] == sketch.ink()[3] and shown[0][0] == shown[3][0]
}

test "a short stroke joins by its nearer end alone, from as far as it's long" {
  (length, away) = (each(3.0, 8.0, 15.0, 24.0, 40.0), each(2.5, 7.0, 11.5, 12.5))
  way = heading(each(-0.3, -1.2, -2.0, 3.2))
  (start, end) = (way * away, way * (away + length))
  (leg, short) = (ruled(0.0, 0.0, 0.0, 100.0), ruled(start.x, start.y, end.x, end.y))
  strokes = each([leg, short], [short, leg])
  if away <= min(length, 12.0) {
    expect sketch_of(strokes).are_joined(start_of(0), start_of(1))
      and joined_dots(strokes) == [1, 1]
  } else {
    expect joined_dots(strokes) == [0, 0]
  }
}

test "a short rung joins a leg's side, and a dot beside the leg doesn't" {
  (leg, rung) = (ruled(0.0, 0.0, 0.0, 100.0), ruled(10.0, 40.0, 25.0, 40.0))
  expect sketch_of([leg, rung]).are_joined(Mark { stroke: 0, dot: 10 }, start_of(1))
  expect sketch_of([rung, leg]).are_joined(Mark { stroke: 1, dot: 10 }, start_of(0))
  expect joined_dots([leg, [vec(3.0, 40.0)]]) == [0, 0]
}

test "a short bar across a leg's top is joined by its middle, though its ends are near too" {
  strokes = [ruled(0.0, 0.0, 0.0, 100.0), ruled(-8.0, -2.0, 8.0, -2.0)]
  expect sketch_of(strokes).are_joined(start_of(0), Mark { stroke: 1, dot: 2 })
  expect joined_dots(strokes) == [1, 1]
}

test "a corner outlasts the erasing of one of its strokes" {
  var sketch = sketch_of([
    ruled(0.0, 0.0, 100.0, 0.0),
    ruled(0.0, 0.0, 0.0, 100.0),
    ruled(0.0, 0.0, -70.0, -70.0),
  ])

  sketch = erased(sketch, [0])
  expect sketch.are_joined(start_of(0), start_of(1))
}

// Three legs, and a slab whose near edge is a fourth upright line, 18 pixels long.
fn slab() -> List<List<geometry.Vec>> {
  [300.0, 400.0, 500.0].map(x => ruled(x, 300.0, x, 400.0))
    + [100.0, 118.0, 200.0].map(y => ruled(600.0, y, 700.0, y))
    + [ruled(700.0, 100.0, 700.0, 118.0)]
}

test "a stroke that's begun halfway along a short line doesn't shrink that line to a dot" {
  scene = Scene.of(sketch_of(slab() + [ruled(700.0, 109.0, 760.0, 160.0)]))
  edge = scene.picture(0)[6]
  expect geometry.distance(edge[0].vec(), edge[edge.size - 1].vec()).is_near(18.0, 2.0)
  expect not scene.is_fixed(6) and scene.sketch.joint_at(start_of(7)) is not none
}

test "a line that was saved with both ends in one joint is left as drawn" {
  var sketch = sketch_of(slab())
  sketch.add(
    [Dot { x: 7000, y: 1090 }],
    [(start_of(7), start_of(6)), (start_of(7), end_of(sketch, 6))],
  )
  expect Scene.of(sketch).picture(0)[6] == sketch.ink()[6]
}

test "zoomed in, a line that's begun right on another is joined, even between two of its dots" {
  var sketch = Sketch(), shown: Picture = []
  for trace in [ruled(0.0, 0.0, 0.0, 100.0), ruled(0.0, 42.0, 20.0, 142.0)] {
    pen.commit(edit sketch, edit shown, trace, within: 6.0)
  }

  expect sketch.joint_at(start_of(1)) is not none
}

test "an end joins a side just if it's within reach, at any zoom and however far apart the dots" (
  sizes: (u8, u8),
  place: (u8, u8),
  degrees: u8,
) {
  (reach, spacing) = (3.0 + F64(sizes.0) / 17.0, 1.0 + F64(sizes.1) / 17.0)
  (angle, allowed) = each((0.15, reach / 4.0), (1.2, reach))
  (away, way) = (allowed * F64(place.0) / 128.0, heading(F64(degrees).to_radians()))

  // Rounding to dots could decide these either way.
  if away.is_near(allowed, 0.2) { return }
  side = List.filled_by((400.0 / spacing).to_int_clamped(2, 400), i => way * (spacing * F64(i)))
  start = vec(60.0 + F64(place.1) / 10.0, away).rotate(way)
  end = start + heading(angle).rotate(way) * 200.0
  line = ruled(start.x, start.y, end.x, end.y)

  var sketch = Sketch(), shown: Picture = []
  for trace in each([side, line], [line, side]) {
    pen.commit(edit sketch, edit shown, trace, within: reach)
  }

  joined = sketch.strokes.map(stroke => stroke.joints.count(joint => joint is not none))
  expect joined == if away < allowed { [1, 1] } else { [0, 0] }
}
