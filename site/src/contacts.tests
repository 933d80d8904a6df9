import ./helpers { end_of, ruled, sketch_of, start_of }
import ./geometry { vec }

fn joined_dots(strokes: [List<geometry.Vec>]) -> List<Int> {
  sketch_of(strokes).strokes.map(stroke => stroke.joints.count(joint => joint is not none))
}

test "ends that nearly meet make a corner, and others don't" {
  near = sketch_of([ruled(0.0, 0.0, 100.0, 0.0), ruled(108.0, 8.0, 108.0, 100.0)])
  expect near.are_joined(end_of(near, 0), start_of(1))
  expect not near.are_joined(start_of(0), end_of(near, 1))
  expect joined_dots([ruled(0.0, 0.0, 100.0, 0.0), ruled(108.0, 8.0, 108.0, 100.0)]) == [1, 1]
  expect joined_dots([ruled(0.0, 0.0, 100.0, 0.0), ruled(109.0, 9.0, 109.0, 100.0)]) == [0, 0]
}

test "a rung joins the side of a leg, whichever is drawn first" {
  (leg, rung) = (ruled(0.0, 0.0, 0.0, 100.0), ruled(5.0, 40.0, 80.0, 40.0))
  expect sketch_of([leg, rung]).are_joined(Mark { stroke: 0, dot: 10 }, start_of(1))
  expect sketch_of([rung, leg]).are_joined(Mark { stroke: 1, dot: 10 }, start_of(0))
}

test "a leg that ends beside another isn't joined to it, unless they touch" {
  expect joined_dots([ruled(0.0, 0.0, 0.0, 160.0), ruled(20.0, -50.0, 6.0, 80.0)]) == [0, 0]
  expect joined_dots([ruled(0.0, 0.0, 0.0, 160.0), ruled(20.0, -50.0, 2.0, 80.0)]) == [1, 1]
}

test "a leg joins the near rim of a flat seat, though the oval began at the far one" {
  seat = List.filled_by(41, i => geometry.heading((F64(i) - 10.0) * 0.157) * vec(30.0, 4.0))
  leg = ruled(0.0, 5.0, 0.0, 80.0)
  expect sketch_of([seat, leg]).are_joined(Mark { stroke: 0, dot: 20 }, start_of(1))
  expect sketch_of([leg, seat]).are_joined(Mark { stroke: 1, dot: 20 }, start_of(0))
  expect joined_dots([seat, leg]) == [1, 1] and joined_dots([leg, seat]) == [1, 1]
}

test "strokes that only cross aren't joined" {
  expect joined_dots([ruled(50.0, 0.0, 50.0, 100.0), ruled(0.0, 50.0, 100.0, 50.0)]) == [0, 0]
}

test "a stroke that ends between two corners makes them one" {
  sketch = sketch_of([
    ruled(0.0, 0.0, 100.0, 0.0),
    ruled(100.0, 0.0, 100.0, -100.0),
    ruled(118.0, 0.0, 218.0, 0.0),
    ruled(109.0, 2.0, 109.0, 100.0),
  ])

  expect sketch.are_joined(start_of(1), start_of(2))
  expect sketch.are_joined(end_of(sketch, 0), start_of(3))
}

test "a short stroke isn't swallowed by a corner" {
  sketch = sketch_of([ruled(0.0, 0.0, 100.0, 0.0), ruled(100.0, 0.0, 100.0, 10.0)])
  expect sketch.are_joined(end_of(sketch, 0), start_of(1))
  expect not sketch.are_joined(start_of(1), end_of(sketch, 1))
}

test "a corner outlasts the erasing of one of its strokes" {
  var sketch = sketch_of([
    ruled(0.0, 0.0, 100.0, 0.0),
    ruled(0.0, 0.0, 0.0, 100.0),
    ruled(0.0, 0.0, -70.0, -70.0),
  ])

  sketch.erase(0)
  expect sketch.are_joined(start_of(0), start_of(1))
}
