import ./geometry { vec }
import ./hand { Hand, curve }
import ./helpers { sketch_of }
import ./ovals { Oval }
import ./scene { Scene }

fn without_lifting(seed: Int, corners: [Vec], shake: F64 = 0.6) -> List<Vec> {
  var hand = Hand(seed, shake: shake), trace: List<Vec> = [corners[0]]
  for i in 1..corners.size { trace.extend(hand.line(corners[i - 1], corners[i])[1..]) }
  trace
}

fn expect_cut_at(corners: [Vec]) {
  for seed in 0..40 {
    sides = cut(without_lifting(seed, corners))
    expect sides.size == corners.size - 1
    for i, side in sides { expect distance(side[0], corners[i]) < 9.0 }
  }
}

test "a seat that's drawn in one go is cut into four sides" {
  expect_cut_at([vec(0.0, 0.0), vec(90.0, -35.0), vec(170.0, -5.0), vec(85.0, 40.0), vec(2.0, 3.0)])
}

test "two legs and a rail that are drawn in one go are cut into three" {
  expect_cut_at([vec(0.0, 120.0), vec(0.0, 0.0), vec(100.0, 0.0), vec(100.0, 120.0)])
}

test "a rough oval is never cut, however flat it is" (seed: u16, flatness: u8, size: u8) {
  var hand = Hand(seed)
  openness = 0.15 + F64(flatness) / 500.0
  trace = hand.oval(Oval { center: vec(0.0, 0.0), radius: 20.0 + F64(size), openness, tilt: 0.0 })
  expect cut(trace) == [trace]
}

test "lines, arches and waves are left whole" {
  for trace in [
    without_lifting(1, [vec(0.0, 0.0), vec(200.0, 0.0)]),
    curve([vec(0.0, 100.0), vec(10.0, 30.0), vec(60.0, 0.0), vec(110.0, 30.0), vec(120.0, 100.0)]),
    curve([vec(0.0, 0.0), vec(60.0, 30.0), vec(120.0, -30.0), vec(180.0, 0.0)]),
  ] {
    expect cut(trace) == [trace]
  }
}

test "cutting loses no ink" (steps: List<(i8, i8)>) {
  corners = steps.map(((x, y)) => vec(F64(x), F64(y)))
  trace = without_lifting(0, [vec(0.0, 0.0)] + corners)
  expect [trace[0]] + cut(trace).flat_map(side => side[1..].list()) == trace
}

test "a slat that's too thin to cut into sides keeps its corners" {
  slat = [vec(0.0, 0.0), vec(120.0, 0.0), vec(120.0, 20.0), vec(0.0, 20.0), vec(0.0, 0.0)]
  sketch = sketch_of(cut(without_lifting(1, slat)))
  expect Scene.of(sketch).picture(0) == sketch.ink()
}

test "a four-sided panel is never a seat, whatever its size and wherever it's begun" (
  seed: u16,
  size: (u8, u8),
  skew: i8,
  start: u8,
  overshoot: u8,
) {
  (width, depth) = (30.0 + F64(size.0), 10.0 + F64(size.1) / 4.0)
  side = vec(depth * F64(skew) / 128.0, depth)
  (first, corner) = (vec(width * F64(start) / 512.0, 0.0), vec(width, 0.0))
  last = first + vec(F64(overshoot) / 24.0, 0.0)

  // A hand that bowed a thin panel's sides by much of its depth would really have drawn an oval.
  shake = min(depth / width, 0.5)
  trace =
    without_lifting(seed, [first, corner, corner + side, side, vec(0.0, 0.0), last], shake: shake)
  expect cut(trace).all(stroke => recognize(stroke) is not :oval(_))
}
