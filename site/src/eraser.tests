import ./geometry { vec }

type Spot = (i8, i8)

fn at(spot: Spot) -> Vec { vec(F64(spot.0), F64(spot.1)) / 4.0 }

test "a sweep takes a stroke just if the eraser touches it somewhere on the way" (
  corners: (Spot, Spot, Spot),
  sweep: (Spot, Spot),
  size: u8,
) {
  dots = [corners.0, corners.1, corners.2].map(spot => Dot.at(at(spot)))
  (from, to, within) = (at(sweep.0), at(sweep.1), 2.0 + F64(size) / 32.0)

  // The slow way, by putting the eraser down at every quarter of a pixel or less.
  nearest = List
      .filled_by(401, i => {
        place = from.mix(to, F64(i) / 400.0)
        [1, 2].map(d => distance_to_segment(place, dots[d - 1].vec(), dots[d].vec())).min() else 0.0
      })
      .min()
    else 0.0

  if nearest.is_near(within, 0.25) { return }
  expect strokes_under([dots], from, to, within) == if nearest < within { [0] } else { [] }
}
