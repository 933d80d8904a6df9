import ./geometry { distance }
import ./grouping { find_points }
import ./helpers { aimed, ruled, shaky_box }
import ./shapes { recognize }

fn points_for(strokes: [List<Vec>]) -> List<Vec> {
  lines = strokes.filter_map(points => recognize(points).as_line())
  tidy(lines, find_points(lines)).sorted_by(point => point.x)
}

test "a shaky box gets plumb legs and a level horizon above it" {
  for seed in 0..20 {
    [left, up, right] = points_for(shaky_box(seed)) else panic("not three points")
    expect up.x.is_near(400.0, 5.0) and up.y < -900_000.0
    expect left.y == right.y and left.y < 210.0
  }
}

test "legs that all lean a little are stood up" {
  [up] =
    points_for([0.0, 80.0, 160.0].map(x => ruled(x, 0.0, x + 4.0, 100.0))) else panic("not one")
  expect up.x.is_near(82.0, 0.1) and up.y < -900_000.0
}

test "a tilted horizon and converging legs are believed when they're drawn with care" {
  meant = [vec(-300.0, 0.0), vec(400.0, 1300.0), vec(1100.0, 150.0)]
  starts = [vec(250.0, 300.0), vec(400.0, 500.0), vec(550.0, 400.0), vec(300.0, 600.0)]
  found = points_for(meant.flat_map(point => starts.map(at => aimed(at.x, at.y, point))))
  expect found.size == 3
  for i, point in meant { expect distance(found[i], point) < 1.0 }
}
