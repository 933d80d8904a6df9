// The things in the examples. Each is drawn where the easel has been placed.
import math { pi }
import ./easel { Corner, Easel }
import ./geometry { Vec, distance }

fn level_panel(x: F64, y: F64, height: F64) -> List<Corner> {
  [(-x, -y, height), (x, -y, height), (x, y, height), (-x, y, height)]
}

fn top_and_legs(edit easel: Easel, x: F64, y: F64, height: F64) {
  easel.panel(level_panel(x, y, height))
  for (across, along, _) in level_panel(x, y, height) {
    easel.edge((across, along, height), (across, along, 0.0))
  }
}

pub fn chair(edit easel: Easel) {
  half = 0.2
  top_and_legs(edit easel, half, half, 0.45)
  for x in [-half, half] { easel.edge((x, half, 0.45), (x, half, 0.94)) }
  for height in [0.94, 0.84, 0.74] { easel.edge((-half, half, height), (half, half, height)) }
}

// The rungs give a chair that stands alone enough strokes for all three vanishing points.
pub fn chair_with_rungs(edit easel: Easel) {
  chair(edit easel)
  for x in [-0.2, 0.2] { easel.edge((x, -0.2, 0.17), (x, 0.2, 0.17)) }
}

pub fn square_table(edit easel: Easel, length: F64 = 0.62) {
  top_and_legs(edit easel, 0.31, length / 2.0, 0.74)
}

fn nearest(oval: [Vec], to: Vec) -> Vec { oval.min_by(point => distance(point, to)) else to }

// A line that starts on a rough oval, as near to `from` as it can.
fn hang(edit easel: Easel, oval: [Vec], from: Vec, to: Vec) {
  start = nearest(oval, from)
  easel.line(start, to + (start - from) * 0.5)
}

pub fn stool(edit easel: Easel) {
  (seat, floor) = (easel.circle(0.62, 0.21), easel.circle(0.0, 0.21))
  drawn = easel.oval(seat)
  for angle in [0.25, 1.7, pi - 0.25] {
    hang(edit easel, drawn, seat.point_at(angle), floor.point_at(angle))
  }
}

pub fn round_table(edit easel: Easel) {
  top = easel.circle(0.74, 0.38)
  drawn = easel.oval(top)
  foot = easel.lopsided((0.0, 0.0, 0.0))
  easel.line(nearest(drawn, top.point_at(pi / 2.0)), foot)
  for (x, y) in [(0.3, 0.0), (0.0, 0.3), (-0.3, 0.0), (0.0, -0.3)] {
    easel.edge((0.0, 0.0, 0.0), (x, y, 0.0))
  }
}

pub fn window(edit easel: Easel, width: F64, low: F64, high: F64) {
  (x, middle) = (width / 2.0, (low + high) / 2.0)
  easel.panel([(-x, 0.0, low), (x, 0.0, low), (x, 0.0, high), (-x, 0.0, high)])
  easel.edge((0.0, 0.0, low), (0.0, 0.0, high))
  easel.edge((-x, 0.0, middle + 0.15), (x, 0.0, middle + 0.15))
}

pub fn lamp(edit easel: Easel) {
  (top, rim) = (easel.circle(2.95, 0.26), easel.circle(2.68, 0.26))
  drawn = easel.oval(top)
  easel.oval(rim)
  for angle in [0.0, pi] {
    hang(edit easel, drawn, top.point_at(angle), rim.point_at(angle))
  }

  hang(edit easel, drawn, top.point_at(-pi / 2.0), easel.circle(3.3, 0.0).center)
}

pub fn cup(edit easel: Easel) {
  easel.doodle(0.73, [
    (5, 7), (-1, 7), (-6, 7), (-5, 1), (0, -2), (4, 0), (5, 7), (9, 6), (8, 3), (5, 2),
  ])
}

pub fn cat(edit easel: Easel) {
  easel.doodle(0.0, [
    (6, 0), (-7, 0), (-10, 6), (-7, 15), (-4, 20), (-7, 24), (-7, 29), (-6, 34), (-2, 30), (2, 30),
    (6, 34), (7, 29), (7, 24), (4, 20), (8, 14), (10, 6), (7, 0), (15, 0), (20, 5), (18, 12),
    (21, 17),
  ])
  for x in [-3, 3] { easel.doodle(0.0, [(x, 26)]) }
}

pub fn plant(edit easel: Easel) {
  easel.doodle(0.0, [(15, 28), (0, 26), (-15, 28), (-14, 12), (-9, 0), (9, 0), (14, 12), (15, 28)])
  easel.doodle(0.0, [(-2, 27), (-10, 52), (-32, 66), (-24, 46), (-4, 28)])
  easel.doodle(0.0, [(0, 27), (-7, 60), (3, 92), (9, 60), (1, 28)])
  easel.doodle(0.0, [(2, 27), (14, 54), (34, 70), (27, 46), (4, 28)])
}
