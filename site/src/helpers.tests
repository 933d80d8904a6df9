import ./easel { Easel }
import ./examples { room_angle }
import ./furniture
import ./geometry { Bounds, Dot, Vec, vec }
import ./hand { Hand }
import ./pen
import ./scene { Scene }
import ./sketch { Mark, Picture, Sketch }

// A straight stroke, with a dot every four pixels.
pub fn ruled(x1: F64, y1: F64, x2: F64, y2: F64) -> List<Vec> {
  var hand = Hand(0, shake: 0.0)
  hand.line(vec(x1, y1), vec(x2, y2))
}

// Each trace is one stroke, and is joined to the ink of those before it, as in the examples.
pub fn sketch_of(strokes: [List<Vec>]) -> Sketch {
  var sketch = Sketch(), ink: Picture = []
  for points in strokes { pen.commit(edit sketch, edit ink, points) }
  sketch
}

pub fn start_of(stroke: Size) -> Mark { Mark { stroke, dot: 0 } }

pub fn end_of(sketch: Sketch, stroke: Size) -> Mark {
  Mark { stroke, dot: sketch.strokes[stroke].dots.size - 1 }
}

// A straight stroke that starts at (x, y) and heads for `point`.
pub fn aimed(x: F64, y: F64, point: Vec, length: F64 = 100.0) -> List<Vec> {
  end = vec(x, y) + geometry.direction(vec(x, y), point) * length
  ruled(x, y, end.x, end.y)
}

// The nine edges that show of a box in two-point perspective. They come in threes: the upright
// ones, those that run to (-300, 0), and those that run to (1100, 0).
pub fn box_edges() -> List<(Vec, Vec)> {
  (top, foot, back) = (vec(400.0, 280.0), vec(400.0, 420.0), vec(400.0, 210.0))
  (left_top, left_foot) = (vec(300.0, 240.0), vec(300.0, 360.0))
  (right_top, right_foot) = (vec(500.0, 240.0), vec(500.0, 360.0))
  [
    (top, foot), (left_top, left_foot), (right_top, right_foot),
    (top, left_top), (foot, left_foot), (right_top, back),
    (top, right_top), (foot, right_foot), (left_top, back),
  ]
}

pub fn shaky_box(seed: Int) -> List<List<Vec>> {
  var hand = Hand(seed)
  box_edges().map(((from, to)) => hand.line(hand.near(from, 4.0), hand.near(to, 4.0)))
}

// The farthest that any straightened dot is from the line between its stroke's middle and its
// point.
pub fn worst_stray(scene: Scene) -> F64 {
  picture = scene.picture(0)
  var worst = 0.0
  for family in scene.perspective.families {
    for stroke in family.strokes {
      middle = picture[stroke][picture[stroke].size / 2].vec()
      way = geometry.direction(middle, family.point)
      for dot in picture[stroke] { worst = max(worst, (dot.vec() - middle).cross(way).abs()) }
    }
  }

  worst
}

pub fn three_chairs(seed: Int) -> Sketch {
  var easel = Easel(seed, F64(seed % 9) * room_angle / 5.0)
  for n in 0..3 {
    right = F64(n - 1) * 1.3 + F64(seed % 11 - 5) / 10.0
    easel.place(right, 1.8 + F64((seed + 3 * n) % 7) * 0.25, facing: (seed + n) % 4)
    furniture.chair(edit easel)
  }

  easel.sketch
}

// Lines that run roughly three ways, and are crowded enough to join in many places.
pub fn tangle(seed: Int, count: Size) -> Sketch {
  var hand = Hand(seed)
  sketch_of(List.filled_by(count, i => {
    from = hand.near(vec(500.0, 400.0), 16.0 * F64(count).sqrt())
    hand.line(from, hand.near(from + geometry.heading(F64(i % 3)) * 90.0, 15.0))
  }))
}

// A stroke's limit, from all the strokes that are joined to it, which are found the slow way.
pub fn limit_of(sketch: Sketch, stroke: Size, leaving_out: [Size] = []) -> F64 {
  joints = sketch.strokes.map(it => it.joints.filter_map(joint => joint))
  var piece: List<Size> = [stroke], next = 0
  while next < piece.size {
    for s, own in joints {
      if piece.has(s) or leaving_out.has(s) { continue }
      if own.any(joint => joints[piece[next]].has(joint)) { piece.push(s) }
    }

    next += 1
  }

  dots = piece.flat_map(s => sketch.strokes[s].dots.map(dot => dot.vec()))
  max(20.0, (Bounds.of(dots)?.size().max_abs_component() else 0.0) / 10.0)
}

// A ruled stroke, from one position to another.
pub type Ends = (Int, Int, Int, Int)

pub fn trace_of(ends: Ends) -> List<Vec> {
  [vec(F64(ends.0), F64(ends.1)), vec(F64(ends.2), F64(ends.3))]
}

pub fn ruled_between(ends: Ends) -> List<Vec> {
  ruled(F64(ends.0), F64(ends.1), F64(ends.2), F64(ends.3))
}

pub const legs: List<Ends> = [(300, 300, 300, 500), (400, 300, 400, 500), (500, 300, 500, 500)]

// These come in threes: the upright ones, those that run to (100, 150), and to (1150, 150).
pub const room: List<Ends> = [
  (200, 500, 200, 650), (300, 500, 300, 650), (1000, 500, 1000, 650),
  (300, 250, 400, 300), (250, 300, 350, 400), (300, 200, 420, 230),
  (950, 250, 850, 300), (1000, 300, 900, 400), (950, 200, 830, 230),
]

// It fits both Left and Right in the room, and Left the better.
pub const flat_line: Ends = (560, 170, 680, 176)

// These run to (640, 150), and fit none of the room's points.
pub const strays: List<Ends> = [(540, 350, 490, 450), (740, 350, 790, 450), (730, 450, 760, 550)]

// A seat, four legs and a back, all joined together.
pub const chair: List<Ends> = [
  (270, 445, 376, 399), (376, 399, 297, 383), (297, 383, 189, 417), (189, 417, 270, 445),
  (270, 445, 269, 579), (189, 417, 188, 541), (376, 399, 374, 512), (297, 383, 297, 484),
  (189, 417, 189, 292), (297, 383, 297, 271), (189, 292, 297, 271),
]
