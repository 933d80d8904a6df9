import ./contacts
import ./geometry { Dot, Vec, vec }
import ./hand { Hand }
import ./sketch { Mark, Sketch }

// A straight stroke, with a dot every four pixels.
pub fn ruled(x1: F64, y1: F64, x2: F64, y2: F64) -> List<Vec> {
  var hand = Hand(0, shake: 0.0)
  hand.line(vec(x1, y1), vec(x2, y2))
}

pub fn sketch_of(strokes: [List<Vec>]) -> Sketch {
  var sketch = Sketch()
  for points in strokes {
    dots = points.map(Dot.at)
    sketch.add(dots, contacts.find(sketch.ink(), dots, 12.0))
  }

  sketch
}

pub fn start_of(stroke: Size) -> Mark { Mark { stroke, dot: 0 } }

pub fn end_of(sketch: Sketch, stroke: Size) -> Mark {
  Mark { stroke, dot: sketch.strokes[stroke].dots.size - 1 }
}

// A straight stroke that starts at (x, y) and heads for `point`.
pub fn aimed(x: F64, y: F64, point: Vec, length: F64 = 100.0) -> List<Vec> {
  end = vec(x, y) + geometry.direction(vec(x, y), point) * length
  ruled(x, y, end.x, end.y)
}
