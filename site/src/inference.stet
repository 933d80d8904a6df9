// Works out the perspective that a sketch was aiming for.
import ./bearing { Bearing }
import ./grouping { best_point, find_points }
import ./horizon { tidy }
import ./perspective { Family, Perspective }
import ./shapes { Line, Shape }
import ./sketch { Sketch }

// `shapes` has the shape of each of the sketch's strokes.
pub fn infer(sketch: Sketch, shapes: [Shape]) -> Perspective {
  var perspective = Perspective()
  for i, pin in sketch.pins {
    strokes =
      strokes_where(shapes.size, s => sketch.strokes[s].hold?.pin == i and shapes[s] is :line(_))
    perspective.admit(Family {
      point: pin.at.vec(),
      home: pin.home.vec(),
      bearing: pin.bearing,
      strokes,
      pin: i,
    })
  }

  free = List.filled_by(shapes.size, s => if perspective.family_of(s) is none {
    shapes[s].as_line()
  } else {
    none
  })

  for family in estimate(free, perspective.families.size) { perspective.admit(family) }
  perspective
}

// `free` has each stroke's line, if it is one and still needs a vanishing point.
fn estimate(free: [Line?], known: Int) -> List<Family> {
  lines = free.filter_map(line => line)
  points = tidy(lines, find_points(lines, known))
  choices = free.map(line => best_point(try line, points))
  List.filled_by(points.size, i => {
    strokes = strokes_where(free.size, s => choices[s] == i)
    bearing = Bearing.of(strokes.filter_map(s => free[s]), points[i])
    Family { point: points[i], home: points[i], bearing, strokes }
  })
}

fn strokes_where(count: Size, is_wanted: fn(Size) -> Bool) -> List<Size> {
  var strokes = List<Size>()
  for stroke in 0..count {
    if is_wanted(stroke) { strokes.push(stroke) }
  }

  strokes
}
