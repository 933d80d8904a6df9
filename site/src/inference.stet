// Works out the perspective that a sketch was aiming for.
import ./bearing { Bearing }
import ./grouping { best_point, find_points }
import ./horizon { tidy }
import ./perspective { Family, Perspective }
import ./shapes { Line, Shape }

pub fn infer(shapes: [Shape]) -> Perspective {
  lines = shapes.filter_map(shape => shape.as_line())
  points = tidy(lines, find_points(lines))
  choices = shapes.map(shape => best_point(try shape.as_line(), points))

  var perspective = Perspective()
  for i, point in points {
    var strokes = List<Size>()
    for stroke, choice in choices {
      if choice == i { strokes.push(stroke) }
    }

    bearing = Bearing.of(strokes.filter_map(stroke => shapes[stroke].as_line()), point)
    perspective.admit(Family { point, bearing, strokes })
  }

  perspective
}
