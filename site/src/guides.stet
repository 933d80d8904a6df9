// The construction lines, in the screen's pixels.
import ./geometry { Dot, Vec, direction, distance, vec }
import ./paths { segment }
import ./perspective { Family, Perspective }
import ./viewport { Viewport }

// No screen is this big, and a browser draws a much longer line slowly or not at all.
const longest_ray = 4000.0

fn ray(from: Vec, point: Vec) -> Text {
  segment(from, from + direction(from, point) * min(distance(from, point), longest_ray))
}

// A ray that also reaches back behind the pencil, since a stroke can go either way.
pub fn sight(pencil: Vec, point: Vec) -> Text {
  ray(pencil - direction(pencil, point) * 160.0, point)
}

// Carries each of a family's strokes on to its vanishing point.
pub fn rays(family: Family, shown: [List<Dot>], viewport: Viewport) -> Text {
  family.strokes
    .map(stroke => {
      dots = shown[stroke]
      (first, last) = (dots[0].vec(), dots[dots.size - 1].vec())
      nearer = if distance(first, family.point) < distance(last, family.point) {
        first
      } else {
        last
      }

      ray(viewport.to_screen(nearer), viewport.to_screen(family.point))
    })
    .join("")
}

// The horizon's ends at the left and right of the screen. It goes through the two best supported
// level points, unless they're so nearly one above the other that it wouldn't be a horizon.
pub fn eye_level(perspective: Perspective, viewport: Viewport) -> (Vec, Vec)? {
  points = perspective.level_families().map(family => viewport.to_screen(family.point))
  first = try points.first()
  way = (points.get(1) else first + vec(1.0, 0.0)) - first
  if way.y.abs() >= way.x.abs() { return none }
  slope = way.y / way.x
  (
    vec(0.0, first.y - first.x * slope),
    vec(viewport.size.x, first.y + (viewport.size.x - first.x) * slope),
  )
}
