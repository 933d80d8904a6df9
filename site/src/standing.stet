// How a line has to show at Straight, if it's to have a vanishing point while none is pinned.
import ./following { Role }
import ./frame { find_pieces }
import ./geometry { Bounds, Dot, Vec, direction, distance, distance_to_segment }
import ./perspective { Perspective }
import ./sketch { Sketch }

// These are in pixels.
const most_bow = 2.0
const least_limit = 20.0
const longest_unaimed = 60.0

const most_degrees_off = 12.0

// Whether a line shows straight, with both ends within the limit, and aimed at its point.
pub fn stands_true(ink: [Dot], shown: [Dot], point: Vec, limit: F64) -> Bool {
  (drawn_from, drawn_to) = (ink[0].vec(), ink[ink.size - 1].vec())
  (from, to) = (shown[0].vec(), shown[shown.size - 1].vec())
  facing = direction(from, to).dot(direction(from.mix(to, 0.5), point)).abs()
  shown.all(dot => distance_to_segment(dot.vec(), from, to) <= most_bow)
    and distance(from, drawn_from) <= limit
    and distance(to, drawn_to) <= limit
    and (distance(drawn_from, drawn_to) <= longest_unaimed
      or facing >= most_degrees_off.to_radians().cos())
}

// Every line that has a point stands true in the picture, unless it's a follower.
pub spec fn all_stand_true(
  sketch: Sketch,
  roles: [Role],
  perspective: Perspective,
  picture: [List<Dot>],
) -> Bool {
  every family in perspective.families {
    every s in family.strokes {
      roles[s].follows
        or stands_true(
          sketch.strokes[s].dots,
          picture[s],
          family.point,
          find_limits(sketch, roles)[s],
        )
    }
  }
}

// The lines that have a point and don't stand true.
pub fn find_faulty(
  sketch: Sketch,
  roles: [Role],
  perspective: Perspective,
  picture: [List<Dot>],
) -> List<Size> {
  claim result.is_empty() == all_stand_true(sketch, roles, perspective, picture)

  limits = find_limits(sketch, roles)
  perspective.families.flat_map(family => family.strokes.filter(s => {
    not roles[s].follows
      and not stands_true(sketch.strokes[s].dots, picture[s], family.point, limits[s])
  }))
}

// How far an end may show from its ink, in a piece of this width and height.
pub fn limit_for(size: Vec) -> F64 { max(least_limit, size.max_abs_component() / 10.0) }

// Each stroke's limit.
fn find_limits(sketch: Sketch, roles: [Role]) -> List<F64> {
  var limits = List.filled(sketch.strokes.size, least_limit)
  for piece in leading_pieces(sketch, roles) {
    bounds = Bounds.of(piece.flat_map(s => sketch.strokes[s].dots.map(dot => dot.vec())))
      else panic("a piece has dots")
    for s in piece { limits[s] = limit_for(bounds.size()) }
  }

  limits
}

// The pieces as they'd be without the followers, of which each is a piece by itself.
pub fn leading_pieces(sketch: Sketch, roles: [Role]) -> List<List<Size>> {
  find_pieces(List.filled_by(roles.size, s => {
    if roles[s].follows { [] } else { sketch.strokes[s].joints.filter_map(joint => joint) }
  }))
}
