// Finds where a new stroke meets the others. It goes by where they're shown and not by their ink,
// since that's what the person was aiming at.
import ./geometry { Dot, Vec, distance }
import ./shapes { shape_of }
import ./sketch { Mark }

// Pairs each end of the new stroke with the ends that it reaches, or else with the nearest side,
// and pairs the ends of the others with the new stroke's side.
pub fn find(shown: [List<Dot>], dots: [Dot], reach: F64) -> List<(Mark, Mark)> {
  require dots.size >= 1

  // No corner is missed.
  claim every end in [0, dots.size - 1], other: Mark {
    if is_corner(shown, dots, end, other, reach) {
      result.has((Mark { stroke: shown.size, dot: end }, other))
    }
  }

  corners = corners_at(shown, dots, 0, reach) + corners_at(shown, dots, dots.size - 1, reach)
  corners + side_contacts(shown, dots, reach, corners)
}

// Whether `other` is an end of its stroke, and within reach of this end of the new one. An oval
// begins wherever the pen happened to land, so its ends aren't corners.
fn is_corner(shown: [List<Dot>], dots: [Dot], end: Size, other: Mark, reach: F64) -> Bool {
  theirs = shown.get(other.stroke) else return false
  is_end = other.dot < theirs.size and (other.dot == 0 or other.dot == theirs.size - 1)
  if not is_end or not is_close(dots[end], theirs[other.dot], reach) { return false }
  if shape_of(dots) is :oval(_) or shape_of(theirs) is :oval(_) { return false }
  is_close(dots[end], theirs[other.dot], reach_between(dots, theirs, reach))
}

fn corners_at(shown: [List<Dot>], dots: [Dot], end: Size, reach: F64) -> List<(Mark, Mark)> {
  claim every other: Mark {
    if is_corner(shown, dots, end, other, reach) {
      result.has((Mark { stroke: shown.size, dot: end }, other))
    }
  }

  met = all_ends(shown).filter(other => is_corner(shown, dots, end, other, reach))
  met.map(other => (Mark { stroke: shown.size, dot: end }, other))
}

fn side_contacts(
  shown: [List<Dot>],
  dots: [Dot],
  reach: F64,
  corners: [(Mark, Mark)],
) -> List<(Mark, Mark)> {
  if shape_of(dots) is :oval(_) { return ends_on_side(shown, dots, reach, []) }
  own = [0, dots.size - 1].filter_map(end => {
    met = corners.filter(((ours, _)) => ours.dot == end).map(((_, theirs)) => theirs)
    some((Mark { stroke: shown.size, dot: end }, try side_near(shown, dots, end, reach, met)))
  })

  own + ends_on_side(shown, dots, reach, (own + corners).map(((_, theirs)) => theirs))
}

// The older ends that rest on the new stroke's side. `met` has what its own ends have met, since
// two strokes only join once in one place.
fn ends_on_side(shown: [List<Dot>], dots: [Dot], reach: F64, met: [Mark]) -> List<(Mark, Mark)> {
  all_ends(shown).filter_map(end => {
    other = shown[end.stroke]
    dot = try touch(dots, other, other[end.dot], reach)
    is_beside = met.any(
      it => it.stroke == end.stroke
        and is_close(other[it.dot], other[end.dot], 2.0 * reach_between(dots, other, reach))
    )
    if is_beside or shape_of(other) is :oval(_) { return none }
    some((Mark { stroke: shown.size, dot }, end))
  })
}

fn all_ends(shown: [List<Dot>]) -> List<Mark> {
  claim every stroke, dots in shown {
    if dots.size > 0 {
      result.has(Mark { stroke, dot: 0 }) and result.has(Mark { stroke, dot: dots.size - 1 })
    }
  }

  var ends = List<Mark>()
  for stroke, dots in shown {
    if dots.size > 0 { ends.push(Mark { stroke, dot: 0 }) }
    if dots.size > 1 { ends.push(Mark { stroke, dot: dots.size - 1 }) }
  }

  ends
}

// The nearest dot within reach, among the strokes that the end doesn't meet at a corner.
fn side_near(shown: [List<Dot>], dots: [Dot], end: Size, reach: F64, corners: [Mark]) -> Mark? {
  var found = List<Mark>()
  for stroke, other in shown {
    if corners.any(corner => corner.stroke == stroke) { continue }
    if touch(other, dots, dots[end], reach) is some(dot) { found.push(Mark { stroke, dot }) }
  }

  found.min_by(mark => gap(shown[mark.stroke][mark.dot], dots[end]))
}

// The dot of `side` that `end`, which is an end of `stroke`, is touching.
fn touch(side: [Dot], stroke: [Dot], end: Dot, reach: F64) -> Size? {
  nearest = try side.min_by(dot => gap(dot, end))
  if not is_close(nearest, end, reach) { return none }
  if is_close(nearest, end, side_reach(side, stroke, reach)) { side.find(nearest) } else { none }
}

// A stroke never reaches farther than it's long. A short one only reaches that far where it comes
// nearest to the other, so that both of its ends don't fall into one corner.
fn reach_between(a: [Dot], b: [Dot], reach: F64) -> F64 {
  shorter = min(extent(a), extent(b))
  min(reach, min(approach(a, b), approach(b, a)).clamp(0.4 * shorter, shorter))
}

// How near an end of `stroke` comes to `side`.
fn approach(stroke: [Dot], side: [Dot]) -> F64 {
  side.map(dot => min(gap(dot, stroke[0]), gap(dot, stroke[stroke.size - 1]))).min() else 0.0
}

// A back leg often ends just beside a front one without meaning to join it. So lines that run side
// by side have to all but touch.
fn side_reach(a: [Dot], b: [Dot], reach: F64) -> F64 {
  is_glancing =
    course(a) is some(one) and course(b) is some(other) and one.cross(other).abs() < 0.25
  reach_between(a, b, if is_glancing { reach / 4.0 } else { reach })
}

fn course(dots: [Dot]) -> Vec? { shape_of(dots).as_line()?.direction }

fn extent(dots: [Dot]) -> F64 { dots.map(dot => gap(dots[0], dot)).max() else 0.0 }

fn is_close(a: Dot, b: Dot, reach: F64) -> Bool { gap(a, b) <= reach }

fn gap(a: Dot, b: Dot) -> F64 { distance(a.vec(), b.vec()) }
