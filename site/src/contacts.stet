// Finds where a new stroke meets the others. It goes by where they're shown and not by their ink,
// since that's what the person was aiming at.
import ./geometry { Dot, distance }
import ./sketch { Mark }

// Pairs each end of the new stroke with the ends that it reaches, or else with the nearest side,
// and pairs the ends of the others with the new stroke's side.
pub fn find(shown: [List<Dot>], dots: [Dot], reach: F64) -> List<(Mark, Mark)> {
  require dots.size >= 1

  // No corner is missed.
  claim every end in [0, dots.size - 1], other: Mark {
    if is_corner(shown, dots, end, other, reach) {
      result.has((Mark { stroke: shown.size, dot: end }, other))
    }
  }

  at_start = contacts_of_end(shown, dots, 0, reach)
  at_ends = at_start + contacts_of_end(shown, dots, dots.size - 1, reach)
  at_ends + contacts_of_side(shown, dots, reach, at_ends.map(((_, met)) => met))
}

// Whether `other` is an end of its stroke, and within reach of this end of the new one.
fn is_corner(shown: [List<Dot>], dots: [Dot], end: Size, other: Mark, reach: F64) -> Bool {
  theirs = shown.get(other.stroke) else return false
  is_end = other.dot < theirs.size and (other.dot == 0 or other.dot == theirs.size - 1)
  is_end and is_close(dots[end], theirs[other.dot], reach_between(dots, theirs, reach))
}

fn contacts_of_end(shown: [List<Dot>], dots: [Dot], end: Size, reach: F64) -> List<(Mark, Mark)> {
  claim every other: Mark {
    if is_corner(shown, dots, end, other, reach) {
      result.has((Mark { stroke: shown.size, dot: end }, other))
    }
  }

  var met = all_ends(shown).filter(other => is_corner(shown, dots, end, other, reach))
  if side_near(shown, dots, end, reach, met) is some(side) { met.push(side) }
  met.map(other => (Mark { stroke: shown.size, dot: end }, other))
}

// `met` has what the new stroke's ends have met. Two strokes only join once in one place.
fn contacts_of_side(
  shown: [List<Dot>],
  dots: [Dot],
  reach: F64,
  met: [Mark],
) -> List<(Mark, Mark)> {
  all_ends(shown).filter_map(end => {
    other = shown[end.stroke]
    within = reach_between(dots, other, reach)
    is_beside = met.any(
      it => it.stroke == end.stroke and is_close(other[it.dot], other[end.dot], 2.0 * within)
    )
    if is_beside { return none }
    some((Mark { stroke: shown.size, dot: try nearest(dots, other[end.dot], within) }, end))
  })
}

fn all_ends(shown: [List<Dot>]) -> List<Mark> {
  claim every stroke, dots in shown {
    if dots.size > 0 {
      result.has(Mark { stroke, dot: 0 }) and result.has(Mark { stroke, dot: dots.size - 1 })
    }
  }

  var ends = List<Mark>()
  for stroke, dots in shown {
    if dots.size > 0 { ends.push(Mark { stroke, dot: 0 }) }
    if dots.size > 1 { ends.push(Mark { stroke, dot: dots.size - 1 }) }
  }

  ends
}

// The nearest dot within reach, among the strokes that the end doesn't meet at a corner.
fn side_near(shown: [List<Dot>], dots: [Dot], end: Size, reach: F64, corners: [Mark]) -> Mark? {
  var found = List<Mark>()
  for stroke, other in shown {
    if corners.any(corner => corner.stroke == stroke) { continue }
    if nearest(other, dots[end], reach_between(dots, other, reach)) is some(dot) {
      found.push(Mark { stroke, dot })
    }
  }

  found.min_by(mark => gap(shown[mark.stroke][mark.dot], dots[end]))
}

fn nearest(dots: [Dot], to: Dot, reach: F64) -> Size? {
  var best: Size? = none, least = reach
  for i, dot in dots {
    if gap(dot, to) <= least { (best, least) = (i, gap(dot, to)) }
  }

  best
}

// A short stroke has a short reach, so that both of its ends don't fall into one corner.
fn reach_between(a: [Dot], b: [Dot], reach: F64) -> F64 {
  min(reach, 0.4 * min(extent(a), extent(b)))
}

fn extent(dots: [Dot]) -> F64 { dots.map(dot => gap(dots[0], dot)).max() else 0.0 }

fn is_close(a: Dot, b: Dot, reach: F64) -> Bool { gap(a, b) <= reach }

fn gap(a: Dot, b: Dot) -> F64 { distance(a.vec(), b.vec()) }
